#!/usr/bin/env python3
"""Runs the example in README.md with the built program, $PROGRAM, and checks what it's shown to print."""
import pathlib
import shutil
import subprocess
import sys
import textwrap
import time

from tablets import PATIENCE, working

TOP = pathlib.Path(__file__).resolve().parent.parent

shutil.copy(TOP / "example/round.json", "round.json")
tablets = subprocess.Popen([sys.executable, TOP / "example/tablets.py"])
try:
    time.sleep(1)  # On a busy machine, the tablets might otherwise start after their judges were overdue.
    with working(stderr=subprocess.STDOUT) as worker:
        output, _ = worker.communicate(timeout=PATIENCE)
    assert worker.returncode == 0 and tablets.wait(PATIENCE) == 0, output
finally:
    tablets.kill()

shown = "\n\n" + textwrap.indent(output.decode(), "    ") + "\n"
assert shown in (TOP / "README.md").read_text(), shown
