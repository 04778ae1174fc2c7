#!/usr/bin/env python3
"""Checks that lines stay whole when the reports and the log go to the same place."""
import contextlib
import json
import os
import pty
import re
import signal
import time

from tablets import project, report, running

JUDGES = ["ann", "bo", "cy"]


def read_slowly(descriptor, chunk_size):
    chunks = []
    with open(descriptor, "rb", buffering=0) as reader:
        with contextlib.suppress(OSError):  # That's how a terminal ends.
            while chunk := reader.read(chunk_size):
                chunks.append(chunk)
                time.sleep(0.0001)
    return b"".join(chunks).decode().splitlines()


def check_round(open_stream, names, chunk_size):
    """Runs a round whose log is far behind when its reports begin."""
    reader, writer = open_stream()
    projects = [project(name, JUDGES, 0.2) for name in names]
    with running(projects, answer_within=0.01, stdout=writer, stderr=writer) as (worker, _):
        os.close(writer)
        time.sleep(0.5)
        lines = read_slowly(reader, chunk_size)
        assert worker.wait() == 1

    reports = [json.dumps(report(name, "incomplete", []), separators=(",", ":")) for name in names]
    assert lines.pop() == f"0 closed, {len(names)} incomplete"
    for line in lines:
        assert re.fullmatch(r'{[^{]*}|"[^"]*": \w+ is overdue, and no reserve is eligible', line), line
    assert [line for line in lines if line.startswith("{")] == reports


def test_terminal():
    names = [f"Project {n}: how long does a volcano take to cool?" for n in range(1000)]
    check_round(pty.openpty, names, chunk_size=500)


signal.alarm(50)
test_terminal()
