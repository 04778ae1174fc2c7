#!/usr/bin/env python3
"""Checks that lines stay whole when the reports and the log go to the same place."""
import contextlib
import json
import os
import pty
import random
import re
import socket
import time

from tablets import JUDGES, project, report, running


def read_slowly(descriptor, chunk_size):
    chunks = []
    with open(descriptor, "rb", buffering=0) as reader:
        with contextlib.suppress(OSError):  # That's how a terminal ends.
            while chunk := reader.read(chunk_size):
                chunks.append(chunk)
                time.sleep(0.0001)
    return b"".join(chunks).decode().splitlines()


def check_round(open_stream, names, chunk_size):
    """Runs a round whose log is far behind when its reports begin."""
    reader, writer = open_stream()
    projects = [project(name, JUDGES, 0.2) for name in names]
    with running(projects, answer_within=0.01, stdout=writer, stderr=writer) as (worker, _):
        os.close(writer)
        time.sleep(0.5)
        lines = read_slowly(reader, chunk_size)
        assert worker.wait() == 1

    reports = [json.dumps(report(name, "incomplete", []), separators=(",", ":")) for name in names]
    assert lines.pop() == f"0 closed, {len(names)} incomplete"
    for line in lines:
        assert re.fullmatch(r'{[^{]*}|"[^"]*": \w+ is overdue, and no reserve is eligible', line), line
    assert [line for line in lines if line.startswith("{")] == reports


def test_terminal():
    names = [f"Project {n}: how long does a volcano take to cool?" for n in range(1000)]
    check_round(pty.openpty, names, chunk_size=500)


def open_sockets():
    return [end.detach() for end in socket.socketpair()]


def test_drawn_rounds(open_stream):
    """Names have any size that's allowed, and the reader takes any amount at a time."""
    draw = random.Random(open_stream.__name__)
    for count, max_size in [(1000, 50), (200, 5000)]:
        names = [str(n).zfill(draw.randint(1, max_size)) for n in range(count)]
        check_round(open_stream, names, chunk_size=draw.randint(500, 5000))


test_terminal()
for kind in [pty.openpty, os.pipe, open_sockets]:
    test_drawn_rounds(kind)
