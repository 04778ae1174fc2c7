#!/usr/bin/env python3
"""Checks that a tablet that never stops sending holds up no other tablet, cutoff or signal,
and can't bury the log."""
import json
import re
import time

from tablets import (
    JUDGES, SLOW_MESSAGE, await_assignments, final_reports, flooding, next_report, project, report, running,
)


def test_flood():
    with running([project("magnets", JUDGES, 2), project("volcano", JUDGES, 600)]) as (worker, tablets):
        await_assignments(tablets)

        with flooding(tablets["cy"], SLOW_MESSAGE):
            assert next_report(worker) == report("magnets", "incomplete", [])
            for verdict in ["recorded"] + ["already_scored"] * 200:
                assert tablets["ann"].score("volcano", 9) == verdict
            worker.terminate()
            assert final_reports(worker) == [report("volcano", "incomplete", [(1, "ann", 9)])]


def test_unreadable_flood(message):
    with open("log", "w") as log, running([project("volcano", JUDGES, 600)], stderr=log) as (worker, tablets):
        await_assignments(tablets)

        with flooding(tablets["cy"], message):
            time.sleep(2)
            assert tablets["ann"].score("volcano", 9) == "recorded"
            worker.terminate()
            assert final_reports(worker) == [report("volcano", "incomplete", [(1, "ann", 9)])]

    with open("log") as log:
        text = log.read(100_000)
    assert re.fullmatch(
        r"(ignored a message from the tablet of cy: .{1,1100}\n){10}"
        r"further unreadable messages from the tablet of cy will only be counted\n"
        r'"volcano": ann scored 9\n'
        r"ignored \d+ more from the tablet of cy\n"
        r"0 closed, 1 incomplete\n",
        text,
    ), text


test_flood()
test_unreadable_flood(b'{"type":"score","project":"v","points":87.5}')
test_unreadable_flood(b"")
test_unreadable_flood(json.dumps({"type": "x\n" * 21_000}).encode())  # nearly the largest datagram
