#!/usr/bin/env python3
"""Checks that a tablet that never stops sending holds up no other tablet, cutoff or signal,
and can't bury the log."""
import json
import re
import time

from tablets import SLOW_MESSAGE, final_reports, flooding, project, report, running

JUDGES = ["ann", "bo", "cy"]


def test_flood():
    with running([project("magnets", JUDGES, 2), project("volcano", JUDGES, 600)]) as (worker, tablets):
        for tablet in tablets.values():
            tablet.await_assignment()

        with flooding(tablets["cy"], SLOW_MESSAGE):
            assert json.loads(worker.stdout.readline()) == report("magnets", "incomplete", [])
            for verdict in ["recorded"] + ["already_scored"] * 200:
                tablets["ann"].send_score("volcano", 9)
                assert tablets["ann"].await_verdict() == verdict
            worker.terminate()
            assert final_reports(worker) == [report("volcano", "incomplete", [(1, "ann", 9)])]


def test_unreadable_flood(message):
    with open("log", "w") as log, running([project("volcano", JUDGES, 600)], stderr=log) as (worker, tablets):
        for tablet in tablets.values():
            tablet.await_assignment()

        with flooding(tablets["cy"], message):
            time.sleep(2)
            tablets["ann"].send_score("volcano", 9)
            assert tablets["ann"].await_verdict() == "recorded"
            worker.terminate()
            assert final_reports(worker) == [report("volcano", "incomplete", [(1, "ann", 9)])]

    with open("log") as log:
        text = log.read(100_000)
    assert re.fullmatch(
        r"(ignored a message from the tablet of cy: .{1,1100}\n){10}"
        r"further unreadable messages from the tablet of cy will only be counted\n"
        r'"volcano": ann scored 9\n'
        r"ignored \d+ more from the tablet of cy\n"
        r"0 closed, 1 incomplete\n",
        text,
    ), text


test_flood()
test_unreadable_flood(b'{"type":"score","project":"v","points":87.5}')
test_unreadable_flood(b"")
test_unreadable_flood(json.dumps({"type": "x\n" * 21_000}).encode())  # nearly the largest datagram
