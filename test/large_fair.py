#!/usr/bin/env python3
"""Runs the built program, $PROGRAM, on a large fair whose tablets are real UDP sockets.

It runs once to the cutoff, and once with a SIGTERM. An argument may give the number of projects.
"""
import json
import signal
import sys

from tablets import large_fair, messages, project, report, running

PROJECTS = int(sys.argv[1]) if len(sys.argv) > 1 else 3000
PANELS, RESERVES = large_fair(PROJECTS)


def conflicts(number):
    return RESERVES[number % 2 :: 2]


def silent_judge(number):
    """Returns the judge who never replies about this project. Every fourth project has one."""
    return PANELS[number][number % 3] if number % 4 == 0 else None


def points(number, judge):
    return (number + sum(judge.encode())) % 101


def run_fair(answer_within, cutoff, stop_after_receipts=None):
    """Plays the tablets, which drop each first assignment. Returns the exit code and the reports."""
    projects = [project(str(n), panel, cutoff, conflicts(n)) for n, panel in enumerate(PANELS)]
    seen, receipts = set(), set()
    with open("out", "w") as out, open("log", "w") as log, running(
        projects, stdout=out, stderr=log, reserves=RESERVES, answer_within=answer_within, resend_every=1,
        time_limit=50,
    ) as (worker, tablets):
        for tablet, message in messages(worker, tablets):
            number, judge = int(message["project"]), tablet.judge
            assert judge not in conflicts(number), message
            if message["type"] == "receipt":
                receipts.add((number, judge))
                if len(receipts) == stop_after_receipts:
                    worker.terminate()
            elif (number, judge) in seen and judge != silent_judge(number):
                tablet.send_score(str(number), points(number, judge))
            seen.add((number, judge))

    with open("out") as out:
        reports = sorted(map(json.loads, out), key=lambda each: int(each["project"]))
    assert [each["project"] for each in reports] == [str(n) for n in range(PROJECTS)]
    return worker.returncode, reports


def panel_scores(number):
    ranked = enumerate(PANELS[number], 1)
    return [(rank, judge, points(number, judge)) for rank, judge in ranked if judge != silent_judge(number)]


def test_whole_round():
    exit_code, reports = run_fair(answer_within=10, cutoff=19)
    assert exit_code == 0, exit_code
    for number, got in enumerate(reports):
        scores = panel_scores(number)
        if silent_judge(number):
            reserve = got["scores"][2]["judge"]
            assert reserve in RESERVES and reserve not in conflicts(number), got
            scores.append((4, reserve, points(number, reserve)))
        assert got == report(str(number), "closed", scores), got


def test_shutdown():
    receipts = sum(len(panel_scores(n)) for n in range(PROJECTS))
    exit_code, reports = run_fair(answer_within=600, cutoff=1200, stop_after_receipts=receipts)
    assert exit_code == -signal.SIGTERM, exit_code
    for number, got in enumerate(reports):
        status = "incomplete" if silent_judge(number) else "closed"
        assert got == report(str(number), status, panel_scores(number)), got


test_whole_round()
test_shutdown()
