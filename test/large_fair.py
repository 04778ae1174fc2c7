#!/usr/bin/env python3
"""Runs the built program, $PROGRAM, on a large fair whose tablets are real UDP sockets.

It runs once to the cutoff, and once with a SIGTERM. An argument may give the number of projects.
"""
import json
import os
import resource
import selectors
import signal
import socket
import subprocess
import sys
import time

PROJECTS = int(sys.argv[1]) if len(sys.argv) > 1 else 3000
JUDGES = [f"judge{n}" for n in range(PROJECTS // 5)]
RESERVES = [f"reserve{n}" for n in range(PROJECTS // 50)]


def panel(number):
    return [JUDGES[(3 * number + rank) % len(JUDGES)] for rank in range(3)]


def conflicts(number):
    return RESERVES[number % 2 :: 2]


def silent_judge(number):
    """Returns the judge who never replies about this project. Every fourth project has one."""
    return panel(number)[number % 3] if number % 4 == 0 else None


def points(number, judge):
    return (number + sum(judge.encode())) % 101


def write_round_file(tablets, answer_within, cutoff):
    judges = [
        {"name": judge, "tablet": f"127.0.0.1:{tablet.getsockname()[1]}"}
        for judge, tablet in tablets.items()
    ]
    projects = [
        {"name": str(n), "judges": panel(n), "conflicts": conflicts(n), "cutoff_seconds": cutoff}
        for n in range(PROJECTS)
    ]
    round_file = {
        "answer_within_seconds": answer_within,
        "resend_every_seconds": 1,
        "judges": judges,
        "reserves": RESERVES,
        "projects": projects,
    }
    with open("round.json", "w") as file:
        json.dump(round_file, file)


def run_fair(answer_within, cutoff, stop_after_receipts=None):
    """Plays the tablets, which drop each first assignment. Returns the exit code and the reports."""
    selector, tablets = selectors.DefaultSelector(), {}
    for judge in JUDGES + RESERVES:
        tablets[judge] = socket.socket(socket.AF_INET, socket.SOCK_DGRAM)
        tablets[judge].bind(("127.0.0.1", 0))
        selector.register(tablets[judge], selectors.EVENT_READ, judge)
    write_round_file(tablets, answer_within, cutoff)

    seen, receipts, give_up = set(), set(), time.monotonic() + 50
    with open("out", "w") as out, open("log", "w") as log:
        worker = subprocess.Popen([os.environ["PROGRAM"], "round.json"], stdout=out, stderr=log)
    try:
        while worker.poll() is None:
            assert time.monotonic() < give_up, "the worker didn't finish"
            for key, _ in selector.select(0.1):
                datagram, sender = key.fileobj.recvfrom(1000)
                message, judge = json.loads(datagram), key.data
                number = int(message["project"])
                assert message["judge"] == judge and judge not in conflicts(number), message
                if message["type"] == "receipt":
                    receipts.add((number, judge))
                    if len(receipts) == stop_after_receipts:
                        worker.terminate()
                elif (number, judge) in seen and judge != silent_judge(number):
                    score = {"type": "score", "project": str(number), "points": points(number, judge)}
                    key.fileobj.sendto(json.dumps(score).encode(), sender)
                seen.add((number, judge))
    finally:
        worker.kill()
        for tablet in tablets.values():
            tablet.close()

    with open("out") as out:
        reports = sorted(map(json.loads, out), key=lambda report: int(report["project"]))
    assert [report["project"] for report in reports] == [str(n) for n in range(PROJECTS)]
    return worker.returncode, reports


def score(number, rank, judge):
    return {"rank": rank, "judge": judge, "points": points(number, judge)}


def panel_scores(number):
    ranked = enumerate(panel(number), 1)
    return [score(number, rank, judge) for rank, judge in ranked if judge != silent_judge(number)]


def test_whole_round():
    exit_code, reports = run_fair(answer_within=10, cutoff=19)
    assert exit_code == 0, exit_code
    for number, report in enumerate(reports):
        expected = panel_scores(number)
        if silent_judge(number):
            reserve = report["scores"][2]["judge"]
            assert reserve in RESERVES and reserve not in conflicts(number), report
            expected.append(score(number, 4, reserve))
        assert report["status"] == "closed" and report["scores"] == expected, report


def test_shutdown():
    receipts = sum(len(panel_scores(n)) for n in range(PROJECTS))
    exit_code, reports = run_fair(answer_within=600, cutoff=1200, stop_after_receipts=receipts)
    assert exit_code == -signal.SIGTERM, exit_code
    for number, report in enumerate(reports):
        status = "incomplete" if silent_judge(number) else "closed"
        assert report["status"] == status and report["scores"] == panel_scores(number), report


_, max_files = resource.getrlimit(resource.RLIMIT_NOFILE)
resource.setrlimit(resource.RLIMIT_NOFILE, (max_files, max_files))
test_whole_round()
test_shutdown()
