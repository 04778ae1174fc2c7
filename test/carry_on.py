#!/usr/bin/env python3
"""Runs the built program, $PROGRAM, with a record on a real disk, and kills it or fills that disk.

An argument may give the number of projects in the large fair.
"""
import json
import os
import random
import resource
import signal
import subprocess
import sys
import time

from tablets import (
    JUDGES, PATIENCE, await_assignments, command, drop_unread_messages, fair, final_reports, full_pipe, large_fair,
    messages, project, report, running, working,
)

PROJECTS = int(sys.argv[1]) if len(sys.argv) > 1 else 3000
VOLCANO = [project("volcano", JUDGES, 600)]


def contents(path):
    with open(path, "rb") as file:
        return file.read()


def test_a_running_worker_keeps_others_out():
    with running(VOLCANO, options=["--record", "busy.rec"]) as (worker, tablets):
        tablets["ann"].await_assignment()
        before = contents("busy.rec")
        other = subprocess.run(command("--record", "busy.rec"), capture_output=True, timeout=PATIENCE)
        assert (other.returncode, other.stdout) == (2, b""), other
        assert other.stderr == b"collect: busy.rec is in use by another worker\n", other
        assert contents("busy.rec") == before and worker.poll() is None


def test_a_file_that_cant_grow(record, stderr):
    with running(VOLCANO, stderr=stderr, options=["--record", record]) as (worker, tablets):
        await_assignments(tablets)
        for judge in ["ann", "bo"]:
            assert tablets[judge].score("volcano", 5) == "recorded"

        limit = os.path.getsize(record) + 10
        resource.prlimit(worker.pid, resource.RLIMIT_FSIZE, (limit, limit))
        tablets["cy"].send_score("volcano", 5)
        assert final_reports(worker) == [report("volcano", "incomplete", [(1, "ann", 5), (2, "bo", 5)])]
        assert worker.returncode == 4, worker.returncode


def test_extra_time_after_a_kill_that_outlasts_the_cutoff():
    def log_and_exit_code(*options):
        done = subprocess.run(command("--record", "extra.rec", *options), capture_output=True, timeout=PATIENCE)
        return done.stderr.decode().splitlines(), done.returncode

    short = [project("volcano", JUDGES, 0.1)]
    started = time.monotonic()
    with running(short, options=["--record", "extra.rec", "--extra-time", "5"]) as (worker, tablets):
        tablets["ann"].await_assignment()
        worker.kill()
        worker.wait()
        time.sleep(5.2)
        assert log_and_exit_code("--extra-time", "1.5") == (["collect: extra.rec already has more extra time"], 2)

    # These are new tablets, at other addresses.
    with running(short, options=["--record", "extra.rec", "--extra-time", "600.5"]) as (worker, tablets):
        for tablet in tablets.values():
            tablet.await_assignment()
            assert tablet.score("volcano", 5) == "recorded"
        assert worker.wait(PATIENCE) == 0

    log, exit_code = log_and_exit_code()
    second = int(log.pop(1).removeprefix("the round's clock resumes at second "))
    assert 5 <= second <= time.monotonic() - started and exit_code == 0, (second, exit_code)
    assert log == ["carrying on the round; scores saved: 3", "extra time in seconds: 600.5", "1 closed, 0 incomplete"]


def test_a_large_fair_thats_killed_again_and_again():
    """Every fourth project's first judge is silent. The others score each assignment that they get."""
    panels, reserves = large_fair(PROJECTS)
    projects = [project(str(n), panel, 3600) for n, panel in enumerate(panels)]

    # A judge who's asked again after a receipt gives other points, so a lost score would show.
    receipts, sent, printed = set(), {}, set()

    def answer(tablet, message):
        seat = (int(message["project"]), tablet.judge)
        if message["type"] == "receipt":
            assert message["verdict"] in ["recorded", "already_scored"], message
            receipts.add(seat)
        elif seat[0] % 4 != 0 or seat[1] != panels[seat[0]][0]:
            tablet.send_score(message["project"], -1 if seat in receipts else sent.setdefault(seat, len(sent)))

    def run(tablets, scores_sent, ending):
        with open("out", "w") as out, working(["--record", "fair.rec"], stdout=out) as worker:
            for tablet, message in messages(worker, tablets):
                answer(tablet, message)
                if len(sent) == scores_sent:
                    break
            assert len(sent) == scores_sent, "the worker ended early"
            worker.send_signal(ending)
            assert worker.wait(PATIENCE) == -ending

        # Otherwise these could bring on the next run's signal before it had read the round file.
        drop_unread_messages(tablets)
        return contents("out").split(b"\n")[:-1]

    with fair(projects, reserves, answer_within=5, resend_every=0.5, time_limit=50) as tablets:
        for target in sorted(random.sample(range(1, 3 * PROJECTS), 8)):
            printed.update(run(tablets, target, signal.SIGKILL))
        lines = run(tablets, 3 * PROJECTS, signal.SIGTERM)

    assert printed <= set(lines) and len(lines) == PROJECTS
    kept = {
        (int(each["project"]), score["judge"]): score["points"]
        for each in map(json.loads, lines)
        for score in each["scores"]
    }
    assert len(receipts) > PROJECTS / 10
    for seat in receipts:
        # A reserve's score is left out if the project's first three judges closed it.
        assert kept.get(seat) == sent[seat] or (seat[1] in reserves and seat[0] % 4 != 0), seat


test_a_running_worker_keeps_others_out()
test_a_file_that_cant_grow("full.rec", subprocess.DEVNULL)
test_a_file_that_cant_grow("unread.rec", full_pipe()[1])  # It stops even if nobody reads its log.
test_extra_time_after_a_kill_that_outlasts_the_cutoff()
test_a_large_fair_thats_killed_again_and_again()
