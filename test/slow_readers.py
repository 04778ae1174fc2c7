#!/usr/bin/env python3
"""Checks that the built program, $PROGRAM, keeps judging while nobody reads its log or its reports."""
import contextlib
import json
import os
import signal
import subprocess

from tablets import JUDGES, await_assignments, full_pipe, next_report, project, report, running

VOLCANO = project("volcano", JUDGES, 600)
SCORES = [(rank, judge, 7) for rank, judge in enumerate(JUDGES, 1)]
NONSENSE = 4000


@contextlib.contextmanager
def logging_to(pipe, projects):
    """Gives a worker whose log goes to the pipe, its tablets, and the pipe's other end."""
    reader, writer = pipe
    with running(projects, stderr=writer, resend_every=600, patience=10) as (worker, tablets), open(reader) as log:
        os.close(writer)
        await_assignments(tablets)
        yield worker, tablets, log


def read_lines(log):
    """Returns all the lines that the worker writes, without those that filled the pipe."""
    return log.read().lstrip("\n").splitlines()


def send_nonsense(tablet):
    # Waiting for a receipt after each few keeps the worker's socket from dropping any.
    for _ in range(NONSENSE // 50):
        for _ in range(50):
            tablet.send(b"oops")
        assert tablet.score("nothing", 7) == "not_assigned"


def test_unread_log_holds_up_no_score_or_cutoff():
    with logging_to(full_pipe(), [VOLCANO, project("magnets", JUDGES, 3)]) as (worker, tablets, log):
        send_nonsense(tablets["ann"])
        for judge in JUDGES:
            assert tablets[judge].score("volcano", 7) == "recorded"
        reports = sorted([next_report(worker), next_report(worker)], key=lambda each: each["project"])
        assert reports == [report("magnets", "incomplete", []), report("volcano", "closed", SCORES)], reports

        lines = read_lines(log)
        assert worker.wait() == 1
        assert all(line.startswith("ignored a message from the tablet of ann: ") for line in lines[:10])
        assert lines[10:] == [
            "further unreadable messages from the tablet of ann will only be counted",
            *(f'"volcano": {judge} scored 7' for judge in JUDGES),
            f"ignored {NONSENSE - 10} more from the tablet of ann",
            "1 closed, 1 incomplete",
        ], lines


def test_unread_log_keeps_every_score():
    names = [f"{n:04}" for n in range(3000)]
    with logging_to(full_pipe(), [project(name, JUDGES, 600) for name in names]) as (worker, tablets, log):
        for name in names:
            assert tablets["ann"].score(name, 7) == "recorded"
        worker.terminate()
        for name in names:
            assert next_report(worker) == report(name, "incomplete", SCORES[:1])
        scores = [f'"{name}": ann scored 7' for name in names]
        assert read_lines(log) == scores + [f"0 closed, {len(names)} incomplete"]


def test_signal_ends_a_worker_whose_log_is_unread():
    with logging_to(full_pipe(), [VOLCANO]) as (worker, tablets, log):
        send_nonsense(tablets["ann"])
        assert tablets["ann"].score("volcano", 7) == "recorded"
        worker.terminate()
        assert next_report(worker) == report("volcano", "incomplete", SCORES[:1])
        assert worker.wait() == -signal.SIGTERM
        assert read_lines(log) == []  # It was full throughout.


def test_reports_in_an_unread_log_outlast_a_signal():
    with logging_to(full_pipe(), [VOLCANO]) as (worker, tablets, log):
        worker.stdout.close()
        send_nonsense(tablets["ann"])
        assert tablets["ann"].score("volcano", 7) == "recorded"
        worker.terminate()
        with contextlib.suppress(subprocess.TimeoutExpired):
            worker.wait(7)  # It would give up on a log with no reports after 5 seconds.
        reports = [json.loads(line) for line in read_lines(log) if line.startswith("{")]
        assert reports == [report("volcano", "incomplete", SCORES[:1])], reports
        assert worker.wait() == 3


def test_round_outlasts_the_reader_of_its_log():
    with logging_to(os.pipe(), [VOLCANO]) as (worker, tablets, log):
        log.close()
        for judge in JUDGES:
            assert tablets[judge].score("volcano", 7) == "recorded"
        assert next_report(worker) == report("volcano", "closed", SCORES)
        assert worker.wait() == 0


def test_unread_reports_hold_up_no_score():
    # These are cut off at once, and their reports overflow a pipe.
    long_names = [f"{n:05000}" for n in range(300)]
    projects = [VOLCANO] + [project(name, JUDGES, 0.001) for name in long_names]
    with logging_to(os.pipe(), projects) as (worker, tablets, _):
        reports = [next_report(worker)]
        for judge in JUDGES:
            assert tablets[judge].score("volcano", 7) == "recorded"
        reports += map(json.loads, worker.stdout)
        assert reports[:-1] == [report(name, "incomplete", []) for name in long_names]
        assert reports[-1] == report("volcano", "closed", SCORES)
        assert worker.wait() == 1


test_unread_log_holds_up_no_score_or_cutoff()
test_unread_log_keeps_every_score()
test_signal_ends_a_worker_whose_log_is_unread()
test_reports_in_an_unread_log_outlast_a_signal()
test_round_outlasts_the_reader_of_its_log()
test_unread_reports_hold_up_no_score()
