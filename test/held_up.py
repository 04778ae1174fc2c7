#!/usr/bin/env python3
"""Checks that a score counts by when it arrived, however long the worker takes to read it.

This needs real sockets, since the simulated network stamps a datagram only as it's read.
"""
import os
import signal
import time

from tablets import final_reports, project, report, running

JUDGES = ["ann", "bo", "cy"]


def hold_up(worker):
    worker.send_signal(signal.SIGSTOP)
    os.waitpid(worker.pid, os.WUNTRACED)


def test_unread_score_displaces_the_reserve():
    with running([project("volcano", JUDGES, 4)], ["ray"], answer_within=0.1) as (worker, tablets):
        for tablet in tablets.values():
            tablet.await_assignment()
        for judge in ["bo", "cy", "ray"]:
            tablets[judge].send_score("volcano", 5)
            assert tablets[judge].await_verdict() == "recorded"

        hold_up(worker)
        tablets["ann"].send_score("volcano", 9)
        time.sleep(4)
        worker.send_signal(signal.SIGCONT)

        reports = final_reports(worker)
        scores = [(1, "ann", 9), (2, "bo", 5), (3, "cy", 5)]
        assert reports == [report("volcano", "closed", scores)], reports
        assert tablets["ann"].await_verdict() == "recorded"


def test_unread_scores_outlast_a_signal():
    panels = {f"{n:03}": [f"{judge}{n}" for judge in JUDGES] for n in range(100)}
    with running([project(name, panel, 600) for name, panel in panels.items()]) as (worker, tablets):
        for tablet in tablets.values():
            tablet.await_assignment()

        hold_up(worker)
        for name, panel in panels.items():
            tablets[panel[0]].send_score(name, 9)
        worker.terminate()
        worker.send_signal(signal.SIGCONT)

        for got, (name, panel) in zip(final_reports(worker), panels.items(), strict=True):
            assert got == report(name, "incomplete", [(1, panel[0], 9)]), got
        assert worker.returncode == -signal.SIGTERM


test_unread_score_displaces_the_reserve()
test_unread_scores_outlast_a_signal()
