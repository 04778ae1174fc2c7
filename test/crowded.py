#!/usr/bin/env python3
"""Checks that a cutoff or a signal waits for unread scores, with hundreds of tablets on or off."""
import signal
import time

from tablets import JUDGES, await_assignments, crowd, final_reports, hold_up, next_report, project, report, running

CUTOFF = 4  # seconds, in which even a busy machine can start the worker and send every score


def score_while_held_up(worker, tablets, projects):
    await_assignments(tablets)
    time.sleep(0.5)
    hold_up(worker)
    for entry in projects:
        for judge in entry["judges"]:
            tablets[judge].send_score(entry["name"], 9)


def resume_after_cutoff(worker):
    time.sleep(CUTOFF)
    worker.send_signal(signal.SIGCONT)


def closed(entry):
    return report(entry["name"], "closed", [(rank, judge, 9) for rank, judge in enumerate(entry["judges"], 1)])


def test_every_tablet_is_on(size, projects_each, options):
    _, projects = crowd("on", size, projects_each, CUTOFF)
    with running(projects, options=options) as (worker, tablets):
        score_while_held_up(worker, tablets, projects)
        resume_after_cutoff(worker)
        for got, entry in zip(final_reports(worker), projects, strict=True):
            assert got == closed(entry), got


def test_other_tablets_are_off(ending):
    volcano = project("volcano", JUDGES, CUTOFF if ending == "cutoff" else 600)
    off, others = crowd("off", 900, 30, 600)
    with running([volcano] + others, resend_every=0.1, off=off) as (worker, tablets):
        score_while_held_up(worker, tablets, [volcano])
        if ending == "cutoff":
            resume_after_cutoff(worker)
        else:
            worker.terminate()
            worker.send_signal(signal.SIGCONT)
        got = next_report(worker)
        assert got == closed(volcano), got
        for tablet in tablets.values():
            assert tablet.await_verdict() == "recorded"


test_every_tablet_is_on(150, 5, ["--record", "round.rec"])
test_every_tablet_is_on(900, 20, [])
test_other_tablets_are_off("cutoff")
test_other_tablets_are_off("signal")
