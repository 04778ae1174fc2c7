#!/usr/bin/env python3
"""Checks that a score counts by when it arrived, however long the worker takes to read it.

This needs real sockets, since the simulated network stamps a datagram only as it's read.
"""
import contextlib
import random
import signal
import time

from tablets import (
    JUDGES, SLOW_MESSAGE, await_assignments, crowd, final_reports, flooding, hold_up, project, report, running,
)


def test_unread_score_displaces_the_reserve():
    with running([project("volcano", JUDGES, 4)], reserves=["ray"], answer_within=0.1) as (worker, tablets):
        await_assignments(tablets)
        for judge in ["bo", "cy", "ray"]:
            assert tablets[judge].score("volcano", 5) == "recorded"

        hold_up(worker)
        tablets["ann"].send_score("volcano", 9)
        time.sleep(4)
        worker.send_signal(signal.SIGCONT)

        reports = final_reports(worker)
        scores = [(1, "ann", 9), (2, "bo", 5), (3, "cy", 5)]
        assert reports == [report("volcano", "closed", scores)], reports
        assert tablets["ann"].await_verdict() == "recorded"


def test_unread_scores_outlast_a_signal():
    panels = {f"{n:03}": [f"{judge}{n}" for judge in JUDGES] for n in range(100)}
    with running([project(name, panel, 600) for name, panel in panels.items()]) as (worker, tablets):
        await_assignments(tablets)

        hold_up(worker)
        for name, panel in panels.items():
            tablets[panel[0]].send_score(name, 9)
        worker.terminate()
        worker.send_signal(signal.SIGCONT)

        for got, (name, panel) in zip(final_reports(worker), panels.items(), strict=True):
            assert got == report(name, "incomplete", [(1, panel[0], 9)]), got
        assert worker.returncode == -signal.SIGTERM


def play_at_random(seed, draw, projects, unscored=(), flooders=(), **settings):
    """Scores come at random times around the cutoffs, and the worker is held up for a random part.

    Each report has just the scores that were sent before its cutoff.
    """
    steps = [(draw.uniform(0, 0.9), "hold")]
    if seed % 2:  # Otherwise it's still held up when the signal comes.
        steps.append((draw.uniform(1, 2.5), "resume"))
    for entry in projects:
        for rank, judge in enumerate(entry["judges"], 1):
            steps.append((draw.uniform(0, 2.5), (entry, (rank, judge, draw.randrange(100)))))

    projects = sorted([*projects, *unscored], key=lambda entry: entry["name"])
    in_time, too_close = {entry["name"]: [] for entry in projects}, set()
    earliest_start = time.monotonic()
    with running(projects, **settings) as (worker, tablets), contextlib.ExitStack() as floods:
        await_assignments(tablets)
        latest_start = time.monotonic()
        for judge in flooders:
            floods.enter_context(flooding(tablets[judge], SLOW_MESSAGE))

        for at, step in sorted(steps, key=lambda each: each[0]):
            time.sleep(max(latest_start + at - time.monotonic(), 0))
            if step == "hold":
                hold_up(worker)
            elif step == "resume":
                worker.send_signal(signal.SIGCONT)
            else:
                entry, score = step
                cutoff, before = entry["cutoff_seconds"], time.monotonic()
                tablets[score[1]].send_score(entry["name"], score[2])
                if time.monotonic() < earliest_start + cutoff:
                    in_time[entry["name"]].append(score)
                elif before <= latest_start + cutoff:
                    too_close.add((entry["name"], score))  # Only the worker knows when it started.

        worker.terminate()
        worker.send_signal(signal.SIGCONT)

        for got, (name, scores) in zip(final_reports(worker), in_time.items(), strict=True):
            reported = [tuple(each.values()) for each in got["scores"]]
            scores += [score for score in reported if (name, score) in too_close]
            status = "closed" if len(scores) == 3 else "incomplete"
            assert got == report(name, status, sorted(scores)), (seed, got, scores)


def test_drawn_round(seed):
    draw = random.Random(seed)
    judges = [f"judge{n}" for n in range(draw.choice([10, 100, 500]))]
    cutoffs = [1, 2, 600]  # The last keeps the worker's ports from going to another script.
    projects = [project(f"{n:03}", draw.sample(judges, 3), draw.choice(cutoffs)) for n in range(200)]
    play_at_random(seed, draw, projects)


def test_drawn_busy_round(seed):
    """It makes no difference how much is unread, or what else the worker has to do."""
    draw = random.Random(seed)
    judges = [f"judge{n}" for n in range(draw.randrange(100, 900))]
    count = len(judges) * draw.randrange(1, 6)
    projects = [project(f"{n:04}", draw.sample(judges, 3), draw.uniform(0.5, 3)) for n in range(count)]
    off, unheard = crowd("off", draw.choice([0, 300, 900]), 30, 600)
    noisy, drowned = crowd("noisy", 3, 1, 600)
    play_at_random(
        seed, draw, projects, unheard + drowned, flooders=noisy[: draw.randrange(3)], off=off,
        resend_every=draw.choice([0.1, 2]), options=draw.choice([[], ["--record", f"{seed}.rec"]]),
    )


test_unread_score_displaces_the_reserve()
test_unread_scores_outlast_a_signal()
for number in range(6):
    test_drawn_round(number)
    test_drawn_busy_round(number)
