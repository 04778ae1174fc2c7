#!/usr/bin/env python3
"""Checks that a tablet that never stops sending holds up no other tablet, cutoff or signal."""
import contextlib
import json
import threading

from tablets import final_reports, project, report, running

JUDGES = ["ann", "bo", "cy"]

# The worker takes far longer to read this than a tablet takes to send it, so it's never caught up.
SLOW_MESSAGE = json.dumps({"type": "ack", "project": ""} | {f"{n:x}": 0 for n in range(1000)}).encode()


@contextlib.contextmanager
def flooding(tablet):
    is_over = threading.Event()

    def flood():
        with contextlib.suppress(ConnectionRefusedError):  # The worker has ended.
            while not is_over.is_set():
                tablet.send(SLOW_MESSAGE)

    thread = threading.Thread(target=flood, daemon=True)
    thread.start()
    try:
        yield
    finally:
        is_over.set()
        thread.join()


def test_flood():
    with running([project("magnets", JUDGES, 2), project("volcano", JUDGES, 600)]) as (worker, tablets):
        for tablet in tablets.values():
            tablet.await_assignment()

        with flooding(tablets["cy"]):
            assert json.loads(worker.stdout.readline()) == report("magnets", "incomplete", [])
            for verdict in ["recorded"] + ["already_scored"] * 200:
                tablets["ann"].send_score("volcano", 9)
                assert tablets["ann"].await_verdict() == verdict
            worker.terminate()
            assert final_reports(worker) == [report("volcano", "incomplete", [(1, "ann", 9)])]


test_flood()
