#!/usr/bin/env python3
"""Checks that the built program, $PROGRAM, keeps judging while nobody reads its log or its reports."""
import contextlib
import json
import os
import signal
import socket
import subprocess

from tablets import full_pipe

JUDGES = ["ann", "bo", "cy"]
SCORES = [{"rank": rank, "judge": judge, "points": 7} for rank, judge in enumerate(JUDGES, 1)]
NONSENSE = 4000


class Fair:
    """A worker whose two streams are pipes, and the tablets of its three judges."""

    def __init__(self, cutoffs, open_log):
        self.tablets = {judge: socket.socket(socket.AF_INET, socket.SOCK_DGRAM) for judge in JUDGES}
        for tablet in self.tablets.values():
            tablet.bind(("127.0.0.1", 0))
            tablet.settimeout(10)
        round_file = {
            "answer_within_seconds": 600,
            "resend_every_seconds": 600,
            "judges": [
                {"name": judge, "tablet": f"127.0.0.1:{tablet.getsockname()[1]}"}
                for judge, tablet in self.tablets.items()
            ],
            "reserves": [],
            "projects": [
                {"name": name, "judges": JUDGES, "conflicts": [], "cutoff_seconds": cutoff}
                for name, cutoff in cutoffs.items()
            ],
        }
        with open("round.json", "w") as file:
            json.dump(round_file, file)
        log_reader, log_writer = open_log()
        self.log = open(log_reader)
        self.worker = subprocess.Popen(
            [os.environ["PROGRAM"], "round.json"],
            stdout=subprocess.PIPE,
            stderr=log_writer,
            text=True,
        )
        os.close(log_writer)

    def score(self, judge, project="volcano"):
        """Sends a score, and returns the verdict on its receipt."""
        tablet = self.tablets[judge]
        tablet.send(json.dumps({"type": "score", "project": project, "points": 7}).encode())
        while True:
            message = json.loads(tablet.recv(65536))
            if message["type"] == "receipt":
                return message["verdict"]

    def send_nonsense(self):
        # Waiting for a receipt after each few keeps the worker's socket from dropping any.
        for _ in range(NONSENSE // 50):
            for _ in range(50):
                self.tablets["ann"].send(b"oops")
            assert self.score("ann", "nothing") == "not_assigned"

    def next_report(self):
        return json.loads(self.worker.stdout.readline())

    def read_log(self):
        """Returns all the lines that the worker writes, without those that filled the pipe."""
        return self.log.read().lstrip("\n").splitlines()


@contextlib.contextmanager
def running(cutoffs, open_log=os.pipe):
    signal.alarm(50)
    fair = Fair(cutoffs, open_log)
    try:
        for tablet in fair.tablets.values():
            tablet.connect(tablet.recvfrom(65536)[1])
        yield fair
    finally:
        fair.worker.kill()


def report(status, scores, project="volcano"):
    return {"project": project, "status": status, "scores": scores}


def test_unread_log_holds_up_no_score_or_cutoff():
    with running({"volcano": 600, "magnets": 3}, full_pipe) as fair:
        fair.send_nonsense()
        for judge in JUDGES:
            assert fair.score(judge) == "recorded"
        reports = sorted([fair.next_report(), fair.next_report()], key=lambda each: each["project"])
        assert reports == [report("incomplete", [], "magnets"), report("closed", SCORES)], reports

        log = fair.read_log()
        assert fair.worker.wait() == 1
        assert all(line.startswith("ignored a message from the tablet of ann: ") for line in log[:10])
        assert log[10:] == [
            "further unreadable messages from the tablet of ann will only be counted",
            *(f'"volcano": {judge} scored 7' for judge in JUDGES),
            f"ignored {NONSENSE - 10} more from the tablet of ann",
            "1 closed, 1 incomplete",
        ], log


def test_unread_log_keeps_every_score():
    names = [f"{n:04}" for n in range(3000)]
    with running(dict.fromkeys(names, 600), full_pipe) as fair:
        for name in names:
            assert fair.score("ann", name) == "recorded"
        fair.worker.terminate()
        for name in names:
            assert fair.next_report() == report("incomplete", SCORES[:1], name)
        scores = [f'"{name}": ann scored 7' for name in names]
        assert fair.read_log() == scores + [f"0 closed, {len(names)} incomplete"]


def test_signal_ends_a_worker_whose_log_is_unread():
    with running({"volcano": 600}, full_pipe) as fair:
        fair.send_nonsense()
        assert fair.score("ann") == "recorded"
        fair.worker.terminate()
        assert fair.next_report() == report("incomplete", SCORES[:1])
        assert fair.worker.wait() == -signal.SIGTERM
        assert fair.read_log() == []  # It was full throughout.


def test_reports_in_an_unread_log_outlast_a_signal():
    with running({"volcano": 600}, full_pipe) as fair:
        fair.worker.stdout.close()
        fair.send_nonsense()
        assert fair.score("ann") == "recorded"
        fair.worker.terminate()
        with contextlib.suppress(subprocess.TimeoutExpired):
            fair.worker.wait(7)  # It would give up on a log with no reports after 5 seconds.
        reports = [json.loads(line) for line in fair.read_log() if line.startswith("{")]
        assert reports == [report("incomplete", SCORES[:1])], reports
        assert fair.worker.wait() == 3


def test_round_outlasts_the_reader_of_its_log():
    with running({"volcano": 600}) as fair:
        fair.log.close()
        for judge in JUDGES:
            assert fair.score(judge) == "recorded"
        assert fair.next_report() == report("closed", SCORES)
        assert fair.worker.wait() == 0


def test_unread_reports_hold_up_no_score():
    # These are cut off at once, and their reports overflow a pipe.
    long_names = [f"{n:05000}" for n in range(300)]
    with running({"volcano": 600} | dict.fromkeys(long_names, 0.001)) as fair:
        reports = [fair.next_report()]
        for judge in JUDGES:
            assert fair.score(judge) == "recorded"
        reports += map(json.loads, fair.worker.stdout)
        assert reports[:-1] == [report("incomplete", [], name) for name in long_names]
        assert reports[-1] == report("closed", SCORES)
        assert fair.worker.wait() == 1


def give_up(*_):
    raise TimeoutError("the worker is stuck")


signal.signal(signal.SIGALRM, give_up)
test_unread_log_holds_up_no_score_or_cutoff()
test_unread_log_keeps_every_score()
test_signal_ends_a_worker_whose_log_is_unread()
test_reports_in_an_unread_log_outlast_a_signal()
test_round_outlasts_the_reader_of_its_log()
test_unread_reports_hold_up_no_score()
