"""The rig that every script uses: tablets that are real UDP sockets, and the built worker, $PROGRAM.

`running` sets up a round and starts its worker. A script that starts several workers on the same
tablets uses its two halves, `fair` and `working`.
"""
import contextlib
import json
import os
import resource
import selectors
import signal
import socket
import subprocess
import threading

PATIENCE = 20  # seconds to wait for anything that should come at once
JUDGES = ["ann", "bo", "cy"]

# The worker takes far longer to read this than a tablet takes to send it, so it's never caught up.
SLOW_MESSAGE = json.dumps({"type": "ack", "project": ""} | {f"{n:x}": 0 for n in range(1000)}).encode()


# Projects and their reports


def project(name, judges, cutoff, conflicts=()):
    return {"name": name, "judges": judges, "conflicts": conflicts, "cutoff_seconds": cutoff}


def crowd(prefix, size, projects_each, cutoff):
    """Returns this many judges, who work in threes, and their projects."""
    judges = [f"{prefix}{n}" for n in range(size)]
    panels = [judges[n : n + 3] for n in range(0, size, 3)] * projects_each
    return judges, [project(f"{prefix}{n:05}", panel, cutoff) for n, panel in enumerate(panels)]


def large_fair(size):
    """Returns the first three judges of each of this many projects, and the reserves."""
    judges = [f"judge{n}" for n in range(size // 5)]
    panels = [[judges[(3 * n + rank) % len(judges)] for rank in range(3)] for n in range(size)]
    return panels, [f"reserve{n}" for n in range(size // 50)]


def report(name, status, scores):
    """Each score is a rank, a judge and their points."""
    entries = [{"rank": rank, "judge": judge, "points": points} for rank, judge, points in scores]
    return {"project": name, "status": status, "scores": entries}


def next_report(worker):
    return json.loads(worker.stdout.readline())


def final_reports(worker):
    """Waits for the worker to end, and returns its reports by project."""
    output, _ = worker.communicate(timeout=PATIENCE)
    return sorted(map(json.loads, output.splitlines()), key=lambda each: each["project"])


# Tablets


class Tablet(socket.socket):
    def __init__(self, judge, patience):
        super().__init__(socket.AF_INET, socket.SOCK_DGRAM)
        self.judge = judge
        self.worker_address = None
        self.bind(("127.0.0.1", 0))
        self.settimeout(patience)

    def receive(self):
        """Reads one datagram, and returns the worker's message, or None if it's a stray.

        Scripts run side by side, and this port may have been another script's worker's. That script's
        tablets may still be sending here, and unlike a worker they never name a judge.
        """
        datagram, sender = self.recvfrom(65536)
        if b'"judge"' not in datagram:
            return None
        message = json.loads(datagram)
        assert message["judge"] == self.judge, message
        self.worker_address = sender
        return message

    def await_message(self, kind):
        while (message := self.receive()) is None or message["type"] != kind:
            pass
        return message

    def await_assignment(self):
        """Waits to hear from the worker, and hears from nobody else from then on."""
        self.await_message("assignment")
        self.connect(self.worker_address)

    def await_verdict(self):
        return self.await_message("receipt")["verdict"]

    def send_score(self, name, points):
        self.sendto(json.dumps({"type": "score", "project": name, "points": points}).encode(), self.worker_address)

    def score(self, name, points):
        """Sends a score, and returns the verdict on its receipt."""
        self.send_score(name, points)
        return self.await_verdict()

    def switch_off(self):
        """Has the system refuse the worker's messages, but keeps the port from other scripts."""
        self.connect(self.getsockname())


def await_assignments(tablets):
    for tablet in tablets.values():
        tablet.await_assignment()


def watch(tablets):
    selector = selectors.DefaultSelector()
    for tablet in tablets.values():
        selector.register(tablet, selectors.EVENT_READ)
    return selector


def messages(worker, tablets):
    """Yields a tablet and a message for each one that the worker sends, until it has ended."""
    with watch(tablets) as selector:
        while worker.poll() is None:
            for key, _ in selector.select(0.1):
                if message := key.fileobj.receive():
                    yield key.fileobj, message


def drop_unread_messages(tablets):
    with watch(tablets) as selector:
        while unread := selector.select(0):
            for key, _ in unread:
                key.fileobj.receive()


@contextlib.contextmanager
def flooding(tablet, message):
    is_over = threading.Event()

    def flood():
        with contextlib.suppress(ConnectionRefusedError):  # The worker has ended.
            while not is_over.is_set():
                tablet.send(message)

    thread = threading.Thread(target=flood, daemon=True)
    thread.start()
    try:
        yield
    finally:
        is_over.set()
        thread.join()


# A round and its worker


def give_up(*_):
    raise TimeoutError("the worker is stuck")


@contextlib.contextmanager
def fair(
    projects, reserves=(), answer_within=600, resend_every=2, off=(), patience=PATIENCE, time_limit=2 * PATIENCE
):
    """Writes round.json, and gives the tablet of each judge who isn't in `off`.

    A tablet waits `patience` seconds for a message, and the whole block gets `time_limit` seconds.
    """
    _, max_files = resource.getrlimit(resource.RLIMIT_NOFILE)
    resource.setrlimit(resource.RLIMIT_NOFILE, (max_files, max_files))
    judges = {judge for each in projects for judge in each["judges"]} | set(reserves)
    tablets = {judge: Tablet(judge, patience) for judge in sorted(judges)}
    for judge in off:
        tablets[judge].switch_off()
    round_file = {
        "answer_within_seconds": answer_within,
        "resend_every_seconds": resend_every,
        "judges": [
            {"name": judge, "tablet": f"127.0.0.1:{tablet.getsockname()[1]}"}
            for judge, tablet in tablets.items()
        ],
        "reserves": reserves,
        "projects": projects,
    }
    with open("round.json", "w") as file:
        json.dump(round_file, file)

    signal.signal(signal.SIGALRM, give_up)
    signal.alarm(time_limit)
    try:
        yield {judge: tablet for judge, tablet in tablets.items() if judge not in off}
    finally:
        signal.alarm(0)
        for tablet in tablets.values():
            tablet.close()


def command(*options):
    return [os.environ["PROGRAM"], "round.json", *options]


@contextlib.contextmanager
def working(options=(), stdout=subprocess.PIPE, stderr=subprocess.DEVNULL):
    """Gives a worker on round.json, which has ended by the time that the block has."""
    worker = subprocess.Popen(command(*options), stdout=stdout, stderr=stderr)
    try:
        yield worker
    finally:
        worker.kill()
        worker.wait()


@contextlib.contextmanager
def running(projects, options=(), stdout=subprocess.PIPE, stderr=subprocess.DEVNULL, **settings):
    """Starts a round, and gives its worker and its tablets. The settings are those of `fair`."""
    with fair(projects, **settings) as tablets, working(options, stdout, stderr) as worker:
        yield worker, tablets


def hold_up(worker):
    worker.send_signal(signal.SIGSTOP)
    os.waitpid(worker.pid, os.WUNTRACED)


def full_pipe():
    """Returns the two ends of a pipe that's full of blank lines, with no room for one more byte."""
    reader, writer = os.pipe()
    os.set_blocking(writer, False)
    for size in [4096, 1]:
        with contextlib.suppress(BlockingIOError):
            while True:
                os.write(writer, b"\n" * size)
    os.set_blocking(writer, True)
    return reader, writer
