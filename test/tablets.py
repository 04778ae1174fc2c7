"""What the scripts share: tablets that are real UDP sockets, and the built worker, $PROGRAM."""
import contextlib
import json
import os
import resource
import signal
import socket
import subprocess
import threading

PATIENCE = 20  # seconds to wait for anything that should come at once

# The worker takes far longer to read this than a tablet takes to send it, so it's never caught up.
SLOW_MESSAGE = json.dumps({"type": "ack", "project": ""} | {f"{n:x}": 0 for n in range(1000)}).encode()


def project(name, judges, cutoff):
    return {"name": name, "judges": judges, "conflicts": [], "cutoff_seconds": cutoff}


def crowd(prefix, size, projects_each, cutoff):
    """Returns this many judges, who work in threes, and their projects."""
    judges = [f"{prefix}{n}" for n in range(size)]
    panels = [judges[n : n + 3] for n in range(0, size, 3)] * projects_each
    return judges, [project(f"{prefix}{n:05}", panel, cutoff) for n, panel in enumerate(panels)]


def report(name, status, scores):
    """Each score is a rank, a judge and their points."""
    entries = [{"rank": rank, "judge": judge, "points": points} for rank, judge, points in scores]
    return {"project": name, "status": status, "scores": entries}


class Tablet(socket.socket):
    def __init__(self):
        super().__init__(socket.AF_INET, socket.SOCK_DGRAM)
        self.bind(("127.0.0.1", 0))
        self.settimeout(PATIENCE)

    def await_assignment(self):
        """Waits to hear from the worker, and sends everything there from then on."""
        while True:
            datagram, sender = self.recvfrom(65536)
            if json.loads(datagram)["type"] == "assignment":  # Another script's score may stray here.
                return self.connect(sender)

    def switch_off(self):
        """Has the system refuse the worker's messages, but keeps the port from other scripts."""
        self.connect(self.getsockname())

    def send_score(self, name, points):
        self.send(json.dumps({"type": "score", "project": name, "points": points}).encode())

    def await_verdict(self):
        while (message := json.loads(self.recv(65536)))["type"] != "receipt":
            pass
        return message["verdict"]


@contextlib.contextmanager
def flooding(tablet, message):
    is_over = threading.Event()

    def flood():
        with contextlib.suppress(ConnectionRefusedError):  # The worker has ended.
            while not is_over.is_set():
                tablet.send(message)

    thread = threading.Thread(target=flood, daemon=True)
    thread.start()
    try:
        yield
    finally:
        is_over.set()
        thread.join()


def full_pipe():
    """Returns the two ends of a pipe that's full of blank lines, with no room for one more byte."""
    reader, writer = os.pipe()
    os.set_blocking(writer, False)
    for size in [4096, 1]:
        with contextlib.suppress(BlockingIOError):
            while True:
                os.write(writer, b"\n" * size)
    os.set_blocking(writer, True)
    return reader, writer


def hold_up(worker):
    worker.send_signal(signal.SIGSTOP)
    os.waitpid(worker.pid, os.WUNTRACED)


def give_up(*_):
    raise TimeoutError("the worker is stuck")


@contextlib.contextmanager
def running(
    projects, reserves=(), answer_within=600, stdout=subprocess.PIPE, stderr=subprocess.DEVNULL, options=(),
    resend_every=2, off=(),
):
    """Starts a round, and gives its worker and the tablet of each judge who isn't in `off`."""
    _, max_files = resource.getrlimit(resource.RLIMIT_NOFILE)
    resource.setrlimit(resource.RLIMIT_NOFILE, (max_files, max_files))
    judges = {judge for entry in projects for judge in entry["judges"]} | set(reserves)
    tablets = {judge: Tablet() for judge in sorted(judges)}
    for judge in off:
        tablets[judge].switch_off()
    round_file = {
        "answer_within_seconds": answer_within,
        "resend_every_seconds": resend_every,
        "judges": [
            {"name": judge, "tablet": f"127.0.0.1:{tablet.getsockname()[1]}"}
            for judge, tablet in tablets.items()
        ],
        "reserves": reserves,
        "projects": projects,
    }
    with open("round.json", "w") as file:
        json.dump(round_file, file)

    signal.signal(signal.SIGALRM, give_up)
    signal.alarm(2 * PATIENCE)
    worker = subprocess.Popen([os.environ["PROGRAM"], "round.json", *options], stdout=stdout, stderr=stderr)
    try:
        yield worker, {judge: tablet for judge, tablet in tablets.items() if judge not in off}
    finally:
        worker.kill()
        worker.wait()
        for tablet in tablets.values():
            tablet.close()


def final_reports(worker):
    """Waits for the worker to end, and returns its reports by project."""
    output, _ = worker.communicate(timeout=PATIENCE)
    return sorted(map(json.loads, output.splitlines()), key=lambda each: each["project"])
