"""Plays the tablets for example/round.json. Ann, cy and sue each score once, and the others are off."""
import json
import socket

PORTS_AND_POINTS = [(7001, 90), (7003, 70), (7005, 85)]  # ann, cy and sue


def listen(port):
    tablet = socket.socket(type=socket.SOCK_DGRAM)
    tablet.bind(("127.0.0.1", port))
    tablet.settimeout(30)
    return tablet


# A real tablet would also acknowledge each assignment, and repeat its score until it got a receipt.
for tablet, points in [(listen(port), points) for port, points in PORTS_AND_POINTS]:
    datagram, worker = tablet.recvfrom(65536)
    score = {"type": "score", "project": json.loads(datagram)["project"], "points": points}
    tablet.sendto(json.dumps(score).encode(), worker)
    while json.loads(tablet.recv(65536))["type"] != "receipt":
        pass
