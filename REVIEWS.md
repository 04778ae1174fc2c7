# Reviews

## 2027-01-06, at 1e2b6d0

One bug was found.

### Bug: scores that arrived in time are refused when many other tablets are off

**Input.** Volcano's cutoff is 2 seconds. The round also has 900 other judges, with 30 projects each, whose tablets are off (nothing listens on their ports). At about 1 second the worker is paused, and volcano's three judges all send their scores. The worker goes on at about 2.5 seconds. Run this in an empty folder, with the built worker as its argument:

```python
import json, signal, socket, subprocess, sys, time
tablets = {j: socket.socket(type=socket.SOCK_DGRAM) for j in ["ann", "bo", "cy"]}
for t in tablets.values(): t.bind(("127.0.0.1", 0))
ports = {j: t.getsockname()[1] for j, t in tablets.items()} | {f"j{n}": 20000 + n for n in range(900)}
project = lambda name, judges, cutoff: dict(name=name, judges=judges, conflicts=[], cutoff_seconds=cutoff)
others = [project(f"p{n}", [f"j{n % 300 * 3 + k}" for k in range(3)], 60) for n in range(9000)]
with open("round.json", "w") as file:
    json.dump(dict(answer_within_seconds=600, resend_every_seconds=0.1, reserves=[],
        judges=[dict(name=j, tablet=f"127.0.0.1:{p}") for j, p in ports.items()],
        projects=[project("volcano", list(tablets), 2)] + others), file)
worker = subprocess.Popen([sys.argv[1], "round.json"], stdout=subprocess.PIPE, text=True)
for t in tablets.values(): t.connect(t.recvfrom(999)[1])
time.sleep(1); worker.send_signal(signal.SIGSTOP)
for t in tablets.values(): t.send(b'{"type":"score","project":"volcano","points":90}')
time.sleep(1.5); worker.send_signal(signal.SIGCONT)
print(worker.stdout.readline()); worker.kill()
```

**Right answer.** Volcano is `closed` with the three scores, and each judge gets `recorded`. They answered by the cutoff (SPEC.md, and rules 1 and 3). NOTES.md says that a reply counts from when it reaches the worker's machine, "even if the worker is held up and reads it later". Each tablet had just one unread message.

**What it did.** In 9 runs of 10 it printed `{"project":"volcano","status":"incomplete","scores":[]}`. Where I read the receipts, in rounds like this one, all three said `too_late`.

It depends on timing. These variations show its reach:
- **It needs no pause.** With `--record`, scores sent 9 ms before the cutoff were lost in 8 runs of 8. With the default `resend_every_seconds` and a cutoff of 2.1, they were lost in 7 of 8. Scores sent 100 ms before were kept.
- **It happens at shutdown too.** With no pause and a distant cutoff, three scores sent just before SIGTERM got `too_late` and were in no report, in 3 runs of 5 (rule 7).
- With a pause, it was also seen with 300 tablets off that had 100 projects each (4 runs of 8). It wasn't seen with 150 or fewer off, or when the 900 tablets were listening but silent.

### For the owner to decide
These are gaps that README.md or NOTES.md names. Each was tried, and each could hurt a user.
- **A wrong first restart can't be undone.** After an outage, a restart with no `--extra-time`, or with too little, finishes the projects whose cutoffs have passed. A later run with enough logs `extra time in seconds: 60` and reports them as incomplete again, and doesn't say that the option did nothing for them. See the open question in NOTES.md.
- **One tablet under two spellings gets around a conflict.** With ray at `127.0.0.1:PORT` and sue at `localhost:PORT`, the round starts. Ray has a conflict, but his tablet was sent the project as sue's, and its score was recorded.
- **A record that has lost its end is carried on with no warning.** With its last three lines overwritten by zero bytes, the next run dropped two scores that had `recorded` receipts, and the extra time. It did the same when the last 20 bytes were intact. It cuts those bytes off, and the log doesn't say that anything was dropped.

### What else was tried, with no bug found
- `--extra-time` with 30 odd, tiny and huge values, each accepted one given again and then left out. A smaller and a larger total.
- 25 random rounds of seven runs each, with kills, signals and growing extra time. The reports, receipts and record were checked against each other.
- A record cut at every byte, and with a bit changed in every byte. One that was doubled, linked, in use or unable to grow, and one that was moved, replaced, emptied or removed while in use.
- Names with line breaks, zero bytes, quotes, the record's own heading and 5,000 bytes. The largest and smallest scores. Round files with repeated keys or reserves, extreme times and no projects.
- Closed, full and shared output streams, output sent to the record, and too few file descriptors.
- 30,000 projects and 300 judges, which ran on time. Reopening the 32 MB record and reporting took 1.4 seconds.

A real power cut, a slow disk and a change of the machine's date weren't tried.
