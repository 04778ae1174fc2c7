# Reviews

Nothing below is still open. Both bugs are fixed, and test/crowded.py has their cases. The log now gives dropped bytes, a restart's clock and extra time that came too late. The owner accepts the other three gaps, which README.md gives as limits.

## 2027-01-06, at 1e2b6d0

One bug was found.

### Bug: scores that arrived in time are refused when many other tablets are off

**Input.** Volcano's cutoff is 2 seconds. The round also has 900 other judges, with 30 projects each, whose tablets are off (nothing listens on their ports). At about 1 second the worker is paused, and volcano's three judges all send their scores. The worker goes on at about 2.5 seconds. Run this in an empty folder, with the built worker as its argument:

```python
import json, signal, socket, subprocess, sys, time
tablets = {j: socket.socket(type=socket.SOCK_DGRAM) for j in ["ann", "bo", "cy"]}
for t in tablets.values(): t.bind(("127.0.0.1", 0))
ports = {j: t.getsockname()[1] for j, t in tablets.items()} | {f"j{n}": 20000 + n for n in range(900)}
project = lambda name, judges, cutoff: dict(name=name, judges=judges, conflicts=[], cutoff_seconds=cutoff)
others = [project(f"p{n}", [f"j{n % 300 * 3 + k}" for k in range(3)], 60) for n in range(9000)]
with open("round.json", "w") as file:
    json.dump(dict(answer_within_seconds=600, resend_every_seconds=0.1, reserves=[],
        judges=[dict(name=j, tablet=f"127.0.0.1:{p}") for j, p in ports.items()],
        projects=[project("volcano", list(tablets), 2)] + others), file)
worker = subprocess.Popen([sys.argv[1], "round.json"], stdout=subprocess.PIPE, text=True)
for t in tablets.values(): t.connect(t.recvfrom(999)[1])
time.sleep(1); worker.send_signal(signal.SIGSTOP)
for t in tablets.values(): t.send(b'{"type":"score","project":"volcano","points":90}')
time.sleep(1.5); worker.send_signal(signal.SIGCONT)
print(worker.stdout.readline()); worker.kill()
```

**Right answer.** Volcano is `closed` with the three scores, and each judge gets `recorded`. They answered by the cutoff (SPEC.md, and rules 1 and 3). NOTES.md says that a reply counts from when it reaches the worker's machine, "even if the worker is held up and reads it later". Each tablet had just one unread message.

**What it did.** In 9 runs of 10 it printed `{"project":"volcano","status":"incomplete","scores":[]}`. Where I read the receipts, in rounds like this one, all three said `too_late`.

It depends on timing. These variations show its reach:
- **It needs no pause.** With `--record`, scores sent 9 ms before the cutoff were lost in 8 runs of 8. With the default `resend_every_seconds` and a cutoff of 2.1, they were lost in 7 of 8. Scores sent 100 ms before were kept.
- **It happens at shutdown too.** With no pause and a distant cutoff, three scores sent just before SIGTERM got `too_late` and were in no report, in 3 runs of 5 (rule 7).
- With a pause, it was also seen with 300 tablets off that had 100 projects each (4 runs of 8). It wasn't seen with 150 or fewer off, or when the 900 tablets were listening but silent.

### For the owner to decide
These are gaps that README.md or NOTES.md names. Each was tried, and each could hurt a user.
- **A wrong first restart can't be undone.** After an outage, a restart with no `--extra-time`, or with too little, finishes the projects whose cutoffs have passed. A later run with enough logs `extra time in seconds: 60` and reports them as incomplete again, and doesn't say that the option did nothing for them. See the open question in NOTES.md.
- **One tablet under two spellings gets around a conflict.** With ray at `127.0.0.1:PORT` and sue at `localhost:PORT`, the round starts. Ray has a conflict, but his tablet was sent the project as sue's, and its score was recorded.
- **A record that has lost its end is carried on with no warning.** With its last three lines overwritten by zero bytes, the next run dropped two scores that had `recorded` receipts, and the extra time. It did the same when the last 20 bytes were intact. It cuts those bytes off, and the log doesn't say that anything was dropped.

### What else was tried, with no bug found
- `--extra-time` with 30 odd, tiny and huge values, each accepted one given again and then left out. A smaller and a larger total.
- 25 random rounds of seven runs each, with kills, signals and growing extra time. The reports, receipts and record were checked against each other.
- A record cut at every byte, and with a bit changed in every byte. One that was doubled, linked, in use or unable to grow, and one that was moved, replaced, emptied or removed while in use.
- Names with line breaks, zero bytes, quotes, the record's own heading and 5,000 bytes. The largest and smallest scores. Round files with repeated keys or reserves, extreme times and no projects.
- Closed, full and shared output streams, output sent to the record, and too few file descriptors.
- 30,000 projects and 300 judges, which ran on time. Reopening the 32 MB record and reporting took 1.4 seconds.

A real power cut, a slow disk and a change of the machine's date weren't tried.

## 2027-01-06, a second review, at e139a07

One bug was found. It does the same harm as the one above, which is still open, but in a smaller fair and with no tablet off. So try both scripts on any fix. README.md warns only of tablets that are off.

### Bug: with every tablet on, scores that arrived in time are refused if the worker is held up over a cutoff

**Input.** There are 150 judges with five projects each, so 250 projects, all with a cutoff of 2 seconds. The worker has `--record`. It's paused at about 0.5 seconds, every judge sends their five scores once, and it goes on at about 2.5 seconds. Run this in an empty folder, with the built worker as its argument:

```python
import json, signal, socket, subprocess, sys, time
tablets = {f"j{n}": socket.socket(type=socket.SOCK_DGRAM) for n in range(150)}
for t in tablets.values(): t.bind(("127.0.0.1", 0))
projects = [dict(name=f"p{n}", judges=[f"j{n // 5 * 3 + k}" for k in range(3)], conflicts=[], cutoff_seconds=2) for n in range(250)]
with open("round.json", "w") as file:
    json.dump(dict(answer_within_seconds=600, reserves=[], projects=projects,
        judges=[dict(name=j, tablet=f"127.0.0.1:{t.getsockname()[1]}") for j, t in tablets.items()]), file)
worker = subprocess.Popen([sys.argv[1], "round.json", "--record", "round.rec"], stdout=subprocess.DEVNULL)
for t in tablets.values(): t.connect(t.recvfrom(999)[1])
time.sleep(0.5); worker.send_signal(signal.SIGSTOP)
for p in projects:
    for j in p["judges"]: tablets[j].send(json.dumps(dict(type="score", project=p["name"], points=90)).encode())
time.sleep(2); worker.send_signal(signal.SIGCONT); worker.wait()
```

**Right answer.** The log ends with `250 closed, 0 incomplete`, since every score arrived over a second before the cutoff (SPEC.md, and rules 1 and 3). NOTES.md says that a reply counts from its arrival, "even if the worker is held up and reads it later".

**What it did.** In 17 runs of 20, it ended with `210 closed, 40 incomplete`. In rounds like this one where I read the receipts, 110 scores were in no report, and all 110 got `too_late`. The system dropped no datagram. The loss is for good, since a later run with `--extra-time 60` reports the same.

It depends on timing. These variations show its reach:
- **A slow disk is enough.** With no pause, and one `write` to the record delayed by 1.5 seconds (by strace), the same 110 scores were lost in 4 runs of 8. They had arrived a second before the cutoff. Rule 13 says that with a slow disk "a score still counts from its arrival". A delayed `fsync` lost nothing.
- **A project can close with the wrong three.** Ann, at rank 1, was overdue, and her reserve had scored. She sent her score during the pause, before the cutoff. In 4 runs of 5 she got `too_late`, and the project was `closed` with ranks 2, 3 and 4. Nothing in that report looks wrong.
- With no pause and no slow disk, 300 tablets that sent ten scores each in the last 15 ms lost 40 of them, in 1 run of 8.
- With a pause, it was seen with 129 tablets, and not with 126 or fewer. Without `--record`, it was seen only with 900 tablets that had 20 scores each, where up to 12,880 of the 18,000 were lost.

### For the owner to decide
The first two are gaps that README.md or NOTES.md names. I tried them by changing the record's dates and checksums, and not the machine's date.
- **A date that was set back during the round lets late scores in after a restart.** With a cutoff of 3 seconds, and the date set back 3 seconds before the first score was saved, the next run recorded a score at 4.7 seconds and closed the project. The record's later dates showed that the cutoff had passed. The log doesn't say that the dates disagreed.
- **A date that's too late at a restart ends the round for good.** With the date an hour ahead, as it may be after a power cut, a project with 55 seconds left was finished as incomplete at once. The log doesn't say what time the round resumed at.
- **A tablet's name isn't looked up again once it has an address.** When the name first gave an old address, and the right one half a second later, the tablet was never sent its assignment, and the log didn't mention it. Neither README.md nor NOTES.md says so.

### What else was tried, with no bug found
- 27 odd messages from a tablet: empty, deeply nested, of nearly the largest size, with bad UTF-8, repeated or extra fields, and points such as `90.0`, `9e1` and `87.5`.
- A failed lock, read, write, sync or cut while a record is reopened, with and without a last write that was cut short. No saved score was lost.
- Up to 600 tablets whose names fail or get no answer beside three that work, and a name that appears late. For these and the changed address above, a copy of the built worker was pointed at a name server on the loopback address.
- A round file from a pipe. A record that's a device, a pipe, a hard link to the round file, or in a linked folder. Options given twice, logs that are appended to, and `nohup`.
- A terminal that's stopped by Ctrl-S or hung up, and a restart with extreme values of `resend_every_seconds`.
- SIGTERM just after up to 900 tablets, all on, had sent their scores.

A real power cut, a machine that sleeps and a real network weren't tried.
