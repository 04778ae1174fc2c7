# Notes

## Rules that must always hold
A project's cutoff is its `cutoff_seconds` plus any extra time.

1. A project closes with exactly three scores, from the earliest-assigned judges who answered by its cutoff, whatever order their replies came in.
2. A project closes before its cutoff only if no outstanding reply could change those three.
3. A score counts from when it reaches the worker's machine. One that arrives by its cutoff, and before any shutdown, is never treated as late, however overdue its judge is, however many tablets are on or off, and however long the worker or its disk is held up. Only the system may drop one. No score is accepted after the cutoff.
   - A reserve whose project has closed early gets `too_late`, even before the cutoff, if the first three judges' scores were read first. Their score could never have been among the three.
4. Nobody judges a project that they have a conflict with, or judges one twice.
5. Each overdue judge, even one who is a reserve, gets one reserve at the next rank, if one is eligible and could still count. None could count once the project holds three scores, since a new judge would rank below those.
6. An assignment is sent again until it's acknowledged, scored or its project is finished.
7. Every project is reported once. One that's short at its cutoff, or unfinished at shutdown, is reported as incomplete with every score that it got. That includes one that holds three scores at shutdown while an earlier judge could still reply.
8. A slow reader of the reports or of the log doesn't hold up the judging, and tablets that flood the worker or are off can't keep it from passing a cutoff or stopping.
   - The exception is a stalled terminal that the worker can't open for itself, such as another user's. Sending and reserves then wait for it, though replies still count from when they arrived.
9. A report is one whole line, even if the log goes to the same place.
10. No round starts in which two listed judges have the same tablet, as README.md defines that. Tablets that differ are never a reason to refuse one.
11. However much a tablet sends that can't be read, it adds at most 12 lines to the log. Every such message that the worker reads is either logged or counted, and no score or reserve is ever left out of the log to make room.

With `--record FILE`:

12. The round's start, its extra time, each reserve, each recorded score and each project's finish is on disk, safe from a power cut, before any assignment, receipt or report that depends on it goes out. So however and whenever the worker stops, the next run has every score whose receipt said `recorded` or `already_scored`, and every judge who was sent an assignment, at the same rank. A score that wasn't saved gets no receipt, closes no project and is in no report, so for rule 7 its project hasn't got it.
13. A finished project stays finished, whatever extra time comes later. Once it's reported as closed, or as incomplete at its cutoff, every later run on that record gives the same report. A project that's only stopped, by a signal or a failure to save, stays open in the record.
14. A restart moves no cutoff, except by more extra time. It gives no judge a second reserve, and makes nobody overdue until twice `resend_every_seconds` after it. The round's clock never resumes earlier than anything saved.
15. Nothing is sent until the extra time is on disk, and extra time that the worker has acted on is never lost or shortened in a later run on that record. `--extra-time` gives the total, so the same number again adds nothing.
16. A FILE that holds a different round, isn't a record, is damaged, is in use, has more extra time than `--extra-time` gives, or can't be read, created or written is refused and left as it was, and nothing is sent or reported. A last write that was cut short isn't damage.
17. No run goes on from a record that it shortened without saying so.
    - The judging doesn't wait for that line to be written (rule 8). It's first in the log's queue, but a kill while nobody reads the log loses it.
    - The line is logged once the run's first write is on disk, since until then FILE may yet be refused. A kill just before that loses it too.

## Other rules
The round file and the options:
- If one of a project's first three judges has a conflict with it, the round is refused before anything is sent.
- Names are compared exactly, and a round file with an unknown judge or field is refused, so that a typo can't hide a conflict. A name has 1 to 5,000 bytes, so that each message fits in a datagram.
- The refusal of a shared tablet names the first listed judge whose tablet an earlier judge has, after that earlier judge. Neither name is quoted there, though the log quotes a judge's name that isn't one plain word.
- `--extra-time` is rounded to the nearest time that the round's clock can hold, other than 0. That's whole microseconds, up to about 36,000 years. The log gives the rounded number.

Judges and scores:
- A score is any whole number that fits in 64 bits, since the spec gives no scale.
- A reply at the very moment of a deadline is in time.
- A judge's time runs from when they're assigned, even if their tablet is off or a slow disk delays their assignment. Acknowledging doesn't extend it.
- A reserve may also be one of another project's first three judges. There's no cap on a reserve's work, and an assignment that finished without their score still counts as part of it.
- A judge who is first found overdue at or after the cutoff gets no reserve, unless a later run gives their project extra time before it's finished.
- If no reserve is eligible, that's logged, and the project waits for the judges that it has.
- A judge whose score was recorded gets `already_scored` for a repeat, even once the project is finished, and whether or not it was among the three.
- A tablet isn't told when a project finishes without its score. It learns that from the `too_late` receipt, if the worker is still running.

Sockets and the log:
- The round starts even if some sockets can't be opened yet, as when there are more judges than the system's hard limit on open files. Those are logged and tried again, and their judges hear nothing meanwhile.
- A socket that fails isn't replaced. That's logged, the judge isn't heard again, and reserves take over. A deadline stops waiting for a socket that gives 100 errors in a row.
- The system holds a few hundred unread messages from each tablet, and any more are lost, as on the network.
- While nobody reads the log, its lines wait in memory, where a kill loses them. A kill also loses the totals of unreadable messages.
- The worker doesn't exit until its reports and its log have been written. After a signal or a failure to save, it waits only 5 seconds for the log, unless that holds reports.

With `--record FILE`:
- A score or a reserve is logged when it happens, which is before it's saved. So the log may have one that the next run doesn't.
- A `too_late` receipt waits until the project's finish is saved. So a score that comes while the worker is stopping gets no receipt, and the tablet can send it to the next run.
- After a signal, the worker waits for the disk before it reports. A second Ctrl-C ends it at once.
- If a project's finish at its cutoff can't be saved, it's reported as incomplete, even with three scores.
- Exit code 4 wins over 3, and over a signal.
- If the date was changed during the round, the saved dates disagree about how long the worker was down. The shortest time that isn't negative counts, since a cutoff can't be undone.
- Extra time is saved, logged and compared even if every project has finished.
- A last write that's all there but has been changed is damage, unless it has the zero bytes that a power cut leaves.
- If the very first write was cut short, a new round starts.
- If the disk fails just after a cut-short write has been dropped, the worker tries to put that back before it refuses FILE. If that fails too, FILE has lost only those bytes.
- FILE may be a symbolic link. If its target has to be created, though, the target's folder isn't synced, so a power cut soon after could lose the new record.
- A worker waits a quarter of a second for FILE to be free, in case one that was killed is still ending.
