# Notes

## Open questions about the spec
None.

## Rules that must always hold
1. A project closes with exactly three scores, from the earliest-assigned judges who answered by its cutoff, whatever order their replies came in.
2. A project closes before its cutoff only if no outstanding reply could change those three.
3. A late score is accepted until the cutoff, and none is accepted after it.
4. Nobody judges a project that they have a conflict with, or judges one twice.
5. Each overdue judge gets one reserve, at the next rank, if one is eligible and could still count.
6. An assignment is sent again until it's acknowledged, scored or its project is finished.
7. Every project is reported once. One that's short at its cutoff, or unfinished at shutdown, is reported as incomplete with every score that it got.
8. A slow reader of the reports or of the log doesn't hold up the judging. The exception, which the owner accepts, is a stalled terminal that the worker can't open for itself, such as another user's. Sending and reserves then wait for it, though replies still count from when they arrived.
9. A report is one whole line, even if the log goes to the same place.
10. No round starts in which two listed judges have the same tablet, as README.md defines that. Tablets that differ are never a reason to refuse one.
11. However much a tablet sends that can't be read, it adds at most 12 lines to the log. Every such message that the worker reads is either logged or counted.
12. No score or reserve is ever left out of the log to make room.

## Other rules
The owner has decided these six:
- An overdue reserve gets a reserve too, unless the project already holds three scores. A new judge would rank below those three, so their score could never count.
- A project that holds three scores at shutdown, while an earlier judge could still reply, is reported as incomplete with all of its scores.
- If one of a project's first three judges has a conflict with it, the round is refused before anything is sent.
- A judge can't change a score. The first to arrive stands.
- The round starts even if some sockets can't be opened yet, as when there are more judges than the system's hard limit on open files. Those are logged and tried again, and their judges hear nothing meanwhile.
- A socket that fails isn't replaced. That's logged, the judge isn't heard again, and reserves take over.

The rest:
- A score is any whole number that fits in 64 bits, since the spec gives no scale.
- A reply counts from when it reaches the worker's machine, even if the worker is held up and reads it later. One at the very moment of a deadline is in time. The system holds a few hundred unread messages from each tablet, and any more are lost, as on the network.
- A judge's time runs from when they're assigned, even if their tablet is off. Acknowledging doesn't extend it.
- A reserve may also be one of another project's first three judges. There's no cap on a reserve's work, and an assignment that finished without their score still counts as part of it.
- A judge who is first found overdue at or after the cutoff gets no reserve.
- If no reserve is eligible, that's logged, and the project waits for the judges that it has.
- A judge whose score was recorded gets `already_scored` for a repeat, even once the project is finished, and whether or not it was among the three.
- A tablet isn't told when a project finishes without its score. It learns that from the `too_late` receipt, if the worker is still running.
- Names are compared exactly, and a round file with an unknown judge or field is refused, so that a typo can't hide a conflict. A name has 1 to 5,000 bytes, so that each message fits in a datagram.
- The refusal of a shared tablet names the first listed judge whose tablet an earlier judge has, after that earlier judge. Neither name is quoted there, though the log quotes a judge's name that isn't one plain word.
- Nothing is saved, and a new run starts the round afresh. After a kill, the scores of unfinished projects are only in the log.
- While nobody reads the log, its lines wait in memory, where a kill loses them. A kill also loses the totals of unreadable messages.
- The worker doesn't exit until its reports and its log have been written. After a signal it waits only 5 seconds for the log, unless that holds reports.
