# Judging round collector

This program collects the judges' scores during a science fair's judging round. The organizer lists the judges and the projects in a round file, and runs the program, which this page calls the worker.

The worker sends each project to the tablets of its three judges, who are ranked in the order that they were assigned. If a judge is overdue, it adds a reserve judge who has no conflict of interest with that project. The project then closes with the scores of the three earliest-assigned judges who answered by its cutoff. If it has fewer than three, it's reported as incomplete, with the scores that it has.

## Running a round

The example has one project, volcano, and a small Python script that stands in for the tablets on UDP ports 7001 to 7005. Run these from the top of the repository:

    stet build
    python3 example/tablets.py &
    tmp/main example/round.json

Over the next five seconds, it prints:

    "volcano": ann scored 90
    "volcano": cy scored 70
    "volcano": bo is overdue, so sue is added
    "volcano": sue scored 85
    {"project":"volcano","status":"closed","scores":[{"rank":1,"judge":"ann","points":90},{"rank":3,"judge":"cy","points":70},{"rank":4,"judge":"sue","points":85}]}
    1 closed, 0 incomplete

Bo's tablet is off, so he's overdue after two seconds. The first reserve, Ray, has a conflict with volcano, so Sue is added. A late score from Bo would still displace hers, so the project stays open until its cutoff.

The line of JSON is the project's report. Each project gets one on standard output as it finishes, and its `status` is `closed` or `incomplete`. The other lines are the log, which goes to standard error.

For a real fair, write your own [round file](#the-round-file), and [save the round](#saving-the-round-and-carrying-on) so that it can carry on after a crash. Ctrl-C, SIGTERM or SIGHUP reports the unfinished projects as incomplete, with their scores, and then ends the program by that signal.

| Exit code | Meaning |
|-|-|
| 0 | Every project closed |
| 1 | Some are incomplete |
| 2 | The command line or the round file is wrong, or the record is refused, and nothing was sent |
| 3 | Standard output failed, so the remaining reports went to standard error |
| 4 | Saving failed, so the round was stopped as at a signal |

## Saving the round, and carrying on

    tmp/main example/round.json --record round.rec

Without `--record`, nothing is saved, so after a kill the scores of unfinished projects are only in the log.

If the record is missing or empty, this starts a new round and saves it there. The start, each reserve, each recorded score and each project's finish is safe from a power cut before any assignment, receipt or report that depends on it goes out. A slow disk delays those, but a score still counts from its arrival. A signal still reports unfinished projects as incomplete, and they stay open in the record. If saving fails, the log says why and the round stops. A score that wasn't saved gets no receipt and is in no report.

After a crash or a stop, run the same command again. It logs `carrying on the round; scores saved: 57`, and then:

- It first prints the reports of all finished projects, in the round file's order, and then the others as they finish. So each run reports every project once, and its exit code and final count cover the whole round.
- The round's clock has kept running, by the machine's date, so some cutoffs may have passed. If the date was set back, it resumes no earlier than anything saved. The log gives the time, rounded down, as in `the round's clock resumes at second 3600`.
- If that finishes any open projects, allowing for extra time, the log counts them, whether closed or incomplete: `projects whose cutoffs passed while the worker was down: 1`. They stay finished, so check the machine's date before you restart.
- Scores, ranks, deadlines, cutoffs, extra time and the reserves' workloads are kept, but nobody becomes overdue until twice `resend_every_seconds` after the restart.
- Each unscored assignment of an open project is sent until it's acknowledged afresh, so that tablets learn where to reply.

Between runs, the round file may change its layout, its `tablet` addresses and `resend_every_seconds`. Any other change, even to the order of a list, makes it a different round.

A record is refused, and left as it was, if it holds a different round, isn't a record, is damaged, is in use by another worker, has more extra time than the option gives, or can't be read, created or written. No folder is created for it. A last write that was cut short isn't damage, and is dropped. The record is text, with a checksum on each line (src/journal.stet), so don't edit it.

Zeros over a record's last lines can look just like a write that was cut short. So a run that drops any bytes says how many, even if a new round then starts:

    the record's end was unreadable, and may have held scores; bytes dropped: 385

A record that was cut exactly between two writes can't be noticed. It looks like an earlier one, and is carried on from there with no warning.

## Giving the judges extra time

    tmp/main example/round.json --record round.rec --extra-time 1200

Each project's cutoff becomes its `cutoff_seconds` plus that many seconds, which is any number above 0, such as `1200` or `1.5`. Scores are accepted, assignments are resent and reserves are added until then. A judge's time to answer stays the same, and so does closing early. It works with or without `--record`, on a new round or one that's carried on. Each run that has extra time logs `extra time in seconds: 1200` at its start.

A record saves the extra time before anything is sent, and a later run without the option keeps it. The number is the total, so the same one again adds nothing, and a larger one replaces it. A smaller one is refused with `collect: round.rec already has more extra time`.

**After an outage, give the option on the first restart.** It saves the projects whose cutoffs passed while the worker was down, but it doesn't reopen one that a run has finished. So a run that raises the extra time logs how many projects earlier runs had finished at their cutoffs, if any, whether closed or incomplete: `projects for which the extra time came too late: 1`. That leaves out those whose first three judges all scored.

The lines that apply begin the log, in this order: bytes dropped, carrying on, the clock, cutoffs passed, extra time, too late. They change no report or exit code.

Don't open a record that has extra time with a version of the worker from before this option, which would ignore it.

## The round file

The round file is JSON with these fields, as in [example/round.json](example/round.json).

| Field | Meaning |
|-|-|
| `answer_within_seconds` | How long after being assigned a judge becomes overdue |
| `resend_every_seconds` | How often an unacknowledged assignment is sent again. The default is 2 |
| `judges` | Everyone's `name`, and the HOST:PORT of their `tablet` |
| `reserves` | The judges who may be added. The eligible one with the fewest unscored assignments is chosen, and the first listed wins a tie |
| `projects` | Each one's `name`, its three `judges` in order of rank, the judges who have declared `conflicts` with it, and its `cutoff_seconds` from the start of the round |

Each judge needs a tablet of their own, even one who has no work. Otherwise the file is refused, as in `collect: ray and sue have the same tablet`. Two tablets are the same if their ports are the same number and their hosts differ at most in letter case. No name is looked up for this, so a host's name and its numeric address still pass as two tablets. So do two names for one host, and two spellings of an IPv6 address such as `[::1]` and `[0::1]`.

## What a tablet does

A tablet listens for UDP datagrams, each of which is one JSON object. It replies from that same address and port, to wherever the assignment came from.

| From | Message | When |
|-|-|-|
| worker | `{"type":"assignment","project":"volcano","judge":"ann"}` | Until it's acknowledged or scored, or the project is finished |
| tablet | `{"type":"ack","project":"volcano"}` | For each copy of an assignment |
| tablet | `{"type":"score","project":"volcano","points":90}` | Until it gets a receipt, or the worker has gone |
| worker | `{"type":"receipt","project":"volcano","judge":"ann","verdict":"recorded"}` | For each copy of a score. The other verdicts are `already_scored`, `too_late` and `not_assigned` |

A judge can't change a score. The first to arrive stands.

A message that can't be read gets no reply, and the first 10 from each tablet are logged. At the 11th, the log says `further unreadable messages from the tablet of ann will only be counted`. When the round ends, also by a signal, it says `ignored 490 more from the tablet of ann` if that tablet sent 500. These lines are in the round file's order of judges, just before the count of closed and incomplete projects. The tablet's readable messages are still handled.

A score counts from when it reaches the worker's machine. Before the worker passes a deadline or stops, it reads all that had arrived from every tablet, however long it has been held up.

A judge is known only by their tablet's address, and nothing is encrypted, so use a network that you trust.

## Limits

- **One tablet under two spellings passes as two,** such as `localhost:7001` and `127.0.0.1:7001`. It then gets both judges' assignments and can score as either, which gets around a conflict.
- **A date that's set back during the round** can make a restart resume the clock too early, and so accept scores after their cutoffs. Changing the date also moves the arrival time of any reply that's unread just then.
- **A tablet's name isn't looked up again** once it has an address. If that address is stale, the judge gets no assignments until a restart, and nothing is logged.

## What's proved

The rules below are about the replies that the worker has read. That it reads every reply that arrived before a cutoff or a shutdown also depends on how sockets behave, which is only tested.

The proofs also don't show that the worker never panics, or that its tasks do their work, or do it on time.

Once the round file has been parsed and accepted, the plan has its reserves and its projects, each with just the judges, conflicts and time limits that were written (src/plan.stet). Each judge has the tablet that was parsed for them, and no two have the same port and host name. The search for a shared tablet raises no false alarm, and it finds the first judge to repeat one and the judge who had it.

These hold for each project (src/project.stet), for any replies in any order, given the times and names that the worker passes in:

- A closed project reports exactly three scores, from the earliest-assigned judges whose scores were accepted. An incomplete one reports every score that it accepted.
- It closes before its cutoff exactly when its first three judges have all scored. After the cutoff it closes if it has three scores. Otherwise, or at an earlier shutdown, it's incomplete. Once finished, it never changes.
- While it's open, an assigned judge's first score is accepted up to the cutoff, and never after it. No score or rank changes later.
- Nobody is assigned who has a conflict with it, or who is already judging it.
- When its deadlines are checked before the cutoff and it has fewer than three scores, each overdue judge gets one reserve at the next rank, unless none is eligible.
- A score that isn't recorded is `already_scored` if the project holds one from that judge, `not_assigned` if they aren't on its panel, and otherwise `too_late`.

These hold for the round (src/round.stet), whatever calls the worker makes, in any order:

- It has every project and reserve in the plan that it's given, and never gains or loses one.
- Each open project's cutoff is the round file's plus the round's extra time, and no score is accepted after that.
- A new total of extra time is refused if it's less than the old one, and otherwise replaces it. That moves the open projects' cutoffs, and changes nothing else about any project. Nothing else changes the extra time.
- It hands out exactly one report for each finished project, with the scores described above, and none for an open one. A shutdown finishes every project, and loses no score.
- Every judge on a panel, including each reserve, is queued to be told of it.
- An acknowledgment or a score is applied to the project that it names, and changes no other project.
- Once deadlines have been checked, no open project is past its cutoff. Every overdue judge has had a reserve, unless none was eligible, the project holds three scores, or the check came at the very moment of its cutoff. A check adds nobody but a listed reserve, at most one for each overdue judge, with the full time to answer. It changes no score, rank or judge's deadline, and leaves a project with nothing due alone.
- The time that it gives for the next check of deadlines is neither early nor late. No reply brings it forward.
- Replaying a saved change loses no rank or score, moves no cutoff, and changes no finished project and no other project. If it's accepted, the round has that score, that reserve at the next rank, or that finish.
- The time that judges are given after a restart only puts off their deadlines, and changes nothing else about a project.

With a record, the worker keeps a second copy of the round, which has only the changes that were saved (src/ledger.stet). That it makes this copy is only tested. Given the copy, these hold:

- That copy never loses a rank or a score, and its finished projects never change. Replies and deadlines don't reach it until they're saved. Assignments and reports are taken from it.
- Each score that's recorded is queued to be saved, unchanged. Changes count as saved only after they've been encoded, added to the record and synced.
- A `recorded` or `already_scored` receipt goes out only if that copy has the judge's score. A `too_late` one goes out only if that copy has the project as finished, and not merely as left open when the worker stopped.
- Once the last save is done or has failed, ending the round adds no score to that copy and closes none of its projects.
- A record is added to or cut only after it has been read and replayed without a refusal, and a run begins only once it has been synced. The time that's worked out for resuming is no earlier than that of any write.

A run never begins with less extra time than it read from its record. It has exactly the extra time that it's given, or else the most that it read. Extra time that it's given goes in its first write to the record, which is synced before the run begins (src/record.stet).

That each saved change replays as it first happened is checked on every save.

These hold for the worker's tasks:

- A link sends an assignment only after the round has said that it's needed, which it never says for a judge who has a conflict.
- Every score or acknowledgment that has been decoded goes to the round unchanged, as from the judge whose tablet the link was given. A score goes with the time worked out for its own datagram's arrival, and its receipt has the round's verdict.
- Each message that can't be decoded is counted once, against its own tablet. A tablet's first 11 add one line each to the log's queue, and later ones add none. A message that can be decoded adds a line just if it's a score that was recorded. Adding a line never drops or changes one that's waiting (src/logbook.stet).
- Deadlines are checked, and a signal shuts the round down, only at a time read from the clock, and only once every link that's being waited for has said that it has read up to that time (src/inbox.stet). While it listens, a link says so only after handling a message that arrived then, or after trying its socket since then and getting no message.
- The judging never uses the calls that always block on a full log or output. The log's own task may, if it can't open standard error. The other calls can still block on a terminal that the worker can't open for itself (NOTES.md, rule 8).

## What's only tested

- Parsing the round file and its addresses, which files are refused, and what a refusal says. Those rules are checked at each start.
- Reading `--extra-time` and passing it on, and that each saved change is replayed with the extra time that it was made with.
- Encoding, sending and resending messages, and knowing which tablet a reply is from.
- Working out when a reply arrived, even if the worker is paused as it does so.
- That every listening link is waited for, that a socket gives its messages in order of arrival, and that a link gets no message only when none can be read.
- Waking the timekeeper on time, and waking a link, the printer or the record's task when there's work for it.
- Choosing the least busy reserve.
- That the next run has what was saved: queuing reserves and finishes to be saved, the record's format, reading it back and replaying all of it.
- Telling damage from a write that was cut short, logging the bytes that are dropped, telling one round from another, the lock, and leaving a refused record as it was.
- What a restart logs, the time at which the clock resumes, the time that judges are given after a restart, and the order of the first reports.
- Printing each report that the round hands out, signals and exit codes.
- That lines stay whole when the reports and the log go to the same place.
- What the log says, including each reserve and the totals of unreadable messages at the end, and that its waiting lines are all written.
- That the judging goes on while nobody reads the log or the reports, or tablets flood it or are off.

The tests compare whole rounds, their logs and the refusal of shared tablets with slow models, play many tablets at once on a simulated network that loses, repeats and reorders messages, and race scores with a signal. With a record, they compare rounds that are stopped, carried on and given extra time with the slow model, and kill the worker, cut its power and fail or slow its disk while tablets reply. Scripts run the built worker with real sockets, on 3,000 projects, with unread and full pipes, with a tablet that floods it, paused at random times with hundreds of tablets on or off, and killed again and again with a record.
