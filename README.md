# Judging round collector

This program collects the judges' scores during a science fair's judging round. The organizer lists the judges and the projects in a round file, and runs the program, which this page calls the worker.

The worker sends each project to the tablets of its three judges, who are ranked in the order that they were assigned. If a judge is overdue, it adds a reserve judge who has no conflict of interest with that project. The project then closes with the scores of the three earliest-assigned judges who answered by its cutoff. If it has fewer than three, it's reported as incomplete, with the scores that it has.

## Running a round

The example has one project, volcano, and a small Python script that stands in for the tablets on UDP ports 7001 to 7005. Run these from the top of the repository:

    stet build
    python3 example/tablets.py &
    tmp/main example/round.json

Over the next five seconds, it prints:

    "volcano": ann scored 90
    "volcano": cy scored 70
    "volcano": bo is overdue, so sue is added
    "volcano": sue scored 85
    {"project":"volcano","status":"closed","scores":[{"rank":1,"judge":"ann","points":90},{"rank":3,"judge":"cy","points":70},{"rank":4,"judge":"sue","points":85}]}
    1 closed, 0 incomplete

Bo's tablet is off, so he's overdue after two seconds. The first reserve, Ray, has a conflict with volcano, so Sue is added. A late score from Bo would still displace hers, so the project stays open until its cutoff.

The line of JSON is the project's report. Each project gets one on standard output as it finishes, and its `status` is `closed` or `incomplete`. The other lines are the log, which goes to standard error.

For a real fair, write your own [round file](#the-round-file), and [save the round](#saving-the-round-and-carrying-on) so that it can carry on after a crash. Ctrl-C, SIGTERM or SIGHUP reports the unfinished projects as incomplete, with their scores, and then ends the program by that signal.

| Exit code | Meaning |
|-|-|
| 0 | Every project closed |
| 1 | Some are incomplete |
| 2 | The command line or the round file is wrong, or the record is refused, and nothing was sent |
| 3 | Standard output failed, so the remaining reports went to standard error |
| 4 | Saving failed, so the round was stopped as at a signal |

## Saving the round, and carrying on

    tmp/main example/round.json --record round.rec

Without `--record`, nothing is saved, so after a kill the scores of unfinished projects are only in the log.

If the record is missing or empty, this starts a new round and saves it there. The start, each reserve, each recorded score and each project's finish is safe from a power cut before any assignment, receipt or report that depends on it goes out. A slow disk delays those, but a score still counts from its arrival. A signal still reports unfinished projects as incomplete, and they stay open in the record. If saving fails, the log says why and the round stops. A score that wasn't saved gets no receipt and is in no report.

After a crash or a stop, run the same command again. It logs `carrying on the round; scores saved: 57`, and then:

- It first prints the reports of all finished projects, in the round file's order, and then the others as they finish. So each run reports every project once, and its exit code and final count cover the whole round.
- The round's clock has kept running, by the machine's date, so some cutoffs may have passed. If the date was set back, it resumes no earlier than anything saved. The log gives the time, rounded down, as in `the round's clock resumes at second 3600`.
- If that finishes any open projects, allowing for extra time, the log counts them, whether closed or incomplete: `projects whose cutoffs passed while the worker was down: 1`. They stay finished, so check the machine's date before you restart.
- Scores, ranks, deadlines, cutoffs, extra time and the reserves' workloads are kept, but nobody becomes overdue until twice `resend_every_seconds` after the restart.
- Each unscored assignment of an open project is sent until it's acknowledged afresh, so that tablets learn where to reply.

Between runs, the round file may change its layout, its `tablet` addresses and `resend_every_seconds`. Any other change, even to the order of a list, makes it a different round.

A record is refused, and left as it was, if it holds a different round, isn't a record, is damaged, is in use by another worker, has more extra time than the option gives, or can't be read, created or written. No folder is created for it. A last write that was cut short isn't damage, and is dropped. The record is text, with a checksum on each line (src/journal.stet), so don't edit it.

Zeros over a record's last lines can look just like a write that was cut short. So a run that drops any bytes says how many, even if a new round then starts:

    the record's end was unreadable, and may have held scores; bytes dropped: 385

A record that was cut exactly between two writes can't be noticed. It looks like an earlier one, and is carried on from there with no warning.

## Giving the judges extra time

    tmp/main example/round.json --record round.rec --extra-time 1200

Each project's cutoff becomes its `cutoff_seconds` plus that many seconds, which is any number above 0, such as `1200` or `1.5`. Scores are accepted, assignments are resent and reserves are added until then. A judge's time to answer stays the same, and so does closing early. It works with or without `--record`, on a new round or one that's carried on. Each run that has extra time logs `extra time in seconds: 1200` at its start.

A record saves the extra time before anything is sent, and a later run without the option keeps it. The number is the total, so the same one again adds nothing, and a larger one replaces it. A smaller one is refused with `collect: round.rec already has more extra time`.

**After an outage, give the option on the first restart.** It saves the projects whose cutoffs passed while the worker was down, but it doesn't reopen one that a run has finished. So a run that raises the extra time logs how many projects earlier runs had finished at their cutoffs, if any, whether closed or incomplete: `projects for which the extra time came too late: 1`. That leaves out those whose first three judges all scored.

The lines that apply begin the log, in this order: bytes dropped, carrying on, the clock, cutoffs passed, extra time, too late. They change no report or exit code.

Don't open a record that has extra time with a version of the worker from before this option, which would ignore it.

## The round file

The round file is JSON with these fields, as in [example/round.json](example/round.json).

| Field | Meaning |
|-|-|
| `answer_within_seconds` | How long after being assigned a judge becomes overdue |
| `resend_every_seconds` | How often an unacknowledged assignment is sent again. The default is 2 |
| `judges` | Everyone's `name`, and the HOST:PORT of their `tablet` |
| `reserves` | The judges who may be added. The eligible one with the fewest unscored assignments is chosen, and the first listed wins a tie |
| `projects` | Each one's `name`, its three `judges` in order of rank, the judges who have declared `conflicts` with it, and its `cutoff_seconds` from the start of the round |

Each judge needs a tablet of their own, even one who has no work. Otherwise the file is refused, as in `collect: ray and sue have the same tablet`. Two tablets are the same if their ports are the same number and their hosts differ at most in letter case. No name is looked up for this, so a host's name and its numeric address still pass as two tablets. So do two names for one host, and two spellings of an IPv6 address such as `[::1]` and `[0::1]`.

## What a tablet does

A tablet listens for UDP datagrams, each of which is one JSON object. It replies from that same address and port, to wherever the assignment came from.

| From | Message | When |
|-|-|-|
| worker | `{"type":"assignment","project":"volcano","judge":"ann"}` | Until it's acknowledged or scored, or the project is finished |
| tablet | `{"type":"ack","project":"volcano"}` | For each copy of an assignment |
| tablet | `{"type":"score","project":"volcano","points":90}` | Until it gets a receipt, or the worker has gone |
| worker | `{"type":"receipt","project":"volcano","judge":"ann","verdict":"recorded"}` | For each copy of a score. The other verdicts are `already_scored`, `too_late` and `not_assigned` |

A judge can't change a score. The first to arrive stands.

A message that can't be read gets no reply, and the first 10 from each tablet are logged. At the 11th, the log says `further unreadable messages from the tablet of ann will only be counted`. When the round ends, also by a signal, it says `ignored 490 more from the tablet of ann` if that tablet sent 500. These lines are in the round file's order of judges, just before the count of closed and incomplete projects. The tablet's readable messages are still handled.

A score counts from when it reaches the worker's machine. Before the worker passes a deadline or stops, it reads all that had arrived from every tablet, however long it has been held up.

A judge is known only by their tablet's address, and nothing is encrypted, so use a network that you trust.

## Limits

- **One tablet under two spellings passes as two,** such as `localhost:7001` and `127.0.0.1:7001`. It then gets both judges' assignments and can score as either, which gets around a conflict.
- **A date that's set back during the round** can make a restart resume the clock too early, and so accept scores after their cutoffs. Changing the date also moves the arrival time of any reply that's unread just then.
- **A tablet's name isn't looked up again** once it has an address. If that address is stale, the judge gets no assignments until a restart, and nothing is logged.

## What's proved

The proofs cover what the worker decides, for any replies in any order, once it has read them and worked out when they arrived. They don't show that it acts on time, or that it never crashes.

- **The round file is taken as it was written.** Once it has been parsed and accepted, the worker holds just its projects and reserves, with their judges, conflicts and time limits. No two judges have the same tablet, as defined above, and a round never gains or loses a project or a reserve.
- **The right three scores count.** A closed project's report has exactly three, from the earliest-assigned judges whose scores were accepted. An incomplete project's report has every score that was accepted, or with a record every one that was saved.
- **A project closes at the right point.** It closes before its cutoff exactly when its first three judges have all scored. Once its cutoff has passed it closes if it has three scores, unless that can't be saved. Otherwise, or if the round is stopped first, it's incomplete.
- **Each project is finished once.** It then has exactly one report, and doesn't change for the rest of the run. Stopping the round finishes every project.
- **Late scores are accepted until the cutoff.** While a project is open, each assigned judge's first score is accepted up to the cutoff, and none is accepted after it. A score goes to the project that it names, no score or rank changes later, and a receipt gives the true verdict.
- **Conflicts are respected.** Nobody is assigned or sent a project that they have a conflict with, and nobody judges one twice.
- **Each overdue judge gets one reserve** when the worker checks its deadlines, unless none is eligible, the project holds three scores or its cutoff has come. The reserve is from the organizer's list, and has the next rank and the full time to answer. Nobody else is added.
- **Extra time only moves the cutoffs of open projects.** A run has the total that it's given, or else the most that it read from its record, and never less than it read. With a record, the total is on disk before the run begins.
- **With a record, nothing is promised before it's saved.** A `recorded` or `already_scored` receipt waits for the score to be on disk, and a `too_late` one waits for the project's finish. Assignments and reports go by what has been saved. That the worker switches this on whenever it has a record is only tested.
- **A record is read before it's changed.** Nothing is added to it or cut from it until all that could be read from it has been replayed, and replaying loses no score or rank.
- **Unreadable messages can't bury the log.** Each is counted against its own tablet, and only a tablet's first 11 add a line as they come. No new line pushes out one that's waiting to be written.

One more rule is checked on every save, and not proved: each change that's saved replays just as it first happened.

## What's only tested

- The worker parses the round file and the options correctly, starts the round from them, and refuses bad ones with the right message.
- It sends and resends assignments, sends receipts, and knows which tablet a reply is from.
- It reads every reply that arrived before a cutoff or a signal, and knows when each one arrived, even if the worker was paused.
- It checks its deadlines on time, and chooses the least busy reserve.
- It prints each report as one whole line, and ends with the right exit code or signal.
- The log says what this page shows, and all of its lines are written.
- The judging goes on while nobody reads the log or the reports, and while tablets flood the worker or are off. A stalled terminal that the worker can't open for itself can still hold it up (NOTES.md, rule 8).
- After a crash or a power cut, the next run has all that was saved. It resumes the clock, gives the judges time and orders its first reports as described above.
- The worker tells a damaged record from a write that was cut short, and one round's record from another's. It keeps a second worker out, and leaves a refused record as it was.

The tests compare whole rounds, restarts and logs with slow, simple models. They run the worker on a simulated machine, whose network loses, repeats and reorders messages, whose disk fails or is slow, and whose power is cut. The scripts in test/ run the built worker with real sockets and up to thousands of projects, while they flood it, pause it, kill it or leave its output unread.

To check all of this, run `stet prove --thorough` and then `stet test --thorough --scripts`.
