# Judging round collector

A worker for a science fair's judging round. It sends assignments to judges' tablets, adds a conflict-free reserve for each overdue judge, and closes each project with the scores of the three earliest-assigned judges who answered by its cutoff.

## Running it

    stet build
    tmp/main example/round.json

It prints a line of JSON for each project as that finishes, and logs each score and each reserve to standard error. No tablets answer in the example, so after five seconds it prints:

    {"project":"volcano","status":"incomplete","scores":[]}

With enough replies, `status` is `closed` and `scores` has three entries such as `{"rank":1,"judge":"ann","points":90}`. Ctrl-C, SIGTERM or SIGHUP reports the unfinished projects as incomplete, with their scores, and then ends the program by that signal.

| Exit code | Meaning |
|-|-|
| 0 | Every project closed |
| 1 | Some are incomplete |
| 2 | The command line or the round file is wrong, and nothing was sent |
| 3 | Standard output failed, so the remaining reports went to standard error |

## The round file

See [example/round.json](example/round.json).

| Field | Meaning |
|-|-|
| `answer_within_seconds` | How long after being assigned a judge becomes overdue |
| `resend_every_seconds` | How often an unacknowledged assignment is sent again. The default is 2 |
| `judges` | Everyone's `name`, and the HOST:PORT of their `tablet` |
| `reserves` | The judges who may be added. The eligible one with the fewest unscored assignments is chosen, and the first listed wins a tie |
| `projects` | Each one's `name`, its three `judges` in order of rank, the judges who have declared `conflicts` with it, and its `cutoff_seconds` from the start of the round |

## What a tablet does

It listens for UDP datagrams, each of which is one JSON object. It replies from that same address and port, to wherever the assignment came from.

| From | Message | When |
|-|-|-|
| worker | `{"type":"assignment","project":"volcano","judge":"ann"}` | Until it's acknowledged or scored, or the project is finished |
| tablet | `{"type":"ack","project":"volcano"}` | For each copy of an assignment |
| tablet | `{"type":"score","project":"volcano","points":90}` | Until it gets a receipt, or the worker has gone |
| worker | `{"type":"receipt","project":"volcano","judge":"ann","verdict":"recorded"}` | For each copy of a score. The other verdicts are `already_scored`, `too_late` and `not_assigned` |

A judge is known only by their tablet's address, and nothing is encrypted, so use a network that you trust.

## What's proved

These hold for each project (src/project.stet), for any replies in any order, given the times and names that the worker passes in:

- A closed project reports exactly three scores, from the earliest-assigned judges whose scores were accepted. An incomplete one reports every score that it accepted.
- It closes before its cutoff exactly when its first three judges have all scored. After the cutoff it closes if it has three scores. Otherwise, or at an earlier shutdown, it's incomplete. Once finished, it never changes.
- While it's open, an assigned judge's first score is accepted up to the cutoff, and never after it. No score or rank changes later.
- Nobody is assigned who has a conflict with it, or who is already judging it.
- When its deadlines are checked before the cutoff and it has fewer than three scores, each overdue judge gets one reserve at the next rank, unless none is eligible.

## What's only tested

Reading the round file, sending and resending, knowing which judge a reply is from, checking deadlines on time, spreading work among reserves, signals, and printing each report exactly once. The tests compare whole rounds with a slow model, play many tablets at once on a simulated network that loses, repeats and reorders messages, and run the built worker on 3,000 projects with real sockets.
