// What the real main logs when tablets send messages that it can't read.
import tasks
import server/scenarios { HostProcess, wait, write_bytes }
import ./scene { Setup, accept, listed, report, score, start_round, usual_round, with_round }

const half_point = `{"type":"score","project":"v","points":87.5}`

table Unreadable | text: Str {
  fraction       | half_point
  not_json       | "oops\nann scored 100"
  unknown_type   | `{"type":"hello"}`
  cut_off        | `{"type":"ack","project":"vol`
}

type Sender = ann | bo | cy
type Repeats = Int where 1 <= it <= 12
type Message = unreadable(Unreadable, Repeats) | ack | score | stray_score
type Messages = List<(Sender, Message)> where it.size <= 12
type Ending = last_score | cutoff | signal

// Returns the log, without the reason that each message couldn't be read.
fn log_without_reasons(process: HostProcess) -> List<Text> {
  process.stderr().lines().map(line => {
    if line.starts_with("ignored a message") { copy line.cut(':').0 } else { copy line }
  })
}

test "a tablet that repeats an unreadable message adds 12 lines to the log, and can still score"
    with scenarios {
  with_round(usual_round, () => {
    process = start_round()
    for judge in ["ann", "bo", "cy"] { accept(judge) }
    for _ in 0..500 { expect write_bytes("ann", half_point, 1ms).body == "" }
    for judge in ["ann", "bo", "cy"] { expect score(judge, 5) == "recorded" }
    expect process.wait_for_exit(1s) == 0
    expect process.stdout() == report("closed", [(1, "ann", 5), (2, "bo", 5), (3, "cy", 5)])

    log = process.stderr().lines()
    expect log.size == 16
    expect log[..10].all(line => line.starts_with("ignored a message from the tablet of ann: "))
    expect log[10..] == [
      "further unreadable messages from the tablet of ann will only be counted",
      `"volcano": ann scored 5`,
      `"volcano": bo scored 5`,
      `"volcano": cy scored 5`,
      "ignored 490 more from the tablet of ann",
      "1 closed, 0 incomplete",
    ]
  })
}

test "whatever the tablets send, the log has each score, and logs or counts all that's unreadable" (
  messages: Messages,
  ending: Ending,
) with scenarios {
  // Nobody is ever overdue, and ann is listed last.
  judges = listed(["bo", "cy", "zed", "ray", "ann"])
  with_round(Setup { ..usual_round, answer_within_seconds: 600s, judges }, () => {
    process = start_round()
    for sender in Sender.all { accept(sender.name) }

    var expected = List<Text>(), unreadable = [0, 0, 0], scored = Set<Sender>()
    last_scores = Sender.all.filter(_ => ending is :last_score).map(each => (each, Message.score))
    for (sender, message) in messages + last_scores {
      if scored.size == 3 { break }
      judge = sender.name
      match message {
        :unreadable(kind, repeats) => for _ in 0..repeats {
          expect write_bytes(judge, kind.text, 1ms).body == ""
          unreadable[Int(sender)] += 1
          if unreadable[Int(sender)] <= 10 {
            expected.push("ignored a message from the tablet of {judge}")
          } else if unreadable[Int(sender)] == 11 {
            expected.push(
              "further unreadable messages from the tablet of {judge} will only be counted"
            )
          }
        }
        :ack => expect write_bytes(judge, `{"type":"ack","project":"volcano"}`, 1ms).body == ""
        :stray_score => expect score(judge, 5, "magnets") == "not_assigned"
        :score => if scored.add(sender) {
          expect score(judge, 5) == "recorded"
          expected.push("\"volcano\": {judge} scored 5")
        } else {
          expect score(judge, 5) == "already_scored"
        }
      }
    }

    if ending is :signal and scored.size < 3 { process.signal(:int) }
    expect process.wait_for_exit(4m) is not none
    for sender in [Sender.bo, :cy, :ann] {
      more = unreadable[Int(sender)] - 10
      if more > 0 {
        expected.push("ignored {more} more from the tablet of {sender.name}")
      }
    }

    expected.push(
      if scored.size == 3 { "1 closed, 0 incomplete" } else { "0 closed, 1 incomplete" }
    )
    expect log_without_reasons(process) == expected
  })
}

test "tablets that send nonsense at once are counted apart, in the round file's order"
    with scenarios {
  with_round(usual_round, () => {
    process = start_round()
    counts: List<(Text, Int)> = [("cy", 11), ("bo", 10), ("ann", 13)]
    for (judge, _) in counts { accept(judge) }
    _ = simulate(only: [], () => tasks.map(counts, ((judge, count)) => {
      for _ in 0..count { _ = write_bytes(judge, "oops", 1ms) }
    }))

    wait(1s)
    process.signal(each(:int, :term, :hup))
    expect process.wait_for_exit(1s) is not none

    log = log_without_reasons(process)
    for (judge, count) in counts {
      expect log.count(line => line == "ignored a message from the tablet of {judge}") == 10
      expect log.count(line => line.contains("of {judge} will only"))
        == if count > 10 { 1 } else { 0 }
    }

    expect log[32..] == [
      "ignored 3 more from the tablet of ann",
      "ignored 1 more from the tablet of cy",
      "0 closed, 1 incomplete",
    ]
  })
}
