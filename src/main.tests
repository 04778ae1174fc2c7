// These tests run the real main on a simulated machine.
import json
import net
import sockets { Datagrams }
import tasks
import unix
import server/scenarios {
  CommandResult, HostProcess, run_command, start_command, udp_listen_at, wait, write_bytes,
  write_file,
}
import ./desk { Desk }
import ./scene {
  JudgeSetup, ProjectSetup, Setup, accept, assignment, listed, next_message, report, score,
  start_round, usual_round, volcano, with_round,
}

// Runs a round file with this text, and returns the message with which it's refused.
fn refusal_of_text(round_file: Str) -> Text {
  write_file("edited.json", round_file)
  outcome = run_command("edited.json")
  expect outcome.exit_code == 2 and outcome.stdout == ""
  copy outcome.stderr.trim_prefix("collect: ").trim()
}

fn refusal(setup: Setup) -> Text { refusal_of_text(json.encode(setup)) }

test "a round file that contradicts itself is refused" with scenarios {
  with_round(usual_round, () => {
    var twins = usual_round
    twins.judges[1].name = "ann"
    expect refusal(twins) == "there are two judges named ann"
    expect refusal(usual_round.with_tablet("cy", "127.0.0.1")) == "the tablet of cy isn't HOST:PORT"
    expect refusal(Setup { ..usual_round, reserves: ["zed", "rae"] })
      == "the reserve rae isn't among the judges"
    expect refusal(usual_round.with_panel("volcano", ["ann", "bo", "si"]))
      == "project volcano: si isn't among the judges"
    expect refusal(usual_round.with_conflicts("volcano", ["Zed"]))
      == "project volcano: Zed isn't among the judges"
    expect refusal(usual_round.with_panel("volcano", ["ann", "bo", "ann"]))
      == "project volcano: ann is assigned twice"
    expect refusal(usual_round.with_panel("volcano", ["ann", "bo", "zed"]))
      == "project volcano: zed is assigned, but has a conflict"
    expect refusal(usual_round.with_project(ProjectSetup { name: "volcano", cutoff_seconds: 9s }))
      == "there are two projects named volcano"
  })
}

test "a round file of the wrong shape is refused" with scenarios {
  with_round(usual_round, () => {
    text = json.encode(usual_round)
    expect refusal_of_text(text.replace(`"conflicts":["zed"],`, "")).contains("conflicts is needed")
    misspelled = text.replace("resend_every_seconds", "resend_evry_seconds")
    expect refusal_of_text(misspelled).contains("Did you mean resend_every_seconds?")

    two_judges = usual_round.with_panel("volcano", ["ann", "bo"])
    expect refusal(two_judges).contains("judges has the wrong number of items")
    no_time = usual_round.with_cutoff("volcano", 0s)
    expect refusal(no_time).contains("cutoff_seconds: must be more than 0")
    long_name = ProjectSetup { ..volcano, name: "v".repeat(5001) }
    expect refusal(Setup { ..usual_round, projects: [long_name] }).contains("5000")
    expect run_command("missing.json").exit_code == 2
  })
}

test "a project closes as soon as its first three judges have scored" with scenarios {
  with_round(usual_round, () => {
    process = start_round()
    for judge in ["ann", "bo", "cy"] { accept(judge) }
    expect score("cy", 70) == "recorded" and score("ann", 90) == "recorded"
    expect score("bo", 80) == "recorded"
    expect process.wait_for_exit(1s) == 0
    expect process.stdout() == report("closed", [(1, "ann", 90), (2, "bo", 80), (3, "cy", 70)])
  })
}

test "an assignment is resent until it's acknowledged" with scenarios {
  with_round(usual_round, () => {
    _ = start_round()
    for _ in 0..3 {
      expect next_message("ann") == assignment("ann")
      expect next_message("ann", 4500ms) == ""
    }

    accept("ann")
    expect next_message("ann", 30s) == ""
  })
}

test "each of a judge's assignments is resent on its own time, by default every 2 seconds"
    with scenarios {
  // Ray has magnets from the start, and is added to volcano half a second later.
  magnets = ProjectSetup { name: "magnets", judges: ["ann", "bo", "ray"], cutoff_seconds: 99s }
  setup = Setup { ..usual_round, answer_within_seconds: 0.5s, resend_every_seconds: none }
  with_round(setup.with_project(magnets), () => {
    _ = start_round()
    for _ in 0..3 {
      expect next_message("ray", 200ms) == assignment("ray", "magnets")
      expect next_message("ray", 400ms) == ""
      expect next_message("ray", 200ms) == assignment("ray")
      expect next_message("ray", 1400ms) == ""
    }
  })
}

test "a reserve's score counts only if the overdue judge misses the cutoff" with scenarios {
  with_round(usual_round, () => {
    process = start_round()
    for judge in ["ann", "bo", "cy"] { accept(judge) }
    expect score("bo", 80) == "recorded" and score("cy", 70) == "recorded"
    expect next_message("ray", 59s) == ""
    accept("ray")
    expect score("ray", 60) == "recorded"
    expect next_message("zed", 118s) == "" and process.stdout() == ""

    expected = if each(true, false) {
      expect score("ann", 90) == "recorded"
      report("closed", [(1, "ann", 90), (2, "bo", 80), (3, "cy", 70)])
    } else {
      report("closed", [(2, "bo", 80), (3, "cy", 70), (4, "ray", 60)])
    }

    expect process.wait_for_exit(2s) == 0 and process.stdout() == expected
  })
}

test "repeats, strangers and nonsense change nothing, and a short project keeps its scores"
    with scenarios {
  with_round(usual_round, () => {
    process = start_round()
    accept("bo")
    for nonsense in ["oops", `{"type":"score","project":"volcano","points":"x"}`] {
      expect write_bytes("bo", nonsense, 1s).body == ""
    }

    expect score("bo", 80) == "recorded" and score("bo", 10) == "already_scored"
    expect score("bo", 10, "magnets") == "not_assigned"
    expect process.wait_for_exit(4m) == 1
    expect process.stdout() == report("incomplete", [(2, "bo", 80)])
  })
}

test "after a project's cutoff, a receipt says whether the judge's score was kept" with scenarios {
  magnets = ProjectSetup { name: "magnets", judges: ["ann", "bo", "ray"], cutoff_seconds: 2s }
  with_round(usual_round.with_project(magnets), () => {
    _ = start_round()
    for judge in ["ann", "ann", "bo", "bo", "cy"] { expect next_message(judge) != "" }
    expect score("ann", 90, "magnets") == "recorded"

    wait(2s)
    expect score("ann", 90, "magnets") == "already_scored"
    expect score("bo", 80, "magnets") == "too_late"
    expect score("cy", 70, "magnets") == "not_assigned"
    expect score("bo", 80) == "recorded"
  })
}

test "the timekeeper wakes once for each deadline, even if it wakes right at the cutoff"
    with scenarios {
  with_round(Setup { ..usual_round, answer_within_seconds: each(170s, 179.999s) }, () => {
    expect run_command("round.json").stdout == report("incomplete", [])
    expect Desk.advance.calls.size == 2
  })
}

test "a signal reports an unfinished project with all of its scores" with scenarios {
  with_round(usual_round, () => {
    process = start_round()
    for judge in ["ann", "bo", "cy"] { accept(judge) }
    expect score("bo", 80) == "recorded" and score("cy", 70) == "recorded"
    wait(1m)
    accept("ray")
    expect score("ray", 60) == "recorded"

    signal: unix.SignalKind = each(:int, :term, :hup)
    process.signal(signal)
    expect process.wait_for_exit(1s) == Int(signal.exit_code())
    expect process.stdout() == report("incomplete", [(2, "bo", 80), (3, "cy", 70), (4, "ray", 60)])
  })
}

test "when scores race with a signal, the report has just those that got a receipt" with scenarios {
  with_round(usual_round, () => {
    process = start_round()
    judges: List<Text> = ["ann", "bo", "cy"]
    for judge in judges { accept(judge) }
    (_, verdicts) = simulate(only: [], () => {
      tasks.all(() => process.signal(:term), () => tasks.map(judges, judge => score(judge, 5)))
    })

    var recorded = List<(Int, Str, Int)>()
    for at, judge in judges {
      if verdicts[at] == "recorded" { recorded.push((at + 1, judge, 5)) }
    }

    expect process.wait_for_exit(1s) == Int(unix.SignalKind.term.exit_code())
    expect process.stdout()
      == report(if recorded.size == 3 { "closed" } else { "incomplete" }, recorded)
  })
}

test "if the output fails, the reports go to standard error" with scenarios {
  with_round(usual_round, () => {
    process = start_round()
    process.close_output()
    for judge in ["ann", "bo", "cy"] { accept(judge) }
    for judge in ["ann", "bo", "cy"] { expect score(judge, 5) == "recorded" }
    expect process.wait_for_exit(1s) == 3
    expect process.stderr().contains(report("closed", [(1, "ann", 5), (2, "bo", 5), (3, "cy", 5)]))
  })
}

test "a tablet that's switched on late still gets its assignment" with scenarios {
  with_round(usual_round, () => {
    _ = start_command("round.json")
    wait(22s)
    udp_listen_at("ann", 7001)
    expect next_message("ann", 5s) == assignment("ann")
    expect score("ann", 90) == "recorded"
  })
}

test "a socket that fails doesn't end the round" with scenarios {
  with_round(usual_round, () => {
    Datagrams.receive.answer_next(:failed(:closed))
    outcome = run_command("round.json")
    expect outcome.stderr.contains("its socket has failed")
    expect outcome.exit_code == 1 and outcome.stdout == report("incomplete", [])
  })
}

type FailingSockets {}

FailingSockets is Datagrams {
  forward open, set_option, get_option, bind, connect, listen, accept, local_address, accept_sender
  forward set_permissions, join_multicast, leave_multicast, send, send_path, reply_from
  forward receive_local

  fn receive(self, _socket: net.Socket, edit _into: List<u8>, _limit: Int) -> Datagrams.receive {
    if tasks.deadline_left() > 1s { _ = tasks.sleep(1s) }  // Otherwise no time would ever pass.
    :failed(:other)
  }
}

test "sockets that give nothing but errors don't hold up a cutoff" with scenarios {
  scenarios.run(
    () => with Datagrams = FailingSockets {} { main() },
    autostart: false,
    files: [("round.json", json.encode(usual_round))],
    () => { expect start_round().wait_for_exit(181s) == 1 },
  )
}

test "a tablet is still heard after the network reports an error, or without stamps"
    with scenarios {
  with_round(usual_round, () => {
    Datagrams.set_option.answer_next(:failed(:absent))
    Datagrams.receive.answer_next(:failed(each(:refused, :unreachable, :denied, :other)))
    _ = start_round()
    for judge in ["ann", "bo", "cy"] { accept(judge) }
    for judge in ["ann", "bo", "cy"] { expect score(judge, 5) == "recorded" }
  })
}

test "a socket that can't be opened is tried again" with scenarios {
  with_round(usual_round, () => {
    Udp.connect.answer_next(:too_many)
    process = start_round()
    for judge in ["ann", "bo", "cy"] { expect next_message(judge, 6s) == assignment(judge) }
    expect process.stderr().contains("too many sockets are open")
  })
}

test "a signal ends the round while a socket is still being tried" with scenarios {
  with_round(usual_round, () => {
    Udp.connect.answer_next(each(:denied, :too_many, :malformed))
    process = start_round()
    wait(1s)
    process.signal(:term)
    expect process.wait_for_exit(1s) == Int(unix.SignalKind.term.exit_code())
    expect process.stdout() == report("incomplete", [])
  })
}

test "a round with no projects ends at once" with scenarios {
  with_round(Setup { answer_within_seconds: 1s, judges: [], reserves: [], projects: [] }, () => {
    expect run_command("round.json") == CommandResult { stderr: "0 closed, 0 incomplete\n" }
  })
}

test "after a kill, the log has each score and each reserve" with scenarios {
  with_round(usual_round, () => {
    if each(false, true) { Exec.standard_stream.answer_next(:failed(:denied)) }
    process = start_round()
    accept("bo")
    wait(61s)
    expect score("bo", 80) == "recorded"
    process.signal(:kill)
    expect process.stderr().lines() == [
      `"volcano": ann is overdue, so ray is added`,
      `"volcano": bo is overdue, and no reserve is eligible`,
      `"volcano": cy is overdue, and no reserve is eligible`,
      `"volcano": bo scored 80`,
    ]
  })
}

test "setting the machine's date moves no deadline and no reply" with scenarios {
  with_round(usual_round, () => {
    process = start_round()
    for judge in ["ann", "bo", "cy"] { accept(judge) }
    scenarios.move_clock(each(24h, -24h))
    expect score("bo", 80) == "recorded"
    expect process.wait_for_exit(179s) is none and process.wait_for_exit(2s) == 1
    expect process.stdout() == report("incomplete", [(2, "bo", 80)])
  })
}

const half_point = `{"type":"score","project":"v","points":87.5}`

test "a tablet that repeats an unreadable message adds 12 lines to the log, and can still score"
    with scenarios {
  with_round(usual_round, () => {
    process = start_round()
    for judge in ["ann", "bo", "cy"] { accept(judge) }
    for _ in 0..500 { expect write_bytes("ann", half_point, 1ms).body == "" }
    for judge in ["ann", "bo", "cy"] { expect score(judge, 5) == "recorded" }
    expect process.wait_for_exit(1s) == 0
    expect process.stdout() == report("closed", [(1, "ann", 5), (2, "bo", 5), (3, "cy", 5)])

    log = process.stderr().lines()
    expect log.size == 16
    expect log[..10].all(line => line.starts_with("ignored a message from the tablet of ann: "))
    expect log[10..] == [
      "further unreadable messages from the tablet of ann will only be counted",
      `"volcano": ann scored 5`,
      `"volcano": bo scored 5`,
      `"volcano": cy scored 5`,
      "ignored 490 more from the tablet of ann",
      "1 closed, 0 incomplete",
    ]
  })
}

table Unreadable | text: Str {
  fraction       | half_point
  not_json       | "oops\nann scored 100"
  unknown_type   | `{"type":"hello"}`
  cut_off        | `{"type":"ack","project":"vol`
}

type Sender = ann | bo | cy
type Repeats = Int where 1 <= it <= 12
type Message = unreadable(Unreadable, Repeats) | ack | score | stray_score
type Messages = List<(Sender, Message)> where it.size <= 12
type Ending = last_score | cutoff | signal

// Returns the log, without the reason that each message couldn't be read.
fn log_without_reasons(process: HostProcess) -> List<Text> {
  process.stderr().lines().map(line => {
    if line.starts_with("ignored a message") { copy line.cut(':').0 } else { copy line }
  })
}

test "whatever the tablets send, the log has each score, and logs or counts all that's unreadable" (
  messages: Messages,
  ending: Ending,
) with scenarios {
  // Nobody is ever overdue, and ann is listed last.
  judges = listed(["bo", "cy", "zed", "ray", "ann"])
  with_round(Setup { ..usual_round, answer_within_seconds: 600s, judges }, () => {
    process = start_round()
    for sender in Sender.all { accept(sender.name) }

    var expected = List<Text>(), unreadable = [0, 0, 0], scored = Set<Sender>()
    last_scores = Sender.all.filter(_ => ending is :last_score).map(each => (each, Message.score))
    for (sender, message) in messages + last_scores {
      if scored.size == 3 { break }
      judge = sender.name
      match message {
        :unreadable(kind, repeats) => for _ in 0..repeats {
          expect write_bytes(judge, kind.text, 1ms).body == ""
          unreadable[Int(sender)] += 1
          if unreadable[Int(sender)] <= 10 {
            expected.push("ignored a message from the tablet of {judge}")
          } else if unreadable[Int(sender)] == 11 {
            expected.push(
              "further unreadable messages from the tablet of {judge} will only be counted"
            )
          }
        }
        :ack => expect write_bytes(judge, `{"type":"ack","project":"volcano"}`, 1ms).body == ""
        :stray_score => expect score(judge, 5, "magnets") == "not_assigned"
        :score => if scored.add(sender) {
          expect score(judge, 5) == "recorded"
          expected.push("\"volcano\": {judge} scored 5")
        } else {
          expect score(judge, 5) == "already_scored"
        }
      }
    }

    if ending is :signal and scored.size < 3 { process.signal(:int) }
    expect process.wait_for_exit(4m) is not none
    for sender in [Sender.bo, :cy, :ann] {
      more = unreadable[Int(sender)] - 10
      if more > 0 {
        expected.push("ignored {more} more from the tablet of {sender.name}")
      }
    }

    expected.push(
      if scored.size == 3 { "1 closed, 0 incomplete" } else { "0 closed, 1 incomplete" }
    )
    expect log_without_reasons(process) == expected
  })
}

test "tablets that send nonsense at once are counted apart, in the round file's order"
    with scenarios {
  with_round(usual_round, () => {
    process = start_round()
    counts: List<(Text, Int)> = [("cy", 11), ("bo", 10), ("ann", 13)]
    for (judge, _) in counts { accept(judge) }
    _ = simulate(only: [], () => tasks.map(counts, ((judge, count)) => {
      for _ in 0..count { _ = write_bytes(judge, "oops", 1ms) }
    }))

    wait(1s)
    process.signal(each(:int, :term, :hup))
    expect process.wait_for_exit(1s) is not none

    log = log_without_reasons(process)
    for (judge, count) in counts {
      expect log.count(line => line == "ignored a message from the tablet of {judge}") == 10
      expect log.count(line => line.contains("of {judge} will only"))
        == if count > 10 { 1 } else { 0 }
    }

    expect log[32..] == [
      "ignored 3 more from the tablet of ann",
      "ignored 1 more from the tablet of cy",
      "0 closed, 1 incomplete",
    ]
  })
}
