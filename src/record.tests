// These tests run the real main with a record, on a simulated machine.
import json
import tasks
import unix
import server/scenarios {
  CommandResult, HostProcess, read_file_bytes, run_command, set_disk_fault, start_command, wait,
  write_file,
}
import ./scene {
  ProjectSetup, Setup, accept, assignment, listed, next_message, report, score, start_round,
  usual_round, with_round,
}

const two_projects = Setup {
  answer_within_seconds: 0.2s,
  judges: listed(["ann", "bo", "cy", "ray", "sue"]),
  reserves: ["ray", "sue"],
  projects: [
    ProjectSetup { name: "volcano", conflicts: ["ray"], cutoff_seconds: 1.5s },
    ProjectSetup { name: "magnets", cutoff_seconds: 0.7s },
  ],
}

// The same round, with another layout, a new tablet for sue and another time between resends.
const moved = `
  {"projects": [
     {"conflicts": ["ray"], "cutoff_seconds": 1.50, "judges": ["ann","bo","cy"], "name": "volcano"},
     {"conflicts": [], "cutoff_seconds": 7e-1, "judges": ["ann","bo","cy"], "name": "magnets"}],
   "judges": [{"name": "ann", "tablet": "127.0.0.1:7001"}, {"name": "bo", "tablet": "127.0.0.1:7002"},
              {"name": "cy", "tablet": "127.0.0.1:7003"}, {"name": "ray", "tablet": "127.0.0.1:7005"},
              {"tablet": "127.0.0.1:7009", "name": "sue"}],
   "resend_every_seconds": 0.5, "reserves": ["ray", "sue"], "answer_within_seconds": 0.2}
  `

const recorded = "round.json --record round.rec"

// Expects a run that reports these projects, with no scores, and has this word in its log.
fn expect_unscored(command: Str, names: [Str], logged: Str) {
  outcome = run_command(command)
  expect outcome.exit_code == 1 and outcome.stderr.contains(logged)
  expect outcome.stdout == names.map(name => report("incomplete", [], name)).join("")
}

fn expect_refused(round_name: Str, record_name: Str, why: Str, options: Str = "") {
  before = read_file_bytes(record_name)
  sends = Udp.write.calls.size
  expect run_command("{round_name} --record {record_name} {options}")
    == CommandResult { exit_code: 2, stderr: "collect: {record_name} {why}\n" }
  expect read_file_bytes(record_name) == before and Udp.write.calls.size == sends
}

test "a later run reports the saved round in the round file's order, even if tablets have moved"
    with scenarios {
  with_round(two_projects, () => {
    if each(false, true) { write_file("round.rec", "") }
    expect_unscored(recorded, ["magnets", "volcano"], "overdue")
    expect_unscored(recorded, ["volcano", "magnets"], "carrying on the round; scores saved: 0\n")

    write_file("moved.json", moved)
    expect_unscored("moved.json --record round.rec", ["volcano", "magnets"], "carrying")
    expect_unscored("moved.json", ["magnets", "volcano"], "overdue")
  })
}

test "any other change makes it a different round" with scenarios {
  with_round(two_projects, () => {
    expect run_command(recorded).exit_code == 1
    var renamed = two_projects
    renamed.projects[1].name = "Magnets"
    other = each(
      two_projects.with_panel("volcano", ["bo", "ann", "cy"]),
      Setup { ..two_projects, reserves: ["sue", "ray"] },
      Setup { ..two_projects, reserves: ["ray", "sue", "sue"] },
      two_projects.with_conflicts("volcano", ["ray", "ray"]),
      two_projects.with_conflicts("magnets", ["sue"]),
      Setup { ..two_projects, judges: two_projects.judges + listed(["tom"]) },
      Setup { ..two_projects, judges: listed(["bo", "ann", "cy", "ray", "sue"]) },
      renamed,
      two_projects.with_cutoff("magnets", 0.7s + 1us),
      Setup { ..two_projects, answer_within_seconds: 0.3s },
    )
    other.write("other.json")
    expect_refused("other.json", "round.rec", "is the record of a different round")
  })
}

test "a file that isn't a record, or can't be created, is refused" with scenarios {
  with_round(two_projects, () => {
    write_file("moved.json", moved)
    expect_refused("round.json", "moved.json", "isn't the record of a round")
    expect_refused("round.json", "round.json", "is the round file or its folder, and not a record")
    expect_refused(
      "round.json",
      "missing/round.rec",
      "can't be used as the record: no such file or folder",
    )
  })
}

test "a round file that's refused creates no record" with scenarios {
  with_round(two_projects.with_tablet("bo", "127.0.0.1:7001"), () => {
    expect run_command(recorded).exit_code == 2 and read_file_bytes("round.rec") is none
  })
}

// A judge has 60 s, assignments are resent every 5 s, and the cutoff is at 180 s. Both zed and ray
// are eligible.
const two_reserves = usual_round.with_conflicts("volcano", [])

const judges: List<Text> = ["ann", "bo", "cy", "zed", "ray"]

fn drop_unread_messages() {
  for judge in judges {
    while next_message(judge, 1ms) != "" {}
  }
}

fn kill(process: HostProcess) {
  process.signal(:kill)
  drop_unread_messages()
}

test "after a kill, the round has its scores and its reserves" with scenarios {
  with_round(two_reserves, () => {
    first = start_round(recorded)
    for judge in ["ann", "bo", "cy"] { accept(judge) }
    expect score("bo", 80) == "recorded"
    wait(60s)
    for judge in ["zed", "ray"] { accept(judge) }
    expect score("zed", 60) == "recorded"
    kill(first)

    second = start_command(recorded)
    for judge in ["ann", "cy", "ray"] { accept(judge) }
    expect next_message("bo", 20s) == "" and next_message("zed") == "" and next_message("ann") == ""
    expect score("ray", 50) == "recorded" and score("cy", 70) == "recorded"
    expect second.wait_for_exit(90s) is none and second.wait_for_exit(10s) == 0

    closed = report("closed", [(2, "bo", 80), (3, "cy", 70), (4, "zed", 60)])
    expect second.stdout() == closed
    expect second.stderr().lines() == [
      "carrying on the round; scores saved: 2",
      "the round's clock resumes at second 60",
      `"volcano": ray scored 50`,
      `"volcano": cy scored 70`,
      "1 closed, 0 incomplete",
    ]

    scenarios.move_clock(each(0s, -24h))
    expect run_command(recorded) == CommandResult {
      stdout: closed,
      stderr: "carrying on the round; scores saved: 4\n"
        + "the round's clock resumes at second 180\n1 closed, 0 incomplete\n",
    }
  })
}

test "a project that a signal reports as incomplete stays open for the next run" with scenarios {
  with_round(two_reserves, () => {
    first = start_round(recorded)
    for judge in ["ann", "bo", "cy"] { accept(judge) }
    expect score("bo", 80) == "recorded"
    first.signal(:term)
    expect first.wait_for_exit(1s) == Int(unix.SignalKind.term.exit_code())
    expect first.stdout() == report("incomplete", [(2, "bo", 80)])

    second = start_command(recorded)
    for judge in ["ann", "cy"] { accept(judge) }
    expect score("ann", 90) == "recorded" and score("cy", 70) == "recorded"
    expect second.wait_for_exit(1s) == 0
    expect second.stdout() == report("closed", [(1, "ann", 90), (2, "bo", 80), (3, "cy", 70)])
  })
}

test "a repeat of a saved score is already scored, and a new tablet gets its judge's assignments"
    with scenarios {
  setup = usual_round.with_project(ProjectSetup { name: "magnets", cutoff_seconds: 99s })
  with_round(setup, () => {
    first = start_round(recorded)
    for _ in 0..2 { expect next_message("bo") != "" }
    expect score("bo", 80) == "recorded"
    kill(first)

    setup.with_tablet("bo", "127.0.0.1:7009").write()
    scenarios.udp_listen_at("bo's spare", 7009)
    _ = start_command(recorded)
    for _ in 0..2 {
      expect next_message("bo's spare", 6s) == assignment("bo", "magnets")
    }

    expect score("bo's spare", 10) == "already_scored" and next_message("bo") == ""
  })
}

test "a judge keeps their deadline, unless it's within two resends of the restart" with scenarios {
  with_round(two_reserves, () => {
    first = start_round(recorded)
    accept("ann")
    kill(first)
    (downtime, until_overdue) = each((20s, 40s), (55s, 10s), (100s, 10s))
    wait(downtime)
    _ = start_command(recorded)
    expect next_message("zed", until_overdue - 500ms) == ""
    expect next_message("zed") == assignment("zed")
  })
}

test "no cutoff moves, whether it passes while the worker is down or soon after" with scenarios {
  with_round(two_reserves, () => {
    first = start_round(recorded)
    accept("bo")
    expect score("bo", 80) == "recorded"
    kill(first)
    (downtime, left) = each((175s, 5s), (1h, 0s))
    wait(downtime)

    second = start_command(recorded)
    if left > 0s { expect second.wait_for_exit(left - 500ms) is none }
    expect second.wait_for_exit(1s) == 1 and next_message("zed") == ""

    incomplete = report("incomplete", [(2, "bo", 80)])
    expect second.stdout() == incomplete
    scenarios.move_clock(-2h)
    expect start_command(recorded).wait_for_exit(1s) == 1
    expect run_command(recorded).stdout == incomplete
  })
}

test "if the date is set back, the clock resumes at the last save and then runs by the new date"
    with scenarios {
  with_round(two_reserves, () => {
    first = start_round(recorded)
    accept("bo")
    wait(50s)
    expect score("bo", 80) == "recorded"
    kill(first)

    scenarios.move_clock(-24h)
    second = start_command(recorded)
    accept("ann")
    kill(second)
    wait(30s)
    third = start_command(recorded)
    expect third.wait_for_exit(99s) is none and third.wait_for_exit(1s) == 1
  })
}

fn saved_bytes() -> List<u8> { read_file_bytes("round.rec") else panic("there's a record") }

// Ends the record as a crash might, with only the first two digits of one more line.
fn add_cut_short_write() { write_file("round.rec", saved_bytes() + "12".bytes) }

// Leaves a record whose last two writes are bo's score and cy's.
fn save_two_scores() {
  first = start_round(recorded)
  for judge in ["ann", "bo", "cy"] { accept(judge) }
  expect score("bo", 80) == "recorded" and score("cy", 70) == "recorded"
  kill(first)
}

test "a record with one changed digit is refused" with scenarios {
  with_round(two_reserves, () => {
    save_two_scores()
    write_file("round.rec", saved_bytes().replace(`"bo",80`, `"bo",81`))
    expect_refused("round.json", "round.rec", "is damaged at line 2")
  })
}

test "a last write that was cut short is dropped, and later runs can read what follows it"
    with scenarios {
  with_round(two_reserves, () => {
    save_two_scores()
    whole = saved_bytes()
    torn = whole[..whole.size - each(1, 40)]
    (_, some(last_write)) = torn.cut_last('\n') else panic("there are earlier writes")
    write_file("round.rec", torn)
    second = start_command(recorded)
    accept("cy")
    expect score("cy", 75) == "recorded"
    expect second.stderr().lines()[..2]
      == ["{dropped_line}{last_write.size}", "carrying on the round; scores saved: 1"]
    kill(second)
    expect run_command(recorded).stdout == report("incomplete", [(2, "bo", 80), (3, "cy", 75)])
  })
}

test "if the first write was cut short, a new round starts" with scenarios {
  with_round(two_projects, () => {
    write_file("round.rec", each("coll", `collect record 1: 119 6d0a083e {"finger`))
    expect_unscored(recorded, ["magnets", "volcano"], "overdue")
    expect_unscored(recorded, ["volcano", "magnets"], "carrying")
  })
}

test "of workers that start at once on a record, one runs and the others are refused"
    with scenarios {
  with_round(two_reserves, () => {
    outcomes = simulate(only: [], () => tasks.map_index(3, _ => run_command(recorded)))
    refusal = CommandResult {
      exit_code: 2,
      stderr: "collect: round.rec is in use by another worker\n",
    }

    expect outcomes.count(outcome => outcome == refusal) == 2
    expect run_command(recorded).stdout == report("incomplete", [])
  })
}

test "a record that can't be written is refused, and left as it was" with scenarios {
  with_round(two_reserves, () => {
    match each("missing", "empty", "whole", "cut short") {
      "missing" => {}
      "empty" => write_file("round.rec", "")
      "whole" => save_two_scores()
      else => {
        save_two_scores()
        add_cut_short_write()
      }
    }

    why = if each(true, false) {
      scenarios.main_host().edit_disk(disk => { disk.free_bytes = 0 })
      "the disk is full"
    } else {
      set_disk_fault(:error)
      "the system reported an error"
    }

    options = each("", "--extra-time 60")
    expect_refused("round.json", "round.rec", "can't be used as the record: {why}", options)
  })
}

test "if a score can't be saved, it gets no receipt and closes nothing, and the worker exits with 4"
    with scenarios {
  with_round(two_reserves, () => {
    save_two_scores()
    second = start_command(recorded)
    accept("ann")
    set_disk_fault(each(:full, :error))
    expect score("ann", 90) == "" and second.wait_for_exit(1s) == 4
    expect second.stdout() == report("incomplete", [(2, "bo", 80), (3, "cy", 70)])

    log = second.stderr().lines()
    expect log[2] == `"volcano": ann scored 90` and log[4..] == ["0 closed, 1 incomplete"]
    expect log[3].starts_with(`can't save the round, so it stops here: "round.rec": `)

    set_disk_fault(:ok)
    third = start_command(recorded)
    accept("ann")
    expect score("ann", 90) == "recorded" and third.wait_for_exit(1s) == 0
  })
}

test "a reserve who can't be saved is sent nothing" with scenarios {
  with_round(two_reserves, () => {
    process = start_round(recorded)
    accept("ann")
    set_disk_fault(each(:full, :error))
    if each(false, true) { process.close_output() }
    expect process.wait_for_exit(61s) == 4 and next_message("zed") == ""
  })
}

test "a project whose finish can't be saved isn't reported as closed" with scenarios {
  with_round(two_reserves, () => {
    save_two_scores()
    second = start_command(recorded)
    wait(60s)
    accept("zed")
    expect score("zed", 60) == "recorded"
    set_disk_fault(:error)
    scores: List<(Int, Str, Int)> = [(2, "bo", 80), (3, "cy", 70), (4, "zed", 60)]
    expect second.wait_for_exit(3m) == 4 and second.stdout() == report("incomplete", scores)

    set_disk_fault(:ok)
    expect run_command(recorded).stdout == report("closed", scores)
  })
}

// The built worker wrote this for `two_projects`. Later versions have to go on reading it.
const first_version: [u8] = embed "../test/first_version.rec"

test "a record that this format's first version wrote still opens" with scenarios {
  with_round(two_projects, () => {
    write_file("round.rec", first_version)
    start = journal.read(first_version).start else panic("it has one")
    scenarios.move_clock(start.date + 90.5s - Clock.now())
    outcome = run_command(recorded)
    expect outcome.stderr
      == "carrying on the round; scores saved: 1\n"
        + "the round's clock resumes at second 90\n0 closed, 2 incomplete\n"
    expect outcome.stdout.starts_with(report("incomplete", [(2, "bo", 80)]))
  })
}

// In this round, only extra time lets anyone become overdue.
const short_round = Setup {
  ..two_projects.with_cutoff("volcano", 0.8s).with_cutoff("magnets", 0.4s),
  answer_within_seconds: 1.4s,
  resend_every_seconds: 0.1s,
}

test "extra time is kept by the record, where it can be raised but not lowered" with scenarios {
  with_round(short_round, () => {
    expect_unscored("round.json --extra-time 1.5", ["magnets", "volcano"], "overdue")
    expect_unscored("{recorded} --extra-time 1.5", ["magnets", "volcano"], "overdue")
    expect_unscored("{recorded} --extra-time 1.5", ["volcano", "magnets"], "carrying")
    expect_refused("round.json", "round.rec", "already has more extra time", "--extra-time 1")
    expect_unscored(recorded, ["volcano", "magnets"], "extra time in seconds: 1.5\n")

    expect_unscored("{recorded} --extra-time 60", ["volcano", "magnets"], "seconds: 60\n")
    add_cut_short_write()
    expect_refused("round.json", "round.rec", "already has more extra time", "--extra-time 1.5")
    expect_unscored(recorded, ["volcano", "magnets"], "extra time in seconds: 60\n")

    short_round.with_cutoff("volcano", 2.3s).with_cutoff("magnets", 1.9s).write("raised.json")
    options = each("", "--extra-time 1", "--extra-time 60")
    expect_refused("raised.json", "round.rec", "is the record of a different round", options)
  })
}

const before_extra_time: List<Text> = [
  `collect record 1: 119 3776b681 {"fingerprint":"6c48703d71fa0bfbb331c42a73b012ea6a3e23d5df749b1c7d435685df693a12","date":"2099-01-06T09:00:00.000001Z"}`,
  `123 3b434f44 {"date":"2099-01-06T09:00:00.101001Z","time":0.101,"changes":[{"at":0.1,"project":"volcano","event":{"scored":["bo",80]}}]}`,
]

test "a record from before there was extra time can be given some" with scenarios {
  with_round(short_round, () => {
    write_file("round.rec", before_extra_time.join("\n") + "\n")
    outcome = run_command("{recorded} --extra-time 1.5")
    expect outcome.exit_code == 1 and outcome.stderr.contains("overdue")
    expect outcome.stdout
      == report("incomplete", [], "magnets") + report("incomplete", [(2, "bo", 80)])
  })
}

test "extra time gives back an outage that ran past the cutoff, and later runs keep it"
    with scenarios {
  with_round(usual_round.with_cutoff("volcano", 3600s), () => {
    started = Clock.monotonic()
    first = start_round(recorded)
    accept("bo")
    expect score("bo", 80) == "recorded"
    wait(3000s)
    kill(first)
    wait(1200s)

    second = start_command("{recorded} --extra-time 1200")
    for judge in ["ann", "cy", "ray"] { accept(judge) }
    expect next_message("bo", 1ms) == "" and score("cy", 70) == "recorded"
    kill(second)

    (option, total) = each(("", 1200s), ("--extra-time 1200", 1200s), ("--extra-time 1300", 1300s))
    resumed_at = Clock.monotonic() - started
    third = start_command("{recorded} {option}")
    accept("ray")
    left = 3600s + total - (Clock.monotonic() - started)
    expect third.wait_for_exit(left - 500ms) is none and score("ray", 60) == "recorded"
    expect third.wait_for_exit(1s) == 0
    expect third.stdout() == report("closed", [(2, "bo", 80), (3, "cy", 70), (4, "ray", 60)])
    expect third.stderr().lines() == [
      "carrying on the round; scores saved: 2",
      "the round's clock resumes at second {resumed_at.seconds()}",
      "extra time in seconds: {total.seconds()}",
      `"volcano": ray scored 60`,
      "1 closed, 0 incomplete",
    ]
  })
}

test "extra time reopens no project that has finished, nor one that it's too short for"
    with scenarios {
  with_round(two_reserves, () => {
    save_two_scores()
    wait(1h)
    incomplete = report("incomplete", [(2, "bo", 80), (3, "cy", 70)])
    expect run_command("{recorded} {each("", "--extra-time 60")}").stdout == incomplete

    later = start_command("{recorded} --extra-time 9000")
    expect later.wait_for_exit(1s) == 1 and later.stdout() == incomplete
    expect next_message("ann") == ""
  })
}

test "any extra time above 0 is saved and logged, and a project still closes early" with scenarios {
  with_round(two_reserves, () => {
    (seconds, logged) = each(
      ("1200.0", "1200"),
      ("0.29", "0.29"),
      ("1e3", "1000"),
      ("0.0000001", "0.000001"),
      ("99999999999.25", "99999999999.25"),
      ("1e30", "1152921504606.847"),
    )
    process = start_round("{recorded} --extra-time {seconds}")
    for judge in ["ann", "bo", "cy"] { accept(judge) }
    for judge in ["ann", "bo", "cy"] { expect score(judge, 5) == "recorded" }
    expect process.wait_for_exit(1s) == 0

    for option in ["", "--extra-time {seconds}"] {
      outcome = run_command("{recorded} {option}")
      expect outcome.exit_code == 0
      expect outcome.stderr.lines()[2] == "extra time in seconds: {logged}"
    }
  })
}

// Writes a record of `two_projects` that has this extra time at its start, and then these entries.
fn write_record(extra_time: Duration?, entries: [Entry]) {
  start = journal.read(first_version).start else panic("it has one")
  var checksum: u32 = 0
  var contents = Start { ..start, date: Clock.now(), extra_time }.encode(edit checksum)
  for entry in entries { contents.append(entry.encode(edit checksum)) }
  write_file("round.rec", contents)
}

fn entry_at(time: Duration, extra_time: Duration?, name: Str, event: round.Event) -> Entry {
  Entry {
    date: Clock.now(),
    time,
    extra_time,
    changes: [Change { at: time, project: name, event }],
  }
}

test "each saved change is replayed with the extra time that it was made with" with scenarios {
  with_round(two_projects, () => {
    write_record(1s, [
      entry_at(2s, none, "magnets", :cut_off),
      entry_at(5s, 10.5s, "volcano", :scored("bo", 80)),
    ])
    process = start_command(recorded)
    expect process.wait_for_exit(6900ms) is none and process.wait_for_exit(200ms) == 1
    expect process.stdout().ends_with(report("incomplete", [(2, "bo", 80)]))
    expect process.stderr().lines()[..3] == [
      "carrying on the round; scores saved: 1",
      "the round's clock resumes at second 5",
      "extra time in seconds: 10.5",
    ]
  })
}

test "a record in which the extra time goes down is damaged" with scenarios {
  with_round(two_projects, () => {
    write_record(2s, [entry_at(1s, 1s, "volcano", :scored("bo", 80))])
    expect_refused("round.json", "round.rec", "is damaged at line 2")
    write_record(-1s, [])
    expect_refused("round.json", "round.rec", "is damaged at line 1")
  })
}

test "a slow disk delays receipts and the report, but scores count from their arrival"
    with scenarios {
  with_round(usual_round.with_cutoff("volcano", 10s), () => {
    process = start_round(recorded)
    for judge in ["ann", "bo", "cy"] { accept(judge) }
    set_disk_fault(:slow(20s))
    for judge in ["ann", "bo", "cy"] { expect score(judge, 5) == "" }
    expect next_message("ann", 15s) == "" and process.stdout() == ""
    if each(false, true) { process.signal(:term) }

    for judge in ["ann", "bo", "cy"] { expect next_message(judge, 1m).contains("recorded") }
    expect process.wait_for_exit(1s) is not none
    expect process.stdout() == report("closed", [(1, "ann", 5), (2, "bo", 5), (3, "cy", 5)])
  })
}

test "a signal while the record is being opened still gets the projects reported" with scenarios {
  with_round(two_reserves, () => {
    set_disk_fault(:slow(5s))
    process = start_command(recorded)
    wait(1s)
    process.signal(:term)
    expect process.wait_for_exit(1m) == Int(unix.SignalKind.term.exit_code())
    expect process.stdout() == report("incomplete", [])
  })
}

// What a tablet heard from a worker that may have stopped at any moment.
type Heard = nothing | assignment | receipt

// Acknowledges the assignment if one comes. Only bo, cy and zed score, cy after being overdue.
fn play(judge: Str) -> Heard {
  if next_message(judge, 70s) == "" { return :nothing }
  _ = scenarios.write_bytes(judge, `{"type":"ack","project":"volcano"}`, 1ms)
  if judge is "ann" | "ray" { return :assignment }
  if judge == "cy" { wait(60s) }
  reply = scenarios.write_bytes(judge, `{"type":"score","project":"volcano","points":5}`, 2s)
  if reply.body.contains("recorded") { :receipt } else { :assignment }
}

test "however the worker stops, the next run bears out its receipts, assignments and reports"
    with scenarios {
  set_time_limit(120s)
  with_round(two_reserves, () => {
    scene.switch_on_tablets()
    carries_on = each(false, true)
    if carries_on {
      earlier = start_command(recorded)
      accept("ann")
      kill(earlier)
      add_cut_short_write()
    }

    (first, heard) = simulate(() => {
      process = start_command(recorded)
      played = tasks.map(judges, judge => play(judge))
      _ = process.wait_for_exit(4m)
      (process, played)
    })

    // With the date set back, the next run can't work out for itself what it should have been told.
    scenarios.power_loss()
    scenarios.move_clock(-24h)
    drop_unread_messages()
    second = start_command(recorded)
    wait(1s)
    has_finished = second.exit_code() is not none
    resent = judges.map(judge => next_message(judge, 1ms) == assignment(judge))
    if not has_finished { second.signal(:term) }
    exit_code = second.wait_for_exit(1s)

    // These tablets don't repeat a score that's lost, so the project may be short at its cutoff.
    is_closed = second.stdout().contains("closed")
    expect exit_code == if is_closed { 0 } else if has_finished { 1 } else { 143 }

    scores = json.parse(second.stdout()).at("scores").items().map(score => score.json())
    for at, judge in judges {
      has_score = scores.has("\{\"rank\":{at + 1},\"judge\":\"{judge}\",\"points\":5}")
      match heard[at] {
        :nothing => {}
        :assignment => expect has_score or resent[at] or has_finished
        :receipt => expect has_score
      }
    }

    if first.stdout().contains("closed") or first.exit_code() == 1 {
      expect has_finished and second.stdout() == first.stdout()
    }
  })
}

test "nothing is sent until the extra time is saved" with scenarios {
  with_round(two_reserves, () => {
    if each(false, true) { save_two_scores() } else { scene.switch_on_tablets() }
    set_disk_fault(:slow(20s))
    _ = start_command("{recorded} --extra-time 600")
    expect next_message("ann", 5m) == assignment("ann")
    scenarios.power_loss()
    set_disk_fault(:ok)
    expect run_command(recorded).stderr.contains("extra time in seconds: 600\n")
  })
}

test "however the worker stops, the next run has the extra time that it acted on" with scenarios {
  set_time_limit(120s)
  with_round(two_reserves, () => {
    scene.switch_on_tablets()
    carries_on = each(false, true)
    if carries_on {
      earlier = start_command("{recorded} --extra-time 10")
      accept("ann")
      kill(earlier)
      add_cut_short_write()
      wait(200s)
    }

    (first, heard) = simulate(() => {
      process = start_command("{recorded} --extra-time 600")
      (process, tasks.map(judges, judge => play(judge)))
    })

    scenarios.power_loss()
    second = start_command(recorded)
    wait(1s)
    logged = second.stderr().lines().filter(line => line.starts_with("extra time"))
    if heard.any(what => what is not :nothing) or first.stderr().contains("extra time") {
      expect logged == ["extra time in seconds: 600"] and second.wait_for_exit(6m) is none
    } else if logged != ["extra time in seconds: 600"] {
      expect logged == if carries_on { ["extra time in seconds: 10"] } else { [] }
    }

    is_closed = second.wait_for_exit(15m) == 0
    expect is_closed == second.stdout().contains("closed")
    expect is_closed or second.exit_code() == 1
  })
}

const one_project = Setup {
  answer_within_seconds: 2h,
  resend_every_seconds: 0.1s,
  judges: listed(["ann", "bo", "cy", "ray"]),
  reserves: ["ray"],
  projects: [ProjectSetup { name: "volcano", cutoff_seconds: 0.8s }],
}

const one_score: List<Text> = [
  `collect record 1: 119 c7355af3 {"fingerprint":"cc4184e74ad98e886d739b37b0cd787a27e02e069214022f8620dd7dbfb9329d","date":"2099-01-06T09:00:00.000001Z"}`,
  `121 b71c484d {"date":"2099-01-06T09:00:00.100001Z","time":0.1,"changes":[{"at":0.1,"project":"volcano","event":{"scored":["bo",80]}}]}`,
]

const dropped_line = "the record's end was unreadable, and may have held scores; bytes dropped: "

test "zeros that are dropped from a record's end are logged, unless it's refused" with scenarios {
  with_round(one_project, () => {
    write_file("round.rec", concat([one_score.join("\n"), "\n", List.filled(385, u8(0))]))
    one_project.with_cutoff("volcano", 0.9s).write("other.json")
    expect_refused("other.json", "round.rec", "is the record of a different round")

    outcome = run_command(recorded)
    expect outcome.exit_code == 1 and outcome.stdout == report("incomplete", [(2, "bo", 80)])
    expect outcome.stderr.starts_with("{dropped_line}385\ncarrying on the round; scores saved: 1\n")
  })
}

test "dropped bytes are logged even if a new round then starts" with scenarios {
  with_round(one_project, () => {
    write_file("round.rec", `collect record 1: 119 c7355af3 {"fingerprint":"`)
    expect run_command(recorded) == CommandResult {
      exit_code: 1,
      stdout: report("incomplete", []),
      stderr: "{dropped_line}47\n0 closed, 1 incomplete\n",
    }
  })
}

type Position = Int where 0 <= it <= first_version.size
type Zeros = Int where 0 <= it <= 400

test "however a record's end is lost, a run that goes on logs just the bytes that it dropped" (
  kept: Position,
  zeros: Zeros,
) with scenarios {
  with_round(two_projects, () => {
    last_line_start = (first_version[..kept].find_last('\n') else -1) + 1
    before = first_version[..each(kept, last_line_start)] + List.filled(each(0, zeros), u8(0))
    write_file("round.rec", before)
    outcome = run_command(recorded)

    // Whole lines that the file no longer begins with are dropped, and so is any part of one.
    after = saved_bytes()
    var intact = 0
    for at, byte in before {
      if after.get(at) != byte { break }
      if byte == '\n' { intact = at + 1 }
    }

    if outcome.exit_code == 2 {
      expect after == before and not outcome.stderr.contains("dropped")
    } else if intact == before.size {
      expect not outcome.stderr.contains("dropped")
    } else {
      expect outcome.stderr.starts_with("{dropped_line}{before.size - intact}\n")
    }
  })
}
