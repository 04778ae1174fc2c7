// These tests run the real main with a record, on a simulated machine.
import unix
import server/scenarios {
  CommandResult, HostProcess, read_file_bytes, run_command, start_command, wait, write_file,
}
import ./main
import ./scene { accept, assignment, next_message, report, round_file, score, start_round }

const two_projects = `
  {"answer_within_seconds": 0.2,
   "judges": [{"name": "ann", "tablet": "127.0.0.1:7001"}, {"name": "bo", "tablet": "127.0.0.1:7002"},
              {"name": "cy", "tablet": "127.0.0.1:7003"}, {"name": "ray", "tablet": "127.0.0.1:7004"},
              {"name": "sue", "tablet": "127.0.0.1:7005"}],
   "reserves": ["ray", "sue"],
   "projects": [
     {"name": "volcano", "judges": ["ann", "bo", "cy"], "conflicts": ["ray"], "cutoff_seconds": 1.5},
     {"name": "magnets", "judges": ["ann", "bo", "cy"], "conflicts": [], "cutoff_seconds": 0.7}]}
  `

// The same round, with another layout, a new tablet for sue and another time between resends.
const moved = `
  {"projects": [
     {"conflicts": ["ray"], "cutoff_seconds": 1.50, "judges": ["ann","bo","cy"], "name": "volcano"},
     {"conflicts": [], "cutoff_seconds": 7e-1, "judges": ["ann","bo","cy"], "name": "magnets"}],
   "judges": [{"name": "ann", "tablet": "127.0.0.1:7001"}, {"name": "bo", "tablet": "127.0.0.1:7002"},
              {"name": "cy", "tablet": "127.0.0.1:7003"}, {"name": "ray", "tablet": "127.0.0.1:7004"},
              {"tablet": "127.0.0.1:7009", "name": "sue"}],
   "resend_every_seconds": 0.5, "reserves": ["ray", "sue"], "answer_within_seconds": 0.2}
  `

const recorded = "round.json --record round.rec"

fn with_files(round_text: Str, scene: fn()) {
  scenarios.run(main.main, autostart: false, files: [("round.json", round_text)], scene)
}

// Expects a run that reports these projects, with no scores, and has this word in its log.
fn expect_unscored(command: Str, names: [Str], logged: Str) {
  outcome = run_command(command)
  expect outcome.exit_code == 1 and outcome.stderr.contains(logged)
  lines = names.map(name => `{"project":"` + name + `","status":"incomplete","scores":[]}` + "\n")
  expect outcome.stdout == lines.join("")
}

fn expect_refused(round_name: Str, record_name: Str, why: Str) {
  before = read_file_bytes(record_name)
  sends = Udp.write.calls.size
  expect run_command("{round_name} --record {record_name}")
    == CommandResult { exit_code: 2, stderr: "collect: {record_name} {why}\n" }
  expect read_file_bytes(record_name) == before and Udp.write.calls.size == sends
}

test "a later run reports the saved round in the round file's order, even if tablets have moved"
    with scenarios {
  with_files(two_projects, () => {
    if each(false, true) { write_file("round.rec", "") }
    expect_unscored(recorded, ["magnets", "volcano"], "overdue")
    expect_unscored(recorded, ["volcano", "magnets"], "carrying on the round; scores saved: 0\n")

    write_file("moved.json", moved)
    expect_unscored("moved.json --record round.rec", ["volcano", "magnets"], "carrying")
    expect_unscored("moved.json", ["magnets", "volcano"], "overdue")
  })
}

test "any other change makes it a different round" with scenarios {
  with_files(two_projects, () => {
    expect run_command(recorded).exit_code == 1
    (before, after) = each(
      (`["ann", "bo", "cy"], "conflicts": ["ray"]`, `["bo", "ann", "cy"], "conflicts": ["ray"]`),
      (`["ray", "sue"]`, `["sue", "ray"]`),
      (`["ray", "sue"]`, `["ray", "sue", "sue"]`),
      (`["ray"]`, `["ray", "ray"]`),
      (`"conflicts": []`, `"conflicts": ["sue"]`),
      (`7005"}`, `7005"}, {"name": "tom", "tablet": "127.0.0.1:7006"}`),
      ("magnets", "Magnets"),
      ("0.7", "0.700001"),
      ("0.2", "0.3"),
    )
    write_file("other.json", two_projects.replace(before, after))
    expect_refused("other.json", "round.rec", "is the record of a different round")

    // Ann and bo change places in the list of judges, and nowhere else.
    swapped = two_projects
      .replace(`"name": "ann"`, "*")
      .replace(`"name": "bo"`, `"name": "ann"`)
      .replace("*", `"name": "bo"`)
    write_file("other.json", swapped)
    expect_refused("other.json", "round.rec", "is the record of a different round")
  })
}

test "a file that isn't a record, or can't be created, is refused" with scenarios {
  with_files(two_projects, () => {
    write_file("moved.json", moved)
    expect_refused("round.json", "moved.json", "isn't the record of a round")
    expect_refused("round.json", "round.json", "is the round file or its folder, and not a record")
    expect_refused(
      "round.json",
      "missing/round.rec",
      "can't be used as the record: no such file or folder",
    )
  })
}

test "a round file that's refused creates no record" with scenarios {
  with_files(two_projects.replace("7002", "7001"), () => {
    expect run_command(recorded).exit_code == 2 and read_file_bytes("round.rec") is none
  })
}

// The scene's round, in which both reserves are eligible. A judge has 60 s, assignments are resent
// every 5 s, and the cutoff is at 180 s.
fn with_volcano(scene: fn()) { with_files(round_file.replace(`["zed"]`, "[]"), scene) }

const judges: List<Text> = ["ann", "bo", "cy", "zed", "ray"]

fn drop_unread_messages() {
  for judge in judges {
    while next_message(judge, 1ms) != "" {}
  }
}

fn kill(process: HostProcess) {
  process.signal(:kill)
  drop_unread_messages()
}

test "after a kill, the round has its scores and its reserves" with scenarios {
  with_volcano(() => {
    first = start_round(recorded)
    for judge in ["ann", "bo", "cy"] { accept(judge) }
    expect score("bo", 80) == "recorded"
    wait(60s)
    for judge in ["zed", "ray"] { accept(judge) }
    expect score("zed", 60) == "recorded"
    kill(first)

    second = start_command(recorded)
    for judge in ["ann", "cy", "ray"] { accept(judge) }
    expect next_message("bo", 20s) == "" and next_message("zed") == "" and next_message("ann") == ""
    expect score("ray", 50) == "recorded" and score("cy", 70) == "recorded"
    expect second.wait_for_exit(90s) is none and second.wait_for_exit(10s) == 0

    closed = report("closed", [(2, "bo", 80), (3, "cy", 70), (4, "zed", 60)])
    expect second.stdout() == closed
    expect second.stderr().lines() == [
      "carrying on the round; scores saved: 2",
      `"volcano": ray scored 50`,
      `"volcano": cy scored 70`,
      "1 closed, 0 incomplete",
    ]

    scenarios.move_clock(each(0s, -24h))
    expect run_command(recorded) == CommandResult {
      stdout: closed,
      stderr: "carrying on the round; scores saved: 4\n1 closed, 0 incomplete\n",
    }
  })
}

test "a project that a signal reports as incomplete stays open for the next run" with scenarios {
  with_volcano(() => {
    first = start_round(recorded)
    for judge in ["ann", "bo", "cy"] { accept(judge) }
    expect score("bo", 80) == "recorded"
    first.signal(:term)
    expect first.wait_for_exit(1s) == Int(unix.SignalKind.term.exit_code())
    expect first.stdout() == report("incomplete", [(2, "bo", 80)])

    second = start_command(recorded)
    for judge in ["ann", "cy"] { accept(judge) }
    expect score("ann", 90) == "recorded" and score("cy", 70) == "recorded"
    expect second.wait_for_exit(1s) == 0
    expect second.stdout() == report("closed", [(1, "ann", 90), (2, "bo", 80), (3, "cy", 70)])
  })
}

test "a repeat of a saved score is already scored, and a new tablet gets its judge's assignments"
    with scenarios {
  with_volcano(() => {
    magnets =
      `{"name": "magnets", "judges": ["ann", "bo", "cy"], "conflicts": [], "cutoff_seconds": 99}`
    with_magnets = round_file.replace("180}", "180}, {magnets}")
    write_file("round.json", with_magnets)
    first = start_round(recorded)
    for _ in 0..2 { expect next_message("bo") != "" }
    expect score("bo", 80) == "recorded"
    kill(first)

    write_file("round.json", with_magnets.replace("7002", "7009"))
    scenarios.udp_listen_at("bo's spare", 7009)
    _ = start_command(recorded)
    for _ in 0..2 {
      expect next_message("bo's spare", 6s) == assignment("bo", "magnets")
    }

    expect score("bo's spare", 10) == "already_scored" and next_message("bo") == ""
  })
}

test "a judge keeps their deadline, unless it's within two resends of the restart" with scenarios {
  with_volcano(() => {
    first = start_round(recorded)
    accept("ann")
    kill(first)
    (downtime, until_overdue) = each((20s, 40s), (55s, 10s), (100s, 10s))
    wait(downtime)
    _ = start_command(recorded)
    expect next_message("zed", until_overdue - 500ms) == ""
    expect next_message("zed") == assignment("zed")
  })
}

test "no cutoff moves, whether it passes while the worker is down or soon after" with scenarios {
  with_volcano(() => {
    first = start_round(recorded)
    accept("bo")
    expect score("bo", 80) == "recorded"
    kill(first)
    (downtime, left) = each((175s, 5s), (1h, 0s))
    wait(downtime)

    second = start_command(recorded)
    if left > 0s { expect second.wait_for_exit(left - 500ms) is none }
    expect second.wait_for_exit(1s) == 1 and next_message("zed") == ""

    incomplete = report("incomplete", [(2, "bo", 80)])
    expect second.stdout() == incomplete
    scenarios.move_clock(-2h)
    expect start_command(recorded).wait_for_exit(1s) == 1
    expect run_command(recorded).stdout == incomplete
  })
}

test "if the date is set back, the clock resumes at the last save and then runs by the new date"
    with scenarios {
  with_volcano(() => {
    first = start_round(recorded)
    accept("bo")
    wait(50s)
    expect score("bo", 80) == "recorded"
    kill(first)

    scenarios.move_clock(-24h)
    second = start_command(recorded)
    accept("ann")
    kill(second)
    wait(30s)
    third = start_command(recorded)
    expect third.wait_for_exit(99s) is none and third.wait_for_exit(1s) == 1
  })
}
