// These tests run the real main with a record, on a simulated machine.
import server/scenarios { CommandResult, read_file_bytes, run_command, write_file }
import ./main

const two_projects = `
  {"answer_within_seconds": 0.2,
   "judges": [{"name": "ann", "tablet": "127.0.0.1:7001"}, {"name": "bo", "tablet": "127.0.0.1:7002"},
              {"name": "cy", "tablet": "127.0.0.1:7003"}, {"name": "ray", "tablet": "127.0.0.1:7004"},
              {"name": "sue", "tablet": "127.0.0.1:7005"}],
   "reserves": ["ray", "sue"],
   "projects": [
     {"name": "volcano", "judges": ["ann", "bo", "cy"], "conflicts": ["ray"], "cutoff_seconds": 1.5},
     {"name": "magnets", "judges": ["ann", "bo", "cy"], "conflicts": [], "cutoff_seconds": 0.7}]}
  `

// The same round, with another layout, a new tablet for sue and another time between resends.
const moved = `
  {"projects": [
     {"conflicts": ["ray"], "cutoff_seconds": 1.50, "judges": ["ann","bo","cy"], "name": "volcano"},
     {"conflicts": [], "cutoff_seconds": 7e-1, "judges": ["ann","bo","cy"], "name": "magnets"}],
   "judges": [{"name": "ann", "tablet": "127.0.0.1:7001"}, {"name": "bo", "tablet": "127.0.0.1:7002"},
              {"name": "cy", "tablet": "127.0.0.1:7003"}, {"name": "ray", "tablet": "127.0.0.1:7004"},
              {"tablet": "127.0.0.1:7009", "name": "sue"}],
   "resend_every_seconds": 0.5, "reserves": ["ray", "sue"], "answer_within_seconds": 0.2}
  `

const recorded = "round.json --record round.rec"

fn with_files(round_text: Str, scene: fn()) {
  scenarios.run(main.main, autostart: false, files: [("round.json", round_text)], scene)
}

// Expects a run that reports these projects, with no scores, and has this word in its log.
fn expect_unscored(command: Str, names: [Str], logged: Str) {
  outcome = run_command(command)
  expect outcome.exit_code == 1 and outcome.stderr.contains(logged)
  lines = names.map(name => `{"project":"` + name + `","status":"incomplete","scores":[]}` + "\n")
  expect outcome.stdout == lines.join("")
}

fn expect_refused(round_name: Str, record_name: Str, why: Str) {
  before = read_file_bytes(record_name)
  sends = Udp.write.calls.size
  expect run_command("{round_name} --record {record_name}")
    == CommandResult { exit_code: 2, stderr: "collect: {record_name} {why}\n" }
  expect read_file_bytes(record_name) == before and Udp.write.calls.size == sends
}

test "a later run reports the saved round in the round file's order, even if tablets have moved"
    with scenarios {
  with_files(two_projects, () => {
    if each(false, true) { write_file("round.rec", "") }
    expect_unscored(recorded, ["magnets", "volcano"], "overdue")
    expect_unscored(recorded, ["volcano", "magnets"], "carrying on the round; scores saved: 0\n")

    write_file("moved.json", moved)
    expect_unscored("moved.json --record round.rec", ["volcano", "magnets"], "carrying")
    expect_unscored("moved.json", ["magnets", "volcano"], "overdue")
  })
}

test "any other change makes it a different round" with scenarios {
  with_files(two_projects, () => {
    expect run_command(recorded).exit_code == 1
    (before, after) = each(
      (`["ann", "bo", "cy"], "conflicts": ["ray"]`, `["bo", "ann", "cy"], "conflicts": ["ray"]`),
      (`["ray", "sue"]`, `["sue", "ray"]`),
      (`["ray", "sue"]`, `["ray", "sue", "sue"]`),
      (`["ray"]`, `["ray", "ray"]`),
      (`"conflicts": []`, `"conflicts": ["sue"]`),
      (`7005"}`, `7005"}, {"name": "tom", "tablet": "127.0.0.1:7006"}`),
      ("magnets", "Magnets"),
      ("0.7", "0.700001"),
      ("0.2", "0.3"),
    )
    write_file("other.json", two_projects.replace(before, after))
    expect_refused("other.json", "round.rec", "is the record of a different round")

    // Ann and bo change places in the list of judges, and nowhere else.
    swapped = two_projects
      .replace(`"name": "ann"`, "*")
      .replace(`"name": "bo"`, `"name": "ann"`)
      .replace("*", `"name": "bo"`)
    write_file("other.json", swapped)
    expect_refused("other.json", "round.rec", "is the record of a different round")
  })
}

test "a file that isn't a record, or can't be created, is refused" with scenarios {
  with_files(two_projects, () => {
    write_file("moved.json", moved)
    expect_refused("round.json", "moved.json", "isn't the record of a round")
    expect_refused("round.json", "round.json", "is the round file or its folder, and not a record")
    expect_refused(
      "round.json",
      "missing/round.rec",
      "can't be used as the record: no such file or folder",
    )
  })
}

test "a round file that's refused creates no record" with scenarios {
  with_files(two_projects.replace("7002", "7001"), () => {
    expect run_command(recorded).exit_code == 2 and read_file_bytes("round.rec") is none
  })
}
