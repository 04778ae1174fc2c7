// These tests run the real main on a simulated machine.
import server/scenarios { CommandResult, run_command, write_file }

const round_file = `
  {
    "answer_within_seconds": 60,
    "resend_every_seconds": 5,
    "judges": [
      {"name": "ann", "tablet": "127.0.0.1:7001"},
      {"name": "bo", "tablet": "127.0.0.1:7002"},
      {"name": "cy", "tablet": "127.0.0.1:7003"},
      {"name": "zed", "tablet": "127.0.0.1:7004"},
      {"name": "ray", "tablet": "127.0.0.1:7005"}
    ],
    "reserves": ["zed", "ray"],
    "projects": [
      {"name": "volcano", "judges": ["ann", "bo", "cy"], "conflicts": ["zed"], "cutoff_seconds": 180}
    ]
  }
  `

fn with_round(scene: fn()) {
  scenarios.run(main, autostart: false, files: [("round.json", round_file)], scene)
}

// Runs a round file that has one edit, and returns the message with which it's refused.
fn refusal(before: Str, after: Str) -> Text {
  write_file("edited.json", round_file.replace(before, after))
  outcome = run_command("edited.json")
  expect outcome.exit_code == 2 and outcome.stdout == ""
  copy outcome.stderr.trim_prefix("collect: ").trim()
}

test "a round file that contradicts itself is refused" with scenarios {
  with_round(() => {
    expect refusal(`"name": "bo"`, `"name": "ann"`) == "there are two judges named ann"
    expect refusal(":7003", "") == "the tablet of cy isn't HOST:PORT"
    expect refusal(`"ray"]`, `"rae"]`) == "the reserve rae isn't among the judges"
    expect refusal(`"cy"]`, `"si"]`) == "project volcano: si isn't among the judges"
    expect refusal(`["zed"]`, `["Zed"]`) == "project volcano: Zed isn't among the judges"
    expect refusal(`"cy"]`, `"ann"]`) == "project volcano: ann is assigned twice"
    expect refusal(`"cy"]`, `"zed"]`) == "project volcano: zed is assigned, but has a conflict"

    twin =
      `{"name": "volcano", "judges": ["ann", "bo", "cy"], "conflicts": [], "cutoff_seconds": 9}`
    expect refusal("180}", "180}, {twin}") == "there are two projects named volcano"
  })
}

test "a round file of the wrong shape is refused" with scenarios {
  with_round(() => {
    expect refusal(`"conflicts": ["zed"], `, "").contains("conflicts is needed")
    expect refusal("resend_every", "resend_evry").contains("Did you mean resend_every_seconds?")
    expect refusal(`, "cy"]`, "]").contains("judges has the wrong number of items")
    expect refusal("180", "0").contains("cutoff_seconds: must be more than 0")
    expect run_command("missing.json").exit_code == 2
  })
}
