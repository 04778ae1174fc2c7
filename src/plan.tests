// Which round files the real main refuses, and what it says.
import json
import server/scenarios { CommandResult, run_command, udp_listen_at, write_bytes, write_file }
import ./main
import ./scene { JudgeSetup, ProjectSetup, Setup, report, usual_round, volcano, with_round }

// Runs a round file with this text, and returns the message with which it's refused.
fn refusal_of_text(round_file: Str) -> Text {
  write_file("edited.json", round_file)
  outcome = run_command("edited.json")
  expect outcome.exit_code == 2 and outcome.stdout == ""
  copy outcome.stderr.trim_prefix("collect: ").trim()
}

fn refusal(setup: Setup) -> Text { refusal_of_text(json.encode(setup)) }

// Ann, bo and cy judge volcano. Ray and sue are reserves if they're listed, and ray has a conflict.
fn round_with(tablets: [(Str, Str)]) -> Setup {
  reserves = tablets.filter_map(((name, _)) => if name is "ray" | "sue" { copy name } else { none })
  conflicts = reserves.filter(name => name == "ray")
  Setup {
    answer_within_seconds: 0.2s,
    judges: tablets.map(((name, tablet)) => JudgeSetup { name, tablet }),
    reserves,
    projects: [ProjectSetup { name: "volcano", conflicts, cutoff_seconds: 0.5s }],
  }
}

fn run_round(tablets: [(Str, Str)]) -> CommandResult {
  round_with(tablets).write()
  run_command("round.json")
}

fn expect_shared(tablets: [(Str, Str)], names: Str) {
  expect run_round(tablets)
    == CommandResult { exit_code: 2, stderr: "collect: {names} have the same tablet\n" }
}

fn expect_started(tablets: [(Str, Str)]) {
  outcome = run_round(tablets)
  expect outcome.exit_code == 1 and outcome.stdout == report("incomplete", [])
}

const ann: (Str, Str) = ("ann", "127.0.0.1:7001")
const bo: (Str, Str) = ("bo", "127.0.0.1:7002")
const cy: (Str, Str) = ("cy", "127.0.0.1:7003")

// Spellings with the same number are of one host, or of one port.
table HostSpelling | text: Str    | host: Int {
  lower            | "tab-a.test" | 1
  upper            | "TAB-A.TEST" | 1
  mixed            | "Tab-a.tesT" | 1
  other_name       | "tab-b.test" | 2
  numeric          | "127.0.0.1"  | 3
  longer_numeric   | "127.0.0.11" | 4
  lower_v6         | "[fd00::a]"  | 5
  upper_v6         | "[FD00::A]"  | 5
}

table PortSpelling | text: Str | port: Int {
  plain            | "7001"    | 7001
  padded           | "07001"   | 7001
  longer           | "17001"   | 17001
}

type Addresses = List<(HostSpelling, PortSpelling)> where 3 <= it.size <= 7

test "a round file that contradicts itself is refused" with scenarios {
  with_round(usual_round, () => {
    var twins = usual_round
    twins.judges[1].name = "ann"
    expect refusal(twins) == "there are two judges named ann"
    expect refusal(usual_round.with_tablet("cy", "127.0.0.1")) == "the tablet of cy isn't HOST:PORT"
    expect refusal(Setup { ..usual_round, reserves: ["zed", "rae"] })
      == "the reserve rae isn't among the judges"
    expect refusal(usual_round.with_panel("volcano", ["ann", "bo", "si"]))
      == "project volcano: si isn't among the judges"
    expect refusal(usual_round.with_conflicts("volcano", ["Zed"]))
      == "project volcano: Zed isn't among the judges"
    expect refusal(usual_round.with_panel("volcano", ["ann", "bo", "ann"]))
      == "project volcano: ann is assigned twice"
    expect refusal(usual_round.with_panel("volcano", ["ann", "bo", "zed"]))
      == "project volcano: zed is assigned, but has a conflict"
    expect refusal(usual_round.with_conflicts("volcano", ["bo"]))
      == "project volcano: bo is assigned, but has a conflict"
    expect refusal(usual_round.with_conflicts("volcano", ["Ray"]))
      == "project volcano: Ray isn't among the judges"
    expect refusal(usual_round.with_project(ProjectSetup { name: "volcano", cutoff_seconds: 9s }))
      == "there are two projects named volcano"
  })
}

test "a round file of the wrong shape is refused" with scenarios {
  with_round(usual_round, () => {
    text = json.encode(usual_round)
    expect refusal_of_text(text.replace(`"conflicts":["zed"],`, "")).contains("conflicts is needed")
    misspelled = text.replace("resend_every_seconds", "resend_evry_seconds")
    expect refusal_of_text(misspelled).contains("Did you mean resend_every_seconds?")

    two_judges = usual_round.with_panel("volcano", ["ann", "bo"])
    expect refusal(two_judges).contains("judges has the wrong number of items")
    no_time = usual_round.with_cutoff("volcano", 0s)
    expect refusal(no_time).contains("cutoff_seconds: must be more than 0")
    long_name = ProjectSetup { ..volcano, name: "v".repeat(5001) }
    expect refusal(Setup { ..usual_round, projects: [long_name] }).contains("5000")
    expect run_command("missing.json").exit_code == 2
  })
}

test "nothing is sent if a reserve's address is that of a judge with a conflict" with scenarios {
  scenarios.run(main.main, autostart: false, () => {
    udp_listen_at("ann", 7001)
    udp_listen_at("ray", 7004)
    expect_shared(
      [ann, bo, cy, ("ray", "127.0.0.1:7004"), ("sue", "127.0.0.1:7004")],
      "ray and sue",
    )
    for judge in ["ann", "ray"] { expect write_bytes(judge, "", 1s).body == "" }
  })
}

test "a shared tablet is refused however it's spelled, and even if its judges have no work"
    with scenarios {
  scenarios.run(main.main, autostart: false, () => {
    expect_shared([ann, bo, ("cy", "127.0.0.1:7001")], "ann and cy")
    expect_shared([("ann", "localhost:7001"), ("bo", "LOCALHOST:7001"), cy], "ann and bo")
    expect_shared([ann, bo, ("cy", "127.0.0.1:07002")], "bo and cy")
    expect_shared(
      [("dee", "127.0.0.1:7009"), ann, bo, cy, ("eve", "127.0.0.1:7009")],
      "dee and eve",
    )
    expect_shared([ann, bo, cy, ("Di Ek", "[::A]:1"), ("Zoë", "[::a]:1")], "Di Ek and Zoë")
    expect_shared([ann, bo, cy, ("d\ni", "a:1"), ("e\nk", "a:1")], `d\x0ai and e\x0ak`)
  })
}

test "tablets that share only a host, a port or their digits are accepted" with scenarios {
  scenarios.run(main.main, autostart: false, () => {
    expect_started([ann, ("bo", "127.0.0.2:7001"), cy, ("ray", "127.0.0.2:7003")])
    expect_started([
      ("ann", "127.0.0.1:17001"),
      ("bo", "127.0.0.11:7001"),
      ("cy", "127.0.0.1:1700"),
    ])
    expect_started([ann, ("bo", "localhost:7001"), ("cy", "localhost.:7001")])
  })
}

test "a round is refused just if a tablet is shared, with the first judge to repeat one" (
  addresses: Addresses,
) with scenarios {
  names: List<Str> = ["cy", "ann", "bo", "sue", "eve", "ray", "dee"]
  written = addresses.map(((host, port)) => "{host.text}:{port.text}")
  tablets = List.filled_by(written.size, at => (names[at], written[at][..]))
  meant = addresses.map(((host, port)) => (host.host, port.port))
  scenarios.run(main.main, autostart: false, () => {
    for at, tablet in meant {
      earlier = meant[..at].find(tablet) else continue
      expect_shared(tablets, "{names[earlier]} and {names[at]}")
      return
    }

    expect_started(tablets)
  })
}
