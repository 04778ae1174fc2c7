// These tests give the real main round files whose judges may share a tablet.
import server/scenarios { CommandResult, run_command, udp_listen_at, write_bytes }
import ./main
import ./scene { JudgeSetup, ProjectSetup, Setup, report }

// Ann, bo and cy judge volcano. Ray and sue are reserves if they're listed, and ray has a conflict.
fn round_with(tablets: [(Str, Str)]) -> Setup {
  reserves = tablets.filter_map(((name, _)) => if name is "ray" | "sue" { copy name } else { none })
  conflicts = reserves.filter(name => name == "ray")
  Setup {
    answer_within_seconds: 0.2s,
    judges: tablets.map(((name, tablet)) => JudgeSetup { name, tablet }),
    reserves,
    projects: [ProjectSetup { name: "volcano", conflicts, cutoff_seconds: 0.5s }],
  }
}

fn run_round(tablets: [(Str, Str)]) -> CommandResult {
  round_with(tablets).write()
  run_command("round.json")
}

fn expect_refused(tablets: [(Str, Str)], names: Str) {
  expect run_round(tablets)
    == CommandResult { exit_code: 2, stderr: "collect: {names} have the same tablet\n" }
}

fn expect_started(tablets: [(Str, Str)]) {
  outcome = run_round(tablets)
  expect outcome.exit_code == 1 and outcome.stdout == report("incomplete", [])
}

const ann: (Str, Str) = ("ann", "127.0.0.1:7001")
const bo: (Str, Str) = ("bo", "127.0.0.1:7002")
const cy: (Str, Str) = ("cy", "127.0.0.1:7003")

test "nothing is sent if a reserve's address is that of a judge with a conflict" with scenarios {
  scenarios.run(main.main, autostart: false, () => {
    udp_listen_at("ann", 7001)
    udp_listen_at("ray", 7004)
    expect_refused(
      [ann, bo, cy, ("ray", "127.0.0.1:7004"), ("sue", "127.0.0.1:7004")],
      "ray and sue",
    )
    for judge in ["ann", "ray"] { expect write_bytes(judge, "", 1s).body == "" }
  })
}

test "a shared tablet is refused however it's spelled, and even if its judges have no work"
    with scenarios {
  scenarios.run(main.main, autostart: false, () => {
    expect_refused([ann, bo, ("cy", "127.0.0.1:7001")], "ann and cy")
    expect_refused([("ann", "localhost:7001"), ("bo", "LOCALHOST:7001"), cy], "ann and bo")
    expect_refused([ann, bo, ("cy", "127.0.0.1:07002")], "bo and cy")
    expect_refused(
      [("dee", "127.0.0.1:7009"), ann, bo, cy, ("eve", "127.0.0.1:7009")],
      "dee and eve",
    )
    expect_refused([ann, bo, cy, ("Di Ek", "[::A]:1"), ("Zoë", "[::a]:1")], "Di Ek and Zoë")
    expect_refused([ann, bo, cy, ("d\ni", "a:1"), ("e\nk", "a:1")], `d\x0ai and e\x0ak`)
  })
}

test "tablets that share only a host, a port or their digits are accepted" with scenarios {
  scenarios.run(main.main, autostart: false, () => {
    expect_started([ann, ("bo", "127.0.0.2:7001"), cy, ("ray", "127.0.0.2:7003")])
    expect_started([
      ("ann", "127.0.0.1:17001"),
      ("bo", "127.0.0.11:7001"),
      ("cy", "127.0.0.1:1700"),
    ])
    expect_started([ann, ("bo", "localhost:7001"), ("cy", "localhost.:7001")])
  })
}

// Spellings with the same number are of one host, or of one port.
table HostSpelling | text: Str    | host: Int {
  lower            | "tab-a.test" | 1
  upper            | "TAB-A.TEST" | 1
  mixed            | "Tab-a.tesT" | 1
  other_name       | "tab-b.test" | 2
  numeric          | "127.0.0.1"  | 3
  longer_numeric   | "127.0.0.11" | 4
  lower_v6         | "[fd00::a]"  | 5
  upper_v6         | "[FD00::A]"  | 5
}

table PortSpelling | text: Str | port: Int {
  plain            | "7001"    | 7001
  padded           | "07001"   | 7001
  longer           | "17001"   | 17001
}

type Addresses = List<(HostSpelling, PortSpelling)> where 3 <= it.size <= 7

test "a round is refused just if a tablet is shared, with the first judge to repeat one" (
  addresses: Addresses,
) with scenarios {
  names: List<Str> = ["cy", "ann", "bo", "sue", "eve", "ray", "dee"]
  written = addresses.map(((host, port)) => "{host.text}:{port.text}")
  tablets = List.filled_by(written.size, at => (names[at], written[at][..]))
  meant = addresses.map(((host, port)) => (host.host, port.port))
  scenarios.run(main.main, autostart: false, () => {
    for at, tablet in meant {
      earlier = meant[..at].find(tablet) else continue
      expect_refused(tablets, "{names[earlier]} and {names[at]}")
      return
    }

    expect_started(tablets)
  })
}
