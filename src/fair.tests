// These tests run the real main against many tablets at once, on a network that loses, repeats and
// reorders datagrams.
import fake_net
import json
import net
import tasks
import server/scenarios { CommandResult, run_command }
import ./scene { JudgeSetup, ProjectSetup, Setup, with_round }

// Each judge scores a project this long after first hearing of it.
table Judge | delay: Duration {
  ann       | 5s
  bo        | 5s
  cy        | 5s
  lee       | 40s
  mia       | 24h
  ned       | 24h
  ray       | 5s
  sue       | 5s
}

fn Judge.port(self) -> net.Port { net.Port.of(7000 + Int(self)) else panic("it's in range") }

// The last column is the report's status, and the rank and judge of each of its scores.
table Project | judges: Str   | conflicts: Str | outcome: Str {
  prompt      | "cy bo ann"   | ""             | "closed 1:cy 2:bo 3:ann"
  late        | "lee ann bo"  | "sue"          | "closed 1:lee 2:ann 3:bo"
  absent      | "ann mia bo"  | "ray"          | "closed 1:ann 3:bo 4:sue"
  judging     | "sue mia ann" | ""             | "closed 1:sue 3:ann 4:ray"
  short       | "mia ned cy"  | "ray"          | "incomplete 3:cy 4:sue"
}

fn points_for(project: Project, judge: Judge) -> Int { 10 * Int(project) + Int(judge) }

fn fair_round() -> Setup {
  Setup {
    answer_within_seconds: 30s,
    resend_every_seconds: 1s,
    judges: Judge.all.map(judge => JudgeSetup {
      name: judge.name,
      tablet: "127.0.0.1:{judge.port().number()}",
    }),
    reserves: ["ray", "sue"],
    projects: Project.all.map(project => ProjectSetup {
      name: project.name,
      judges: project.judges.words().map(name => copy name),
      conflicts: project.conflicts.words().map(name => copy name),
      cutoff_seconds: 70s,
    }),
  }
}

// Acknowledges every assignment, and repeats each score until it gets a receipt.
fn play_tablet(judge: Judge) {
  socket = net.listen_udp("127.0.0.1", judge.port())
  var worker: net.Peer? = none, seen = Set<Project>(), score_at = Map<Project, MonotonicTime>()
  while not tasks.is_canceled() {
    var datagram = List<u8>()
    if tasks.limit_waits(1s, () => Udp.receive(socket, edit datagram, 1000)) is :ok(_, sender) {
      worker = sender
      message = json.parse(datagram)
      project = Project.from_name(message.at("project").text()) else panic("an unknown project")
      expect message.at("judge").text() == judge.name
      expect not project.conflicts.words().has(judge.name)
      if message.at("type").text() == "receipt" {
        _ = score_at.swap_remove(project)
      } else {
        if seen.add(project) { score_at[project] = Clock.monotonic() + judge.delay }
        _ = Udp.reply(
          socket,
          sender,
          json.object().put("type", "ack").put("project", project.name).finish(),
        )
      }
    } else if worker is some(peer) {
      for project, at in score_at {
        if Clock.monotonic() < at { continue }
        score = json.object()
          .put("type", "score")
          .put("project", project.name)
          .put("points", points_for(project, judge))
        _ = Udp.reply(socket, peer, score.finish())
      }
    }
  }
}

fn run_fair() -> CommandResult {
  tasks.cancel_when(
    () => run_command("round.json"),
    () => tasks.map(Judge.all, judge => play_tablet(judge)),
  )
}

fn expect_outcomes(run: CommandResult) {
  var outcomes = Map<Project, Text>()
  for line in run.stdout.lines() {
    report = json.parse(line)
    project = Project.from_name(report.at("project").text()) else panic("an unknown project")
    expect not outcomes.has(project)
    outcomes[project] = report.at("status").text()
    for score in report.at("scores").items() {
      judge = Judge.from_name(score.at("judge").text()) else panic("an unknown judge")
      expect score.at("points").int() == points_for(project, judge)
      outcomes[project] += " {score.at("rank").int()}:{judge.name}"
    }
  }

  expect outcomes == Map.of(Project.all, project => (project, copy project.outcome))
  expect run.exit_code == 1
}

test "a bad network and the order of tasks change no outcome" with scenarios {
  with_round(fair_round(), () => {
    fake_net.Network.set_faults(fake_net.Faults {
      losses_per_1000: 250,
      duplicates_per_1000: 250,
      max_datagram_delay_ms: 900,
    })

    expect_outcomes(simulate(only: [], run_fair))
  })
}
