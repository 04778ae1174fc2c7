// What the tests that run the real main on a simulated machine share: round files, tablets that are
// played by hand, and reports.
import json { Json }
import net
import time
import server/scenarios { HostProcess, start_command, udp_listen_at, write_bytes, write_file }
import ./main

// A round file, which may break any of the rules for one.
pub data Setup {
  answer_within_seconds: time.Seconds,
  resend_every_seconds: time.Seconds? = none,
  judges: List<JudgeSetup>,
  reserves: List<Text>,
  projects: List<ProjectSetup>,
}

pub Setup is Json

pub data JudgeSetup { name: Text, tablet: Text }

pub data ProjectSetup {
  name: Text,
  judges: List<Text> = ["ann", "bo", "cy"],
  conflicts: List<Text> = [],
  cutoff_seconds: time.Seconds,
}

table Tablet | port: net.Port {
  ann        | 7001
  bo         | 7002
  cy         | 7003
  zed        | 7004
  ray        | 7005
  sue        | 7006
  tom        | 7007
}

// Lists these judges, each with their usual tablet.
pub fn listed(names: [Str]) -> List<JudgeSetup> {
  names.map(name => {
    tablet = Tablet.from_name(name) else panic("an unknown judge")
    JudgeSetup { name, tablet: "127.0.0.1:{tablet.port.number()}" }
  })
}

pub const volcano = ProjectSetup { name: "volcano", conflicts: ["zed"], cutoff_seconds: 180s }

pub const usual_round = Setup {
  answer_within_seconds: 60s,
  resend_every_seconds: 5s,
  judges: listed(["ann", "bo", "cy", "zed", "ray"]),
  reserves: ["zed", "ray"],
  projects: [volcano],
}

pub fn Setup.with_project(self, added: ProjectSetup) -> Setup {
  Setup { ..self, projects: @projects + [added] }
}

pub fn Setup.with_cutoff(self, name: Str, cutoff: Duration) -> Setup {
  @changing(name, (edit changed) => { changed.cutoff_seconds = cutoff })
}

pub fn Setup.with_panel(self, name: Str, judges: [Text]) -> Setup {
  @changing(name, (edit changed) => { changed.judges = judges })
}

pub fn Setup.with_conflicts(self, name: Str, conflicts: [Text]) -> Setup {
  @changing(name, (edit changed) => { changed.conflicts = conflicts })
}

fn Setup.changing(self, name: Str, change: fn(edit ProjectSetup)) -> Setup {
  var setup = self
  at = setup.projects.find_where(each => each.name == name) else panic("an unknown project")
  change(edit setup.projects[at])
  setup
}

pub fn Setup.with_tablet(self, judge: Str, tablet: Str) -> Setup {
  var setup = self
  at = setup.judges.find_where(each => each.name == judge) else panic("an unknown judge")
  setup.judges[at].tablet = tablet
  setup
}

pub fn Setup.write(self, path: Str = "round.json") { write_file(path, json.encode(self)) }

// Runs the story on a machine that has the worker, and this round in round.json.
pub fn with_round(setup: Setup, story: fn()) {
  scenarios.run(main.main, autostart: false, files: [("round.json", json.encode(setup))], story)
}

pub fn switch_on_tablets() {
  for tablet in Tablet.all { udp_listen_at(tablet.name, tablet.port) }
}

pub fn start_round(command: Str = "round.json") -> HostProcess {
  switch_on_tablets()
  start_command(command)
}

// Returns the next message that the tablet gets, or "" if none comes in time.
pub fn next_message(judge: Str, timeout: Duration = 1s) -> Text {
  write_bytes(judge, "", timeout).body
}

pub fn assignment(judge: Str, name: Str = "volcano") -> Text {
  `{"type":"assignment","project":"` + name + `","judge":"` + judge + `"}`
}

pub fn accept(judge: Str) {
  expect next_message(judge) == assignment(judge)
  _ = write_bytes(judge, `{"type":"ack","project":"volcano"}`, 1ms)
}

// Sends a score, and returns the verdict on its receipt, or "" if none comes.
pub fn score(judge: Str, points: Int, name: Str = "volcano") -> Text {
  message = json.object().put("type", "score").put("project", name).put("points", points).finish()
  receipt = write_bytes(judge, message, 1s)
  if receipt.body == "" { "" } else { receipt.text_at("verdict") }
}

// Each score is a rank, a judge and their points.
pub fn report(status: Str, scores: [(Int, Str, Int)], name: Str = "volcano") -> Text {
  items = scores.map(
    ((rank, judge, points)) => "\{\"rank\":{rank},\"judge\":\"{judge}\",\"points\":{points}}"
  )
  "\{\"project\":\"{name}\",\"status\":\"{status}\",\"scores\":[{items.join(",")}]}\n"
}
