// What the scenario tests that use a record share.
import server/scenarios {
  CommandResult, HostProcess, read_file_bytes, run_command, wait, write_file,
}
import ./scene {
  ProjectSetup, Setup, accept, listed, next_message, report, score, start_round, usual_round,
}

pub const recorded = "round.json --record round.rec"

pub const two_projects = Setup {
  answer_within_seconds: 0.2s,
  judges: listed(["ann", "bo", "cy", "ray", "sue"]),
  reserves: ["ray", "sue"],
  projects: [
    ProjectSetup { name: "volcano", conflicts: ["ray"], cutoff_seconds: 1.5s },
    ProjectSetup { name: "magnets", cutoff_seconds: 0.7s },
  ],
}

// The built worker wrote this for `two_projects`. Later versions have to go on reading it.
pub const first_version: [u8] = embed "../test/first_version.rec"

// A judge has 60 s, assignments are resent every 5 s, and the cutoff is at 180 s. Both zed and ray
// are eligible.
pub const two_reserves = usual_round.with_conflicts("volcano", [])

// Those of `usual_round`, in the order of the ranks that they get in `two_reserves`.
pub const judges: List<Text> = ["ann", "bo", "cy", "zed", "ray"]

pub const dropped_line =
  "the record's end was unreadable, and may have held scores; bytes dropped: "

pub fn saved_bytes() -> List<u8> { read_file_bytes("round.rec") else panic("there's a record") }

// Makes these lines the record.
pub fn write_lines(lines: [Text]) { write_file("round.rec", lines.join("\n") + "\n") }

// Ends the record as a crash might, with only the first two digits of one more line.
pub fn add_cut_short_write() { write_file("round.rec", saved_bytes() + "12".bytes) }

pub fn drop_unread_messages() {
  for judge in judges {
    while next_message(judge, 1ms) != "" {}
  }
}

pub fn kill(process: HostProcess) {
  process.signal(:kill)
  drop_unread_messages()
}

// Leaves a record whose last two writes are bo's score and cy's.
pub fn save_two_scores() {
  first = start_round(recorded)
  for judge in ["ann", "bo", "cy"] { accept(judge) }
  expect score("bo", 80) == "recorded" and score("cy", 70) == "recorded"
  kill(first)
}

// Expects a run that reports these projects, with no scores, and has this word in its log.
pub fn expect_unscored(command: Str, names: [Str], logged: Str) {
  outcome = run_command(command)
  expect outcome.exit_code == 1 and outcome.stderr.contains(logged)
  expect outcome.stdout == names.map(name => report("incomplete", [], name)).join("")
}

pub fn expect_refused(round_name: Str, record_name: Str, why: Str, options: Str = "") {
  before = read_file_bytes(record_name)
  sends = Udp.write.calls.size
  expect run_command("{round_name} --record {record_name} {options}")
    == CommandResult { exit_code: 2, stderr: "collect: {record_name} {why}\n" }
  expect read_file_bytes(record_name) == before and Udp.write.calls.size == sends
}

// What a tablet heard from a worker that may have stopped at any moment.
pub type Heard = nothing | assignment | receipt

// Acknowledges the assignment if one comes. Only bo, cy and zed score, cy after being overdue.
pub fn play(judge: Str) -> Heard {
  if next_message(judge, 70s) == "" { return :nothing }
  _ = scenarios.write_bytes(judge, `{"type":"ack","project":"volcano"}`, 1ms)
  if judge is "ann" | "ray" { return :assignment }
  if judge == "cy" { wait(60s) }
  reply = scenarios.write_bytes(judge, `{"type":"score","project":"volcano","points":5}`, 2s)
  if reply.body.contains("recorded") { :receipt } else { :assignment }
}
