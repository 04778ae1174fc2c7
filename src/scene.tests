// What the tests that play the tablets by hand share.
import json
import server/scenarios { HostProcess, start_command, udp_listen_at, write_bytes }

pub const round_file = `
  {
    "answer_within_seconds": 60,
    "resend_every_seconds": 5,
    "judges": [
      {"name": "ann", "tablet": "127.0.0.1:7001"},
      {"name": "bo", "tablet": "127.0.0.1:7002"},
      {"name": "cy", "tablet": "127.0.0.1:7003"},
      {"name": "zed", "tablet": "127.0.0.1:7004"},
      {"name": "ray", "tablet": "127.0.0.1:7005"}
    ],
    "reserves": ["zed", "ray"],
    "projects": [
      {"name": "volcano", "judges": ["ann", "bo", "cy"], "conflicts": ["zed"], "cutoff_seconds": 180}
    ]
  }
  `

pub fn switch_on_tablets() {
  udp_listen_at("ann", 7001)
  udp_listen_at("bo", 7002)
  udp_listen_at("cy", 7003)
  udp_listen_at("zed", 7004)
  udp_listen_at("ray", 7005)
}

pub fn start_round(command: Str = "round.json") -> HostProcess {
  switch_on_tablets()
  start_command(command)
}

// Returns the next message that the tablet gets, or "" if none comes in time.
pub fn next_message(judge: Str, timeout: Duration = 1s) -> Text {
  write_bytes(judge, "", timeout).body
}

pub fn assignment(judge: Str, name: Str = "volcano") -> Text {
  `{"type":"assignment","project":"` + name + `","judge":"` + judge + `"}`
}

pub fn accept(judge: Str) {
  expect next_message(judge) == assignment(judge)
  _ = write_bytes(judge, `{"type":"ack","project":"volcano"}`, 1ms)
}

// Sends a score, and returns the verdict on its receipt, or "" if none comes.
pub fn score(judge: Str, points: Int, name: Str = "volcano") -> Text {
  message = json.object().put("type", "score").put("project", name).put("points", points).finish()
  receipt = write_bytes(judge, message, 1s)
  if receipt.body == "" { "" } else { receipt.text_at("verdict") }
}

pub fn report(status: Str, scores: [(Int, Str, Int)]) -> Text {
  items = scores.map(
    ((rank, judge, points)) => "\{\"rank\":{rank},\"judge\":\"{judge}\",\"points\":{points}}"
  )
  "\{\"project\":\"volcano\",\"status\":\"{status}\",\"scores\":[{items.join(",")}]}\n"
}
