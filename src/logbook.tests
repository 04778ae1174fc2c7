fn Backlog.take_all(edit self) -> List<Text> {
  var lines = List<Text>()
  while @oldest() is some(text) {
    lines.push(text)
    @remove_oldest()
  }

  lines
}

test "a log that's far behind keeps every line in order, and catching up resets no count" {
  var backlog = Backlog.new()
  scores = List.filled_by(2000, n => "ann scored {n}")
  for score in scores { backlog.add(score) }
  for _ in 0..1005 { backlog.add_complaint("Bo Ek", "nonsense") }
  backlog.add("cy scored")
  expect backlog.take_all()
    == scores
      + List.filled_by(10, _ => copy "nonsense")
      + [`further unreadable messages from the tablet of "Bo Ek" will only be counted`, "cy scored"]

  backlog.add_complaint("Bo Ek", "nonsense")
  backlog.add_complaint("cy", "more nonsense")
  expect backlog.complaints_about("Bo Ek") == 1006
  expect backlog.take_all() == ["more nonsense"]
}
