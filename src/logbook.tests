fn Backlog.take_all(edit self) -> List<Text> {
  var lines = List<Text>()
  while @oldest() is some(text) {
    lines.push(text)
    @remove_oldest()
  }

  lines
}

test "a log that's far behind counts complaints, and keeps every other line in order" {
  var backlog = Backlog.new()
  for _ in 0..1005 { backlog.add_complaint("nonsense") }
  backlog.add("ann scored")
  backlog.add("bo scored")
  expect backlog.take_all()
    == List.filled_by(1000, _ => copy "nonsense")
      + ["ann scored", "bo scored", "ignored 5 more from the tablets while the log was held up"]

  backlog.add_complaint("more nonsense")
  expect backlog.take_all() == ["more nonsense"]
}
