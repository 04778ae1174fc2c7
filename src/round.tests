import ./project { Score }

fn fair(name: Str, judges: [Text; 3], cutoff: Duration = 30m) -> Project {
  Project.new(name, judges, [], cutoff, 10m)
}

fn Round.take_all_assignments(edit self, judge: Str) -> List<Text> {
  var names = List<Text>()
  while @take_assignment(judge) is some(name) { names.push(name) }
  names
}

test "an assignment needs sending until it's acknowledged, scored or cut off" {
  var round = Round.new([fair("a", ["ann", "bo", "cy"])], [])
  expect round.take_all_assignments("ann") == ["a"]
  expect round.needs_sending("a", "ann", 1m)
  round.acknowledge("a", "ann")
  _ = round.record_score("a", "bo", 5, 1m)
  expect not round.needs_sending("a", "ann", 1m) and not round.needs_sending("a", "bo", 1m)
  expect round.needs_sending("a", "cy", 30m) and not round.needs_sending("a", "cy", 31m)
}

test "work is spread among reserves by what they have yet to score" {
  var round = Round.new(
    [
      fair("a", ["ann", "bo", "ray"]),
      fair("b", ["ann", "bo", "sue"]),
      fair("c", ["ann", "bo", "cy"]),
    ],
    ["ray", "sue", "tom"],
  )
  for name in ["a", "b", "c"] { _ = round.record_score(name, "bo", 5, 1m) }
  _ = round.record_score("b", "sue", 5, 1m)
  _ = round.record_score("c", "cy", 5, 1m)

  _ = round.advance(11m)
  expect round.take_all_assignments("ray") == ["a", "b"]
  expect round.take_all_assignments("sue") == ["b", "a", "c"]
  expect round.take_all_assignments("tom") == ["a"]
}

test "each project has its own cutoff, and is reported once" {
  var round = Round.new([fair("a", ["ann", "bo", "cy"]), fair("b", ["ann", "bo", "cy"], 5m)], [])
  expect round.record_score("nothing", "ann", 1, 1m) == :not_assigned
  _ = round.record_score("b", "bo", 7, 1m)
  expect round.next_deadline() == 5m

  _ = round.advance(6m)
  _ = round.advance(7m)
  scores: List<Score> = [Score { rank: 2, judge: "bo", points: 7 }]
  expect round.take_report() == Report { project: "b", status: :incomplete, scores }
  expect round.take_report() is none and round.next_deadline() == 10m

  for judge in ["ann", "bo", "cy", "cy"] { _ = round.record_score("a", judge, 1, 8m) }
  expect round.take_report()?.status == :closed
  expect round.take_report() is none and round.next_deadline() is none
}
