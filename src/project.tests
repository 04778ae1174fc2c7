const cutoff = 30m
const answer_within = 10m

fn volcano() -> Project {
  Project.new("volcano", ["ann", "bo", "cy"], ["zed"], cutoff, answer_within)
}

fn Project.chosen(self) -> List<Text> {
  @report().scores.map(score => "{score.rank} {score.judge} {score.points}")
}

test "the third score closes a project, and scores are listed by rank" {
  var project = volcano()
  expect project.record_score("cy", 70, 1m) == :recorded
  expect project.record_score("ann", 90, 2m) == :recorded
  expect project.status == :open
  expect project.record_score("bo", 80, 3m) == :recorded
  expect project.status == :closed
  expect project.chosen() == ["1 ann 90", "2 bo 80", "3 cy 70"]
}

test "a judge's first score stands, and a stranger's isn't taken" {
  var project = volcano()
  expect project.record_score("ann", 90, 1m) == :recorded
  expect project.record_score("ann", 10, 2m) == :already_scored
  expect project.record_score("zed", 10, 2m) == :not_assigned
  expect project.chosen() == ["1 ann 90"]
}

test "a score at the cutoff is in time, and one just after it isn't" {
  var project = volcano()
  expect project.apply_cutoff(cutoff) is none
  expect project.record_score("ann", 90, cutoff) == :recorded
  expect project.record_score("bo", 80, cutoff + 1us) == :too_late
  expect project.apply_cutoff(cutoff + 1us)?.event == :cut_off
  expect project.status == :incomplete
  expect project.chosen() == ["1 ann 90"]
}

test "a project starts with three different judges who have no conflict" {
  expect Project.new("p", ["ann", "bo", "ann"], [], cutoff, answer_within) fails :repeated("ann")
  expect Project.new("p", ["ann", "bo", "bo"], [], cutoff, answer_within) fails :repeated("bo")
  expect Project.new("p", ["ann", "bo", "cy"], ["cy"], cutoff, answer_within) fails :conflicted(
    "cy"
  )
}

fn idle(names: [Text]) -> Reserves { Map.of(names, name => (name, 0)) }

// Returns a line for each judge who has become overdue.
fn Project.hand_over_all(edit self, reserves: Reserves, now: Duration) -> List<Text> {
  var lines = List<Text>()
  while @hand_over(reserves, now) is some(handover) {
    :overdue(judge, reserve) = handover.event else panic("a judge was overdue")
    lines.push("{judge} > {reserve else "nobody"}")
  }

  lines
}

// Ann and Bo are overdue, so Ray and Sue have been added.
fn volcano_with_reserves() -> Project {
  var project = volcano()
  expect project.record_score("cy", 3, 1m) == :recorded
  expect project.hand_over_all(idle(["ray", "sue"]), 11m) == ["ann > ray", "bo > sue"]
  project
}

test "a judge gets one reserve, and only once their time has passed" {
  var project = volcano()
  reserves = idle(["ray", "sue"])
  _ = project.record_score("ann", 1, 1m)
  _ = project.record_score("cy", 3, 1m)
  expect project.hand_over_all(reserves, answer_within) == []
  expect project.hand_over_all(reserves, answer_within + 1us) == ["bo > ray"]
  expect project.hand_over_all(reserves, 20m) == []
  expect project.hand_over_all(reserves, 21m) == ["ray > sue"]
}

test "a reserve who has a conflict or is already judging is passed over" {
  var project = volcano()
  expect project.hand_over_all(idle(["zed", "bo", "ray"]), 11m)
    == ["ann > ray", "bo > nobody", "cy > nobody"]
}

test "the least busy reserve goes first, and the organizer's order settles a tie" {
  var project = volcano()
  reserves: Reserves = Map.of_pairs([("ray", 2), ("sue", 1), ("tom", 1)])
  expect project.hand_over_all(reserves, 11m) == ["ann > sue", "bo > tom", "cy > ray"]
}

test "no reserve is added who could never count" {
  var project = volcano_with_reserves()
  _ = project.record_score("ann", 1, 12m)
  _ = project.record_score("ray", 4, 12m)
  expect project.hand_over_all(idle(["tom"]), 25m) == []

  var at_cutoff = volcano()
  expect at_cutoff.hand_over_all(idle(["tom"]), cutoff) == []
}

test "three scores wait for the cutoff while an earlier judge could still reply" {
  var project = volcano_with_reserves()
  _ = project.record_score("sue", 5, 12m)
  _ = project.record_score("ray", 4, 13m)
  expect project.status == :open
  _ = project.record_score("bo", 2, 29m)
  expect project.status == :open
  _ = project.apply_cutoff(31m)
  expect project.status == :closed
  expect project.chosen() == ["2 bo 2", "3 cy 3", "4 ray 4"]
}

test "late judges displace their reserves in every order of replies" {
  var project = volcano_with_reserves()
  var waiting: List<(Text, Int)> = [("ann", 1), ("bo", 2), ("ray", 4), ("sue", 5)]
  while not waiting.is_empty() {
    (judge, points) = waiting.remove(each(0..waiting.size))
    _ = project.record_score(judge, points, 20m)
  }

  expect project.status == :closed
  expect project.chosen() == ["1 ann 1", "2 bo 2", "3 cy 3"]
}

test "three scores close a project at shutdown only if its cutoff has passed" {
  var project = volcano_with_reserves()
  _ = project.record_score("ray", 4, 12m)
  _ = project.record_score("sue", 5, 12m)
  now = each(cutoff, cutoff + 1us)
  expect (project.shut_down(now) is none) == (now == cutoff)
  expect project.status == if now == cutoff { :incomplete } else { :closed }
  expect project.chosen() == ["3 cy 3", "4 ray 4", "5 sue 5"]
}
