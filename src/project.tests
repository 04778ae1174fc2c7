const cutoff = 30m

fn volcano() -> Project { Project.new("volcano", ["ann", "bo", "cy"], ["zed"], cutoff) }

fn Project.chosen(self) -> List<Text> {
  @report().scores.map(score => "{score.rank} {score.judge} {score.points}")
}

test "the third score closes a project, and scores are listed by rank" {
  var project = volcano()
  expect project.record_score("cy", 70, 1m) == :recorded
  expect project.record_score("ann", 90, 2m) == :recorded
  expect project.status == :open
  expect project.record_score("bo", 80, 3m) == :recorded
  expect project.status == :closed
  expect project.chosen() == ["1 ann 90", "2 bo 80", "3 cy 70"]
}

test "a judge's first score stands, and a stranger's isn't taken" {
  var project = volcano()
  expect project.record_score("ann", 90, 1m) == :recorded
  expect project.record_score("ann", 10, 2m) == :already_scored
  expect project.record_score("zed", 10, 2m) == :not_assigned
  expect project.chosen() == ["1 ann 90"]
}

test "a score at the cutoff is in time, and one just after it isn't" {
  var project = volcano()
  project.apply_cutoff(cutoff)
  expect project.record_score("ann", 90, cutoff) == :recorded
  expect project.record_score("bo", 80, cutoff + 1us) == :too_late
  project.apply_cutoff(cutoff + 1us)
  expect project.status == :incomplete
  expect project.chosen() == ["1 ann 90"]
}

test "a project starts with three different judges who have no conflict" {
  expect Project.new("p", ["ann", "bo", "ann"], [], cutoff) fails :repeated("ann")
  expect Project.new("p", ["ann", "bo", "bo"], [], cutoff) fails :repeated("bo")
  expect Project.new("p", ["ann", "bo", "cy"], ["cy"], cutoff) fails :conflicted("cy")
}
