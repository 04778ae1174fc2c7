import ./ledger { Ledger }
import ./project { Event, Score }

fn new_project(name: Str, judges: [Text; 3], cutoff: Duration = 30m) -> Project {
  Project.new(name, judges, [], cutoff, 10m)
}

fn change(at: Duration, name: Str, event: Event) -> Change { Change { at, project: name, event } }

fn Round.take_all_assignments(edit self, judge: Str) -> List<Text> {
  var names = List<Text>()
  while @take_assignment(judge) is some(name) { names.push(name) }
  names
}

test "an assignment needs sending until it's acknowledged, scored or cut off" {
  var round = Round.new([new_project("a", ["ann", "bo", "cy"])], [])
  expect round.take_all_assignments("ann") == ["a"]
  expect round.needs_sending("a", "ann", 1m)
  round.acknowledge("a", "ann")
  _ = round.record_score("a", "bo", 5, 1m)
  expect not round.needs_sending("a", "ann", 1m) and not round.needs_sending("a", "bo", 1m)
  expect round.needs_sending("a", "cy", 30m) and not round.needs_sending("a", "cy", 31m)
}

test "an acknowledgment stops only its own assignment" {
  var round = Round.new(
    [new_project("a", ["ann", "bo", "cy"]), new_project("b", ["ann", "bo", "cy"])],
    ["ray"],
  )
  round.acknowledge("a", "ann")
  round.acknowledge("a", "ray")  // Ray hasn't been assigned yet.
  round.acknowledge("nothing", "bo")
  _ = round.advance(11m)
  (name, judge) = (each("a", "b"), each("ann", "bo", "ray"))
  expect round.needs_sending(name, judge, 11m) == (name != "a" or judge != "ann")
}

test "work is spread among reserves by what they have yet to score" {
  var round = Round.new(
    [
      new_project("a", ["ann", "bo", "ray"]),
      new_project("b", ["ann", "bo", "sue"]),
      new_project("c", ["ann", "bo", "cy"]),
    ],
    ["ray", "sue", "tom"],
  )
  for name in ["a", "b", "c"] { _ = round.record_score(name, "bo", 5, 1m) }
  _ = round.record_score("b", "sue", 5, 1m)
  _ = round.record_score("c", "cy", 5, 1m)

  _ = round.advance(11m)
  expect round.take_all_assignments("ray") == ["a", "b"]
  expect round.take_all_assignments("sue") == ["b", "a", "c"]
  expect round.take_all_assignments("tom") == ["a"]
}

test "each project has its own cutoff, and is reported once" {
  var round = Round.new(
    [new_project("a", ["ann", "bo", "cy"]), new_project("b", ["ann", "bo", "cy"], 5m)],
    [],
  )
  expect round.record_score("nothing", "ann", 1, 1m) == :not_assigned
  _ = round.record_score("b", "bo", 7, 1m)
  expect round.next_deadline() == 5m

  _ = round.advance(6m)
  _ = round.advance(7m)
  scores: List<Score> = [Score { rank: 2, judge: "bo", points: 7 }]
  expect round.take_report() == Report { project: "b", status: :incomplete, scores }
  expect round.take_report() is none and round.next_deadline() == 10m

  for judge in ["ann", "bo", "cy", "cy"] { _ = round.record_score("a", judge, 1, 8m) }
  expect round.take_report()?.status == :closed
  expect round.take_report() is none and round.next_deadline() is none
}

test "a shutdown reports in the order of the projects, whether or not their cutoffs have passed" {
  var round = Round.new(
    [new_project("a", ["ann", "bo", "cy"]), new_project("b", ["ann", "bo", "cy"], 5m)],
    [],
  )
  expect round.shut_down(6m) == [change(6m, "b", :cut_off)]
  for name in ["a", "b"] { expect round.take_report()?.project == name }
}

test "replaying a round's changes brings back its scores, ranks and finishes" {
  var round = Round.new([new_project("a", ["ann", "bo", "cy"])], ["ray", "sue"])
  expect round.replay(change(1m, "a", :scored("bo", 80)))
  expect round.replay(change(11m, "a", :overdue("ann", "ray")))
  expect round.replay(change(11m, "a", :overdue("cy", "sue")))
  expect round.replay(change(12m, "a", :scored("sue", 50)))
  expect round.next_deadline() == 21m and round.apply_cutoffs(30m) == []

  var live = copy round
  expect live.apply_cutoffs(31m) == [change(31m, "a", :cut_off)]
  expect round.replay(change(31m, "a", :cut_off))
  expect round.apply_cutoffs(32m) == []
  expect round.take_report()?.scores
    == [Score { rank: 2, judge: "bo", points: 80 }, Score { rank: 5, judge: "sue", points: 50 }]
}

test "a change that the rules don't lead to isn't replayed" {
  var round = Round.new([new_project("a", ["ann", "bo", "cy"])], ["ray", "sue"])
  expect not round.replay(
    each(
      change(1m, "nothing", :cut_off),
      change(1m, "a", :scored("ray", 80)),
      change(31m, "a", :scored("bo", 80)),
      change(10m, "a", :overdue("ann", "ray")),
      change(11m, "a", :overdue("ann", "sue")),
      change(11m, "a", :overdue("ann", none)),
      change(30m, "a", :cut_off),
    )
  )
}

test "a resumed round reports in the order of its projects" {
  names: List<Text> = ["z", "open", "a", "m"]
  var round = Round.new(names.map(name => new_project(name, ["ann", "bo", "cy"])), [])
  for name in ["m", "z", "a"] { expect round.replay(change(31m, name, :cut_off)) }
  round.resume(32m)
  for name in ["z", "a", "m"] { expect round.take_report()?.project == name }
  expect round.take_report() is none
}

test "a resumed round gives judges time to be heard, but keeps later deadlines and the cutoff" {
  var round = Round.new([new_project("a", ["ann", "bo", "cy"])], ["ray"])
  (heard_by, deadline) = each((5m, 10m), (15m, 15m), (45m, 30m))
  round.resume(heard_by)
  expect round.next_deadline() == deadline
  expect round.advance(deadline) == []
}

test "extra time moves an open project's cutoff, but no judge's deadline" {
  var round = Round.new([new_project("a", ["ann", "bo", "cy"], 5m)], ["ray"])
  expect round.extend(20m) and round.next_deadline() == 10m
  expect round.advance(11m).size == 3 and round.take_assignment("ray") == "a"
  expect round.needs_sending("a", "ann", 25m) and not round.needs_sending("a", "ann", 25m + 1us)
  expect round.record_score("a", "ann", 5, 25m) == :recorded
  expect round.record_score("a", "bo", 5, 25m + 1us) == :too_late
}

test "extra time is a total, which can be raised but not lowered" {
  var round = Round.new([new_project("a", ["ann", "bo", "cy"], 1m)], [])
  expect round.extend(2m) and round.extend(2m) and round.next_deadline() == 3m
  expect round.extend(4m) and round.next_deadline() == 5m
  expect not round.extend(4m - 1us) and round.next_deadline() == 5m
}

test "extra time saves a project whose cutoff has passed, unless it has been finished" {
  var round =
    Round.new([new_project("a", ["ann", "bo", "cy"]), new_project("b", ["ann", "bo", "cy"])], [])
  expect round.replay(change(31m, "a", :cut_off)) and round.extend(20m)
  expect round.record_score("a", "ann", 5, 40m) == :too_late
  expect round.record_score("b", "ann", 5, 40m) == :recorded
}

// A slow model of the round, written from the words of SPEC.md, README.md and the tickets. Its time
// is in whole minutes, and it looks at every project in every minute.

data ModelProject {
  name: Text,
  cutoff: Int,
  conflicts: List<Text>,
  judges: List<(Text, Int)>,  // each with the minute in which they were assigned
  points: Map<Text, Int> = Map(),
  overdue: Set<Text> = Set(),
  report: Report? = none,
}

data Model {
  projects: List<ModelProject>,
  reserves: List<Text>,
  restarted: Int? = none,
  extra_minutes: Int = 0,
}

fn ModelProject.has_judge(self, judge: Str) -> Bool { @judges.any(((name, _)) => name == judge) }

fn ModelProject.finish(edit self, can_close: Bool) {
  var scores = List<Score>()
  for at, (judge, _) in @judges {
    if @points.get(judge) is some(points) { scores.push(Score { rank: at + 1, judge, points }) }
  }

  @report = if can_close and scores.size >= 3 {
    Report { project: @name, status: :closed, scores: scores[..3] }
  } else {
    Report { project: @name, status: :incomplete, scores }
  }
}

fn ModelProject.reply(edit self, judge: Str, points: Int) -> Verdict {
  if @points.has(judge) { return :already_scored }
  if not @has_judge(judge) { return :not_assigned }
  if @report is not none { return :too_late }
  @points[judge] = points

  // An outstanding reply matters if fewer than three of the judges before it have answered.
  var answered = 0
  for (name, _) in @judges {
    if @points.has(name) { answered += 1 } else if answered < 3 { return :recorded }
  }

  @finish(can_close: true)
  :recorded
}

fn Model.unscored(self, judge: Str) -> Int {
  @projects.count(project => project.has_judge(judge) and not project.points.has(judge))
}

// A judge has two minutes, and so is overdue in the third. After a restart, nobody becomes overdue
// for a minute.
fn Model.begin_minute(edit self, minute: Int) {
  for at in 0..@projects.size {
    if @projects[at].report is not none { continue }
    cutoff = @projects[at].cutoff + @extra_minutes
    if minute > cutoff { @projects[at].finish(can_close: true) }
    if minute >= cutoff or @projects[at].points.size >= 3 { continue }
    if @restarted is some(restart) and minute <= restart + 1 { continue }

    for (judge, assigned) in copy @projects[at].judges {
      if minute < assigned + 3 or @projects[at].points.has(judge) { continue }
      if not @projects[at].overdue.add(judge) { continue }
      eligible = @reserves.filter(reserve => {
        not @projects[at].conflicts.has(reserve) and not @projects[at].has_judge(reserve)
      })

      reserve = copy (eligible.sorted_by(name => @unscored(name)).first() else continue)
      @projects[at].judges.push((reserve, minute))
    }
  }
}

type Judge = ann | bo | cy | ray | sue | tom | uma
type Index = Int where 0 <= it < 3
type Minutes = Int where 1 <= it <= 12
data Terms { cutoff: Minutes, conflict: Judge? }

// When each judge replies about one project, if they do, in the order of `Judge.all`.
type Replies = [Minutes?; 7]

// Returns the same round as a model and as projects, and the replies that it will get.
fn set_up(terms: [(Terms, Replies); 3]) -> (Model, List<Project>, List<(Minutes, Index, Judge)>) {
  panels: List<[Text; 3]> = [["ann", "bo", "cy"], ["cy", "ray", "ann"], ["sue", "ann", "bo"]]
  var model = Model { projects: [], reserves: ["ray", "sue", "tom", "uma"] }
  var projects = List<Project>(), replies = List<(Minutes, Index, Judge)>()
  for at, (drawn, times) in terms {
    var conflicts = List<Text>()
    if drawn.conflict is some(judge) and not panels[at].has(judge.name) {
      conflicts.push(judge.name)
    }

    projects.push(Project.new("{at}", panels[at], conflicts, 1m * drawn.cutoff, 2m))
    judges = panels[at].map(judge => (judge, 0))
    model.projects.push(ModelProject { name: "{at}", cutoff: drawn.cutoff, conflicts, judges })
    for judge in Judge.all {
      if times[Int(judge)] is some(minute) { replies.push((minute, at, judge)) }
    }
  }

  (model, projects, replies)
}

test "a round agrees with a slow model" (
  terms: [(Terms, Replies); 3],
  repeats: List<(Minutes, Index, Judge)>,
  shutdown: Minutes?,
  extra: Minutes?,
) {
  (fresh_model, projects, replies) = set_up(terms)
  var model = fresh_model
  var round = Round.new(projects, model.reserves), reports = List<Report>()
  if extra is some(minutes) {
    expect round.extend(1m * minutes)
    model.extra_minutes = minutes
  }

  for minute in 1..=(shutdown else 25) {
    _ = round.advance(1m * minute)
    model.begin_minute(minute)
    for points, (when, at, judge) in replies + repeats {
      if when != minute { continue }
      verdict = round.record_score("{at}", judge.name, points, 1m * minute)
      expect verdict == model.projects[at].reply(judge.name, points)
    }

    if shutdown == minute {
      _ = round.shut_down(1m * minute)
      for edit project in model.projects {
        if project.report is none { project.finish(can_close: false) }
      }
    }

    while round.take_report() is some(report) { reports.push(report) }
    expect reports.sorted_by(report => report.project[..])
      == model.projects.filter_map(project => project.report)
  }

  expect reports.size == 3
  for judge in Judge.all {
    expect round.take_all_assignments(judge.name).sorted()
      == model.projects
        .filter(project => project.has_judge(judge.name))
        .map(project => project.name)
  }
}

// What becomes of the worker at the end of a minute. If it stops, the next one to run restarts it.
type Fate = runs | saves_later | stays_down | is_killed | is_killed_once_saved | gets_a_signal

type Saved = change(Change) | extra_time(Duration)

test "a round that's stopped and carried on agrees with a slow model" (
  terms: [(Terms, Replies); 3],
  repeats: List<(Minutes, Index, Judge)>,
  fates: [Fate?; 12],
  extras: [Minutes?; 12],  // the extra time that's given, if the worker restarts in that minute
) {
  (fresh_model, projects, replies) = set_up(terms)
  fresh = Round.new(projects, fresh_model.reserves)
  var model = fresh_model, saved_model = fresh_model
  var run = Ledger.new(fresh, has_record: true), is_up = true
  var on_disk = List<Saved>(), reports = List<Report>()
  for minute in 1..=25 {
    fate = if minute <= 12 { fates[minute - 1] else :runs } else { :runs }
    if not is_up {
      if fate is :stays_down { continue }
      var resumed = fresh
      for saved in on_disk {
        match saved {
          :change(change) => expect resumed.replay(change)
          :extra_time(total) => expect resumed.extend(total)
        }
      }

      var extra_minutes = saved_model.extra_minutes
      if minute <= 12 and extras[minute - 1] is some(minutes) {
        is_accepted = resumed.extend(1m * minutes)
        expect is_accepted == (minutes >= extra_minutes)
        if not is_accepted { continue }
        on_disk.push(:extra_time(1m * minutes))
        extra_minutes = minutes
      }

      for finish in resumed.apply_cutoffs(1m * minute) { on_disk.push(:change(finish)) }
      resumed.resume(1m * (minute + 1))
      (run, is_up, reports) = (Ledger.new(resumed, has_record: true), true, [])
      model = Model { ..saved_model, restarted: minute, extra_minutes }
      model.begin_minute(minute)
      saved_model = model
      while run.take_report() is some(report) { reports.push(report) }
      expect reports == model.projects.filter_map(project => project.report)
    }

    _ = run.advance(1m * minute)
    model.begin_minute(minute)
    for points, (when, at, judge) in replies + repeats {
      if when != minute { continue }
      verdict = run.record_score("{at}", judge.name, points, 1m * minute)
      expect verdict == model.projects[at].reply(judge.name, points)
    }

    if fate is :gets_a_signal { run.shut_down(1m * minute) }
    if fate is not :saves_later | :is_killed {
      changes = run.take_unsaved()
      for change in changes { on_disk.push(:change(change)) }
      run.mark_saved(changes)
      saved_model = model
    }

    while run.take_report() is some(report) { reports.push(report) }
    expect reports.sorted_by(report => report.project[..])
      == saved_model.projects.filter_map(project => project.report)
    is_up = fate is :runs | :saves_later
  }

  expect reports.size == 3
  for judge in Judge.all {
    var names = List<Text>()
    while run.take_assignment(judge.name) is some(name) { names.push(name) }
    expect names.sorted() == model.projects
      .filter(project => project.has_judge(judge.name))
      .map(project => project.name)
  }
}
