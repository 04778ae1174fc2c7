// The whole round: every project, and the work that each judge has been given. It uses no ports.
import ./project { Handover, Project, Report, Reserves, Verdict }

pub type Round {
  projects: Map<Text, Project>,
  reserves: Reserves,
  // For each judge, the projects that their tablet's task hasn't taken yet.
  new_assignments: Map<Text, Deque<Text>> = Map(),
  // The reports of finished projects that haven't been taken yet.
  reports: Deque<Report> = Deque(),
  taken_reports: ProofOnly<List<Report>> = proof_only([]),
}
  claim every name, entry in @projects { entry.name == name }

  // A finished project has exactly one report, whether it's waiting or taken. An open one has none.
  claim every name, entry in @projects {
    @taken_reports.count(report => report.project == name)
        + @reports.count(report => report.project == name)
      == if entry.status is :open { 0 } else { 1 }
  }

  claim every report in @reports {
    @projects.get(report.project) is some(entry) and report.is_right_for(entry)
  }

pub fn Round.new(projects: [Project], reserves: [Text]) -> Round {
  require projects.all(entry => entry.status is :open)

  var round = Round {
    projects: Map.of(projects, entry => (entry.name, entry)),
    reserves: Map.of(reserves, judge => (judge, 0)),
  }

  for entry in projects {
    for seat in entry.seats { round.assign(seat.judge, entry.name) }
  }

  round
}

fn Round.assign(edit self, judge: Str, name: Str) {
  @new_assignments.get_or_insert(judge, Deque()).push_back(name)
  if edit @reserves.get(judge) is some(unscored) { unscored += 1 }
}

pub fn Round.take_assignment(edit self, judge: Str) -> Text? {
  edit waiting = @new_assignments.get(judge) else return none
  waiting.pop_front()
}

pub fn Round.needs_sending(self, name: Str, judge: Str, now: Duration) -> Bool {
  @projects.get(name) is some(entry) and entry.needs_sending(judge, now)
}

// The timekeeper sleeps through replies, so none may bring the next deadline forward.
spec fn is_no_sooner(deadline: Duration?, previous: Duration?) -> Bool {
  if deadline is some(time) {
    previous is some(previous_time) and time >= previous_time
  } else {
    true
  }
}

pub fn Round.acknowledge(edit self, name: Str, judge: Str) {
  claim is_no_sooner(@next_deadline(), old @next_deadline())

  if edit @projects.get(name) is some(entry) { entry.acknowledge(judge) }
}

pub fn Round.record_score(edit self, name: Str, judge: Str, points: Int, now: Duration) -> Verdict {
  claim is_no_sooner(@next_deadline(), old @next_deadline())

  edit entry = @projects.get(name) else return :not_assigned
  verdict = entry.record_score(judge, points, now)
  if verdict is :recorded {
    if entry.status is not :open { @reports.push_back(entry.report()) }
    if edit @reserves.get(judge) is some(unscored) { unscored -= 1 }
  }

  verdict
}

// Finishes the projects whose cutoff has passed, and adds reserves for judges who are overdue.
pub fn Round.advance(edit self, now: Duration) -> List<Handover> {
  due = @projects.filter_map((name, entry) => {
    if entry.next_deadline() is some(deadline) and now > deadline { copy name } else { none }
  })

  var handovers = List<Handover>()
  for name in due {
    while @hand_over(name, now) is some(handover) { handovers.push(handover) }
    @apply_cutoff(name, now)
  }

  handovers
}

fn Round.hand_over(edit self, name: Str, now: Duration) -> Handover? {
  handover = try @projects[name].hand_over(@reserves, now)
  if handover.reserve is some(judge) { @assign(judge, name) }
  handover
}

fn Round.apply_cutoff(edit self, name: Str, now: Duration) {
  edit entry = @projects[name]
  if entry.status is not :open { return }
  entry.apply_cutoff(now)
  if entry.status is not :open { @reports.push_back(entry.report()) }
}

// Returns the time after which `advance` has work to do, or none if every project is finished.
pub fn Round.next_deadline(self) -> Duration? {
  claim (result is none) == every _, entry in @projects { entry.status is not :open }
  claim every now: Duration {
    (any _, entry in @projects { entry.is_due(now) }) == (result is some(soonest) and now > soonest)
  }

  @projects.filter_map((_, entry) => entry.next_deadline()).min()
}

pub fn Round.shut_down(edit self, now: Duration) {
  claim every _, entry in @projects { entry.status is not :open }

  for _, edit entry in @projects {
    if entry.status is not :open { continue }
    entry.shut_down(now)
    @reports.push_back(entry.report())
  }
}

pub fn Round.take_report(edit self) -> Report? {
  claim if result is some(report) {
    @taken_reports == old @taken_reports + [report]
      and @projects.get(report.project) is some(entry)
      and entry.status is not :open
      and report.is_right_for(entry)
  } else {
    @taken_reports == old @taken_reports
  }

  // No project is reported twice, and none that has finished is left out.
  claim if result is some(report) {
    every earlier in old @taken_reports { earlier.project != report.project }
  } else {
    every name, entry in @projects {
      entry.status is :open or any earlier in @taken_reports { earlier.project == name }
    }
  }

  report = try @reports.pop_front()
  @taken_reports = proof_only(@taken_reports + [report])
  report
}
