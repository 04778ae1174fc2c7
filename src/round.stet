// The whole round: every project, and the work that each judge has been given. It uses no ports.
import ./project {
  Change, Project, Report, Reserves, Seat, Verdict, handled_judges, is_eligible, scores_held,
}

spec data Assignment { project: Text, judge: Text }

pub type Round {
  pub readonly projects: Map<Text, Project>,
  pub readonly extra_time: Duration = 0s,
  reserves: Reserves,
  // For each judge, the projects that their tablet's task hasn't taken yet.
  new_assignments: Map<Text, Deque<Text>> = Map(),
  taken_assignments: ProofOnly<List<Assignment>> = proof_only([]),
  // The reports of finished projects that haven't been taken yet.
  reports: Deque<Report> = Deque(),
  taken_reports: ProofOnly<List<Report>> = proof_only([]),
}
  claim every name, project in @projects { project.name == name }

  // No project or reserve joins or leaves the round.
  claim every method {
    every name: Text {
      @projects.has(name) == (old @projects).has(name)
        and @reserves.has(name) == (old @reserves).has(name)
    }
  }

  // Every open project has just the round's extra time, and nothing but `extend` changes that.
  claim every _, project in @projects {
    if project.status is :open { project.cutoff == project.planned_cutoff + @extra_time }
  }
  claim every method except [extend] { @extra_time == old @extra_time }

  // No project's time in the round file is ever changed.
  claim every method {
    every name, project in old @projects {
      @projects.get(name)?.planned_cutoff == project.planned_cutoff
    }
  }

  // A finished project has exactly one report, whether it's waiting or taken. An open one has none.
  claim every name, project in @projects {
    @taken_reports.count(report => report.project == name)
        + @reports.count(report => report.project == name)
      == if project.status is :open { 0 } else { 1 }
  }

  claim every report in @reports {
    @projects.get(report.project) is some(project) and report.is_right_for(project)
  }

  // Every judge on a panel is queued to be told of it, unless their tablet's task has that already.
  claim every name, project in @projects {
    every seat in project.seats {
      is_queued(@new_assignments, seat.judge, name)
        or @taken_assignments.has(Assignment { project: name, judge: seat.judge })
    }
  }

spec fn is_queued(queues: Map<Text, Deque<Text>>, judge: Str, name: Str) -> Bool {
  queues.get(judge) is some(waiting) and any queued in waiting { queued == name }
}

// The worker waits for a report on each project. It would wait forever for one that shared
// another's name, or that had finished before the round began. Extra time comes later.
pub spec fn can_start(projects: [Project]) -> Bool {
  every at, project in projects {
    project.status is :open
      and project.cutoff == project.planned_cutoff
      and every earlier in 0..at { projects[earlier].name != project.name }
  }
}

pub fn Round.new(projects: [Project], reserves: [Text]) -> Round {
  proved require can_start(projects)

  claim result.projects.size == projects.size and result.extra_time == 0s
  claim every project in projects { result.projects.get(project.name) == project }
  claim every judge: Text { result.reserves.has(judge) == reserves.has(judge) }
  claim result.taken_reports == [] and result.taken_assignments == []

  var round = Round { projects: Map(), reserves: Map.of(reserves, judge => (judge, 0)) }
  for added, project in projects {
    invariant every later in added..projects.size { not round.projects.has(projects[later].name) }

    for at, seat in project.seats {
      invariant every earlier in project.seats[..at] {
        is_queued(round.new_assignments, earlier.judge, project.name)
      }

      assign(edit round.new_assignments, edit round.reserves, seat.judge, project.name)
    }

    round.projects[project.name] = project
  }

  round
}

fn assign(edit queues: Map<Text, Deque<Text>>, edit reserves: Reserves, judge: Str, name: Str) {
  queues.get_or_insert(judge, Deque()).push_back(name)
  if edit reserves.get(judge) is some(unscored) { unscored += 1 }
}

pub fn Round.take_assignment(edit self, judge: Str) -> Text? {
  claim identical(@projects, old @projects)
  claim @taken_assignments
    == if result is some(name) {
      old @taken_assignments + [Assignment { project: name, judge }]
    } else {
      old @taken_assignments
    }

  // It returns none only once it has returned every project of this judge's.
  claim if result is none {
    every name, project in @projects {
      if project.has_judge(judge) { @taken_assignments.has(Assignment { project: name, judge }) }
    }
  }

  edit waiting = @new_assignments.get(judge) else return none
  name = try waiting.pop_front()
  @taken_assignments = proof_only(@taken_assignments + [Assignment { project: name, judge }])
  name
}

pub fn Round.needs_sending(self, name: Str, judge: Str, now: Duration) -> Bool {
  claim result
    == any key, project in @projects { key == name and project.needs_sending(judge, now) }

  // Nobody is asked to judge a project that they have a conflict with.
  claim if result { not @projects[name].conflicts.has(judge) }

  @projects.get(name) is some(project) and project.needs_sending(judge, now)
}

pub fn Round.has_score(self, name: Str, judge: Str) -> Bool {
  @projects.get(name) is some(project) and project.has_score(judge)
}

pub fn Round.is_open(self, name: Str) -> Bool { @projects.get(name)?.status == :open }

// The timekeeper sleeps through replies, so none may bring the next deadline forward.
spec fn is_no_sooner(deadline: Duration?, previous: Duration?) -> Bool {
  if deadline is some(time) {
    previous is some(previous_time) and time >= previous_time
  } else {
    true
  }
}

spec fn are_same_except(
  name: Str,
  projects: Map<Text, Project>,
  previous: Map<Text, Project>,
) -> Bool {
  every other: Text { other == name or projects.get(other) == previous.get(other) }
}

spec fn after_acknowledgment(project: Project, judge: Str) -> Project {
  var changed = project
  changed.acknowledge(judge)
  changed
}

spec fn after_score(
  project: Project,
  judge: Str,
  points: Int,
  now: Duration,
) -> (Project, Verdict) {
  var changed = project
  verdict = changed.record_score(judge, points, now)
  (changed, verdict)
}

pub fn Round.acknowledge(edit self, name: Str, judge: Str) {
  claim are_same_except(name, @projects, old @projects)
  claim if (old @projects).get(name) is some(project) {
    @projects.get(name) == after_acknowledgment(project, judge)
  }

  claim is_no_sooner(@next_deadline(), old @next_deadline())

  if edit @projects.get(name) is some(project) { project.acknowledge(judge) }
}

pub fn Round.record_score(edit self, name: Str, judge: Str, points: Int, now: Duration) -> Verdict {
  claim are_same_except(name, @projects, old @projects)
  claim if (old @projects).get(name) is some(project) {
    (@projects[name], result) == after_score(project, judge, points, now)
  } else {
    result is :not_assigned
  }

  // No score is accepted after the round file's cutoff plus the extra time.
  claim if result is :recorded { now <= @projects[name].planned_cutoff + @extra_time }

  claim is_no_sooner(@next_deadline(), old @next_deadline())

  edit project = @projects.get(name) else return :not_assigned
  verdict = project.record_score(judge, points, now)
  if verdict is :recorded {
    if project.status is not :open { @reports.push_back(project.report()) }
    if edit @reserves.get(judge) is some(unscored) { unscored -= 1 }
  }

  verdict
}

// Says that every judge has kept their rank and their reply, and that any new one has yet to reply.
spec fn keeps_replies(project: Project, previous: Project) -> Bool {
  project.cutoff == previous.cutoff
    and project.conflicts == previous.conflicts
    and project.seats.size >= previous.seats.size
    and every at, seat in project.seats {
      if at < previous.seats.size {
        seat.judge == previous.seats[at].judge and seat.reply == previous.seats[at].reply
      } else {
        seat.reply is :unacknowledged
      }
    }
}

// Says that the project has kept its replies, and has been finished just if its cutoff has passed.
spec fn is_advanced(project: Project, previous: Project, now: Duration) -> Bool {
  keeps_replies(project, previous)
    and if previous.status is :open and now > previous.cutoff {
      project.seats == previous.seats
        and project.status == if scores_held(previous.seats) >= 3 { :closed } else { :incomplete }
    } else {
      project.status == previous.status
    }
}

// Says that a reserve was added for each judge who was dealt with, or that none is eligible any
// more.
spec fn has_its_reserves(project: Project, previous: Project, reserves: Reserves) -> Bool {
  project.seats.size - previous.seats.size == handled_judges(project) - handled_judges(previous)
    or every judge, _ in reserves { not is_eligible(judge, project.conflicts, project.seats) }
}

// Says that only overdue judges were dealt with, that nobody's time was changed, and that whoever
// was added is a reserve with the full time to answer.
spec fn is_only_for_overdue(
  project: Project,
  previous: Project,
  reserves: Reserves,
  now: Duration,
) -> Bool {
  project.answer_within == previous.answer_within
    and project.seats.size - previous.seats.size
      <= handled_judges(project) - handled_judges(previous)
    and every at, seat in project.seats {
      if at < previous.seats.size {
        seat.due == previous.seats[at].due
          and (seat.is_handled == previous.seats[at].is_handled
            or (seat.is_handled and now > seat.due and seat.reply is not :scored(_)))
      } else {
        reserves.has(seat.judge)
          and seat.due == now + project.answer_within
          and (not seat.is_handled or now > seat.due)
      }
    }
}

// Says that the change finishes a project that's open, and whose cutoff has passed.
spec fn is_passed_cutoff(change: Change, projects: Map<Text, Project>, now: Duration) -> Bool {
  change.at == now
    and change.event is :cut_off
    and projects.get(change.project) is some(project)
    and project.status is :open
    and now > project.cutoff
}

// Finishes the projects whose cutoff has passed, and adds reserves for judges who are overdue.
// Returns what it did, with the finishes first.
pub fn Round.advance(edit self, now: Duration) -> List<Change> {
  // No passed cutoff or overdue judge is left. At the very moment of a cutoff, though, it's too
  // late for a reserve.
  claim every _, project in @projects { not project.is_due(now) or now == project.cutoff }

  claim every name, project in old @projects {
    if project.is_due(now) {
      is_advanced(@projects[name], project, now)
        and has_its_reserves(@projects[name], project, old @reserves)
        and is_only_for_overdue(@projects[name], project, old @reserves, now)
    } else {
      @projects[name] == project
    }
  }

  claim every change: Change {
    (result.has(change) and change.event is :cut_off)
      == is_passed_cutoff(change, old @projects, now)
  }

  due = @due_projects(now)
  var changes = List<Change>()
  for at, name in due {
    invariant every key, project in old @projects {
      @projects.get(key) is some(current)
        and if due[..at].has(key) {
          (not current.is_due(now) or now == current.cutoff)
            and is_advanced(current, project, now)
            and has_its_reserves(current, project, old @reserves)
            and is_only_for_overdue(current, project, old @reserves, now)
        } else {
          current == project
        }
    }

    invariant every change: Change {
      (changes.has(change) and change.event is :cut_off)
        == (due[..at].has(change.project) and is_passed_cutoff(change, old @projects, now))
    }

    changes.append(@advance_project(name, now))
  }

  changes.sort_by(change => change.event is not :cut_off)
  changes
}

fn Round.due_projects(self, now: Duration) -> List<Text> {
  claim every name: Text {
    result.has(name) == (@projects.get(name) is some(project) and project.is_due(now))
  }

  claim every at, name in result { not result[..at].has(name) }

  @projects.filter_map((name, project) => {
    if project.next_deadline() is some(deadline) and now > deadline { copy name } else { none }
  })
}

fn Round.advance_project(edit self, name: Str, now: Duration) -> List<Change> {
  claim are_same_except(name, @projects, old @projects)
  claim not @projects[name].is_due(now) or now == @projects[name].cutoff
  claim is_advanced(@projects[name], old @projects[name], now)
  claim has_its_reserves(@projects[name], old @projects[name], old @reserves)
  claim is_only_for_overdue(@projects[name], old @projects[name], old @reserves, now)
  claim every change: Change {
    (result.has(change) and change.event is :cut_off)
      == (change.project == name and is_passed_cutoff(change, old @projects, now))
  }

  if @apply_cutoff(name, now) is some(finish) { return [finish] }

  var handovers = List<Change>()
  while @hand_over(name, now) is some(handover) {
    invariant if (old @projects).get(name) is some(previous) {
      @projects.get(name) is some(project)
        and project.status == previous.status
        and keeps_replies(project, previous)
    }

    invariant if (old @projects).get(name) is some(previous) {
      @projects.get(name) is some(project) and has_its_reserves(project, previous, old @reserves)
    }

    invariant if (old @projects).get(name) is some(previous) {
      @projects.get(name) is some(project)
        and is_only_for_overdue(project, previous, old @reserves, now)
    }

    handovers.push(handover)
  }

  handovers
}

fn Round.hand_over(edit self, name: Str, now: Duration) -> Change? {
  handover = try @projects[name].hand_over(@reserves, now)
  if handover.event is :overdue(_, some(reserve)) {
    assign(edit @new_assignments, edit @reserves, reserve, name)
  }

  handover
}

fn Round.apply_cutoff(edit self, name: Str, now: Duration) -> Change? {
  claim is_advanced(@projects[name], old @projects[name], now)
  claim @projects[name].seats == old @projects[name].seats
  claim every change: Change {
    (result == change) == (change.project == name and is_passed_cutoff(change, old @projects, now))
  }

  edit project = @projects[name]
  finish = try project.apply_cutoff(now)
  @reports.push_back(project.report())
  finish
}

// Finishes the projects whose cutoff has passed, and returns those finishes. It adds no reserve.
pub fn Round.apply_cutoffs(edit self, now: Duration) -> List<Change> {
  claim every name, project in old @projects {
    is_advanced(@projects[name], project, now) and @projects[name].seats == project.seats
  }

  claim every change: Change {
    result.has(change) == is_passed_cutoff(change, old @projects, now)
  }

  names = @projects.keys()
  var finishes = List<Change>()
  for at, name in names {
    invariant every key, project in old @projects {
      @projects.get(key) is some(current)
        and if names[..at].has(key) {
          is_advanced(current, project, now) and current.seats == project.seats
        } else {
          current == project
        }
    }

    invariant every change: Change {
      finishes.has(change)
        == (names[..at].has(change.project) and is_passed_cutoff(change, old @projects, now))
    }

    if @apply_cutoff(name, now) is some(finish) { finishes.push(finish) }
  }

  finishes
}

// Says that no judge has lost their rank or their score, that the cutoff hasn't moved, and that a
// finished project hasn't changed at all.
pub spec fn loses_nothing(project: Project, previous: Project) -> Bool {
  project.cutoff == previous.cutoff
    and (previous.status is :open or project == previous)
    and project.seats.size >= previous.seats.size
    and every at, seat in previous.seats {
      project.seats[at].judge == seat.judge
        and if seat.reply is :scored(_) { project.seats[at].reply == seat.reply }
    }
}

// Makes a change again, by the rules that first made it. Returns false if they don't lead to it.
pub fn Round.replay(edit self, change: Change) -> Bool {
  claim are_same_except(change.project, @projects, old @projects)
  claim every name, project in old @projects { loses_nothing(@projects[name], project) }

  // If it's accepted, the round has just that score, that reserve at the next rank, or that finish.
  claim if result {
    (old @projects).get(change.project) is some(previous)
      and @projects.get(change.project) is some(project)
      and match change.event {
        :scored(judge, points) => any seat in project.seats {
          seat.judge == judge and seat.reply == :scored(points)
        }
        :overdue(overdue, reserve) => (any seat in project.seats {
          seat.judge == overdue and seat.is_handled
        }) and project.seats.get(previous.seats.size)?.judge == reserve
        :cut_off => project.status is not :open and project.seats == previous.seats
      }
  }

  name = change.project
  if not @is_open(name) { return false }

  match change.event {
    :scored(judge, points) => @record_score(name, judge, points, change.at) is :recorded
    :overdue(_, _) => @hand_over(name, change.at) == change
    :cut_off => @apply_cutoff(name, change.at) == change
  }
}

// Says that all that has changed is that an open project's judges have at least until `heard_by`.
spec fn is_resumed(project: Project, previous: Project, heard_by: Duration) -> Bool {
  loses_nothing(project, previous)
    and project.status == previous.status
    and project.seats.size == previous.seats.size
    and if previous.status is :open {
      every at, seat in previous.seats {
        project.seats[at] == Seat { ..seat, due: max(seat.due, heard_by) }
      }
    }
}

// Readies a replayed round for a new run. The reports so far go in the order of the projects, and
// nobody is overdue before `heard_by` has passed.
pub fn Round.resume(edit self, heard_by: Duration) {
  claim every name, project in old @projects { is_resumed(@projects[name], project, heard_by) }
  claim identical(@reserves, old @reserves)

  var positions = Map<Text, Size>()
  for name, _ in @projects { positions[name] = positions.size }
  @reports = Deque.of(@reports.into_list().sorted_by(report => positions[report.project]))

  names = @projects.keys()
  for at, name in names {
    invariant every key, project in old @projects {
      @projects.get(key) is some(current)
        and if names[..at].has(key) {
          is_resumed(current, project, heard_by)
        } else {
          current == project
        }
    }

    @projects[name].allow_until(heard_by)
  }
}

// Says that all that has changed is an open project's cutoff, and that it's no earlier.
spec fn is_extended(project: Project, previous: Project) -> Bool {
  project.cutoff >= previous.cutoff
    and (previous.status is :open or project == previous)
    and project.status == previous.status
    and project.seats == previous.seats
    and project.conflicts == previous.conflicts
    and project.answer_within == previous.answer_within
}

// Makes `total` the extra time, or returns false if the round already has more.
pub fn Round.extend(edit self, total: Duration) -> Bool {
  claim result == (total >= old @extra_time)
  claim if result { @extra_time == total } else { identical(self, old self) }
  claim every name, project in old @projects { is_extended(@projects[name], project) }
  claim identical(@reserves, old @reserves)

  if total < @extra_time { return false }
  @extra_time = total
  for _, edit project in @projects { project.set_extra_time(total) }
  true
}

// Returns the time after which `advance` has work to do, or none if every project is finished.
pub fn Round.next_deadline(self) -> Duration? {
  claim (result is none) == every _, project in @projects { project.status is not :open }
  claim every now: Duration {
    (any _, project in @projects { project.is_due(now) })
      == (result is some(soonest) and now > soonest)
  }

  @projects.filter_map((_, project) => project.next_deadline()).min()
}

// Says that the project is finished with its scores kept, and that only its cutoff can have closed
// it.
spec fn is_shut_down(project: Project, previous: Project, now: Duration) -> Bool {
  project.seats == previous.seats
    and project.status
      == if previous.status is not :open {
        previous.status
      } else if now > previous.cutoff and scores_held(previous.seats) >= 3 {
        :closed
      } else {
        :incomplete
      }
}

// Finishes every project, and returns the finishes of those whose cutoff had passed.
pub fn Round.shut_down(edit self, now: Duration) -> List<Change> {
  claim every name, project in old @projects { is_shut_down(@projects[name], project, now) }
  claim every change: Change {
    result.has(change) == is_passed_cutoff(change, old @projects, now)
  }

  names = @projects.keys()
  var finishes = List<Change>()
  for at, name in names {
    invariant every key, project in old @projects {
      @projects.get(key) is some(current)
        and if names[..at].has(key) {
          is_shut_down(current, project, now)
        } else {
          current == project
        }
    }

    invariant every change: Change {
      finishes.has(change)
        == (names[..at].has(change.project) and is_passed_cutoff(change, old @projects, now))
    }

    edit project = @projects[name]
    if project.status is not :open { continue }
    if project.shut_down(now) is some(finish) { finishes.push(finish) }
    @reports.push_back(project.report())
  }

  finishes
}

spec fn is_abandoned(project: Project, previous: Project) -> Bool {
  project.seats == previous.seats
    and project.status == if previous.status is :open { :incomplete } else { previous.status }
}

// Reports each open project as incomplete, even if its cutoff has passed, and returns their names.
pub fn Round.abandon(edit self) -> List<Text> {
  claim every name, project in old @projects {
    is_abandoned(@projects[name], project) and result.has(name) == (project.status is :open)
  }

  names = @projects.keys().filter(name => @is_open(name))
  for at, name in names {
    invariant every key, project in old @projects {
      @projects.get(key) is some(current)
        and if names[..at].has(key) { is_abandoned(current, project) } else { current == project }
    }

    edit project = @projects[name]
    project.abandon()
    @reports.push_back(project.report())
  }

  names
}

pub fn Round.take_report(edit self) -> Report? {
  claim identical(@projects, old @projects)
  claim if result is some(report) {
    @taken_reports == old @taken_reports + [report]
      and @projects.get(report.project) is some(project)
      and project.status is not :open
      and report.is_right_for(project)
  } else {
    @taken_reports == old @taken_reports
  }

  // No project is reported twice, and none that has finished is left out.
  claim if result is some(report) {
    every earlier in old @taken_reports { earlier.project != report.project }
  } else {
    every name, project in @projects {
      project.status is :open or any earlier in @taken_reports { earlier.project == name }
    }
  }

  report = try @reports.pop_front()
  @taken_reports = proof_only(@taken_reports + [report])
  report
}
