// One project's panel of judges, and the rules that choose its three scores. It uses no ports. A
// time here is how long after the start of the round something happens.
import json { Json }
import time

pub const scores_needed = 3

// What a judge has sent about a project so far.
pub type Reply = unacknowledged | acknowledged | scored(points: Int)

// One judge's place on a panel. The judge is overdue after `due`, and `is_handled` says that a
// reserve has been looked for since then.
pub data Seat {
  judge: Text,
  due: Duration,
  reply: Reply = :unacknowledged,
  is_handled: Bool = false,
}

// The reserves in the organizer's order, each with how many assignments they have yet to score.
pub type Reserves = Map<Text, Int>

// Something that happened to a project, and that a later run has to know. A project that closes
// early does so by its last score, so that needs no change of its own.
pub data Change { at: time.Seconds, project: Text, event: Event }

// An overdue judge has no reserve if none was eligible.
pub type Event = scored(judge: Text, points: Int) | overdue(judge: Text, reserve: Text?) | cut_off

pub type Status = open | closed | incomplete

// What became of a score that a judge sent.
pub type Verdict = recorded | already_scored | too_late | not_assigned

pub data Score { rank: Int, judge: Text, points: Int }
pub data Report { project: Text, status: Status, scores: List<Score> }
pub Report is Json

// `seats` is in the order assigned, so a judge's rank is their position plus one. `cutoff` is
// the round file's `planned_cutoff`, plus any extra time that came while the project was open.
pub type Project {
  pub readonly name: Text,
  pub readonly planned_cutoff: Duration,
  pub readonly cutoff: Duration,
  pub readonly answer_within: Duration,
  pub readonly conflicts: List<Text>,
  pub readonly seats: List<Seat>,
  pub readonly status: Status = :open,
}
  claim @seats.size >= scores_needed

  // Nobody judges a project that they have a conflict with, or judges it twice.
  claim every seat in @seats { not @conflicts.has(seat.judge) }
  claim every later in 0..@seats.size {
    every earlier in 0..later { @seats[earlier].judge != @seats[later].judge }
  }

  claim if @status is :closed { scores_held(@seats) >= 3 }

  // A finished project never changes.
  claim every method {
    if old @status is not :open { self == old self }
  }

  // No judge loses their rank or their score, and the project's terms stay as they were.
  claim every method {
    @seats.size >= old @seats.size and every at, seat in old @seats {
      @seats[at].judge == seat.judge
        and if seat.reply is :scored(_) { @seats[at].reply == seat.reply }
    }
  }
  claim every method {
    @name == old @name
      and @conflicts == old @conflicts
      and @planned_cutoff == old @planned_cutoff
      and @answer_within == old @answer_within
  }

  // Only extra time moves the cutoff.
  claim every method except [set_extra_time] { @cutoff == old @cutoff }

pub spec fn scores_held(seats: [Seat]) -> Int { seats.count(seat => seat.reply is :scored(_)) }

pub type PanelError = repeated(judge: Text) | conflicted(judge: Text)

pub fn Project.new(
  name: Str,
  judges: [Text; 3],
  conflicts: [Text],
  cutoff: Duration,
  answer_within: Duration,
) -> Project {
  claim succeeds
    == every at, judge in judges { not conflicts.has(judge) and not judges[..at].has(judge) }
  claim if succeeds {
    result.name == name
      and result.planned_cutoff == cutoff
      and result.cutoff == cutoff
      and result.conflicts == conflicts
      and result.status is :open
      and result.seats.size == 3
      and result.answer_within == answer_within
      and every at in 0..3 {
        result.seats[at] == Seat { judge: judges[at], due: answer_within }
      }
  }

  [first, second, third] = judges
  if first == second or first == third { fail PanelError.repeated(first) }
  if second == third { fail PanelError.repeated(second) }
  if judges.first_where(judge => conflicts.has(judge)) is some(judge) {
    fail PanelError.conflicted(judge)
  }

  seats = judges.map(judge => Seat { judge, due: answer_within })
  Project { name, planned_cutoff: cutoff, cutoff, answer_within, conflicts, seats }
}

fn Seat.is_scored(self) -> Bool { @reply is :scored(_) }

pub spec fn Project.has_judge(self, judge: Str) -> Bool {
  any seat in @seats { seat.judge == judge }
}

fn Project.find_seat(self, judge: Str) -> Size? { @seats.find_where(seat => seat.judge == judge) }

pub fn Project.has_score(self, judge: Str) -> Bool {
  claim result == any seat in @seats { seat.judge == judge and seat.reply is :scored(_) }

  @find_seat(judge) is some(at) and @seats[at].is_scored()
}

// A reply at the very moment of the cutoff is still in time.
fn Project.is_accepting(self, now: Duration) -> Bool { @status is :open and now <= @cutoff }

fn Project.has_enough_scores(self) -> Bool {
  @seats.count(seat => seat.is_scored()) >= scores_needed
}

// Any of the first three judges would displace a reserve, and nobody can displace them. So the
// choice is certain exactly when all three have answered.
fn Project.is_decided(self) -> Bool { @seats[..scores_needed].all(seat => seat.is_scored()) }

pub fn Project.needs_sending(self, judge: Str, now: Duration) -> Bool {
  claim result
    == (@status is :open
      and now <= @cutoff
      and any seat in @seats { seat.judge == judge and seat.reply is :unacknowledged })

  @is_accepting(now) and @find_seat(judge) is some(at) and @seats[at].reply is :unacknowledged
}

pub fn Project.acknowledge(edit self, judge: Str) {
  claim @status == old @status and @seats.size == old @seats.size
  claim every time: Duration { @is_due(time) == (old self).is_due(time) }
  claim every at, seat in old @seats {
    @seats[at]
      == if @status is :open and seat.judge == judge and seat.reply is :unacknowledged {
        Seat { ..seat, reply: :acknowledged }
      } else {
        seat
      }
  }

  at = @find_seat(judge) else return
  if @status is :open and @seats[at].reply is :unacknowledged { @seats[at].reply = :acknowledged }
}

pub fn Project.record_score(edit self, judge: Str, points: Int, now: Duration) -> Verdict {
  // A judge's first score is accepted until the cutoff, however overdue it is, and never after.
  claim (result is :recorded)
    == old (@status is :open
      and now <= @cutoff
      and any seat in @seats { seat.judge == judge and seat.reply is not :scored(_) })
  claim if result is not :recorded { self == old self }

  // A judge whose score is held is told so, even after the end, since a receipt may have been lost.
  claim (result is :already_scored)
    == any seat in old @seats { seat.judge == judge and seat.reply is :scored(_) }
  claim (result is :too_late)
    == old ((@status is not :open or now > @cutoff)
      and any seat in @seats { seat.judge == judge and seat.reply is not :scored(_) })
  claim (result is :not_assigned) == every seat in old @seats { seat.judge != judge }

  // It goes to that judge's seat, and no other seat changes.
  claim @seats.size == old @seats.size
  claim if result is :recorded {
    every at, seat in old @seats {
      @seats[at] == if seat.judge == judge { Seat { ..seat, reply: :scored(points) } } else { seat }
    }
  }

  // The project closes early only when none of its first three judges is outstanding.
  claim if result is :recorded {
    @status == if every at in 0..3 { @seats[at].reply is :scored(_) } { :closed } else { :open }
  }

  // A score makes nothing due any sooner.
  claim every time: Duration {
    if @is_due(time) { (old self).is_due(time) }
  }

  at = @find_seat(judge) else return :not_assigned
  if @seats[at].is_scored() { return :already_scored }
  if not @is_accepting(now) { return :too_late }

  @seats[at].reply = :scored(points)
  if @is_decided() { @status = :closed }
  :recorded
}

// Once there are three scores, a new judge would rank below them all and could never count.
fn Project.can_use_reserve(self, now: Duration) -> Bool {
  @status is :open and now < @cutoff and not @has_enough_scores()
}

fn Seat.is_watched(self) -> Bool { not @is_scored() and not @is_handled }

pub spec fn is_eligible(judge: Text, conflicts: [Text], seats: [Seat]) -> Bool {
  not conflicts.has(judge) and every seat in seats { seat.judge != judge }
}

// Returns the least busy of the eligible reserves, and the first listed if there's a tie.
fn Project.choose_reserve(self, reserves: Reserves) -> Text? {
  claim if result is some(chosen) {
    reserves.has(chosen) and is_eligible(chosen, @conflicts, @seats)
  } else {
    every judge, _ in reserves { not is_eligible(judge, @conflicts, @seats) }
  }

  var chosen: Text? = none, least_unscored = 0
  for judge, unscored in reserves {
    if chosen is not none and unscored >= least_unscored { continue }
    if @conflicts.has(judge) or @find_seat(judge) is not none { continue }
    chosen = judge
    least_unscored = unscored
  }

  chosen
}

pub spec fn handled_judges(project: Project) -> Int { project.seats.count(seat => seat.is_handled) }

// Deals with one overdue judge, or returns none if there are no more.
pub fn Project.hand_over(edit self, reserves: Reserves, now: Duration) -> Change? {
  claim (result is not none)
    == old (@status is :open and now < @cutoff and scores_held(@seats) < 3 and any seat in @seats {
      now > seat.due and seat.reply is not :scored(_) and not seat.is_handled
    })

  claim if result is none { self == old self }
  claim @status == old @status

  // That judge is marked, so that they never get a second reserve. Nothing else about them changes.
  claim if result is some(handover) {
    handover.at == now
      and handover.project == @name
      and handover.event is :overdue(overdue, _)
      and any seat in old @seats { seat.judge == overdue }
  }

  claim if result is some(handover) and handover.event is :overdue(overdue, _) {
    every at, seat in old @seats {
      if seat.judge == overdue {
        now > seat.due
          and seat.reply is not :scored(_)
          and not seat.is_handled
          and @seats[at] == Seat { ..seat, is_handled: true }
      } else {
        @seats[at] == seat
      }
    }
  }

  claim if result is not none { handled_judges(self) == handled_judges(old self) + 1 }

  // A reserve is added at the next rank, unless nobody is eligible.
  claim if result is some(handover) {
    if handover.event is :overdue(_, some(reserve)) {
      reserves.has(reserve)
        and @seats.size == old @seats.size + 1
        and @seats[old @seats.size] == Seat { judge: reserve, due: now + @answer_within }
    } else {
      @seats.size == old @seats.size
        and every judge, _ in reserves { not is_eligible(judge, @conflicts, old @seats) }
    }
  }

  if not @can_use_reserve(now) { return none }
  at = try @seats.find_where(seat => seat.is_watched() and now > seat.due)
  reserve = @choose_reserve(reserves)
  @seats[at].is_handled = true
  if reserve is some(judge) { @seats.push(Seat { judge, due: now + @answer_within }) }
  Change { at: now, project: @name, event: :overdue(@seats[at].judge, reserve) }
}

// Makes sure that nobody is overdue before `time` has passed.
pub fn Project.allow_until(edit self, time: Duration) {
  claim @status == old @status and @seats.size == old @seats.size
  claim if @status is :open {
    every at, seat in old @seats { @seats[at] == Seat { ..seat, due: max(seat.due, time) } }
  }

  if @status is not :open { return }
  for edit seat in @seats { seat.due = max(seat.due, time) }
}

// A finished project may have been reported, so it gets no more time.
pub fn Project.set_extra_time(edit self, total: Duration) {
  claim @seats == old @seats and @status == old @status
  claim if @status is :open { @cutoff == @planned_cutoff + total }

  if @status is :open { @cutoff = @planned_cutoff + total }
}

// Finishes the project if it's open and its cutoff has passed, and otherwise returns none.
pub fn Project.apply_cutoff(edit self, now: Duration) -> Change? {
  claim @seats == old @seats
  claim @status
    == if old @status is not :open or now <= @cutoff {
      old @status
    } else if scores_held(@seats) >= 3 {
      :closed
    } else {
      :incomplete
    }

  if @status is not :open or now <= @cutoff { return none }
  @status = if @has_enough_scores() { :closed } else { :incomplete }
  Change { at: now, project: @name, event: :cut_off }
}

// Even three scores aren't final before the cutoff, since an earlier judge might have replied.
// Returns the finish, if it's the cutoff that finished the project.
pub fn Project.shut_down(edit self, now: Duration) -> Change? {
  claim @seats == old @seats
  claim @status is not :open
  claim if old @status is :open {
    (@status is :closed) == (now > @cutoff and scores_held(@seats) >= 3)
  }

  finish = @apply_cutoff(now)
  @abandon()
  finish
}

// Makes the project incomplete if it's open, whatever its scores and its cutoff.
pub fn Project.abandon(edit self) {
  claim @seats == old @seats
  claim if old @status is :open { @status is :incomplete }

  if @status is :open { @status = :incomplete }
}

// Says that the project is open, and that its cutoff has passed or an overdue judge needs a
// reserve.
pub spec fn Project.is_due(self, now: Duration) -> Bool {
  @status is :open
    and (now > @cutoff
      or (scores_held(@seats) < 3 and any seat in @seats {
        now > seat.due and seat.reply is not :scored(_) and not seat.is_handled
      }))
}

// Returns the last moment at which nothing is overdue or cut off, or none if the project is
// finished.
pub fn Project.next_deadline(self) -> Duration? {
  claim (result is none) == (@status is not :open)

  // Sleeping until then misses neither the cutoff nor a judge who needs a reserve.
  claim if result is some(soonest) {
    soonest <= @cutoff and every seat in @seats {
      if scores_held(@seats) < 3 and seat.reply is not :scored(_) and not seat.is_handled {
        soonest <= seat.due
      }
    }
  }

  // Nor is it early, since something is due at every later moment.
  claim every now: Duration { @is_due(now) == (result is some(soonest) and now > soonest) }

  if @status is not :open { return none }

  var deadline = @cutoff
  for seat in @seats {
    if seat.is_watched() and @can_use_reserve(seat.due) { deadline = min(deadline, seat.due) }
  }

  deadline
}

// Says that these are real scores from these seats, in order of rank.
spec fn are_ranked_scores(scores: [Score], seats: [Seat]) -> Bool {
  (every score in scores {
    1 <= score.rank <= seats.size
      and seats[score.rank - 1].judge == score.judge
      and seats[score.rank - 1].reply == :scored(score.points)
  })
    and every later in 0..scores.size {
      every earlier in 0..later { scores[earlier].rank < scores[later].rank }
    }
}

// Says that no judge up to this rank has a score that's left out.
spec fn has_all_up_to(rank: Int, scores: [Score], seats: [Seat]) -> Bool {
  every at, seat in seats {
    if at < rank and seat.reply is :scored(_) {
      any score in scores { score.rank == at + 1 }
    }
  }
}

// A closed project has three scores, and nobody who answered is passed over for a later judge. Any
// other project keeps every score.
pub spec fn Report.is_right_for(self, project: Project) -> Bool {
  @project == project.name
    and @status == project.status
    and are_ranked_scores(@scores, project.seats)
    and if project.status is :closed {
      @scores.size == 3 and has_all_up_to(@scores[2].rank, @scores, project.seats)
    } else {
      has_all_up_to(project.seats.size, @scores, project.seats)
    }
}

pub fn Project.report(self) -> Report {
  claim result.is_right_for(self)

  var scores = List<Score>()
  for at, seat in @seats {
    invariant scores.size == scores_held(@seats[..at])
    invariant every score in scores { score.rank <= at }
    invariant are_ranked_scores(scores, @seats) and has_all_up_to(at, scores, @seats)

    if seat.reply is :scored(points) {
      scores.push(Score { rank: at + 1, judge: seat.judge, points })
    }
  }

  if @status is :closed { scores.truncate(scores_needed) }
  Report { project: @name, status: @status, scores }
}
