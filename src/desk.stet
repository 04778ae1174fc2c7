// What the worker's tasks share. A call of Desk runs with no other task in between, so replies and
// deadlines take effect one at a time.
import tasks
import ./round { Round }

pub shared port Desk = Round {
  take_assignment,
  needs_sending,
  acknowledge,
  record_score,
  advance,
  next_deadline,
  shut_down,
  take_report,
}

// This is woken after any call that may have finished a project.
pub const reported = tasks.Notify.new()

const assigned = tasks.Notify.new()

// This is woken when the judge has a new assignment.
pub fn assigned_to(judge: Str) -> tasks.Notify { assigned.derive_from_text(judge) }

// Times come from the steady clock, so setting the machine's date moves no deadline.
pub data RoundClock { start: MonotonicTime }

pub fn RoundClock.now(self) -> Duration { Clock.monotonic() - @start }
