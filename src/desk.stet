// What the worker's tasks share. A call of Desk runs with no other task in between, so replies and
// deadlines take effect one at a time.
import sockets
import tasks
import ./ledger { Ledger }

pub shared port Desk = Ledger {
  take_assignment,
  needs_sending,
  acknowledge,
  record_score,
  advance,
  next_deadline,
  shut_down,
  has_shut_down,
  take_report,
  has_unsaved,
  take_unsaved,
  mark_saved,
  stop_judging,
  report_unfinished,
  hold_receipt,
  take_receipt,
  judges_awaiting_receipts,
}

// This is woken after any call that may have left a change to save or a report to print, or shut
// the round down.
pub const changed = tasks.Notify.new()

const assigned = tasks.Notify.new()
const receipted = tasks.Notify.new()

// This is woken when the judge has a new assignment.
pub fn assigned_to(judge: Str) -> tasks.Notify { assigned.derive_from_text(judge) }

// This is woken when a receipt that's held for the judge may be able to go out.
pub fn receipts_for(judge: Str) -> tasks.Notify { receipted.derive_from_text(judge) }

// Times come from the steady clock, so setting the machine's date moves no deadline.
pub type RoundClock { started: MonotonicTime, time_then: Duration }

// Starts a clock that reads `time` now.
pub fn RoundClock.new(time: Duration) -> RoundClock {
  RoundClock { started: Clock.monotonic(), time_then: time }
}

pub fn RoundClock.now(self) -> Duration { @time_then + (Clock.monotonic() - @started) }

// A pause can only make an estimate too early, so the later of two counts.
pub fn RoundClock.arrival_of(self, received: sockets.Received) -> Duration {
  stamp = received.time else return @now()
  max(@estimate_time_of(stamp), @estimate_time_of(stamp))
}

// The system stamps a datagram with the date, so only its age is used. That would be negative if
// the date had been set back since.
fn RoundClock.estimate_time_of(self, stamp: Moment) -> Duration {
  now = @now()  // This comes first, or a pause between the two clocks would make the reply late.
  now - max(Clock.now() - stamp, 0s)
}
