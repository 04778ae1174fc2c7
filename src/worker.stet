// Runs a round: a link to each tablet, a timekeeper, a keeper of the record and a printer of
// reports, all at once.
//
// The tasks end in one chain, wherever that starts:
//
//   1. The printer ends at the last report, which cancels the links and the timekeeper.
//   2. The timekeeper shuts the round down once it's canceled or has no deadline left.
//   3. The keeper saves all that came before the shutdown, and has the unfinished projects reported.
//      With no record there's no keeper, and the shutdown reports them itself.
//
// - If every project finishes, the chain runs 1, 2, 3, unless the timekeeper sees that first.
//   Either way, none is left for 3 to report.
// - A signal cancels only the timekeeper, so the chain runs 2, 3, 1.
// - At a failure to save, the keeper stops the judging, and the chain runs 3, 1, 2.
import io
import json
import tasks
import ./desk { Desk, RoundClock }
import ./inbox { Inbox }
import ./ledger { Ledger }
import ./link
import ./logbook
import ./plan { Plan }
import ./project { Change }
import ./record { Record, Run }

pub data Outcome {
  closed: Int = 0,
  incomplete: Int = 0,
  has_output_failed: Bool = false,
  has_saving_failed: Bool = false,
}

// How long an unread log may keep the worker from stopping at a signal or a failure to save.
const log_grace = 5s

// Returns once every project has been reported and the log has been written.
pub fn run(round_plan: Plan, edit this_run: Run) -> Outcome {
  // These would stop the whole round for as long as nobody read their stream.
  claim never uses Log
  claim never uses Stdout except [io.write_stdout]

  outcome = judge_projects(round_plan, edit this_run)
  for tablet in round_plan.tablets { logbook.sum_up_complaints(tablet.judge) }
  logbook.line("{outcome.closed} closed, {outcome.incomplete} incomplete")
  flush_log(outcome)
  outcome
}

fn flush_log(outcome: Outcome) {
  if outcome.has_output_failed {
    logbook.flush_within(forever)  // The log holds reports.
  } else if outcome.has_saving_failed {
    logbook.flush_within(log_grace)
  } else {
    has_had_signal = not logbook.flush()
    if has_had_signal { logbook.flush_within(log_grace) }
  }
}

fn judge_projects(round_plan: Plan, edit this_run: Run) -> Outcome {
  // The round acts on a time from the clock, and only once every link has read up to then.
  claim before Desk.advance(now) {
    RoundClock.now returned now and inbox.catch_up(now) returned true
  }

  claim before Desk.shut_down(now) {
    RoundClock.now returned now and inbox.catch_up(now) returned true
  }

  // A change counts as saved only once the record has synced it.
  claim before Desk.mark_saved(changes) { last Record.save(_, changes, _) returned _ }

  clock = this_run.clock
  with Desk = Ledger.new(this_run.round, this_run.record is not none),
      Inbox = inbox.ReadMarks.new() {
    (has_saved, outcome) = tasks.all(
      () => if edit this_run.record is some(file) { keep_record(edit file, clock) } else { true },
      () => judge_until_reported(round_plan, clock),
    )

    Outcome { ..outcome, has_saving_failed: not has_saved }
  }
}

// The last report cancels the timekeeper.
fn judge_until_reported(round_plan: Plan, clock: RoundClock) -> Outcome {
  tasks.cancel_when(() => serve_until_reported(round_plan, clock), () => keep_time(clock))
}

// The last report cancels the links. Neither a signal nor the timekeeper's end reaches them or the
// printer, since there are still replies to read and reports to print.
fn serve_until_reported(round_plan: Plan, clock: RoundClock) -> Outcome {
  tasks.uncanceled(
    forever,
    () => tasks.cancel_when(
      () => print_reports(round_plan.projects.size),
      () => tasks.map(
        round_plan.tablets,
        tablet => link.serve(tablet, clock, round_plan.resend_every),
      ),
    ),
  )
}

// This is the timekeeper. However it ends, it shuts the round down.
fn keep_time(clock: RoundClock) {
  pass_deadlines(clock)
  tasks.uncanceled(forever, () => shut_down(clock.now()))
}

// Runs until every project has finished or the task is canceled.
fn pass_deadlines(clock: RoundClock) {
  while Desk.next_deadline() is some(deadline) {
    if tasks.sleep(sleep_time(deadline - clock.now())) is not :woke { return }
    now = clock.now()
    if not inbox.catch_up(now) { return }
    for change in Desk.advance(now) { announce_if_overdue(change) }
    desk.changed.wake_all()
  }
}

fn shut_down(now: Duration) {
  if not inbox.catch_up(now) { panic("shutting down is never canceled") }
  Desk.shut_down(now)
  desk.changed.wake_all()
}

// A reply at the deadline itself is in time, so the timekeeper wakes just after it.
fn sleep_time(until_deadline: Duration) -> Duration {
  // It never spins. The deadline may be past, if a judge was found overdue right at the cutoff.
  claim result >= 1ms

  max(until_deadline, 0s) + 1ms
}

fn announce_if_overdue(change: Change) {
  :overdue(judge, added) = change.event else return
  if added is some(reserve) {
    desk.assigned_to(reserve).wake_all()
    logbook.line("{change.project}: {judge} is overdue, so {reserve} is added")
  } else {
    logbook.line("{change.project}: {judge} is overdue, and no reserve is eligible")
  }
}

// This is the keeper, which returns false if saving failed. A signal doesn't reach it, since there
// may still be changes to save.
fn keep_record(edit file: Record, clock: RoundClock) -> Bool {
  has_saved = tasks.uncanceled(forever, () => save_until_shut_down(edit file, clock))
  if not has_saved { Desk.stop_judging() }
  Desk.report_unfinished()
  desk.changed.wake_all()
  has_saved
}

// Returns false as soon as a save fails. The changes that come during one write all go in the next.
fn save_until_shut_down(edit file: Record, clock: RoundClock) -> Bool {
  loop {
    _ = desk.changed.wait_until(forever, () => Desk.has_unsaved() or Desk.has_shut_down())
    if not Desk.has_unsaved() { return true }

    changes = Desk.take_unsaved()
    file.save(changes, clock) catch e {
      logbook.line("can't save the round, so it stops here: {e}")
      return false
    }

    Desk.mark_saved(changes)
    release(changes)
  }
}

// Wakes the tasks whose assignments, receipts and reports were waiting for these to be saved.
fn release(changes: [Change]) {
  for change in changes {
    if change.event is :overdue(_, some(reserve)) { desk.assigned_to(reserve).wake_all() }
  }

  for judge in Desk.judges_awaiting_receipts() { desk.receipts_for(judge).wake_all() }
  desk.changed.wake_all()
}

// This is the printer.
fn print_reports(project_count: Size) -> Outcome {
  var outcome = Outcome {}
  while outcome.closed + outcome.incomplete < project_count {
    :ok(report) =
      desk.changed.wait_for_item(() => Desk.take_report()) else panic("printing is never canceled")
    if report.status is :closed { outcome.closed += 1 } else { outcome.incomplete += 1 }

    // The judges can't be asked again, so the round goes on even if its output fails.
    line = json.encode(report)
    if not outcome.has_output_failed {
      io.write_stdout("{line}\n") catch e {
        logbook.line("can't write the reports, so the rest go to standard error: {e}")
        outcome.has_output_failed = true
      }
    }

    if outcome.has_output_failed { logbook.verbatim(line) }
  }

  outcome
}
