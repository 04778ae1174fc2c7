// Runs a round: a link to each tablet, a timekeeper, a keeper of the record and a printer of
// reports, all at once.
import io
import json
import tasks
import ./desk { Desk, RoundClock }
import ./inbox { Inbox }
import ./ledger { Ledger }
import ./link
import ./logbook
import ./plan { Plan }
import ./project { Change }
import ./record { Record, Run }

pub data Outcome {
  closed: Int = 0,
  incomplete: Int = 0,
  has_output_failed: Bool = false,
  has_saving_failed: Bool = false,
}

// How long an unread log may keep the worker from stopping at a signal.
const log_grace = 5s

// Returns once every project has been reported and the log has been written.
pub fn run(round_plan: Plan, edit this_run: Run) -> Outcome {
  // These would stop the whole round for as long as nobody read their stream.
  claim never uses Log
  claim never uses Stdout except [io.write_stdout]

  if this_run.round.extra_time > 0s {
    logbook.line("extra time in seconds: {this_run.round.extra_time.float_seconds()}")
  }

  if this_run.missed_extra_time > 0 {
    logbook.line("projects for which the extra time came too late: {this_run.missed_extra_time}")
  }

  outcome = judge_projects(round_plan, edit this_run)
  for tablet in round_plan.tablets { logbook.sum_up_complaints(tablet.judge) }
  logbook.line("{outcome.closed} closed, {outcome.incomplete} incomplete")

  if outcome.has_output_failed {
    logbook.flush(forever)  // The log holds reports.
  } else if outcome.has_saving_failed {
    tasks.limit_waits(0s, () => logbook.flush(log_grace))  // This is as after a signal.
  } else {
    logbook.flush(log_grace)
  }

  outcome
}

// A cancel reaches only the timekeeper, which then shuts the round down.
fn judge_projects(round_plan: Plan, edit this_run: Run) -> Outcome {
  // The round acts on a time from the clock, and only once every link has read up to then.
  claim before Desk.advance(now) {
    RoundClock.now returned now and inbox.catch_up(now) returned true
  }

  claim before Desk.shut_down(now) {
    RoundClock.now returned now and inbox.catch_up(now) returned true
  }

  // A change counts as saved only once the record has synced it.
  claim before Desk.mark_saved(changes) { last Record.save(_, changes, _) returned _ }

  clock = this_run.clock
  with Desk = Ledger.new(this_run.round, this_run.record is not none),
      Inbox = inbox.ReadMarks.new() {
    (has_saved, outcome) = tasks.all(
      () => {
        edit file = this_run.record else return true
        tasks.uncanceled(forever, () => keep_record(edit file, clock))
      },
      () => tasks.cancel_when(
        () => tasks.uncanceled(forever, () => serve_until_reported(round_plan, clock)),
        () => {
          keep_time(clock)
          tasks.uncanceled(forever, () => shut_down(clock.now()))
        },
      ),
    )

    Outcome { ..outcome, has_saving_failed: not has_saved }
  }
}

fn serve_until_reported(round_plan: Plan, clock: RoundClock) -> Outcome {
  tasks.cancel_when(
    () => print_reports(round_plan.projects.size),
    () => tasks.map(
      round_plan.tablets,
      tablet => link.serve(tablet, clock, round_plan.resend_every),
    ),
  )
}

// Runs until every project has finished or the task is canceled.
fn keep_time(clock: RoundClock) {
  while Desk.next_deadline() is some(deadline) {
    if tasks.sleep(sleep_time(deadline - clock.now())) is not :woke { return }
    now = clock.now()
    if not inbox.catch_up(now) { return }
    for change in Desk.advance(now) { announce_if_overdue(change) }
    desk.changed.wake_all()
  }
}

fn shut_down(now: Duration) {
  if not inbox.catch_up(now) { panic("shutting down is never canceled") }
  Desk.shut_down(now)
  desk.changed.wake_all()
}

// A reply at the deadline itself is in time, so the timekeeper wakes just after it.
fn sleep_time(until_deadline: Duration) -> Duration {
  // It never spins. The deadline may be past, if a judge was found overdue right at the cutoff.
  claim result >= 1ms

  max(until_deadline, 0s) + 1ms
}

fn announce_if_overdue(change: Change) {
  :overdue(judge, added) = change.event else return
  if added is some(reserve) {
    desk.assigned_to(reserve).wake_all()
    logbook.line("{change.project}: {judge} is overdue, so {reserve} is added")
  } else {
    logbook.line("{change.project}: {judge} is overdue, and no reserve is eligible")
  }
}

// Saves changes until the round has shut down, or returns false as soon as that fails. Those that
// come during one write all go in the next.
fn keep_record(edit file: Record, clock: RoundClock) -> Bool {
  var has_saved = true
  while desk.changed.wait_for_item(() => Desk.take_unsaved()) is :ok(changes) and changes.size > 0 {
    file.save(changes, clock) catch e {
      logbook.line("can't save the round, so it stops here: {e}")
      has_saved = false
      break
    }

    Desk.mark_saved(changes)
    release(changes)
  }

  Desk.stop_saving()
  desk.changed.wake_all()
  has_saved
}

// Wakes the tasks whose assignments, receipts and reports were waiting for these to be saved.
fn release(changes: [Change]) {
  for change in changes {
    if change.event is :overdue(_, some(reserve)) { desk.assigned_to(reserve).wake_all() }
  }

  for judge in Desk.judges_awaiting_receipts() { desk.receipts_for(judge).wake_all() }
  desk.changed.wake_all()
}

fn print_reports(project_count: Size) -> Outcome {
  var outcome = Outcome {}
  while outcome.closed + outcome.incomplete < project_count {
    :ok(report) =
      desk.changed.wait_for_item(() => Desk.take_report()) else panic("printing is never canceled")
    if report.status is :closed { outcome.closed += 1 } else { outcome.incomplete += 1 }

    // The judges can't be asked again, so the round goes on even if its output fails.
    line = json.encode(report)
    if not outcome.has_output_failed {
      io.write_stdout("{line}\n") catch e {
        logbook.line("can't write the reports, so the rest go to standard error: {e}")
        outcome.has_output_failed = true
      }
    }

    if outcome.has_output_failed { logbook.verbatim(line) }
  }

  outcome
}
