// The round, and how much of it is on disk. It uses no ports.
//
// With a record there are two copies of the round. Replies and deadlines take effect in the live
// one at once, so a slow disk changes no outcome. The saved one replays each change once that's on
// disk, just as a later run would. Assignments, receipts and reports go by the saved one.
import ./project { Change, Report, Verdict }
import ./round { Round, loses_nothing }

pub data Receipt { project: Text, judge: Text, verdict: Verdict }

// A tablet may repeat a score any number of times while the disk is slow, so these are counted.
data HeldReceipt { receipt: Receipt, copies: Int }

pub type Ledger {
  live: Round,
  saved: Round?,
  unsaved: List<Change> = [],
  held: Map<Text, List<HeldReceipt>> = Map(),  // for each judge, the oldest first
  is_shut_down: Bool = false,
  // The projects that were reported only because the worker stopped. The record has them as open.
  left_open: Set<Text> = Set(),
}
  // Whatever happens, what's saved keeps every rank and score, and a finished project stays as it
  // is.
  claim every method {
    if old @saved is some(previous) {
      @saved is some(saved) and every name, project in previous.projects {
        saved.projects.get(name) is some(current) and loses_nothing(current, project)
      }
    } else {
      @saved is none
    }
  }

// If there's a record, it has to hold the round as it's given.
pub fn Ledger.new(take live: Round, has_record: Bool) -> Ledger {
  saved: Round? = if has_record { live } else { none }
  Ledger { live, saved }
}

fn Ledger.has_record(self) -> Bool { @saved is not none }

pub fn Ledger.take_assignment(edit self, judge: Str) -> Text? {
  claim Round.take_assignment(_, judge) returned result
  claim if @saved is not none { identical(@live, old @live) }

  if edit @saved is some(saved) {
    saved.take_assignment(judge)
  } else {
    @live.take_assignment(judge)
  }
}

pub fn Ledger.take_report(edit self) -> Report? {
  claim Round.take_report returned result
  claim if result is some(report) {
    (@saved else @live).projects.get(report.project) is some(project)
      and project.status is not :open
      and report.is_right_for(project)
  }

  if edit @saved is some(saved) { saved.take_report() } else { @live.take_report() }
}

pub fn Ledger.needs_sending(self, name: Str, judge: Str, now: Duration) -> Bool {
  claim Round.needs_sending(_, name, judge, now) returned result
  claim if result { not @live.projects[name].conflicts.has(judge) }

  @live.needs_sending(name, judge, now)
}

pub fn Ledger.next_deadline(self) -> Duration? { @live.next_deadline() }

// This isn't saved, so a later run sends the assignment again.
pub fn Ledger.acknowledge(edit self, name: Str, judge: Str) {
  claim Round.acknowledge(_, name, judge) called
  claim identical(@saved, old @saved)

  @live.acknowledge(name, judge)
}

pub fn Ledger.record_score(
  edit self,
  name: Str,
  judge: Str,
  points: Int,
  now: Duration,
) -> Verdict {
  claim Round.record_score(_, name, judge, points, now) returned result
  claim identical(@saved, old @saved)

  // The score that's to be saved is the one that was recorded.
  claim @unsaved
    == if result is :recorded and @saved is not none {
      old @unsaved + [Change { at: now, project: name, event: :scored(judge, points) }]
    } else {
      old @unsaved
    }

  verdict = @live.record_score(name, judge, points, now)
  if verdict is :recorded and @has_record() {
    @unsaved.push(Change { at: now, project: name, event: :scored(judge, points) })
  }

  verdict
}

pub fn Ledger.advance(edit self, now: Duration) -> List<Change> {
  claim Round.advance(_, now) returned result
  claim identical(@saved, old @saved)
  claim if @saved is not none { @unsaved == old @unsaved + result }

  changes = @live.advance(now)
  if @has_record() { @unsaved.extend(changes) }
  changes
}

// With a record, the unfinished projects are reported only by `report_unfinished`.
pub fn Ledger.shut_down(edit self, now: Duration) {
  claim Round.shut_down(_, now) called
  claim identical(@saved, old @saved)

  finishes = @live.shut_down(now)
  if @has_record() { @unsaved.append(finishes) }
  @is_shut_down = true
}

// After a shutdown, nothing more can happen that has to be saved.
pub fn Ledger.has_shut_down(self) -> Bool { @is_shut_down }

pub fn Ledger.has_unsaved(self) -> Bool { not @unsaved.is_empty() }

pub fn Ledger.take_unsaved(edit self) -> List<Change> { replace(edit @unsaved, []) }

// Call this once the changes from `take_unsaved` are on disk.
pub fn Ledger.mark_saved(edit self, changes: [Change]) {
  edit saved = @saved else panic("changes are only kept for a record")
  for change in changes {
    if not saved.replay(change) { panic("the same rules lead to the same changes") }
  }
}

// Call this if saving fails. From then on, no score is accepted and nothing more is assigned.
pub fn Ledger.stop_judging(edit self) {
  claim identical(@saved, old @saved)

  _ = @live.abandon()
}

// Call this once the last save is done or has failed. It reports each project that the record has
// as open, with just the scores that were saved.
pub fn Ledger.report_unfinished(edit self) {
  // It adds no score and closes no project.
  claim if old @saved is some(previous) {
    @saved is some(saved) and every name, project in previous.projects {
      saved.projects[name].seats == project.seats
        and if project.status is :open {
          saved.projects[name].status is :incomplete and @left_open.has(name)
        }
    }
  }

  if edit @saved is some(saved) { @left_open.extend(saved.abandon()) }
}

// Says whether any later run on the record would bear the receipt out.
fn Ledger.is_borne_out(self, receipt: Receipt) -> Bool {
  saved = @saved else return true
  match receipt.verdict {
    :recorded | :already_scored => saved.has_score(receipt.project, receipt.judge)
    :too_late => not saved.is_open(receipt.project) and not @left_open.has(receipt.project)
    :not_assigned => true
  }
}

spec fn Ledger.is_holding(self, judge: Str, receipt: Receipt) -> Bool {
  @held.get(judge) is some(waiting) and any held in waiting { held.receipt == receipt }
}

pub fn Ledger.hold_receipt(edit self, take receipt: Receipt) {
  // It holds this receipt for its own judge, and makes up no other.
  claim @is_holding(receipt.judge, receipt)
  claim every judge: Text, other: Receipt {
    if @is_holding(judge, other) {
      (judge == receipt.judge and other == receipt) or (old self).is_holding(judge, other)
    }
  }

  edit waiting = @held.get_or_insert(receipt.judge, [])
  if edit waiting.first_where(held => held.receipt == receipt) is some(held) {
    held.copies += 1
  } else {
    waiting.push(HeldReceipt { receipt, copies: 1 })
  }
}

// Returns the oldest of the judge's receipts that can go out now.
pub fn Ledger.take_receipt(edit self, judge: Str) -> Receipt? {
  claim if result is some(receipt) { (old self).is_holding(judge, receipt) }

  // No judge is told that their score is kept unless it's saved, or that it's too late for a
  // project that the next run would have as open.
  claim if result is some(receipt) and @saved is some(saved) {
    match receipt.verdict {
      :recorded | :already_scored => saved.projects.get(receipt.project) is some(project)
        and any seat in project.seats { seat.judge == receipt.judge and seat.reply is :scored(_) }
      :too_late =>
        saved.projects.get(receipt.project)?.status != :open and not @left_open.has(receipt.project)
      :not_assigned => true
    }
  }

  // Nor is one kept back once it's borne out.
  claim if result is none and @held.get(judge) is some(waiting) {
    every held in waiting { not @is_borne_out(held.receipt) }
  }

  at = try (try @held.get(judge)).find_where(held => @is_borne_out(held.receipt))
  edit waiting = @held[judge]
  receipt = copy waiting[at].receipt
  waiting[at].copies -= 1
  if waiting[at].copies == 0 { _ = waiting.remove(at) }
  if waiting.is_empty() { _ = @held.swap_remove(judge) }
  receipt
}

pub fn Ledger.judges_awaiting_receipts(self) -> List<Text> { @held.keys() }
