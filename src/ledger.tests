import ./project { Project, Score }

// Ann, bo and cy are overdue after 10 minutes, and the cutoff is after 30.
fn volcano() -> Ledger {
  project = Project.new("volcano", ["ann", "bo", "cy"], [], 30m, 10m)
  Ledger.new(Round.new([project], ["ray"]), has_record: true)
}

fn Ledger.save(edit self) { @mark_saved(@take_unsaved()) }

fn Ledger.send_score(edit self, judge: Str, now: Duration) {
  verdict = @record_score("volcano", judge, 5, now)
  @hold_receipt(Receipt { project: "volcano", judge, verdict })
}

fn Ledger.verdicts(edit self, judge: Str) -> List<Verdict> {
  var verdicts = List<Verdict>()
  while @take_receipt(judge) is some(receipt) { verdicts.push(receipt.verdict) }
  verdicts
}

test "each copy of a score gets its receipt, but only once that score is saved" {
  var ledger = volcano()
  for _ in 0..3 { ledger.send_score("ann", 1m) }
  changes = ledger.take_unsaved()
  ledger.send_score("bo", 2m)
  ledger.send_score("ray", 2m)
  expect ledger.verdicts("ann") == [] and ledger.verdicts("ray") == [:not_assigned]

  ledger.mark_saved(changes)
  expect ledger.verdicts("ann") == [:recorded, :already_scored, :already_scored]
  expect ledger.verdicts("bo") == [] and ledger.judges_awaiting_receipts() == ["bo"]
}

test "a reserve is told of a project only once they're saved" {
  var ledger = volcano()
  expect ledger.advance(11m).size == 3
  expect ledger.take_assignment("ann") == "volcano" and ledger.take_assignment("ray") is none
  ledger.save()
  expect ledger.take_assignment("ray") == "volcano"
}

test "a deadline's finishes are saved ahead of its reserves, whatever the projects' order" {
  projects = [("volcano", 30m), ("magnets", 5m)].map(
    ((name, cutoff)) => Project.new(name, ["ann", "bo", "cy"], [], cutoff, 10m)
  )
  var ledger = Ledger.new(Round.new(projects, ["ray"]), has_record: true)
  _ = ledger.advance(11m)
  expect ledger.take_unsaved() == [
    Change { at: 11m, project: "magnets", event: :cut_off },
    Change { at: 11m, project: "volcano", event: :overdue("ann", "ray") },
    Change { at: 11m, project: "volcano", event: :overdue("bo", none) },
    Change { at: 11m, project: "volcano", event: :overdue("cy", none) },
  ]
}

test "a score that's saved after the cutoff counts from its arrival" {
  var ledger = volcano()
  for judge in ["ann", "bo", "cy"] { ledger.send_score(judge, 30m) }
  _ = ledger.advance(40m)
  expect ledger.take_report() is none
  ledger.save()
  expect ledger.take_report()?.status == :closed
}

test "a score is too late only once its project's finish is saved" {
  var ledger = volcano()
  ledger.send_score("ann", 31m)
  if each(true, false) { _ = ledger.advance(31m) } else { ledger.shut_down(31m) }
  expect ledger.verdicts("ann") == [] and ledger.take_report() is none
  ledger.save()
  ledger.report_unfinished()
  expect ledger.verdicts("ann") == [:too_late] and ledger.take_report()?.status == :incomplete
}

test "a shutdown before the cutoff isn't saved, and turns no score away for good" {
  var ledger = volcano()
  expect not ledger.has_unsaved() and not ledger.has_shut_down()
  ledger.shut_down(1m)
  expect not ledger.has_unsaved() and ledger.has_shut_down()
  ledger.report_unfinished()
  ledger.send_score("ann", 2m)
  expect ledger.verdicts("ann") == [] and ledger.take_report()?.status == :incomplete
}

test "a score that wasn't saved gets no receipt and closes no project" {
  var ledger = volcano()
  for judge in ["ann", "bo"] { ledger.send_score(judge, 1m) }
  ledger.save()
  ledger.send_score("cy", 2m)
  ledger.stop_judging()
  ledger.report_unfinished()
  ledger.send_score("cy", 3m)

  expect ledger.verdicts("ann") == [:recorded] and ledger.verdicts("cy") == []
  scores: List<Score> = [
    Score { rank: 1, judge: "ann", points: 5 },
    Score { rank: 2, judge: "bo", points: 5 },
  ]
  expect ledger.take_report() == Report { project: "volcano", status: :incomplete, scores }
}

test "once the judging has stopped, no score is accepted and nothing more is assigned" {
  var ledger = volcano()
  ledger.stop_judging()
  expect ledger.record_score("volcano", "ann", 5, 1m) == :too_late
  expect not ledger.needs_sending("volcano", "bo", 1m) and ledger.advance(11m) == []
  expect ledger.next_deadline() is none and not ledger.has_unsaved()
}
