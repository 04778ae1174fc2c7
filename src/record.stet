// The file that `--record` names. A worker keeps it locked for as long as it runs.
import io
import system
import ./desk { RoundClock }
import ./journal { Entry, Journal, Start }
import ./logbook
import ./plan { Plan }
import ./project { Change }
import ./round { Round }

// A worker that was just killed may take a moment to let go of the lock.
const lock_wait = 250ms

pub unique type Record { file: io.Appender, checksum: u32 }

// What a run begins with. If there's a record, it holds this round.
pub unique data Run {
  round: Round,
  clock: RoundClock,
  record: Record?,
  missed_extra_time: Int = 0,  // how many projects were cut off before this run raised it
}

pub fn Run.without_record(round_plan: Plan, extra_time: Duration?) -> Run {
  claim result.round.extra_time == (extra_time else 0s)

  clock = RoundClock.new(0s)
  var fresh = Round.new(round_plan.projects, round_plan.reserves)
  if extra_time is some(total) and not fresh.extend(total) { panic("extra time is above 0") }
  Run { round: fresh, clock, record: none }
}

pub data Refusal { file: Text, reason: Reason }

pub type Reason =
  | has_round_file
  | different_round
  | more_extra_time
  | flawed(journal.Flaw)
  | in_use
  | unusable(system.FsError)

Refusal is Shown {
  fn text(self) -> LogLine {
    why: Text = match @reason {
      :has_round_file => "is the round file or its folder, and not a record"
      :different_round => "is the record of a different round"
      :more_extra_time => "already has more extra time"
      :flawed(:not_a_record) => "isn't the record of a round"
      :flawed(:damaged(line)) => "is damaged at line {line}"
      :in_use => "is in use by another worker"
      :unusable(cause) => "can't be used as the record: {cause}"
    }

    system.unquoted_line("{@file} {why}")
  }
}

// Call this before reading the round file. The runtime won't read hosts from a file that the
// program may edit, and its message would blame the round file. If there's no telling, that still
// holds.
pub fn check_apart(path: Path, round_file: Path) {
  if (io.is_within(round_file, path) catch _ { false }) {
    fail Refusal { file: path.display(), reason: :has_round_file }
  }
}

// Starts a round in the file if it's missing or empty, and otherwise carries on the one it holds.
// Without `extra_time`, the round keeps what it has.
pub fn open(path: Path, round_plan: Plan, extra_time: Duration?) -> Run {
  start_or_carry_on(path, round_plan, extra_time) catch e {
    reason: Reason = match e {
      Reason(reason) => reason
      journal.Flaw(flaw) => :flawed(flaw)
      io.Error(error) => if error.reason is :busy { :in_use } else { :unusable(error.reason) }
    }

    fail Refusal { file: path.display(), reason }
  }
}

fn start_or_carry_on(path: Path, round_plan: Plan, extra_time: Duration?) -> Run {
  // Nothing in the file is changed until all of it has been accepted.
  claim before io.Appender.add(_, _) { journal.read returned _ and replay returned _ }
  claim before io.Appender.cut_to(_, _) { journal.read returned _ and replay returned _ }

  // No run begins until all of its record is on disk.
  claim if succeeds {
    result.record is some(opened) and opened.file.synced_size == opened.file.size
  }

  // The run has no less extra time than was ever saved, and no more than was saved or is given.
  claim if succeeds {
    any journal.read returned found {
      found.has_no_more_extra_time_than(result.round.extra_time)
        and if extra_time is some(total) {
          result.round.extra_time == total
        } else {
          found.accounts_for_extra_time(result.round.extra_time)
        }
    }
  }

  // What's given is in the run's first write.
  claim before Start.encode(start, _) { start.extra_time == extra_time }
  claim before Entry.encode(entry, _) { entry.extra_time == extra_time }
  claim if succeeds {
    result.record is some(opened)
      and (Start.encode returned opened.file.added or Entry.encode returned opened.file.added)
  }

  existed = io.exists(path)
  var file = io.open_appender(path, wait: lock_wait)
  contents = read_contents(file.file)
  found = journal.read(contents)
  var resumed = replay(found, round_plan)
  is_raised = (extra_time else 0s) > resumed.extra_time
  missed_extra_time = if is_raised { found.cutoff_count() } else { 0 }

  // This comes first, to save the projects whose cutoffs passed while the worker was down.
  if extra_time is some(total) and not resumed.extend(total) { fail Reason.more_extra_time }

  // A killed worker may not have synced its last write, and only the last may be at risk.
  if not contents.is_empty() { file.sync() }

  date = Clock.now()
  time = found.time_at(date)
  clock = RoundClock.new(time)
  changes = resumed.apply_cutoffs(time)

  // Every run writes, even with nothing to add, which shows that the file can be written.
  var checksum = found.checksum
  first_write = if found.start is none {
    Start { fingerprint: round_plan.fingerprint(), date, extra_time }.encode(edit checksum)
  } else {
    Entry { date, time, extra_time, changes }.encode(edit checksum)
  }

  dropped = contents[found.size..]
  write_at_end(edit file, found.size, first_write) catch e {
    if not existed and contents.is_empty() {
      io.remove(path) catch _ {}
    } else {
      put_back(edit file, found.size, dropped) catch _ {}
    }

    fail e
  }

  if not dropped.is_empty() {
    logbook.line(
      "the record's end was unreadable, and may have held scores; bytes dropped: {dropped.size}"
    )
  }

  if found.start is not none {
    logbook.line("carrying on the round; scores saved: {found.score_count()}")
    logbook.line("the round's clock resumes at second {time.seconds()}")
    if not changes.is_empty() {
      logbook.line("projects whose cutoffs passed while the worker was down: {changes.size}")
    }

    resumed.resume(clock.now() + round_plan.resend_every * 2)
  }

  Run { round: resumed, clock, record: Record { file, checksum }, missed_extra_time }
}

// It looks at the heading first, since some other file may be too large to read.
fn read_contents(file: io.File) -> List<u8> {
  if file.read_exact(0, journal.heading.size) is some(first) and not journal.has_heading(first) {
    fail journal.Flaw.not_a_record
  }

  file.read_all()
}

fn replay(found: Journal, round_plan: Plan) -> Round {
  claim if succeeds and found.start is some(start) { Plan.fingerprint returned start.fingerprint }
  claim if succeeds {
    found.has_no_more_extra_time_than(result.extra_time)
      and found.accounts_for_extra_time(result.extra_time)
  }

  if found.start is some(start) and start.fingerprint != round_plan.fingerprint() {
    fail Reason.different_round
  }

  var resumed = Round.new(round_plan.projects, round_plan.reserves)
  if found.start?.extra_time is some(total) and not resumed.extend(total) {
    fail journal.Flaw.damaged(1)
  }

  // Each change is replayed with the extra time that it was made with.
  for at, entry in found.entries {
    if entry.extra_time is some(total) and not resumed.extend(total) {
      fail journal.Flaw.damaged(at + 2)
    }

    for change in entry.changes {
      if not resumed.replay(change) { fail journal.Flaw.damaged(at + 2) }
    }
  }

  resumed
}

// Drops what's past `end`, which is a write that was cut short, and saves `bytes` there.
fn write_at_end(edit file: io.Appender, end: Size, bytes: [u8]) {
  if file.size > end {
    file.cut_to(end)
    file.sync()  // Otherwise a power cut could mix the dropped bytes with the new ones.
  }

  file.add(bytes)
  file.sync()
}

// Undoes a `write_at_end` that failed, since a file that's refused is left as it was.
fn put_back(edit file: io.Appender, end: Size, dropped: [u8]) {
  if dropped.is_empty() { return }
  file.cut_to(end)
  file.add(dropped)
}

// Returns once the changes are safe from a power cut.
pub fn Record.save(edit self, changes: [Change], clock: RoundClock) {
  claim before Entry.encode(entry, _) { entry.changes == changes }
  claim if succeeds {
    any Entry.encode(_, _) returned line { @file.added == old @file.added + line }
      and @file.synced_size == @file.size
  }

  entry = Entry { date: Clock.now(), time: clock.now(), changes }
  @file.add(entry.encode(edit @checksum))
  @file.sync()
}
