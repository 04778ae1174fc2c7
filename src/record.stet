// The file that `--record` names. A worker keeps it locked for as long as it runs.
import io
import system
import ./desk { RoundClock }
import ./journal { Entry, Flaw, Journal, Start }
import ./opening { Opening }
import ./plan { Plan }
import ./project { Change }
import ./round { Round }

// A worker that was just killed may take a moment to let go of the lock.
const lock_wait = 250ms

pub unique type Record { file: io.Appender, checksum: u32 }

// What a run begins with. If there's a record, it holds this round.
pub unique data Run { round: Round, clock: RoundClock, record: Record? }

pub fn Run.without_record(round_plan: Plan, extra_time: Duration?) -> Run {
  claim result.round.extra_time == (extra_time else 0s)

  clock = RoundClock.new(0s)
  var fresh = Round.new(round_plan.projects, round_plan.reserves)
  if extra_time is some(total) and not fresh.extend(total) { panic("extra time is above 0") }
  Opening { extra_time: fresh.extra_time }.log()
  Run { round: fresh, clock, record: none }
}

pub data Refusal { file: Text, reason: Reason }

pub type Reason =
  | has_round_file
  | different_round
  | more_extra_time
  | flawed(Flaw)
  | in_use
  | unusable(system.FsError)

Refusal is Shown {
  fn text(self) -> LogLine {
    why: Text = match @reason {
      :has_round_file => "is the round file or its folder, and not a record"
      :different_round => "is the record of a different round"
      :more_extra_time => "already has more extra time"
      :flawed(:not_a_record) => "isn't the record of a round"
      :flawed(:damaged(line)) => "is damaged at line {line}"
      :in_use => "is in use by another worker"
      :unusable(cause) => "can't be used as the record: {cause}"
    }

    system.unquoted_line("{@file} {why}")
  }
}

// Call this before reading the round file. The runtime won't read hosts from a file that the
// program may edit, and its message would blame the round file. If there's no telling, that still
// holds.
pub fn check_apart(path: Path, round_file: Path) {
  if (io.is_within(round_file, path) catch _ { false }) {
    fail Refusal { file: path.display(), reason: :has_round_file }
  }
}

// Starts a round in the file if it's missing or empty, and otherwise carries on the one it holds.
// Without `extra_time`, the round keeps what it has.
pub fn open(path: Path, round_plan: Plan, extra_time: Duration?) -> Run {
  start_or_carry_on(path, round_plan, extra_time) catch e {
    reason: Reason = match e {
      Reason(reason) => reason
      Flaw(flaw) => :flawed(flaw)
      io.Error(error) => if error.reason is :busy { :in_use } else { :unusable(error.reason) }
    }

    fail Refusal { file: path.display(), reason }
  }
}

fn start_or_carry_on(path: Path, round_plan: Plan, extra_time: Duration?) -> Run {
  // Nothing in the file is changed until all of it has been accepted.
  claim before io.Appender.add(_, _) { journal.read returned _ and replay returned _ }
  claim before io.Appender.cut_to(_, _) { journal.read returned _ and replay returned _ }

  // No run begins until all of its record is on disk.
  claim if succeeds {
    result.record is some(opened) and opened.file.synced_size == opened.file.size
  }

  // The run has no less extra time than was ever saved, and no more than was saved or is given.
  claim if succeeds {
    any journal.read returned found {
      found.has_no_more_extra_time_than(result.round.extra_time)
        and if extra_time is some(total) {
          result.round.extra_time == total
        } else {
          found.accounts_for_extra_time(result.round.extra_time)
        }
    }
  }

  // What's given is in the run's first write.
  claim before Start.encode(start, _) { start.extra_time == extra_time }
  claim before Entry.encode(entry, _) { entry.extra_time == extra_time }
  claim if succeeds {
    result.record is some(opened)
      and (Start.encode returned opened.file.added or Entry.encode returned opened.file.added)
  }

  var locked = lock_and_read(path)
  found = journal.read(locked.contents)
  var resumed = replay(found, round_plan)
  saved_extra_time = resumed.extra_time

  // This comes before the cutoffs, to save the projects whose cutoffs passed during an outage.
  if extra_time is some(total) and not resumed.extend(total) { fail Reason.more_extra_time }

  locked.sync_contents()
  date = Clock.now()
  time = found.time_at(date)
  clock = RoundClock.new(time)
  first = Entry { date, time, extra_time, changes: resumed.apply_cutoffs(time) }
  (bytes, checksum) = encode_first_write(found, first, round_plan)
  locked.write_or_undo(found.size, bytes)

  Opening.of(found, locked.contents.size, saved_extra_time, first).log()
  if found.start is not none { resumed.resume(clock.now() + round_plan.resend_every * 2) }
  Run { round: resumed, clock, record: Record { file: take locked.file, checksum } }
}

// Returns the round as the record has it, which is a new one if nothing was saved.
fn replay(found: Journal, round_plan: Plan) -> Round {
  claim if succeeds and found.start is some(start) { Plan.fingerprint returned start.fingerprint }
  claim if succeeds {
    found.has_no_more_extra_time_than(result.extra_time)
      and found.accounts_for_extra_time(result.extra_time)
  }

  if found.start is some(start) and start.fingerprint != round_plan.fingerprint() {
    fail Reason.different_round
  }

  var resumed = Round.new(round_plan.projects, round_plan.reserves)
  if found.start?.extra_time is some(total) and not resumed.extend(total) { fail Flaw.in_start() }

  // Each change is replayed with the extra time that it was made with.
  for at, entry in found.entries {
    if entry.extra_time is some(total) and not resumed.extend(total) { fail Flaw.in_entry(at) }

    for change in entry.changes {
      if not resumed.replay(change) { fail Flaw.in_entry(at) }
    }
  }

  resumed
}

// Returns a run's first write and its checksum. Every run writes, even with nothing to add, which
// shows that the file can be written. A new round has no changes yet, and begins with its Start.
fn encode_first_write(found: Journal, first: Entry, round_plan: Plan) -> (List<u8>, u32) {
  var checksum = found.checksum
  bytes = if found.start is none {
    fingerprint = round_plan.fingerprint()
    Start { fingerprint, date: first.date, extra_time: first.extra_time }.encode(edit checksum)
  } else {
    first.encode(edit checksum)
  }

  (bytes, checksum)
}

// The file while a run is starting, and may yet refuse it. `contents` is what it was found with.
unique data LockedFile { path: Path, file: io.Appender, contents: List<u8>, is_new: Bool }

fn lock_and_read(path: Path) -> LockedFile {
  existed = io.exists(path)
  file = io.open_appender(path, wait: lock_wait)
  contents = read_contents(file.file)
  is_new = not existed and contents.is_empty()
  LockedFile { path, file, contents, is_new }
}

// It looks at the heading first, since some other file may be too large to read.
fn read_contents(file: io.File) -> List<u8> {
  if file.read_exact(0, journal.heading.size) is some(first) and not journal.has_heading(first) {
    fail Flaw.not_a_record
  }

  file.read_all()
}

// A killed worker may not have synced its last write, and only the last may be at risk.
fn LockedFile.sync_contents(edit self) {
  if not @contents.is_empty() { @file.sync() }
}

// A file that's refused is left as it was, so this tries to undo a write that fails.
fn LockedFile.write_or_undo(edit self, end: Size, bytes: [u8]) {
  @write_at(end, bytes) catch e {
    @undo_write_at(end) catch _ {}
    fail e
  }
}

// Drops what's past `end`, which is a write that was cut short, and saves `bytes` there.
fn LockedFile.write_at(edit self, end: Size, bytes: [u8]) {
  if @file.size > end {
    @file.cut_to(end)
    @file.sync()  // Otherwise a power cut could mix the dropped bytes with the new ones.
  }

  @file.add(bytes)
  @file.sync()
}

fn LockedFile.undo_write_at(edit self, end: Size) {
  if @is_new {
    io.remove(@path)
  } else if @contents.size > end {
    @file.cut_to(end)
    @file.add(@contents[end..])
  }
}

// Returns once the changes are safe from a power cut.
pub fn Record.save(edit self, changes: [Change], clock: RoundClock) {
  claim before Entry.encode(entry, _) { entry.changes == changes }
  claim if succeeds {
    any Entry.encode(_, _) returned line { @file.added == old @file.added + line }
      and @file.synced_size == @file.size
  }

  entry = Entry { date: Clock.now(), time: clock.now(), changes }
  @file.add(entry.encode(edit @checksum))
  @file.sync()
}
