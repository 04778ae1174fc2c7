// The format of a record. It uses no ports.
//
// After the heading, each write is one line: the size of some JSON, a checksum, and that JSON. The
// first is a Start, and the others are Entries. Each checksum covers the JSON of the earlier lines
// too, so a line can't be removed or moved unnoticed.
import crc
import json { Json }
import time
import ./project { Change }

pub const heading = "collect record 1: "

// The first write is always shorter than this, since none of its fields can be long.
const max_start_bytes = 256

pub data Start { fingerprint: Text, date: Moment, extra_time: time.Seconds? = none }
pub Start is Json { is_saved = true }

// `date` and `time` are what the machine's date and the round's clock read as it was written.
// `extra_time` is the round's total from here on, which already applies to these changes.
pub data Entry {
  date: Moment,
  time: time.Seconds,
  extra_time: time.Seconds? = none,
  changes: List<Change>,
}

pub Entry is Json { is_saved = true }

// `size` is where the last whole write ends, and `checksum` is that write's.
pub data Journal {
  start: Start? = none,
  entries: List<Entry> = [],
  size: Size = 0,
  checksum: u32 = 0,
}

pub type Flaw = not_a_record | damaged(line: Size)

// Lines are numbered from 1, as in an editor. The heading shares the first with the Start.
const start_line = 1
const first_entry_line = start_line + 1

pub fn Flaw.in_start() -> Flaw { :damaged(start_line) }

// `at` is the entry's position in a Journal.
pub fn Flaw.in_entry(at: Size) -> Flaw { :damaged(first_entry_line + at) }

// Returns the line that comes after one with this checksum, and moves the checksum on.
fn frame(body: [u8], edit checksum: u32) -> List<u8> {
  checksum = crc.crc32(checksum, body)
  concat(["{body.size} {checksum.hex(8)} ", body, "\n"])
}

// What a line has besides its JSON and the digits of its size.
const frame_bytes = 11

pub fn Start.encode(self, edit checksum: u32) -> List<u8> {
  concat([heading, frame(json.encode(self), edit checksum)])
}

pub fn Entry.encode(self, edit checksum: u32) -> List<u8> {
  frame(json.encode(self), edit checksum)
}

// Says whether a file that begins so may be a record. A power cut may leave zeros for any bytes.
pub fn has_heading(contents: [u8]) -> Bool {
  for at, byte in contents.first_items(heading.size) {
    if byte != heading[at] and byte != 0 { return false }
  }

  true
}

// Reads the whole writes, and leaves out a last one that was cut short.
pub fn read(contents: [u8]) -> Journal {
  if not has_heading(contents) { fail Flaw.not_a_record }

  var journal = Journal {}, rest = contents[min(heading.size, contents.size)..]
  while contents.starts_with(heading) and rest.find('\n') is some(end) {
    body = rest[..end].slice(rest.find_or_end(' ') + frame_bytes - 1, end) else break
    var checksum = journal.checksum
    if frame(body, edit checksum) != rest[..=end] { break }

    if journal.start is none {
      journal.start = json.decode_saved<Start>(body) catch _ { fail journal.damage() }
    } else {
      journal.entries.push(json.decode_saved<Entry>(body) catch _ { fail journal.damage() })
    }

    rest = rest[end + 1..]
    (journal.size, journal.checksum) = (contents.size - rest.size, checksum)
  }

  if journal.start is none and contents.size > max_start_bytes { fail journal.damage() }
  if not is_cut_short(rest, has_gap: contents[journal.size..].has(0)) { fail journal.damage() }
  journal
}

// Blames the write that comes after those that have been read.
fn Journal.damage(self) -> Flaw {
  if @start is none { Flaw.in_start() } else { Flaw.in_entry(@entries.size) }
}

// Says whether these bytes may be what a crash left of a single line. Its size and its line break
// both say where it ends, so no one changed byte can make two lines pass for one.
fn is_cut_short(rest: [u8], has_gap: Bool) -> Bool {
  if rest.find('\n') is some(end) and (end + 1 < rest.size or not has_gap) { return false }

  (digits, some(_)) = rest.cut(' ') else return true
  body_size = digits.parse_digits(10) else return true
  found = rest.size - digits.size - frame_bytes
  found < body_size or (found == body_size and has_gap)
}

pub fn Journal.score_count(self) -> Int {
  @entries.sum(entry => entry.changes.count(change => change.event is :scored(_, _)))
}

// Counts the projects that were finished at their cutoffs, which leaves out any that closed early.
pub fn Journal.cutoff_count(self) -> Int {
  @entries.sum(entry => entry.changes.count(change => change.event is :cut_off))
}

// Says that no write has more than this.
pub spec fn Journal.has_no_more_extra_time_than(self, extra_time: Duration) -> Bool {
  (@start?.extra_time else 0s) <= extra_time
    and every entry in @entries { (entry.extra_time else 0s) <= extra_time }
}

// Says that this is no extra time at all, or that some write has it.
pub spec fn Journal.accounts_for_extra_time(self, extra_time: Duration) -> Bool {
  extra_time == 0s
    or @start?.extra_time == extra_time
    or any entry in @entries { entry.extra_time == extra_time }
}

// Returns the time on the round's clock, if the machine's date is `today`.
//
// Each write gives an answer, and they differ if the date was changed between writes. A cutoff
// can't be undone, so the earliest counts, apart from any that's before something saved.
pub fn Journal.time_at(self, today: Moment) -> Duration {
  claim if @start is not none {
    every entry in @entries { result >= entry.time }
  }

  start = @start else return 0s
  latest = @entries.map(entry => entry.time).max() else 0s
  answers = @entries.map(entry => entry.time + (today - entry.date)) + [today - start.date]
  answers.filter(answer => answer >= latest).min() else latest
}
