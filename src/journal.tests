const noon = Moment.from_seconds(1_800_000_000)
const start = Start { fingerprint: "f".repeat(64), date: noon }
const longest = Duration.from_seconds(Int.max_value())

fn entry(time: Duration, date_change: Duration = 0s) -> Entry {
  change = Change { at: time, project: "vol\ncano", event: :scored("bo", 80) }
  Entry { date: noon + time + date_change, time, changes: [change] }
}

fn writes(entries: [Entry]) -> List<List<u8>> {
  var checksum: u32 = 0
  var written = [start.encode(edit checksum)].map(bytes => copy bytes)
  for later in entries { written.push(later.encode(edit checksum)) }
  written
}

fn is_refused(contents: [u8]) -> Bool {
  _ = read(contents) catch _ { return true }
  false
}

test "a record reads back as it was written" (entries: List<Entry>) {
  contents = writes(entries).join([])
  journal = read(contents)
  expect journal.start == start and journal.entries == entries and journal.size == contents.size
}

test "a last write that was cut short is dropped, also if a power cut left zeros in it" {
  entries: List<Entry> = [entry(1m), entry(2m)]
  written = writes(entries)
  for count, last in written {
    whole = written[..count].join([])
    for kept in 0..last.size {
      zeros = List.filled(last.size - kept, u8(0))
      for torn in [copy last[..kept], last[..kept] + zeros, zeros + last[zeros.size..]] {
        journal = read(whole + torn)
        expect journal.size == whole.size and (journal.start is none) == (count == 0)
        expect journal.entries == entries[..max(count - 1, 0)]
      }
    }
  }
}

test "a first write with the longest extra time reads back, and isn't damage if it's cut short" {
  extended = Start { ..start, extra_time: longest - each(0us, 1us) }
  var checksum: u32 = 0
  written = extended.encode(edit checksum)
  expect read(written).start == extended and read(written[..written.size - 1]).start is none
}

test "any one changed byte before the last write is damage, even if that write was cut short" {
  written = writes([entry(1m), entry(2m)])
  earlier = written[0] + written[1]
  last = written[2].first_items(each(1, 30, 1000))
  for at, byte in earlier {
    for other in [byte ^ 1, 0, '\n', ' ', '9'] {
      var changed = earlier + last
      changed[at] = other
      expect other == byte or is_refused(changed)
    }
  }
}

test "a last write that's whole but changed is damage" {
  contents = writes([entry(1m)]).join([])
  for at, byte in contents {
    var changed = copy contents
    changed[at] = if byte == '7' { '8' } else { '7' }
    expect is_refused(changed)
  }
}

test "a line that's removed, moved or repeated is damage, and so are zeros over two lines" {
  [first, second, third] = writes([entry(1m), entry(2m)]) else panic("there are three")
  expect read(first + third) fails Flaw.damaged(2)
  expect read(first + third + second) fails Flaw.damaged(2)
  expect read(first + second + second) fails Flaw.damaged(3)

  zeros = List.filled(second.size - 20 + third.size, u8(0))
  expect read(first + second[..20] + zeros) fails Flaw.damaged(2)
}

test "another kind of file isn't taken for a record that was cut short" {
  expect read(each("hello", "\n", " ", "12", `{"a":1}`, "collect record 2: ")) fails :not_a_record
  expect is_refused(List.filled(4096, u8(0)))
}

test "the clock runs by the date, but never back" {
  expect Journal { start }.time_at(noon + 5m) == 5m and Journal { start }.time_at(noon - 5m) == 0s

  journal = Journal { start, entries: [entry(10m)] }
  expect journal.time_at(noon + 25m) == 25m
  expect journal.time_at(noon + each(10m, 9m, -24h)) == 10m
}

test "a date that was changed between writes isn't taken for time that passed" {
  date_change = each(24h, -24h)
  journal = Journal { start, entries: [entry(10m), entry(20m, date_change)] }
  expect journal.time_at(noon + 25m + date_change) == 25m

  // The date is put right again while the worker is down.
  expect journal.time_at(noon + 25m) == 25m
}
