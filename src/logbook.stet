// The round's log. `Log.line` would stop every task while standard error is full, so lines wait
// here for a task that does nothing but write them.
import exec
import io
import net
import tasks

// A tablet can send any number of unreadable messages, so only this many from each are logged. The
// size of the round limits all the other lines.
const max_logged_complaints = 10

pub type Backlog {
  lines: Deque<Text> = Deque(),         // those that haven't been written yet
  complaints: Map<Text, Size> = Map(),  // how many there have been about each judge's tablet
}

pub fn Backlog.new() -> Backlog { Backlog {} }

fn Backlog.complaints_about(self, judge: Str) -> Size { @complaints.get(judge) else 0 }

// Says that no waiting line was dropped or changed, and that just `count` lines were added.
spec fn Backlog.extends(self, previous: Backlog, count: Int) -> Bool {
  @lines.size == previous.lines.size + count
    and every at, text in previous.lines { @lines[at] == text }
}

fn Backlog.add(edit self, text: Str) {
  claim @extends(old self, 1) and @lines.last() == text
  claim identical(@complaints, old @complaints)

  @lines.push_back(text)
}

fn Backlog.add_complaint(edit self, judge: Str, text: Str) {
  // Each one is counted against its own tablet, and only a tablet's first 11 add a line.
  claim every other: Text {
    @complaints_about(other)
      == (old self).complaints_about(other) + if other == judge { 1 } else { 0 }
  }

  claim @extends(old self, if @complaints_about(judge) <= 11 { 1 } else { 0 })
  claim if @complaints_about(judge) <= 10 { @lines.last() == text }

  count = @complaints_about(judge) + 1
  @complaints[judge] = count
  if count <= max_logged_complaints {
    @lines.push_back(text)
  } else if count == max_logged_complaints + 1 {
    notice: LogLine = "further unreadable messages from the tablet of {judge} will only be counted"
    @lines.push_back(Str(notice))
  }
}

fn Backlog.oldest(self) -> Text? { copy try @lines.first() }

fn Backlog.remove_oldest(edit self) { @lines.pop_front() }

fn Backlog.is_empty(self) -> Bool { @lines.is_empty() }

pub shared port Logbook = Backlog {
  add,
  add_complaint,
  complaints_about,
  oldest,
  remove_oldest,
  is_empty,
}

const added = tasks.Notify.new()
const written = tasks.Notify.new()

pub fn line(message: LogLine) { verbatim(Str(message)) }

// Logs text that's already safe to print as one line, such as JSON, however long it is.
pub fn verbatim(text: Str) {
  Logbook.add(text)
  added.wake_all()
}

// Logs that a message from the judge's tablet was ignored, or only counts it if there have been
// many.
pub fn complaint(judge: Str, message: LogLine) {
  Logbook.add_complaint(judge, Str(message))
  added.wake_all()
}

// Logs how many complaints about the judge's tablet were only counted, if any were.
pub fn sum_up_complaints(judge: Str) {
  unlogged = Logbook.complaints_about(judge) - max_logged_complaints
  if unlogged > 0 { line("ignored {unlogged} more from the tablet of {judge}") }
}

// Writes the lines to standard error, until the task is canceled. If a write fails, there's nowhere
// left to say so.
pub fn write_lines() {
  if shares_stream_with_reports() {
    // A write may go out in parts, so it has to take turns with the reports' writes.
    write_each(text => io.write_stdout("{text}\n") catch _ {})
  } else if Exec.standard_stream(:error) is :ok(connection) {
    write_each(text => _ = Net.write(connection, "{text}\n"))
  } else {
    write_each(text => io.print_error(text))
  }
}

// That's so in a terminal, or after `2>&1`. If there's no telling, the log keeps to its own stream.
fn shares_stream_with_reports() -> Bool {
  io.is_same_file("/dev/stdout", "/dev/stderr") catch _ { false }
}

fn write_each(write: fn(Str)) {
  while added.wait_for_item(() => Logbook.oldest()) is :ok(text) {
    write(text)
    if tasks.is_canceled() { return }
    Logbook.remove_oldest()
    written.wake_all()
  }
}

// Waits until every line has been written, or returns false if the task is canceled first.
pub fn flush() -> Bool { written.wait_until(forever, () => Logbook.is_empty()) }

// Waits until every line has been written or `limit` has passed, even if the task is canceled.
pub fn flush_within(limit: Duration) { _ = tasks.uncanceled(limit, () => flush()) }
