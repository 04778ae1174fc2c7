// The round's log. `Log.line` would stop every task while standard error is full, so lines wait
// here for a task that does nothing but write them.
import exec
import io
import net
import tasks

// A tablet can cause any number of complaints, so they're only counted once this many lines are
// waiting. The size of the round limits all the other lines.
const max_lines_for_complaint = 1000

// The lines that haven't been written yet, and how many complaints were left out among them.
pub type Backlog { lines: Deque<Text> = Deque(), skipped: Int = 0 }
  // A flush can't end before the count has been written.
  claim if @lines.is_empty() { @skipped == 0 }

pub fn Backlog.new() -> Backlog { Backlog {} }

fn Backlog.add(edit self, text: Str) { @lines.push_back(text) }

fn Backlog.add_complaint(edit self, text: Str) {
  if @lines.size < max_lines_for_complaint { @add(text) } else { @skipped += 1 }
}

fn Backlog.oldest(self) -> Text? { copy try @lines.first() }

fn Backlog.remove_oldest(edit self) {
  @lines.pop_front()
  if @lines.is_empty() and @skipped != 0 {
    @lines.push_back("ignored {@skipped} more from the tablets while the log was held up")
    @skipped = 0
  }
}

fn Backlog.is_empty(self) -> Bool { @lines.is_empty() }

pub shared port Logbook = Backlog { add, add_complaint, oldest, remove_oldest, is_empty }

const added = tasks.Notify.new()
const written = tasks.Notify.new()

pub fn line(message: LogLine) { verbatim(Str(message)) }

// Logs text that's already safe to print as one line, such as JSON, however long it is.
pub fn verbatim(text: Str) {
  Logbook.add(text)
  added.wake_all()
}

// Logs that a tablet's message was ignored, or only counts it if the log is far behind.
pub fn complaint(message: LogLine) {
  Logbook.add_complaint(Str(message))
  added.wake_all()
}

// Writes the lines to standard error, until the task is canceled. If a write fails, there's nowhere
// left to say so.
pub fn write_lines() {
  if shares_stream_with_reports() {
    // A write may go out in parts, so it has to take turns with the reports' writes.
    write_each(text => io.write_stdout("{text}\n") catch _ {})
  } else if Exec.standard_stream(:error) is :ok(connection) {
    write_each(text => _ = Net.write(connection, "{text}\n"))
  } else {
    write_each(text => io.print_error(text))
  }
}

// That's so in a terminal, or after `2>&1`. If there's no telling, the log keeps to its own stream.
fn shares_stream_with_reports() -> Bool {
  io.is_same_file("/dev/stdout", "/dev/stderr") catch _ { false }
}

fn write_each(write: fn(Str)) {
  while added.wait_for_item(() => Logbook.oldest()) is :ok(text) {
    write(text)
    if tasks.is_canceled() { return }
    Logbook.remove_oldest()
    written.wake_all()
  }
}

// Waits until every line has been written. After a cancel, it gives up once `grace` has passed.
pub fn flush(grace: Duration) {
  if not wait_until_written() { _ = tasks.uncanceled(grace, () => wait_until_written()) }
}

fn wait_until_written() -> Bool { written.wait_until(forever, () => Logbook.is_empty()) }
