// How far each link has read. A reply counts from its arrival, so the round can't act on a time
// until every link has said that it has read all that came before.
import tasks

pub type ReadMarks {
  read_to: Map<Text, Duration> = Map(),  // for each judge whose socket is being listened to
  wanted: Duration = 0s,
}

pub fn ReadMarks.new() -> ReadMarks { ReadMarks {} }

fn ReadMarks.set_read_to(edit self, judge: Str, time: Duration) { @read_to[judge] = time }

fn ReadMarks.remove(edit self, judge: Str) { _ = @read_to.swap_remove(judge) }

fn ReadMarks.want(edit self, time: Duration) { @wanted = time }

fn ReadMarks.is_behind(self, judge: Str) -> Bool {
  @read_to.get(judge) is some(reached) and reached < @wanted
}

fn ReadMarks.have_all_read_to(self, time: Duration) -> Bool {
  claim result == every _, reached in @read_to { reached >= time }

  @read_to.all((_, reached) => reached >= time)
}

pub shared port Inbox = ReadMarks { set_read_to, remove, want, is_behind, have_all_read_to }

// This is woken when a link that's waiting for its tablet may have fallen behind.
pub const asked = tasks.Notify.new()

const answered = tasks.Notify.new()

// Says that the judge's link has handled every message that arrived before `time`. From its first
// call, the link is waited for until it leaves.
pub fn mark_read(judge: Str, time: Duration) {
  Inbox.set_read_to(judge, time)
  answered.wake_all()
}

pub fn leave(judge: Str) {
  Inbox.remove(judge)
  answered.wake_all()
}

// Waits until the links have handled every message that arrived before `time`, or returns false if
// the task is canceled. A flood of newer messages can't put that off.
pub fn catch_up(time: Duration) -> Bool {
  claim if result { Inbox.have_all_read_to(time) returned true }

  Inbox.want(time)
  asked.wake_all()
  answered.wait_until(forever, () => Inbox.have_all_read_to(time))
}
