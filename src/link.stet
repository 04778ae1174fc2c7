// The link to one judge's tablet. Each message is one UDP datagram of JSON, which may be lost,
// repeated or overtaken. Each link has its own socket, which hears only from that tablet, so the
// socket says which judge a reply is from.
import json { Json }
import net
import sockets { Datagrams }
import tasks
import ./desk { Desk, RoundClock }
import ./inbox { Inbox }
import ./ledger { Receipt }
import ./logbook { Logbook }
import ./plan { Tablet }

const max_datagram_bytes = 65_536

// A reserve may get hundreds of assignments at once, which would overflow a tablet's buffer.
const pause_between_sends = 1ms

// With this time limit, a socket is read but not waited for. With 0s it wouldn't be read at all.
const no_wait = 1us

// A socket holds one error at a time, ahead of its messages. If it gives this many in a row, the
// system isn't letting it be read, and no deadline waits for it.
const max_errors_in_a_row = 100

type ToTablet = assignment(Assignment) | receipt(Receipt)
data Assignment { project: Text, judge: Text }
ToTablet is Json { tag = :member("type") }

type FromTablet = ack(Ack) | score(Score)
data Ack { project: Text }
data Score { project: Text, points: Int }
FromTablet is Json { tag = :member("type") }

type Link { judge: Text, socket: net.Socket, clock: RoundClock, resend_every: Duration }

// Talks to the tablet until the task is canceled.
pub fn serve(tablet: Tablet, clock: RoundClock, resend_every: Duration) {
  // Whatever comes from this tablet is its own judge's.
  claim before Desk.record_score(_, judge, _, _) { judge == tablet.judge }
  claim before Desk.acknowledge(_, judge) { judge == tablet.judge }

  // The only receipts that go out are those that the desk has released.
  claim before Link.send(_, message) {
    if message is :receipt(receipt) { Desk.take_receipt(_) returned some(receipt) }
  }

  socket = open_socket(tablet, resend_every) else return

  // A system that can't stamp a reply with its arrival leaves it to count from when it's read.
  _ = Datagrams.set_option(socket, :timestamps, :on)
  link = Link { judge: tablet.judge, socket, clock, resend_every }

  // The tablet can't have replied yet, since it learns where to from its first assignment.
  inbox.mark_read(tablet.judge, clock.now())
  tasks.all(
    () => link.send_assignments(),
    () => {
      link.receive_replies()
      inbox.leave(tablet.judge)
    },
    () => link.send_receipts(),
  )
}

// A tablet's name may not resolve until it joins the network, so this tries until it's canceled.
fn open_socket(tablet: Tablet, retry_every: Duration) -> net.Socket? {
  var has_warned = false
  loop {
    reason: LogLine = match Udp.connect(tablet.address.host, tablet.address.port) {
      :ok(socket) => return socket
      :canceled => return none
      :refused(cause) => "{cause}"
      :denied => "it isn't allowed"
      :too_many => "too many sockets are open"
      :timed_out | :malformed => "its name couldn't be looked up"
    }

    if not has_warned {
      logbook.line("can't reach the tablet of {tablet.judge} yet: {reason}")
    }

    has_warned = true
    if tasks.sleep(retry_every) is not :woke { return none }
  }
}

// A send that fails is like a datagram that's lost. The assignment is sent again, and a tablet
// without a receipt repeats its score.
fn Link.send(self, message: ToTablet) { _ = Udp.write(@socket, json.encode(message)) }

data Resend { project: Text, at: Duration }

fn Link.send_assignments(self) {
  claim before Link.send(_, message) {
    message is :assignment(sent)
      and sent.judge == @judge
      and last Desk.needs_sending(sent.project, @judge, _) returned true
  }

  var resends = Deque<Resend>()  // The soonest is first, since they all wait equally long.
  while @wait_for_turn(edit resends) is some(name) {
    if not Desk.needs_sending(name, @judge, @clock.now()) { continue }
    @send(:assignment(Assignment { project: name, judge: @judge }))
    resends.push_back(Resend { project: name, at: @clock.now() + @resend_every })
    _ = tasks.sleep(pause_between_sends)
  }
}

// Waits until an assignment is new or due to be resent, and returns its project. Returns none if
// the task is canceled.
fn Link.wait_for_turn(self, edit resends: Deque<Resend>) -> Text? {
  timeout = if resends.first() is some(resend) { resend.at - @clock.now() } else { forever }
  var fresh: Text? = none
  _ = desk.assigned_to(@judge).wait_until(timeout, () => {
    fresh = Desk.take_assignment(@judge)
    fresh is not none
  })

  if tasks.is_canceled() { return none }
  fresh else resends.pop_front()?.project
}

fn Link.receive_replies(self) {
  // A score counts from when its own datagram arrived.
  claim before Desk.record_score(_, _, _, now) {
    last Datagrams.receive returned :ok(received)
      and RoundClock.arrival_of(_, received) returned now
  }

  // Every message that's read is handled. Apart from complaints, the log gets only a line for each
  // new score, and one if the socket fails.
  claim Link.handle_reply.calls.size == Datagrams.receive.calls.count(call => call.result is :ok(_))
  claim Logbook.add.calls.size
    <= Desk.record_score.calls.count(call => call.result is :recorded) + 1

  // It has read up to a time only if it has handled a message that arrived then, or if it went to
  // the socket after that time and got none.
  claim before inbox.mark_read(judge, time) {
    judge == @judge and last Datagrams.receive returned outcome and match outcome {
      :ok(received) => RoundClock.arrival_of(_, received) returned time
        and last Link.handle_reply(_, _, time) returned _
      :timed_out | :failed(_) => last RoundClock.now returned time
        and after RoundClock.now returned _ { Datagrams.receive called }
      :canceled | :malformed => false
    }
  }

  // Every deadline waits for this task, so it mustn't wait for room to send.
  claim never uses Udp.write

  var errors_in_a_row = 0

  // Yielding lets deadlines and other tablets have a turn, however fast this one sends.
  while tasks.yield_now() {
    var datagram = List<u8>()
    began = @clock.now()
    is_behind = Inbox.is_behind(@judge)
    outcome = @receive(edit datagram, is_behind)
    errors_in_a_row = if is_behind and outcome is :failed(_) { errors_in_a_row + 1 } else { 0 }
    match outcome {
      :ok(received) => {
        arrived = @clock.arrival_of(received)
        @handle_reply(datagram, arrived)
        inbox.mark_read(@judge, arrived)  // A socket gives its messages in order of arrival.
      }
      :timed_out => inbox.mark_read(@judge, began)
      :canceled => {}
      :failed(:closed) | :malformed => {
        // The rest of the round goes on, and reserves take over this judge's projects.
        logbook.line("can't hear the tablet of {@judge} any more: its socket has failed")
        return
      }
      // An earlier message wasn't delivered, as when the tablet is off.
      :failed(_) => if errors_in_a_row >= max_errors_in_a_row { inbox.mark_read(@judge, began) }
    }
  }
}

// A link that's behind asks the socket itself, and times out if that's empty. Being left asleep
// shows nothing, since the runtime wakes only so many sockets' tasks in each turn.
fn Link.receive(self, edit datagram: List<u8>, is_behind: Bool) -> Datagrams.receive {
  tasks.limit_waits(if is_behind { no_wait } else { forever }, () => {
    tasks.cancel_on_wake(
      inbox.asked,
      () => Datagrams.receive(@socket, edit datagram, max_datagram_bytes),
    )
  })
}

fn Link.handle_reply(self, datagram: [u8], arrived: Duration) {
  // The round is told just what the message says, and of every message that can be read.
  claim before Desk.record_score(name, _, points, _) {
    json.decode<FromTablet> returned :score(Score { project: name, points })
  }

  claim before Desk.acknowledge(name, _) {
    json.decode<FromTablet> returned :ack(Ack { project: name })
  }

  claim json.decode<FromTablet>(datagram) failed _
    or Desk.record_score called
    or Desk.acknowledge called

  // Each unreadable message is one complaint about this tablet. Only a new score adds any other
  // line.
  claim Logbook.add_complaint.calls.size == if json.decode<FromTablet> failed _ { 1 } else { 0 }
  claim before Logbook.add_complaint(judge, _) { judge == @judge }
  claim Logbook.add.calls.size == if Desk.record_score returned :recorded { 1 } else { 0 }

  reply = json.decode<FromTablet>(datagram) catch e {
    logbook.complaint(@judge, "ignored a message from the tablet of {@judge}: {e}")
    return
  }

  match reply {
    :ack(ack) => Desk.acknowledge(ack.project, @judge)
    :score(score) => @handle_score(score, arrived)
  }
}

fn Link.handle_score(self, score: Score, arrived: Duration) {
  // The score goes to the round as it came, as this judge's, and with the time that it arrived.
  claim before Desk.record_score(name, judge, points, now) {
    name == score.project and judge == @judge and points == score.points and now == arrived
  }

  // A receipt tells the judge what really became of it.
  claim before Desk.hold_receipt(receipt) {
    receipt.project == score.project
      and receipt.judge == @judge
      and last Desk.record_score returned answer
      and answer == receipt.verdict
  }

  verdict = Desk.record_score(score.project, @judge, score.points, arrived)
  if verdict is :recorded {
    desk.changed.wake_all()
    logbook.line("{score.project}: {@judge} scored {score.points}")
  }

  Desk.hold_receipt(Receipt { project: score.project, judge: @judge, verdict })
  desk.receipts_for(@judge).wake_all()
}

// Sends each held receipt, once any record bears it out.
fn Link.send_receipts(self) {
  loop {
    while Desk.take_receipt(@judge) is some(receipt) { @send_receipt(receipt) }
    if tasks.is_canceled() { return }
    _ = desk.receipts_for(@judge).wait()
  }
}

// The round's last score ends the link's tasks, and its judge should still get a receipt.
fn Link.send_receipt(self, receipt: Receipt) { as_cleanup(() => @send(:receipt(receipt))) }
