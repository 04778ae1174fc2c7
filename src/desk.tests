import fake_net { FakeUdp, Network }
import net

const noon = Moment.from_seconds(1_800_000_000)

// A clock whose reader is held up for the next of `pauses` before each reading.
shared type PausingClock {
  pauses: Deque<Duration> = Deque(),
  elapsed: Duration = 0s,
  zero: MonotonicTime,
}

fn PausingClock.read(edit self) -> Duration {
  @elapsed += @pauses.pop_front() else 0s
  @elapsed
}

PausingClock is Clock {
  forward monotonic_micros

  fn now(edit self) -> Moment { noon + @read() }
  fn monotonic(edit self) -> MonotonicTime { @zero + @read() }
}

with Network = fake_net.new_fake_network(fake_net.no_faults), Udp = FakeUdp {}

// Only a socket can make a sender.
fn stamped(time: Moment) -> sockets.Received {
  socket = net.listen_udp("127.0.0.1", 7001)
  _ = Udp.send(socket, "127.0.0.1", 7001, "")
  var datagram = List<u8>()
  :ok(size, sender) = Udp.receive(socket, edit datagram, 1) else panic("it was just sent")
  sockets.Received { size, sender, sent_to: sender, time }
}

// Returns the time that's worked out for a datagram that arrived a minute into the round.
fn arrival_after(pauses: [Duration]) -> Duration {
  received = stamped(noon + 1m)
  with Clock = PausingClock { zero: Clock.monotonic(), pauses: Deque.of([0s] + pauses) } {
    clock = RoundClock.new(0s)
    Clock.elapsed = 1m
    clock.arrival_of(received)
  }
}

test "a pause just after the date is read doesn't make a reply late" {
  expect arrival_after([0s, 2s]) == 1m
}

type Pause = Duration where 0s <= it <= 24h

test "no pauses, wherever they fall, make a reply later than it was" (pauses: [Pause; 8]) {
  expect arrival_after(pauses) <= 1m
}

test "one pause, wherever it falls, doesn't move a reply either way" (pause: Pause) {
  expect arrival_after(List.filled(each(0..8), 0s) + [pause]) == 1m
}
