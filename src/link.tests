// How the real main resends assignments, and copes with tablets that are off and sockets that fail.
import net
import tasks
import unix
import server/scenarios { run_command, start_command, udp_listen_at, wait }
import ./main
import ./scene {
  ProjectSetup, Setup, accept, assignment, next_message, report, score, start_round, usual_round,
  with_round,
}

type FailingSockets {}

FailingSockets is Datagrams {
  forward open, set_option, get_option, bind, connect, listen, accept, local_address, accept_sender
  forward set_permissions, join_multicast, leave_multicast, send, send_path, reply_from
  forward receive_local

  fn receive(self, _socket: net.Socket, edit _into: List<u8>, _limit: Int) -> Datagrams.receive {
    if tasks.deadline_left() > 1s { _ = tasks.sleep(1s) }  // Otherwise no time would ever pass.
    :failed(:other)
  }
}

test "an assignment is resent until it's acknowledged" with scenarios {
  with_round(usual_round, () => {
    _ = start_round()
    for _ in 0..3 {
      expect next_message("ann") == assignment("ann")
      expect next_message("ann", 4500ms) == ""
    }

    accept("ann")
    expect next_message("ann", 30s) == ""
  })
}

test "each of a judge's assignments is resent on its own time, by default every 2 seconds"
    with scenarios {
  // Ray has magnets from the start, and is added to volcano half a second later.
  magnets = ProjectSetup { name: "magnets", judges: ["ann", "bo", "ray"], cutoff_seconds: 99s }
  setup = Setup { ..usual_round, answer_within_seconds: 0.5s, resend_every_seconds: none }
  with_round(setup.with_project(magnets), () => {
    _ = start_round()
    for _ in 0..3 {
      expect next_message("ray", 200ms) == assignment("ray", "magnets")
      expect next_message("ray", 400ms) == ""
      expect next_message("ray", 200ms) == assignment("ray")
      expect next_message("ray", 1400ms) == ""
    }
  })
}

test "a tablet that's switched on late still gets its assignment" with scenarios {
  with_round(usual_round, () => {
    _ = start_command("round.json")
    wait(22s)
    udp_listen_at("ann", 7001)
    expect next_message("ann", 5s) == assignment("ann")
    expect score("ann", 90) == "recorded"
  })
}

test "a socket that can't be opened is tried again" with scenarios {
  with_round(usual_round, () => {
    Udp.connect.answer_next(:too_many)
    process = start_round()
    for judge in ["ann", "bo", "cy"] { expect next_message(judge, 6s) == assignment(judge) }
    expect process.stderr().contains("too many sockets are open")
  })
}

test "a signal ends the round while a socket is still being tried" with scenarios {
  with_round(usual_round, () => {
    Udp.connect.answer_next(each(:denied, :too_many, :malformed))
    process = start_round()
    wait(1s)
    process.signal(:term)
    expect process.wait_for_exit(1s) == Int(unix.SignalKind.term.exit_code())
    expect process.stdout() == report("incomplete", [])
  })
}

test "a tablet is still heard after the network reports an error, or without stamps"
    with scenarios {
  with_round(usual_round, () => {
    Datagrams.set_option.answer_next(:failed(:absent))
    Datagrams.receive.answer_next(:failed(each(:refused, :unreachable, :denied, :other)))
    _ = start_round()
    for judge in ["ann", "bo", "cy"] { accept(judge) }
    for judge in ["ann", "bo", "cy"] { expect score(judge, 5) == "recorded" }
  })
}

test "a socket that fails doesn't end the round" with scenarios {
  with_round(usual_round, () => {
    Datagrams.receive.answer_next(:failed(:closed))
    outcome = run_command("round.json")
    expect outcome.stderr.contains("its socket has failed")
    expect outcome.exit_code == 1 and outcome.stdout == report("incomplete", [])
  })
}

test "sockets that give nothing but errors don't hold up a cutoff" with scenarios {
  scenarios.run(
    () => with Datagrams = FailingSockets {} { main.main() },
    autostart: false,
    files: [("round.json", json.encode(usual_round))],
    () => { expect start_round().wait_for_exit(181s) == 1 },
  )
}
