// What the real main keeps of a round when it's stopped and run again on the same record.
import json
import tasks
import unix
import server/scenarios { CommandResult, run_command, start_command, wait, write_file }
import ./record_scene {
  add_cut_short_write, drop_unread_messages, expect_unscored, judges, kill, play, recorded,
  two_projects, two_reserves,
}
import ./scene {
  ProjectSetup, accept, assignment, next_message, report, score, start_round, usual_round,
  with_round,
}

// `two_projects`, with another layout, a new tablet for sue and another time between resends.
const moved = `
  {"projects": [
     {"conflicts": ["ray"], "cutoff_seconds": 1.50, "judges": ["ann","bo","cy"], "name": "volcano"},
     {"conflicts": [], "cutoff_seconds": 7e-1, "judges": ["ann","bo","cy"], "name": "magnets"}],
   "judges": [{"name": "ann", "tablet": "127.0.0.1:7001"}, {"name": "bo", "tablet": "127.0.0.1:7002"},
              {"name": "cy", "tablet": "127.0.0.1:7003"}, {"name": "ray", "tablet": "127.0.0.1:7005"},
              {"tablet": "127.0.0.1:7009", "name": "sue"}],
   "resend_every_seconds": 0.5, "reserves": ["ray", "sue"], "answer_within_seconds": 0.2}
  `

test "a later run reports the saved round in the round file's order, even if tablets have moved"
    with scenarios {
  with_round(two_projects, () => {
    if each(false, true) { write_file("round.rec", "") }
    expect_unscored(recorded, ["magnets", "volcano"], "overdue")
    expect_unscored(recorded, ["volcano", "magnets"], "carrying on the round; scores saved: 0\n")

    write_file("moved.json", moved)
    expect_unscored("moved.json --record round.rec", ["volcano", "magnets"], "carrying")
    expect_unscored("moved.json", ["magnets", "volcano"], "overdue")
  })
}

test "after a kill, the round has its scores and its reserves" with scenarios {
  with_round(two_reserves, () => {
    first = start_round(recorded)
    for judge in ["ann", "bo", "cy"] { accept(judge) }
    expect score("bo", 80) == "recorded"
    wait(60s)
    for judge in ["zed", "ray"] { accept(judge) }
    expect score("zed", 60) == "recorded"
    kill(first)

    second = start_command(recorded)
    for judge in ["ann", "cy", "ray"] { accept(judge) }
    expect next_message("bo", 20s) == "" and next_message("zed") == "" and next_message("ann") == ""
    expect score("ray", 50) == "recorded" and score("cy", 70) == "recorded"
    expect second.wait_for_exit(90s) is none and second.wait_for_exit(10s) == 0

    closed = report("closed", [(2, "bo", 80), (3, "cy", 70), (4, "zed", 60)])
    expect second.stdout() == closed
    expect second.stderr().lines() == [
      "carrying on the round; scores saved: 2",
      "the round's clock resumes at second 60",
      `"volcano": ray scored 50`,
      `"volcano": cy scored 70`,
      "1 closed, 0 incomplete",
    ]

    scenarios.move_clock(each(0s, -24h))
    expect run_command(recorded) == CommandResult {
      stdout: closed,
      stderr: "carrying on the round; scores saved: 4\n"
        + "the round's clock resumes at second 180\n1 closed, 0 incomplete\n",
    }
  })
}

test "a project that a signal reports as incomplete stays open for the next run" with scenarios {
  with_round(two_reserves, () => {
    first = start_round(recorded)
    for judge in ["ann", "bo", "cy"] { accept(judge) }
    expect score("bo", 80) == "recorded"
    first.signal(:term)
    expect first.wait_for_exit(1s) == Int(unix.SignalKind.term.exit_code())
    expect first.stdout() == report("incomplete", [(2, "bo", 80)])

    second = start_command(recorded)
    for judge in ["ann", "cy"] { accept(judge) }
    expect score("ann", 90) == "recorded" and score("cy", 70) == "recorded"
    expect second.wait_for_exit(1s) == 0
    expect second.stdout() == report("closed", [(1, "ann", 90), (2, "bo", 80), (3, "cy", 70)])
  })
}

test "a repeat of a saved score is already scored, and a new tablet gets its judge's assignments"
    with scenarios {
  setup = usual_round.with_project(ProjectSetup { name: "magnets", cutoff_seconds: 99s })
  with_round(setup, () => {
    first = start_round(recorded)
    for _ in 0..2 { expect next_message("bo") != "" }
    expect score("bo", 80) == "recorded"
    kill(first)

    setup.with_tablet("bo", "127.0.0.1:7009").write()
    scenarios.udp_listen_at("bo's spare", 7009)
    _ = start_command(recorded)
    for _ in 0..2 {
      expect next_message("bo's spare", 6s) == assignment("bo", "magnets")
    }

    expect score("bo's spare", 10) == "already_scored" and next_message("bo") == ""
  })
}

test "a judge keeps their deadline, unless it's within two resends of the restart" with scenarios {
  with_round(two_reserves, () => {
    first = start_round(recorded)
    accept("ann")
    kill(first)
    (downtime, until_overdue) = each((20s, 40s), (55s, 10s), (100s, 10s))
    wait(downtime)
    _ = start_command(recorded)
    expect next_message("zed", until_overdue - 500ms) == ""
    expect next_message("zed") == assignment("zed")
  })
}

test "no cutoff moves, whether it passes while the worker is down or soon after" with scenarios {
  with_round(two_reserves, () => {
    first = start_round(recorded)
    accept("bo")
    expect score("bo", 80) == "recorded"
    kill(first)
    (downtime, left) = each((175s, 5s), (1h, 0s))
    wait(downtime)

    second = start_command(recorded)
    if left > 0s { expect second.wait_for_exit(left - 500ms) is none }
    expect second.wait_for_exit(1s) == 1 and next_message("zed") == ""

    incomplete = report("incomplete", [(2, "bo", 80)])
    expect second.stdout() == incomplete
    scenarios.move_clock(-2h)
    expect start_command(recorded).wait_for_exit(1s) == 1
    expect run_command(recorded).stdout == incomplete
  })
}

test "if the date is set back, the clock resumes at the last save and then runs by the new date"
    with scenarios {
  with_round(two_reserves, () => {
    first = start_round(recorded)
    accept("bo")
    wait(50s)
    expect score("bo", 80) == "recorded"
    kill(first)

    scenarios.move_clock(-24h)
    second = start_command(recorded)
    accept("ann")
    kill(second)
    wait(30s)
    third = start_command(recorded)
    expect third.wait_for_exit(99s) is none and third.wait_for_exit(1s) == 1
  })
}

test "however the worker stops, the next run bears out its receipts, assignments and reports"
    with scenarios {
  set_time_limit(120s)
  with_round(two_reserves, () => {
    scene.switch_on_tablets()
    carries_on = each(false, true)
    if carries_on {
      earlier = start_command(recorded)
      accept("ann")
      kill(earlier)
      add_cut_short_write()
    }

    (first, heard) = simulate(() => {
      process = start_command(recorded)
      played = tasks.map(judges, judge => play(judge))
      _ = process.wait_for_exit(4m)
      (process, played)
    })

    // With the date set back, the next run can't work out for itself what it should have been told.
    scenarios.power_loss()
    scenarios.move_clock(-24h)
    drop_unread_messages()
    second = start_command(recorded)
    wait(1s)
    has_finished = second.exit_code() is not none
    resent = judges.map(judge => next_message(judge, 1ms) == assignment(judge))
    if not has_finished { second.signal(:term) }
    exit_code = second.wait_for_exit(1s)

    // These tablets don't repeat a score that's lost, so the project may be short at its cutoff.
    is_closed = second.stdout().contains("closed")
    expect exit_code == if is_closed { 0 } else if has_finished { 1 } else { 143 }

    scores = json.parse(second.stdout()).at("scores").items().map(score => score.json())
    for at, judge in judges {
      has_score = scores.has("\{\"rank\":{at + 1},\"judge\":\"{judge}\",\"points\":5}")
      match heard[at] {
        :nothing => {}
        :assignment => expect has_score or resent[at] or has_finished
        :receipt => expect has_score
      }
    }

    if first.stdout().contains("closed") or first.exit_code() == 1 {
      expect has_finished and second.stdout() == first.stdout()
    }
  })
}
