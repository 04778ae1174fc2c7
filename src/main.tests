// How the real main judges a round that has no record, and how that round ends.
import tasks
import unix
import server/scenarios { CommandResult, run_command, wait, write_bytes }
import ./desk { Desk }
import ./scene {
  ProjectSetup, Setup, accept, next_message, report, score, start_round, usual_round, with_round,
}

test "a project closes as soon as its first three judges have scored" with scenarios {
  with_round(usual_round, () => {
    process = start_round()
    for judge in ["ann", "bo", "cy"] { accept(judge) }
    expect score("cy", 70) == "recorded" and score("ann", 90) == "recorded"
    expect score("bo", 80) == "recorded"
    expect process.wait_for_exit(1s) == 0
    expect process.stdout() == report("closed", [(1, "ann", 90), (2, "bo", 80), (3, "cy", 70)])
  })
}

test "a reserve's score counts only if the overdue judge misses the cutoff" with scenarios {
  with_round(usual_round, () => {
    process = start_round()
    for judge in ["ann", "bo", "cy"] { accept(judge) }
    expect score("bo", 80) == "recorded" and score("cy", 70) == "recorded"
    expect next_message("ray", 59s) == ""
    accept("ray")
    expect score("ray", 60) == "recorded"
    expect next_message("zed", 118s) == "" and process.stdout() == ""

    expected = if each(true, false) {
      expect score("ann", 90) == "recorded"
      report("closed", [(1, "ann", 90), (2, "bo", 80), (3, "cy", 70)])
    } else {
      report("closed", [(2, "bo", 80), (3, "cy", 70), (4, "ray", 60)])
    }

    expect process.wait_for_exit(2s) == 0 and process.stdout() == expected
  })
}

test "if each reserve has a conflict or is already judging, the log says so" with scenarios {
  setup = Setup { ..usual_round, reserves: ["ray", "bo", "zed"] }
  with_round(setup.with_conflicts("volcano", ["ray", "zed"]), () => {
    outcome = run_command("round.json")
    expect outcome.exit_code == 1 and outcome.stdout == report("incomplete", [])
    expect outcome.stderr.lines() == [
      `"volcano": ann is overdue, and no reserve is eligible`,
      `"volcano": bo is overdue, and no reserve is eligible`,
      `"volcano": cy is overdue, and no reserve is eligible`,
      "0 closed, 1 incomplete",
    ]
  })
}

test "repeats, strangers and nonsense change nothing, and a short project keeps its scores"
    with scenarios {
  with_round(usual_round, () => {
    process = start_round()
    accept("bo")
    for nonsense in ["oops", `{"type":"score","project":"volcano","points":"x"}`] {
      expect write_bytes("bo", nonsense, 1s).body == ""
    }

    expect score("bo", 80) == "recorded" and score("bo", 10) == "already_scored"
    expect score("bo", 10, "magnets") == "not_assigned"
    expect process.wait_for_exit(4m) == 1
    expect process.stdout() == report("incomplete", [(2, "bo", 80)])
  })
}

test "after a project's cutoff, a receipt says whether the judge's score was kept" with scenarios {
  magnets = ProjectSetup { name: "magnets", judges: ["ann", "bo", "ray"], cutoff_seconds: 2s }
  with_round(usual_round.with_project(magnets), () => {
    _ = start_round()
    for judge in ["ann", "ann", "bo", "bo", "cy"] { expect next_message(judge) != "" }
    expect score("ann", 90, "magnets") == "recorded"

    wait(2s)
    expect score("ann", 90, "magnets") == "already_scored"
    expect score("bo", 80, "magnets") == "too_late"
    expect score("cy", 70, "magnets") == "not_assigned"
    expect score("bo", 80) == "recorded"
  })
}

test "the timekeeper wakes once for each deadline, even if it wakes right at the cutoff"
    with scenarios {
  with_round(Setup { ..usual_round, answer_within_seconds: each(170s, 179.999s) }, () => {
    expect run_command("round.json").stdout == report("incomplete", [])
    expect Desk.advance.calls.size == 2
  })
}

test "setting the machine's date moves no deadline and no reply" with scenarios {
  with_round(usual_round, () => {
    process = start_round()
    for judge in ["ann", "bo", "cy"] { accept(judge) }
    scenarios.move_clock(each(24h, -24h))
    expect score("bo", 80) == "recorded"
    expect process.wait_for_exit(179s) is none and process.wait_for_exit(2s) == 1
    expect process.stdout() == report("incomplete", [(2, "bo", 80)])
  })
}

test "a round with no projects ends at once" with scenarios {
  nobody = Setup { answer_within_seconds: 1s, judges: [], reserves: [], projects: [] }
  with_round(each(nobody, Setup { ..usual_round, projects: [] }), () => {
    expect run_command("round.json") == CommandResult { stderr: "0 closed, 0 incomplete\n" }
  })
}

test "a signal reports an unfinished project with all of its scores" with scenarios {
  with_round(usual_round, () => {
    process = start_round()
    for judge in ["ann", "bo", "cy"] { accept(judge) }
    expect score("bo", 80) == "recorded" and score("cy", 70) == "recorded"
    wait(1m)
    accept("ray")
    expect score("ray", 60) == "recorded"

    signal: unix.SignalKind = each(:int, :term, :hup)
    process.signal(signal)
    expect process.wait_for_exit(1s) == Int(signal.exit_code())
    expect process.stdout() == report("incomplete", [(2, "bo", 80), (3, "cy", 70), (4, "ray", 60)])
  })
}

test "when scores race with a signal, the report has just those that got a receipt" with scenarios {
  with_round(usual_round, () => {
    process = start_round()
    judges: List<Text> = ["ann", "bo", "cy"]
    for judge in judges { accept(judge) }
    (_, verdicts) = simulate(only: [], () => {
      tasks.all(() => process.signal(:term), () => tasks.map(judges, judge => score(judge, 5)))
    })

    var recorded = List<(Int, Str, Int)>()
    for at, judge in judges {
      if verdicts[at] == "recorded" { recorded.push((at + 1, judge, 5)) }
    }

    expect process.wait_for_exit(1s) == Int(unix.SignalKind.term.exit_code())
    expect process.stdout()
      == report(if recorded.size == 3 { "closed" } else { "incomplete" }, recorded)
  })
}

test "if the output fails, the reports go to standard error" with scenarios {
  with_round(usual_round, () => {
    process = start_round()
    process.close_output()
    for judge in ["ann", "bo", "cy"] { accept(judge) }
    for judge in ["ann", "bo", "cy"] { expect score(judge, 5) == "recorded" }
    expect process.wait_for_exit(1s) == 3
    expect process.stderr().contains(report("closed", [(1, "ann", 5), (2, "bo", 5), (3, "cy", 5)]))
  })
}

test "after a kill, the log has each score and each reserve" with scenarios {
  with_round(usual_round, () => {
    if each(false, true) { Exec.standard_stream.answer_next(:failed(:denied)) }
    process = start_round()
    accept("bo")
    wait(61s)
    expect score("bo", 80) == "recorded"
    process.signal(:kill)
    expect process.stderr().lines() == [
      `"volcano": ann is overdue, so ray is added`,
      `"volcano": bo is overdue, and no reserve is eligible`,
      `"volcano": cy is overdue, and no reserve is eligible`,
      `"volcano": bo scored 80`,
    ]
  })
}
