// What the real main does with `--extra-time`, first without a record and then with one.
import tasks
import server/scenarios { run_command, set_disk_fault, start_command, wait, write_file }
import ./journal { Entry, Start }
import ./project { Change, Event }
import ./record_scene {
  add_cut_short_write, expect_refused, expect_unscored, first_version, judges, kill, play, recorded,
  save_two_scores, two_projects, two_reserves, write_lines,
}
import ./scene {
  Setup, accept, assignment, next_message, report, score, start_round, usual_round, with_round,
}

// In this round, only extra time lets anyone become overdue.
const short_round = Setup {
  ..two_projects.with_cutoff("volcano", 0.8s).with_cutoff("magnets", 0.4s),
  answer_within_seconds: 1.4s,
  resend_every_seconds: 0.1s,
}

const before_extra_time: List<Text> = [
  `collect record 1: 119 3776b681 {"fingerprint":"6c48703d71fa0bfbb331c42a73b012ea6a3e23d5df749b1c7d435685df693a12","date":"2099-01-06T09:00:00.000001Z"}`,
  `123 3b434f44 {"date":"2099-01-06T09:00:00.101001Z","time":0.101,"changes":[{"at":0.1,"project":"volcano","event":{"scored":["bo",80]}}]}`,
]

// Writes a record of `two_projects` that has this extra time at its start, and then these entries.
fn write_record(extra_time: Duration?, entries: [Entry]) {
  start = journal.read(first_version).start else panic("it has one")
  var checksum: u32 = 0
  var contents = Start { ..start, date: Clock.now(), extra_time }.encode(edit checksum)
  for entry in entries { contents.append(entry.encode(edit checksum)) }
  write_file("round.rec", contents)
}

fn entry_at(time: Duration, extra_time: Duration?, name: Str, event: Event) -> Entry {
  Entry {
    date: Clock.now(),
    time,
    extra_time,
    changes: [Change { at: time, project: name, event }],
  }
}

test "extra time that isn't a number above 0 is refused" with scenarios {
  with_round(usual_round, () => {
    seconds = each("0", "0.0", "-0", "-5", "soon", "20m", "5s", "1,5", "nan", "inf", "")
    outcome = run_command("round.json {each("", "--record round.rec ")}--extra-time {seconds}")
    expect outcome.exit_code == 2 and outcome.stdout == ""
    expect outcome.stderr.contains("--extra-time")
    expect Udp.write never called and scenarios.read_file("round.rec") is none
  })
}

test "with extra time, resends, reserves and scores go on until the later cutoff" with scenarios {
  with_round(usual_round.with_cutoff("volcano", 2s), () => {
    process = start_round("round.json --extra-time 88.5")
    accept("bo")
    expect next_message("ray", 59s) == "" and next_message("ray", 2s) == assignment("ray")
    while next_message("ann", 1ms) != "" {}
    expect next_message("ann", 6s) == assignment("ann")

    wait(25s)
    expect score("bo", 80) == "recorded"
    expect process.wait_for_exit(300ms) is none and process.wait_for_exit(300ms) == 1
    expect process.stdout() == report("incomplete", [(2, "bo", 80)])
    expect process.stderr().starts_with("extra time in seconds: 88.5\n")
    expect process.stderr().count("extra time") == 1
  })
}

test "any extra time above 0 is saved and logged, and a project still closes early" with scenarios {
  with_round(two_reserves, () => {
    (seconds, logged) = each(
      ("1200.0", "1200"),
      ("0.29", "0.29"),
      ("1e3", "1000"),
      ("0.0000001", "0.000001"),
      ("99999999999.25", "99999999999.25"),
      ("1e30", "1152921504606.847"),
    )
    process = start_round("{recorded} --extra-time {seconds}")
    for judge in ["ann", "bo", "cy"] { accept(judge) }
    for judge in ["ann", "bo", "cy"] { expect score(judge, 5) == "recorded" }
    expect process.wait_for_exit(1s) == 0

    for option in ["", "--extra-time {seconds}"] {
      outcome = run_command("{recorded} {option}")
      expect outcome.exit_code == 0
      expect outcome.stderr.lines()[2] == "extra time in seconds: {logged}"
    }
  })
}

test "extra time is kept by the record, where it can be raised but not lowered" with scenarios {
  with_round(short_round, () => {
    expect_unscored("round.json --extra-time 1.5", ["magnets", "volcano"], "overdue")
    expect_unscored("{recorded} --extra-time 1.5", ["magnets", "volcano"], "overdue")
    expect_unscored("{recorded} --extra-time 1.5", ["volcano", "magnets"], "carrying")
    expect_refused("round.json", "round.rec", "already has more extra time", "--extra-time 1")
    expect_unscored(recorded, ["volcano", "magnets"], "extra time in seconds: 1.5\n")

    expect_unscored("{recorded} --extra-time 60", ["volcano", "magnets"], "seconds: 60\n")
    add_cut_short_write()
    expect_refused("round.json", "round.rec", "already has more extra time", "--extra-time 1.5")
    expect_unscored(recorded, ["volcano", "magnets"], "extra time in seconds: 60\n")

    short_round.with_cutoff("volcano", 2.3s).with_cutoff("magnets", 1.9s).write("raised.json")
    options = each("", "--extra-time 1", "--extra-time 60")
    expect_refused("raised.json", "round.rec", "is the record of a different round", options)
  })
}

test "extra time gives back an outage that ran past the cutoff, and later runs keep it"
    with scenarios {
  with_round(usual_round.with_cutoff("volcano", 3600s), () => {
    started = Clock.monotonic()
    first = start_round(recorded)
    accept("bo")
    expect score("bo", 80) == "recorded"
    wait(3000s)
    kill(first)
    wait(1200s)

    second = start_command("{recorded} --extra-time 1200")
    for judge in ["ann", "cy", "ray"] { accept(judge) }
    expect next_message("bo", 1ms) == "" and score("cy", 70) == "recorded"
    kill(second)

    (option, total) = each(("", 1200s), ("--extra-time 1200", 1200s), ("--extra-time 1300", 1300s))
    resumed_at = Clock.monotonic() - started
    third = start_command("{recorded} {option}")
    accept("ray")
    left = 3600s + total - (Clock.monotonic() - started)
    expect third.wait_for_exit(left - 500ms) is none and score("ray", 60) == "recorded"
    expect third.wait_for_exit(1s) == 0
    expect third.stdout() == report("closed", [(2, "bo", 80), (3, "cy", 70), (4, "ray", 60)])
    expect third.stderr().lines() == [
      "carrying on the round; scores saved: 2",
      "the round's clock resumes at second {resumed_at.seconds()}",
      "extra time in seconds: {total.seconds()}",
      `"volcano": ray scored 60`,
      "1 closed, 0 incomplete",
    ]
  })
}

test "extra time reopens no project that has finished, nor one that it's too short for"
    with scenarios {
  with_round(two_reserves, () => {
    save_two_scores()
    wait(1h)
    incomplete = report("incomplete", [(2, "bo", 80), (3, "cy", 70)])
    expect run_command("{recorded} {each("", "--extra-time 60")}").stdout == incomplete

    later = start_command("{recorded} --extra-time 9000")
    expect later.wait_for_exit(1s) == 1 and later.stdout() == incomplete
    expect next_message("ann") == ""
  })
}

test "a record from before there was extra time can be given some" with scenarios {
  with_round(short_round, () => {
    write_lines(before_extra_time)
    outcome = run_command("{recorded} --extra-time 1.5")
    expect outcome.exit_code == 1 and outcome.stderr.contains("overdue")
    expect outcome.stdout
      == report("incomplete", [], "magnets") + report("incomplete", [(2, "bo", 80)])
  })
}

test "each saved change is replayed with the extra time that it was made with" with scenarios {
  with_round(two_projects, () => {
    write_record(1s, [
      entry_at(2s, none, "magnets", :cut_off),
      entry_at(5s, 10.5s, "volcano", :scored("bo", 80)),
    ])
    process = start_command(recorded)
    expect process.wait_for_exit(6900ms) is none and process.wait_for_exit(200ms) == 1
    expect process.stdout().ends_with(report("incomplete", [(2, "bo", 80)]))
    expect process.stderr().lines()[..3] == [
      "carrying on the round; scores saved: 1",
      "the round's clock resumes at second 5",
      "extra time in seconds: 10.5",
    ]
  })
}

test "a record in which the extra time goes down is damaged" with scenarios {
  with_round(two_projects, () => {
    write_record(2s, [entry_at(1s, 1s, "volcano", :scored("bo", 80))])
    expect_refused("round.json", "round.rec", "is damaged at line 2")
    write_record(none, [
      entry_at(1s, 2s, "volcano", :scored("bo", 80)),
      entry_at(1s, 1s, "volcano", :scored("cy", 70)),
    ])
    expect_refused("round.json", "round.rec", "is damaged at line 3")
    write_record(-1s, [])
    expect_refused("round.json", "round.rec", "is damaged at line 1")
  })
}

test "nothing is sent until the extra time is saved" with scenarios {
  with_round(two_reserves, () => {
    if each(false, true) { save_two_scores() } else { scene.switch_on_tablets() }
    set_disk_fault(:slow(20s))
    _ = start_command("{recorded} --extra-time 600")
    expect next_message("ann", 5m) == assignment("ann")
    scenarios.power_loss()
    set_disk_fault(:ok)
    expect run_command(recorded).stderr.contains("extra time in seconds: 600\n")
  })
}

test "however the worker stops, the next run has the extra time that it acted on" with scenarios {
  set_time_limit(120s)
  with_round(two_reserves, () => {
    scene.switch_on_tablets()
    carries_on = each(false, true)
    if carries_on {
      earlier = start_command("{recorded} --extra-time 10")
      accept("ann")
      kill(earlier)
      add_cut_short_write()
      wait(200s)
    }

    (first, heard) = simulate(() => {
      process = start_command("{recorded} --extra-time 600")
      (process, tasks.map(judges, judge => play(judge)))
    })

    scenarios.power_loss()
    second = start_command(recorded)
    wait(1s)
    logged = second.stderr().lines().filter(line => line.starts_with("extra time"))
    if heard.any(what => what is not :nothing) or first.stderr().contains("extra time") {
      expect logged == ["extra time in seconds: 600"] and second.wait_for_exit(6m) is none
    } else if logged != ["extra time in seconds: 600"] {
      expect logged == if carries_on { ["extra time in seconds: 10"] } else { [] }
    }

    is_closed = second.wait_for_exit(15m) == 0
    expect is_closed == second.stdout().contains("closed")
    expect is_closed or second.exit_code() == 1
  })
}
