// The lines with which the real main begins its log, to say what a restart cost.
import server/scenarios { CommandResult, run_command, start_command, wait, write_file }
import ./record_scene {
  dropped_line, expect_refused, first_version, recorded, saved_bytes, two_projects, write_lines,
}
import ./scene { ProjectSetup, Setup, listed, next_message, report, score, with_round }

// Each project has a name and a cutoff, and is judged by ann, bo and cy.
fn round_of(answer_within: Duration, projects: [(Text, Duration)]) -> Setup {
  Setup {
    answer_within_seconds: answer_within,
    resend_every_seconds: 20s,
    judges: listed(["ann", "bo", "cy", "ray"]),
    reserves: ["ray"],
    projects: projects.map(((name, cutoff)) => ProjectSetup { name, cutoff_seconds: cutoff }),
  }
}

const one_project = Setup {
  answer_within_seconds: 2h,
  resend_every_seconds: 0.1s,
  judges: listed(["ann", "bo", "cy", "ray"]),
  reserves: ["ray"],
  projects: [ProjectSetup { name: "volcano", cutoff_seconds: 0.8s }],
}

// This record and the next two are dated in the future, so the clock resumes at their last write.
const one_score: List<Text> = [
  `collect record 1: 119 c7355af3 {"fingerprint":"cc4184e74ad98e886d739b37b0cd787a27e02e069214022f8620dd7dbfb9329d","date":"2099-01-06T09:00:00.000001Z"}`,
  `121 b71c484d {"date":"2099-01-06T09:00:00.100001Z","time":0.1,"changes":[{"at":0.1,"project":"volcano","event":{"scored":["bo",80]}}]}`,
]

const an_hour_in: List<Text> = [
  `collect record 1: 119 bf05afac {"fingerprint":"8eac5b9742b737735e622c27ae2a1eb364454ed16bda51c3f3b3a875c60d983c","date":"2099-01-06T09:00:00.000001Z"}`,
  `127 4739add4 {"date":"2099-01-06T10:00:00.700001Z","time":3600.7,"changes":[{"at":3600.7,"project":"volcano","event":{"scored":["bo",80]}}]}`,
]

const one_cut_off: List<Text> = [
  `collect record 1: 119 52b3efed {"fingerprint":"f793536a7282bf2a986e2245ea87ed68cf075e7f25bb3b95eb5351553c7276a3","date":"2099-01-06T09:00:00.000001Z"}`,
  `118 0e7adaf5 {"date":"2099-01-06T09:00:01.000001Z","time":1,"changes":[{"at":1,"project":"magnets","event":{"scored":["ann",93]}}]}`,
  `114 1ce1c507 {"date":"2099-01-06T09:00:02.001001Z","time":2.001,"changes":[{"at":2.001,"project":"magnets","event":"cut_off"}]}`,
  `116 1bae83c9 {"date":"2099-01-06T09:00:03.000001Z","time":3,"changes":[{"at":3,"project":"lemons","event":{"scored":["cy",75]}}]}`,
  `119 830482e7 {"date":"2099-01-06T09:00:20.000001Z","time":20,"changes":[{"at":20,"project":"volcano","event":{"scored":["bo",80]}}]}`,
]

// Magnets has closed early, and volcano has three scores, one of them a reserve's.
const years_ago: List<Text> = [
  `collect record 1: 119 e6a98d48 {"fingerprint":"f5188bbd79d747a4303a00a4e32f64fad72489676cfe49032e30171294c253e7","date":"2020-01-06T09:00:00.000001Z"}`,
  `350 1bd666aa {"date":"2020-01-06T09:00:01.000001Z","time":1,"changes":[{"at":1,"project":"magnets","event":{"scored":["ann",70]}},{"at":1,"project":"magnets","event":{"scored":["bo",71]}},{"at":1,"project":"magnets","event":{"scored":["cy",72]}},{"at":1,"project":"volcano","event":{"scored":["bo",80]}},{"at":1,"project":"volcano","event":{"scored":["cy",70]}}]}`,
  `132 a8ee12d3 {"date":"2020-01-06T09:00:10.001001Z","time":10.001,"changes":[{"at":10.001,"project":"volcano","event":{"overdue":["ann","ray"]}}]}`,
  `128 ccfda133 {"date":"2020-01-06T09:00:10.002001Z","time":10.002,"changes":[{"at":10.002,"project":"volcano","event":{"scored":["ray",60]}}]}`,
]

fn with_old_round(story: fn()) {
  names = List.filled_by(12, number => "p{number}")
  with_round(round_of(10s, (["magnets", "volcano"] + names).map(name => (copy name, 1m))), () => {
    write_lines(years_ago)
    story()
  })
}

// The first run closes magnets early, and gives volcano three scores, one of them a reserve's.
fn play_first_run() {
  first = scene.start_round(recorded)
  wait(2s)
  for judge in ["ann", "bo", "cy", "ray"] {
    while next_message(judge, 10ms) != "" {}
    if judge != "ray" { expect score(judge, 5, "magnets") == "recorded" }
    if judge != "ann" { expect score(judge, 5, "volcano") == "recorded" }
  }

  first.signal(:kill)
}

type Position = Int where 0 <= it <= first_version.size
type Zeros = Int where 0 <= it <= 400

type Minutes = Int where 1 <= it <= 6
type Downtime = Int where 1 <= it <= 3

// A run begins just after a whole minute. Cutoffs are at half past, which only a long run reaches.
data DrawnRestart { downtime: Downtime, extra_time: Minutes?, is_long: Bool, is_killed: Bool }

test "the six opening lines come in their fixed order" with scenarios {
  projects: List<(Text, Duration)> = [("volcano", 20s), ("lemons", 5s), ("magnets", 2s)]
  judges = listed(["ann", "bo", "cy", "ray", "sue"])
  with_round(Setup { ..round_of(10m, projects), judges, reserves: ["ray", "sue"] }, () => {
    write_file("round.rec", one_cut_off.join("\n") + "\n120 0bad")  // The last write is cut short.
    outcome = run_command("{recorded} --extra-time 1")
    expect outcome.exit_code == 1
    expect outcome.stdout
      == report("incomplete", [(3, "cy", 75)], "lemons")
        + report("incomplete", [(1, "ann", 93)], "magnets")
        + report("incomplete", [(2, "bo", 80)])
    expect outcome.stderr.lines() == [
      "{dropped_line}8",
      "carrying on the round; scores saved: 3",
      "the round's clock resumes at second 20",
      "projects whose cutoffs passed while the worker was down: 1",
      "extra time in seconds: 1",
      "projects for which the extra time came too late: 1",
      "0 closed, 3 incomplete",
    ]
  })
}

test "zeros that are dropped from a record's end are logged, unless it's refused" with scenarios {
  with_round(one_project, () => {
    write_file("round.rec", concat([one_score.join("\n"), "\n", List.filled(385, u8(0))]))
    one_project.with_cutoff("volcano", 0.9s).write("other.json")
    expect_refused("other.json", "round.rec", "is the record of a different round")

    outcome = run_command(recorded)
    expect outcome.exit_code == 1 and outcome.stdout == report("incomplete", [(2, "bo", 80)])
    expect outcome.stderr.starts_with("{dropped_line}385\ncarrying on the round; scores saved: 1\n")
  })
}

test "dropped bytes are logged even if a new round then starts" with scenarios {
  with_round(one_project, () => {
    write_file("round.rec", `collect record 1: 119 c7355af3 {"fingerprint":"`)
    expect run_command(recorded) == CommandResult {
      exit_code: 1,
      stdout: report("incomplete", []),
      stderr: "{dropped_line}47\n0 closed, 1 incomplete\n",
    }
  })
}

test "however a record's end is lost, a run that goes on logs just the bytes that it dropped" (
  kept: Position,
  zeros: Zeros,
) with scenarios {
  with_round(two_projects, () => {
    last_line_start = (first_version[..kept].find_last('\n') else -1) + 1
    before = first_version[..each(kept, last_line_start)] + List.filled(each(0, zeros), u8(0))
    write_file("round.rec", before)
    outcome = run_command(recorded)

    // Whole lines that the file no longer begins with are dropped, and so is any part of one.
    after = saved_bytes()
    var intact = 0
    for at, byte in before {
      if after.get(at) != byte { break }
      if byte == '\n' { intact = at + 1 }
    }

    if outcome.exit_code == 2 {
      expect after == before and not outcome.stderr.contains("dropped")
    } else if intact == before.size {
      expect not outcome.stderr.contains("dropped")
    } else {
      expect outcome.stderr.starts_with("{dropped_line}{before.size - intact}\n")
    }
  })
}

test "a restart logs where the clock resumes, rounded down" with scenarios {
  with_round(round_of(2h, [("volcano", 3601.5s)]), () => {
    write_lines(an_hour_in)
    outcome = run_command(recorded)
    expect outcome.exit_code == 1 and outcome.stdout == report("incomplete", [(2, "bo", 80)])
    expect outcome.stderr.lines() == [
      "carrying on the round; scores saved: 1",
      "the round's clock resumes at second 3600",
      "0 closed, 1 incomplete",
    ]
  })
}

test "a restart counts the projects that it finishes, whether closed or incomplete" with scenarios {
  with_old_round(() => {
    outcome = run_command(recorded)
    expect outcome.exit_code == 1 and outcome.stdout.lines().size == 14
    expect outcome.stdout.contains(report("closed", [(2, "bo", 80), (3, "cy", 70), (4, "ray", 60)]))
    expect outcome.stderr.lines()[2..]
      == ["projects whose cutoffs passed while the worker was down: 13", "2 closed, 12 incomplete"]
  })
}

test "extra time that comes after a project's finish is logged as too late" with scenarios {
  with_round(round_of(2h, [("volcano", 3601.5s)]), () => {
    write_lines(an_hour_in)
    earlier = run_command(recorded)
    outcome = run_command("{recorded} --extra-time 60")
    expect outcome.exit_code == 1 and outcome.stdout == earlier.stdout
    expect outcome.stderr.lines()[2..] == [
      "extra time in seconds: 60",
      "projects for which the extra time came too late: 1",
      "0 closed, 1 incomplete",
    ]
  })
}

test "extra time is too late for a project that closed at its cutoff, but not one that closed early"
    with scenarios {
  with_old_round(() => {
    earlier = run_command(recorded)
    outcome = run_command("{recorded} --extra-time 9000000000")
    expect outcome.exit_code == 1 and outcome.stdout == earlier.stdout
    expect outcome.stderr.lines()[2..] == [
      "extra time in seconds: 9000000000",
      "projects for which the extra time came too late: 13",
      "2 closed, 12 incomplete",
    ]
  })
}

test "over any series of restarts, each log begins with just what that restart cost" (
  cutoffs: [Minutes; 3],
  restarts: [DrawnRestart; 4],
) with scenarios {
  names: List<Text> = ["volcano", "lemons", "mold"]
  projects = List.filled_by(3, at => (copy names[at], 1m * cutoffs[at] + 30s))
  with_round(round_of(1s, projects + [("magnets", 30s)]), () => {
    started = Clock.monotonic()
    play_first_run()

    var minute = 0, extra_minutes = 0, open = cutoffs.map(cutoff => cutoff)
    for restart in restarts {
      minute += restart.downtime
      wait(1m * minute + 700ms - (Clock.monotonic() - started))
      option = if restart.extra_time is some(minutes) { "--extra-time {60 * minutes}" } else { "" }
      process = start_command("{recorded} {option}")
      if process.wait_for_exit(if restart.is_long { 35s } else { 5s }) is none {
        process.signal(if restart.is_killed { :kill } else { :term })
      }

      total = restart.extra_time else extra_minutes
      if total < extra_minutes {
        expect process.stderr() == "collect: round.rec already has more extra time\n"
        continue
      }

      var expected: List<Text> = [
        "carrying on the round; scores saved: 6",
        "the round's clock resumes at second {60 * minute}",
      ]

      passed = open.count(cutoff => cutoff + total < minute)
      if passed > 0 {
        expected.push("projects whose cutoffs passed while the worker was down: {passed}")
      }

      if total > 0 { expected.push("extra time in seconds: {60 * total}") }
      finished = cutoffs.size - open.size
      if total > extra_minutes and finished > 0 {
        expected.push("projects for which the extra time came too late: {finished}")
      }

      log = process.stderr().lines().map(line => copy line)
      expect log.first_items(expected.size) == expected
      expect log[expected.size..].all(
        line => line.contains("overdue") or line.ends_with("incomplete")
      )

      extra_minutes = total
      open.retain(cutoff => cutoff + total >= minute + if restart.is_long { 1 } else { 0 })
    }
  })
}
