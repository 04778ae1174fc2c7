// Which files the real main takes as its record, and which it refuses.
import tasks
import server/scenarios { CommandResult, read_file_bytes, run_command, start_command, write_file }
import ./record_scene {
  dropped_line, expect_refused, expect_unscored, first_version, kill, recorded, save_two_scores,
  saved_bytes, two_projects, two_reserves, write_lines,
}
import ./scene { ProjectSetup, Setup, accept, listed, report, score, with_round }

const twin_projects = Setup {
  ..two_projects,
  answer_within_seconds: 10s,
  projects: [
    ProjectSetup { name: "volcano", cutoff_seconds: 15s },
    ProjectSetup { name: "magnets", cutoff_seconds: 15s },
  ],
}

// In `twin_projects`, all but ann have scored volcano, and all five judges have scored magnets.
const late_scores: List<Text> = [
  `collect record 1: 119 0c000d07 {"fingerprint":"d51cbd0fa137e53e3eedaf19a11a60f7f44288139c511b5c8ef332c1e9912326","date":"2099-01-06T09:00:00.000001Z"}`,
  `117 f62b1deb {"date":"2099-01-06T09:00:01.000001Z","time":1,"changes":[{"at":1,"project":"volcano","event":{"scored":["cy",70]}}]}`,
  `117 d497e8d5 {"date":"2099-01-06T09:00:01.000001Z","time":1,"changes":[{"at":1,"project":"magnets","event":{"scored":["cy",73]}}]}`,
  `132 5ed2133e {"date":"2099-01-06T09:00:10.001001Z","time":10.001,"changes":[{"at":10.001,"project":"volcano","event":{"overdue":["ann","ray"]}}]}`,
  `131 8af6ada2 {"date":"2099-01-06T09:00:10.001001Z","time":10.001,"changes":[{"at":10.001,"project":"volcano","event":{"overdue":["bo","sue"]}}]}`,
  `132 943cb255 {"date":"2099-01-06T09:00:10.001001Z","time":10.001,"changes":[{"at":10.001,"project":"magnets","event":{"overdue":["ann","ray"]}}]}`,
  `131 5a4edbe9 {"date":"2099-01-06T09:00:10.001001Z","time":10.001,"changes":[{"at":10.001,"project":"magnets","event":{"overdue":["bo","sue"]}}]}`,
  `120 4751d8ee {"date":"2099-01-06T09:00:11.000001Z","time":11,"changes":[{"at":11,"project":"volcano","event":{"scored":["sue",50]}}]}`,
  `120 8920a291 {"date":"2099-01-06T09:00:11.000001Z","time":11,"changes":[{"at":11,"project":"magnets","event":{"scored":["sue",53]}}]}`,
  `120 7acee905 {"date":"2099-01-06T09:00:12.000001Z","time":12,"changes":[{"at":12,"project":"volcano","event":{"scored":["ray",60]}}]}`,
  `120 d6873780 {"date":"2099-01-06T09:00:12.000001Z","time":12,"changes":[{"at":12,"project":"magnets","event":{"scored":["ray",63]}}]}`,
  `119 8d3283aa {"date":"2099-01-06T09:00:13.000001Z","time":13,"changes":[{"at":13,"project":"volcano","event":{"scored":["bo",80]}}]}`,
  `119 aac785dd {"date":"2099-01-06T09:00:13.000001Z","time":13,"changes":[{"at":13,"project":"magnets","event":{"scored":["bo",83]}}]}`,
  `124 f0675387 {"date":"2099-01-06T09:00:14.500001Z","time":14.5,"changes":[{"at":14.5,"project":"magnets","event":{"scored":["ann",93]}}]}`,
]

// Its checksums are right, but ray has been added to a project that he has a conflict with.
const conflicted_reserve: List<Text> = [
  `collect record 1: 119 ab5dea89 {"fingerprint":"56851fee67f603e4ae2b55b6e6c57550b23e4270dc33a8b554dbc620494d8073","date":"2099-01-06T09:00:00.000001Z"}`,
  `132 3cf522bd {"date":"2099-01-06T09:00:10.001001Z","time":10.001,"changes":[{"at":10.001,"project":"volcano","event":{"overdue":["ann","ray"]}}]}`,
]

test "a record that this format's first version wrote still opens" with scenarios {
  with_round(two_projects, () => {
    write_file("round.rec", first_version)
    start = journal.read(first_version).start else panic("it has one")
    scenarios.move_clock(start.date + 90.5s - Clock.now())
    outcome = run_command(recorded)
    expect outcome.stderr
      == "carrying on the round; scores saved: 1\n"
        + "the round's clock resumes at second 90\n0 closed, 2 incomplete\n"
    expect outcome.stdout.starts_with(report("incomplete", [(2, "bo", 80)]))
  })
}

test "a record's late scores displace their reserves, as they did at the time" with scenarios {
  with_round(twin_projects, () => {
    write_lines(late_scores)
    expect run_command(recorded) == CommandResult {
      stdout: report("closed", [(1, "ann", 93), (2, "bo", 83), (3, "cy", 73)], "magnets")
        + report("closed", [(2, "bo", 80), (3, "cy", 70), (4, "ray", 60)]),
      stderr: "carrying on the round; scores saved: 9\n"
        + "the round's clock resumes at second 14\n2 closed, 0 incomplete\n",
    }
  })
}

test "a last write that was cut short is dropped, and later runs can read what follows it"
    with scenarios {
  with_round(two_reserves, () => {
    save_two_scores()
    whole = saved_bytes()
    torn = whole[..whole.size - each(1, 40)]
    (_, some(last_write)) = torn.cut_last('\n') else panic("there are earlier writes")
    write_file("round.rec", torn)
    second = start_command(recorded)
    accept("cy")
    expect score("cy", 75) == "recorded"
    expect second.stderr().lines()[..2]
      == ["{dropped_line}{last_write.size}", "carrying on the round; scores saved: 1"]
    kill(second)
    expect run_command(recorded).stdout == report("incomplete", [(2, "bo", 80), (3, "cy", 75)])
  })
}

test "if the first write was cut short, a new round starts" with scenarios {
  with_round(two_projects, () => {
    write_file("round.rec", each("coll", `collect record 1: 119 6d0a083e {"finger`))
    expect_unscored(recorded, ["magnets", "volcano"], "overdue")
    expect_unscored(recorded, ["volcano", "magnets"], "carrying")
  })
}

test "any other change makes it a different round" with scenarios {
  with_round(two_projects, () => {
    expect run_command(recorded).exit_code == 1
    var renamed = two_projects
    renamed.projects[1].name = "Magnets"
    other = each(
      two_projects.with_panel("volcano", ["bo", "ann", "cy"]),
      Setup { ..two_projects, reserves: ["sue", "ray"] },
      Setup { ..two_projects, reserves: ["ray", "sue", "sue"] },
      two_projects.with_conflicts("volcano", ["ray", "ray"]),
      two_projects.with_conflicts("magnets", ["sue"]),
      Setup { ..two_projects, judges: two_projects.judges + listed(["tom"]) },
      Setup { ..two_projects, judges: listed(["bo", "ann", "cy", "ray", "sue"]) },
      renamed,
      two_projects.with_cutoff("magnets", 0.7s + 1us),
      Setup { ..two_projects, answer_within_seconds: 0.3s },
    )
    other.write("other.json")
    expect_refused("other.json", "round.rec", "is the record of a different round")
  })
}

test "a file that isn't a record, or can't be created, is refused" with scenarios {
  with_round(two_projects, () => {
    two_projects.write("other.json")
    expect_refused("round.json", "other.json", "isn't the record of a round")
    expect_refused("round.json", "round.json", "is the round file or its folder, and not a record")
    expect_refused(
      "round.json",
      "missing/round.rec",
      "can't be used as the record: no such file or folder",
    )
  })
}

test "a record with one changed digit is refused" with scenarios {
  with_round(two_reserves, () => {
    save_two_scores()
    write_file("round.rec", saved_bytes().replace(`"bo",80`, `"bo",81`))
    expect_refused("round.json", "round.rec", "is damaged at line 2")
  })
}

test "a record in which a score was edited is refused" with scenarios {
  with_round(twin_projects, () => {
    write_lines(late_scores[..3].map(line => line.replace(`["cy",70]`, `["cy",99]`)))
    expect_refused("round.json", "round.rec", "is damaged at line 2")
  })
}

test "a record with a change that the rules don't lead to is refused" with scenarios {
  volcano = ProjectSetup { name: "volcano", conflicts: ["ray"], cutoff_seconds: 15s }
  with_round(Setup { ..twin_projects, projects: [volcano] }, () => {
    write_lines(conflicted_reserve)
    expect_refused("round.json", "round.rec", "is damaged at line 2")
  })
}

test "of workers that start at once on a record, one runs and the others are refused"
    with scenarios {
  with_round(two_reserves, () => {
    outcomes = simulate(only: [], () => tasks.map_index(3, _ => run_command(recorded)))
    refusal = CommandResult {
      exit_code: 2,
      stderr: "collect: round.rec is in use by another worker\n",
    }

    expect outcomes.count(outcome => outcome == refusal) == 2
    expect run_command(recorded).stdout == report("incomplete", [])
  })
}

test "a round file that's refused creates no record" with scenarios {
  with_round(two_projects.with_tablet("bo", "127.0.0.1:7001"), () => {
    expect run_command(recorded).exit_code == 2 and read_file_bytes("round.rec") is none
  })
}
