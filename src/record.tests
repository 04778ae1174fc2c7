// Which files the real main takes as its record, and which it refuses.
import tasks
import server/scenarios { CommandResult, read_file_bytes, run_command, start_command, write_file }
import ./record_scene {
  dropped_line, expect_refused, expect_unscored, first_version, kill, recorded, save_two_scores,
  saved_bytes, two_projects, two_reserves,
}
import ./scene { Setup, accept, listed, report, score, with_round }

test "a record that this format's first version wrote still opens" with scenarios {
  with_round(two_projects, () => {
    write_file("round.rec", first_version)
    start = journal.read(first_version).start else panic("it has one")
    scenarios.move_clock(start.date + 90.5s - Clock.now())
    outcome = run_command(recorded)
    expect outcome.stderr
      == "carrying on the round; scores saved: 1\n"
        + "the round's clock resumes at second 90\n0 closed, 2 incomplete\n"
    expect outcome.stdout.starts_with(report("incomplete", [(2, "bo", 80)]))
  })
}

test "a last write that was cut short is dropped, and later runs can read what follows it"
    with scenarios {
  with_round(two_reserves, () => {
    save_two_scores()
    whole = saved_bytes()
    torn = whole[..whole.size - each(1, 40)]
    (_, some(last_write)) = torn.cut_last('\n') else panic("there are earlier writes")
    write_file("round.rec", torn)
    second = start_command(recorded)
    accept("cy")
    expect score("cy", 75) == "recorded"
    expect second.stderr().lines()[..2]
      == ["{dropped_line}{last_write.size}", "carrying on the round; scores saved: 1"]
    kill(second)
    expect run_command(recorded).stdout == report("incomplete", [(2, "bo", 80), (3, "cy", 75)])
  })
}

test "if the first write was cut short, a new round starts" with scenarios {
  with_round(two_projects, () => {
    write_file("round.rec", each("coll", `collect record 1: 119 6d0a083e {"finger`))
    expect_unscored(recorded, ["magnets", "volcano"], "overdue")
    expect_unscored(recorded, ["volcano", "magnets"], "carrying")
  })
}

test "any other change makes it a different round" with scenarios {
  with_round(two_projects, () => {
    expect run_command(recorded).exit_code == 1
    var renamed = two_projects
    renamed.projects[1].name = "Magnets"
    other = each(
      two_projects.with_panel("volcano", ["bo", "ann", "cy"]),
      Setup { ..two_projects, reserves: ["sue", "ray"] },
      Setup { ..two_projects, reserves: ["ray", "sue", "sue"] },
      two_projects.with_conflicts("volcano", ["ray", "ray"]),
      two_projects.with_conflicts("magnets", ["sue"]),
      Setup { ..two_projects, judges: two_projects.judges + listed(["tom"]) },
      Setup { ..two_projects, judges: listed(["bo", "ann", "cy", "ray", "sue"]) },
      renamed,
      two_projects.with_cutoff("magnets", 0.7s + 1us),
      Setup { ..two_projects, answer_within_seconds: 0.3s },
    )
    other.write("other.json")
    expect_refused("other.json", "round.rec", "is the record of a different round")
  })
}

test "a file that isn't a record, or can't be created, is refused" with scenarios {
  with_round(two_projects, () => {
    two_projects.write("other.json")
    expect_refused("round.json", "other.json", "isn't the record of a round")
    expect_refused("round.json", "round.json", "is the round file or its folder, and not a record")
    expect_refused(
      "round.json",
      "missing/round.rec",
      "can't be used as the record: no such file or folder",
    )
  })
}

test "a record with one changed digit is refused" with scenarios {
  with_round(two_reserves, () => {
    save_two_scores()
    write_file("round.rec", saved_bytes().replace(`"bo",80`, `"bo",81`))
    expect_refused("round.json", "round.rec", "is damaged at line 2")
  })
}

test "of workers that start at once on a record, one runs and the others are refused"
    with scenarios {
  with_round(two_reserves, () => {
    outcomes = simulate(only: [], () => tasks.map_index(3, _ => run_command(recorded)))
    refusal = CommandResult {
      exit_code: 2,
      stderr: "collect: round.rec is in use by another worker\n",
    }

    expect outcomes.count(outcome => outcome == refusal) == 2
    expect run_command(recorded).stdout == report("incomplete", [])
  })
}

test "a round file that's refused creates no record" with scenarios {
  with_round(two_projects.with_tablet("bo", "127.0.0.1:7001"), () => {
    expect run_command(recorded).exit_code == 2 and read_file_bytes("round.rec") is none
  })
}
