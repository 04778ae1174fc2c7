// What the real main does when the disk that holds its record fails or is slow.
import unix
import server/scenarios { run_command, set_disk_fault, start_command, wait, write_file }
import ./record_scene {
  add_cut_short_write, expect_refused, recorded, save_two_scores, two_reserves,
}
import ./scene { accept, next_message, report, score, start_round, usual_round, with_round }

test "a record that can't be written is refused, and left as it was" with scenarios {
  with_round(two_reserves, () => {
    match each("missing", "empty", "whole", "cut short") {
      "missing" => {}
      "empty" => write_file("round.rec", "")
      "whole" => save_two_scores()
      else => {
        save_two_scores()
        add_cut_short_write()
      }
    }

    why = if each(true, false) {
      scenarios.main_host().edit_disk(disk => { disk.free_bytes = 0 })
      "the disk is full"
    } else {
      set_disk_fault(:error)
      "the system reported an error"
    }

    options = each("", "--extra-time 60")
    expect_refused("round.json", "round.rec", "can't be used as the record: {why}", options)
  })
}

test "if a score can't be saved, it gets no receipt and closes nothing, and the worker exits with 4"
    with scenarios {
  with_round(two_reserves, () => {
    save_two_scores()
    second = start_command(recorded)
    accept("ann")
    set_disk_fault(each(:full, :error))
    expect score("ann", 90) == "" and second.wait_for_exit(1s) == 4
    expect second.stdout() == report("incomplete", [(2, "bo", 80), (3, "cy", 70)])

    log = second.stderr().lines()
    expect log[2] == `"volcano": ann scored 90` and log[4..] == ["0 closed, 1 incomplete"]
    expect log[3].starts_with(`can't save the round, so it stops here: "round.rec": `)

    set_disk_fault(:ok)
    third = start_command(recorded)
    accept("ann")
    expect score("ann", 90) == "recorded" and third.wait_for_exit(1s) == 0
  })
}

test "a reserve who can't be saved is sent nothing" with scenarios {
  with_round(two_reserves, () => {
    process = start_round(recorded)
    accept("ann")
    set_disk_fault(each(:full, :error))
    if each(false, true) { process.close_output() }
    expect process.wait_for_exit(61s) == 4 and next_message("zed") == ""
  })
}

test "a project whose finish can't be saved isn't reported as closed" with scenarios {
  with_round(two_reserves, () => {
    save_two_scores()
    second = start_command(recorded)
    wait(60s)
    accept("zed")
    expect score("zed", 60) == "recorded"
    set_disk_fault(:error)
    scores: List<(Int, Str, Int)> = [(2, "bo", 80), (3, "cy", 70), (4, "zed", 60)]
    expect second.wait_for_exit(3m) == 4 and second.stdout() == report("incomplete", scores)

    set_disk_fault(:ok)
    expect run_command(recorded).stdout == report("closed", scores)
  })
}

test "a slow disk delays receipts and the report, but scores count from their arrival"
    with scenarios {
  with_round(usual_round.with_cutoff("volcano", 10s), () => {
    process = start_round(recorded)
    for judge in ["ann", "bo", "cy"] { accept(judge) }
    set_disk_fault(:slow(20s))
    for judge in ["ann", "bo", "cy"] { expect score(judge, 5) == "" }
    expect next_message("ann", 15s) == "" and process.stdout() == ""
    if each(false, true) { process.signal(:term) }

    for judge in ["ann", "bo", "cy"] { expect next_message(judge, 1m).contains("recorded") }
    expect process.wait_for_exit(1s) is not none
    expect process.stdout() == report("closed", [(1, "ann", 5), (2, "bo", 5), (3, "cy", 5)])
  })
}

test "a signal while the record is being opened still gets the projects reported" with scenarios {
  with_round(two_reserves, () => {
    set_disk_fault(:slow(5s))
    process = start_command(recorded)
    wait(1s)
    process.signal(:term)
    expect process.wait_for_exit(1m) == Int(unix.SignalKind.term.exit_code())
    expect process.stdout() == report("incomplete", [])
  })
}
