// collect ROUND_FILE [--record FILE] [--extra-time SECONDS]
//
// Runs a science fair's judging round.
import cli
import io
import settings
import sockets
import tasks
import ./logbook { Backlog, Logbook }
import ./plan { Plan }
import ./record { Run }
import ./worker { Outcome }

// Collects judges' scores from their tablets, and prints a line of JSON for each project.
data Options {
  round_file: cli.File,
  record: cli.File?,     // save the round in FILE, or carry on the one that's there
  extra_time: Seconds?,  // put each cutoff off by SECONDS in all
}

Options is cli.Cli {
  round_file as "ROUND_FILE"
  record as "--record FILE"
  extra_time as "--extra-time SECONDS"
}

type Seconds = F64 where it > 0.0, "must be more than 0"

const longest_time = Duration.from_seconds(Int.max_value())

// Any number above 0 is allowed, even one that's too small or too large for the round's clock.
fn nearest_time(seconds: Seconds) -> Duration {
  max(Duration.from_float_seconds(seconds) else longest_time, 1us)
}

pub fn main() -> u8 {
  options = cli.read<Options>("collect") catch e { return cli.report(e) }
  extra_time = options.extra_time.map(seconds => nearest_time(seconds))
  record_path = options.record?.path()
  if record_path is some(path) {
    record.check_apart(path, options.round_file.path()) catch e {
      return io.report(2, "collect: {e}")
    }
  }

  round_plan = settings.load(() => plan.read(cli.given<Options>().round_file.path())) catch e {
    return io.report(2, "collect: {e}")
  }

  // There's no limit on the time to print the last reports, but a second Ctrl-C ends the program.
  // The log's task is outside `until_signal`, so that it goes on writing after a signal.
  (outcome, received) = with Logbook = Backlog.new() {
    tasks.cancel_when(
      () => sockets.until_signal(
        [:int, :term, :hup],
        forever,
        () => run_round(round_plan, record_path, extra_time),
      ),
      () => logbook.write_lines(),
    ) catch e {
      return io.report(2, "collect: {e}")
    }
  }

  if outcome.has_saving_failed { return 4 }
  if outcome.has_output_failed { return 3 }
  if received is some(signal) { Signals.exit_with_signal(signal) }
  if outcome.incomplete == 0 { 0 } else { 1 }
}

fn run_round(round_plan: Plan, record_path: Path?, extra_time: Duration?) -> Outcome {
  // A signal that comes while the record is being opened still gets every project reported.
  var this_run = if record_path is some(path) {
    tasks.uncanceled(forever, () => record.open(path, round_plan, extra_time))
  } else {
    Run.without_record(round_plan, extra_time)
  }

  worker.run(round_plan, edit this_run)
}
