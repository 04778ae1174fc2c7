// collect ROUND_FILE
//
// Runs a science fair's judging round.
import cli
import io
import settings
import sockets
import tasks
import ./logbook { Backlog, Logbook }
import ./plan
import ./worker

// Collects judges' scores from their tablets, and prints a line of JSON for each project.
data Options { round_file: cli.File }

Options is cli.Cli { round_file as "ROUND_FILE" }

pub fn main() -> u8 {
  _ = cli.read<Options>("collect") catch e { return cli.report(e) }
  round_plan = settings.load(() => plan.read(cli.given<Options>().round_file.path())) catch e {
    return io.report(2, "collect: {e}")
  }

  // There's no limit on the time to print the last reports, but a second Ctrl-C ends the program.
  // The log's task is outside `until_signal`, so that it goes on writing after a signal.
  (outcome, received) = with Logbook = Backlog.new() {
    tasks.cancel_when(
      () => sockets.until_signal([:int, :term, :hup], forever, () => worker.run(round_plan)),
      () => logbook.write_lines(),
    )
  }

  if outcome.has_output_failed { return 3 }
  if received is some(signal) { Signals.exit_with_signal(signal) }
  if outcome.incomplete == 0 { 0 } else { 1 }
}
