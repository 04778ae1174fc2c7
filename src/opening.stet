// The lines with which a run begins its log.
import ./journal { Entry, Journal }
import ./logbook

pub data Opening {
  bytes_dropped: Int = 0,
  restart: Restart? = none,
  extra_time: Duration,
  // If this run raised the extra time, how many projects earlier runs had finished at their
  // cutoffs.
  projects_cut_off_earlier: Int = 0,
}

pub data Restart { scores_saved: Int, resumes_at: Duration, projects_cut_off: Int }

// Describes a run that read `found` from a file of this size, and then wrote `first`. Until then
// the record had `saved_extra_time`.
pub fn Opening.of(
  found: Journal,
  file_size: Size,
  saved_extra_time: Duration,
  first: Entry,
) -> Opening {
  extra_time = first.extra_time else saved_extra_time
  restart = found.start.map(_ => Restart {
    scores_saved: found.score_count(),
    resumes_at: first.time,
    projects_cut_off: first.changes.size,
  })

  Opening {
    bytes_dropped: file_size - found.size,
    restart,
    extra_time,
    projects_cut_off_earlier: if extra_time > saved_extra_time { found.cutoff_count() } else { 0 },
  }
}

// Logs the lines that apply, in the order that README.md gives.
pub fn Opening.log(self) {
  // These would hold the round up for as long as nobody read their stream.
  claim never uses Log
  claim never uses Stdout

  if @bytes_dropped > 0 {
    logbook.line(
      "the record's end was unreadable, and may have held scores; bytes dropped: {@bytes_dropped}"
    )
  }

  if @restart is some(Restart { scores_saved, resumes_at, projects_cut_off }) {
    logbook.line("carrying on the round; scores saved: {scores_saved}")
    logbook.line("the round's clock resumes at second {resumes_at.seconds()}")
    if projects_cut_off > 0 {
      logbook.line("projects whose cutoffs passed while the worker was down: {projects_cut_off}")
    }
  }

  if @extra_time > 0s {
    logbook.line("extra time in seconds: {@extra_time.float_seconds()}")
  }

  if @projects_cut_off_earlier > 0 {
    logbook.line("projects for which the extra time came too late: {@projects_cut_off_earlier}")
  }
}
