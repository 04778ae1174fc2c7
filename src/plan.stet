// The organizer's round file, which is checked as a whole before anything is sent.
import codec
import json { Json }
import settings
import sha256
import system
import time
import ./project { Project, Seat }
import ./round

// Even if every byte has to be escaped, a message with two such names fits in one datagram.
type Name = Text where 1 <= it.size <= 5000

type Seconds = time.Seconds where it > 0s, "must be more than 0"

data RoundFile is Json {
  answer_within_seconds: Seconds,
  resend_every_seconds: Seconds = 2s,
  judges: List<JudgeEntry>,
  reserves: List<Text>,
  projects: List<ProjectEntry>,
}

data JudgeEntry { name: Name, tablet: system.Setting }

// `conflicts` has no default, so that leaving it out can't pass for having none.
data ProjectEntry { name: Name, judges: [Text; 3], conflicts: List<Text>, cutoff_seconds: Seconds }

pub data Tablet { judge: Text, address: settings.Peer }

spec fn is_same_tablet(a: settings.Peer, b: settings.Peer) -> Bool {
  a.port.number() == b.port.number() and a.host.lower_ascii() == b.host.lower_ascii()
}

spec fn are_all_different(tablets: [Tablet]) -> Bool {
  every at, tablet in tablets {
    every earlier in 0..at { not is_same_tablet(tablets[earlier].address, tablet.address) }
  }
}

pub type Plan {
  pub readonly answer_within: Duration,
  pub readonly resend_every: Duration,
  pub readonly tablets: List<Tablet>,
  pub readonly reserves: List<Text>,
  pub readonly projects: List<Project>,
}
  claim round.can_start(@projects)

  // A judge is known only by their tablet, so no two may have the same one.
  claim are_all_different(@tablets)

// What makes a round the same from one run to the next. That's all of its file but the layout, the
// tablets' addresses and `resend_every_seconds`. Records depend on how this is encoded.
data Terms is Json {
  answer_within: time.Seconds,
  judges: List<Text>,
  reserves: List<Text>,
  projects: List<ProjectTerms>,
}

data ProjectTerms { name: Text, judges: List<Text>, conflicts: List<Text>, cutoff: time.Seconds }

pub fn Plan.fingerprint(self) -> Text {
  projects = @projects.map(project => ProjectTerms {
    name: project.name,
    judges: project.seats.map(seat => seat.judge),
    conflicts: project.conflicts,
    cutoff: project.cutoff,
  })

  judges = @tablets.map(tablet => tablet.judge)
  terms = Terms { answer_within: @answer_within, judges, reserves: @reserves, projects }
  codec.hex(sha256.sha256(json.encode(terms)))
}

pub type Mistake =
  | repeated_judge(Text)
  | repeated_project(Text)
  | bad_address(judge: Text)
  | shared_tablet(earlier: Text, later: Text)
  | unknown_reserve(Text)
  | unknown_judge(name: Text, judge: Text)
  | bad_panel(name: Text, project.PanelError)

Mistake is Shown {
  fn text(self) -> LogLine {
    match self {
      :repeated_judge(judge) => "there are two judges named {judge}"
      :repeated_project(name) => "there are two projects named {name}"
      :bad_address(judge) => "the tablet of {judge} isn't HOST:PORT"
      // A name that begins a LogLine would be quoted, even if it's one plain word.
      :shared_tablet(earlier, later) =>
        system.unquoted_line("{earlier} and {later} have the same tablet")
      :unknown_reserve(judge) => "the reserve {judge} isn't among the judges"
      :unknown_judge(name, judge) => "project {name}: {judge} isn't among the judges"
      :bad_panel(name, :repeated(judge)) => "project {name}: {judge} is assigned twice"
      :bad_panel(name, :conflicted(judge)) =>
        "project {name}: {judge} is assigned, but has a conflict"
    }
  }
}

// Call this inside `settings.load`, since the file names hosts.
pub fn read(path: Path) -> Plan { to_plan(settings.read_json<RoundFile>(path)) }

// Says that the project is just as the organizer wrote it, with every conflict.
spec fn ProjectEntry.describes(self, made: Project, answer_within: Duration) -> Bool {
  made.name == @name
    and made.conflicts == @conflicts
    and made.planned_cutoff == @cutoff_seconds
    and made.cutoff == @cutoff_seconds
    and made.answer_within == answer_within
    and made.seats.size == 3
    and every at in 0..3 {
      made.seats[at] == Seat { judge: @judges[at], due: answer_within }
    }
}

fn to_plan(file: RoundFile) -> Plan {
  claim if succeeds {
    result.reserves == file.reserves
      and result.answer_within == file.answer_within_seconds
      and result.projects.size == file.projects.size
      and every at, entry in file.projects {
        entry.describes(result.projects[at], file.answer_within_seconds)
      }
  }

  // Each judge has the tablet that was written for them.
  claim if succeeds {
    result.tablets.size == file.judges.size and every at, entry in file.judges {
      result.tablets[at].judge == entry.name
        and settings.parse_peer(entry.tablet) == result.tablets[at].address
    }
  }

  var judges = Set<Text>(), tablets = List<Tablet>()
  for judge in file.judges {
    if not judges.add(judge.name) { fail Mistake.repeated_judge(judge.name) }
    address = settings.parse_peer(judge.tablet) else fail Mistake.bad_address(judge.name)
    tablets.push(Tablet { judge: judge.name, address })
  }

  if find_shared_tablet(tablets) is some((earlier, later)) {
    fail Mistake.shared_tablet(tablets[earlier].judge, tablets[later].judge)
  }

  for judge in file.reserves {
    if not judges.has(judge) { fail Mistake.unknown_reserve(judge) }
  }

  var names = Set<Text>(), projects = List<Project>()
  for entry in file.projects {
    if not names.add(entry.name) { fail Mistake.repeated_project(entry.name) }
    projects.push(entry.to_project(judges, file.answer_within_seconds))
  }

  Plan {
    answer_within: file.answer_within_seconds,
    resend_every: file.resend_every_seconds,
    tablets,
    reserves: file.reserves,
    projects,
  }
}

fn Tablet.key(self) -> (Text, Int) { (@address.host.lower_ascii(), @address.port.number()) }

// Finds the first tablet that repeats an earlier one, and returns the positions of both. It looks
// no name up.
fn find_shared_tablet(tablets: [Tablet]) -> (Size, Size)? {
  claim (result is none) == are_all_different(tablets)
  claim if result is some((earlier, later)) {
    earlier < later < tablets.size
      and is_same_tablet(tablets[earlier].address, tablets[later].address)
      and are_all_different(tablets[..later])
  }

  var positions = Map<(Text, Int), Size>()
  for at, tablet in tablets {
    invariant are_all_different(tablets[..at])
    invariant every earlier in 0..at { positions.has(tablets[earlier].key()) }
    invariant every key, earlier in positions { earlier < at and tablets[earlier].key() == key }

    key = tablet.key()
    if positions.get(key) is some(earlier) { return (earlier, at) }
    positions[key] = at
  }

  none
}

fn ProjectEntry.to_project(self, known_judges: Set<Text>, answer_within: Duration) -> Project {
  // A misspelled conflict would otherwise leave the real judge free to be assigned.
  for judge in @conflicts + @judges {
    if not known_judges.has(judge) { fail Mistake.unknown_judge(@name, judge) }
  }

  Project.new(@name, @judges, @conflicts, @cutoff_seconds, answer_within) catch e {
    fail Mistake.bad_panel(@name, e)
  }
}
