// Findings, surveys and turns for tests to start from, and ways to read what became of them.
import ./catalog { Behavior, Experiment, Method }
import ./evidence { Finding }
import ./pool { Pool, Source }
import ./protocols { Protocol }
import ./readings { Reading }
import ./site { Site }
import ./survey { Effort, Survey }
import ./turns { Outcome, Span, Turn }

// An experiment that ran to its end and saw no violation.
pub fn passed(experiment: Experiment, telling: Size) -> Finding {
  Finding { experiment, trials: max(telling, 5000), telling }
}

// A survey in which every experiment passed.
pub fn clean_survey(telling: Size = 200) -> Survey {
  Survey {
    site: Site { folder: "/mnt/db", file_system: "xfs (rw)", host: "box", kernel: "6.1", cpus: 4 },
    started: Moment.epoch(),
    effort: 1,
    faults: [],
    findings: Experiment.all.map(experiment => passed(experiment, telling)),
  }
}

// A survey of the share that the golden reports name, begun that many hours into 2027-01-05.
pub fn survey_at(hour: Int, effort: Effort, findings: [Finding]) -> Survey {
  Survey {
    site: Site {
      folder: "/srv/db",
      file_system: "nfs4 (rw,relatime)",
      host: "db1",
      kernel: "6.8.0",
      cpus: 4,
    },
    started: Moment.from_seconds(1_799_107_200) + 1h * hour,
    effort,
    faults: [],
    findings,
  }
}

// The surveys are named 0.json, 1.json and so on.
pub fn pool_of(surveys: [Survey], since: Moment? = none) -> Pool {
  var pool = Pool(since)
  for index, survey in surveys { pool.add(Source { name: "{index}.json", survey }) }
  pool
}

// A short survey as it's saved, with a violation, a measurement and trouble.
pub const saved_survey = `{"site":{"folder":"/db","file_system":"nfs4 (rw)","host":"box","kernel":"6.1","cpus":1},"started":"2027-01-06T09:00:00Z","effort":1,"faults":[],"findings":[{"experiment":"append_race","trials":90,"telling":30,"violations":[{"behavior":"atomic_append","count":1,"example":"torn"}],"measurements":[{"subject":"s","value":"v"}],"trouble":"full"}]}`

// A turn that's contested from end to end. One that won a lock held it for all that time.
pub fn turn(process: Int, outcome: Outcome, start: Int, length: Int = 5) -> Turn {
  span = Span { start, end: start + length }
  Turn {
    process,
    outcome,
    whole: span,
    contested: span,
    held: if outcome is :locked { span } else { none },
  }
}

pub fn load_turn(process: Int, reading: Reading, start: Int, length: Int = 5) -> Turn {
  Turn { ..turn(process, :loaded, start, length), reading }
}

// An empty finding for the experiment that races or kills this way of saving.
pub fn finding_for(protocol: Protocol, method: Method) -> Finding {
  candidates = (protocol.rehearses else protocol.keeps_whole).experiments()
  experiment = candidates.first_where(one => one.method == method) else panic("there is none")
  Finding { experiment }
}

// In the order that they were first seen to break.
pub fn broken_behaviors(finding: Finding) -> List<Behavior> {
  finding.violations.map(violation => violation.behavior)
}

// A report's lines, with each run of spaces cut to one.
pub fn lines_of(report: Str) -> List<Text> {
  report.lines().map(line => line.words().list().join(" "))
}
