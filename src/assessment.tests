import ./samples { clean_survey, pool_of }
import ./survey { Survey }

test exit_code {
  [:supported, :supported]              => 0
  [:supported, :inconclusive]           => 3
  [:inconclusive, :refuted, :supported] => 1
}

test "a violation in an interrupted survey outlasts any clean rerun" {
  var finding = Finding { experiment: :names, trouble: "the survey was interrupted" }
  finding.add_violation(:atomic_rename, "once")
  var surveys: List<Survey> = [clean_survey(), clean_survey()]
  surveys.insert(each(0..=2), Survey {
    ..clean_survey(),
    findings: [finding],
    was_interrupted: true,
  })

  parts = plans.parse("table: replace-by-rename\nlog: append-to-journal\nboth: log table")
  expect judge(parts, pool_of(surveys)) == [Verdict.refuted, :supported, :refuted]
}

test "counts aren't added across surveys, and one that broke off lends none" {
  (experiment, bar) = each((Experiment.journal_race, 20), (:journal_kill, 5), (:file_sync, 1))
  var short = clean_survey(), broken_off = clean_survey(), enough = clean_survey()
  short.findings[Int(experiment)].telling = bar - 1
  broken_off.findings[Int(experiment)].trouble = "the disk is full"
  enough.findings = [Finding { experiment, trials: bar, telling: bar }]
  parts = plans.parse("log: append-to-journal")
  expect judge(parts, pool_of([short, broken_off, short])) == [Verdict.inconclusive]
  expect judge(parts, pool_of([short, enough, broken_off])) == [Verdict.supported]
}

test "an old survey's violation still refutes the parts that rely on that behavior" {
  since = Moment.epoch() + 1h
  var surveys: List<Survey> = [clean_survey()]
  surveys[0].findings[Int(Experiment.rename_race)].add_violation(:atomic_rename, "once")
  parts = plans.parse("table: replace-by-rename\nlog: append-to-journal")
  expect judge(parts, pool_of(surveys, since)) == [Verdict.refuted, :inconclusive]

  surveys.push(Survey { ..clean_survey(), started: since })
  expect judge(parts, pool_of(surveys, since)) == [Verdict.refuted, :supported]
}

test "a behavior that only an old survey tried is not run, even if it's old by a microsecond" {
  (age, expected) = each((1us, Standing.not_run), (0us, Standing.held), (-1us, Standing.held))
  survey = clean_survey()
  expect standing(:atomic_rename, pool_of([survey], survey.started + age)) == expected
}

// A small world, in which generated surveys often meet, and counts fall on each side of every bar.
const tried: List<Experiment> = [:append_race, :write_kill, :holes, :journal_race, :journal_kill]
const counts: List<Size> = [0, 1, 4, 5, 19, 20, 199, 200]

type Tried = Int where 0 <= it < 5
type Count = Int where 0 <= it < 8
type Tick = Int where 0 <= it < 3
type Ending = finishes | breaks_off | sees_broken(Tried) | breaks_off_at(Tried)
data Run { experiment: Tried, count: Count, ending: Ending }
data Sketch { started: Tick, effort: Effort, runs: List<Run> }

fn moment_at(tick: Tick) -> Moment { Moment.epoch() + 1us * tick }

fn Run.finding(self) -> Finding {
  var finding = Finding { experiment: tried[@experiment], trials: 900, telling: counts[@count] }
  if @ending is :breaks_off | :breaks_off_at(_) { finding.trouble = "lost" }
  if @ending is :sees_broken(at) | :breaks_off_at(at) {
    finding.add_violation(tried[at].tests, "once")
  }

  finding
}

fn Sketch.survey(self) -> Survey {
  others = clean_survey().findings.filter(finding => not tried.has(finding.experiment))
  Survey {
    ..clean_survey(),
    started: moment_at(@started),
    effort: @effort,
    findings: @runs.map(run => run.finding()) + others,
  }
}

fn part_needing(needs: [Tried]) -> Part { Part("a", needs.map(at => tried[at].tests)) }

// The model follows "Checking a plan" in README.md, a survey at a time.
fn model_settles(survey: Survey, experiment: Experiment, overlaps: Int = 20) -> Bool {
  bar = match experiment.method {
    :race => overlaps
    :kill => 5
    :probe => 1
  }

  survey.findings.any(
    run => run.experiment == experiment and run.trouble is none and run.telling >= bar
  )
}

fn model_recent(surveys: [Survey], since: Moment?) -> List<Survey> {
  earliest = since else return surveys
  surveys.filter(survey => survey.started >= earliest)
}

fn model_verdict(part: Part, surveys: [Survey], since: Moment?) -> Verdict {
  for survey in surveys {
    for finding in survey.findings {
      if finding.violations.any(seen => part.relies_on.has(seen.behavior)) { return :refuted }
    }
  }

  recent = model_recent(surveys, since)
  for experiment in Experiment.all.filter(candidate => part.relies_on.has(candidate.tests)) {
    if not recent.any(survey => model_settles(survey, experiment)) { return :inconclusive }
  }

  :supported
}

test "verdicts agree with a plain model, in any order and with repeats" (
  needs: List<List<Tried>>,
  sketches: List<Sketch>,
  cutoff: Tick,
) {
  (parts, surveys) = (needs.map(own => part_needing(own)), sketches.map(sketch => sketch.survey()))
  since: Moment? = each(none, some(moment_at(cutoff)))
  expected = parts.map(part => model_verdict(part, surveys, since))
  expect judge(parts, pool_of(surveys, since)) == expected
  expect judge(parts, pool_of(surveys.reversed() + surveys, since)) == expected
}

test "what's left to run agrees with a plain model" (
  needs: List<List<Tried>>,
  sketches: List<Sketch>,
  cutoff: Tick,
) {
  (parts, surveys) = (needs.map(own => part_needing(own)), sketches.map(sketch => sketch.survey()))
  since: Moment? = each(none, some(moment_at(cutoff)))
  recent = model_recent(surveys, since)
  unrefuted = parts.filter(part => model_verdict(part, surveys, since) is not :refuted)
  var wanted = List<Experiment>(), thin = List<Experiment>(), highest = 0
  for experiment in Experiment.all {
    if not unrefuted.any(part => part.relies_on.has(experiment.tests)) { continue }
    if recent.any(survey => model_settles(survey, experiment, overlaps: 200)) { continue }
    wanted.push(experiment)
    if recent.any(survey => model_settles(survey, experiment)) { thin.push(experiment) }
    for survey in recent {
      if survey.findings.any(run => run.experiment == experiment and run.trouble is none) {
        highest = max(highest, survey.effort)
      }
    }
  }

  pool = pool_of(surveys, since)
  left = left_to_run(parts, judge(parts, pool), pool.recent_findings())
  expect left == wanted
  expect left.filter(experiment => is_settled_thinly(experiment, pool.recent_findings())) == thin
  expect (next_effort(left, pool) else 0) == min(10 * highest, 1_000_000)
}

test "a race is thin though it broke another behavior, or had plenty in a run that broke off" {
  var few = clean_survey(), broken_off = Survey { ..clean_survey(), effort: 50 }
  few.findings[Int(Experiment.append_race)].telling = 199
  few.findings[Int(Experiment.append_race)].add_violation(:flock_excludes, "two held it")
  broken_off.findings[Int(Experiment.append_race)].trouble = "the disk is full"
  pool = pool_of([few, broken_off])
  expect is_settled_thinly(:append_race, pool.recent_findings())
  expect next_effort([:append_race], pool) == 10
}

test "the next effort is at most a million" {
  (effort, next) = each((99_999, 999_990), (100_001, 1_000_000), (1_000_000, 1_000_000))
  expect next_effort([:append_race], pool_of([Survey { ..clean_survey(), effort }])) == next
}
