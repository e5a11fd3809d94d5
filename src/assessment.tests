import ./evidence { Finding }
import ./samples { clean_survey, pool_of }
import ./survey { Survey }

test exit_code {
  [:supported, :supported]              => 0
  [:supported, :inconclusive]           => 3
  [:inconclusive, :refuted, :supported] => 1
}

test "a violation in an interrupted survey outlasts any clean rerun" {
  var finding = Finding { experiment: :names, trouble: "the survey was interrupted" }
  finding.add_violation(:atomic_rename, "once")
  var surveys: List<Survey> = [clean_survey(), clean_survey()]
  surveys.insert(each(0..=2), Survey {
    ..clean_survey(),
    findings: [finding],
    was_interrupted: true,
  })

  parts = plans.parse("table: replace-by-rename\nlog: append-to-journal\nboth: log table")
  expect judge(parts, pool_of(surveys)) == [Verdict.refuted, :supported, :refuted]
}

test "counts aren't added across surveys, and one that broke off lends none" {
  (experiment, bar) = each((Experiment.journal_race, 20), (:journal_kill, 5), (:file_sync, 1))
  var short = clean_survey(), broken_off = clean_survey(), enough = clean_survey()
  short.findings[Int(experiment)].telling = bar - 1
  broken_off.findings[Int(experiment)].trouble = "the disk is full"
  enough.findings = [Finding { experiment, trials: bar, telling: bar }]
  parts = plans.parse("log: append-to-journal")
  expect judge(parts, pool_of([short, broken_off, short])) == [Verdict.inconclusive]
  expect judge(parts, pool_of([short, enough, broken_off])) == [Verdict.supported]
}

// A small world, in which generated surveys often meet, and counts fall on each side of every bar.
const tried: List<Experiment> = [:append_race, :write_kill, :holes, :journal_race, :journal_kill]
const counts: List<Size> = [0, 1, 4, 5, 19, 20, 199, 200]

type Tried = Int where 0 <= it < 5
type Count = Int where 0 <= it < 8
type Ending = finishes | breaks_off | sees_broken(Tried) | breaks_off_at(Tried)
data Run { experiment: Tried, count: Count, ending: Ending }
data Sketch { effort: survey.Effort, runs: List<Run> }

fn Run.finding(self) -> Finding {
  var finding = Finding { experiment: tried[@experiment], trials: 900, telling: counts[@count] }
  if @ending is :breaks_off | :breaks_off_at(_) { finding.trouble = "lost" }
  if @ending is :sees_broken(at) | :breaks_off_at(at) {
    finding.add_violation(tried[at].tests, "once")
  }

  finding
}

fn Sketch.survey(self) -> Survey {
  others = clean_survey().findings.filter(finding => not tried.has(finding.experiment))
  Survey { ..clean_survey(), effort: @effort, findings: @runs.map(run => run.finding()) + others }
}

fn part_needing(needs: [Tried]) -> Part { Part("a", needs.map(at => tried[at].tests)) }

// The model follows the ticket's words, a survey at a time.
fn model_settles(survey: Survey, experiment: Experiment, overlaps: Int = 20) -> Bool {
  bar = match experiment.method {
    :race => overlaps
    :kill => 5
    :probe => 1
  }

  survey.findings.any(
    run => run.experiment == experiment and run.trouble is none and run.telling >= bar
  )
}

fn model_verdict(part: Part, surveys: [Survey]) -> Verdict {
  for survey in surveys {
    for finding in survey.findings {
      if finding.violations.any(seen => part.relies_on.has(seen.behavior)) { return :refuted }
    }
  }

  for experiment in Experiment.all.filter(candidate => part.relies_on.has(candidate.tests)) {
    if not surveys.any(survey => model_settles(survey, experiment)) { return :inconclusive }
  }

  :supported
}

test "verdicts agree with a plain model, in any order and with repeats" (
  needs: List<List<Tried>>,
  sketches: List<Sketch>,
) {
  (parts, surveys) = (needs.map(own => part_needing(own)), sketches.map(sketch => sketch.survey()))
  expected = parts.map(part => model_verdict(part, surveys))
  expect judge(parts, pool_of(surveys)) == expected
  expect judge(parts, pool_of(surveys.reversed() + surveys)) == expected
}
