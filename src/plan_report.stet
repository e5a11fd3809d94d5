// Words the check of a plan: the surveys, the verdicts, the reasons and what to run next.
import time
import ./assessment
import ./catalog { Behavior, Experiment, label }
import ./page { Page }
import ./plans { Part }
import ./pool { Pool }
import ./report
import ./verdicts { Verdict }

pub fn render(parts: [Part], judged: [Verdict], pool: Pool) -> Text {
  require judged.size == parts.size and not pool.sources.is_empty()

  folder = pool.sources[0].survey.site.folder
  var page = Page()
  page.line("Check of {folder}")
  for source in pool.sources {
    page.line()
    page.line(source.name)
    report.add_conditions(edit page, source.survey)
    report.add_interruption_and_faults(edit page, source.survey)
    if pool.since is some(since) and pool.is_old(source) {
      page.line("TOO OLD: started before {time.format(since)}")
    }
  }

  findings = pool.recent_findings()
  left = assessment.left_to_run(parts, judged, findings)
  thin = left.filter(experiment => assessment.is_thin(experiment, findings))
  if not thin.is_empty() { page.line() }
  report.add_thin_races(edit page, thin)

  add_verdicts(edit page, parts, judged)
  add_reasons(edit page, parts, judged, pool)
  if not left.is_empty() { add_next(edit page, folder, left, pool) }
  page.text
}

fn add_verdicts(edit page: Page, parts: [Part], judged: [Verdict]) {
  page.heading("Verdicts")
  var rows: List<List<Text>> = [["PART", "RACES AND KILLS", "POWER LOSS"]]
  for at, part in parts { rows.push([part.name, judged[at].name, "not tested"]) }
  page.columns(rows)
  page.line()
  page.paragraph(
    "Supported means that all that a part relies on was put to the test and never broke, which is evidence and not proof. The parts themselves were not rehearsed. Every process ran on one machine, so this says nothing about clients on several."
  )
  page.line()
  page.paragraph(report.power_loss_notice)
}

fn add_reasons(edit page: Page, parts: [Part], judged: [Verdict], pool: Pool) {
  page.heading("Reasons")
  rows: List<List<Text>> = Behavior.all.map(behavior => {
    [assessment.standing(behavior, pool).word, label(behavior.name), cite(behavior, pool)]
  })

  for at, part in parts {
    page.line()
    page.line("{part.name}: {judged[at].name}")
    page.columns(part.relies_on.map(behavior => rows[Int(behavior)]), indent: 4)
  }
}

// Names the experiments that saw a behavior break, each with its survey, or else those that test
// it.
fn cite(behavior: Behavior, pool: Pool) -> Text {
  var cited = List<Text>()
  for source in pool.sources {
    for finding in source.survey.findings {
      if finding.saw_broken(behavior) {
        cited.push("{label(finding.experiment.name)} in {source.name}")
      }
    }
  }

  if cited.is_empty() {
    cited = behavior.experiments().map(experiment => label(experiment.name))
  }

  "see " + cited.join(", ")
}

fn add_next(edit page: Page, folder: Str, experiments: [Experiment], pool: Pool) {
  var command = "surveyor survey {report.shell_word(folder)}"
  for experiment in experiments { command.add(" --only {label(experiment.name)}") }
  if assessment.next_effort(experiments, pool) is some(effort) { command.add(" --effort {effort}") }

  page.heading("Next")
  page.line("Run this with --save, and check again with that survey added.")
  page.line("  {command}")
}
