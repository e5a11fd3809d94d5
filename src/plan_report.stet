// Words the check of a plan: the surveys, the verdicts, the reasons and what to run next.
import time
import ./assessment
import ./catalog { Behavior, Experiment, label }
import ./page { Page }
import ./plans { Part }
import ./pool { Pool }
import ./report
import ./verdicts { Verdict }

pub fn render(parts: [Part], judged: [Verdict], pool: Pool) -> Text {
  require judged.size == parts.size and not pool.sources.is_empty()

  folder = pool.sources[0].survey.site.folder
  var page = Page()
  page.line("Check of {folder}")
  for source in pool.sources {
    page.line()
    page.line(source.name)
    report.add_conditions(edit page, source.survey)
    report.add_interruption_and_faults(edit page, source.survey)
    if pool.since is some(since) and pool.is_old(source) {
      page.line("TOO OLD: started before {time.format(since)}")
    }
  }

  findings = pool.recent_findings()
  left = assessment.left_to_run(parts, judged, findings)
  thin = left.filter(experiment => assessment.is_settled_thinly(experiment, findings))
  if not thin.is_empty() { page.line() }
  report.add_thin_races(edit page, thin)

  named = List.filled_by(parts.size, at => (parts[at].name, judged[at]))
  report.add_verdicts(edit page, "part", named, caveat: "The parts themselves were not rehearsed.")
  add_reasons(edit page, parts, judged, pool)
  if not left.is_empty() { add_next(edit page, folder, left, pool) }
  page.text
}

fn add_reasons(edit page: Page, parts: [Part], judged: [Verdict], pool: Pool) {
  page.heading("Reasons")
  rows: List<List<Text>> = Behavior.all.map(behavior => {
    [assessment.standing(behavior, pool).word, label(behavior.name), cite(behavior, pool)]
  })

  for at, part in parts {
    page.line()
    page.line("{part.name}: {judged[at].name}")
    page.columns(part.relies_on.map(behavior => rows[Int(behavior)]), indent: 4)
  }
}

// Each experiment that saw the behavior break is named with its survey.
fn cite(behavior: Behavior, pool: Pool) -> Text {
  report.cite(behavior, pool.sources.flat_map(source => {
    report.seen_broken_by(behavior, source.survey.findings).map(name => "{name} in {source.name}")
  }))
}

fn add_next(edit page: Page, folder: Str, experiments: [Experiment], pool: Pool) {
  effort = assessment.next_effort(experiments, pool)
  page.heading("Next")
  page.line("Run this with --save, and check again with that survey added.")
  page.line("  {report.survey_command(folder, experiments, effort)}")
}
