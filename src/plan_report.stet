// Words the check of a plan: the surveys, the verdicts on its parts and the reasons for them.
import ./catalog { Behavior, label }
import ./page { Page }
import ./plans { Part }
import ./pool { Pool }
import ./report
import ./verdicts { Verdict }

pub fn render(parts: [Part], judged: [Verdict], pool: Pool) -> Text {
  require judged.size == parts.size and not pool.sources.is_empty()

  folder = pool.sources[0].survey.site.folder
  var page = Page()
  page.line("Check of {folder}")
  for source in pool.sources {
    page.line()
    page.line(source.name)
    report.add_conditions(edit page, source.survey)
    report.add_interruption_and_faults(edit page, source.survey)
  }

  add_verdicts(edit page, parts, judged)
  add_reasons(edit page, parts, judged, pool)
  page.text
}

fn add_verdicts(edit page: Page, parts: [Part], judged: [Verdict]) {
  page.heading("Verdicts")
  var rows: List<List<Text>> = [["PART", "RACES AND KILLS", "POWER LOSS"]]
  for at, part in parts { rows.push([part.name, judged[at].name, "not tested"]) }
  page.columns(rows)
  page.line()
  page.paragraph(
    "Supported means that all that a part relies on was put to the test and never broke, which is evidence and not proof. The parts themselves were not rehearsed. Every process ran on one machine, so this says nothing about clients on several."
  )
  page.line()
  page.paragraph(report.power_loss_notice)
}

fn add_reasons(edit page: Page, parts: [Part], judged: [Verdict], pool: Pool) {
  page.heading("Reasons")
  findings = pool.findings()
  rows: List<List<Text>> = Behavior.all.map(behavior => {
    [verdicts.standing(behavior, findings).word, label(behavior.name), cite(behavior, pool)]
  })

  for at, part in parts {
    page.line()
    page.line("{part.name}: {judged[at].name}")
    page.columns(part.relies_on.map(behavior => rows[Int(behavior)]), indent: 4)
  }
}

// Names the experiments that saw a behavior break, each with its survey, or else those that test
// it.
fn cite(behavior: Behavior, pool: Pool) -> Text {
  var cited = List<Text>()
  for source in pool.sources {
    for finding in source.survey.findings {
      if finding.saw_broken(behavior) {
        cited.push("{label(finding.experiment.name)} in {source.name}")
      }
    }
  }

  if cited.is_empty() {
    cited = behavior.experiments().map(experiment => label(experiment.name))
  }

  "see " + cited.join(", ")
}
