// Sets two surveys side by side. Each keeps its own verdicts, since they may be of different
// storage.
import ./catalog { Behavior, Strategy, label }
import ./page { Page }
import ./report
import ./survey { Survey }
import ./verdicts

// `is_same` ignores counts of trials, which no two runs share.
pub data Comparison { text: Text, is_same: Bool }

type Rows = List<List<Text>>

pub fn compare(a: Survey, b: Survey) -> Comparison {
  var page = Page()
  for (letter, survey) in [("A", a), ("B", b)] {
    if letter == "B" { page.line() }
    page.line("{letter}: survey of {survey.site.folder}")
    report.add_circumstances(edit page, survey)
  }

  page.heading("Verdicts on races and kills")
  page.columns(verdict_rows(a, b))
  page.line()
  page.paragraph(report.power_loss_notice)

  (behaviors, measurements) = (behavior_rows(a, b), measurement_rows(a, b))
  add_differences(edit page, "Behaviors that differ", "BEHAVIOR", behaviors)
  if Behavior.all.any(behavior => is_violated(behavior, a) != is_violated(behavior, b)) {
    page.line()
    page.paragraph(
      "A clean run doesn't undo a violation. If both surveys are of the same storage, with no fault injected, then a strategy that either one refutes is refuted."
    )
  }

  add_differences(edit page, "Measurements that differ", "MEASUREMENT", measurements)
  Comparison { text: page.text, is_same: behaviors.is_empty() and measurements.is_empty() }
}

fn add_differences(edit page: Page, title: Str, column: Str, rows: Rows) {
  page.heading(title)
  if rows.is_empty() { return page.line("None.") }
  header: Rows = [[column, "A", "B"]]
  page.columns(header + rows)
}

fn verdict_rows(a: Survey, b: Survey) -> Rows {
  var rows: Rows = [["STRATEGY", "A", "B"]]
  for strategy in Strategy.all {
    (in_a, in_b) = (verdicts.verdict(strategy, a.findings), verdicts.verdict(strategy, b.findings))
    var row: List<Text> = [label(strategy.name), in_a.name, in_b.name]
    if in_a != in_b {
      reasons = strategy.relies_on().filter(behavior => differs(behavior, a, b))
      row.push("because of " + reasons.map(behavior => label(behavior.name)).join(", "))
    }

    rows.push(row)
  }

  rows
}

fn is_violated(behavior: Behavior, survey: Survey) -> Bool {
  verdicts.standing(behavior, survey.findings) is :violated
}

fn differs(behavior: Behavior, a: Survey, b: Survey) -> Bool {
  verdicts.standing(behavior, a.findings) != verdicts.standing(behavior, b.findings)
}

fn behavior_rows(a: Survey, b: Survey) -> Rows {
  both = a.findings + b.findings
  Behavior.all.filter(behavior => differs(behavior, a, b)).map(behavior => [
    label(behavior.name),
    verdicts.standing(behavior, a.findings).word,
    verdicts.standing(behavior, b.findings).word,
    report.cite(behavior, report.seen_broken_by(behavior, both)),
  ])
}

fn measurement_rows(a: Survey, b: Survey) -> Rows {
  (in_a, in_b) = (measurements(a), measurements(b))
  Set.of(in_a.keys() + in_b.keys())
    .keys()
    .filter(subject => in_a.get(subject) != in_b.get(subject))
    .map(subject => [
      subject,
      in_a.get(subject) else "not measured",
      in_b.get(subject) else "not measured",
    ])
}

fn measurements(survey: Survey) -> Map<Text, Text> {
  Map.of(
    survey.findings.flat_map(finding => finding.measurements),
    found => (found.subject, found.value),
  )
}
