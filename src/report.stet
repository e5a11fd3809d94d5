// Words a survey for its reader: the verdicts first, then the reasons, then the experiments.
// The pub functions are the pieces that other reports share.
import printf
import system
import time
import ./catalog { Behavior, Experiment, Strategy, label }
import ./evidence { Finding }
import ./faults { Fault }
import ./page { Page }
import ./survey { Effort, Survey }
import ./verdicts { Verdict }

// This is all that any report says about power loss, and it doesn't depend on the survey.
pub const power_loss_notice = "Power loss was not tested, and no verdict covers it. A killed process leaves the kernel's cache intact, and a sync that reports success may not have reached the device."

pub fn render(survey: Survey) -> Text {
  var page = Page()
  page.line("Survey of {survey.site.folder}")
  add_circumstances(edit page, survey)

  judged = Strategy.all.map(
    strategy => (label(strategy.name), verdicts.verdict(strategy, survey.findings))
  )
  add_verdicts(edit page, "strategy", judged, caveat: "One violation refutes it.")

  page.heading("Reasons")
  for strategy in Strategy.all { add_reasons(edit page, strategy, survey.findings) }

  page.heading("Experiments")
  for finding in survey.findings { add_finding(edit page, survey, finding) }
  page.text
}

pub fn add_circumstances(edit page: Page, survey: Survey) {
  add_conditions(edit page, survey)
  add_thin_races(
    edit page,
    survey.findings.filter(verdicts.passed_thinly).map(finding => finding.experiment),
  )
  add_interruption_and_faults(edit page, survey)
}

pub fn add_conditions(edit page: Page, survey: Survey) {
  site = survey.site
  page.line(
    "{site.file_system} on {site.host}, Linux {site.kernel}, {site.cpus.with_noun("CPU", "CPUs")}"
  )
  page.line("Started {time.format(survey.started)}, with effort {survey.effort}")
  if site.cpus == 1 {
    page.line(
      "With one CPU, calls overlap only when one is paused, so a clean race is weaker evidence."
    )
  } else if survey.findings.any(finding => finding.was_crowded()) {
    page.line(
      "Racers were often preempted, as on a busy machine, so a clean race is weaker evidence."
    )
  }
}

pub fn add_thin_races(edit page: Page, races: [Experiment]) {
  if races.is_empty() { return }
  names = races.map(race => label(race.name)).join(", ")
  page.line(
    "Under {verdicts.plenty} overlaps, so a rare violation could be missed: {names}. Try a higher --effort."
  )
}

pub fn add_interruption_and_faults(edit page: Page, survey: Survey) {
  if survey.was_interrupted { page.line("INTERRUPTED before it finished") }
  if not survey.faults.is_empty() {
    page.line("DEMONSTRATION: these faults were injected, so this isn't how the storage behaves.")
    page.columns(survey.faults.map(fault => [label(fault.name), fault.effect]), indent: 2)
  }
}

// The table of verdicts, and what they do and don't mean. `kind` is what was judged.
pub fn add_verdicts(edit page: Page, kind: Str, take judged: List<(Text, Verdict)>, caveat: Str) {
  page.heading("Verdicts")
  var rows: List<List<Text>> = [[kind.upper_ascii(), "RACES AND KILLS", "POWER LOSS"]]
  for (name, verdict) in take judged { rows.push([name, verdict.name, "not tested"]) }
  page.columns(rows)
  page.line()
  page.paragraph(
    "Supported means that all that a {kind} relies on was put to the test and never broke, which is evidence and not proof. {caveat} Every process ran on one machine, so this says nothing about clients on several."
  )
  page.line()
  page.paragraph(power_loss_notice)
}

fn add_reasons(edit page: Page, strategy: Strategy, findings: [Finding]) {
  page.line()
  page.line("{label(strategy.name)}: {verdicts.verdict(strategy, findings).name}")
  page.paragraph(strategy.recipe, indent: 2)
  rows: List<List<Text>> = strategy.relies_on().map(behavior => {
    standing = verdicts.standing(behavior, findings)
    [standing.word, label(behavior.name), cite(behavior, seen_broken_by(behavior, findings))]
  })

  page.columns(rows, indent: 4)
}

// The names of the experiments that saw a behavior break.
pub fn seen_broken_by(behavior: Behavior, findings: [Finding]) -> List<Text> {
  findings.filter_map(finding => {
    if finding.saw_broken(behavior) { label(finding.experiment.name) } else { none }
  })
}

// Points to where a behavior broke, or if it never did, to the experiments that test it.
pub fn cite(behavior: Behavior, broke_in: [Text]) -> Text {
  if not broke_in.is_empty() { return "see " + broke_in.join(", ") }
  "see " + behavior.experiments().map(experiment => label(experiment.name)).join(", ")
}

fn add_finding(edit page: Page, survey: Survey, finding: Finding) {
  experiment = finding.experiment
  page.line()
  page.line("{label(experiment.name)}: {outcome(finding)}")
  page.paragraph("Tests {label(experiment.tests.name)}: {experiment.tests.statement}", indent: 2)
  page.paragraph(experiment.procedure, indent: 2)
  page.line("  {tally(finding)}")
  if finding.was_crowded() {
    page.line("  Its racers were often preempted, and overlaps at those times weren't counted.")
  }

  for violation in finding.violations {
    times = violation.count.with_noun("time", "times")
    page.paragraph(
      "Broke {label(violation.behavior.name)} {times}. First, {violation.example}.",
      indent: 2,
    )
  }

  if finding.trouble is some(why) { page.paragraph("Broke off: {why}.", indent: 2) }
  page.columns(finding.measurements.map(found => [found.subject, found.value]), indent: 4)
  effort: Effort? = if survey.effort == 1 { none } else { survey.effort }
  page.line("  Rerun: {survey_command(survey.site.folder, [experiment], effort, survey.faults)}")
}

pub fn outcome(finding: Finding) -> Str {
  if not finding.violations.is_empty() { return "VIOLATION" }
  if verdicts.is_conclusive(finding) { "no violation" } else { "inconclusive" }
}

pub fn tally(finding: Finding) -> Text {
  method = finding.experiment.method
  counts =
    "Trials: {finding.trials.with_commas()}, {method.telling}: {finding.telling.with_commas()}"
  is_short = finding.telling < method.needed and finding.violations.is_empty()
  if is_short { "{counts}, where a clean result needs {method.needed}" } else { counts }
}

// Spells the command that runs just these experiments, ready to paste into a shell.
pub fn survey_command(
  folder: Str,
  experiments: [Experiment],
  effort: Effort?,
  faults: [Fault] = [],
) -> Text {
  var command = "surveyor survey {shell_word(folder)}"
  for experiment in experiments { command.add(" --only {label(experiment.name)}") }
  if effort is some(times) { command.add(" --effort {times}") }
  for fault in faults { command.add(" --fault {label(fault.name)}") }
  command
}

fn shell_word(path: Str) -> Text {
  bytes = system.raw_name_bytes(path)
  if bytes.all(is_plain) { return path }
  if bytes == path.bytes and printf.replace_control_chars(path) == path {
    return "'" + path.replace("'", `'\''`) + "'"
  }

  "$'"
    + bytes.map(byte => if is_plain(byte) { "{Char(byte)}" } else { "\\x{byte.hex(2)}" }).join("")
    + "'"
}

fn is_plain(byte: u8) -> Bool {
  byte is 'a'..='z' | 'A'..='Z' | '0'..='9' | '/' | '.' | '_' | '-'
}
