// Tries each fault against the experiment that ought to expose it, beside a run with no fault.
import tasks
import ./catalog { Strategy, label }
import ./evidence { Finding }
import ./faults { Fault }
import ./page { Page }
import ./report
import ./survey
import ./verdicts
import ./workspace { Workspace }

pub data Exhibit { fault: Fault, healthy: Finding, faulty: Finding }

// Stops early if it's interrupted.
pub fn run(folder: Path, workspace: Workspace) -> List<Exhibit> {
  var exhibits = List<Exhibit>()
  for fault in Fault.all {
    healthy = survey.run_experiment(fault.exposed_by, folder, workspace, 1, [])
    faulty = survey.run_experiment(fault.exposed_by, folder, workspace, 1, [fault])
    if not tasks.yield_now() { break }
    exhibits.push(Exhibit { fault, healthy, faulty })
  }

  exhibits
}

fn Exhibit.is_exposed(self) -> Bool {
  if @fault is :no_overlap { return @faulty.trouble is none and @faulty.telling == 0 }
  @faulty.saw_broken(@faulty.experiment.tests)
}

pub fn exposes_every_fault(exhibits: [Exhibit]) -> Bool {
  Fault.all.all(fault => exhibits.any(exhibit => exhibit.fault == fault and exhibit.is_exposed()))
}

pub fn render(exhibits: [Exhibit]) -> Text {
  var page = Page()
  page.line("DEMONSTRATION: each fault is injected, so this isn't how the storage behaves.")
  for exhibit in exhibits {
    page.line()
    page.line(
      "{label(exhibit.fault.name)}: {if exhibit.is_exposed() { "exposed" } else { "MISSED" }}"
    )
    page.paragraph(exhibit.fault.effect, indent: 2)
    experiment = label(exhibit.faulty.experiment.name)
    page.columns(
      [
        row("{experiment} without it", exhibit.healthy),
        row("{experiment} with it", exhibit.faulty),
      ],
      indent: 2,
    )
    refuted =
      Strategy.all.filter(strategy => verdicts.verdict(strategy, [copy exhibit.faulty]) is :refuted)
    if not refuted.is_empty() {
      page.paragraph(
        "Refutes {refuted.map(strategy => label(strategy.name)).join(", ")}.",
        indent: 2,
      )
    }
  }

  page.line()
  page.line(
    "{exhibits.count(exhibit => exhibit.is_exposed())} of {Fault.all.size} faults were exposed."
  )
  page.text
}

fn row(title: Str, finding: Finding) -> List<Text> {
  [title, report.outcome(finding), finding.trouble else report.tally(finding)]
}

test "a fault that goes unseen is called missed" {
  passed = Finding { experiment: :rename_race, trials: 99, telling: 50 }
  exhibits = [
    Exhibit { fault: each(Fault.rename_gap, :no_overlap), healthy: passed, faulty: passed },
  ]
  expect render(exhibits).contains(": MISSED\n")
  expect not exposes_every_fault(exhibits)
}
