// Tries each fault against the experiment that ought to expose it, beside a run with no fault.
import tasks
import ./catalog { Strategy, label }
import ./evidence { Finding }
import ./faults { Fault }
import ./page { Page }
import ./report
import ./survey
import ./verdicts
import ./workspace { Workspace }

pub data Exhibit { fault: Fault, healthy: Finding, faulty: Finding }

// Stops early if it's interrupted.
pub fn run(folder: Path, workspace: Workspace) -> List<Exhibit> {
  var exhibits = List<Exhibit>()
  for fault in Fault.all {
    healthy = survey.run_experiment(fault.exposed_by, folder, workspace, 1, [])
    faulty = survey.run_experiment(fault.exposed_by, folder, workspace, 1, [fault])
    if not tasks.yield_now() { break }
    exhibits.push(Exhibit { fault, healthy, faulty })
  }

  exhibits
}

// A fault is masked if the run without it went wrong in the same way, so that it shows nothing.
table Showing | word: Str {
  exposed     | "exposed"
  masked      | "masked, as the run without it fared no better"
  missed      | "MISSED"
}

fn Exhibit.showing(self) -> Showing {
  // A fault that did nothing at all is never called exposed.
  claim if @faulty == @healthy { result is not :exposed }

  if not shows_effect(@fault, @faulty) { return :missed }
  if shows_effect(@fault, @healthy) { :masked } else { :exposed }
}

fn shows_effect(fault: Fault, finding: Finding) -> Bool {
  if fault is :no_overlap { return finding.trouble is none and finding.telling == 0 }
  finding.saw_broken(fault.exposed_by.tests)
}

pub fn misses_no_fault(exhibits: [Exhibit]) -> Bool {
  Fault.all.all(
    fault => exhibits.any(exhibit => exhibit.fault == fault and exhibit.showing() is not :missed)
  )
}

pub fn render(exhibits: [Exhibit]) -> Text {
  var page = Page()
  page.line("DEMONSTRATION: each fault is injected, so this isn't how the storage behaves.")
  for exhibit in exhibits {
    page.line()
    page.line("{label(exhibit.fault.name)}: {exhibit.showing().word}")
    page.paragraph(exhibit.fault.effect, indent: 2)
    experiment = label(exhibit.faulty.experiment.name)
    page.columns(
      [
        row("{experiment} without it", exhibit.healthy),
        row("{experiment} with it", exhibit.faulty),
      ],
      indent: 2,
    )
    refuted =
      Strategy.all.filter(strategy => verdicts.verdict(strategy, [copy exhibit.faulty]) is :refuted)
    if not refuted.is_empty() {
      page.paragraph(
        "Refutes {refuted.map(strategy => label(strategy.name)).join(", ")}.",
        indent: 2,
      )
    }
  }

  page.line()
  exposed = exhibits.count(exhibit => exhibit.showing() is :exposed)
  masked = exhibits.count(exhibit => exhibit.showing() is :masked)
  page.line("{exposed} of {exhibits.size} faults were exposed.")
  if masked > 0 {
    page.line("{masked.with_noun("was", "were")} masked, and can't be shown here.")
  }

  if exhibits.size < Fault.all.size {
    page.line("INTERRUPTED before all {Fault.all.size} faults were tried")
  }

  page.text
}

fn row(title: Str, finding: Finding) -> List<Text> {
  [title, report.outcome(finding), finding.trouble else report.tally(finding)]
}

test "a fault that goes unseen is called missed" {
  passed = Finding { experiment: :rename_race, trials: 99, telling: 50 }
  exhibits = [
    Exhibit { fault: each(Fault.rename_gap, :no_overlap), healthy: passed, faulty: passed },
  ]
  expect render(exhibits).starts_with("DEMONSTRATION")
  expect render(exhibits).contains(": MISSED\n")
  expect not misses_no_fault(exhibits)
}

test "a fault is masked, and not exposed, if the storage fails without it" {
  var exhibits = Fault.all.map(fault => {
    healthy = Finding { experiment: fault.exposed_by, trials: 99, telling: 50 }
    var faulty = Finding { ..healthy, telling: 0 }
    if fault is not :no_overlap { faulty.add_violation(fault.exposed_by.tests, "broke") }
    Exhibit { fault, healthy, faulty }
  })

  expect render(exhibits).ends_with("\n14 of 14 faults were exposed.\n")
  fault = each(Fault.all)
  exhibits[Int(fault)].healthy = exhibits[Int(fault)].faulty
  text = render(exhibits)
  expect text.contains("\n{label(fault.name)}: masked")
  expect text.ends_with("\n13 of 14 faults were exposed.\n1 was masked, and can't be shown here.\n")
  expect misses_no_fault(exhibits)
}

test "a fault that wasn't tried isn't counted as one that wasn't exposed" {
  tried = each(0..=Fault.all.size)
  text = render(Fault.all[..tried].map(fault => {
    passed = Finding { experiment: fault.exposed_by, trials: 99, telling: 50 }
    Exhibit { fault, healthy: passed, faulty: passed }
  }))

  expect text.contains("\n0 of {tried} faults were exposed.\n")
  expect text.contains("\nINTERRUPTED") == (tried < 14)
}
