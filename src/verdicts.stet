// The reasoning from findings to verdicts. A verdict covers races and killed processes only.
import ./catalog { Behavior, Experiment, Strategy }
import ./evidence { Finding }

// What the evidence says about one behavior.
pub table Standing | word: Str {
  held             | "held"
  violated         | "VIOLATED"
  inconclusive     | "inconclusive"
  not_run          | "not run"
}

pub type Verdict = supported | refuted | inconclusive

// Whether the experiment ran to its end, with enough telling trials for a clean result to count.
pub fn is_conclusive(finding: Finding) -> Bool {
  // This repeats the numbers that README.md promises, so that a slip in the catalog is refused.
  claim result
    == (finding.trouble is none and match finding.experiment.method {
      :race => finding.telling >= 20
      :kill => finding.telling >= 5
      :probe => finding.telling >= 1
    })

  finding.trouble is none and finding.telling >= finding.experiment.method.needed
}

// With fewer overlaps than this, a race could well miss a rare violation.
pub const plenty = 200

// Whether it's a race that passed, but on few overlaps. That changes no verdict.
pub fn passed_thinly(finding: Finding) -> Bool {
  finding.experiment.method is :race
    and finding.violations.is_empty()
    and is_conclusive(finding)
    and finding.telling < plenty
}

pub fn is_settled(experiment: Experiment, findings: [Finding]) -> Bool {
  findings.any(finding => finding.experiment == experiment and is_conclusive(finding))
}

pub fn standing(behavior: Behavior, findings: [Finding]) -> Standing {
  claim (result is :violated) == was_seen_broken(behavior, findings)
  claim (result is :held)
    == (not was_seen_broken(behavior, findings) and was_put_to_the_test(behavior, findings))

  if findings.any(finding => finding.saw_broken(behavior)) { return :violated }
  if Experiment.all.all(
    experiment => experiment.tests != behavior or is_settled(experiment, findings)
  ) {
    return :held
  }

  if findings.any(finding => finding.experiment.tests == behavior) {
    :inconclusive
  } else {
    :not_run
  }
}

pub fn verdict(strategy: Strategy, findings: [Finding]) -> Verdict {
  // One violation refutes it, whatever else the findings hold. Nothing else does.
  claim (result is :refuted)
    == any behavior in strategy.relies_on() { was_seen_broken(behavior, findings) }

  // It's supported exactly when all that it relies on was tested properly, and never broke.
  claim (result is :supported) == every behavior in strategy.relies_on() {
    not was_seen_broken(behavior, findings) and was_put_to_the_test(behavior, findings)
  }

  weigh(strategy.relies_on(), behavior => standing(behavior, findings))
}

// The verdict on a strategy or a part of a plan, from how each of its needs stands.
pub fn weigh(needs: [Behavior], standing_of: fn(Behavior) -> Standing) -> Verdict {
  if needs.any(behavior => standing_of(behavior) is :violated) { return :refuted }
  if needs.all(behavior => standing_of(behavior) is :held) { :supported } else { :inconclusive }
}

spec fn was_seen_broken(behavior: Behavior, findings: [Finding]) -> Bool {
  any finding in findings {
    any violation in finding.violations { violation.behavior == behavior }
  }
}

spec fn was_put_to_the_test(behavior: Behavior, findings: [Finding]) -> Bool {
  every experiment: Experiment {
    if experiment.tests == behavior {
      any finding in findings {
        finding.experiment == experiment
          and finding.trouble is none
          and finding.telling >= experiment.method.needed
      }
    }
  }
}

// No amount of further evidence talks an engineer back into a strategy that has failed.
pub proof fn refutation_is_final(strategy: Strategy, few: [Finding], more: [Finding]) {
  require every finding in few { more.has(finding) }
  claim if verdict(strategy, few) is :refuted { verdict(strategy, more) is :refuted }
}

// She's never told that a strategy is supported if one of its races never overlapped, or if none of
// its kills landed mid-work.
pub proof fn no_support_without_overlap(strategy: Strategy, findings: [Finding], idle: Experiment) {
  require every finding in findings {
    if finding.experiment == idle { finding.telling == 0 }
  }

  claim if strategy.relies_on().has(idle.tests) { verdict(strategy, findings) is not :supported }
}

// Each clean race behind a supported strategy had 200 overlaps, or else is called thin.
pub proof fn no_quiet_support(strategy: Strategy, findings: [Finding], race: Experiment) {
  require race.method is :race and strategy.relies_on().has(race.tests)
  require every finding in findings {
    if finding.experiment == race { finding.violations.is_empty() and finding.telling < 200 }
  }

  claim if verdict(strategy, findings) is :supported {
    any finding in findings { finding.experiment == race and passed_thinly(finding) }
  }
}
