// Judges the parts of a plan on a pool of surveys, and finds what is left to run.
import ./catalog { Behavior, Experiment }
import ./evidence { Finding }
import ./plans { Part }
import ./pool { Pool }
import ./survey { Effort, max_effort }
import ./verdicts { Standing, Verdict }

pub fn standing(behavior: Behavior, pool: Pool) -> Standing {
  claim (result is :violated) == any_saw_broken(behavior, pool)
  claim (result is :held) == (not any_saw_broken(behavior, pool) and was_tested(behavior, pool))

  // A violation refutes however old its survey is, so only support is limited to recent ones.
  for source in pool.sources {
    if source.survey.findings.any(finding => finding.saw_broken(behavior)) { return :violated }
  }

  verdicts.standing(behavior, pool.recent_findings())
}

// Returns a verdict for each part, in the plan's order.
pub fn judge(parts: [Part], pool: Pool) -> List<Verdict> {
  claim result.size == parts.size
  claim every at, part in parts {
    (result[at] is :refuted) == any behavior in part.relies_on { any_saw_broken(behavior, pool) }
  }

  claim every at, part in parts {
    (result[at] is :supported) == every behavior in part.relies_on {
      not any_saw_broken(behavior, pool) and was_tested(behavior, pool)
    }
  }

  // Each standing is worked out once, however many parts there are.
  standings = Behavior.all.map(behavior => standing(behavior, pool))
  parts.map(part => verdicts.weigh(part.relies_on, behavior => standings[Int(behavior)]))
}

pub fn exit_code(judged: [Verdict]) -> u8 {
  claim (result == 0) == every verdict in judged { verdict is :supported }

  if judged.has(:refuted) { 1 } else if judged.has(:inconclusive) { 3 } else { 0 }
}

// The experiments that are unsettled or thin, in the order that a survey runs them. A refuted part
// asks for none, since no survey could change its verdict.
pub fn left_to_run(parts: [Part], judged: [Verdict], findings: [Finding]) -> List<Experiment> {
  require judged.size == parts.size

  // No race supports a part on under 200 overlaps without being listed, and called thin.
  claim every race: Experiment {
    if race.method is :race
        and (any at, part in parts {
          judged[at] is not :refuted and part.relies_on.has(race.tests)
        })
        and (every finding in findings {
          if finding.experiment == race and finding.trouble is none { finding.telling < 200 }
        }) {
      result.has(race) and is_settled_thinly(race, findings) == verdicts.is_settled(race, findings)
    }
  }

  Experiment.all.filter(experiment => {
    is_still_needed(experiment, parts, judged)
      and (not verdicts.is_settled(experiment, findings) or is_settled_thinly(experiment, findings))
  })
}

fn is_still_needed(experiment: Experiment, parts: [Part], judged: [Verdict]) -> Bool {
  for at, part in parts {
    if judged[at] is not :refuted and part.relies_on.has(experiment.tests) { return true }
  }

  false
}

// Whether it's a race that some survey settled, and none with plenty of overlaps. Unlike
// `verdicts.passed_thinly`, this takes in a race that broke some other behavior.
pub fn is_settled_thinly(experiment: Experiment, findings: [Finding]) -> Bool {
  experiment.method is :race
    and verdicts.is_settled(experiment, findings)
    and not findings.any(finding => {
      finding.experiment == experiment
        and verdicts.is_conclusive(finding)
        and finding.telling >= verdicts.plenty
    })
}

// Ten times the highest effort at which any of them ran to its end in a recent survey, if one did.
pub fn next_effort(experiments: [Experiment], pool: Pool) -> Effort? {
  efforts = pool.sources.filter_map(source => {
    finished_one = source.survey.findings.any(
      finding => experiments.has(finding.experiment) and finding.trouble is none
    )
    if finished_one and not pool.is_old(source) { Int(source.survey.effort) } else { none }
  })

  min(10 * (try efforts.max()), max_effort)
}

spec fn any_saw_broken(behavior: Behavior, pool: Pool) -> Bool {
  any source in pool.sources {
    any finding in source.survey.findings {
      any violation in finding.violations { violation.behavior == behavior }
    }
  }
}

spec fn was_tested(behavior: Behavior, pool: Pool) -> Bool {
  every experiment: Experiment {
    if experiment.tests == behavior { any_finished(experiment, experiment.method.needed, pool) }
  }
}

// Whether some one recent survey ran the experiment to its end, with that many telling trials.
spec fn any_finished(experiment: Experiment, telling: Int, pool: Pool) -> Bool {
  any source in pool.sources {
    (if pool.since is some(since) { source.survey.started >= since })
      and any finding in source.survey.findings {
        finding.experiment == experiment and finding.trouble is none and finding.telling >= telling
      }
  }
}

// What she takes an exit code of 0 to mean, before she moves her database.
pub spec fn is_safe_to_move(parts: [Part], pool: Pool) -> Bool {
  every part in parts {
    every behavior in part.relies_on {
      was_tested(behavior, pool) and not any_saw_broken(behavior, pool)
    }
  }
}

pub proof fn zero_means_safe(parts: [Part], pool: Pool) {
  claim (exit_code(judge(parts, pool)) == 0) == is_safe_to_move(parts, pool)
}

pub spec fn has_each_survey_of(pool: Pool, other: Pool) -> Bool {
  every wanted in other.sources {
    any source in pool.sources { source.survey == wanted.survey }
  }
}

pub proof fn order_and_repeats_are_ignored(parts: [Part], a: Pool, b: Pool) {
  require a.since == b.since and has_each_survey_of(a, b) and has_each_survey_of(b, a)
  claim judge(parts, a) == judge(parts, b)
}

// A part that's supported with --since would be supported too if she threw the old surveys away.
pub proof fn old_surveys_lend_no_support(parts: [Part], since: Moment, given: Pool, kept: Pool) {
  require given.since == since and kept.since is none
  require kept.sources == given.sources.filter(source => source.survey.started >= since)
  claim every at in 0..parts.size {
    if judge(parts, given)[at] is :supported { judge(parts, kept)[at] is :supported }
  }
}
