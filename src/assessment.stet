// Judges the parts of a plan on a pool of surveys.
import ./catalog { Behavior, Experiment }
import ./plans { Part }
import ./pool { Pool }
import ./verdicts { Verdict }

// Returns a verdict for each part, in the plan's order.
pub fn judge(parts: [Part], pool: Pool) -> List<Verdict> {
  claim result.size == parts.size
  claim every at, part in parts {
    (result[at] is :refuted) == any behavior in part.relies_on { any_saw_broken(behavior, pool) }
  }

  claim every at, part in parts {
    (result[at] is :supported) == every behavior in part.relies_on {
      not any_saw_broken(behavior, pool) and was_tested(behavior, pool)
    }
  }

  // Each standing is worked out once, however many parts there are.
  findings = pool.findings()
  standings = Behavior.all.map(behavior => verdicts.standing(behavior, findings))
  parts.map(part => verdicts.weigh(part.relies_on, behavior => standings[Int(behavior)]))
}

pub fn exit_code(judged: [Verdict]) -> u8 {
  claim (result == 0) == every verdict in judged { verdict is :supported }

  if judged.has(:refuted) { 1 } else if judged.has(:inconclusive) { 3 } else { 0 }
}

spec fn any_saw_broken(behavior: Behavior, pool: Pool) -> Bool {
  any source in pool.sources {
    any finding in source.survey.findings {
      any violation in finding.violations { violation.behavior == behavior }
    }
  }
}

spec fn was_tested(behavior: Behavior, pool: Pool) -> Bool {
  every experiment: Experiment {
    if experiment.tests == behavior { any_finished(experiment, experiment.method.needed, pool) }
  }
}

// Whether some one survey ran the experiment to its end, with that many telling trials.
spec fn any_finished(experiment: Experiment, telling: Int, pool: Pool) -> Bool {
  any source in pool.sources {
    any finding in source.survey.findings {
      finding.experiment == experiment and finding.trouble is none and finding.telling >= telling
    }
  }
}

// What she takes an exit code of 0 to mean, before she moves her database.
pub spec fn is_safe_to_move(parts: [Part], pool: Pool) -> Bool {
  every part in parts {
    every behavior in part.relies_on {
      was_tested(behavior, pool) and not any_saw_broken(behavior, pool)
    }
  }
}

pub proof fn zero_means_safe(parts: [Part], pool: Pool) {
  claim (exit_code(judge(parts, pool)) == 0) == is_safe_to_move(parts, pool)
}

pub spec fn has_each_survey_of(pool: Pool, other: Pool) -> Bool {
  every wanted in other.sources {
    any source in pool.sources { source.survey == wanted.survey }
  }
}

pub proof fn order_and_repeats_are_ignored(parts: [Part], a: Pool, b: Pool) {
  require has_each_survey_of(a, b) and has_each_survey_of(b, a)
  claim judge(parts, a) == judge(parts, b)
}
