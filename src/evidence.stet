// What an experiment saw. A finding holds observations only, and verdicts.stet draws conclusions.
import ./catalog { Behavior, Experiment }

pub type Positive = Int where 1 <= it

// `example` describes the first of the `count` times that the behavior was seen to break.
pub data Violation { behavior: Behavior, count: Positive, example: Text }

pub data Measurement { subject: Text, value: Text }

pub data Finding {
  experiment: Experiment,
  trials: Size = 0,
  telling: Size = 0,                 // the trials that could have shown a violation
  turn_micros: Size = 0,             // how long the racers' turns took in all
  preempted_micros: Size = 0,        // the part of that for turns that were preempted
  violations: List<Violation> = [],  // of any behavior, and not just the one that it tests
  measurements: List<Measurement> = [],
  trouble: Text? = none,  // why it broke off, if it did
} where telling <= trials

pub fn Finding.saw_broken(self, behavior: Behavior) -> Bool {
  @violations.any(violation => violation.behavior == behavior)
}

// Whether the racers were short of CPUs. With one each, preempted turns take under a tenth of the
// time.
pub fn Finding.was_crowded(self) -> Bool {
  @preempted_micros > 0 and 5 * @preempted_micros >= @turn_micros
}

pub fn Finding.add_trials(edit self, trials: Size, telling: Size) {
  require telling <= trials
  claim @violations == old @violations

  @trials += trials
  @telling += telling
}

pub fn Finding.add_violation(edit self, behavior: Behavior, example: Str, count: Positive = 1) {
  // The new violation is kept, and so is every earlier one.
  claim every other: Behavior {
    @saw_broken(other) == (other == behavior or (old self).saw_broken(other))
  }

  if @violations.find_where(violation => violation.behavior == behavior) is some(at) {
    @violations[at].count += count
  } else {
    @violations.push(Violation { behavior, count, example })
  }
}

// What goes wrong in a rehearsal counts against the strategy, and also against the behavior behind
// it, which other strategies may rely on. A behavior that's listed twice is charged once.
pub fn Finding.charge(edit self, behaviors: [Behavior?], example: Str, count: Positive = 1) {
  claim every other: Behavior {
    @saw_broken(other) == (behaviors.has(other) or (old self).saw_broken(other))
  }

  for done, behavior in Behavior.all {
    invariant every other: Behavior {
      @saw_broken(other)
        == ((Int(other) < done and behaviors.has(other)) or (old self).saw_broken(other))
    }

    if behaviors.has(behavior) { @add_violation(behavior, example, count) }
  }
}

// Counts one telling trial of the experiment's own behavior, which went wrong unless `is_right`.
pub fn Finding.check(edit self, is_right: Bool, otherwise: Str) {
  claim every other: Behavior {
    @saw_broken(other)
      == ((not is_right and other == @experiment.tests) or (old self).saw_broken(other))
  }

  @add_trials(1, 1)
  if not is_right { @add_violation(@experiment.tests, otherwise) }
}

pub fn Finding.measure(edit self, subject: Str, value: Str) {
  @measurements.push(Measurement { subject, value })
}

test "violations of one behavior add up, and keep the first example" {
  var finding = Finding { experiment: :names }
  finding.check(false, "first")
  finding.check(true, "unused")
  finding.add_violation(:names_distinct, "second", 2)
  expect (finding.trials, finding.telling) == (2, 2)
  expect finding.violations == [Violation { behavior: :names_distinct, count: 3, example: "first" }]
}
