// Runs experiments one after another, and keeps what they found.
import json { Json }
import tasks
import ./catalog { Behavior, Experiment, Method }
import ./crew { Launcher }
import ./evidence { Finding }
import ./faults { Fault }
import ./handoffs
import ./kills
import ./probes
import ./protocols { Protocol }
import ./races
import ./site { Site }
import ./storage { LockKind, Storage }
import ./worker { Briefing }
import ./workspace { Workspace }

// A survey with this effort would run for months.
pub const max_effort = 1_000_000

// Multiplies the number of trials.
pub type Effort = Int where 1 <= it <= max_effort

pub data Survey {
  site: Site,
  started: Moment,
  effort: Effort,
  faults: List<Fault>,
  findings: List<Finding> = [],
  was_interrupted: Bool = false,
}

// Only observations are saved, so the verdicts are worked out afresh each time that it's read.
pub Survey is Json { is_saved = true }

pub fn Survey.conduct(edit self, folder: Path, workspace: Workspace, experiments: [Experiment]) {
  for experiment in experiments {
    if not tasks.yield_now() { break }
    @findings.push(run_experiment(experiment, folder, workspace, @effort, @faults))
  }

  @was_interrupted = tasks.is_canceled()
}

// `folder` is the path of the folder that holds the workspace.
pub fn run_experiment(
  experiment: Experiment,
  folder: Path,
  workspace: Workspace,
  effort: Effort,
  faults: [Fault],
) -> Finding {
  // An experiment that broke off always says so, and so supports nothing.
  claim if dispatch failed _ { result.trouble is not none }

  // If what stopped it was itself a violation, such as a sync that was refused, that's recorded.
  claim every dispatch failed trouble {
    if trouble.violates is some(behavior) { result.saw_broken(behavior) }
  }

  launcher = Launcher { folder, briefing: Briefing { token: workspace.token, faults } }
  var storage = Storage(workspace, faults), finding = Finding { experiment }
  storage.reset()

  // The finding is filled in as the trials go, so what was seen before a failure still counts.
  dispatch(launcher, edit storage, effort, edit finding) catch trouble {
    finding.trouble = if tasks.is_canceled() {
      "the survey was interrupted"
    } else {
      trouble.message
    }

    if trouble.violates is some(behavior) { finding.add_violation(behavior, trouble.message) }
  }

  finding
}

fn dispatch(launcher: Launcher, edit storage: Storage, effort: Effort, edit finding: Finding) {
  match routine_for(finding.experiment) {
    :race(race) => races.run(race, launcher, edit storage, effort, edit finding)
    :kill_holder(kind) => kills.lock_holder(kind, launcher, edit storage, effort, edit finding)
    :kill_saver(protocol) => kills.rehearse(protocol, launcher, edit storage, effort, edit finding)
    :kill_writer => kills.writer(launcher, edit storage, effort, edit finding)
    :visibility => handoffs.visibility(launcher, edit storage, effort, edit finding)
    :deletion => probes.deletion(edit storage, edit finding)
    :file_sync => probes.file_sync(storage, edit finding)
    :folder_sync => probes.folder_sync(storage, edit finding)
    :timestamps => probes.timestamps(storage, effort, edit finding)
    :holes => probes.holes(edit storage, edit finding)
    :names => probes.names(edit storage, edit finding)
  }
}

// The code that carries out an experiment.
type Routine =
  | race(races.Race)
  | kill_holder(LockKind)
  | kill_saver(Protocol)
  | kill_writer
  | visibility
  | deletion
  | file_sync
  | folder_sync
  | timestamps
  | holes
  | names

table routine_for(experiment: Experiment) -> Routine {
  :rename_race       => :race(:saving(:bare_rename))
  :overwrite_race    => :race(:saving(:bare_overwrite))
  :append_race       => :race(:saving(:bare_append))
  :create_race       => :race(:locking(:lock_file))
  :flock_race        => :race(:locking(:flock))
  :range_lock_race   => :race(:locking(:range))
  :flock_kill        => :kill_holder(:flock)
  :range_lock_kill   => :kill_holder(:range)
  :write_kill        => :kill_writer
  :visibility        => :visibility
  :deletion          => :deletion
  :file_sync         => :file_sync
  :folder_sync       => :folder_sync
  :timestamps        => :timestamps
  :holes             => :holes
  :names             => :names
  :replace_race      => :race(:saving(:replace))
  :replace_kill      => :kill_saver(:replace)
  :journal_race      => :race(:saving(:journal))
  :journal_kill      => :kill_saver(:journal)
  :flock_update_race => :race(:saving(:flock_update))
  :flock_update_kill => :kill_saver(:flock_update)
  :range_update_race => :race(:saving(:range_update))
  :range_update_kill => :kill_saver(:range_update)
  :rewrite_race      => :race(:saving(:rewrite))
  :rewrite_kill      => :kill_saver(:rewrite)
}

test "each experiment's routine is about the behavior that it's said to test" {
  experiment = each(Experiment.all)
  about: (Method, Behavior?) = match routine_for(experiment) {
    :race(:saving(protocol)) => (:race, protocol.rehearses else protocol.keeps_whole)
    :race(:locking(kind)) => (:race, kind.excludes)
    :kill_holder(kind) => (:kill, kind.freed_by_kill)
    :kill_saver(protocol) => (:kill, protocol.rehearses)
    :kill_writer => (:kill, :writes_survive_kill)
    else => (:probe, experiment.tests)
  }

  expect about == (experiment.method, some(experiment.tests))
}
