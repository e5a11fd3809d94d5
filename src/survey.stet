// Runs experiments one after another, and keeps what they found.
import tasks
import ./catalog { Experiment }
import ./crew { Launcher }
import ./evidence { Finding }
import ./faults { Fault }
import ./handoffs
import ./kills
import ./probes
import ./races
import ./site { Site }
import ./storage { Storage, Trouble }
import ./worker { Briefing }
import ./workspace { Workspace }

// Multiplies the number of trials. The largest would run for months.
pub type Effort = Int where 1 <= it <= 1_000_000

pub data Survey {
  site: Site,
  started: Moment,
  effort: Effort,
  faults: List<Fault>,
  findings: List<Finding> = [],
  was_interrupted: Bool = false,
}

// `folder` is the path of the folder that holds the workspace.
pub fn Survey.conduct(edit self, folder: Path, workspace: Workspace, experiments: [Experiment]) {
  launcher = Launcher { folder, briefing: Briefing { token: workspace.token, faults: @faults } }
  for experiment in experiments {
    if not tasks.yield_now() { break }
    var storage = Storage(workspace, @faults)
    @findings.push(run_experiment(experiment, launcher, edit storage, @effort))
  }

  @was_interrupted = tasks.is_canceled()
}

fn run_experiment(
  experiment: Experiment,
  launcher: Launcher,
  edit storage: Storage,
  effort: Effort,
) -> Finding {
  var finding = Finding { experiment }
  storage.reset()

  // The finding is filled in as the trials go, so what was seen before a failure still counts.
  dispatch(launcher, edit storage, effort, edit finding) catch trouble {
    finding.trouble = if tasks.is_canceled() {
      "the survey was interrupted"
    } else {
      trouble.message
    }

    if trouble.violates is some(behavior) { finding.add_violation(behavior, trouble.message) }
  }

  finding
}

fn dispatch(launcher: Launcher, edit storage: Storage, effort: Effort, edit finding: Finding) {
  match finding.experiment {
    :rename_race => races.run(:saving(:bare_rename), launcher, edit storage, effort, edit finding)
    :overwrite_race =>
      races.run(:saving(:bare_overwrite), launcher, edit storage, effort, edit finding)
    :append_race => races.run(:saving(:bare_append), launcher, edit storage, effort, edit finding)
    :create_race => races.run(:locking(:lock_file), launcher, edit storage, effort, edit finding)
    :flock_race => races.run(:locking(:flock), launcher, edit storage, effort, edit finding)
    :range_lock_race => races.run(:locking(:range), launcher, edit storage, effort, edit finding)
    :flock_kill => kills.lock_holder(:flock, launcher, edit storage, effort, edit finding)
    :range_lock_kill => kills.lock_holder(:range, launcher, edit storage, effort, edit finding)
    :write_kill => kills.writer(launcher, edit storage, effort, edit finding)
    :visibility => handoffs.visibility(launcher, edit storage, effort, edit finding)
    :deletion => probes.deletion(edit storage, edit finding)
    :file_sync => probes.file_sync(storage, edit finding)
    :folder_sync => probes.folder_sync(storage, edit finding)
    :timestamps => probes.timestamps(storage, effort, edit finding)
    :holes => probes.holes(edit storage, edit finding)
    :names => probes.names(edit storage, edit finding)
    :replace_race => races.run(:saving(:replace), launcher, edit storage, effort, edit finding)
    :journal_race => races.run(:saving(:journal), launcher, edit storage, effort, edit finding)
    :flock_update_race =>
      races.run(:saving(:flock_update), launcher, edit storage, effort, edit finding)
    :range_update_race =>
      races.run(:saving(:range_update), launcher, edit storage, effort, edit finding)
    :rewrite_race => races.run(:saving(:rewrite), launcher, edit storage, effort, edit finding)
    else => fail Trouble { message: "this experiment isn't built yet" }
  }
}
