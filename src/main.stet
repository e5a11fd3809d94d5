// The command line. Each command returns its exit code.
import cli
import error
import io
import json
import printf
import sockets { Signals }
import system { Disk, Fs }
import tasks
import ./assessment
import ./catalog { Experiment }
import ./comparison
import ./cutoff { Cutoff }
import ./demonstration
import ./faults { Fault }
import ./plan_report
import ./plans { BadPlan, Part }
import ./pool { Pool, Source }
import ./report
import ./site
import ./survey { Effort, Survey }
import ./worker
import ./workspace { Workspace }

// Nothing is removed or renamed except by the workspace, and by a save under a name that was free.
claim never uses Fs.remove except [Workspace.remove, Workspace.dismantle, io.save_new]
claim never uses Fs.rename except [Workspace.rename, io.save_new]

// Nor does anything else open a file to change it. The last two only open folders.
claim never uses Disk.open except [
  Workspace.open,
  Workspace.open_to_append,
  io.save_new,
  files.read,
  io.Folder.open_to_edit,
  io.Folder.subfolder,
]

// Nor is a file written by its path, with no open. All but the first of these need an open file.
claim never uses Fs.write except [
  io.save_new,
  Disk.write_at,
  Disk.copy_range,
  FileControl.append,
  FileControl.clone_file,
]

// How long a survey has to clean up and report after Ctrl-C.
const grace = 30s

// Experiments inside a folder, and reports which ways of saving data the evidence supports.
type Action =
  | survey(folder: cli.File, SurveyOptions)  // run the experiments in a folder, and report
  | show(survey: cli.File)                   // print the report of a saved survey
  | compare(a: cli.File, b: cli.File)        // show how two saved surveys differ
  // judge a plan on one or more saved surveys
  | check(plan: cli.File, survey: Surveys, CheckOptions)
  | demo(folder: cli.File)    // inject each fault in turn, and show that it's caught
  | clean(folder: cli.File)   // remove what interrupted surveys left in a folder
  | worker(folder: cli.File)  // (internal) act as one of a survey's processes

type Surveys = List<cli.File> where it.size > 0

data SurveyOptions {
  save: cli.File?,         // also save the evidence to this new file
  only: List<Experiment>,  // run just this experiment
  effort: Effort = 1,      // run N times as many trials
  fault: List<Fault>,      // inject this fault, to demonstrate a failure
}

// The last --since counts. It's a list so that a bad one before that is refused too.
data CheckOptions {
  since: List<Cutoff>,  // set aside surveys that started before TIME, except for their violations
}

Action is cli.Cli
SurveyOptions is cli.Cli { only as "--only EXPERIMENT", fault as "--fault FAULT" }
CheckOptions is cli.Cli { since as "--since TIME" }

// Runs `work` in a new workspace. Returns false if the workspace couldn't be removed afterward.
fn in_workspace(parent: io.Folder, work: fn(Workspace)) -> Bool {
  scratch = Workspace.create(parent)
  name = workspace.folder_name(scratch.token)
  work(scratch)
  reason = scratch.dismantle(parent) else return true
  io.print_error("surveyor: kept {name}: {reason}")
  false
}

fn run_survey(folder: Path, options: SurveyOptions) -> u8 {
  // The save would refuse it too, but only once the survey was over.
  if options.save is some(file) and io.stat_no_follow(file.path()) is not none {
    fail io.error(file.path(), :exists)
  }

  parent = io.Folder.open_to_edit(folder)
  var survey = Survey {
    site: site.describe(parent, io.real_path(folder)),
    started: Clock.now(),
    effort: options.effort,
    faults: Fault.all.filter(fault => options.fault.has(fault)),
  }

  chosen =
    Experiment.all.filter(experiment => options.only.is_empty() or options.only.has(experiment))
  is_tidy = in_workspace(parent, scratch => survey.conduct(folder, scratch, chosen))
  is_saved = if options.save is some(file) { save(survey, file.path()) } else { true }
  Console.print(report.render(survey).trim_end())
  if is_tidy and is_saved { 0 } else { 2 }
}

fn save(survey: Survey, path: Path) -> Bool {
  text = json.pretty(json.encode(survey)) + "\n"

  // Ctrl-C would cancel the save too. It gets its own time, however long hung workers have taken.
  tasks.uncanceled(grace, () => io.save_new(path, text)) catch e {
    io.print_error("surveyor: the survey wasn't saved: {e}")
    return false
  }

  true
}

fn load(path: Path) -> Survey {
  json.decode_saved<Survey>(io.read(path)) catch json.Error(e) {
    fail error.other("{path.display()} isn't a saved survey: {e}")
  }
}

fn show(path: Path) -> u8 {
  Console.print(report.render(load(path)).trim_end())
  0
}

fn compare(a: Path, b: Path) -> u8 {
  result = comparison.compare(load(a), load(b))
  Console.print(result.text.trim_end())
  if result.is_same { 0 } else { 1 }
}

fn load_plan(path: Path) -> List<Part> {
  // A byte that isn't UTF-8 does no harm in a comment, and makes a bad line anywhere else.
  plans.parse(io.read(path).utf8_lossy()) catch BadPlan(e) {
    fail error.other("{path.display()}: {e}")
  }
}

fn load_pool(files: [cli.File], since: Moment?) -> Pool {
  claim if succeeds { result.since == since }

  // No survey that she gave is left out.
  claim if succeeds { result.sources.size == files.size }
  claim if succeeds {
    every load returned survey {
      any source in result.sources { source.survey == survey }
    }
  }

  var pool = Pool(since)
  for file in files {
    source = Source { name: file.text(), survey: load(file.path()) }
    pool.add(source) catch e { fail error.other("{file.text()} can't be used: {e}") }
  }

  pool
}

fn check_plan(plan: Path, surveys: [cli.File], since: Moment?) -> u8 {
  claim never uses files except [files.read]
  claim if succeeds and result == 0 {
    every load_plan returned parts {
      every load_pool returned pool {
        pool.since == since and assessment.is_safe_to_move(parts, pool)
      }
    }
  }

  parts = load_plan(plan)
  pool = load_pool(surveys, since)
  judged = assessment.judge(parts, pool)
  Console.print(plan_report.render(parts, judged, pool).trim_end())
  assessment.exit_code(judged)
}

fn demonstrate(folder: Path) -> u8 {
  var exhibits = List<demonstration.Exhibit>()
  is_tidy = in_workspace(
    io.Folder.open_to_edit(folder),
    scratch => exhibits = demonstration.run(folder, scratch),
  )
  Console.print(demonstration.render(exhibits).trim_end())
  if not is_tidy { 2 } else if demonstration.misses_no_fault(exhibits) { 0 } else { 1 }
}

// Ctrl-C cancels the work, which then cleans up and reports what it has.
fn interruptibly<E>(work: fn() -> u8 fails E) -> u8 {
  (exit_code, received) = sockets.until_signal([:int, :term, :hup], grace, work)
  if received is some(signal) { Signals.exit_with_signal(signal) }
  exit_code
}

fn clean(folder: Path) -> u8 {
  leftovers = workspace.clean(io.Folder.open_to_edit(folder))
  if leftovers.is_empty() { Console.print("Nothing to clean.") }
  for leftover in leftovers {
    Console.print(match leftover.kept_because {
      some(reason) => "Kept {leftover.name}: {printf.replace_control_chars(reason)}"
      none => "Removed {leftover.name}"
    })
  }

  if leftovers.all(leftover => leftover.kept_because is none) { 0 } else { 1 }
}

fn run(action: Action) -> u8 {
  match action {
    :survey(folder, options) => interruptibly(() => run_survey(folder.path(), options))
    :show(file) => show(file.path())
    :compare(a, b) => compare(a.path(), b.path())
    :check(plan, surveys, options) => check_plan(plan.path(), surveys, options.since.last()?.moment)
    :demo(folder) => interruptibly(() => demonstrate(folder.path()))
    :clean(folder) => clean(folder.path())
    :worker(folder) => {
      worker.serve(folder.path())
      0
    }
  }
}

pub fn main() -> u8 {
  action = cli.read<Action>("surveyor") catch e { return cli.report(e) }
  run(action) catch e { io.report(2, "surveyor: {e}") }
}
