// The command line. Each command returns its exit code.
import cli
import io
import printf
import ./workspace

// Experiments inside a folder, and reports which ways of saving data the evidence supports.
type Action =
  | clean(folder: cli.File)  // remove what interrupted surveys left in a folder

Action is cli.Cli

fn clean(folder: Path) -> u8 {
  leftovers = workspace.clean(io.Folder.open_to_edit(folder))
  if leftovers.is_empty() { Console.print("Nothing to clean.") }
  for leftover in leftovers {
    Console.print(match leftover.kept_because {
      some(reason) => "Kept {leftover.name}: {printf.replace_control_chars(reason)}"
      none => "Removed {leftover.name}"
    })
  }

  if leftovers.all(leftover => leftover.kept_because is none) { 0 } else { 1 }
}

fn run(action: Action) -> u8 {
  match action {
    :clean(folder) => clean(folder.path())
  }
}

fn main() -> u8 {
  action = cli.read<Action>("surveyor") catch e { return cli.report(e) }
  run(action) catch e { io.report(2, "surveyor: {e}") }
}
