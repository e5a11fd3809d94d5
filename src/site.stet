// Where a survey ran, so that a reader knows what its evidence is about.
import io
import unix { FileInfo, Process }
import ./workspace

pub data Site { folder: Text, file_system: Text, host: Text, kernel: Text, cpus: Int }

pub fn describe(folder: io.Folder, real_path: Str) -> Site {
  Site {
    folder: real_path,
    file_system: file_system(folder) else "unknown",
    host: workspace.host_name(),
    kernel: if Process.uname(:release) is :ok(release) { release } else { "unknown" },
    cpus: Process.cpu_count(),
  }
}

fn file_system(folder: io.Folder) -> Text? {
  :ok(identity) = FileInfo.id_of(folder.handle) else return none
  mounts = io.read("/proc/self/mountinfo") catch _ { return none }
  find_mount(mounts.utf8_lossy(), identity.mount)
}

// Returns a mount's type, its flags and the file system's own options. Reports get shared, so it
// leaves out the options that name a user, and the source, which may.
fn find_mount(mountinfo: Str, id: Int) -> Text? {
  line = try mountinfo.lines().first_where(candidate => candidate.starts_with("{id} "))
  (mount, rest) = line.cut_text(" - ")
  (kind, source_and_options) = (try rest).cut(' ')

  // The options run to the end of the line, since some file systems leave spaces in them.
  options = try (try source_and_options).cut(' ').1
  kept = options.split(',').filter(option => not names_user(option))
  "{kind} ({try mount.split(' ').get(5)}; {kept.join(",")})"
}

fn names_user(option: Str) -> Bool {
  option.starts_with("user=") or option.starts_with("username=")
}

const sample = "2 1 0:5 / /dev rw - devtmpfs udev rw\n25 1 0:44 / /mnt/a\\040b rw,noatime shared:9 - nfs4 box:/x rw\n"

expect find_mount(sample, 25) == "nfs4 (rw,noatime; rw)"
expect find_mount(sample, 2) == "devtmpfs (rw; rw)"
expect find_mount(sample, 5) is none
