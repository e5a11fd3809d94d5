// The scratch folder that a survey works in. This is the only module that opens, renames or removes
// anything there, and it can spell no names but its own.
//
// A workspace is a new private folder called .surveyor-TOKEN, where TOKEN is random. Each of its
// files is called TOKEN-SUFFIX, with a suffix from `Name`. Every call starts from the open folder,
// so no symbolic link is followed.
import codec
import file_details
import io
import json { Json }
import system { Disk, Fs, FsError, OpenFile, OpenMode }
import tasks
import unix { FileControl, FileInfo, Machine, Process }

const folder_prefix = ".surveyor-"
const token_digits = 16
const max_marker_bytes = 4096
const settle_tries = 20
const settle_pause = 50ms

// With the token, its hyphen and one more letter, this makes a name of 255 bytes.
const long_stem = "n".repeat(255 - token_digits - 2)

pub type Token = Text
  where it.size == token_digits and it.bytes.all(b => b is '0'..='9' | 'a'..='f')

pub table Name   | suffix: Text {
  marker         | "marker"
  main           | "main"
  draft          | "draft"
  undo           | "undo"
  lock           | "lock"
  ghost          | "ghost"
  plain          | "key"
  upper          | "KEY"
  dotted         | "key."
  spaced         | "key "
  joined         | "k\u{200d}ey"
  composed       | "\u{e9}"
  composed_upper | "\u{c9}"
  decomposed     | "e\u{301}"
  sharp_s        | "\u{df}"
  double_s       | "ss"
  colon          | "a:b"
  underscore     | "a_b"
  byte_fe        | "\u{10fefe}"  // std's spelling of a byte that isn't UTF-8
  byte_ff        | "\u{10feff}"
  long_a         | long_stem + "a"
  long_b         | long_stem + "b"
}

// Shows that a folder is a workspace, and says which process made it.
data Marker { token: Token, host: Text, pid: Pid, start_time: Int? }
type Pid = Int where 0 < it
Marker is Json { is_saved = true }

pub type Workspace {
  folder: io.Folder,
  pub readonly token: Token,
  locked_marker: OpenFile? = none,  // held by the survey that made it
}

pub fn folder_name(token: Token) -> Text { folder_prefix + token }

fn file_name(token: Token, name: Name) -> Text { "{token}-{name.suffix}" }

fn Workspace.at(self, name: Name) -> system.At {
  @folder.handle.entry(system.raw_name_bytes(file_name(@token, name)))
}

pub fn Workspace.create(parent: io.Folder) -> Workspace {
  token =
    Token.of(codec.hex(Random.bytes(token_digits / 2))) else panic("hex has two digits a byte")
  name = folder_name(token)
  if Fs.mkdir(parent.handle.entry(name), :private) is :failed(reason) {
    fail parent.error(name, reason)
  }

  var workspace = Workspace { folder: parent.subfolder(name), token }
  workspace.mark() catch reason {
    _ = workspace.dismantle(parent)
    fail parent.error(name, reason)
  }

  workspace
}

fn Workspace.mark(edit self) {
  pid = Process.pid()
  start_time = if Machine.process(pid) is :ok(process) { process.start_time } else { none }
  file = @open(:marker, :create_new)

  // Locks may not work here, which is why the marker also names the process.
  _ = FileControl.flock(file, :exclusive)
  file.write_at(0, json.encode(Marker { token: @token, host: host_name(), pid, start_time }))

  // This publishes the marker on a network file system. The experiments report a sync that fails.
  _ = Disk.sync(file, true)
  @locked_marker = file
}

pub fn host_name() -> Text {
  if Process.host_name() is :ok(name) { name } else { "unknown" }
}

// Opens a workspace that exists, and fails with :invalid unless it has its own marker.
pub fn Workspace.join(parent: io.Folder, token: Token) -> Workspace {
  workspace = Workspace { folder: parent.subfolder(folder_name(token)), token }
  _ = workspace.read_marker()
  workspace
}

fn Workspace.read_marker(self) -> Marker {
  text = @folder.read_text(file_name(@token, :marker), max_marker_bytes)
  if json.try_decode<Marker>(text) is some(marker) and marker.token == @token { return marker }
  fail @folder.error("", :invalid)
}

// Whether a place is that file of this workspace. No link is followed to a place that's `:below`.
// std turns a name that has a slash into a NUL, which names nothing.
spec fn Workspace.owns(self, place: system.At, name: Name) -> Bool {
  place is :below(folder, bytes)
    and folder == @folder.handle.id()
    and (bytes == system.raw_name_bytes(file_name(@token, name)) or bytes == "\0")
}

spec fn was_seen_to_have_one_name() -> Bool {
  last FileInfo.stat_of returned :ok(metadata) and metadata.links <= 1
}

pub fn Workspace.open(self, name: Name, mode: OpenMode) -> OpenFile {
  claim before Disk.open(place, how, _) { @owns(place, name) and how == mode }
  claim if succeeds and mode is not :read | :create_new { was_seen_to_have_one_name() }

  match Disk.open(@at(name), mode, :private) {
    :ok(file) => if mode is :read | :create_new { file } else { unless_linked(file) }
    :failed(reason) => fail reason
  }
}

pub fn Workspace.open_to_append(self, name: Name) -> OpenFile {
  claim before FileControl.open_append(place, _) { @owns(place, name) }
  claim if succeeds { was_seen_to_have_one_name() }

  match FileControl.open_append(@at(name), 0o600) {
    :ok(file) => unless_linked(file)
    :failed(reason) => fail reason
  }
}

// The surveyor makes no hard links, so a file that has a second name is someone else's.
fn unless_linked(take file: OpenFile) -> OpenFile {
  match FileInfo.stat_of(file) {
    :ok(metadata) => if metadata.links > 1 { fail FsError.link }
    :failed(reason) => fail reason
  }

  file
}

pub fn Workspace.rename(self, from: Name, to: Name) {
  claim before Fs.rename(source, target) { @owns(source, from) and @owns(target, to) }

  if Fs.rename(@at(from), @at(to)) is :failed(reason) { fail reason }
}

// Removes a file if it's there. It leaves a link, a folder or anything else that has taken the
// name.
pub fn Workspace.remove(self, name: Name) {
  claim never uses Fs.remove except [FileControl.remove_in]
  claim before FileControl.remove_in(_, removed) {
    removed == system.raw_name_bytes(file_name(@token, name))
  }

  claim before FileControl.remove_in(_, removed) {
    last FileInfo.stat(looked_at, false) returned :ok(found)
      and looked_at is :below(_, seen)
      and seen == removed
      and found.kind is :file
      and found.links <= 1
  }

  bytes = system.raw_name_bytes(file_name(@token, name))
  match FileInfo.stat(@folder.handle.below(bytes), false) {
    :ok(metadata) => if metadata.kind is not :file or metadata.links > 1 { fail FsError.link }
    :failed(:missing) => return
    :failed(reason) => fail reason
  }

  outcome = FileControl.remove_in(@folder.handle, bytes)
  if outcome is :failed(reason) and reason is not :missing { fail reason }
}

pub fn Workspace.sync(self) {
  if Disk.sync(@folder.handle, true) is :failed(reason) { fail reason }
}

// The names in the folder, apart from the marker.
pub fn Workspace.list(self) -> List<Text> {
  match FileInfo.read_folder(@folder.handle) {
    :ok(entries) =>
      entries.map(entry => entry.text()).filter(name => name != file_name(@token, :marker)).sorted()
    :failed(reason) => fail reason
  }
}

// Removes the experiments' files. It goes by `Name`, and never by a listing, so it can't remove a
// stranger's file.
pub fn Workspace.sweep(self) {
  for name in Name.all {
    // Some file systems refuse even to look up an odd name. Whatever stays is noticed later, when
    // an experiment can't create its file or the folder isn't empty.
    if name is not :marker {
      @remove(name) catch _ {}
    }
  }
}

// NFS and FUSE keep a deleted file under a hidden name until a moment after it's closed.
fn Workspace.list_when_settled(self) -> List<Text> {
  for _ in 0..settle_tries {
    if @list().is_empty() { return [] }
    _ = tasks.uncanceled(forever, () => tasks.sleep(settle_pause))
  }

  @list()
}

// Removes the workspace, or returns why it's still there. The marker goes last, so that a cleanup
// that's cut short can be run again.
pub fn Workspace.dismantle(take self, parent: io.Folder) -> Text? {
  claim never uses Fs.remove except [Workspace.remove, FileControl.remove_folder_in]

  var workspace = take self
  {
    workspace.sweep()
    left = workspace.list_when_settled()
    if not left.is_empty() {
      return "it holds things that aren't the surveyor's, or can't be removed: {left.join(", ")}"
    }

    workspace.locked_marker = none  // NFS would keep an open file under another name.
    workspace.remove(:marker)
    _ = workspace.list_when_settled()
  } catch reason {
    return "{reason}"
  }

  match FileControl.remove_folder_in(parent.handle, folder_name(workspace.token)) {
    :done | :failed(:missing) => none
    :failed(reason) => "{reason}"
  }
}

pub data Leftover { name: Text, kept_because: Text? }

// Removes the workspaces of surveys that have ended, and says what became of each likely folder.
pub fn clean(parent: io.Folder) -> List<Leftover> {
  var leftovers = List<Leftover>()
  for name in parent.list_names() {
    token = Token.of(name.strip_prefix(folder_prefix) else continue) else continue
    leftovers.push(Leftover { name, kept_because: clean_one(parent, token) })
  }

  leftovers
}

fn clean_one(parent: io.Folder, token: Token) -> Text? {
  claim before Workspace.dismantle(_, _) { last Workspace.why_in_use returned none }

  workspace = Workspace.join(parent, token) catch e {
    return "nothing shows that a survey made it ({e.reason})"
  }

  in_use = workspace.why_in_use() catch e { return "its marker can't be read ({e})" }
  in_use else workspace.dismantle(parent)
}

fn Workspace.why_in_use(self) -> Text? {
  marker = @read_marker()
  if FileControl.flock(@open(:marker, :read), :shared) is :failed(:busy) {
    return "its survey is still running"
  }

  if marker.host != host_name() {
    return "it was made on {marker.host}, so clean it from there"
  }

  has_ended = match Machine.process(marker.pid) {
    // Another start time means that the number has passed to a new process.
    :ok(process) =>
      process.start_time is some(now) and marker.start_time is some(then) and now != then
    :failed(reason) => reason is :missing
  }

  if has_ended { none } else { "its survey may still be running, as process {marker.pid}" }
}
