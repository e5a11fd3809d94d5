import system { FakeDisk }
import unix { FakeMachine, FakeProcess }

with Fs, Disk, FileInfo, FileControl = FakeDisk.new(),
  Process = FakeProcess.new(),
  Machine = FakeMachine.new()

fn top() -> io.Folder { io.Folder.open_or_create("top") }

// Leaves a workspace as a killed survey would, with a file under each name.
fn abandon() -> Token {
  workspace = Workspace.create(top())
  for name in Name.all {
    if name is not :marker { _ = workspace.open(name, :create_new) }
  }

  marker = Marker { token: workspace.token, host: host_name(), pid: 999_999, start_time: 1 }
  top().save(place(workspace.token, :marker), json.encode(marker))
  workspace.token
}

fn place(token: Token, name: Name) -> Text { "{folder_name(token)}/{file_name(token, name)}" }

fn reasons() -> List<Text> {
  clean(top()).map(leftover => leftover.kept_because else "removed")
}

test "an abandoned workspace is removed, and its neighbors stay" {
  top().save("main", "mine")
  top().make_folders(".surveyor-notes")
  _ = abandon()
  expect reasons() == ["removed"]
  expect top().list_names() == [".surveyor-notes", "main"]
}

test "a stranger's file stays, and cleaning can finish once it's gone" {
  token = abandon()
  stranger = place(token, :main) + ".bak"
  top().save(stranger, "mine")
  expect reasons()[0].ends_with("{token}-main.bak")
  expect top().read_text(stranger) == "mine"
  expect top().list_names(folder_name(token)).size == 2

  top().remove(stranger)
  expect reasons() == ["removed"]
}

test "a link under one of the surveyor's names is neither written nor removed" {
  token = abandon()
  top().save("precious", "mine")
  top().remove(place(token, :main))
  is_hard = each(true, false)
  if is_hard {
    file_details.make_hard_link_in(top(), "precious", place(token, :main))
  } else {
    file_details.make_symlink_below(top(), place(token, :main), "../precious")
  }

  workspace = Workspace.join(top(), token)
  expect workspace.open(:main, each(OpenMode.write, :open_or_create)) fails
  expect workspace.open_to_append(:main) fails
  if not is_hard { expect workspace.open(:main, :read) fails }
  expect reasons()[0].ends_with("{token}-main")
  expect top().read_text("precious") == "mine"
}

test "a folder without its own marker is left alone" {
  (token, other) = (abandon(), abandon())
  top().save(place(token, :marker), each("", "\{}", top().read_text(place(other, :marker))))
  _ = reasons()
  expect top().list_names() == [folder_name(token)]
  expect top().list_names(folder_name(token)).size == Name.all.size
}

test "a link to a workspace isn't followed" {
  token = abandon()
  top().rename(folder_name(token), "evidence")
  file_details.make_symlink_below(top(), folder_name(token), "evidence")
  expect reasons()[0].starts_with("nothing shows that a survey made it")
  expect top().list_names("evidence").size == Name.all.size
}

test "a running survey keeps its workspace, even where locks don't work" {
  workspace = Workspace.create(top())
  expect reasons() == ["its survey is still running"]

  FileControl.flock.answer_next(:failed(:unsupported))
  Machine.process.answer_next(:ok(unix.ProcessInfo { name: "surveyor", parent: 1, memory: none }))
  expect reasons()[0].starts_with("its survey may still be running")
  expect workspace.dismantle(top()) is none
  expect top().list_names().is_empty()
}

test "a survey is taken to have ended only if its process is gone, or is now another" {
  _ = abandon()
  process = unix.ProcessInfo { name: "surveyor", parent: 1, memory: none }
  (answer, has_ended): (Machine.process, Bool) = each(
    (:failed(:missing), true),
    (:ok(unix.ProcessInfo { ..process, start_time: 2 }), true),
    (:ok(unix.ProcessInfo { ..process, start_time: 1 }), false),
    (:ok(process), false),
    (:failed(:denied), false),
  )

  Machine.process.answer_next(answer)
  expect reasons()
    == [if has_ended { "removed" } else { "its survey may still be running, as process 999999" }]
  expect top().list_names().is_empty() == has_ended
}

test "a cleanup that's cut short leaves the marker, so that the next can finish" {
  _ = abandon()
  for _ in 0..each(1, 5) { FileControl.remove_in.answer_next(:failed(:other)) }
  expect reasons()[0].starts_with("it holds things")
  expect reasons() == ["removed"]
}

test "another machine's workspace is left alone" {
  token = abandon()
  marker = Marker { token, host: "elsewhere", pid: 999_999, start_time: 1 }
  top().save(place(token, :marker), json.encode(marker))
  expect reasons() == ["it was made on elsewhere, so clean it from there"]
}

test "a workspace that can't be marked is taken away again" {
  Disk.write_at.answer_next(:failed(:full))
  expect Workspace.create(top()) fails io.Error { reason: :full, .. }
  expect top().list_names().is_empty()
}

test "a hidden name that the file system soon drops doesn't strand the workspace" {
  workspace = Workspace.create(top())
  FileInfo.read_folder.answer_next(:ok([unix.Entry { name: copy ".nfs0001".bytes, kind: :file }]))
  expect workspace.dismantle(top()) is none
  expect top().list_names().is_empty()
}

test "each name is one name, of 255 bytes at most, that begins with the token" {
  token: Token = "0123456789abcdef"
  name = system.raw_name_bytes(file_name(token, each(Name.all)))
  expect name.starts_with("0123456789abcdef-") and not name.has('/') and name.size <= 255
  expect file_name(token, :long_a).size == 255
}
