import system { Disk, FakeDisk, Fs }
import unix { FakeProcess, FileControl }
import ./samples { clean_survey, pool_of }
import ./survey { Survey }

with Fs, Disk, FileInfo, FileControl = FakeDisk.new(), Process = FakeProcess.new()

// Describes a folder whose line of mountinfo ends as given, from the mount's flags on.
fn site_under(mount: Str) -> Site {
  Fs.files["/proc/self/mountinfo"] =
    copy "250 1 0:5 / /dev rw - devtmpfs udev rw\n25 1 0:44 / /srv/db {mount}\n".bytes
  folder = io.Folder.open_or_create("db")
  FileInfo.id_of.answer_next(:ok(unix.FileIdentity { mount: 25, created: none }))
  describe(folder, "/srv/db")
}

fn can_pool(sites: [Site]) -> Bool {
  _ = pool_of(sites.map(site => Survey { ..clean_survey(), site })) catch _ { return false }
  true
}

test "surveys under different NFS options aren't pooled" {
  hard = site_under("rw,relatime - nfs box:/x rw,vers=3,hard,noac")
  soft = site_under("rw,relatime - nfs box:/x rw,vers=3,soft,nolock")
  expect not can_pool([hard, soft])
  expect hard.file_system == "nfs (rw,relatime; rw,vers=3,hard,noac)"
}

test "a local disk's options are recorded too" {
  expect site_under("rw,relatime - ext4 /dev/vda rw,discard").file_system
    == "ext4 (rw,relatime; rw,discard)"
}
