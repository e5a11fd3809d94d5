import system { Disk, FakeDisk, Fs }
import unix { FakeProcess, FileControl }
import ./samples { clean_survey, pool_of }
import ./survey { Survey }

with Fs, Disk, FileInfo, FileControl = FakeDisk.new(), Process = FakeProcess.new()

// Describes a folder whose line of mountinfo ends as given, from the mount's flags on.
fn site_under(mount: Str) -> Site {
  Fs.files["/proc/self/mountinfo"] =
    copy "250 1 0:5 / /dev rw - devtmpfs udev rw\n25 1 0:44 / /srv/db {mount}\n".bytes
  folder = io.Folder.open_or_create("db")
  FileInfo.id_of.answer_next(:ok(unix.FileIdentity { mount: 25, created: none }))
  describe(folder, "/srv/db")
}

fn can_pool(sites: [Site]) -> Bool {
  _ = pool_of(sites.map(site => Survey { ..clean_survey(), site })) catch _ { return false }
  true
}

test "surveys under different NFS options aren't pooled" {
  hard = site_under("rw,relatime - nfs box:/x rw,vers=3,hard,noac")
  soft = site_under("rw,relatime - nfs box:/x rw,vers=3,soft,nolock")
  expect not can_pool([hard, soft])
  expect hard.file_system == "nfs (rw,relatime; rw,vers=3,hard,noac)"
}

test "a local disk's options are recorded too" {
  expect site_under("rw,relatime - ext4 /dev/vda rw,discard").file_system
    == "ext4 (rw,relatime; rw,discard)"
}

// Options as a kernel lists them. Some that name no user look like those that do.
table Option   | text: Str         | names_user: Bool = false {
  hard         | "hard"
  nolock       | "nolock"
  version_3    | "vers=3"
  version_4    | "vers=4.2"
  address      | "addr=10.0.0.1"
  user         | "user=ann"        | true
  username     | `username=b\054o` | true
  bare_user    | "user"
  user_xattr   | "user_xattr"
  user_id      | "user_id=0"
  other_user   | "backupuser=1"
  quoted_comma | `context="u:r:t:s0:c1,c2"`
  with_spaces  | `aname=drvfs;path=C:\My - Files`
}

type Options = List<Option> where it.size <= 4
data Mount { is_synchronous: Bool, options: Options }

fn Mount.flags(self) -> Str {
  if @is_synchronous { "rw,sync" } else { "rw" }
}

fn listed(options: [Option]) -> Text { "rw" + options.map(option => ",{option.text}").join("") }

fn Mount.shared_options(self) -> List<Option> { @options.filter(option => not option.names_user) }

fn Mount.site(self, tags: Str, source: Str) -> Site {
  site_under("{@flags()}{tags} - cifs {source} {listed(@options)}")
}

test "a mount is recorded with all of its options in order, but no user and no source" (
  mount: Mount,
) {
  site = mount.site(each("", " shared:9 master:2"), each("//ann@box/x", "-", ""))
  expect site.file_system == "cifs ({mount.flags()}; {listed(mount.shared_options())})"
}

test "surveys are pooled just if their mounts differ in nothing but the user and the source" (
  a: Mount,
  b: Mount,
) {
  expect can_pool([a.site("", "//box/x"), b.site("", "//ann@box/x")])
    == (a.flags() == b.flags() and a.shared_options() == b.shared_options())
}
