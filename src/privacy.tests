// Builds a term, and judges from the disk who could read its saved report.
import file_details
import system { FakeDisk }
import ./build { mode_of, roll, saved_report }
import ./fake_disk { put, put_file }
import ./plan

with Fs, Disk, FileInfo, FileControl = FakeDisk.new()

// The first three are in the old term. Each name is unique, so that it can be found in the report.
table Room | path: Str {
  term     | "old"
  outer    | "old/Outer"
  inner    | "old/Outer/Inner"
  library  | "Library"
  shelf    | "Library/Shelf"
}

table Rights | bits: Int {
  closed     | 0
  pass       | 1
  list       | 4
  open       | 5
}

type User = Int where 1 <= it <= 2
type Group = Int where 1 <= it <= 2

data Lock { room: Room, owner: User, group: Group, for_group: Rights, for_others: Rights }

// Each way for the report to name an item, and one for it not to.
type Cause = renamed | flagged | left_behind | linked_to | refused | unremarkable

fn plant(room: Room, cause: Cause, name: Str) {
  (path, link) = ("/here/{room.path}/{name}", system.any_path("old/Link {name.size}"))
  match cause {
    :renamed => io.save(system.any_path("{path} Sep 15"), "")
    :flagged => io.save(system.any_path("{path} October"), "")
    :left_behind => file_details.make_symlink("/nowhere", system.any_path(path))
    :linked_to => {
      io.save(system.any_path(path), "")
      put("Link {name.size}/.rollover", "link {path}")
    }
    :refused => {
      io.save(system.any_path(path), "")
      file_details.make_hard_link(system.any_path(path), system.any_path("spare {name.size}"))
      file_details.make_symlink(system.any_path(path), link)
    }
    :unremarkable => io.save(system.any_path(path), "")
  }
}

data Person { user: Int, groups: List<Int> }

fn Person.has(self, right: Int, path: Str) -> Bool {
  found = file_details.metadata(system.any_path(path), follow: false) else panic("it's there")
  shift = if found.user == @user { 6 } else if @groups.has(found.group) { 3 } else { 0 }
  (found.mode >> shift) & right != 0
}

fn Person.can_list(self, folder: Str) -> Bool {
  names = folder.split('/').list()
  for end in 1..names.size {
    if not @has(1, names[..end].join("/")) { return false }
  }

  @has(4, folder)
}

type Plants = List<(Room, Cause)> where it.size <= 3

test "the saved report is private just when a reader couldn't list a name in it" (
  locks: List<Lock>,
  plants: Plants,
) {
  for room in Room.all { io.make_folders(system.any_path(room.path)) }
  var homes = Map<Text, Text>()
  for (name, folder) in [
    ("Link", "old"),
    ("Outer", "old"),
    ("Inner", "old/Outer"),
    ("Shelf", "Library"),
  ] {
    homes[name] = folder
  }

  for at, (room, cause) in plants {
    name = "Secret{"!".repeat(at)}_"
    plant(room, cause, name)
    homes[name] = room.path
  }

  for lock in locks {
    path = system.any_path(lock.room.path)
    file_details.chown(path, lock.owner, lock.group)
    file_details.chmod(path, 0o700 | (lock.for_group.bits << 3) | lock.for_others.bits)
  }

  _ = roll(() => {})
  text = saved_report()
  var would_leak = false
  memberships: List<List<Int>> = [[], [0], [1], [2], [0, 1], [0, 2], [1, 2], [0, 1, 2]]
  for user in 1..=3 {
    for groups in memberships {
      person = Person { user, groups }
      would_leak = would_leak
        or (person.has(1, "new")
          and homes.any((name, folder) => text.contains(name) and not person.can_list(folder)))
    }
  }

  expect mode_of("new/{plan.report_name}") == if would_leak { 0o600 } else { 0o644 }
}

test "an item that's named only for its lost group can make the report private" {
  put("Staff/shared.txt")
  file_details.chmod("old/Staff/shared.txt", 0o664)
  file_details.chmod("old/Staff", 0o700)
  Fs.user = 1000
  Fs.group = 1000
  expect roll(() => {}) == ["Staff/shared.txt"]
  expect mode_of("new/{plan.report_name}") == 0o600
}

test "a path through a folder that the user can't read makes the report private" {
  put_file("locked/guide")
  put("schedule")
  file_details.make_symlink("/here/locked/guide", "old/guide")
  file_details.chmod("locked", 0)
  _ = roll(() => {})
  expect saved_report().contains("/here/locked/")
  expect mode_of("new/{plan.report_name}") == 0o600
}
