// Finds where a link leads, and whether any student material can be reached through it.
import file_details
import io
import system
import unix
import ./marks
import ./misnamed_marks { Setting }
import ./text_paths { last_name, real_join, real_parent }

// Why a link can't be allowed. No case names anything that's in a student folder.
pub type Hazard =
  | student_material
  | broken
  | hard_link(path: Text)
  | unchecked(path: Text, why: Text)

// A file or folder from which no student material can be reached. Only `Tracer.clear` makes one.
// The path is absolute, and has no link in it.
pub type Original { pub readonly path: Text }

// All its paths are absolute. It remembers its answers, since many links share a target.
pub type Tracer { student_folders: Map<Text, Bool> = Map(), hazards: Map<Text, Hazard?> = Map() }

pub fn Tracer.new() -> Tracer { Tracer {} }

// Linux gives up after this many links in one path.
const max_hops = 40

// The old term's links and marks decide which files are looked at here. None is changed or copied.
fn on_disk(path: Str) -> Path { system.any_path(path) }

// Lack of permission only rules out one link. Any other failure of the disk stops the rollover.
fn if_permitted<T: Owned>(path: Str, look: fn() -> T fails io.Error) -> T {
  look() catch io.Error { reason: :denied, .. } { fail Hazard.unchecked(path, "permission denied") }
}

fn metadata(path: Str) -> unix.Metadata? {
  if_permitted(path, () => file_details.metadata(on_disk(path), follow: false))
}

fn read_file(path: Str) -> List<u8> { if_permitted(path, () => io.read(on_disk(path))) }

fn read_mark(folder: Str) -> marks.Mark? {
  path = real_join(folder, marks.file_name)
  if (try metadata(path)).kind is not :file { fail Hazard.unchecked(path, "it isn't a plain file") }
  bytes = read_file(path)
  marks.parse(bytes) catch bad { fail Hazard.unchecked(path, bad.message) }
}

// Fails if any of these items of a folder counts as a misnamed mark.
fn refuse_misnamed_marks(folder: Str, names: [Text], setting: Setting) {
  for name in names.filter(name => misnamed_marks.is_misnamed(name)) {
    path = real_join(folder, name)
    if misnamed_marks.counts(metadata(path)?.kind, setting, () => read_file(path)) {
      fail Hazard.unchecked(path, "it looks like a misnamed mark")
    }
  }
}

fn Tracer.is_student_folder(edit self, folder: Str) -> Bool {
  @student_folders.get_or_insert_by(folder, () => {
    if read_mark(folder)?.is_student() == true { return true }
    names = io.list_names(on_disk(folder)) catch io.Error { reason: :denied | :not_folder, .. } {
      [misnamed_marks.likeliest_name]
    }

    refuse_misnamed_marks(folder, names, :on_the_way)
    false
  })
}

// Returns the real path that `target` names from `folder`, which has to be a real path itself.
pub fn Tracer.resolve(edit self, folder: Str, target: Str) -> Text { @trace(folder, target).end }

// Where a path leads, and the links that it goes through.
pub data Route { links: List<Text>, end: Text }

// It goes a name at a time, as the kernel does, because the way there matters too: what's reached
// through a link in a student folder is student material, wherever it's stored.
pub fn Tracer.trace(edit self, folder: Str, target: Str) -> Route {
  var at: Text = folder, names_left = List<Text>(), hops = List<Text>()
  push_names(target, edit at, edit names_left)
  while names_left.pop() is some(name) {
    if name is "" | "." { continue }
    if name == ".." {
      at = real_parent(at)
      continue
    }

    if @is_student_folder(at) { fail Hazard.student_material }
    path = real_join(at, name)
    if (metadata(path) else fail Hazard.broken).kind is :link {
      hops.push(path)
      if hops.size > max_hops { fail Hazard.broken }
      next = if_permitted(path, () => file_details.link_target(on_disk(path)))
      push_names(system.decode_file_name(next), edit at, edit names_left)
    } else {
      at = path
    }
  }

  Route { links: hops, end: at }
}

fn push_names(target: Str, edit at: Text, edit stack: List<Text>) {
  if target.starts_with("/") { at = "/" }
  for name in reverse target.split('/').list() { stack.push(name) }
}

// Checks everything that can be reached from a path that `resolve` returned.
pub fn Tracer.clear(edit self, path: Str) -> Original {
  if not @hazards.has(path) {
    var hazard: Hazard? = none
    @search(path) catch Hazard(found) { hazard = found }
    @hazards[path] = hazard
  }

  if @hazards.get(path) is some(some(hazard)) { fail hazard }
  Original { path }
}

// One name of a file, and how many of its names haven't been found.
data Names { path: Text, unseen: Int }

fn Tracer.search(edit self, start: Str) {
  var pending: List<Text> = [start], visited = Set<Text>(), files = Map<(Int, Int), Names>()
  while pending.pop() is some(path) {
    if visited.has(path) { continue }
    visited.add(path)
    found = metadata(path) else fail io.error(on_disk(path), :changed)
    match found.kind {
      :folder => pending.append(@list(path))

      // A broken link could come to lead to a student folder, even by the new term's creation.
      :link => pending.push(@resolve(real_parent(path), last_name(path)) catch Hazard.broken {
        fail Hazard.unchecked(path, "it's a broken link")
      })
      else => {
        files.get_or_insert((found.device, found.inode), Names {
          path,
          unseen: found.links,
        }).unseen -= 1
      }
    }
  }

  for _, names in files {
    if names.unseen != 0 { fail Hazard.hard_link(names.path) }
  }
}

fn Tracer.list(edit self, folder: Str) -> List<Text> {
  if @is_student_folder(folder) { fail Hazard.student_material }
  names = if_permitted(folder, () => io.list_names(on_disk(folder)))

  // A marked folder needs no more than the check that it has just had, as one on the way.
  if not names.has(marks.file_name) { refuse_misnamed_marks(folder, names, :unmarked) }
  names.map(name => real_join(folder, name))
}
