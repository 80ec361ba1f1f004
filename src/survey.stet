// Reads the old term's folders and marks. It doesn't look in student folders.
import file_details
import io
import system
import unix
import ./links { Hazard, Original, Route, Tracer }
import ./marks { Mark }
import ./misnamed_marks { Setting }
import ./text_paths { join, lies_within, path_from, real_join }

pub type Folder { pub readonly mark: Mark, pub readonly entries: List<Entry> }
  // Not even the names in a student folder are known to the rest of the program.
  claim if @mark.treatment is some(:student) { @entries.is_empty() }

// For a link, `way` has the other places in the term that it goes by: any links, and then its
// target.
pub data Entry { name: Text, item: Item, way: List<Text> }

// A link is either a symbolic link or a folder that's marked to become one.
pub type Item = folder(Folder) | file(File) | link(Target, Mark) | special

pub type Target = in_term(path: Text) | original(Original) | refused(Hazard)

// A file's identity, and how many names (hard links) it has on its disk.
pub data File { device: Int, inode: Int, name_count: Int }

pub fn File.of(metadata: unix.Metadata) -> File {
  File { device: metadata.device, inode: metadata.inode, name_count: metadata.links }
}

// `names_seen` counts each file's names outside student folders.
pub data Survey { top: Folder, names_seen: Map<File, Int> }

pub fn Folder.has_item(self, path: Str) -> Bool {
  (name, rest) = path.cut('/')
  entry = @entries.first_where(other => other.name == name) else return false
  below = rest else return true
  entry.item is :folder(inner) and inner.has_item(below)
}

// A mark can't be used. `path` is the mark's own, from the top of the old term.
pub data MarkError { path: Text, message: Text }

// `real_path` is where `top` is, from the root and without links. This fails with a Hazard only if
// the old term itself may be inside a student folder.
pub fn survey(top: io.Folder, real_path: Str) -> Survey {
  var surveyor = Surveyor { top_path: real_path }
  _ = surveyor.tracer.resolve("/", real_path)
  folder = surveyor.read_folder(top, "", read_mark(top, ""))
  Survey { top: folder, names_seen: surveyor.names_seen }
}

type Surveyor { top_path: Text, tracer: Tracer = Tracer.new(), names_seen: Map<File, Int> = Map() }

fn Surveyor.read_folder(edit self, folder: io.Folder, path: Str, mark: Mark) -> Folder {
  if mark.is_student() { return Folder { mark, entries: [] } }

  var entries = List<Entry>()
  for name in folder.list_names() {
    if name == marks.file_name { continue }
    var way = List<Text>()
    item = @read_item(folder, path, name, edit way)
    if misnamed_marks.is_misnamed(name) { refuse_misnamed_mark(folder, path, mark, name, item) }
    entries.push(Entry { name, item, way })
  }

  Folder { mark, entries }
}

// Fails if the item called `name` counts as a misnamed mark. `path` and `mark` are its folder's.
fn refuse_misnamed_mark(folder: io.Folder, path: Str, mark: Mark, name: Str, item: Item) {
  setting: Setting = if mark == Mark {} { :unmarked } else { :marked }
  if not misnamed_marks.counts(kind_of(item), setting, () => folder.read(name)) { return }
  remedy = if setting is :unmarked { "add one" } else { "remove it, since it says student" }
  fail MarkError {
    path: join(path, name),
    message: "if this is a mark, name it {marks.file_name}, and if not, {remedy}",
  }
}

// A folder with a `link` mark is taken for the link that it becomes.
table kind_of(item: Item) -> system.FileKind {
  :folder(_)  => :folder
  :file(_)    => :file
  :link(_, _) => :link
  :special    => :unknown
}

fn Surveyor.read_item(
  edit self,
  parent: io.Folder,
  parent_path: Str,
  name: Str,
  edit way: List<Text>,
) -> Item {
  metadata = file_details.metadata_in(parent, name) else fail parent.error(name, :changed)
  match metadata.kind {
    :folder => {
      (folder, path) = (parent.subfolder(name), join(parent_path, name))
      mark = read_mark(folder, path)
      if mark.treatment is some(:link(original)) {
        return :link(@find_original(path, original, edit way), mark)
      }

      :folder(@read_folder(folder, path, mark))
    }
    :file => {
      @names_seen.increment(File.of(metadata))
      :file(File.of(metadata))
    }
    :link => {
      target = system.decode_file_name(file_details.link_target_in(parent, name))
      :link(@follow_link(parent_path, name, edit way), marks.of_link(target))
    }
    else => :special
  }
}

// Returns the paths in the term that are on a route, apart from the link's own and any below it.
fn Surveyor.way_from(self, link: Str, route: Route) -> List<Text> {
  (route.links + [route.end])
    .filter_map(path => path_from(@top_path, path).map(rest => "{rest}"))
    .filter(path => not lies_within(path, link))
}

fn Surveyor.follow_link(edit self, folder: Str, name: Str, edit way: List<Text>) -> Target {
  {
    route = @tracer.trace(real_join(@top_path, folder), name)
    way = @way_from(join(folder, name), route)
    if path_from(@top_path, route.end) is some(path) { return :in_term(path) }
    :original(@tracer.clear(route.end))
  } catch Hazard(hazard) {
    :refused(hazard)
  }
}

// A mark's original stays where it is, even if that's in the old term.
fn Surveyor.find_original(edit self, folder: Str, original: Str, edit way: List<Text>) -> Target {
  {
    route = @tracer.trace(real_join(@top_path, folder), original)
    way = @way_from(folder, route)
    :original(@tracer.clear(route.end))
  } catch Hazard(hazard) {
    :refused(hazard)
  }
}

fn read_mark(folder: io.Folder, path: Str) -> Mark {
  bytes = folder.read(marks.file_name) catch io.Error { reason: :missing, .. } { return Mark {} }

  marks.parse(bytes) catch bad {
    fail MarkError { path: join(path, marks.file_name), message: bad.message }
  }
}
