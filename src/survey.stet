// Reads the old term's folders and marks. It follows no link, and doesn't look in student folders.
import file_details
import io
import unix
import ./marks { Mark }

pub type Folder { pub readonly mark: Mark, pub readonly entries: List<Entry> }
  // Not even the names in a student folder are known to the rest of the program.
  claim if @mark.treatment is some(:student) { @entries.is_empty() }

pub data Entry { name: Text, item: Item }

pub type Item = folder(Folder) | file(File) | special

// A file's identity, and how many names (hard links) it has on its disk.
pub data File { device: Int, inode: Int, name_count: Int }

pub fn File.of(metadata: unix.Metadata) -> File {
  File { device: metadata.device, inode: metadata.inode, name_count: metadata.links }
}

// `names_seen` counts each file's names outside student folders.
pub data Survey { top: Folder, names_seen: Map<File, Int> }

// A mark can't be used. `path` is the mark's own, from the top of the old term.
pub data MarkError { path: Text, message: Text }

pub fn survey(top: io.Folder) -> Survey {
  var names_seen = Map<File, Int>()
  folder = read_folder(top, "", edit names_seen)
  Survey { top: folder, names_seen }
}

pub fn join(folder: Str, name: Str) -> Text {
  if folder == "" { name } else { "{folder}/{name}" }
}

fn read_folder(folder: io.Folder, path: Str, edit names_seen: Map<File, Int>) -> Folder {
  mark = read_mark(folder, path)
  if mark.is_student() { return Folder { mark, entries: [] } }

  var entries = List<Entry>()
  for name in folder.list_names() {
    if name == marks.file_name { continue }
    if mark == Mark {} and marks.is_misnamed(name) {
      fail MarkError {
        path: join(path, name),
        message: "if this is a mark, name it {marks.file_name}, and if not, add one",
      }
    }

    metadata = file_details.metadata_in(folder, name) else fail folder.error(name, :changed)
    item: Item = match metadata.kind {
      :folder => :folder(read_folder(folder.subfolder(name), join(path, name), edit names_seen))
      :file => {
        names_seen.increment(File.of(metadata))
        :file(File.of(metadata))
      }
      else => :special
    }

    entries.push(Entry { name, item })
  }

  Folder { mark, entries }
}

fn read_mark(folder: io.Folder, path: Str) -> Mark {
  text = folder.read_text(marks.file_name) catch io.Error { reason: :missing, .. } {
    return Mark {}
  }

  marks.parse(text) catch bad {
    fail MarkError { path: join(path, marks.file_name), message: bad.message }
  }
}
