// Creates the new term. It's built in a hidden, private folder beside its place, and then renamed,
// so that it appears whole or not at all.
import file_details
import io
import system
import unix
import ./links { Original }
import ./marks { Mark }
import ./plan { Plan }
import ./survey

pub data AlreadyExists {}

pub fn draft_name(name: Str) -> Text { ".{name}.rollover-draft" }

// `name` is the new term's name in the folder `parent`.
pub fn create(rollover: Plan, report: Str, old_top: io.Folder, parent: io.Folder, name: Str) {
  // The new term appears only after all of it, with its report, is safely on the disk.
  claim before io.Folder.rename_new(_, _, _, _, _) {
    fill returned _ and io.Folder.sync_tree returned _
  }

  // Runs take turns, so a draft that's found here was left by one that died.
  _lock = parent.lock()
  draft = draft_name(name)
  parent.remove_tree(draft)
  if parent.exists(name) { fail AlreadyExists {} }

  {
    parent.make_folders(draft, mode: 0o700, durable: false)
    fill(rollover, report, old_top, parent.subfolder(draft))
    parent.sync_tree(draft)
    parent.rename_new(draft, name)
  } catch failure {
    // If this fails too, the next run removes the draft. The first failure is the one to report.
    parent.remove_tree(draft) catch _ {}
    fail failure
  }
}

fn fill(rollover: Plan, report: Str, old_top: io.Folder, new_top: io.Folder) {
  write_mark(rollover.top_mark, "", new_top)
  for step in rollover.steps {
    match step.action {
      :make_folder(mark) => {
        // A disk that ignores case could take two planned names for one.
        if new_top.exists(step.to) { fail new_top.error(step.to, :exists) }
        new_top.make_folders(step.to, durable: false)
        write_mark(mark, step.to, new_top)
      }
      :copy_file(file) => copy_file(file, old_top.open(step.from), new_top, step.to)
      :link_in_term(target) => {
        file_details.make_symlink_below(new_top, step.to, relative_path(step.to, target))
      }
      :link_to_original(original) => link_to(original, new_top, step.to)
    }
  }

  new_top.save_new(plan.report_name, report, durable: false)
}

fn write_mark(mark: Mark, folder: Str, new_top: io.Folder) {
  if mark == Mark {} { return }
  new_top.save_new(survey.join(folder, marks.file_name), mark.text(), durable: false)
}

fn copy_file(surveyed: survey.File, source: io.File, new_top: io.Folder, path: Str) {
  // Since the survey, someone may have put a student's file under this name.
  metadata = file_details.metadata_of(source)
  if survey.File.of(metadata) != surveyed { fail source.error(:changed) }

  target = new_top.create_new(path, replacing: none)
  source.fail_if_changed(() => source.read_with(piece => target.add(piece)))
  file_details.set_metadata(target, modified: metadata.modified)
  target.close()
}

// Returns what a link at `link` has to hold to reach `target`. Both start from the same folder.
fn relative_path(link: Str, target: Str) -> Text {
  var folders = link.split('/').list()
  _ = folders.pop()
  names = target.split('/').filter(name => name != "")
  var common = 0
  while common < folders.size and names.get(common) == folders[common] { common += 1 }
  path = "../".repeat(folders.size - common) + names[common..].join("/")
  if path == "" { "." } else { path.trim_suffix("/") }
}

test relative_path {
  "link", "a/b"       => "a/b"
  "a/b/link", "a/c/d" => "../c/d"
  "a/b/link", "a/b"   => "."
  "a/b/link", ""      => "../.."
  "a/link", "ab/a"    => "../ab/a"
}

fn link_to(original: Original, new_top: io.Folder, path: Str) {
  target = system.raw_name_bytes(original.path)
  new_top.with_parent(path, (parent, name) => {
    match FileControl.any_link_in(target, parent.handle, system.raw_name_bytes(name)) {
      :done => {}
      :failed(reason) => fail reason
    }
  })
}
