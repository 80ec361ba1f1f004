// Creates the new term. It's built in a hidden, private folder beside its place, and then renamed,
// so that it appears whole or not at all.
import file_details
import io
import system
import unix
import ./links { Original }
import ./marks { Mark }
import ./moves { Terms }
import ./permissions
import ./plan { Plan, Step }
import ./privacy { Places }
import ./report
import ./survey
import ./text_paths { join, relative_path }

pub data AlreadyExists {}

pub fn draft_name(name: Str) -> Text { ".{name}.rollover-draft" }

// `regrouped` has the items that couldn't keep their group.
pub data Created { regrouped: List<Text>, is_report_private: Bool }

// `name` is the new term's name in the folder `parent`.
pub fn create(
  rollover: Plan,
  terms: Terms,
  old_top: io.Folder,
  parent: io.Folder,
  name: Str,
  places: Places,
) -> Created {
  // The new term appears only after all of it, with its report, is safely on the disk.
  claim before io.Folder.sync_tree(_, _) { fill returned _ }
  claim before io.Folder.rename_new(_, renamed, _, _, _) {
    io.Folder.sync_tree(path: renamed) returned _
  }

  // It succeeds only by making this plan's term, under this name.
  claim before fill(filled, filled_terms, _, _, _) {
    identical(filled, rollover) and identical(filled_terms, terms)
  }

  claim if succeeds { io.Folder.rename_new(to: name) returned _ }

  // Each folder starts out private, so nobody sees in before it has the old one's permissions.
  claim before io.Folder.make_folders(_, _, mode, _) { mode == 0o700 }

  // It removes nothing but its own draft, and has no way to replace a term that's there.
  claim before io.Folder.remove_tree(_, removed, _) { removed == ".{name}.rollover-draft" }
  claim never uses files except [
    files.read,
    io.Folder.lock,
    io.Folder.make_folders,
    io.Folder.remove_tree,
    io.Folder.rename_new,
    io.Folder.sync_tree,
    fill,
  ]

  // Runs take turns, so a draft that's found here was left by one that died.
  _lock = parent.lock()
  draft = draft_name(name)
  parent.remove_tree(draft)
  if parent.exists(name) { fail AlreadyExists {} }

  {
    parent.make_folders(draft, mode: 0o700, durable: false)
    created = fill(rollover, terms, old_top, parent.subfolder(draft), places)
    parent.sync_tree(draft)
    parent.rename_new(draft, name)
    created
  } catch failure {
    // If this fails too, the next run removes the draft. The first failure is the one to report.
    parent.remove_tree(draft) catch _ {}
    fail failure
  }
}

// The two terms' folders, and the new items that couldn't keep their group.
type Copier { old_top: read io.Folder, new_top: read io.Folder, regrouped: List<Text> = [] }

fn fill(
  rollover: Plan,
  terms: Terms,
  old_top: io.Folder,
  new_top: io.Folder,
  places: Places,
) -> Created {
  // No step is skipped, and the report on them is written.
  claim if succeeds {
    every step in rollover.steps { Copier.take_step(step: step) returned _ }
  }

  claim if succeeds {
    any io.File.add(_, bytes) returned _ {
      bytes == report.render(rollover, terms, result.regrouped, true).bytes
    }
  }

  // Every file is a new one, so nothing is overwritten.
  claim never uses files except [
    files.read,
    io.Folder.create_new,
    io.Folder.make_folders,
    io.File.add,
    io.File.close,
    file_details.make_symlink_below,
    file_details.set_metadata,
    file_details.copy_permissions,
    FileControl.any_link_in,
    FileControl.set_attribute,
  ]

  var copier = Copier { old_top, new_top }
  copier.write_mark(rollover.top_mark, "", "")
  for step in rollover.steps { copier.take_step(step) }

  // A folder is opened to others only once it's complete, and the top last of all.
  for step in reverse rollover.steps {
    if step.action is :make_folder(_) {
      kept_group =
        permissions.copy_to_folder(old_top.subfolder(step.from), new_top.subfolder(step.to))
      if not kept_group { copier.regrouped.push(step.to) }
    }
  }

  // The report is closed to others before the top is opened, since whoever opened it in between
  // could read it later.
  report_file = new_top.create_new(plan.report_name, replacing: none)
  ordinary = file_details.metadata_of(report_file)
  file_details.set_metadata(report_file, mode: 0o600)
  if not permissions.copy_to_folder(old_top, new_top) { copier.regrouped.push(".") }

  names = report.names(rollover, copier.regrouped)
  is_report_private = privacy.must_be_private(names, old_top, new_top, places, ordinary.user)
  if not is_report_private { file_details.set_metadata(report_file, mode: ordinary.mode) }
  report_file.add(report.render(rollover, terms, copier.regrouped, lists_renames: true))
  report_file.close()
  Created { regrouped: copier.regrouped, is_report_private }
}

fn Copier.take_step(edit self, step: Step) {
  // Each item is made at its planned path.
  claim if succeeds {
    match step.action {
      :make_folder(_) => io.Folder.make_folders(path: step.to) returned _
      :copy_file(_) => io.Folder.open(path: step.from) returned _
        and io.Folder.create_new(path: step.to) returned _
      :link_in_term(_) => file_details.make_symlink_below(_, step.to, _) returned _
      :link_to_original(original, is_marked) => link_to(original, is_marked, _, step.to) returned _
    }
  }

  match step.action {
    :make_folder(mark) => {
      // A disk that ignores case could take two planned names for one.
      if @new_top.exists(step.to) { fail @new_top.error(step.to, :exists) }
      @new_top.make_folders(step.to, mode: 0o700, durable: false)
      @write_mark(mark, step.from, step.to)
    }
    :copy_file(file) => @copy_file(file, step.from, step.to)
    :link_in_term(target) => {
      file_details.make_symlink_below(@new_top, step.to, relative_path(step.to, target))
    }
    :link_to_original(original, is_marked) => link_to(original, is_marked, @new_top, step.to)
  }
}

// The mark is written from what it means, so that no byte is copied out of a student folder.
fn Copier.write_mark(edit self, mark: Mark, old_folder: Str, new_folder: Str) {
  if mark == Mark {} { return }
  path = join(new_folder, marks.file_name)
  target = @new_top.create_new(path, replacing: none, mode: 0o600)
  target.add(mark.text())
  source = @old_top.open(join(old_folder, marks.file_name))
  if not permissions.copy_to_file(source, target) { @regrouped.push(path) }
  target.close()
}

fn Copier.copy_file(edit self, surveyed: survey.File, from: Str, to: Str) {
  // Since the survey, someone may have put a student's file under this name.
  source = @old_top.open(from)
  metadata = file_details.metadata_of(source)
  if survey.File.of(metadata) != surveyed { fail source.error(:changed) }

  target = @new_top.create_new(to, replacing: none, mode: 0o600)
  source.fail_if_changed(() => source.read_with(piece => target.add(piece)))
  file_details.set_metadata(target, modified: metadata.modified)
  if not permissions.copy_to_file(source, target) { @regrouped.push(to) }
  target.close()
}

fn link_to(original: Original, is_marked: Bool, new_top: io.Folder, path: Str) {
  prefix = if is_marked { marks.link_prefix } else { "" }
  target = system.raw_name_bytes("{prefix}{original.path}")
  new_top.with_parent(path, (parent, name) => {
    match FileControl.any_link_in(target, parent.handle, system.raw_name_bytes(name)) {
      :done => {}
      :failed(reason) => fail reason
    }
  })
}
