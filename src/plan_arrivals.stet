// Decides which items arrive in the new term, whatever their names will be.
part of plan

type Fate =
  | carried(Action, is_kept: Bool)
  | left(Reason)
  | emptied_out  // The report lists only the emptied folder.

// This alone decides whether an item arrives. `is_emptied` is about the folder that it's in.
// `targets` comes from `find_targets`, and matters only to a link within the term.
fn fate_of(
  entry: Entry,
  path: Str,
  is_emptied: Bool,
  found: Survey,
  decided: Decisions,
  targets: Set<Text>,
) -> Fate {
  // A file is copied only if every one of its names was seen outside the student folders.
  claim if result is :carried(:copy_file(file), _) { found.names_seen.get(file) == file.name_count }

  // Any other file is copied, unless it's last term's report, is emptied out or is dropped.
  claim if entry.item is :file(file) and found.names_seen.get(file) == file.name_count {
    (result is :carried(action, _) and action == :copy_file(file))
      or path == report_name
      or (is_emptied and not decisions.is_kept(path, decided))
      or decisions.is_dropped(path, decided)
  }

  needs_a_keep = is_emptied and not survives_emptying(entry)
  if needs_a_keep and not is_brought_by_keep(entry, path, decided) { return :emptied_out }
  if path == report_name { return :left(:old_report) }
  action: Action = match entry.item {
    :folder(folder) => :make_folder(folder.mark)
    :file(file) if found.names_seen.get(file) == file.name_count => :copy_file(file)
    :file(_) => return :left(:hard_link)
    :link(:in_term(target), _) if targets.has(target) => :link_in_term(target)
    :link(:in_term(_), _) => return :left(:target_left_behind)
    :link(:original(original), mark) => :link_to_original(original, mark.treatment is not none)
    :link(:refused(hazard), _) => return :left(:refused_link(hazard))
    :special => return :left(:special_file)
  }

  if leads_to_a_drop(entry, decided) { return :left(:target_left_behind) }
  if decided.drops(path) { return :left(:dropped) }
  :carried(action, needs_a_keep and entry.item is not :folder(_))
}

// Adds the old paths below a folder at which a link within the term may end. They're found before
// any name is chosen, so that a link which can't be made takes none.
fn find_targets(
  folder: Folder,
  folder_path: Str,
  is_emptied: Bool,
  found: Survey,
  decided: Decisions,
  edit targets: Set<Text>,
) {
  claim every path in old targets { targets.has(path) }
  claim has_targets_below(folder, folder_path, is_emptied, found, decided, targets) by {
    targets_by_branch(folder, folder_path, is_emptied, found, decided, targets)
  }

  for at, entry in folder.entries {
    invariant every path in old targets { targets.has(path) }
    invariant every done in folder.entries[..at] {
      has_targets_of_branch(done, folder_path, is_emptied, found, decided, targets)
    }

    // Links are followed to the end, so none ends at another link within the term.
    if entry.item is :link(:in_term(_), _) { continue }
    path = join(folder_path, entry.name)
    if fate_of(entry, path, is_emptied, found, decided, targets) is not :carried(_, _) { continue }
    targets.add(path)
    if entry.item is :folder(inner) {
      find_targets(inner, path, is_emptied_in(inner, is_emptied), found, decided, edit targets)
      prove has_targets_of_branch(entry, folder_path, is_emptied, found, decided, targets)
    }
  }
}

fn mark_of(entry: Entry) -> Mark {
  claim if entry.item is :folder(folder) { result == folder.mark }
  claim if entry.item is :link(_, mark) { result == mark }
  claim if entry.item is :file(_) | :special { result.treatment is none and result.dating is none }

  match entry.item {
    :folder(folder) => folder.mark
    :link(_, mark) => mark
    :file(_) | :special => Mark {}
  }
}

fn is_emptied_in(folder: Folder, inherited: Bool) -> Bool {
  match folder.mark.treatment {
    none => inherited
    some(:carry) => false
    some(:empty | :student | :link(_)) => true
  }
}

fn why_contents_stay(entry: Entry) -> Reason? {
  match (mark_of(entry).treatment, entry.item) {
    (some(:student), _) => :student_material
    (some(:empty), _) => :emptied
    (some(:link(_)), :link(:original(original), _)) => :linked(original)
    else => none
  }
}

// Without a keep, an emptied folder has only the folders that have a treatment of their own, and
// those that lead to them.
fn survives_emptying(entry: Entry) -> Bool {
  claim result == leads_to_a_treatment(entry)

  mark_of(entry).treatment is not none
    or (entry.item is :folder(folder) and folder.entries.any(survives_emptying))
}
