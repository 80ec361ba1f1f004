// Plans a term with decisions that keep items of an emptied folder.
import file_details
import io
import system { FakeDisk }
import ./decisions { BadDecision }
import ./fake_disk { put, put_file }
import ./marks { Mark }
import ./plan { left_behind, new_paths, planned, put_every_kind }
import ./text_paths { paths_down_to }

with Fs, Disk, FileInfo, FileControl = FakeDisk.new()

test "a keep brings its item and the folders on its way, and nothing beside them" {
  put("Sheets/.rollover", "empty")
  for path in ["form", "form 2", "a/full", "a/b/form", "a/b/full", "a/bc/form", "ab/form"] {
    put("Sheets/{path}")
  }

  expect new_paths("keep Sheets/form") == "Sheets, Sheets/form"
  expect new_paths("keep Sheets/a/b/form") == "Sheets, Sheets/a, Sheets/a/b, Sheets/a/b/form"
}

test "a folder on a kept item's way keeps its mark about dates, and other decisions apply to it" {
  put("Sheets/.rollover", "empty")
  put("Sheets/Oct 27/.rollover", "dates from registration")
  put("Sheets/Oct 27/Oct 28")
  keep = "keep Sheets/Oct 27/Oct 28"
  expect new_paths(keep) == "Sheets, Sheets/Apr 1, Sheets/Apr 1/Apr 2"
  expect planned(keep).steps[1].action
    == :make_folder(Mark { dating: :from_landmark("registration") })
  expect new_paths("rename Sheets/Oct 27 => a\n{keep}") == "Sheets, Sheets/a, Sheets/a/Apr 2"
  expect planned("drop Sheets/Oct 27\n{keep}") fails BadDecision {
    line: 2,
    message: `"Sheets/Oct 27/Oct 28" is inside a dropped folder`,
  }
}

test "a folder on a kept item's way clashes with one that its mark carries" {
  put("Sheets/.rollover", "empty")
  put("Sheets/Dec 15/.rollover", "carry")
  put("Sheets/Dec 15/a")
  put("Sheets/Dec 8/b")
  expect new_paths("keep Sheets/Dec 8/b")
    == "Sheets, Sheets/May 4, Sheets/May 4 (2), Sheets/May 4 (2)/a, Sheets/May 4/b"
}

test "links follow a kept item and its folders, and a link can be kept" {
  put("Sheets/.rollover", "empty")
  for path in ["Sheets/Sep 15/Sep 16", "Sheets/Sep 15/full", "Sep 17"] { put(path) }
  put_file("library/guide")
  file_details.make_symlink("Sheets/Sep 15", "old/to folder")
  file_details.make_symlink("Sheets/Sep 15/Sep 16", "old/to form")
  file_details.make_symlink("Sheets/Sep 15/full", "old/to full")
  file_details.make_symlink("Sep 15/Sep 16", "old/Sheets/beside")
  file_details.make_symlink("Sep 15/Sep 16", "old/Sheets/not kept")
  file_details.make_symlink("../Sep 17", "old/Sheets/above")
  file_details.make_symlink("/here/library", "old/Sheets/out")
  lines = "keep Sheets/beside\nkeep Sheets/above\nkeep Sheets/out\nkeep Sheets/Sep 15/Sep 16"
  made = planned(lines).steps.filter_map(step => match step.action {
    :link_in_term(target) => "{step.to} > {target}"
    :link_to_original(original, false) => "{step.to} > {original.path}"
    else => none
  })

  expect made == [
    "Sheets/above > Feb 11",
    "Sheets/beside > Sheets/Feb 9/Feb 10",
    "Sheets/out > /here/library",
    "to folder > Sheets/Feb 9",
    "to form > Sheets/Feb 9/Feb 10",
  ]
}

// Makes a link as last term's `link` mark would have. A Path can't hold its target.
fn put_marked_link(path: Str, original: Str) {
  top = io.Folder.open_to_edit("old")
  top.with_parent(path, (parent, name) => {
    expect FileControl.any_link_in("{marks.link_prefix}{original}", parent.handle, name) is :done
  })
}

// Returns why a keep is refused, in a term whose emptied folder has every kind of item.
fn why_no_keep(path: Str) -> Text {
  put_every_kind()
  for inner in ["a/full", "Blank/form", "Cases/Bo"] { put("Sheets/{inner}") }
  put("Sheets/Blank/.rollover", "carry")
  put("Sheets/Cases/.rollover", "student")
  put("Sheets/Linked/.rollover", "link /here/library")
  put("Cases/Forms/.rollover", "empty")
  put("Cases/Forms/blank")
  file_details.make_hard_link("old/Sheets/Cases/Bo", "old/Sheets/hard")
  put_marked_link("Sheets/marked", "/here/library")
  put_marked_link("Sheets/marked in term", "/here/old/file")
  file_details.make_symlink("Cases/Bo", "old/Sheets/to Bo")
  file_details.make_symlink("full", "old/Sheets/to full")
  file_details.make_symlink("../Old/a", "old/Sheets/to dropped")
  file_details.make_symlink("nowhere", "old/Sheets/broken")
  _ = planned("drop Old\nkeep {path}") catch BadDecision(bad) {
    expect bad.line == 2
    return bad.message.trim_prefix("\"{path}\" ").trim_prefix("can't be kept. ")
  }

  ""
}

test why_no_keep {
  "Sheets/full"           => ""
  "Sheets"                => "is a folder"
  "Sheets/a"              => "is a folder"
  "Cases"                 => "is a folder"
  "file"                  => "would be carried anyway"
  "to top"                => "would be carried anyway"
  "Sheets/Blank/form"     => "would be carried anyway"
  "Sheets/Linked"         => "would be carried anyway"
  "Sheets/marked"         => "would be carried anyway"
  "Sheets/marked in term" => "would be carried anyway"
  "Old/a"                 => "is inside a dropped folder"
  "Sheets/Full"           => "is missing"
  "Sheets/full/a"         => "is missing"
  "Sheets/a/"             => "is missing"
  "Sheets/a/../full"      => "is missing"
  "Cases/Ana"             => "Student material. The folder starts empty."
  "Cases/Nobody"          => "Student material. The folder starts empty."
  "Cases/Forms/blank"     => "Student material. The folder starts empty."
  "Sheets/Cases/Bo"       => "Student material. The folder starts empty."
  "Handouts/old"          => "The folder is now a link to /here/library."
  "Sheets/hard"           => "This file has another name (a hard link), which may be in a student folder."
  "Sheets/to Bo"          => "No link was made. It leads to student material."
  "Sheets/to full"        => "No link was made. What it leads to was left behind."
  "Sheets/to dropped"     => "No link was made. What it leads to was left behind."
  "Sheets/broken"         => "No link was made. What it leads to is missing."
  "Rollover report.txt"   => "The new report takes this name."
}

test "kept items are listed in order of their whole old paths, even below a carried folder" {
  for folder in ["S", "S/c/T"] { put("{folder}/.rollover", "empty") }
  put("S/c/.rollover", "carry")
  paths = ["S/z", "S/a/b", "S/c/T/a/b", "S/a b", "S/Sep 21"]
  for path in paths { put(path) }
  expect left_behind(paths.map(path => "keep {path}").join("\n")) == """
    S: The folder was emptied.: Kept S/Sep 21: Kept S/a b: Kept S/a/b: Kept S/z
    S/c/T: The folder was emptied.: Kept S/c/T/a/b
    """
}

test "under any three nested marks, a keep adds just its own path, or is refused" {
  folders: List<Text> = ["a", "a/b", "a/b/c"]
  treatments = folders.map(_ => each("", "carry", "empty", "student"))
  for at, folder in folders {
    for name in ["blank", "full", "old/blank"] { put("{folder}/{name}") }
    if treatments[at] != "" { put("{folder}/.rollover", treatments[at]) }
  }

  depth = each(0..3)
  path = "{folders[depth]}/{each("blank", "old/blank")}"
  above = treatments[..depth + 1]
  nearest = above.find_last_where(treatment => treatment != "") else 0
  if above.has("student") or above[nearest] != "empty" {
    expect planned("keep {path}") fails BadDecision { line: 1, .. }
    return
  }

  var expected = planned().steps.map(step => step.to)
  for place in paths_down_to(path) { expected.push_unique(place) }
  expect new_paths("keep {path}") == expected.sorted().join(", ")
  entry = "{folders[nearest]}: The folder was emptied."
  expect left_behind("keep {path}") == left_behind("").replace(entry, "{entry}: Kept {path}")
}
