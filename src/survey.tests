import system { FakeDisk }
import ./fake_disk { put }

with Fs, Disk, FileInfo, FileControl = FakeDisk.new()

fn survey_of(files: [(Str, Str)]) -> Survey {
  for (path, text) in files { put(path, text) }
  survey(io.Folder.open_to_read("old"), "/here/old")
}

test "a student folder isn't read, whatever is marked inside it" {
  found = survey_of([
    ("a.txt", "a"),
    ("Cases/.rollover", "student"),
    ("Cases/Ana/.rollover", "carry"),
    ("Cases/Ana/plan.txt", "private"),
  ])
  expect found.top.entries.map(entry => entry.name) == ["Cases", "a.txt"]
  expect found.top.entries[0].item is :folder(cases) and cases.entries.is_empty()
  expect found.names_seen.size == 1
}

test "a mark that's misspelled or misnamed stops the survey" {
  (name, text) = each((".rollover", "studnet"), (".rollover.txt", "student"))
  expect survey_of([("Cases/{name}", text)]) fails MarkError { .. }
}

test "a misnamed student mark stops the survey, even beside another mark" {
  expect survey_of([
    ("Cases/.rollover", "dates by week"),
    ("Cases/.rollover.txt", "student"),
  ]) fails MarkError { path: "Cases/.rollover.txt", .. }
}

test "an editor's backup of another mark is just a file" {
  expect survey_of([(".rollover", "carry"), (".rollover~", "empty")]).top.entries.size == 1
}

test "a link that's named almost like a mark stops the survey" {
  io.make_folders("old/Cases")
  file_details.make_symlink("../../student", "old/Cases/.rollover.txt")
  expect survey_of([]) fails MarkError { path: "Cases/.rollover.txt", .. }
}

test "a mark that can't be read isn't taken for no mark" {
  Fs.denied = ["old/Cases/.rollover"]
  expect survey_of([("Cases/.rollover", "student")]) fails io.Error { reason: :denied, .. }
}
