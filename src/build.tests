import system { FakeDisk }
import ./samples { fall, spring }

with Fs, Disk, FileInfo, FileControl = FakeDisk.new()

fn put(path: Str, text: Str = "") { Fs.files["old/{path}"] = copy text.bytes }

// Rolls "old" over to "new", and calls `meanwhile` between the survey and the copying.
fn roll(meanwhile: fn()) -> List<Text> {
  terms = Terms { from: fall(), to: spring() }
  old_top = io.Folder.open_to_read("old")
  rollover = plan.make(survey.survey(old_top, "/here/old"), terms)
  meanwhile()
  create(rollover, terms, old_top, io.Folder.open_to_edit("."), "new")
}

fn mode_of(path: Path) -> Int? { file_details.metadata(path, follow: false)?.mode }

test "a student's file that's swapped in after the survey isn't copied" {
  put("Cases/.rollover", "student")
  put("Cases/guide.txt", "private")
  put("Forms/guide.txt")
  expect roll(() => {
    io.remove("old/Forms/guide.txt")
    match each(0..3) {
      0 => file_details.make_hard_link("old/Cases/guide.txt", "old/Forms/guide.txt")
      1 => file_details.make_symlink("../Cases/guide.txt", "old/Forms/guide.txt")
      else => {
        io.remove("old/Forms")
        file_details.make_symlink("Cases", "old/Forms")
      }
    }
  }) fails io.Error { reason: :changed | :link, .. }

  expect io.list_names(".") == ["old"]
}

test "on a disk that ignores case, two names that it can't tell apart stop the rollover" {
  Fs.ignores_case = true
  inside = each("", "/a.txt")
  put("Dec 8{inside}")
  put("dec 15{inside}")
  expect roll(() => {}) fails io.Error { reason: :exists, .. }
  expect io.list_names(".") == ["old"]
}

test "a group that can't be kept gives nobody more access, and is reported" {
  put("shared.txt")
  put("Staff/notes.txt")
  file_details.chmod("old/shared.txt", 0o664)
  file_details.chmod("old/Staff", 0o2770)
  Fs.user = 1000
  Fs.group = 1000
  expect roll(() => {}).sorted() == ["Staff", "shared.txt"]
  expect mode_of("new/shared.txt") == 0o644
  expect mode_of("new/Staff") == 0o700
  expect io.read_text("new/{plan.report_name}").contains("their old group\n  Staff\n  shared.txt\n")
}
