import system { FakeDisk }
import time
import ./decisions { Decisions }
import ./fake_disk { put, put_file }
import ./report { section_in }
import ./samples { LineEnd, fall_to_spring }

with Fs, Disk, FileInfo, FileControl = FakeDisk.new()

// Rolls "old" over to "new", and calls `meanwhile` between the survey and the copying.
pub fn roll(meanwhile: fn()) -> List<Text> {
  terms = fall_to_spring()
  old_top = io.Folder.open_to_read("old")
  rollover = plan.make(survey.survey(old_top, "/here/old"), terms, Decisions.new())
  meanwhile()
  places = Places { old_term: "/here/old", new_parent: "/here" }
  create(rollover, terms, old_top, io.Folder.open_to_edit("."), "new", places).regrouped
}

pub fn saved_report() -> Text { io.read_text("new/{plan.report_name}") }

pub fn mode_of(path: Path) -> Int? { file_details.metadata(path, follow: false)?.mode }

test "a student's file that's swapped in after the survey isn't copied" {
  put("Cases/.rollover", "student")
  put("Cases/guide.txt", "private")
  put("Forms/guide.txt")
  expect roll(() => {
    io.remove("old/Forms/guide.txt")
    match each(0..3) {
      0 => file_details.make_hard_link("old/Cases/guide.txt", "old/Forms/guide.txt")
      1 => file_details.make_symlink("../Cases/guide.txt", "old/Forms/guide.txt")
      else => {
        io.remove("old/Forms")
        file_details.make_symlink("Cases", "old/Forms")
      }
    }
  }) fails io.Error { reason: :changed | :link, .. }

  expect io.list_names(".") == ["old"]
}

test "on a disk that ignores case, two names that it can't tell apart stop the rollover" {
  Fs.ignores_case = true
  inside = each("", "/a.txt")
  put("Dec 8{inside}")
  put("dec 15{inside}")
  expect roll(() => {}) fails io.Error { reason: :exists, .. }
  expect io.list_names(".") == ["old"]
}

test "a new term that appears after the survey is left as it is" {
  put("a.txt")
  is_empty = each(true, false)
  expect roll(() => {
    io.make_folders("new")
    if not is_empty { io.save("new/a.txt", "theirs") }
  }) fails AlreadyExists {}

  expect io.list_names(".") == ["new", "old"]
  expect if is_empty {
    io.list_names("new").is_empty()
  } else {
    io.read_text("new/a.txt") == "theirs"
  }
}

test "a draft that a dead run left is cleared, and what it links to isn't" {
  put("a.txt", "a")
  if each(true, false) {
    put_file(".new.rollover-draft/stale.txt")
    file_details.make_symlink("../old", ".new.rollover-draft/link")
  } else {
    file_details.make_symlink("old", ".new.rollover-draft")
  }

  _ = roll(() => {})
  expect io.list_names(".") == ["new", "old"]
  expect io.list_names("new") == [plan.report_name, "a.txt"]
  expect io.list_names("old") == ["a.txt"] and io.read_text("old/a.txt") == "a"
}

test "a group that can't be kept gives nobody more access, and is reported" {
  put("shared.txt")
  put("Staff/notes.txt")
  file_details.chmod("old/shared.txt", 0o664)
  file_details.chmod("old/Staff", 0o2770)
  Fs.user = 1000
  Fs.group = 1000
  expect roll(() => {}).sorted() == ["Staff", "shared.txt"]
  expect mode_of("new/shared.txt") == 0o644
  expect mode_of("new/Staff") == 0o700
  expect saved_report().contains("their old group\n  Staff\n  shared.txt\n")
}

test "the term's own mark is carried" {
  put(".rollover", "dates from registration")
  _ = roll(() => {})
  expect io.read_text("new/.rollover") == "dates from registration\n"
}

// Rolls over the term that `roll` made, in place of the old one.
fn roll_again() {
  io.remove_tree("old")
  io.rename("new", "old")
  _ = roll(() => {})
}

test "a linked folder in an emptied one is still there a term later" {
  put_file("library/blank.txt", "blank")
  put("Sheets/.rollover", "empty")
  put("Sheets/Blank/.rollover", "link /here/library")
  _ = roll(() => {})
  roll_again()
  expect io.list_names("new/Sheets") == [".rollover", "Blank"]
  expect io.read_text(system.any_path("new/Sheets/Blank/blank.txt")) == "blank"
}

// The remaining tests judge the finished term by the rules in NOTES.md, and not by the plan.

table Spot   | path: Str {
  top        | "old"
  forms      | "old/Forms"
  sheets     | "old/Sheets"
  cases      | "old/Cases"
  ana        | "old/Cases/Ana"
  library    | "library"
  past       | "past"
  past_cases | "past/Cases"
}

table Name | text: Str {
  a        | "a"
  b        | "b"
}

type Change =
  | write(Spot, Name)
  | link_to_folder(Spot, Name, target: Spot)
  | link_to_name(Spot, Name, target: Spot, Name)
  | hard_link(Spot, Name, target: Spot, Name)
  | mark_as_link(target: Spot)

fn real(spot: Spot, name: Name? = none) -> Path {
  system.any_path("/here/{spot.path}/{name?.text else ""}")
}

fn apply(change: Change) {
  match change {
    :write(spot, name) => {
      is_private = spot is :cases | :ana | :past_cases
      io.create_new(real(spot, name), replacing: none)
        .add(if is_private { "private" } else { "fine" })
    }
    :link_to_folder(spot, name, target) => file_details.make_symlink(real(target), real(spot, name))
    :link_to_name(spot, name, target, other) => {
      file_details.make_symlink(real(target, other), real(spot, name))
    }
    :hard_link(spot, name, target, other) => {
      file_details.make_hard_link(real(target, other), real(spot, name))
    }
    :mark_as_link(target) => put("Handouts/.rollover", "link /here/{target.path}")
  }
}

// Reads every file that a person could open from this folder, following all links.
fn reachable_texts(top: Str) -> List<Text> {
  var pending: List<Text> = [top], seen = Set<Int>(), texts = List<Text>()
  while pending.pop() is some(text) {
    path = system.any_path(text)
    stat = io.stat(path) else panic("{text} is a broken link")
    if seen.has(stat.inode) { continue }
    seen.add(stat.inode)
    if stat.kind is :folder {
      pending.append(io.list_names(path).map(name => "{text}/{name}"))
    } else {
      texts.push(io.read_text(path))
    }
  }

  texts
}

// Makes a tree with two student folders, which are still to be marked.
fn tangle(changes: [Change]) {
  for spot in Spot.all { io.make_folders(real(spot)) }
  put("Sheets/.rollover", "empty")
  put("Forms/guide", "guide")
  for spot in [Spot.ana, :past_cases] { apply(:write(spot, :a)) }
  for change in changes {
    apply(change) catch io.Error { reason: :exists | :missing, .. } {}
  }
}

fn mark(spot: Spot, name: Str, text: Str) { put_file("{spot.path}/{name}", text) }

fn expect_a_term_without_student_material() {
  _ = roll(() => {})
  texts = reachable_texts("new")
  expect texts.has("guide") and not texts.has("private")
}

test "however things are linked, no student material can be reached" (changes: List<Change>) {
  tangle(changes)
  for spot in [Spot.cases, :past_cases] { mark(spot, ".rollover", "student") }
  expect_a_term_without_student_material()
}

table Misnomer | text: Str {
  notepad      | ".rollover.txt"
  capital      | ".Rollover"
  undotted     | "rollover"
}

data Mishap { name: Misnomer, has_older_mark: Bool, is_in_old_term: Bool }

test "no student material can be reached if its mark has the wrong name" (
  changes: List<Change>,
  mishap: Mishap,
) {
  tangle(changes)
  (misnamed, other): (Spot, Spot) = if mishap.is_in_old_term {
    (:cases, :past_cases)
  } else {
    (:past_cases, :cases)
  }

  mark(other, ".rollover", "student")
  mark(misnamed, mishap.name.text, "student")
  if mishap.has_older_mark { mark(misnamed, ".rollover", "carry") }
  if mishap.is_in_old_term {
    expect roll(() => {}) fails survey.MarkError { .. }
  } else {
    expect_a_term_without_student_material()
  }
}

table NoteLine | text: Str             | says_student: Bool {
  student      | "student"             | true
  padded       | " \tSTUDENT\u{a0}"    | true
  other_mark   | "carry"               | false
  warning      | "Don’t copy"          | false
  advice       | "student advice"      | false
  landmark     | "dates from student"  | false
  blank        | ""                    | false
  page         | "Keep these private." | false  // many times over
}

// The others don't end a line in UTF-16. misnamed_marks.tests tries them in UTF-8.
type AsciiLineEnd = LineEnd where it.text.is_ascii()

type Encoding = utf8 | utf16_little | utf16_big

fn encoded(text: Str, encoding: Encoding) -> List<u8> {
  if encoding is :utf8 { return copy text.bytes }
  var units = List<u16>(), bytes = List<u8>()
  units.extend_utf16(text)
  for unit in units {
    if encoding is :utf16_big { bytes.put_be16(unit) } else { bytes.put_le16(unit) }
  }

  bytes
}

data Note { lines: List<(NoteLine, AsciiLineEnd)>, encoding: Encoding, has_byte_order_mark: Bool }

fn Note.bytes(self) -> List<u8> {
  var text = if @has_byte_order_mark { "\u{feff}" } else { "" }
  for (line, end) in @lines {
    text += line.text.repeat(if line is :page { 300 } else { 1 }) + end.text
  }

  encoded(text, @encoding)
}

test "a file that's named almost like a mark keeps its folder out just if a line says student" (
  note: Note,
  mishap: Mishap,
) {
  spot: Spot = if mishap.is_in_old_term { :cases } else { :past_cases }
  tangle([:link_to_name(:forms, :a, spot, :b), :write(spot, :b)])
  put_file("{spot.path}/{mishap.name.text}", note.bytes())

  // With no mark beside it, any such file in the old term stops the run.
  if mishap.has_older_mark or mishap.is_in_old_term { mark(spot, ".rollover", "dates by week") }
  says_student = note.lines.any(((line, _)) => line.says_student)
  if says_student and mishap.is_in_old_term {
    expect roll(() => {}) fails survey.MarkError { .. }
  } else {
    _ = roll(() => {})
    expect io.list_names("new/Forms").has("a") == not says_student
  }
}

test "with a file for every day, none is lost, and each on a closure day is reported" {
  put(".rollover", each("dates by week", "dates from registration"))
  dates = (time.Date.of(2026, 8, 1) else panic("a date")).through(
    time.Date.of(2027, 1, 31) else panic("a date")
  )
  for date in dates { put("{date}", "{date}") }
  _ = roll(() => {})

  names = io.list_names("new").filter(name => name.starts_with("202"))
  expect names.map(name => io.read_text("new/{name}")).sorted() == dates.map(date => "{date}")

  decisions = section_in(saved_report(), "Needs a decision")
  var closed = 0
  for name in names {
    date = time.Date.parse(name.first_bytes(10)) else panic("a date")
    if date.weekday() == 7 or "{date}" is "2027-01-18" | "2027-02-15" {
      expect decisions.contains("\n  {name}\n")
      closed += 1
    }
  }

  expect closed > 20
}

// The first three all want to be "May 4", and the fourth is what the second of those would be
// given.
table Label | text: Str {
  dec_8     | "Dec 8"
  dec_15    | "Dec 15"
  may_4     | "May 4"
  numbered  | "Dec 8 (2)"
  sep_21    | "Sep 21"  // This becomes Feb 15, a closure day.
  undated   | "x"
}

type Labels = List<Label> where 1 <= it.size <= 3

// A file, and perhaps a link to it.
data Planting { file: Labels, link: Labels? }

fn path_of(labels: Labels) -> Text { labels.map(label => label.text).join("/") }

// Makes the folders above a path in the old term. It's false if the path is taken or blocked.
fn make_room(old_top: io.Folder, path: Str) -> Bool {
  {
    if path.cut_last('/') is (folder, some(_)) { old_top.make_folders(folder) }
    not old_top.exists(path)
  } catch io.Error { reason: :exists | :not_folder | :link, .. } {
    false
  }
}

test "in any tree of clashing names, every file and link arrives" (plantings: List<Planting>) {
  old_top = io.Folder.open_or_create("old")
  var texts = List<Text>()
  for planting in plantings {
    file = path_of(planting.file)
    if not make_room(old_top, file) { continue }
    old_top.save(file, file)
    texts.push(file)
    if planting.link.map(path_of) is some(link) and make_room(old_top, link) {
      file_details.make_symlink(system.any_path("/here/old/{file}"), system.any_path("old/{link}"))
      texts.push(file)
    }
  }

  _ = roll(() => {})

  // With the old term gone, a link works only if it leads to the new copy.
  io.remove_tree("old")
  decisions = section_in(saved_report(), "Needs a decision")
  var arrived = List<Text>()
  for entry in io.walk("new", _ => true) {
    name = text_paths.last_name(entry.name)
    if name == plan.report_name { continue }
    if name.starts_with("Feb 15") or name.ends_with("(3)") {
      expect decisions.contains("\n  {entry.name}\n")
    }

    if entry.stat.kind is not :folder {
      arrived.push(io.read_text(system.any_path("new/{entry.name}")))
    }
  }

  expect arrived.sorted() == texts.sorted()
}

table Marking    | text: Str {
  carry          | "carry"
  empty          | "empty"
  student        | "student"
  link_to_folder | "link /here/library"
  link_to_file   | "link /here/library/guide"
}

type Place = List<Name> where 1 <= it.size <= 3

fn paths_in_new_term() -> List<Text> { io.walk("new", _ => true).map(entry => entry.name) }

test "what the marks keep in one term, they keep in the next" (marked: List<(Place, Marking)>) {
  put_file("library/guide")
  put("schedule")
  for (place, marking) in marked {
    folder = place.map(name => name.text).join("/")
    put("{folder}/.rollover", marking.text)
    put("{folder}/sheet")
  }

  _ = roll(() => {})
  first = paths_in_new_term()
  roll_again()
  expect paths_in_new_term() == first
}
