import file_details
import io
import system { FakeDisk }
import time
import ./calendar_file
import ./decisions_file
import ./fake_disk { put, put_file }
import ./report { section_in }
import ./samples { day, fall, fall_to_spring }

with Fs, Disk, FileInfo, FileControl = FakeDisk.new()

// `lines` has the decisions.
pub fn planned(lines: Str = "") -> Plan {
  found = survey.survey(io.Folder.open_to_read("old"), "/here/old")
  terms = fall_to_spring()
  make(found, terms, decisions_file.parse(lines, terms, path => found.top.has_item(path)))
}

pub fn new_paths(lines: Str = "") -> Text {
  planned(lines).steps.map(step => step.to).sorted().join(", ")
}

fn reported(lines: Str) -> Text { report.render(planned(lines), fall_to_spring(), [], false) }

// Returns the entries under Left behind, each on one line.
pub fn left_behind(lines: Str) -> Text {
  section_in(reported(lines), "Left behind").replace("\n    ", ": ").trim().replace("\n  ", "\n")
}

// Returns the lines under Needs a decision, apart from the old names.
pub fn to_decide(lines: Str) -> Text {
  section_in(reported(lines), "Needs a decision")
    .trim()
    .lines()
    .map(line => "{line.trim()}")
    .filter(line => not line.starts_with("was "))
    .join("\n")
}

// One of each kind of item that's carried, and of each that isn't.
pub fn put_every_kind() {
  for path in ["file", "Cases/Ana", "Sheets/full", "Handouts/old", "Old/a", report_name] {
    put(path)
  }

  put("Cases/.rollover", "student")
  put("Sheets/.rollover", "empty")
  put("Handouts/.rollover", "link /here/library")
  put_file("library/guide")
  file_details.make_hard_link("old/Cases/Ana", "old/hard")
  file_details.make_symlink("Cases/Ana", "old/to Ana")
  file_details.make_symlink("Sheets/full", "old/to full")
  file_details.make_symlink("Old", "old/to Old")
  file_details.make_symlink(".", "old/to top")
}

test "a folder's rule for dates covers its own name and what's below it" {
  put("Sep 15/Oct 27.txt")
  put("Drop-in Oct 27/.rollover", "dates from Registration")
  put("Drop-in Oct 27/a/Oct 27.txt")
  put("Drop-in Oct 27/b/.rollover", "dates by week")
  put("Drop-in Oct 27/b/Oct 27.txt")
  expect new_paths()
    == "Drop-in Apr 1, Drop-in Apr 1/a, Drop-in Apr 1/a/Apr 1.txt, Drop-in Apr 1/b, "
      + "Drop-in Apr 1/b/Mar 30.txt, Feb 9, Feb 9/Mar 30.txt"
}

test "a landmark has to be in the calendars" {
  put("a/.rollover", "dates from census")
  expect planned() fails MarkError { path: "a/.rollover", .. }
}

test "an emptied folder keeps only what's marked below it" {
  put("Sheets/.rollover", "empty")
  put("Sheets/full.txt")
  put("Sheets/Old/full.txt")
  put("Sheets/Forms/full.txt")
  put("Sheets/Forms/Blank/.rollover", "carry")
  put("Sheets/Forms/Blank/blank.txt")
  put("Sheets/Cases/.rollover", "student")
  put("Sheets/Cases/Ana/.rollover", "carry")
  expect new_paths()
    == "Sheets, Sheets/Cases, Sheets/Forms, Sheets/Forms/Blank, Sheets/Forms/Blank/blank.txt"
}

test "an emptied folder doesn't keep a link to an original that no mark made" {
  put_file("library/guide.txt")
  put("Sheets/.rollover", "empty")
  file_details.make_symlink("/here/library", "old/Sheets/plain")
  expect new_paths() == "Sheets"
}

test "a term that's all student material is refused" {
  put(".rollover", each("student", "empty"))
  expect planned() fails MarkError { path: ".rollover", .. }
}

test "two dates that become one are both kept and flagged, and the certain one gets the name" {
  put("Dec 15.txt")
  put("Dec 8.txt")
  steps = planned().steps
  expect steps.map(step => "{step.from} > {step.to}")
    == ["Dec 8.txt > May 4.txt", "Dec 15.txt > May 4 (2).txt"]
  expect steps.all(step => step.is_contested and step.renaming.name == "May 4.txt")
}

test "a file with a hard link is copied only if all its names are outside student folders" {
  put("Cases/.rollover", "student")
  put("Cases/ana.txt")
  put("guide.txt")
  put_file("elsewhere.txt")
  file_details.make_hard_link("old/Cases/ana.txt", "old/example.txt")
  file_details.make_hard_link("old/guide.txt", "old/guide too.txt")
  file_details.make_hard_link("elsewhere.txt", "old/unknown.txt")
  expect new_paths() == "Cases, guide too.txt, guide.txt"
  expect planned().left_behind.filter(left => left.reason is :hard_link).map(left => left.path)
    == ["example.txt", "unknown.txt"]
}

test "a link follows its target to its new name, or is left behind with it" {
  put("Sheets/.rollover", "empty")
  put("Sheets/full.txt")
  put("Sep 15.txt")
  file_details.make_symlink("Sheets/full.txt", "old/dropped")
  file_details.make_symlink("Sep 15.txt", "old/kept")
  expect new_paths() == "Feb 9.txt, Sheets, kept"
  expect planned().steps.any(step => step.action == :link_in_term("Feb 9.txt"))
  expect planned().left_behind.has(LeftBehind { path: "dropped", reason: :target_left_behind })
}

test "a link that's left behind with its target takes no name, and clashes with nothing" {
  (link, file, arrives_as) = each(
    ("Dec 15 form", "Dec 8 form", "May 4 form"),
    ("Fall 2026 list.xlsx", "Spring 2027 list.xlsx", "Spring 2027 list.xlsx"),
  )
  put("Sheets/.rollover", "empty")
  put("Sheets/full.txt")
  put(file)
  file_details.make_symlink("Sheets/full.txt", "old/{link}")
  expect to_decide("") == ""
  expect new_paths() == ["Sheets", arrives_as].sorted().join(", ")
}

table Target | path: Str              | arrives: Bool {
  file       | "file"                 | true
  top        | "."                    | true
  student    | "Cases"                | true
  emptied    | "Sheets"               | true
  linked     | "Handouts"             | true
  marked     | "Sheets/Forms/Blank/a" | true
  on_its_way | "Sheets/Forms"         | true
  kept       | "Sheets/Kept/form"     | true
  kept_in    | "Sheets/Kept"          | true
  outside    | "../library/guide"     | true
  filled     | "Sheets/full"          | false
  not_kept   | "Sheets/Kept/full"     | false
  subfolder  | "Sheets/Old"           | false
  in_linked  | "Handouts/old"         | false
  not_linked | "Broken"               | false
  hard_link  | "hard"                 | false
  private    | "Cases/Ana"            | false
  dropped    | "Old/a"                | false
  old_report | "Rollover report.txt"  | false
  mark       | "Sheets/.rollover"     | false
  by_link    | "to full"              | false
  missing    | "nowhere"              | false
}

// The first three want one name, and the last has the one that the second of them would get.
const rival_names: [Str; 4] = ["Dec 15", "Dec 8", "May 4", "May 4 (2)"]

test "a link that isn't made changes nothing in the plan for any other item" (
  targets: [Target?; 4],
) {
  put_every_kind()
  for path in ["Forms/Blank/a", "Kept/form", "Kept/full", "Old/a"] { put("Sheets/{path}") }
  put("Sheets/Forms/Blank/.rollover", "carry")
  put("Broken/.rollover", "link nowhere")
  var unmade = List<Text>()
  for at, name in rival_names {
    target = targets[at] else {
      put(name)
      continue
    }

    file_details.make_symlink(system.any_path("/here/old/{target.path}"), "old/{name}")
    if not target.arrives { unmade.push(name) }
  }

  lines = "drop Old\nkeep Sheets/Kept/form"
  with_them = planned(lines)
  for name in rival_names {
    expect with_them.steps.any(step => step.from == name) == not unmade.has(name)
    expect with_them.left_behind.any(left => left.path == name) == unmade.has(name)
  }

  for name in unmade { io.remove("old/{name}") }
  expect with_them.steps == planned(lines).steps
}

test "a name that would grow too long is refused before anything is made" {
  padding = "x".repeat(249)
  put("{padding} Dec 8")
  expect new_paths() == "{padding} May 4"
  put("{padding} Oct 1")
  expect planned() fails NameTooLong { .. }
}

// A count of days from Monday, March 1, 2027.
type Offset = Int where 0 <= it < 14

data DaysOff { from: Offset, to: Offset, is_recess: Bool }

table Joiner | text: Str {
  dash       | " - "
  underscore | "_"
  words      | " makeup for "
}

type Offsets = List<Offset> where 1 <= it.size <= 4
type TimeOff = List<DaysOff> where it.size <= 4

fn march(offset: Int) -> Day { day("2027-03-01") + offset }

test "the first dated closure between any of a name's dates is reported, and nothing else is" (
  offsets: Offsets,
  joiner: Joiner,
  time_off: TimeOff,
) {
  common = "term 2027-01-04 to 2027-05-21 Spring\nclasses 2027-01-04 to 2027-05-07\n"
    + "closed every Sunday\nlandmark 2027-03-01 start\n"
  var lines = copy common, closed = Set<Int>()
  for off in time_off {
    (first, last) = (min(off.from, off.to), max(off.from, off.to))
    lines.add(if off.is_recess { "recess" } else { "closed" })
    lines.add(" {calendar.date_of(march(first))} to {calendar.date_of(march(last))}\n")
    for offset in first..=last {
      if not off.is_recess { closed.add(offset) }
    }
  }

  // By a landmark, each date stays on its day, whichever weeks are off.
  terms = Terms { from: calendar_file.parse(common), to: calendar_file.parse(lines) }
  put(".rollover", "dates from start")
  put(offsets.map(offset => "{calendar.date_of(march(offset))}").join(joiner.text))
  rollover = make(survey.survey(io.Folder.open_to_read("old"), "/here/old"), terms, Decisions.new())

  between = closed.filter(off => offsets.any(one => one < off) and offsets.any(one => one > off))
  expected = between.keys().sorted().first_items(1).map(first => {
    "    Its dates span {calendar.describe(march(first))}, a CLOSURE DAY."
  })

  text = report.render(rollover, terms, [], false)
  expect text.lines().filter(line => line.contains("span")).join("\n") == expected.join("\n")
}

test "each month and day of the old term that's split over a folder is flagged, and no other" {
  (width, ending) = (each(1, 2), each("", " Resumes.docx", "th/sheet.pdf"))
  var expected = List<Text>()
  for month in 0..=13 {
    for number in 0..=32 {
      written = "{month.zero_pad(width)}/{number.zero_pad(width)}"
      for path in ["{written}", "x{written}", "{month}/x{number}", "{month}/{number.zero_pad(3)}"] {
        put("Sheets/{path}{ending}")
      }

      put("Sheets/{month}/below/{number}{ending}")
      if time.Date.of(2026, month, number) is some(date) and fall().term.has(date.day_number()) {
        expected.push("{written} [unclear]")
      }
    }
  }

  steps = planned().steps
  flags = steps.flat_map(step => step.renaming.dates.map(date => "{date.written} {date.concerns}"))
  expect flags.sorted() == expected.sorted()
  expect steps.all(step => step.to == step.from)
}

test "a spread date is left only in an item that has no date of its own" {
  for name in ["6 Fall 2026", "7 recap of Sep 15", "8 October", "(9) notes"] { put("10/{name}") }
  expect new_paths() == "10, 10/(9) notes, 10/6 Spring 2027, 10/7 recap of Feb 9, 10/8 October"
  expect planned().steps.flat_map(step => step.renaming.dates.map(date => date.written)).sorted()
    == ["10/6", "October", "Sep 15"]
}
