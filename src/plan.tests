import file_details
import io
import system { FakeDisk }
import time
import ./calendar_file
import ./decisions_file
import ./fake_disk { put, put_file }
import ./report { section_in }
import ./samples { day, fall, fall_to_spring }

with Fs, Disk, FileInfo, FileControl = FakeDisk.new()

// `lines` has the decisions.
pub fn planned(lines: Str = "") -> Plan {
  found = survey.survey(io.Folder.open_to_read("old"), "/here/old")
  terms = fall_to_spring()
  make(found, terms, decisions_file.parse(lines, terms, path => found.top.has_item(path)))
}

pub fn new_paths(lines: Str = "") -> Text {
  planned(lines).steps.map(step => step.to).sorted().join(", ")
}

fn reported(lines: Str) -> Text { report.render(planned(lines), fall_to_spring(), [], false) }

// Returns the entries under Left behind, each on one line.
pub fn left_behind(lines: Str) -> Text {
  section_in(reported(lines), "Left behind").replace("\n    ", ": ").trim().replace("\n  ", "\n")
}

// Returns the lines under Needs a decision, apart from the old names.
pub fn to_decide(lines: Str) -> Text {
  section_in(reported(lines), "Needs a decision")
    .trim()
    .lines()
    .map(line => "{line.trim()}")
    .filter(line => not line.starts_with("was "))
    .join("\n")
}

// One of each kind of item that's carried, and of each that isn't.
pub fn put_every_kind() {
  for path in ["file", "Cases/Ana", "Sheets/full", "Handouts/old", "Old/a", report_name] {
    put(path)
  }

  put("Cases/.rollover", "student")
  put("Sheets/.rollover", "empty")
  put("Handouts/.rollover", "link /here/library")
  put_file("library/guide")
  file_details.make_hard_link("old/Cases/Ana", "old/hard")
  file_details.make_symlink("Cases/Ana", "old/to Ana")
  file_details.make_symlink("Sheets/full", "old/to full")
  file_details.make_symlink("Old", "old/to Old")
  file_details.make_symlink(".", "old/to top")
}

test "a folder's rule for dates covers its own name and what's below it" {
  put("Sep 15/Oct 27.txt")
  put("Drop-in Oct 27/.rollover", "dates from Registration")
  put("Drop-in Oct 27/a/Oct 27.txt")
  put("Drop-in Oct 27/b/.rollover", "dates by week")
  put("Drop-in Oct 27/b/Oct 27.txt")
  expect new_paths()
    == "Drop-in Apr 1, Drop-in Apr 1/a, Drop-in Apr 1/a/Apr 1.txt, Drop-in Apr 1/b, "
      + "Drop-in Apr 1/b/Mar 30.txt, Feb 9, Feb 9/Mar 30.txt"
}

test "a landmark has to be in the calendars" {
  put("a/.rollover", "dates from census")
  expect planned() fails MarkError { path: "a/.rollover", .. }
}

test "an emptied folder keeps only what's marked below it" {
  put("Sheets/.rollover", "empty")
  put("Sheets/full.txt")
  put("Sheets/Old/full.txt")
  put("Sheets/Forms/full.txt")
  put("Sheets/Forms/Blank/.rollover", "carry")
  put("Sheets/Forms/Blank/blank.txt")
  put("Sheets/Cases/.rollover", "student")
  put("Sheets/Cases/Ana/.rollover", "carry")
  expect new_paths()
    == "Sheets, Sheets/Cases, Sheets/Forms, Sheets/Forms/Blank, Sheets/Forms/Blank/blank.txt"
}

test "an emptied folder doesn't keep a link to an original that no mark made" {
  put_file("library/guide.txt")
  put("Sheets/.rollover", "empty")
  file_details.make_symlink("/here/library", "old/Sheets/plain")
  expect new_paths() == "Sheets"
}

test "a term that's all student material is refused" {
  put(".rollover", each("student", "empty"))
  expect planned() fails MarkError { path: ".rollover", .. }
}

test "two dates that become one are both kept and flagged, and the certain one gets the name" {
  put("Dec 15.txt")
  put("Dec 8.txt")
  steps = planned().steps
  expect steps.map(step => "{step.from} > {step.to}")
    == ["Dec 8.txt > May 4.txt", "Dec 15.txt > May 4 (2).txt"]
  expect steps.all(step => step.contested_name == "May 4.txt")
}

test "a file with a hard link is copied only if all its names are outside student folders" {
  put("Cases/.rollover", "student")
  put("Cases/ana.txt")
  put("guide.txt")
  put_file("elsewhere.txt")
  file_details.make_hard_link("old/Cases/ana.txt", "old/example.txt")
  file_details.make_hard_link("old/guide.txt", "old/guide too.txt")
  file_details.make_hard_link("elsewhere.txt", "old/unknown.txt")
  expect new_paths() == "Cases, guide too.txt, guide.txt"
  expect planned().left_behind.filter(left => left.reason is :hard_link).map(left => left.path)
    == ["example.txt", "unknown.txt"]
}

test "a link follows its target to its new name, or is left behind with it" {
  put("Sheets/.rollover", "empty")
  put("Sheets/full.txt")
  put("Sep 15.txt")
  file_details.make_symlink("Sheets/full.txt", "old/dropped")
  file_details.make_symlink("Sep 15.txt", "old/kept")
  expect new_paths() == "Feb 9.txt, Sheets, kept"
  expect planned().steps.any(step => step.action == :link_in_term("Feb 9.txt"))
  expect planned().left_behind.has(LeftBehind { path: "dropped", reason: :target_left_behind })
}

test "a link that's left behind with its target takes no name, and clashes with nothing" {
  (link, file, arrives_as) = each(
    ("Dec 15 form", "Dec 8 form", "May 4 form"),
    ("Fall 2026 list.xlsx", "Spring 2027 list.xlsx", "Spring 2027 list.xlsx"),
  )
  put("Sheets/.rollover", "empty")
  put("Sheets/full.txt")
  put(file)
  file_details.make_symlink("Sheets/full.txt", "old/{link}")
  expect to_decide("") == ""
  expect new_paths() == ["Sheets", arrives_as].sorted().join(", ")
}

test "a name that would grow too long is refused before anything is made" {
  padding = "x".repeat(249)
  put("{padding} Dec 8")
  expect new_paths() == "{padding} May 4"
  put("{padding} Oct 1")
  expect planned() fails NameTooLong { .. }
}

// A count of days from Monday, March 1, 2027.
type Offset = Int where 0 <= it < 14

data DaysOff { from: Offset, to: Offset, is_recess: Bool }

table Joiner | text: Str {
  dash       | " - "
  underscore | "_"
  words      | " makeup for "
}

type Offsets = List<Offset> where 1 <= it.size <= 4
type TimeOff = List<DaysOff> where it.size <= 4

fn march(offset: Int) -> Day { day("2027-03-01") + offset }

test "the first dated closure between any of a name's dates is reported, and nothing else is" (
  offsets: Offsets,
  joiner: Joiner,
  time_off: TimeOff,
) {
  common = "term 2027-01-04 to 2027-05-21 Spring\nclasses 2027-01-04 to 2027-05-07\n"
    + "closed every Sunday\nlandmark 2027-03-01 start\n"
  var lines = copy common, closed = Set<Int>()
  for off in time_off {
    (first, last) = (min(off.from, off.to), max(off.from, off.to))
    lines.add(if off.is_recess { "recess" } else { "closed" })
    lines.add(" {calendar.date_of(march(first))} to {calendar.date_of(march(last))}\n")
    for offset in first..=last {
      if not off.is_recess { closed.add(offset) }
    }
  }

  // By a landmark, each date stays on its day, whichever weeks are off.
  terms = Terms { from: calendar_file.parse(common), to: calendar_file.parse(lines) }
  put(".rollover", "dates from start")
  put(offsets.map(offset => "{calendar.date_of(march(offset))}").join(joiner.text))
  rollover = make(survey.survey(io.Folder.open_to_read("old"), "/here/old"), terms, Decisions.new())

  between = closed.filter(off => offsets.any(one => one < off) and offsets.any(one => one > off))
  expected = between.keys().sorted().first_items(1).map(first => {
    "    Its dates span {calendar.describe(march(first))}, a CLOSURE DAY."
  })

  text = report.render(rollover, terms, [], false)
  expect text.lines().filter(line => line.contains("span")).join("\n") == expected.join("\n")
}

test "each month and day of the old term that's split over a folder is flagged, and no other" {
  (width, ending) = (each(1, 2), each("", " Resumes.docx", "th/sheet.pdf"))
  var expected = List<Text>()
  for month in 0..=13 {
    for number in 0..=32 {
      written = "{month.zero_pad(width)}/{number.zero_pad(width)}"
      for path in ["{written}", "x{written}", "{month}/x{number}", "{month}/{number.zero_pad(3)}"] {
        put("Sheets/{path}{ending}")
      }

      put("Sheets/{month}/below/{number}{ending}")
      if time.Date.of(2026, month, number) is some(date) and fall().term.has(date.day_number()) {
        expected.push("{written} [unclear]")
      }
    }
  }

  steps = planned().steps
  flags = steps.flat_map(step => step.dates.map(date => "{date.written} {date.concerns}"))
  expect flags.sorted() == expected.sorted()
  expect steps.all(step => step.to == step.from)
}

test "a spread date is left only in an item that has no date of its own" {
  for name in ["6 Fall 2026", "7 recap of Sep 15", "8 October", "(9) notes"] { put("10/{name}") }
  expect new_paths() == "10, 10/(9) notes, 10/6 Spring 2027, 10/7 recap of Feb 9, 10/8 October"
  expect planned().steps.flat_map(step => step.dates.map(date => date.written)).sorted()
    == ["10/6", "October", "Sep 15"]
}

const move = "move 2026-09-21 to 2027-02"

test "the nearest move wins, in any order, and covers only its item and what's below it" {
  for path in ["Sep 21", "a/Sep 21", "a/Sep 21 b/c/Sep 21", "ab/Sep 21"] { put(path) }
  var lines: List<Text> = ["{move}-16", "{move}-17 in a", "{move}-18 in a/Sep 21 b"]
  lines.swap(each(0..3), each(0..3))
  expect new_paths(lines.join("\n"))
    == "Feb 16, a, a/Feb 17, a/Feb 18 b, a/Feb 18 b/c, a/Feb 18 b/c/Feb 18, ab, ab/Feb 16"
}

test "a chosen day is no guess, but has every other check" {
  for name in ["Nov 24", "Nov 26", "Dec 15", "Sep 22", "Sep 23 (2026)"] { put(name) }
  lines = """
    move 2026-11-24 to 2027-04-20
    move 2026-11-26 to 2027-04-22
    move 2026-12-15 to 2027-05-11
    move 2026-09-22 to 2027-02-20
    move 2026-09-23 to 2027-02-21
    """
  expect planned(lines).steps.map(step => "{step.to} {step.dates[0].concerns}").sorted() == [
    "Apr 20 []",
    "Apr 22 []",
    "Feb 20 [lands_on_weekend]",
    `Feb 21 (2026) [lands_on_closure("every Sunday"), still_says("2026")]`,
    "May 11 []",
  ]
}

test "a move isn't followed by an unclear date, or by a name that stays behind" {
  for path in ["Sep 21-25", "09/21", "Sheets/Sep 21", "Sep 22"] { put(path) }
  put("Sheets/.rollover", "empty")
  file_details.make_symlink("Sheets/Sep 21", "old/Sep 21 link")
  expect planned("{move}-16{each("", " in Sep 22", " in Sheets")}") fails BadDecision {
    line: 1,
    message: "no name that's carried follows this move",
  }
}

test "an item whose name ends in a space can be told from one whose name doesn't" {
  for path in ["a/b /Sep 21", "a/b/Sep 21"] { put(path) }
  expect new_paths("{move}-16 in a/b ") == "a, a/b, a/b , a/b /Feb 16, a/b/Feb 15"
  expect new_paths("{move}-16 in a/b  ") == "a, a/b, a/b , a/b /Feb 15, a/b/Feb 16"
}

test "nothing translates a given name, but what's in the folder still follows a move" {
  put("Sep 21/Sep 21")
  expect new_paths("rename Sep 21 => Fall 2026 Sep 21\n{move}-16 in Sep 21")
    == "Fall 2026 Sep 21, Fall 2026 Sep 21/Feb 16"
  expect planned(
    "rename Sep 21 => Sep 21\nrename Sep 21/Sep 21 => Sep 21\n{move}-16"
  ) fails BadDecision { line: 3, .. }
}

test "a given name clashes like any other, and a link follows it" {
  for name in ["a.txt", "b.txt", "Sep 15.txt"] { put(name) }
  file_details.make_symlink("b.txt", "old/link")
  expect new_paths("rename a.txt => b.txt\nrename b.txt => a.txt")
    == "Feb 9.txt, a.txt, b.txt, link"
  steps = planned("rename b.txt => Feb 9.txt").steps
  expect steps.filter(step => step.needs_decision()).map(step => "{step.from} > {step.to}")
    == ["Sep 15.txt > Feb 9.txt", "b.txt > Feb 9 (2).txt"]
  expect steps.any(step => step.action == :link_in_term("Feb 9 (2).txt"))
}

test "a given name that its number makes too long is refused at its line" {
  long = "x".repeat(255)
  for name in ["a", "b"] { put(name) }
  expect planned("rename a => {long}\nrename b => {long}") fails BadDecision { line: 2, .. }
}

table Target | path: Str              | arrives: Bool {
  file       | "file"                 | true
  top        | "."                    | true
  student    | "Cases"                | true
  emptied    | "Sheets"               | true
  linked     | "Handouts"             | true
  marked     | "Sheets/Forms/Blank/a" | true
  on_its_way | "Sheets/Forms"         | true
  kept       | "Sheets/Kept/form"     | true
  kept_in    | "Sheets/Kept"          | true
  outside    | "../library/guide"     | true
  filled     | "Sheets/full"          | false
  not_kept   | "Sheets/Kept/full"     | false
  subfolder  | "Sheets/Old"           | false
  in_linked  | "Handouts/old"         | false
  not_linked | "Broken"               | false
  hard_link  | "hard"                 | false
  private    | "Cases/Ana"            | false
  dropped    | "Old/a"                | false
  old_report | "Rollover report.txt"  | false
  mark       | "Sheets/.rollover"     | false
  by_link    | "to full"              | false
  missing    | "nowhere"              | false
}

// The first three want one name, and the last has the one that the second of them would get.
const rival_names: [Str; 4] = ["Dec 15", "Dec 8", "May 4", "May 4 (2)"]

test "a link that isn't made changes nothing in the plan for any other item" (
  targets: [Target?; 4],
) {
  put_every_kind()
  for path in ["Forms/Blank/a", "Kept/form", "Kept/full", "Old/a"] { put("Sheets/{path}") }
  put("Sheets/Forms/Blank/.rollover", "carry")
  put("Broken/.rollover", "link nowhere")
  var unmade = List<Text>()
  for at, name in rival_names {
    target = targets[at] else {
      put(name)
      continue
    }

    file_details.make_symlink(system.any_path("/here/old/{target.path}"), "old/{name}")
    if not target.arrives { unmade.push(name) }
  }

  lines = "drop Old\nkeep Sheets/Kept/form"
  with_them = planned(lines)
  for name in rival_names {
    expect with_them.steps.any(step => step.from == name) == not unmade.has(name)
    expect with_them.left_behind.any(left => left.path == name) == unmade.has(name)
  }

  for name in unmade { io.remove("old/{name}") }
  expect with_them.steps == planned(lines).steps
}

test "whatever is carried can be dropped or renamed, even if it arrives empty or as a link" {
  put_every_kind()
  path = each("file", "Cases", "Sheets", "Handouts", "Old/a", "to Old", "to top")
  expect planned("rename {path} => new").steps
    .any(step => step.from == path and step.to.ends_with("new"))
  rollover = planned("drop {path}")
  expect rollover.steps.size == planned().steps.size - 1
  expect rollover.left_behind.filter(left => left.path == path) is [only]
    and only.reason is :dropped
}

test "no decision can be about what wouldn't be carried" {
  put_every_kind()
  path = each(
    "missing",
    "File",
    "file/a",
    "./file",
    "Old/",
    "/Old",
    ".",
    "Cases/Ana",
    "Sheets/full",
    "Handouts/old",
    "Handouts/guide",
    "hard",
    "to Ana",
    "to full",
    "to Old/a",
    report_name,
  )
  line = each("drop {path}", "accept {path}", "rename {path} => new", "{move}-16 in {path}")
  expect planned("\n{line}") fails BadDecision { line: 2, message }
    and message.ends_with("left behind anyway")
}

test "no decision can be about what's in a dropped folder, whichever line comes first" {
  put("Old/a/Sep 21")
  line = each("drop Old/a", "accept Old/a", "rename Old/a/Sep 21 => new", "{move}-16 in Old/a")
  expect planned("{line}\ndrop Old") fails BadDecision { line: 1, message }
    and message.ends_with("inside a dropped folder")
  expect planned("drop Old\n{line}") fails BadDecision { line: 2, .. }
  expect planned("drop Old\n{move}-16") fails BadDecision { line: 2, .. }
}

test "a student folder in a dropped one is still student material" {
  put("Old/Cases/.rollover", "student")
  put("Old/Cases/Ana")
  file_details.make_hard_link("old/Old/Cases/Ana", "old/hard")
  file_details.make_symlink("Old/Cases/Ana", "old/soft")
  expect new_paths("drop Old") == ""
  expect left_behind("drop Old") == """
    Old: You dropped it.
    hard: This file has another name (a hard link), which may be in a student folder.
    soft: No link was made. It leads to student material.
    """
}

test "a link to or into what's dropped stays behind, even by way of another link or a mark" {
  for path in ["Old/a", "Older/a", "kept"] { put(path) }
  put("Marked/.rollover", "link ../Old/a")
  file_details.make_symlink("../kept", "old/Old/out")
  file_details.make_symlink("Old", "old/to")
  file_details.make_symlink("Old/a", "old/into")
  file_details.make_symlink("Old/out", "old/through")
  file_details.make_symlink("to/a", "old/chain")
  file_details.make_symlink("Older/a", "old/other")
  expect new_paths("drop Old") == "Older, Older/a, kept, other"
  why = "No link was made. What it leads to was left behind."
  expect left_behind("drop Old")
    == "Marked: {why}\nOld: You dropped it.\nchain: {why}\ninto: {why}\nthrough: {why}\nto: {why}"
  expect left_behind("drop to").ends_with("chain: {why}\nto: You dropped it.")
}

test "a link to what's dropped takes no name, and no decision can be about it" {
  for path in ["Old", "Dec 15"] { put(path) }
  file_details.make_symlink("Old", "old/Dec 8")
  expect new_paths("drop Old") == "May 4"
  expect planned("drop Old").steps[0].contested_name is none
  line = each("drop Dec 8", "accept Dec 8", "rename Dec 8 => a", "move 2026-12-08 to 2027-05-05")
  expect planned("{line}\ndrop Old") fails BadDecision { line: 1, .. }
}

test "a folder whose mark links to something inside it can be dropped" {
  put("Handouts/.rollover", "link masters")
  put("Handouts/masters/a")
  expect left_behind("drop Handouts") == "Handouts: You dropped it."
}

test "an accepted item keeps only its lines about a new closure day or a clash" {
  var lines = ""
  for name in ["Sep 7", "Sep 18 - Dec 15", "Dec 15", "Dec 8", "Dec 20"] {
    put(name)
    lines.add("accept {name}\n")
  }

  expect to_decide(lines) == """
    Feb 12 - May 4
    Its dates span Mon 2027-02-15, a CLOSURE DAY (Presidents' Day).
    May 4
    More than one item became "May 4". All were kept.
    May 4 (2)
    More than one item became "May 4". All were kept.
    May 9
    "Dec 20" became Sun 2027-05-09, a CLOSURE DAY (every Sunday).
    """
}

test "accepted lines don't cost an item its name, but those that remain do" {
  for name in ["Dec 15", "Dec 8", "A", "Sep 21"] { put(name) }
  steps = planned("accept Dec 15\nrename A => Feb 15\naccept Sep 21").steps
  expect steps.map(step => "{step.from} > {step.to}")
    == ["Dec 15 > May 4", "Dec 8 > May 4 (2)", "A > Feb 15", "Sep 21 > Feb 15 (2)"]
}

// Returns the closure day that's reported for a name that's given and accepted.
fn told_of(name: Str) -> Text {
  put("a")
  listed = to_decide("rename a => {name}\naccept a")
  (listed.cut_text("may include ").1 else listed).cut(',').0
}

test told_of {
  "Feb 8-12"                 => ""
  "Feb 16-20 3pm"            => ""
  "Feb 19-22"                => ""  // Between the ends, a Sunday doesn't count.
  "5-6 Feb 2027"             => ""
  "Mar 15-19"                => ""
  "February"                 => ""
  "Week 15 February"         => ""
  "Week 3 Feb 22-26"         => ""
  "9-Feb-27"                 => ""
  "Feb 9 '27"                => ""
  "2026-02-15"               => ""
  "2019-03-01 review Feb 16" => ""
  "Feb 12-16"                => "Mon 2027-02-15"
  "Feb 8-14"                 => "Sun 2027-02-14"
  "Feb 1st, 8th & 15th"      => "Mon 2027-02-15"
  "12th to 16th Feb 2027"    => "Mon 2027-02-15"
  "Jan 29-16"                => "Mon 2027-02-15"
  "28-2 Mar 2027"            => "Sun 2027-02-28"
  "Feb 11-12 and Feb 16"     => "Mon 2027-02-15"
  "15 Feb"                   => "Mon 2027-02-15"
  "15-Feb-27"                => "Mon 2027-02-15"
  "12to15Feb2027"            => "Mon 2027-02-15"
  "2-15"                     => "Mon 2027-02-15"
}

test "an accepted range is listed just if it's on or across a closure day, however it's written" {
  style = each("Feb A-B", "Feb A to the Bth", "A-B Feb 2027", "A & B February", "2027-02-A thru B")
  for first in 5..=23 {
    for last in first + 1..=min(first + 8, 26) {
      name = style.replace("A", "{first}").replace("B", "{last}")
      is_closed = first % 7 == 0 or last % 7 == 0 or first <= 15 <= last
      expect (told_of(name) != "") == is_closed
    }
  }
}

test "an old name that's left as it is can't be accepted onto or across a closure day" {
  name = each("Made early for Feb 15", "Sep 15 - Feb 19")
  put(name)
  new_name = name.replace("Sep 15", "Feb 9")
  expect to_decide("accept {name}")
    == "{new_name}\n\"{new_name}\" wasn't checked, and may include Mon 2027-02-15, a CLOSURE DAY (Presidents' Day)."
}

test "a rename can't spread a closure day over folders in silence" {
  for path in ["09/21", "Misc/15 notes", "2/x"] { put(path) }
  closed = "wasn't checked, and may include Mon 2027-02-15, a CLOSURE DAY (Presidents' Day)."
  expect to_decide("rename 09 => 02\nrename 09/21 => 16") == ""
  expect to_decide("rename 09 => 02\nrename 09/21 => 15") == "02/15\n\"02/15\" {closed}"
  expect to_decide("drop 09\nrename Misc => 02") == "02/15 notes\n\"02/15\" {closed}"
  expect to_decide("drop 09\nrename 2/x => 15") == "2/15\n\"2/15\" {closed}"
  expect to_decide("rename 09 => 02\naccept 09/21").contains("Sun 2027-02-21, a CLOSURE DAY")
}

test "hours in an accepted name can't hide a closure day that's spread over folders" {
  path = "09/15 Resumes {each("10-11 AM", "2-3pm", "6-7 PM")}"
  put(path)
  expect to_decide("rename 09 => 02\naccept {path}")
    .contains(`"02/15" wasn't checked, and may include Mon 2027-02-15, a CLOSURE DAY`)
}

test "the line about both terms comes first, and takes the place of no other" {
  name = "Fall 2026 to Spring 2027"
  for path in ["{name} Sep 21", "10/6 {name}", "Misc/15 {name}"] { put(path) }
  both = `"Fall 2026" wasn't changed, since the name already has Spring 2027.`
  expect to_decide("rename Misc => 02") == """
    02/15 {name}
    {both}
    "02/15" wasn't checked, and may include Mon 2027-02-15, a CLOSURE DAY (Presidents' Day).
    10/6 {name}
    {both}
    "10/6" wasn't changed, since it isn't clearly one day.
    {name} Feb 15
    {both}
    "Sep 21" became Mon 2027-02-15, a CLOSURE DAY (Presidents' Day).
    """
}
