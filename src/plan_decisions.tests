// Plans a term with moves, renames, drops and accepts.
import file_details
import system { FakeDisk }
import ./decisions { BadDecision }
import ./fake_disk { put }
import ./plan { left_behind, new_paths, planned, put_every_kind, report_name, to_decide }

with Fs, Disk, FileInfo, FileControl = FakeDisk.new()

const move = "move 2026-09-21 to 2027-02"

test "the nearest move wins, in any order, and covers only its item and what's below it" {
  for path in ["Sep 21", "a/Sep 21", "a/Sep 21 b/c/Sep 21", "ab/Sep 21"] { put(path) }
  var lines: List<Text> = ["{move}-16", "{move}-17 in a", "{move}-18 in a/Sep 21 b"]
  lines.swap(each(0..3), each(0..3))
  expect new_paths(lines.join("\n"))
    == "Feb 16, a, a/Feb 17, a/Feb 18 b, a/Feb 18 b/c, a/Feb 18 b/c/Feb 18, ab, ab/Feb 16"
}

test "a chosen day is no guess, but has every other check" {
  for name in ["Nov 24", "Nov 26", "Dec 15", "Sep 22", "Sep 23 (2026)"] { put(name) }
  lines = """
    move 2026-11-24 to 2027-04-20
    move 2026-11-26 to 2027-04-22
    move 2026-12-15 to 2027-05-11
    move 2026-09-22 to 2027-02-20
    move 2026-09-23 to 2027-02-21
    """
  expect planned(lines).steps.map(step => "{step.to} {step.renaming.dates[0].concerns}").sorted()
    == [
      "Apr 20 []",
      "Apr 22 []",
      "Feb 20 [lands_on_weekend]",
      `Feb 21 (2026) [lands_on_closure("every Sunday"), still_says("2026")]`,
      "May 11 []",
    ]
}

test "a move isn't followed by an unclear date, or by a name that stays behind" {
  for path in ["Sep 21-25", "09/21", "Sheets/Sep 21", "Sep 22"] { put(path) }
  put("Sheets/.rollover", "empty")
  file_details.make_symlink("Sheets/Sep 21", "old/Sep 21 link")
  expect planned("{move}-16{each("", " in Sep 22", " in Sheets")}") fails BadDecision {
    line: 1,
    message: "no name that's carried follows this move",
  }
}

test "an item whose name ends in a space can be told from one whose name doesn't" {
  for path in ["a/b /Sep 21", "a/b/Sep 21"] { put(path) }
  expect new_paths("{move}-16 in a/b ") == "a, a/b, a/b , a/b /Feb 16, a/b/Feb 15"
  expect new_paths("{move}-16 in a/b  ") == "a, a/b, a/b , a/b /Feb 15, a/b/Feb 16"
}

test "nothing translates a given name, but what's in the folder still follows a move" {
  put("Sep 21/Sep 21")
  expect new_paths("rename Sep 21 => Fall 2026 Sep 21\n{move}-16 in Sep 21")
    == "Fall 2026 Sep 21, Fall 2026 Sep 21/Feb 16"
  expect planned(
    "rename Sep 21 => Sep 21\nrename Sep 21/Sep 21 => Sep 21\n{move}-16"
  ) fails BadDecision { line: 3, .. }
}

test "a given name clashes like any other, and a link follows it" {
  for name in ["a.txt", "b.txt", "Sep 15.txt"] { put(name) }
  file_details.make_symlink("b.txt", "old/link")
  expect new_paths("rename a.txt => b.txt\nrename b.txt => a.txt")
    == "Feb 9.txt, a.txt, b.txt, link"
  steps = planned("rename b.txt => Feb 9.txt").steps
  expect steps.filter(step => step.needs_decision()).map(step => "{step.from} > {step.to}")
    == ["Sep 15.txt > Feb 9.txt", "b.txt > Feb 9 (2).txt"]
  expect steps.any(step => step.action == :link_in_term("Feb 9 (2).txt"))
}

test "a given name that its number makes too long is refused at its line" {
  long = "x".repeat(255)
  for name in ["a", "b"] { put(name) }
  expect planned("rename a => {long}\nrename b => {long}") fails BadDecision { line: 2, .. }
}

test "whatever is carried can be dropped or renamed, even if it arrives empty or as a link" {
  put_every_kind()
  path = each("file", "Cases", "Sheets", "Handouts", "Old/a", "to Old", "to top")
  expect planned("rename {path} => new").steps
    .any(step => step.from == path and step.to.ends_with("new"))
  rollover = planned("drop {path}")
  expect rollover.steps.size == planned().steps.size - 1
  expect rollover.left_behind.filter(left => left.path == path) is [only]
    and only.reason is :dropped
}

test "no decision can be about what wouldn't be carried" {
  put_every_kind()
  path = each(
    "missing",
    "File",
    "file/a",
    "./file",
    "Old/",
    "/Old",
    ".",
    "Cases/Ana",
    "Sheets/full",
    "Handouts/old",
    "Handouts/guide",
    "hard",
    "to Ana",
    "to full",
    "to Old/a",
    report_name,
  )
  line = each("drop {path}", "accept {path}", "rename {path} => new", "{move}-16 in {path}")
  expect planned("\n{line}") fails BadDecision { line: 2, message }
    and message.ends_with("left behind anyway")
}

test "no decision can be about what's in a dropped folder, whichever line comes first" {
  put("Old/a/Sep 21")
  line = each("drop Old/a", "accept Old/a", "rename Old/a/Sep 21 => new", "{move}-16 in Old/a")
  expect planned("{line}\ndrop Old") fails BadDecision { line: 1, message }
    and message.ends_with("inside a dropped folder")
  expect planned("drop Old\n{line}") fails BadDecision { line: 2, .. }
  expect planned("drop Old\n{move}-16") fails BadDecision { line: 2, .. }
}

test "a student folder in a dropped one is still student material" {
  put("Old/Cases/.rollover", "student")
  put("Old/Cases/Ana")
  file_details.make_hard_link("old/Old/Cases/Ana", "old/hard")
  file_details.make_symlink("Old/Cases/Ana", "old/soft")
  expect new_paths("drop Old") == ""
  expect left_behind("drop Old") == """
    Old: You dropped it.
    hard: This file has another name (a hard link), which may be in a student folder.
    soft: No link was made. It leads to student material.
    """
}

test "a link to or into what's dropped stays behind, even by way of another link or a mark" {
  for path in ["Old/a", "Older/a", "kept"] { put(path) }
  put("Marked/.rollover", "link ../Old/a")
  file_details.make_symlink("../kept", "old/Old/out")
  file_details.make_symlink("Old", "old/to")
  file_details.make_symlink("Old/a", "old/into")
  file_details.make_symlink("Old/out", "old/through")
  file_details.make_symlink("to/a", "old/chain")
  file_details.make_symlink("Older/a", "old/other")
  expect new_paths("drop Old") == "Older, Older/a, kept, other"
  why = "No link was made. What it leads to was left behind."
  expect left_behind("drop Old")
    == "Marked: {why}\nOld: You dropped it.\nchain: {why}\ninto: {why}\nthrough: {why}\nto: {why}"
  expect left_behind("drop to").ends_with("chain: {why}\nto: You dropped it.")
}

test "a link to what's dropped takes no name, and no decision can be about it" {
  for path in ["Old", "Dec 15"] { put(path) }
  file_details.make_symlink("Old", "old/Dec 8")
  expect new_paths("drop Old") == "May 4"
  expect not planned("drop Old").steps[0].is_contested
  line = each("drop Dec 8", "accept Dec 8", "rename Dec 8 => a", "move 2026-12-08 to 2027-05-05")
  expect planned("{line}\ndrop Old") fails BadDecision { line: 1, .. }
}

test "a folder whose mark links to something inside it can be dropped" {
  put("Handouts/.rollover", "link masters")
  put("Handouts/masters/a")
  expect left_behind("drop Handouts") == "Handouts: You dropped it."
}

test "an accepted item keeps only its lines about a new closure day or a clash" {
  var lines = ""
  for name in ["Sep 7", "Sep 18 - Dec 15", "Dec 15", "Dec 8", "Dec 20"] {
    put(name)
    lines.add("accept {name}\n")
  }

  expect to_decide(lines) == """
    Feb 12 - May 4
    Its dates span Mon 2027-02-15, a CLOSURE DAY (Presidents' Day).
    May 4
    More than one item became "May 4". All were kept.
    May 4 (2)
    More than one item became "May 4". All were kept.
    May 9
    "Dec 20" became Sun 2027-05-09, a CLOSURE DAY (every Sunday).
    """
}

test "accepted lines don't cost an item its name, but those that remain do" {
  for name in ["Dec 15", "Dec 8", "A", "Sep 21"] { put(name) }
  steps = planned("accept Dec 15\nrename A => Feb 15\naccept Sep 21").steps
  expect steps.map(step => "{step.from} > {step.to}")
    == ["Dec 15 > May 4", "Dec 8 > May 4 (2)", "A > Feb 15", "Sep 21 > Feb 15 (2)"]
}

// Returns the closure day that's reported for a name that's given and accepted.
fn told_of(name: Str) -> Text {
  put("a")
  listed = to_decide("rename a => {name}\naccept a")
  (listed.cut_text("may include ").1 else listed).cut(',').0
}

test told_of {
  "Feb 8-12"                 => ""
  "Feb 16-20 3pm"            => ""
  "Feb 19-22"                => ""  // Between the ends, a Sunday doesn't count.
  "5-6 Feb 2027"             => ""
  "Mar 15-19"                => ""
  "February"                 => ""
  "Week 15 February"         => ""
  "Week 3 Feb 22-26"         => ""
  "9-Feb-27"                 => ""
  "Feb 9 '27"                => ""
  "2026-02-15"               => ""
  "2019-03-01 review Feb 16" => ""
  "Feb 12-16"                => "Mon 2027-02-15"
  "Feb 8-14"                 => "Sun 2027-02-14"
  "Feb 1st, 8th & 15th"      => "Mon 2027-02-15"
  "12th to 16th Feb 2027"    => "Mon 2027-02-15"
  "Jan 29-16"                => "Mon 2027-02-15"
  "28-2 Mar 2027"            => "Sun 2027-02-28"
  "Feb 11-12 and Feb 16"     => "Mon 2027-02-15"
  "15 Feb"                   => "Mon 2027-02-15"
  "15-Feb-27"                => "Mon 2027-02-15"
  "12to15Feb2027"            => "Mon 2027-02-15"
  "2-15"                     => "Mon 2027-02-15"
}

test "an accepted range is listed just if it's on or across a closure day, however it's written" {
  style = each("Feb A-B", "Feb A to the Bth", "A-B Feb 2027", "A & B February", "2027-02-A thru B")
  for first in 5..=23 {
    for last in first + 1..=min(first + 8, 26) {
      name = style.replace("A", "{first}").replace("B", "{last}")
      is_closed = first % 7 == 0 or last % 7 == 0 or first <= 15 <= last
      expect (told_of(name) != "") == is_closed
    }
  }
}

test "an old name that's left as it is can't be accepted onto or across a closure day" {
  name = each("Made early for Feb 15", "Sep 15 - Feb 19")
  put(name)
  new_name = name.replace("Sep 15", "Feb 9")
  expect to_decide("accept {name}")
    == "{new_name}\n\"{new_name}\" wasn't checked, and may include Mon 2027-02-15, a CLOSURE DAY (Presidents' Day)."
}

test "a rename can't spread a closure day over folders in silence" {
  for path in ["09/21", "Misc/15 notes", "2/x"] { put(path) }
  closed = "wasn't checked, and may include Mon 2027-02-15, a CLOSURE DAY (Presidents' Day)."
  expect to_decide("rename 09 => 02\nrename 09/21 => 16") == ""
  expect to_decide("rename 09 => 02\nrename 09/21 => 15") == "02/15\n\"02/15\" {closed}"
  expect to_decide("drop 09\nrename Misc => 02") == "02/15 notes\n\"02/15\" {closed}"
  expect to_decide("drop 09\nrename 2/x => 15") == "2/15\n\"2/15\" {closed}"
  expect to_decide("rename 09 => 02\naccept 09/21").contains("Sun 2027-02-21, a CLOSURE DAY")
}

test "hours in an accepted name can't hide a closure day that's spread over folders" {
  path = "09/15 Resumes {each("10-11 AM", "2-3pm", "6-7 PM")}"
  put(path)
  expect to_decide("rename 09 => 02\naccept {path}")
    .contains(`"02/15" wasn't checked, and may include Mon 2027-02-15, a CLOSURE DAY`)
}

test "the line about both terms comes first, and takes the place of no other" {
  name = "Fall 2026 to Spring 2027"
  for path in ["{name} Sep 21", "10/6 {name}", "Misc/15 {name}"] { put(path) }
  both = `"Fall 2026" wasn't changed, since the name already has Spring 2027.`
  expect to_decide("rename Misc => 02") == """
    02/15 {name}
    {both}
    "02/15" wasn't checked, and may include Mon 2027-02-15, a CLOSURE DAY (Presidents' Day).
    10/6 {name}
    {both}
    "10/6" wasn't changed, since it isn't clearly one day.
    {name} Feb 15
    {both}
    "Sep 21" became Mon 2027-02-15, a CLOSURE DAY (Presidents' Day).
    """
}
