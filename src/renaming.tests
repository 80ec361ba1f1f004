import time
import ./calendar_file
import ./respelling { ordinal_suffix }
import ./samples { day, fall, fall_to_spring, spring }

fn shown(name: Str, rule: Rule) -> Text {
  renaming = rename(name, rule, fall_to_spring())
  concerns = renaming.dates.flat_map(date => date.concerns)
  if concerns.is_empty() { renaming.name } else { "{renaming.name} {concerns}" }
}

pub fn by_week(name: Str) -> Text { shown(name, :by_week) }

test by_week {
  "2026-09-15 Resumes.docx"   => "2027-02-09 Resumes.docx"
  "scan_20260915.pdf"         => "scan_20270209.pdf"
  "09152026"                  => "02092027"
  "9-15-26"                   => "2-9-27"
  "10.15.2026"                => "03.11.2027"
  "Sept. 15th, 2026"          => "Feb. 9th, 2027"
  "8TH OF SEPTEMBER"          => "2ND OF FEBRUARY"
  "2026-Sep-8th"              => "2027-Feb-2nd"
  "Oct 28th"                  => "Mar 31st"
  "sep08"                     => "feb02"
  "Tue Sep 15"                => "Tue Feb 9"
  "Sep 29 - Oct 2 (café)"     => "Feb 23 - Feb 26 (café)"
  "2-9.15.2026"               => `2-9.15.2026 [unclear]`
  "7-9.15.2026"               => "7-2.9.2027"
  "Fall 2026 Sep 15"          => "Spring 2027 Feb 9"
  "Fall 2026 Spring 2025"     => "Spring 2027 Spring 2025"
  "Fall 2026-09-15"           => "Fall 2027-02-09"
  "FALL2026 and fall_2026"    => "SPRING2027 and spring_2027"
  "Fall 2025, Waterfall 2026" => "Fall 2025, Waterfall 2026"
  "Fall 2026-27 catalog"      => "Fall 2026-27 catalog [unclear]"
  "Sep 15 (2026)"             => `Feb 9 (2026) [still_says("2026")]`
  "2026-09-15_10-30-26.png"   => "2027-02-09_10-30-26.png [unclear]"
  "2026-09-15 at 10.30.26 AM" => "2027-02-09 at 10.30.26 AM [unclear]"
  "9.15.26 - 9.18.26"         => "2.9.27 - 2.12.27"
  "Sign-up 9:21:2026"         => "Sign-up 9:21:2026 [unclear]"
  "FAFSASep21"                => "FAFSASep21 [unclear]"
  "counts_may_2027"           => "counts_may_2027 [unclear]"
  "Omar 3, 10:30:45, 60614"   => "Omar 3, 10:30:45, 60614"
  "Sep 1, 2026 2 2pm"         => "Sep 1, 2026 2 2pm [unclear, unclear]"
  "Sep 15, 2026 10 30 AM"     => "Feb 9, 2027 10 30 AM"
  "Chapters 6-7"              => "Chapters 6-7"
  "Minutes, October 2019"     => "Minutes, October 2019"
  "Chapters 9-15"             => "Chapters 9-15 [unclear]"
  "October"                   => "October [unclear]"
  "Sep 14-18"                 => "Sep 14-18 [unclear]"
  "21st & 22nd September"     => "21st & 22nd September [unclear]"
  "Mon Sep 14 - Fri 18"       => "Mon Sep 14 - Fri 18 [unclear]"
  "9-14-2026 & 21"            => "9-14-2026 & 21 [unclear]"
  "Minutes 15-Sep-25"         => "Minutes 15-Sep-25 [unclear]"
  "Sep 15 '25"                => "Sep 15 '25 [unclear]"
  "Sep 15 '99"                => "Sep 15 '99 [unclear]"
  "Workshop 2 10-15-2026"     => "Workshop 2 03-11-2027"
  "Week 5 Sep 22"             => "Week 5 Feb 16"
  "Week 3rd September"        => "Week 28th January"
  "fall26 Oct 2026"           => "spring27 Oct 2026 [unclear]"
  "Lab 2 - Sep 22"            => "Lab 2 - Feb 16"
  "Sep 15 Sep 22 16:30"       => "Feb 9 Feb 16 16:30"
  "Policy 2019-03-01"         => "Policy 2019-03-01 [outside_old_term]"
  "Made early for Jan 18"     => "Made early for Jan 18 [outside_old_term]"
  "Made early for 1-18"       => "Made early for 1-18 [unclear]"
  "Sep 21"                    => `Feb 15 [lands_on_closure("Presidents' Day")]`
}

fn given(name: Str) -> Text {
  checked = check_given(name, fall_to_spring())
  "{checked.dates.flat_map(date => date.concerns)}"
}

test given {
  "Mon Feb 20 (2026)"     => "[]"  // Neither a weekend nor a wrong weekday or year is listed.
  "Spring 27, Fall 2026"  => "[]"
  "Spring 2027 Feb 14"    => `[lands_on_closure("every Sunday")]`
  "20270215"              => `[lands_on_closure("Presidents' Day")]`
  "3.16.27"               => `[lands_in_recess("Spring break")]`
  "2026-02-15 and May 22" => "[not_in_new_term, not_in_new_term]"
  "2-15 and October"      => "[unclear, unclear]"
  "Feb 30"                => "[unclear]"
}

test "a weekday that's no longer right is flagged" {
  rule: Rule = :from_landmark(day("2026-11-02"), day("2027-04-07"))
  expect shown("Drop-in Nov 3", rule) == "Drop-in Apr 8"
  expect shown("Tues drop-in Nov 3", rule) == `Tues drop-in Apr 8 [still_says("Tues")]`
  expect shown("Weds Nov 4", rule) == `Weds Apr 9 [still_says("Weds")]`
}

test "each way to write a stale weekday is flagged, and no other word" {
  rule: Rule = :from_landmark(day("2026-11-02"), day("2027-04-07"))
  spellings = [
    "Mon Monday Mondays",
    "Tue Tues Tuesday Tuesdays",
    "Wed Weds Wednesday Wednesdays",
    "Thu Thur Thurs Thursday Thursdays",
    "Fri Friday Fridays",
    "Sat Saturday Saturdays",
    "Sun Sunday Sundays",
    "We Money Wedding Thus Fries SATs",
  ]
  weekday = each(0..7)
  for row, line in spellings {
    for spelling in line.words() {
      for word in ["{spelling}", spelling.upper_ascii(), spelling.lower_ascii()] {
        expect shown("{word} Nov {2 + weekday}", rule).contains("still_says") == (row == weekday)
      }
    }
  }
}

test "a date with no year takes the one that puts it in the term" {
  winter =
    calendar_file.parse("term 2026-12-01 to 2027-12-14 Winter\nclasses 2026-12-28 to 2027-01-15")
  terms = Terms { from: winter, to: spring() }
  expect rename("Dec 29, Jan 5", :by_week, terms).name == "Jan 19, Jan 26"
  expect rename("Dec 2", :by_week, terms).dates[0].concerns == [:unclear]
}

// Each style is written here on its own, so that the test shares nothing with the code.
pub type Style = iso | compact | american | short_name | long_name | day_first

pub fn written(style: Style, date: time.Date) -> Text {
  month = time.month_names[date.month - 1]
  match style {
    :iso => "{date}"
    :compact => "{date}".replace("-", "")
    :american => "{date.month.zero_pad(2)}_{date.day.zero_pad(2)}_{date.year - 2000}"
    :short_name => "{month.first_bytes(3)} {date.day}"
    :long_name => "{month} {date.day}, {date.year}"
    :day_first => "{date.day} {month.first_bytes(3)} {date.year}"
  }
}

test "in every style, the name shows the day that was checked against the calendar" {
  terms = fall_to_spring()
  style = each(Style.all)
  for from in terms.from.term.first..=terms.from.term.last {
    move = moves.move_day(from, :by_week, terms)
    to = date_of(move.to else panic("every day of this term moves"))
    renaming = rename("Lab {written(style, date_of(from))} sheet.pdf", :by_week, terms)
    expect renaming.name == "Lab {written(style, to)} sheet.pdf"
    expect renaming.dates.map(date => date.concerns) == [move.concerns]
  }
}

table Piece  | text: Str {
  year       | "2026"
  short_year | "26"
  nine       | "9"
  fifteen    | "15"
  month      | "Sep"
  ordinal    | "th"
  of         | "of"
  term       | "Fall"
  dash       | "-"
  dot        | "."
  space      | " "
}

test "a name changes only where it has a date or the term" (pieces: List<Piece>) {
  name = pieces.map(piece => piece.text).join("")
  renaming = rename(name, :by_week, fall_to_spring())
  if not name.contains("Fall") and renaming.dates.all(date => date.to is none) {
    expect renaming.name == name
  }
}

// Pieces of dates, which are joined by a gap, so that most names have one or nearly do.
pub table Token | text: Str {
  september     | "Sep"
  november      | "November"
  first         | "1"
  nine          | "9"
  padded        | "09"
  eleven        | "11"
  twenty_one    | "21"
  ordinal       | "21st"
  short_year    | "26"
  year          | "2026"
  iso           | "2026-09-21"
  named         | "Sep 20"
  term          | "Fall 2026"
  word          | "lab"
}

pub table Gap | text: Str {
  space       | " "
  dash        | "-"
  underscore  | "_"
  comma       | ", "
}

pub type Tokens = List<(Token, Gap)> where it.size <= 5

test "a name that isn't flagged shows no closure day when it's read again" (tokens: Tokens) {
  name = tokens.map(((token, gap)) => "{token.text}{gap.text}").join("")
  renaming = rename(name, :by_week, fall_to_spring())
  if not renaming.needs_decision() {
    again = rename(renaming.name, :by_week, Terms { from: spring(), to: spring() })

    // A run of numbers may divide up differently now, as "21-9-1-26" does, so its days may differ.
    for date in again.dates {
      expect not date.concerns.any(concern => concern is :lands_on_closure(_))
    }
  }
}

test "any name can be searched for the days that it may give" (tokens: Tokens) {
  name = tokens.map(((token, gap)) => "{token.text}{gap.text}").join("")
  terms = Terms { from: spring(), to: fall() }
  days = possible_days_in(name, terms).flat_map(reading => days_in(fall().term, reading))
  expect check_given(name, terms).dates.all(date => date.to is not some(to) or days.has(to))
}

table Joiner  | text: Str {
  dash        | "-"
  spaced_dash | " - "
  en_dash     | "–"
  em_dash     | " — "
  tilde       | "~"
  dots        | ".."
  colon       | ":"
  underscore  | "_"
  space       | " "
  comma       | ", "
  ampersand   | " & "
  plus        | "+"
  also        | ", and "
  either      | " or "
  to          | " to "
  to_the      | " to the "
  thru        | " THRU "
  until       | " until "
  weekday     | " - Fri "
  weekdays    | " (Mon) & Wed "
}

table Ending | text: Str {
  bare       | ""
  extension  | ".pdf"
  title      | " sign-up"
  hour       | " 2pm"
  morning    | " AM session"
}

// A day that every month but February has.
type DayOfMonth = Int where 1 <= it <= 30

// Two days of a month, one written in full and the other as a number.
data TwoDays { one: DayOfMonth, other: DayOfMonth, style: Style, joiner: Joiner, has_ordinal: Bool }

test "one of two days isn't moved without the other" (days: TwoDays, ending: Ending) {
  (first, last) = (min(days.one, days.other), max(days.one, days.other))

  // "Sep 8 - 10 AM" is a time.
  if first == last or (ending is :morning and last <= 12) { return }
  (full, short) = if days.style is :day_first { (last, first) } else { (first, last) }
  date = written(days.style, time.Date.of(2026, 9, full) else panic("a date"))
  number = if days.has_ordinal { "{short}{ordinal_suffix(short)}" } else { "{short}" }
  parts: List<Text> = if days.style is :day_first { [number, date] } else { [date, number] }
  name = "Lab {parts.join(days.joiner.text)}{ending.text}"
  renaming = rename(name, :by_week, fall_to_spring())
  expect renaming.name == name and renaming.needs_decision()
}

test "a date is still moved beside a time, a count or another whole date" {
  date = written(each(Style.all), time.Date.of(2026, 9, 1) else panic("a date"))
  for rest in [" (2)", " #2", " 10am", " - 3pm", " 10:30", " 10-11am", " Tue", " to 4 Sep 2026"] {
    expect not rename("{date}{rest}", :by_week, fall_to_spring()).needs_decision()
  }
}

test "a date that may have a two-digit year is left and listed, whichever recent year that is" {
  year = each(16..=27)
  for number in 1..=30 {
    nth = "{number}{ordinal_suffix(number)}"
    names = [
      "{number}-Sep-{year}",
      "{number.zero_pad(2)}SEP{year}",
      "{nth} Sept. {year}",
      "{nth} of September '{year}",
      "Sep {number} ’{year}",
      "Sep_{number}_{year}",
      "September {nth} {year}",
    ]
    for date in names {
      name = "Minutes {date}.pdf"
      renaming = rename(name, :by_week, fall_to_spring())
      expect renaming.name == name and renaming.needs_decision()
    }
  }
}

test "a time of day after a date stays as it is, even if it reads as a day of the term" {
  style = each(Style.all)
  (from, to) =
    (written(style, date_of(day("2026-09-15"))), written(style, date_of(day("2027-02-09"))))
  for gap in [" ", "_", " at ", "T"] {
    for clock in ["10.30.26", "09-08-26", "11.05.26 AM", "10 30 AM"] {
      name = rename("{from}{gap}{clock}", :by_week, fall_to_spring()).name
      expect name == "{from}{gap}{clock}" or name == "{to}{gap}{clock}"
    }
  }
}

test "in every style, a week's number doesn't keep a date from moving" {
  style = each(Style.all)
  (from, to) =
    (written(style, date_of(day("2026-09-15"))), written(style, date_of(day("2027-02-09"))))
  for week in 1..=16 {
    expect by_week("Week {week} {from}.pdf") == "Week {week} {to}.pdf"
  }
}

test "a day of the old term is never kept in silence, however it's punctuated" {
  terms = fall_to_spring()
  gap = each("", "-", " - ", "–", "\u{2011}", ":", "\u{ff0f}", ",", ", ", "+", "\u{a0}")
  for from in terms.from.term.first..=terms.from.term.last by 3 {
    date = date_of(from)
    (month, number) = (time.month_names[date.month - 1], date.day.zero_pad(2))
    names = [
      "Lab 2026{gap}{date.month.zero_pad(2)}{gap}{number}",
      "Lab {date.month}{gap}{number}{gap}2026",
      "Lab {date.month}{gap}{number}{gap}26",
      "Lab {month}{gap}{number}",
      "FAFSA{month.first_bytes(3)}{number}{gap}x",
      "signup{month.lower_ascii()}{date.day}{gap}x",
    ]
    for name in names {
      renaming = rename(name, :by_week, terms)
      expect renaming.name != name or renaming.needs_decision()
    }
  }
}

table Meridiem | text: Str {
  morning      | " AM"
  afternoon    | "pm"
  joined       | "_PM"
}

pub table Separator | text: Str {
  dash              | "-"
  dot               | "."
  underscore        | "_"
  space             | " "
}

// Two numbers before AM or PM, which may be a month and a day or else a time.
data Numbers { first: time.Month, separator: Separator, second: DayOfMonth, meridiem: Meridiem }

fn Numbers.bare(self) -> Text { "{@first}{@separator.text}{@second}" }

test "with no clear date, AM or PM makes no difference to two numbers" (numbers: Numbers) {
  terms = fall_to_spring()
  for start in ["", "Lab ", "Fall 2026 lab ", "October lab ", "Sep 14-18 lab "] {
    bare = "{start}{numbers.bare()}"
    name = "{bare}{numbers.meridiem.text}"
    expect rename(name, :by_week, terms).dates == rename(bare, :by_week, terms).dates
    expect check_given(name, terms).dates == check_given(bare, terms).dates
    expect possible_days_in(name, terms) == possible_days_in(bare, terms)
  }
}

test "with a clear date on either side, two numbers before AM or PM are a time" (
  numbers: Numbers,
  style: Style,
) {
  terms = fall_to_spring()
  clock = "{numbers.bare()}{numbers.meridiem.text}"
  (from, to) =
    (written(style, date_of(day("2026-09-15"))), written(style, date_of(day("2027-02-09"))))
  for form in ["DATE lab {clock}", "{clock} lab DATE"] {
    expect by_week(form.replace("DATE", from)) == form.replace("DATE", to)
    expect check_given(form.replace("DATE", to), terms).dates.map(date => date.written) == [to]
  }
}

// What a number may belong to.
table Label | text: Str {
  week      | "Week "
  capitals  | "Lab_WEEK_"
  numbered  | "week #"
  short     | "wk-"
  joined    | "wk"
  version   | "Handout v"
  room      | "Room B"
  accented  | "Café"
}

table Bridge | text: Str {
  joined     | ""
  space      | " "
  underscore | "_"
  dash       | "-"
  comma      | ", "
  of         | " of "
  ordinal    | "th "
}

data Labeled { label: Label, number: DayOfMonth, bridge: Bridge }

test "a label's number makes no difference to the month and year after it" (
  labeled: Labeled,
  month: time.Month,
  separator: Separator,
) {
  terms = fall_to_spring()
  for year in 2025..=2027 {
    alone = "{time.month_names[month - 1]}{separator.text}{year}.pdf"
    name = "{labeled.label.text}{labeled.number}{labeled.bridge.text}{alone}"
    expect rename(name, :by_week, terms) == Renaming { ..rename(alone, :by_week, terms), name }
    expect check_given(name, terms).dates == check_given(alone, terms).dates
    expect possible_days_in(name, terms).is_empty()
  }
}
