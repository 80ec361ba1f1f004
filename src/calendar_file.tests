import ./samples { LineEnd, day, fall, spring }

test "a week that's all days off isn't a teaching week" {
  weeks = fall().teaching_weeks
  expect weeks.size == 16
  expect weeks[0] == calendar.week_of(day("2026-08-24"))
  expect weeks[12] == calendar.week_of(day("2026-11-16"))
  expect weeks[13] == calendar.week_of(day("2026-11-30"))
  expect spring().teaching_weeks.size == 15
}

test "closures include both ends, and a recess isn't one" {
  time_off = fall().time_off
  expect time_off.closure_on(day(each("2026-11-26", "2026-11-28"))) == "Thanksgiving"
  expect time_off.closure_on(day("2026-11-29")) == "every Sunday"
  expect time_off.closure_on(day("2026-11-25")) is none
  expect time_off.recess_on(day("2026-11-25")) == "Thanksgiving recess"
}

const start = "term 2026-08-10 to 2026-12-23 Fall\nclasses 2026-08-24 to 2026-12-18\n"

test "a file from Windows, with comments and several closed weekdays" {
  text = "\u{feff}# Ours\n\n{start}closed every friday, Saturday and Sunday\n"
  expect parse(text.replace("\n", "\r\n")).time_off.closed_weekdays == [4, 5, 6]
}

test "every closed line counts, even one that starts before the term" {
  lines = "closed every Friday\nclosed every Sunday\nclosed 2026-08-03 to 2026-08-11 Summer"
  time_off = parse("{start}{lines}").time_off
  expect time_off.closed_weekdays == [4, 6]
  expect time_off.closure_on(day("2026-08-11")) == "Summer"
}

fn complaint(text: Str) -> Text {
  _ = parse(text) catch bad {
    return if bad.line is some(line) { "{line}: {bad.message}" } else { bad.message }
  }

  "accepted"
}

fn third_line(line: Str) -> Text { complaint("{start}{line}") }

test third_line {
  "closed 2026-09-07"                   => "accepted"
  "closed 2026-12-20 to 2027-01-03"     => "accepted"
  "holiday 2026-09-07"                  => "3: expected term, classes, closed, recess or landmark"
  "closed"                              => "3: expected a real date, written as in 2026-09-07"
  "closed 2026-09-31"                   => "3: expected a real date, written as in 2026-09-07"
  "closed 2026-11-26 to 27"             => "3: expected a real date, written as in 2026-09-07"
  "closed 2026-11-26 - 27"              => "3: write several days as in 2026-11-26 to 2026-11-27"
  "closed 2026-11-26 2026-11-27"        => "3: write several days as in 2026-11-26 to 2026-11-27"
  "closed 2026-11-27 to 2026-11-26"     => "3: the last day is before the first"
  "closed 2025-09-07 Labor Day"         => "3: this is outside the days on the term line"
  "closed every"                        => "3: expected a weekday, such as Friday"
  "closed every day"                    => "3: expected a weekday, such as Friday, but found \"day\""
  "landmark 2026-11-02"                 => "3: expected the landmark's name after the date"
  "landmark 2026-11-02 to 2026-11-03 x" => "3: a landmark is a single day"
  "classes 2026-09-01"                  => "3: there's already a classes line"
  "recess 2026-08-10 to 2026-12-23"     => "2: no weekday has any classes"
}

test "a range that's written some other way is refused, and never cut down to its first day" {
  keyword = each("closed", "recess")
  rest = each(
    "-19 Staff days",
    "–19 Staff days",
    "— 19 Staff days",
    "-Fri Staff days",
    "-11-19",
    "&19",
    "+1",
    "/19 Staff days",
    ", 19 Staff days",
    "..19",
    "19 Staff days",
    "19th Staff days",
    "to19",
    "TO 19",
    "to\u{a0}2026-11-19",
    "Through Friday",
    "till the 19th",
    "11/19",
    "Nov 19",
    "Thu 19",
    "Staff days (18-19)",
    "Staff days, 18th & 19th",
    "Staff days through Nov 19",
    "to 2026-11-19 -20 Staff days",
    "Wednesday and Thursday",
    "Staff days, also Dec 18",
  )
  expect third_line("{keyword} 2026-11-18 {rest}").ends_with(range_advice)
}

test "a reason may name a weekday or a month's day only if the line covers it" {
  // November 18 is a Wednesday.
  length = each(1..=8)
  start_of_line = "closed 2026-11-18 to 2026-11-{17 + length} Staff days"
  for offset in 0..7 {
    name = calendar.weekday_names[(2 + offset) % 7]
    short = name.first_bytes(3)
    for rest in [
      " and Black {name}",
      " through {name}",
      " (Wed-{short})",
      ", WED/{short.upper_ascii()}",
    ] {
      expect_accepted_only_if(offset < length, start_of_line + rest)
    }
  }

  for month in time.month_names {
    expect_accepted_only_if(month == "November", "{start_of_line}, {month} 18")
  }
}

fn expect_accepted_only_if(is_covered: Bool, line: Str) {
  answer = third_line(line)
  expect if is_covered { answer == "accepted" } else { answer.ends_with(range_advice) }
}

// DAY stands for a weekday's name, and ABBR for its first three letters.
table Wording | text: Str                     | repeats: Bool {
  every       | "every DAY"                   | true
  each        | "Staff day (each ABBR.)"      | true
  alternate   | "every other DAY"             | true
  numbered    | "Training, each 2nd DAY"      | true
  continued   | "and every DAY after"         | true
  plural      | "DAYs"                        | true
  titled      | "Furlough DAYs in the winter" | true
  holiday     | "Good DAY"                    | false
  possessive  | "DAY's staff day"             | false
  yearly      | "Black DAY, as every year"    | false
  everyone    | "Everyone is off on DAY"      | false
}

type Length = Int where 1 <= it <= 21

test "a reason is refused for repeating just if it does, whichever days the line covers" (
  wording: Wording,
  weekday: Weekday,
  length: Length,
  is_in_capitals: Bool,
) {
  name = calendar.weekday_names[weekday]
  written = wording.text.replace("DAY", name).replace("ABBR", name.first_bytes(3))
  reason = if is_in_capitals { written.upper_ascii() } else { written }

  // November 2 is a Monday.
  for keyword in ["closed", "recess"] {
    answer = third_line("{keyword} 2026-11-02 to 2026-11-{(1 + length).zero_pad(2)} {reason}")
    expect answer.ends_with("give each day a line of its own") == wording.repeats
    if not wording.repeats and weekday < length { expect answer == "accepted" }
  }
}

test "a range of classes is refused too, and the complaint names the number" {
  expect complaint("term 2026-08-10 to 2026-12-23 Fall\nclasses 2026-08-24 12/18")
    == "2: \"12\" may be another day, so reword it, or {range_advice}"
}

test "a reason may have a number or a word that isn't another day" {
  reason = each(
    "Staff day 2",
    "COVID-19 cleaning",
    "(Nov 18)",
    "18th Founders' Day",
    "2026 audit",
    "SAT day",
  )
  expect parse("{start}closed 2026-11-18 {reason}").time_off.closure_on(day("2026-11-18")) == reason
  expect third_line("landmark 2026-09-04 10th day census") == "accepted"
}

test "a calendar needs its term and classes, and names each landmark once" {
  expect complaint("") == "there's no term line"
  expect complaint("term 2026-08-10 Fall") == "there's no classes line"
  expect third_line("landmark 2026-11-02 Census\nlandmark 2026-11-03 census")
    == "4: there's already a landmark of this name"
}

table Line | text: Str {
  comment  | "# Holidays"
  blank    | ""
  closure  | "closed 2026-09-07 Labor Day"
  recess   | "recess 2026-11-23"
  weekly   | "closed every Sunday"
}

test "however its lines end, a calendar has the same days off or is refused" (
  lines: List<(Line, LineEnd)>,
) {
  text = start + lines.map(((line, end)) => "{line.text}{end.text}").join("")
  found = parse(text) catch _ {
    expect lines.any(((_, end)) => not end.is_usual)
    return
  }

  plain = parse(start + lines.map(((line, _)) => line.text).join("\n"))
  for off in ["2026-09-07", "2026-09-13", "2026-11-23"].map(day) {
    expect (found.time_off.closure_on(off) is none) == (plain.time_off.closure_on(off) is none)
    expect (found.time_off.recess_on(off) is none) == (plain.time_off.recess_on(off) is none)
  }
}
