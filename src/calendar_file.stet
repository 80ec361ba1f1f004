// Reads a calendar from its text. README.md has the format.
import time
import unicode
import ./calendar { Calendar, Day, DaysOff, Span, TeachingWeeks, TimeOff, Weekday }
import ./line_breaks
import ./words { Word }
import ./written_dates { joining_words }

// The line is none if the mistake is in the calendar as a whole.
pub data BadCalendar { line: Int?, message: Text }

data BadLine { message: Text }

table Keyword | needs_name: Bool {
  term        | true
  classes     | false
  closed      | false
  recess      | false
  landmark    | true
}

// A line such as "closed 2026-11-26 to 2026-11-27 Thanksgiving".
data DatedLine { number: Int, keyword: Keyword, span: Span, name: Text }

pub fn parse(text: Str) -> Calendar {
  var lines = List<DatedLine>(), closed_weekdays = List<Weekday>()
  for index, line in text.trim_prefix("\u{feff}").lines() {
    if line_breaks.may_hide_a_line(line) {
      fail BadCalendar { line: index + 1, message: line_breaks.complaint }
    }

    fields = line.words().list()
    if fields.is_empty() or fields[0].starts_with("#") { continue }
    {
      if fields is ["closed", "every", ..] {
        closed_weekdays.append(parse_weekdays(fields[2..]))
      } else {
        lines.push(parse_dated_line(index + 1, fields))
      }
    } catch BadLine(bad) {
      fail BadCalendar { line: index + 1, message: bad.message }
    }
  }

  assemble(lines, closed_weekdays)
}

fn parse_weekdays(fields: [Str]) -> List<Weekday> {
  names = fields.filter(word => word != "and")
  if names.is_empty() {
    fail BadLine { message: "expected a weekday, such as Friday" }
  }

  names.map(word => {
    name = word.trim_suffix(",")
    calendar.weekday_names.find_where(known => known.equals_no_case_ascii(name))
      else fail BadLine { message: "expected a weekday, such as Friday, but found \"{name}\"" }
  })
}

fn parse_day(word: Str?) -> Day {
  date = time.Date.parse(word else "")
    else fail BadLine { message: "expected a real date, written as in 2026-09-07" }
  date.day_number()
}

fn parse_dated_line(number: Int, fields: [Str]) -> DatedLine {
  require fields.size > 0

  keyword = Keyword.from_name(fields[0])
    else fail BadLine { message: "expected term, classes, closed, recess or landmark" }
  first = parse_day(fields.get(1))
  is_range = fields.get(2) == "to"
  last = if is_range { parse_day(fields.get(3)) } else { first }
  if last < first { fail BadLine { message: "the last day is before the first" } }

  name = fields[if is_range { 4 } else { 2 }..]
  if keyword is :closed | :recess and repetition_in(name.join(" ")) is some(wording) {
    fail BadLine {
      message: "\"{wording}\" can't be part of a reason, so give each day a line of its own",
    }
  }

  if looks_like_more_days(name) { fail BadLine { message: range_advice } }

  // A term or a landmark may well be named with a number, as "10th day census" is.
  span = Span { first, last }
  if not keyword.needs_name and other_day_in(name.join(" "), span) is some(day) {
    fail BadLine { message: "\"{day}\" may be another day, so reword it, or {range_advice}" }
  }

  if keyword.needs_name and not name.any(word => word.chars.any(unicode.is_letter)) {
    fail BadLine { message: "expected the {keyword.name}'s name after the date" }
  }

  DatedLine { number, keyword, span, name: name.join(" ") }
}

const range_advice = "write several days as in 2026-11-26 to 2026-11-27"

// If the end of a range were taken for a name, its other days would silently stay open.
fn looks_like_more_days(name: [Str]) -> Bool {
  first = name.first() else return false
  first.chars.first() is some('-' | '\u{2010}'..='\u{2015}' | '\u{2212}' | '&' | '+')
    or joining_words.has(first.lower_ascii())
    or name.any(word => time.Date.parse(word.trim_chars(punctuation)) is not none)
}

const punctuation = ascii_set("-,.;:()")

// Finds the "Fridays", "every Friday" or "each 2nd Fri" in a reason. If that were only a reason,
// the wrong days would silently be off.
fn repetition_in(reason: Str) -> Text? {
  items = words.split(reason).items
  if items.first_where(is_plural_weekday) is some(plural) { return plural.text }
  start = try items.find_where(word => word.is_one_of(["every", "each"]))
  weekday = try items[start..].find_where(word => written_dates.weekday_name(word) is not none)
  words.spelling(items[start..=start + weekday])
}

fn is_plural_weekday(word: Word) -> Bool {
  calendar.weekday_names.any(name => word.is_one_of(["{name}s"]))
}

// Finds a word in a reason that reads as a day outside the line's span, like the 19 of
// "Staff days, March 18-19". The 2 of "Staff day 2" doesn't read as a day, nor does "SAT day".
fn other_day_in(reason: Str, span: Span) -> Text? {
  items = words.split(reason).items
  for at, word in items {
    previous = items.get(at - 1)
    if written_dates.weekday_name(word) is some(weekday)
        and not has_weekday(span, weekday)
        and (word.text != "SAT" or (previous is some(lead) and leads_to_a_day(lead))) {
      return word.text
    }

    if word.number(1, 2) is some(number)
        and 1 <= number <= 31
        and not is_an_end(span, previous, number)
        and (previous is not some(lead) or leads_to_a_day(lead)) {
      return word.text
    }
  }

  none
}

fn has_weekday(span: Span, weekday: Weekday) -> Bool {
  (weekday - calendar.weekday_of(span.first)).floor_mod(7) <= span.last - span.first
}

// Whether a number, which may follow a month's name, gives the span's first or last day.
fn is_an_end(span: Span, previous: read Word?, number: Int) -> Bool {
  month = if previous is some(word) { written_dates.month_name(word) } else { none }
  [span.first, span.last].map(calendar.date_of).any(date => {
    date.day == number and (month is none or month == date.month)
  })
}

fn leads_to_a_day(word: Word) -> Bool {
  word.text.to_int() is not none
    or written_dates.month_name(word) is not none
    or written_dates.weekday_name(word) is not none
    or word.is_one_of(joining_words)
    or word.is_one_of(["the", "st", "nd", "rd", "th"])
}

fn only_line(lines: [DatedLine], keyword: Keyword) -> DatedLine {
  found = lines.filter(line => line.keyword == keyword)
  if found.get(1) is some(second) {
    fail BadCalendar { line: second.number, message: "there's already a {keyword.name} line" }
  }

  found.first() else fail BadCalendar { line: none, message: "there's no {keyword.name} line" }
}

spec fn is_on_a_line(day: Day, keyword: Keyword, lines: [DatedLine]) -> Bool {
  any line in lines {
    line.keyword == keyword and line.span.first <= day <= line.span.last
  }
}

fn assemble(lines: [DatedLine], take closed_weekdays: List<Weekday>) -> Calendar {
  // Every day of every closed line is a closure day, and no other day is but the closed weekdays.
  claim if succeeds {
    every day: Day {
      calendar.is_closed(result.time_off, day)
        == (closed_weekdays.has(calendar.weekday_of(day)) or is_on_a_line(day, :closed, lines))
    }
  }

  // A closed line's day is closed by date even if its weekday is closed too.
  claim if succeeds {
    every day: Day {
      calendar.is_closed_by_date(result.time_off, day) == is_on_a_line(day, :closed, lines)
    }
  }

  claim if succeeds {
    every day: Day {
      calendar.is_in_recess(result.time_off, day) == is_on_a_line(day, :recess, lines)
    }
  }

  claim if succeeds {
    any line in lines { line.keyword is :term and result.term == line.span }
  }

  claim if succeeds {
    any line in lines {
      line.keyword is :classes
        and calendar.are_teaching_weeks(result.teaching_weeks, line.span, result.time_off)
    }
  }

  term = only_line(lines, :term)
  classes = only_line(lines, :classes)
  var time_off = TimeOff { closed_weekdays }, landmarks = Map<Text, Day>()
  for line in lines {
    if misfit(line, term.span) is some(message) { fail BadCalendar { line: line.number, message } }
    match line.keyword {
      :term | :classes => {}
      :closed => time_off.closures.push(DaysOff { span: line.span, reason: line.name })
      :recess => time_off.recesses.push(DaysOff { span: line.span, reason: line.name })
      :landmark => {
        key = unicode.name_key(line.name)
        if landmarks.has(key) {
          fail BadCalendar { line: line.number, message: "there's already a landmark of this name" }
        }

        landmarks[key] = line.span.first
      }
    }
  }

  teaching_weeks = TeachingWeeks.of(calendar.find_teaching_weeks(classes.span, time_off))
    else fail BadCalendar { line: classes.number, message: "no weekday has any classes" }
  Calendar { name: term.name, term: term.span, teaching_weeks, time_off, landmarks }
}

// A closure outside the term usually has the wrong year, which would leave the real day open.
fn misfit(line: DatedLine, term: Span) -> Str? {
  if line.keyword is :landmark and line.span.first != line.span.last {
    return "a landmark is a single day"
  }

  fits = match line.keyword {
    :closed | :recess => term.overlaps(line.span)
    :term | :classes | :landmark => term.has(line.span.first) and term.has(line.span.last)
  }

  if fits { none } else { "this is outside the days on the term line" }
}
