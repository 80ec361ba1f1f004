// Rewrites the dates and the term in one name, each in the style that it was written in.
import time
import ./calendar { Day, Span, date_of }
import ./moves { Concern, Rule, Terms }
import ./words { Word }
import ./written_dates { Part, Reading, WrittenDate }

// What became of one date in a name. `to` is none if it was left as it was written.
pub data DateChange { written: Text, to: Day?, concerns: List<Concern> }

pub data Renaming { name: Text, dates: List<DateChange> }

pub fn Renaming.needs_decision(self) -> Bool { @dates.any(date => not date.concerns.is_empty()) }

// A date is flagged unless it was moved to a day of the new term on which the center is open.
spec fn is_open_or_flagged(date: DateChange, terms: Terms) -> Bool {
  date.concerns.size > 0
    or (date.to is some(to)
      and terms.to.term.has(to)
      and not calendar.is_closed(terms.to.time_off, to))
}

pub fn rename(name: Str, rule: Rule, terms: Terms) -> Renaming {
  claim every date in result.dates { is_open_or_flagged(date, terms) }

  original = words.split(name)
  items = original.items
  old_term = words.split(terms.from.name).items
  short_year = date_of(terms.from.term.last).year % 100
  var renamed = List<Word>(), dates = List<DateChange>(), other_years = List<Int>(), at = 0
  while at < items.size {
    if names_term(items, at, old_term, short_year) {
      renamed.append(respell_term(items[at..at + old_term.size], terms.to.name))
      at += old_term.size
      continue
    }

    if written_dates.read(items, at, short_year) is some(date) {
      written = items[at..at + date.parts.size]
      if change_of(date, written, items, rule, terms) is some(change) {
        renamed.append(
          if change.to is some(to) { respell_date(written, date.parts, to) } else { written }
        )
        dates.push(change)
        at += written.size
        continue
      }
    }

    if written_dates.full_year(items[at]) is some(year) { other_years.push(year) }
    renamed.push(items[at])
    at += 1
  }

  for edit date in dates { date.flag_stale_year(other_years) }

  Renaming { name: words.Words { items: renamed, tail: original.tail }.join(), dates }
}

// A year that stands apart, as in "Sep 15 (2026)", may belong to the date or may be a room.
fn DateChange.flag_stale_year(edit self, years: [Int]) {
  to = @to else return
  if years.first_where(year => year != date_of(to).year) is some(year) {
    @concerns.push(:still_says("{year}"))
  }
}

// Returns none for what only looked like a date. `name` is all the words of the name.
fn change_of(
  date: WrittenDate,
  written: [Word],
  name: [Word],
  rule: Rule,
  terms: Terms,
) -> DateChange? {
  claim if result is some(change) { is_open_or_flagged(change, terms) }

  days = days_in(terms.from.term, date.reading)
  if date.certainty is :possible
      and days.is_empty()
      and days_in(terms.to.term, date.reading).is_empty() {
    return none
  }

  spelling = words.spelling(written)
  if date.certainty is not :sure or days.size > 1 {
    return DateChange { written: spelling, to: none, concerns: [:unclear] }
  }

  day = days.first()
    else return DateChange { written: spelling, to: none, concerns: [:outside_old_term] }
  var move = moves.move_day(day, rule, terms)
  if move.to is some(to) and stale_weekday(name, day, to) is some(weekday) {
    move.concerns.push(:still_says(weekday))
  }

  DateChange { written: spelling, to: move.to, concerns: move.concerns }
}

// Returns the days of the term that a reading could mean.
fn days_in(term: Span, reading: Reading) -> List<Day> {
  var days = List<Day>()
  for year in (reading.year else date_of(term.first).year)..=(reading.year
      else date_of(term.last).year) {
    for day in (reading.day else 1)..=(reading.day else 31) {
      date = time.Date.of(year, reading.month, day) else continue
      if term.has(date.day_number()) { days.push(date.day_number()) }
    }
  }

  days
}

// Finds a word, such as "Tues", that names the weekday which the date no longer falls on. It's
// flagged and not rewritten, since "SAT prep" on a Saturday looks the same.
fn stale_weekday(name: [Word], from: Day, to: Day) -> Text? {
  if calendar.weekday_of(from) == calendar.weekday_of(to) { return none }
  weekday = calendar.weekday_names[calendar.weekday_of(from)].lower_ascii()
  name.first_where(
    word => word.text.size >= 3 and weekday.starts_with(word.text.lower_ascii())
  )?.text
}

fn respell_date(written: [Word], parts: [Part], day: Day) -> List<Word> {
  date = date_of(day)

  // "10-15" doesn't show whether its writer pads numbers, but it's the style that sorts well.
  is_numeric = written.all(word => word.text.to_int() is not none)
  is_padded = written.any(word => word.text.starts_with("0"))
    or (is_numeric and written.all(word => word.text.size > 1))
  width = if is_padded { 2 } else { 1 }

  List.filled_by(written.size, index => {
    word = written[index]
    text: Text = match parts[index] {
      :year => if word.text.size == 2 {
        (date.year % 100).zero_pad(2)
      } else {
        date.year.zero_pad(4)
      }
      :month if word.text.to_int() is not none => date.month.zero_pad(width)
      :month => word.lend_case(month_name_like(word, date.month))
      :day => date.day.zero_pad(width)
      :ordinal => word.lend_case(ordinal_suffix(date.day))
      :filler => word.text
      :year_month_day => (date.year * 10_000 + date.month * 100 + date.day).zero_pad(8)
      :month_day_year => (date.month * 1_000_000 + date.day * 10_000 + date.year).zero_pad(8)
    }

    Word { gap: word.gap, text }
  })
}

fn month_name_like(word: Word, month: time.Month) -> Text {
  name = time.month_names[month - 1]
  is_short = word.text.size == 3 or word.is_one_of(["Sept"])
  if is_short { name.first_bytes(3) } else { name }
}

table ordinal_suffix(day: Int) -> Str {
  1 or 21 or 31 => "st"
  2 or 22       => "nd"
  3 or 23       => "rd"
  else          => "th"
}

// Whether the words at `at` are the term's name, in any case and with any separators.
fn names_term(name: [Word], at: Int, term: [Word], short_year: Int) -> Bool {
  if term.is_empty() or at + term.size > name.size { return false }
  for index, expected in term {
    word = name[at + index]
    if not word.is_one_of([expected.text]) { return false }
    is_joined = word.gap is "" or word.gap == expected.gap or written_dates.is_separator(word.gap)
    if index > 0 and not is_joined { return false }
  }

  // In "Fall 2026-09-15" the year belongs to the date, but "Fall 2026 Sep 15" is both.
  last = at + term.size - 1
  written_dates.read(name, last, short_year)
      is not some(WrittenDate { certainty: :sure | :unclear, .. })
    or name.get(last + 1)?.number(1, 2) is none
}

fn respell_term(written: [Word], new_name: Str) -> List<Word> {
  // A slash, as in "Winter 2026/27", would put the item in another folder.
  var term = words.split(new_name.replace("/", "-")).items
  for index, edit word in term {
    word.text = written[0].lend_case(word.text)
    if written.get(index) is some(old_word) { word.gap = old_word.gap }
  }

  term
}
