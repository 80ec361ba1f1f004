// Recognizes the ways that people write a date in a name.
import time
import ./calendar { Weekday }
import ./words { Word, split }

part date_surroundings, possible_days

// What one word of a date stands for.
pub type Part = year | month | day | ordinal | filler | year_month_day | month_day_year

// The numbers as they were written, which may not make a real date.
pub data Reading { year: Int?, month: Int, day: Int? }

pub type Certainty =
  | sure
  | unclear   // a date, but rewriting it could change its meaning, as with "Sep 14-18"
  | possible  // perhaps not a date at all, as with "9-15", or only a month

// There's a part for each word, from the first that `read` was asked about.
pub data WrittenDate {
  parts: List<Part>,
  reading: Reading,
  certainty: Certainty = :sure,
  may_be_hours: Bool = false,  // It's two numbers before AM or PM, as in "9-11 AM".
}

// Returns the date that starts at `words[at]`. `short_year` is the old term's year in two digits.
pub fn read(words: [Word], at: Int, short_year: Int) -> WrittenDate? {
  rest = words[at..]
  var date = read_whole(rest) else return read_possible(rest)
  if date.parts[0] is :day and date.reading.year is not none and is_label_number(words, at) {
    return none
  }

  (written, after) = (rest[..date.parts.size], rest[date.parts.size..])
  if not is_real(date.reading) or has_other_meaning(date, words[..at], written, after, short_year) {
    date.certainty = :unclear
  }

  date
}

// Returns the "09/21" of an item "21 Resumes" in a folder "09", and what it says.
pub fn read_spread(folder: Str, name: Str) -> (Text, Reading)? {
  month = try folder.parse_digits(10)
  if not 1 <= month <= 12 { return none }
  day = try split(name).items.first()
  if day.gap != "" { return none }
  ("{folder}/{day.text}", Reading { year: none, month: Int(month), day: try small_number(day) })
}

// Reads a date that has a month and a day, whatever is around it.
fn read_whole(words: [Word]) -> WrittenDate? {
  read_compact(words)
    else read_year_first(words)
    else read_numbers(words)
    else read_month_first(words)
    else read_day_first(words)
}

fn is_real(reading: Reading) -> Bool {
  any_leap_year = 2000
  reading.day is some(day)
    and time.Date.of(reading.year else any_leap_year, reading.month, day) is not none
}

pub fn full_year(word: Word) -> Int? {
  year = try word.number(4, 4)
  if 1900 <= year <= 2099 { year } else { none }
}

fn small_number(word: Word) -> Int? { word.number(1, 2) }

pub fn month_name(word: Word) -> Int? {
  if word.is_one_of(["Sept"]) { return 9 }
  1 + try time.month_names.find_where(name => word.is_one_of([name, name.first_bytes(3)]))
}

pub fn weekday_name(word: Word) -> Weekday? {
  if word.is_one_of(["Weds"]) { return 2 }
  if word.text.size < 3 { return none }
  calendar.weekday_names.find_where(name => word.is_one_of(["{name}s".first_bytes(word.text.size)]))
}

fn is_ordinal(word: Word) -> Bool { word.gap == "" and word.is_one_of(["st", "nd", "rd", "th"]) }

pub fn is_separator(gap: Str) -> Bool { gap is "-" | "_" | "." | " " }

// Next to a month's name, people also write "Sep15", "Sept. 15" and "15, 2026".
fn is_loose_separator(gap: Str) -> Bool { is_separator(gap) or gap is "" | ". " | ", " | "," }

// 20260915 or 09152026.
fn read_compact(words: [Word]) -> WrittenDate? {
  n = try words[0].number(8, 8)
  year_first = Reading { year: n / 10_000, month: n / 100 % 100, day: n % 100 }
  year_last = Reading { year: n % 10_000, month: n / 1_000_000, day: n / 10_000 % 100 }
  for (reading, part) in [(year_first, Part.year_month_day), (year_last, Part.month_day_year)] {
    if reading.year is some(1900..=2099) and is_real(reading) {
      return WrittenDate { parts: [part], reading }
    }
  }

  none
}

// 2026-09-15 or 2026-Sep-15.
fn read_year_first(words: [Word]) -> WrittenDate? {
  [year, month, day, ..] = words else return none
  if not is_separator(month.gap) or day.gap != month.gap { return none }
  reading = Reading {
    year: try full_year(year),
    month: try (small_number(month) else month_name(month)),
    day: try small_number(day),
  }

  has_ordinal = words.get(3) is some(word) and is_ordinal(word)
  parts: List<Part> = if has_ordinal {
    [:year, :month, :day, :ordinal]
  } else {
    [:year, :month, :day]
  }

  WrittenDate { parts, reading }
}

// 9-15-2026 or 09.15.26.
fn read_numbers(words: [Word]) -> WrittenDate? {
  [month, day, year, ..] = words else return none
  if not is_separator(day.gap) or year.gap != day.gap { return none }
  short = if year.gap == " " { none } else { year.number(2, 2).map(n => 2000 + n) }
  reading = Reading {
    year: try (full_year(year) else short),
    month: try small_number(month),
    day: try small_number(day),
  }

  WrittenDate { parts: [:month, :day, :year], reading }
}

fn year_at(words: [Word], at: Int) -> Int? {
  word = try words.get(at)
  if is_loose_separator(word.gap) { full_year(word) } else { none }
}

// Sep 15, or September 15th, 2026.
fn read_month_first(words: [Word]) -> WrittenDate? {
  [month, day, ..] = words else return none
  if not is_loose_separator(day.gap) { return none }
  var reading = Reading { year: none, month: try month_name(month), day: try small_number(day) }
  var parts: List<Part> = [:month, :day]
  if words.get(2) is some(word) and is_ordinal(word) { parts.push(:ordinal) }

  // In "Sep 15 2026-10-01" the year belongs to the next date, but "Sep_15_2026_10_30" and
  // "Sep 15, 2026 10 30" have a time.
  rest = words[parts.size..]
  starts_next_date =
    read_year_first(rest) is not none and rest[1].gap != " " and rest[1].gap != rest[0].gap
  if not starts_next_date and year_at(rest, 0) is some(year) {
    reading.year = year
    parts.push(:year)
  }

  WrittenDate { parts, reading }
}

// 15 Sep 2026, or 15th of September. "15 Sep" isn't enough, because of "Week 3 September".
fn read_day_first(words: [Word]) -> WrittenDate? {
  day = try small_number(words[0])
  var parts: List<Part> = [:day]
  if words.get(1) is some(word) and is_ordinal(word) { parts.push(:ordinal) }
  if words.get(parts.size) is some(word) and word.is_one_of(["of"]) { parts.push(:filler) }
  name = try words.get(parts.size)
  month = try month_name(name)
  if not is_loose_separator(name.gap) or read_month_first(words[parts.size..]) is not none {
    return none
  }

  parts.push(:month)
  year = year_at(words, parts.size)
  if year is not none { parts.push(:year) } else if not parts.has(:ordinal) { return none }
  WrittenDate { parts, reading: Reading { year, month, day } }
}

// September, Sep 2026, 2026-09, 9-15, 091526, or 20260915103000 with a time.
fn read_possible(words: [Word]) -> WrittenDate? {
  first = words[0]
  if month_name(first) is some(month) {
    year = year_at(words, 1)
    if first.text == "may" and year is none { return none }
    return possible([:month], Reading { year, month, day: none })
  }

  if first.number(5, 6) is some(n) {
    month_first = Reading { year: 2000 + n % 100, month: n / 10_000, day: n / 100 % 100 }
    year_first = Reading { year: 2000 + n / 10_000, month: n / 100 % 100, day: n % 100 }
    return possible([:filler], if is_real(month_first) { month_first } else { year_first })
  }

  if (first.number(7, 7) else first.number(10, 14)) is not none {
    digits = Word { ..first, text: first.text.pad_start(8, '0').first_bytes(8) }
    return possible([:filler], try read_compact([digits])?.reading)
  }

  second = try words.get(1)
  if second.gap == "" { return read_run_together(first, second) }
  if not is_separator(second.gap) { return read_oddly_separated(words) }
  if starts_its_own_date(words[1..]) { return none }
  date = try read_two_numbers(first, second)
  WrittenDate { ..date, may_be_hours: words.get(2) is some(third) and is_am_or_pm(third) }
}

// 2026-09 or 9-15.
fn read_two_numbers(first: Word, second: Word) -> WrittenDate? {
  number = try small_number(second)
  if full_year(first) is some(year) {
    return possible([:year, :month], Reading { year, month: number, day: none })
  }

  possible([:month, :day], Reading { year: none, month: try small_number(first), day: number })
}

// FAFSASep21 or signupsep2026, but also grammar10.
fn read_run_together(word: Word, number: Word) -> WrittenDate? {
  (year, day) = (full_year(number), small_number(number))
  if year is none and day is none { return none }
  for start in 1..word.text.size {
    if word.text.slice(start, word.text.size) is some(text)
        and month_name(Word { gap: "", text }) is some(month) {
      return possible([:month], Reading { year, month, day })
    }
  }

  none
}

// 2026–09–21, or 9:21:26, which is how a Mac stores 9/21/26.
fn read_oddly_separated(words: [Word]) -> WrittenDate? {
  [first, second, third, ..] = words else return none
  if third.gap != second.gap { return none }
  dashed = [first, second, third].map(word => Word { ..word, gap: "-" })
  date = try (read_year_first(dashed) else read_numbers(dashed))
  possible(date.parts, date.reading)
}

// Whether a date stands apart from the number before it, as in "Week 2 10-15-2026".
fn starts_its_own_date(words: [Word]) -> Bool {
  [first, second, ..] = words else return false
  first.gap is " " | "_"
    and read_whole(words) is some(date)
    and is_real(date.reading)
    and (date.parts[0] is :day or second.gap != first.gap)
}

fn possible(take parts: List<Part>, reading: Reading) -> WrittenDate? {
  if not 1 <= reading.month <= 12 { return none }
  WrittenDate { parts, reading, certainty: :possible }
}
