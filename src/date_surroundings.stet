// Decides from the words around a date whether it's safe to rewrite.
part of written_dates

// Whether the words around a date suggest that it's more, or less, than the one day.
fn has_other_meaning(
  date: WrittenDate,
  before: [Word],
  written: [Word],
  after: [Word],
  short_year: Int,
) -> Bool {
  first = written[0]
  if has_day_after(after, date.reading) { return true }
  if date.parts[0] is :day and has_day_before(before, first) { return true }
  if may_be_a_time(before, written) { return true }
  if date.reading.year is not none { return false }
  if starts_with_short_year(after, short_year) { return true }
  if date.parts[0] is :day { return false }
  if day_may_be_a_year(before, written, short_year) { return true }

  // May 3D printing, and October 2 pm
  after.first() is some(word) and (is_am_or_pm(word) or (word.gap == "" and word.text.size <= 2))
}

// Whether the number at `at` may be a day, though no date starts there: the 26 of "26th",
// "26-28 Oct 2026" or "26-Sep-25".
pub fn may_be_a_day(words: [Word], at: Int, short_year: Int) -> Bool {
  if words.get(at + 1) is some(word) and is_ordinal(word) { return true }
  if words[at].cut_apostrophe().1 != "" { return false }
  start = at + 1 + (words[at + 1..].find_where(word => not is_between_days(word)) else return false)
  (before, rest) = (words[..start], words[start..])
  date = read_whole(rest) else return false
  if date.parts[0] is :day { return has_day_before(before, rest[0]) }
  day_may_be_a_year(before, rest[..date.parts.size], short_year)
}

// The end of "2026-09-15_10-30-26" or "Sep 15 at 10.30.26", but not of "9.15.26 - 9.18.26".
fn may_be_a_time(before: [Word], written: [Word]) -> Bool {
  [hour, minute, second] = written else return false
  if read_numbers(written) is none or second.text.size != 2 { return false }
  if before.last() is some(word) and word.is_one_of(["at", "T"]) {
    return ends_with_date(before[..before.size - 1])
  }

  is_range = read_numbers(before.last_items(3)) is not none
    and joint_of([hour]) is not :space
    and hour.gap != minute.gap
  ends_with_date(before) and not is_range
}

// A working folder keeps things for some years, and may have some that are made for the next.
const years_back = 10

fn is_recent_year(word: Word, short_year: Int) -> Bool {
  word.number(2, 2) is some(year) and (short_year + 1 - year).floor_mod(100) <= years_back + 1
}

// The end of "Sep 15 '25" or "Sep_28_25".
fn starts_with_short_year(after: [Word], short_year: Int) -> Bool {
  word = after.first() else return false
  if word.gap.ends_with("'") or word.gap.ends_with("’") { return word.number(2, 2) is not none }
  is_recent_year(word, short_year) and not is_time(after)
}

// The "Sep-25" of "15-Sep-25".
fn day_may_be_a_year(before: [Word], written: [Word], short_year: Int) -> Bool {
  [month, day] = written else return false
  at = last_number_in(before) else return false
  if day.number(2, 2) == short_year { return true }
  is_recent_year(day, short_year)
    and (day.gap == month.gap or (month.gap == " " and day.gap is ". " | ", "))
    and not is_week_number(before, at)
    and not ends_with_date(before)
}

fn is_am_or_pm(word: Word) -> Bool { word.is_one_of(["am", "pm"]) }

pub const joining_words: [Str; 8] = ["and", "or", "through", "thru", "til", "till", "to", "until"]

// What may stand between two days, as in "14 (Mon) to the 18th".
fn is_between_days(word: Word) -> Bool {
  word.is_one_of(joining_words) or word.is_one_of(["the"]) or weekday_name(word) is not none
}

// How a number is joined to a date.
type Joint = space | punctuation | conjunction

// `words` has those between the two, and then the first word of the second. Any punctuation that
// isn't known to be harmless counts, since there are many ways to write a dash.
fn joint_of(words: [Word]) -> Joint {
  if words.any(word => word.is_one_of(joining_words) or word.gap.has('&') or word.gap.has('+')) {
    return :conjunction
  }

  harmless = ascii_set(" _.()[]#@")
  is_spaced = words.all(word => word.gap.trim_chars(harmless) == "" and not word.gap.contains(".."))
  if is_spaced { :space } else { :punctuation }
}

fn day_number(word: Word) -> Int? {
  number = try small_number(word)
  if 1 <= number <= 31 { number } else { none }
}

// The "-18" of "Sep 14-18", or the "to 2" of "Sep 28 to 2", but not a time or a whole date.
fn has_day_after(after: [Word], reading: Reading) -> Bool {
  at = after.find_where(word => not is_between_days(word)) else return false
  rest = after[at..]
  number = day_number(rest[0]) else return false
  if read_whole(rest) is some(next) and is_real(next.reading) { return false }

  is_later = reading.day is some(day) and number > day
  has_year = reading.year is not none
  match joint_of(after[..=at]) {
    :conjunction => true

    // After a date in full, a smaller number is usually a count, as in "2026-09-15-01".
    :punctuation => (is_later or not has_year) and not is_time(rest)
    :space => is_later
      and not is_time(rest)
      and not is_loose_time(rest, has_year)
      and not rest[0].gap.has('(')
      and not rest[0].gap.has('#')
  }
}

// 3pm or 10:30.
fn is_time(words: [Word]) -> Bool {
  [hour, next, ..] = words else return false
  (is_am_or_pm(next) and small_number(hour) is some(1..=12))
    or (next.gap == ":" and hour.gap != ":" and next.number(2, 2) is not none)
}

// 10.30, 10-11am, or the end of 2026_09_15_16_30, but not the end of Sep_14_21_28.
fn is_loose_time(words: [Word], follows_year: Bool) -> Bool {
  [hour, next, ..] = words else return false
  small_number(next) is not none
    and next.gap is "." | "-" | "_"
    and (follows_year or next.gap != hour.gap)
}

// The "14-" of "14-18 Sep 2026". `first` is the date's day.
fn has_day_before(before: [Word], first: Word) -> Bool {
  end = 1 + (before.find_last_where(word => not is_between_days(word)) else return false)
  at = last_number_in(before[..end]) else return false
  if ends_with_date(before[..end]) { return false }
  match joint_of(before[end..] + [first]) {
    :conjunction | :punctuation => true
    :space => not is_week_number(before, at)
      and day_number(before[at]) is some(number)
      and small_number(first) is some(day)
      and number < day
  }
}

// If the words end with a number that could be a day, as "14" and "14th" do, returns where it is.
fn last_number_in(words: [Word]) -> Int? {
  at = words.size - if is_ordinal(try words.last()) { 2 } else { 1 }
  _ = try day_number(try words.get(at))
  at
}

fn is_week_number(words: [Word], at: Int) -> Bool {
  words.get(at - 1) is some(word) and word.is_one_of(["week", "wk"])
}

// The number of "Week 3" or "v2", which isn't a day even before a month and year.
fn is_label_number(words: [Word], at: Int) -> Bool {
  is_week_number(words, at) or (at > 0 and words[at].gap == "")
}

// No date is longer than "15th of September 2026", in which "th" is a word.
const max_date_words = 5

fn ends_with_date(words: [Word]) -> Bool {
  for size in 1..=min(words.size, max_date_words) {
    if read_whole(words.last_items(size))?.parts.size == size { return true }
  }

  false
}
