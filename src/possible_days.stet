// Works out which days a date may give, if it isn't clearly one.
part of written_dates

// Returns the days of the date that starts at `words[at]`, with those of any numbers beside it, as
// in "Feb 1, 8 & 15" or "12-16 Feb". A month alone has none.
pub fn possible_days(words: [Word], at: Int, date: WrittenDate, short_year: Int) -> List<Reading> {
  end = at + date.parts.size
  (before, written) = (words[..at], words[at..end])
  if date.reading.day is none {
    if month_name(words[at]) is none or not ends_with_a_day(before) { return [] }
    if date.reading.year is not none and ends_with_a_label(before) { return [] }
    return days_ending(before, date.reading)
  }

  // The numbers of "5-6 Feb" may have been read as May 6, but they belong to the month after them.
  is_two_numbers = date.certainty is :possible and date.parts == [:month, :day]
  if is_two_numbers and starts_with_month_alone(words[end..]) { return [] }

  if date.parts[0] is :day {
    return days_ending(words[..=at], date.reading) + days_after(words[end..], date.reading)
  }

  var days: List<Reading> = [date.reading]
  if date.reading.year is none
      and day_may_be_a_year(before, written, short_year)
      and ends_with_a_day(before) {
    // The 27 of "9-Feb-27" is taken for the year, unless its gaps differ as in "9 - Feb 27".
    if date.reading.day == short_year and written[0].gap == written[1].gap { days.clear() }
    days.append(days_ending(before, date.reading))
  }

  days + days_after(words[end..], date.reading)
}

fn starts_with_month_alone(words: [Word]) -> Bool {
  words.first() is some(word)
    and month_name(word) is not none
    and read_whole(words) is none
    and read_possible(words) is not none
}

fn ends_with_a_day(words: [Word]) -> Bool {
  last_number_in(words) is some(at) and not is_week_number(words, at) and not ends_with_date(words)
}

// "Handout v2", but not "12to15" or "Mon15", where a closure day could hide.
fn ends_with_a_label(words: [Word]) -> Bool {
  last_number_in(words) is some(at)
    and is_label_number(words, at)
    and not is_between_days(words[at - 1])
}

// The words end with a day of this month. Returns it, and those that lead up to it.
fn days_ending(words: [Word], month: Reading) -> List<Reading> {
  var at = last_number_in(words) else return []
  var days: List<Reading> = [Reading { ..month, day: day_number(words[at]) }]
  while has_day_before(words[..at], words[at]) {
    at = words[..at].find_last_where(word => day_number(word) is not none)
      else panic("there's a day before")
    days.push(day_beside(days[days.size - 1], words[at], -1))
  }

  days
}

// Returns the days that follow on from a date.
fn days_after(after: [Word], first: Reading) -> List<Reading> {
  var days = List<Reading>(), latest = first, from = 0
  while has_day_after(after[from..], latest) {
    at = from
      + (after[from..].find_where(word => not is_between_days(word))
        else panic("there's a day after"))
    if after[at].cut_apostrophe().1 != "" { break }
    latest = day_beside(latest, after[at], 1)
    days.push(latest)
    from = at + if after.get(at + 1) is some(word) and is_ordinal(word) { 2 } else { 1 }
  }

  days
}

// Reads a number as a day after another (1) or before it (-1). The 2 of "Feb 26-2" is in March.
fn day_beside(other: Reading, word: Word, direction: Int) -> Reading {
  day = day_number(word)
  is_past_the_month =
    day is some(number) and other.day is some(start) and (number - start) * direction < 0
  months = other.month - 1 + if is_past_the_month { direction } else { 0 }
  Reading {
    year: other.year.map(year => year + months.floor_div(12)),
    month: months.floor_mod(12) + 1,
    day,
  }
}
