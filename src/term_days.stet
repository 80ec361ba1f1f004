// Relates the dates that are written in a name to the days of the terms.
import time
import ./calendar { Day, Span, date_of }
import ./moves { Terms }
import ./words { Word }
import ./written_dates { Reading, WrittenDate }

// Returns the date that starts at `name[at]`. What's only possibly a date, such as "6-7", is taken
// for one if it falls in either term.
pub fn date_at(name: [Word], at: Int, terms: Terms) -> WrittenDate? {
  date = try written_dates.read(name, at, terms.from.short_year())
  is_likely = date.certainty is not :possible
    or not days_in(terms.from.term, date.reading).is_empty()
    or not days_in(terms.to.term, date.reading).is_empty()
  if is_likely { date } else { none }
}

// Whether a written date could be this day.
pub spec fn could_mean(reading: Reading, day: Day) -> Bool {
  date = date_of(day)
  reading.month == date.month
    and (reading.year is none or reading.year == date.year)
    and (reading.day is none or reading.day == date.day)
}

// Returns the days of the term that a reading could mean.
pub fn days_in(term: Span, reading: Reading) -> List<Day> {
  claim every day: Day {
    result.has(day) == (term.has(day) and could_mean(reading, day))
  }

  claim every i in 0..result.size {
    every j in 0..i { result[j] != result[i] }
  }

  first_year = reading.year else date_of(term.first).year
  last_year = reading.year else date_of(term.last).year
  var days = List<Day>()
  for year in first_year..last_year + 1 {
    for number in (reading.day else 1)..(reading.day else 31) + 1 {
      invariant are_days_before(days, term, reading, year, number)

      date = time.Date.of(year, reading.month, number) else continue
      if term.has(date.day_number()) { days.push(date.day_number()) }
    }
  }

  days
}

// Whether `days` has, once each, the days that a reading could mean, up to this year and number.
spec fn are_days_before(days: [Day], term: Span, reading: Reading, year: Int, number: Int) -> Bool {
  days.all_distinct(day => day) and every day: Day {
    date = date_of(day)
    days.has(day)
      == (term.has(day)
        and could_mean(reading, day)
        and (date.year < year or (date.year == year and date.day < number)))
  }
}
