// Reads a name's dates as days of the new term, for a name that the user gave or accepted.
part of renaming

// Reads a name as one of the new term's.
fn find_new_phrases(name: Str, terms: Terms) -> List<Phrase> {
  find_phrases(name, Terms { from: terms.to, to: terms.from })
}

// A clear day of the new term is flagged just when it's closed or in a recess. Every other date is
// flagged, and has no day.
spec fn is_checked(change: DateChange, date: WrittenDate, terms: Terms) -> Bool {
  (every day: Day {
    if is_clearly(date, day, terms.to.term) {
      change.to == day
        and change.concerns.is_empty()
          == not (calendar.is_closed(terms.to.time_off, day)
            or calendar.is_in_recess(terms.to.time_off, day))
    }
  })
    and if change.to is some(day) {
      is_clearly(date, day, terms.to.term)
    } else {
      change.concerns.size > 0
    }
}

pub fn check_given(name: Str, terms: Terms) -> Renaming {
  spec found = find_new_phrases(name, terms)
  claim result.name == name
  claim every phrase in found {
    if phrase.meaning is :date(date) {
      any change in result.dates { is_checked(change, date, terms) }
    }
  }

  claim every date in result.dates { tells_of_closure(date, terms) }
  claim is_first_spanned(result.spanned_closure, result.dates, terms)

  var dates = List<DateChange>()
  for phrase in find_new_phrases(name, terms) {
    if phrase.meaning is :date(date) { dates.push(check_date(date, phrase.words, terms)) }
  }

  Renaming { name, dates, spanned_closure: spanned_closure(dates, terms) }
}

fn check_date(date: WrittenDate, written: [Word], terms: Terms) -> DateChange {
  claim is_checked(result, date, terms) and tells_of_closure(result, terms)

  days = days_in(terms.to.term, date.reading)
  unchecked = DateChange {
    written: words.spelling(written),
    to: none,
    concerns: [:unclear],
    is_given: true,
  }

  if date.certainty is not :sure or days.size > 1 { return unchecked }
  day = days.first() else return DateChange { ..unchecked, concerns: [:not_in_new_term] }
  concerns: List<Concern> = if moves.time_off_on(day, terms) is some(concern) {
    [concern]
  } else {
    []
  }

  DateChange { ..unchecked, to: day, concerns }
}

// Flags a name that may give a closure day of the new term, or span one, in dates that weren't
// checked. `folder` is the new name of the item's folder, which may be a month.
pub fn Renaming.flag_possible_closure(edit self, folder: Str, terms: Terms) {
  // At most it adds a flag.
  claim self == Renaming { ..old self, dates: @dates }
  claim @dates == old @dates
    or (@dates.last() is some(added) and added.to is none and @dates == old @dates + [added])

  (written, closure) =
    @possible_closure(terms) else spread_closure(folder, @name, terms) else return
  @dates.push(DateChange {
    written,
    to: none,
    concerns: [:may_include_closure(closure)],
    is_given: true,
  })
}

// Returns the name, and a closure day that it may give or span.
fn Renaming.possible_closure(self, terms: Terms) -> (Text, ClosureDay)? {
  days = possible_days_in(@name, terms).flat_map(reading => days_in(terms.to.term, reading))
    + @dates.filter_map(date => date.to)
  (@name, try closure_among(days, terms))
}

// Returns a closure day that's spread over a folder and a name with no day of its own, as it's
// written. Numbers that may only be hours, as in "02/15 Resumes 10-11 AM", mustn't hide it.
fn spread_closure(folder: Str, name: Str, terms: Terms) -> (Text, ClosureDay)? {
  (written, reading) = try written_dates.read_spread(folder, name)
  if not possible_days_in(name, terms, skips_hours: true).is_empty() { return none }
  (written, try closure_among(days_in(terms.to.term, reading), terms))
}

fn possible_days_in(name: Str, terms: Terms, skips_hours: Bool = false) -> List<Reading> {
  all = words.split(name).items
  var readings = List<Reading>(), at = 0
  for phrase in find_new_phrases(name, terms) {
    if phrase.meaning is :date(date) and not (skips_hours and date.may_be_hours) {
      readings.append(written_dates.possible_days(all, at, date, terms.to.short_year()))
    }

    at += phrase.words.size
  }

  readings
}

// Returns one of the days that's closed, or else the first dated closure between two of them.
fn closure_among(days: [Day], terms: Terms) -> ClosureDay? {
  for day in days {
    if terms.to.time_off.closure_on(day) is some(reason) { return ClosureDay { day, reason } }
  }

  terms.to.time_off.first_closure_between(try days.min(), try days.max())
}
