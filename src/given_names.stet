// Checks the dates in a name that the user gave an item. They're days of the new term already.
part of renaming

// Reads a name as one of the new term's.
fn find_new_phrases(name: Str, terms: Terms) -> List<Phrase> {
  find_phrases(words.split(name), Terms { from: terms.to, to: terms.from })
}

// A clear day of the new term is flagged just when it's closed or in a recess. Every other date is
// flagged, and has no day.
spec fn is_checked(change: DateChange, date: WrittenDate, terms: Terms) -> Bool {
  (every day: Day {
    if is_clearly(date, day, terms.to.term) {
      change.to == day
        and change.concerns.is_empty()
          == not (calendar.is_closed(terms.to.time_off, day)
            or calendar.is_in_recess(terms.to.time_off, day))
    }
  })
    and if change.to is some(day) {
      is_clearly(date, day, terms.to.term)
    } else {
      change.concerns.size > 0
    }
}

pub fn check_given(name: Str, terms: Terms) -> Renaming {
  spec found = find_new_phrases(name, terms)
  claim result.name == name
  claim every phrase in found {
    if phrase.meaning is :date(date) {
      any change in result.dates { is_checked(change, date, terms) }
    }
  }

  claim is_first_spanned(result.spanned_closure, result.dates, terms)

  var dates = List<DateChange>()
  for phrase in find_new_phrases(name, terms) {
    if phrase.meaning is :date(date) { dates.push(check_date(date, phrase.words, terms)) }
  }

  Renaming { name, dates, spanned_closure: spanned_closure(dates, terms) }
}

fn check_date(date: WrittenDate, written: [Word], terms: Terms) -> DateChange {
  claim is_checked(result, date, terms)

  days = days_in(terms.to.term, date.reading)
  unchecked = DateChange {
    written: words.spelling(written),
    to: none,
    concerns: [:unclear],
    is_given: true,
  }

  if date.certainty is not :sure or days.size > 1 { return unchecked }
  day = days.first() else return DateChange { ..unchecked, concerns: [:not_in_new_term] }
  concerns: List<Concern> = if moves.time_off_on(day, terms) is some(concern) {
    [concern]
  } else {
    []
  }

  DateChange { ..unchecked, to: day, concerns }
}
