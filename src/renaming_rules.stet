// The terms of the claims on `rename`. They say again, apart from the code, what becomes of a date.
part of renaming

// A date is flagged unless it was moved to a day of the new term on which the center is open.
spec fn is_open_or_flagged(date: DateChange, terms: Terms) -> Bool {
  date.concerns.size > 0
    or (date.to is some(to)
      and terms.to.term.has(to)
      and not calendar.is_closed(terms.to.time_off, to))
}

spec fn is_flagged_as_closed(date: DateChange) -> Bool {
  any concern in date.concerns { concern is :lands_on_closure(_) }
}

// A date that's on a closure day is flagged for just that, so accepting it can't hide it.
pub spec fn tells_of_closure(date: DateChange, terms: Terms) -> Bool {
  if date.to is some(to) and calendar.is_closed(terms.to.time_off, to) {
    is_flagged_as_closed(date)
  } else {
    true
  }
}

// Whether the new calendar closes this day by date, and the name has a moved date on each side.
pub spec fn spans_closure(dates: [DateChange], day: Day, terms: Terms) -> Bool {
  calendar.is_closed_by_date(terms.to.time_off, day)
    and (any date in dates { date.to is some(to) and to < day })
    and (any date in dates { date.to is some(to) and to > day })
}

// Whether `found` is the first such day, or none if there isn't one.
pub spec fn is_first_spanned(found: ClosureDay?, dates: [DateChange], terms: Terms) -> Bool {
  (if found is some(first) { spans_closure(dates, first.day, terms) }) and every day: Day {
    if spans_closure(dates, day, terms) { found is some(first) and first.day <= day }
  }
}

// Whether a written date is clearly this day of the term, and no other.
spec fn is_clearly(date: WrittenDate, day: Day, term: Span) -> Bool {
  date.certainty is :sure and term.has(day) and could_mean(date.reading, day) and every other: Day {
    if term.has(other) and could_mean(date.reading, other) { other == day }
  }
}

// Whether the name has a year or a weekday that won't fit the date once it's moved.
spec fn would_be_stale(name: [Phrase], from: Day, to: Day) -> Bool {
  has_other_year(name, to) or (weekday_of(from) != weekday_of(to) and has_weekday(name, from))
}

spec fn has_other_year(name: [Phrase], day: Day) -> Bool {
  any phrase in name { phrase.meaning is :year(year) and year != date_of(day).year }
}

spec fn has_weekday(name: [Phrase], day: Day) -> Bool {
  any phrase in name {
    any word in phrase.words { names_weekday(word, day) }
  }
}

// A clear date goes to the day that was chosen for it, if there is one, whatever the rule.
spec fn is_outcome(
  change: DateChange,
  date: WrittenDate,
  name: [Phrase],
  rule: Rule,
  terms: Terms,
  chosen: [ChosenDay],
) -> Bool {
  opaque
  if any choice in chosen { is_clearly(date, choice.from, terms.from.term) } {
    any at in 0..chosen.size {
      is_clearly(date, chosen[at].from, terms.from.term)
        and (every nearer in chosen[..at] { nearer.from != chosen[at].from })
        and is_chosen_outcome(change, name, chosen[at], terms)
    }
  } else {
    change.move_line is none and is_usual_outcome(change, date, name, rule, terms)
  }
}

spec fn is_chosen_outcome(
  change: DateChange,
  name: [Phrase],
  choice: ChosenDay,
  terms: Terms,
) -> Bool {
  change.to == choice.to
    and change.move_line == choice.line
    and change.concerns.is_empty()
      == (moves.is_plain_landing(choice.from, choice.to, terms)
        and not would_be_stale(name, choice.from, choice.to))
}

// A clear date that has a place in the new calendar is moved there, and is flagged just when
// there's something to check. Every other date is flagged.
spec fn is_usual_outcome(
  change: DateChange,
  date: WrittenDate,
  name: [Phrase],
  rule: Rule,
  terms: Terms,
) -> Bool {
  (every from: Day {
    every to: Day {
      if is_clearly(date, from, terms.from.term) and moves.is_same_place(from, to, rule, terms) {
        change.to == to
          and change.concerns.is_empty()
            == (moves.is_plain_move(from, to, terms) and not would_be_stale(name, from, to))
      }
    }
  })
    and if change.concerns.is_empty() {
      change.to is some(to) and any from: Day {
        is_clearly(date, from, terms.from.term) and moves.is_same_place(from, to, rule, terms)
      }
    }
}
