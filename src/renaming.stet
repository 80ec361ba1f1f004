// Decides what becomes of the dates and the term in one name, and what to flag about them.
import ./calendar { ClosureDay, Day, Span, date_of, weekday_of }
import ./moves { ChosenDay, Concern, Rule, Terms }
import ./phrases { Phrase, find_phrases }
import ./respelling { respell_short_term, respell_term, spell }
import ./term_days { could_mean, days_in }
import ./words { Word }
import ./written_dates { Reading, WrittenDate }

part given_names, renaming_rules

// What became of one date in a name. `to` is none if it was left as it was written.
pub data DateChange {
  written: Text,
  to: Day?,
  concerns: List<Concern>,
  move_line: Int? = none,  // the line of the decisions that chose `to`
  is_given: Bool = false,  // It's read as it stands in the new name, so `to` is what it says.
}

pub data Renaming {
  name: Text,
  dates: List<DateChange>,
  spanned_closure: ClosureDay?,
  left_term: Text? = none,  // the old term as it's first written, if the name has the new one too
}

pub fn Renaming.needs_decision(self) -> Bool { @left_term is not none or @has_flagged_dates() }

pub fn Renaming.has_flagged_dates(self) -> Bool {
  @spanned_closure is not none or @dates.any(date => not date.concerns.is_empty())
}

// Takes away the flags that aren't about a closure day.
pub fn Renaming.accept(edit self) {
  claim @name == old @name and @spanned_closure == old @spanned_closure
  claim @dates.size == old @dates.size and @left_term is none
  claim every at, date in @dates {
    before = (old @dates)[at]
    date.to == before.to
      and is_flagged_as_closed(date) == is_flagged_as_closed(before)
      and every concern in date.concerns { concern is :lands_on_closure(_) }
  }

  @left_term = none
  @dates = @dates.map(date => DateChange {
    ..date,
    concerns: date.concerns.filter(concern => concern is :lands_on_closure(_)),
  })
}

// `chosen` has the moves that cover this name, the nearest first.
pub fn rename(name: Str, rule: Rule, terms: Terms, chosen: [ChosenDay] = []) -> Renaming {
  spec found = find_phrases(name, terms)
  claim every date in result.dates {
    is_open_or_flagged(date, terms) and tells_of_closure(date, terms)
  }

  // Each date that's found is dealt with as it should be, and the new name shows the outcome.
  claim every phrase in found {
    if phrase.meaning is :date(date) {
      any change in result.dates {
        is_outcome(change, date, found, rule, terms, chosen)
          and result.name.contains(spell(phrase.words, date.parts, change.to))
      }
    }
  }

  claim is_first_spanned(result.spanned_closure, result.dates, terms)

  // An old term that's left for the new one's sake is flagged.
  claim (result.left_term is not none) == any phrase in found { phrase.meaning is :left_term(_) }

  // No other date is moved or flagged.
  claim result.dates.size == found.count(phrase => phrase.meaning is :date(_))

  phrases = find_phrases(name, terms)
  var renamed = "", dates = List<DateChange>()
  for at, phrase in phrases {
    invariant every date in dates {
      is_open_or_flagged(date, terms) and tells_of_closure(date, terms)
    }

    invariant dates.size == phrases[..at].count(done => done.meaning is :date(_))
    invariant every done in phrases[..at] {
      if done.meaning is :date(date) {
        any change in dates {
          is_outcome(change, date, phrases, rule, terms, chosen)
            and renamed.contains(spell(done.words, date.parts, change.to))
        }
      }
    }

    match phrase.meaning {
      :term => renamed.add(respell_term(phrase.words, terms.to.name).text())
      :short_term => renamed.add(respell_short_term(phrase.words, terms.to.name).text())
      :date(date) => {
        change = change_of(date, phrase.words, phrases, rule, terms, chosen)
        renamed.add(spell(phrase.words, date.parts, change.to))
        dates.push(change)
      }
      :left_term(_) | :new_term | :year(_) | :other => renamed.add(words.join(phrase.words))
    }
  }

  Renaming {
    name: renamed,
    dates,
    spanned_closure: spanned_closure(dates, terms),
    left_term: first_left_term(phrases),
  }
}

fn first_left_term(name: [Phrase]) -> Text? {
  claim (result is not none) == any phrase in name { phrase.meaning is :left_term(_) }

  for phrase in name {
    if phrase.meaning is :left_term(written) { return written }
  }

  none
}

// Like `rename`, for an item in a folder of this name, which may be the month of the item's date.
pub fn rename_in(
  folder: Str,
  name: Str,
  rule: Rule,
  terms: Terms,
  chosen: [ChosenDay],
) -> Renaming {
  spec alone = rename(name, rule, terms, chosen)
  spec is_spread = alone.dates.is_empty()
    and written_dates.read_spread(folder, name) is some((_, spread))
    and any day: Day { terms.from.term.has(day) and could_mean(spread, day) }

  // The folder changes nothing, except to flag a day of the old term that's spread over the two.
  claim result == Renaming { ..alone, dates: result.dates }
  claim if is_spread {
    result.dates.size == 1 and result.dates[0].to is none and result.needs_decision()
  } else {
    result.dates == alone.dates
  }

  var renaming = rename(name, rule, terms, chosen)
  if not renaming.dates.is_empty() { return renaming }
  (written, reading) = written_dates.read_spread(folder, name) else return renaming
  if not days_in(terms.from.term, reading).is_empty() {
    renaming.dates.push(DateChange { written, to: none, concerns: [:unclear] })
  }

  renaming
}

// Any two dates may be the ends of a range, however they're joined and in either order.
fn spanned_closure(dates: [DateChange], terms: Terms) -> ClosureDay? {
  claim is_first_spanned(result, dates, terms)

  days = dates.filter_map(date => date.to)
  terms.to.time_off.first_closure_between(try days.min(), try days.max())
}

// `name` is all the phrases of the name.
fn change_of(
  date: WrittenDate,
  written: [Word],
  name: [Phrase],
  rule: Rule,
  terms: Terms,
  chosen: [ChosenDay],
) -> DateChange {
  claim is_open_or_flagged(result, terms) and tells_of_closure(result, terms)
  claim is_outcome(result, date, name, rule, terms, chosen)

  days = days_in(terms.from.term, date.reading)
  spelling = words.spelling(written)
  if date.certainty is not :sure or days.size > 1 {
    prove if days.size > 1 {
      days.has(days[0]) and days.has(days[1]) and days[0] != days[1]
    }

    return DateChange { written: spelling, to: none, concerns: [:unclear] }
  }

  day = days.first()
    else return DateChange { written: spelling, to: none, concerns: [:outside_old_term] }
  prove every other: Day { is_clearly(date, other, terms.from.term) == (other == day) }
  choice = chosen.first_where(nearest => nearest.from == day)
  var move = if choice is some(own) {
    moves.move_as_chosen(own, terms)
  } else {
    moves.move_day(day, rule, terms)
  }

  if move.to is some(to) {
    if stale_weekday(name, day, to) is some(weekday) { move.concerns.push(:still_says(weekday)) }
    if stale_year(name, to) is some(year) { move.concerns.push(:still_says("{year}")) }
  }

  DateChange { written: spelling, to: move.to, concerns: move.concerns, move_line: choice?.line }
}

fn stale_year(name: [Phrase], to: Day) -> Int? {
  claim (result is not none) == has_other_year(name, to)

  for phrase in name {
    if phrase.meaning is :year(year) and year != date_of(to).year { return year }
  }

  none
}

// Finds a word, such as "Tues", that names the weekday which the date no longer falls on. It's
// flagged and not rewritten, since "SAT prep" on a Saturday looks the same.
fn stale_weekday(name: [Phrase], from: Day, to: Day) -> Text? {
  claim (result is not none) == (weekday_of(from) != weekday_of(to) and has_weekday(name, from))

  if weekday_of(from) == weekday_of(to) { return none }
  for phrase in name {
    for word in phrase.words {
      if names_weekday(word, from) { return word.text }
    }
  }

  none
}

fn names_weekday(word: Word, day: Day) -> Bool {
  written_dates.weekday_name(word) == weekday_of(day)
}
