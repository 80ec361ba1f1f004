// Finds a date's day in the new term, and whatever a person should check about it.
import ./calendar {
  Calendar, ClosureDay, Day, TeachingWeeks, Week, is_weekend, week_of, weekday_of,
}

pub data Terms { from: Calendar, to: Calendar }

// A landmark is given by its day in each term.
pub type Rule = by_week | from_landmark(Day, Day)

// The new day that the user chose for an old one, on this line of the decisions.
pub data ChosenDay { from: Day, to: Day, line: Int }

// A reason why a date needs a decision.
pub type Concern =
  | outside_old_term
  | outside_new_term
  | not_in_new_term  // as it's written, in a name that the user gave
  | lands_on_closure(Text)
  | may_include_closure(ClosureDay)
  | lands_in_recess(Text)
  | lands_on_weekend
  | was_closure(Text)
  | was_in_week_off
  | week_is_missing(Int)  // counted from 1
  | unclear
  | still_says(Text)  // a weekday or a year in the name that no longer fits the date

// `to` is none if the date stays as it was.
pub data Move { to: Day?, concerns: List<Concern> }

// Where a week stands in a term. Teaching weeks are counted from 0.
type Place =
  | before_classes(weeks: Int)
  | teaching(index: Int)
  | week_off(next_teaching: Int)
  | after_classes(weeks: Int)

fn place_of(week: Week, weeks: TeachingWeeks) -> Place {
  if week < weeks[0] { return :before_classes(weeks[0] - week) }
  index = weeks.find_where(teaching => teaching >= week)
    else return :after_classes(week - weeks[weeks.size - 1])
  if weeks[index] == week { :teaching(index) } else { :week_off(index) }
}

// Returns the week at this place, or else the nearest one and a concern.
fn week_at(place: Place, weeks: TeachingWeeks) -> (Int, Concern?) {
  last = weeks.size - 1
  match place {
    :before_classes(count) => (weeks[0] - count, none)
    :teaching(index) if index <= last => (weeks[index], none)
    :teaching(index) => (weeks[last], :week_is_missing(index + 1))
    :week_off(next) => (weeks[min(next, last)], :was_in_week_off)
    :after_classes(count) => (weeks[last] + count, none)
  }
}

fn apply(rule: Rule, day: Day, terms: Terms) -> (Int, Concern?) {
  match rule {
    :from_landmark(old_day, new_day) => (new_day + (day - old_day), none)
    :by_week => {
      place = place_of(week_of(day), terms.from.teaching_weeks)
      (week, concern) = week_at(place, terms.to.teaching_weeks)
      (day + 7 * (week - week_of(day)), concern)
    }
  }
}

// Returns the concern about a day of the new calendar that's closed, or else in a recess.
pub fn time_off_on(day: Day, terms: Terms) -> Concern? {
  if terms.to.time_off.closure_on(day) is some(reason) { return :lands_on_closure(reason) }
  :lands_in_recess(try terms.to.time_off.recess_on(day))
}

fn concerns_about_landing(from: Day, to: Day, terms: Terms) -> List<Concern> {
  var concerns = List<Concern>()
  if time_off_on(to, terms) is some(concern) {
    concerns.push(concern)
  } else if is_weekend(to) and not is_weekend(from) {
    concerns.push(:lands_on_weekend)
  }

  if not terms.to.term.has(to) { concerns.push(:outside_new_term) }
  concerns
}

pub fn move_as_chosen(choice: ChosenDay, terms: Terms) -> Move {
  claim result.to == choice.to

  // It's flagged only if there's something wrong with the new day, and always for a closure.
  claim result.concerns.is_empty() == is_plain_landing(choice.from, choice.to, terms)
  claim calendar.is_closed(terms.to.time_off, choice.to)
    == any concern in result.concerns { concern is :lands_on_closure(_) }

  Move { to: choice.to, concerns: concerns_about_landing(choice.from, choice.to, terms) }
}

pub fn move_day(day: Day, rule: Rule, terms: Terms) -> Move {
  // A date that lands on a closure day is flagged for that, and so is one that isn't moved.
  claim if result.to is some(to) {
    calendar.is_closed(terms.to.time_off, to)
      == any concern in result.concerns { concern is :lands_on_closure(_) }
  } else {
    result.concerns.size > 0
  }

  // One that isn't flagged is a day of the new term on which the center is open.
  claim if result.concerns.is_empty() {
    result.to is some(to)
      and terms.to.term.has(to)
      and not calendar.is_closed(terms.to.time_off, to)
  }

  claim if result.to is some(to) { keeps_its_place(day, to, rule, terms) }

  // A date keeps its place in the calendar, or else it's flagged.
  claim if result.concerns.is_empty() {
    result.to is some(to) and is_same_place(day, to, rule, terms)
  }

  // If a date of the old term has a place in the new calendar, it's moved there. Then it's flagged
  // only if there's something wrong with one of the two days.
  claim every to: Day {
    if terms.from.term.has(day) and is_same_place(day, to, rule, terms) {
      result.to == to and result.concerns.is_empty() == is_plain_move(day, to, terms)
    }
  }

  // A date from a week off, or from a week that the new term lacks, is flagged for that, and goes
  // to the next teaching week or else the last.
  claim if rule is :by_week and result.to is some(to) {
    old_weeks = terms.from.teaching_weeks
    new_weeks = terms.to.teaching_weeks
    last = new_weeks.size - 1
    (every n in 1..old_weeks.size {
      if old_weeks[n - 1] < week_of(day) < old_weeks[n] {
        result.concerns.has(:was_in_week_off) and week_of(to) == new_weeks[min(n, last)]
      }
    })
      and (every n in new_weeks.size..old_weeks.size {
        if week_of(day) == old_weeks[n] {
          result.concerns.has(:week_is_missing(n + 1)) and week_of(to) == new_weeks[last]
        }
      })
  }

  if not terms.from.term.has(day) { return Move { to: none, concerns: [:outside_old_term] } }

  (number, doubt) = apply(rule, day, terms)
  to = Day.of(number) else return Move { to: none, concerns: [:outside_new_term] }
  var concerns = concerns_about_landing(day, to, terms)

  // Such an item is often about the holiday itself, like a sign for the door.
  if terms.from.time_off.closure_on(day) is some(reason) { concerns.push(:was_closure(reason)) }
  if doubt is some(concern) { concerns.push(concern) }
  Move { to, concerns }
}

spec fn keeps_its_place(from: Day, to: Day, rule: Rule, terms: Terms) -> Bool {
  old_weeks = terms.from.teaching_weeks
  new_weeks = terms.to.teaching_weeks
  match rule {
    :from_landmark(old_day, new_day) => to - new_day == from - old_day
    :by_week => weekday_of(to) == weekday_of(from)
      and every n in 0..min(old_weeks.size, new_weeks.size) {
        if week_of(from) == old_weeks[n] { week_of(to) == new_weeks[n] }
      }
  }
}

// Whether `to` stands in the new calendar where `from` stands in the old one.
pub spec fn is_same_place(from: Day, to: Day, rule: Rule, terms: Terms) -> Bool {
  match rule {
    :from_landmark(old_day, new_day) => to - new_day == from - old_day
    :by_week => weekday_of(to) == weekday_of(from)
      and is_same_week(
        week_of(from),
        week_of(to),
        terms.from.teaching_weeks,
        terms.to.teaching_weeks,
      )
  }
}

// They're the same teaching week, or as far before the first, or as far after the last.
spec fn is_same_week(
  from: Week,
  to: Week,
  old_weeks: TeachingWeeks,
  new_weeks: TeachingWeeks,
) -> Bool {
  weeks_before = old_weeks[0] - from
  weeks_after = from - old_weeks[old_weeks.size - 1]
  (any n in 0..min(old_weeks.size, new_weeks.size) { from == old_weeks[n] and to == new_weeks[n] })
    or (weeks_before > 0 and to == new_weeks[0] - weeks_before)
    or (weeks_after > 0 and to == new_weeks[new_weeks.size - 1] + weeks_after)
}

// Whether there's nothing about either day that a person should check.
pub spec fn is_plain_move(from: Day, to: Day, terms: Terms) -> Bool {
  is_plain_landing(from, to, terms) and not calendar.is_closed(terms.from.time_off, from)
}

pub spec fn is_plain_landing(from: Day, to: Day, terms: Terms) -> Bool {
  terms.to.term.has(to)
    and not calendar.is_closed(terms.to.time_off, to)
    and not calendar.is_in_recess(terms.to.time_off, to)
    and (weekday_of(to) < 5 or weekday_of(from) >= 5)
}
