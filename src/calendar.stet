// One term's academic calendar: its teaching weeks, its days off and its landmarks.
import time

// A count of days from January 1, 1970, which was a Thursday.
pub type Day = time.DayNumber

pub const weekday_names: [Str; 7] = [
  "Monday",
  "Tuesday",
  "Wednesday",
  "Thursday",
  "Friday",
  "Saturday",
  "Sunday",
]

// Monday is 0.
pub type Weekday = Int where 0 <= it < 7

pub fn weekday_of(day: Day) -> Weekday {
  // It agrees with std's civil calendar, where Monday is 1.
  claim result + 1 == time.Date.from_day_number(day).weekday()

  (day + 3).floor_mod(7)
}

pub fn is_weekend(day: Day) -> Bool { weekday_of(day) >= 5 }

// Weeks run from Monday to Sunday. Week 0 holds day 0.
pub type Week = Int where -102_790 <= it <= 418_985

pub fn week_of(day: Day) -> Week {
  claim day == day_at(result, weekday_of(day))

  (day + 3).floor_div(7)
}

// Day -3 was a Monday.
pub spec fn day_at(week: Int, weekday: Int) -> Int { 7 * week - 3 + weekday }

pub fn date_of(day: Day) -> time.Date { time.Date.from_day_number(day) }

// Gives a day as in "Mon 2027-01-18".
pub fn describe(day: Day) -> Text {
  "{weekday_names[weekday_of(day)].first_bytes(3)} {date_of(day)}"
}

// Both ends are included.
pub data Span { first: Day, last: Day } where first <= last

pub fn Span.has(self, day: Day) -> Bool {
  // Other claims call this to say what's in a term.
  claim result == not (day < @first or day > @last)

  @first <= day <= @last
}

pub fn Span.overlaps(self, other: Span) -> Bool { @first <= other.last and other.first <= @last }

pub data DaysOff { span: Span, reason: Text }

// The days without classes. The center is shut on a closure day, and open during a recess.
pub data TimeOff {
  closures: List<DaysOff> = [],
  closed_weekdays: List<Weekday> = [],
  recesses: List<DaysOff> = [],
}

pub spec fn is_closed(time_off: TimeOff, day: Day) -> Bool {
  time_off.closed_weekdays.has(weekday_of(day)) or is_closed_by_date(time_off, day)
}

pub spec fn is_closed_by_date(time_off: TimeOff, day: Day) -> Bool {
  any closure in time_off.closures { closure.span.first <= day <= closure.span.last }
}

// Returns why the center is closed on this day, or none if it's open.
pub fn TimeOff.closure_on(self, day: Day) -> Text? {
  claim (result is not none) == is_closed(self, day)

  if @closures.first_where(closure => closure.span.has(day)) is some(closure) {
    return closure.reason
  }

  weekday = weekday_of(day)
  if @closed_weekdays.has(weekday) { "every {weekday_names[weekday]}" } else { none }
}

pub data ClosureDay { day: Day, reason: Text }

// Returns the first day that's closed by date, and is strictly between these two.
pub fn TimeOff.first_closure_between(self, after: Day, before: Day) -> ClosureDay? {
  for day in after + 1..before {
    invariant every earlier in after + 1..day { not is_closed_by_date(self, earlier) }

    if @closures.first_where(closure => closure.span.has(day)) is some(closure) {
      return ClosureDay { day, reason: closure.reason }
    }
  }

  none
}

pub spec fn is_in_recess(time_off: TimeOff, day: Day) -> Bool {
  any recess in time_off.recesses { recess.span.first <= day <= recess.span.last }
}

pub fn TimeOff.recess_on(self, day: Day) -> Text? {
  claim (result is not none) == is_in_recess(self, day)

  @recesses.first_where(recess => recess.span.has(day))?.reason
}

pub spec fn has_classes(day: Day, classes: Span, time_off: TimeOff) -> Bool {
  classes.first <= day <= classes.last
    and weekday_of(day) < 5
    and not is_closed(time_off, day)
    and not is_in_recess(time_off, day)
}

// A teaching week is one that has classes on at least one day from Monday to Friday.
pub spec fn are_teaching_weeks(weeks: [Week], classes: Span, time_off: TimeOff) -> Bool {
  (every day: Day {
    if has_classes(day, classes, time_off) { weeks.has(week_of(day)) }
  })
    and (every week in weeks {
      any day: Day { has_classes(day, classes, time_off) and week_of(day) == week }
    })
}

pub fn find_teaching_weeks(classes: Span, time_off: TimeOff) -> List<Week> {
  claim are_teaching_weeks(result, classes, time_off)
  claim every i in 0..result.size {
    every j in 0..i { result[j] < result[i] }
  }

  var weeks = List<Week>()
  for day in classes.first..classes.last + 1 {
    invariant every week in weeks { day_at(week, 0) < day }

    if is_weekend(day) or weeks.last() == week_of(day) { continue }
    if time_off.closure_on(day) is none and time_off.recess_on(day) is none {
      weeks.push(week_of(day))
    }
  }

  weeks
}

pub type TeachingWeeks = List<Week>
  where it.size > 0,
    every i in 0..it.size {
      every j in 0..i { it[j] < it[i] }
    }

pub data Calendar {
  name: Text,
  term: Span,  // all the days that the term's folders cover, with or without classes
  teaching_weeks: TeachingWeeks,
  time_off: TimeOff,
  landmarks: Map<Text, Day>,  // by `unicode.name_key`
}

// The last two digits of the year in which the term ends.
pub fn Calendar.short_year(self) -> Int { date_of(@term.last).year % 100 }

test "weekdays and weeks agree with the civil calendar" (day: Day) {
  date = time.Date.from_day_number(day)
  expect weekday_of(day) + 1 == date.weekday()
  expect week_of(day) * 7 - 3 == day - (date.weekday() - 1)
}
