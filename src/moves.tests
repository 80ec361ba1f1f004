import ./calendar_file
import ./samples { day, fall, fall_to_spring, spring }

fn shown(date: Str, rule: Rule) -> Text {
  move = move_day(day(date), rule, fall_to_spring())
  to = if move.to is some(moved) { calendar.describe(moved) } else { "stays" }
  if move.concerns.is_empty() { to } else { "{to} {move.concerns}" }
}

fn by_week(date: Str) -> Text { shown(date, :by_week) }

test by_week {
  "2026-08-25" => "Tue 2027-01-19"
  "2026-10-16" => "Fri 2027-03-12"
  "2026-10-20" => "Tue 2027-03-23"  // Week 9 comes after spring break.
  "2026-12-01" => "Tue 2027-04-27"  // Week 14 comes after Thanksgiving.
  "2026-08-19" => "Wed 2027-01-13"
  "2026-12-22" => "Tue 2027-05-11"
  "2026-09-12" => "Sat 2027-02-06"
  "2026-08-24" => `Mon 2027-01-18 [lands_on_closure("Martin Luther King Jr. Day")]`
  "2026-09-07" => `Mon 2027-02-01 [was_closure("Labor Day")]`
  "2026-11-24" => "Tue 2027-04-27 [was_in_week_off]"
  "2026-12-15" => "Tue 2027-05-04 [week_is_missing(16)]"
  "2026-08-09" => "stays [outside_old_term]"
  "9999-12-31" => "stays [outside_old_term]"
}

fn from_registration(date: Str) -> Text {
  shown(date, :from_landmark(day("2026-11-02"), day("2027-04-07")))
}

test from_registration {
  "2026-11-02" => "Wed 2027-04-07"
  "2026-10-27" => "Thu 2027-04-01"
  "2026-11-05" => "Sat 2027-04-10 [lands_on_weekend]"
  "2026-11-06" => `Sun 2027-04-11 [lands_on_closure("every Sunday")]`
  "2026-10-12" => `Wed 2027-03-17 [lands_in_recess("Spring break")]`
  "2026-12-21" => "Wed 2027-05-26 [outside_new_term]"
}

test "a date that would pass the year 9999 stays, and is flagged" {
  far = calendar_file.parse("term 9999-12-01 to 9999-12-31 Last\nclasses 9999-12-28")
  move = move_day(day("2026-12-22"), :by_week, Terms { from: fall(), to: far })
  expect move.to is none and move.concerns == [:outside_new_term]
}

test "a date that isn't flagged comes back when the terms are swapped" {
  there = fall_to_spring()
  back = Terms { from: spring(), to: fall() }
  var unflagged = 0
  for date in there.from.term.first..=there.from.term.last {
    move = move_day(date, :by_week, there)
    if move.concerns.is_empty() and move.to is some(to) {
      expect move_day(to, :by_week, back).to == date
      unflagged += 1
    }
  }

  // Of 136 days, these are flagged: 19 Sundays, the 12 other days of Thanksgiving week and week 16,
  // and two holidays in each term.
  expect unflagged == 136 - 19 - 12 - 4
}

// The rest compares `move_day` with a model that knows only the text of a calendar's lines, and
// counts weeks by walking through them.

type Offset = Int where 0 <= it < 70
type Length = Int where 0 <= it < 14

data Break { start: Offset, length: Length, is_closure: Bool }
type Breaks = List<Break> where it.size <= 4

// Offsets count from the Monday on which the term starts. The term lasts 16 weeks.
data Sketch { first_class: Length, class_days: Offset, breaks: Breaks }

const term_days = 112

fn Sketch.text(self, monday: Day) -> Text {
  var text = "term {span_text(monday, term_days - 1)} Term\n"
  text.add("classes {span_text(monday + @first_class, @class_days)}\n")
  for each_break in @breaks {
    keyword = if each_break.is_closure { "closed" } else { "recess" }
    text.add("{keyword} {span_text(monday + each_break.start, each_break.length)}\n")
  }

  text
}

fn span_text(first: Day, length: Int) -> Text {
  "{calendar.date_of(first)} to {calendar.date_of(first + length)}"
}

fn Sketch.breaks_on(self, offset: Int) -> List<Break> {
  @breaks.filter(off => off.start <= offset <= off.start + off.length)
}

fn Sketch.teaching_weeks(self) -> List<Int> {
  var weeks = List<Int>()
  for offset in @first_class..=@first_class + @class_days {
    if offset % 7 < 5 and @breaks_on(offset).is_empty() { weeks.push_unique(offset / 7) }
  }

  weeks
}

// Returns none if the day has no place in the new term, or if it needs a decision there.
fn model_move(offset: Int, from: Sketch, to: Sketch) -> Int? {
  (old_weeks, new_weeks) = (from.teaching_weeks(), to.teaching_weeks())
  shift = if offset / 7 < old_weeks[0] {
    new_weeks[0] - old_weeks[0]
  } else if offset / 7 > try old_weeks.last() {
    (try new_weeks.last()) - (try old_weeks.last())
  } else {
    (try new_weeks.get(try old_weeks.find(offset / 7))) - offset / 7
  }

  moved = offset + 7 * shift
  was_closed = from.breaks_on(offset).any(off => off.is_closure)
  if was_closed or not 0 <= moved < term_days or not to.breaks_on(moved).is_empty() { return none }
  moved
}

test "between any two calendars, the unflagged dates are the model's" (from: Sketch, to: Sketch) {
  (old_monday, new_monday) = (day("2026-08-10"), day("2027-12-20"))
  terms = Terms {
    from: calendar_file.parse(from.text(old_monday)),
    to: calendar_file.parse(to.text(new_monday)),
  } catch _ {
    expect from.teaching_weeks().is_empty() or to.teaching_weeks().is_empty()
    return
  }

  for offset in 0..term_days {
    move = move_day(old_monday + offset, :by_week, terms)
    unflagged = if move.concerns.is_empty() {
      move.to.map(moved => moved - new_monday)
    } else {
      none
    }

    expect unflagged == model_move(offset, from, to)
  }
}
