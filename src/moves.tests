import ./calendar_file
import ./samples { day, fall, spring }

fn shown(date: Str, rule: Rule) -> Text {
  move = move_day(day(date), rule, Terms { from: fall(), to: spring() })
  to = if move.to is some(moved) { calendar.describe(moved) } else { "stays" }
  if move.concerns.is_empty() { to } else { "{to} {move.concerns}" }
}

fn by_week(date: Str) -> Text { shown(date, :by_week) }

test by_week {
  "2026-08-25" => "Tue 2027-01-19"
  "2026-10-16" => "Fri 2027-03-12"
  "2026-10-20" => "Tue 2027-03-23"  // Week 9 comes after spring break.
  "2026-12-01" => "Tue 2027-04-27"  // Week 14 comes after Thanksgiving.
  "2026-08-19" => "Wed 2027-01-13"
  "2026-12-22" => "Tue 2027-05-11"
  "2026-09-12" => "Sat 2027-02-06"
  "2026-08-24" => `Mon 2027-01-18 [lands_on_closure("Martin Luther King Jr. Day")]`
  "2026-09-07" => `Mon 2027-02-01 [was_closure("Labor Day")]`
  "2026-11-24" => "Tue 2027-04-27 [was_in_week_off]"
  "2026-12-15" => "Tue 2027-05-04 [week_is_missing(16)]"
  "2026-08-09" => "stays [outside_old_term]"
  "9999-12-31" => "stays [outside_old_term]"
}

fn from_registration(date: Str) -> Text {
  shown(date, :from_landmark(day("2026-11-02"), day("2027-04-07")))
}

test from_registration {
  "2026-11-02" => "Wed 2027-04-07"
  "2026-10-27" => "Thu 2027-04-01"
  "2026-11-05" => "Sat 2027-04-10 [lands_on_weekend]"
  "2026-11-06" => `Sun 2027-04-11 [lands_on_closure("every Sunday")]`
  "2026-10-12" => `Wed 2027-03-17 [lands_in_recess("Spring break")]`
  "2026-12-21" => "Wed 2027-05-26 [outside_new_term]"
}

test "a date that would pass the year 9999 stays, and is flagged" {
  far = calendar_file.parse("term 9999-12-01 to 9999-12-31 Last\nclasses 9999-12-28")
  move = move_day(day("2026-12-22"), :by_week, Terms { from: fall(), to: far })
  expect move.to is none and move.concerns == [:outside_new_term]
}

test "a date that isn't flagged comes back when the terms are swapped" {
  there = Terms { from: fall(), to: spring() }
  back = Terms { from: spring(), to: fall() }
  var unflagged = 0
  for date in there.from.term.first..=there.from.term.last {
    move = move_day(date, :by_week, there)
    if move.concerns.is_empty() and move.to is some(to) {
      expect move_day(to, :by_week, back).to == date
      unflagged += 1
    }
  }

  // Of 136 days, these are flagged: 19 Sundays, the 12 other days of Thanksgiving week and week 16,
  // and two holidays in each term.
  expect unflagged == 136 - 19 - 12 - 4
}
