// The calendars that the tests share. Fall has 16 teaching weeks, and spring has 15.
import time
import ./calendar { Calendar, Day }
import ./calendar_file
import ./moves { Terms }

pub const fall_text: Str = embed "../examples/fall-2026.calendar"
pub const spring_text: Str = embed "../examples/spring-2027.calendar"

pub fn fall() -> Calendar { calendar_file.parse(fall_text) }

pub fn spring() -> Calendar { calendar_file.parse(spring_text) }

pub fn fall_to_spring() -> Terms { Terms { from: fall(), to: spring() } }

pub fn day(date: Str) -> Day {
  (time.Date.parse(date) else panic("not a date")).day_number()
}

// The ways that editors end a line. The usual ones have to work, and the others may be refused.
pub table LineEnd | text: Str  | is_usual: Bool {
  unix            | "\n"       | true
  windows         | "\r\n"     | true
  converted_twice | "\r\r\n"   | true
  old_mac         | "\r"       | false
  vertical_tab    | "\u{b}"    | false
  form_feed       | "\u{c}"    | false
  next_line       | "\u{85}"   | false
  line_break      | "\u{2028}" | false
  paragraph_break | "\u{2029}" | false
}
