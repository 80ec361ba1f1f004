// Writes a new day or the new term's name, in the style that the old one was written in.
import time
import ./calendar { Day, date_of }
import ./term_names { is_plain_gap, opens_a_bracket }
import ./words { Word, Words }
import ./written_dates { Part }

// Returns a date's words with its new day in them, or as they were if it has none.
pub fn spell(written: [Word], parts: [Part], to: Day?) -> Text {
  // The claims on `rename` call this function, so they'd miss a slip in it.
  claim if to is some(day) { result == words.join(respell_date(written, parts, day)) }
  claim if to is none { result == words.join(written) }

  if to is some(day) { words.join(respell_date(written, parts, day)) } else { words.join(written) }
}

// Whether a word, read as this part of a date, agrees with the date.
spec fn shows(text: Str, part: Part, date: time.Date) -> Bool {
  number = text.to_int()
  match part {
    :year => number == date.year or number == date.year % 100
    :month => number == date.month or names_month(text, date.month)
    :day => number == date.day
    :year_month_day => number == date.year * 10_000 + date.month * 100 + date.day
    :month_day_year => number == date.month * 1_000_000 + date.day * 10_000 + date.year
    :ordinal | :filler => true
  }
}

spec fn names_month(text: Str, month: time.Month) -> Bool {
  name = time.month_names[month - 1]
  text.equals_no_case_ascii(name) or text.equals_no_case_ascii(name.first_bytes(3))
}

fn respell_date(written: [Word], parts: [Part], day: Day) -> List<Word> {
  // The name shows the day that was checked against the calendar.
  claim result.size == written.size
  claim every index, word in result { shows(word.text, parts[index], date_of(day)) }

  date = date_of(day)

  // "10-15" doesn't show whether its writer pads numbers, but it's the style that sorts well.
  is_numeric = written.all(word => word.text.to_int() is not none)
  is_padded = written.any(word => word.text.starts_with("0"))
    or (is_numeric and written.all(word => word.text.size > 1))
  width = if is_padded { 2 } else { 1 }

  List.filled_by(written.size, index => {
    word = written[index]
    text: Text = match parts[index] {
      :year => if word.text.size == 2 {
        (date.year % 100).zero_pad(2)
      } else {
        date.year.zero_pad(4)
      }
      :month if word.text.to_int() is not none => date.month.zero_pad(width)
      :month => word.lend_case(month_name_like(word, date.month))
      :day => date.day.zero_pad(width)
      :ordinal => word.lend_case(ordinal_suffix(date.day))
      :filler => word.text
      :year_month_day => (date.year * 10_000 + date.month * 100 + date.day).zero_pad(8)
      :month_day_year => (date.month * 1_000_000 + date.day * 10_000 + date.year).zero_pad(8)
    }

    Word { gap: word.gap, text }
  })
}

fn month_name_like(word: Word, month: time.Month) -> Text {
  name = time.month_names[month - 1]
  is_short = word.text.size == 3 or word.is_one_of(["Sept"])
  if is_short { name.first_bytes(3) } else { name }
}

pub table ordinal_suffix(day: Int) -> Str {
  1 or 21 or 31 => "st"
  2 or 22       => "nd"
  3 or 23       => "rd"
  else          => "th"
}

pub fn respell_term(written: [Word], new_name: Str) -> Words {
  // A slash, as in "Winter 2026/27", would put the item in another folder.
  var term = words.split(new_name.replace("/", "-"))
  for index, edit word in term.items {
    word.text = written[0].lend_case(word.text)
    if written.get(index) is some(old_word)
        and (index == 0 or (word.gap == " " and is_plain_gap(old_word.gap))) {
      word.gap = old_word.gap
    }
  }

  if not opens_a_bracket(term.items) { term.tail = "" }
  term
}

// Both names end in a year. What stood before the old one stands before the new one, even if the
// names have different numbers of words.
pub fn respell_short_term(written: [Word], new_name: Str) -> Words {
  old_year = written[written.size - 1]
  (gap, apostrophe) = old_year.cut_apostrophe()
  var term = respell_term(written[..written.size - 1] + [Word { ..old_year, gap }], new_name)

  // After another number, as in "Winter 2026-2027", the gap is part of the term's name.
  follows_a_word = term.items.get(term.items.size - 2) is some(word) and word.text.to_int() is none
  edit year = term.items[term.items.size - 1]
  if follows_a_word and is_plain_gap(year.gap) and is_plain_gap(gap) { year.gap = gap }
  year.gap.add(apostrophe)
  year.text = "{year.text.last_bytes(2)}"
  term
}
