// Recognizes the ways that people write a term's name in an item's name.
import ./moves { Terms }
import ./term_days { date_at }
import ./words { Word, Words }
import ./written_dates { Part, Reading, WrittenDate }

pub type Mention =
  | full
  | short                       // with two digits for its year, as in "Fall '26"
  | academic_year(WrittenDate)  // as in "Fall 2026-27", which is listed like an unclear date

// Reads a term's name at `at`, in any of its forms.
pub fn read(name: [Word], at: Int, term: Words, terms: Terms) -> Mention? {
  if names_term(name, at, term.items, terms) {
    term_or_academic_year(name[at..], term.items.size)
  } else {
    read_short(name, at, term, terms)
  }
}

// The words start with the term's name.
fn term_or_academic_year(name: [Word], term_size: Int) -> Mention {
  year = written_dates.full_year(name[term_size - 1]) else return :full
  academic_year(name, term_size, year) else :full
}

// The words start with the term's name, which ends in this year. Nothing says what the years of
// "Fall 2026-27" should become.
fn academic_year(name: [Word], term_size: Int, year: Int) -> Mention? {
  next = try name.get(term_size)
  is_next_year = next.number(4, 4) == year + 1 or next.number(2, 2) == (year + 1) % 100
  if next.gap == " " or not is_next_year { return none }
  parts = List.filled(term_size + 1, Part.filler)
  reading = Reading { year, month: 1, day: none }
  :academic_year(WrittenDate { parts, reading, certainty: :unclear })
}

// Reads "Fall 26" or "Fall 26-27" at `at`, without taking any digits from a date.
fn read_short(name: [Word], at: Int, term: Words, terms: Terms) -> Mention? {
  year = try final_year(term)
  size = term.items.size
  last = at + size - 1
  if size < 2 or name.get(last)?.number(2, 2) != year % 100 { return none }
  in_full = name[at..last] + [Word { gap: name[last].cut_apostrophe().0, text: "{year}" }]
  if not spells_term(in_full, term.items) or not both_end_in_a_year(terms) { return none }

  for start in at..=last {
    if starts_a_date(name, start, terms) { return none }
  }

  if written_dates.may_be_a_day(name, last, terms.from.short_year()) { return none }
  if starts_a_date(name, last + 1, terms) { return :short }
  academic_year(name[at..], size, year) else :short
}

fn final_year(term: Words) -> Int? {
  if term.tail == "" { written_dates.full_year(try term.items.last()) } else { none }
}

fn both_end_in_a_year(terms: Terms) -> Bool {
  final_year(words.split(terms.from.name)) is not none
    and final_year(words.split(terms.to.name)) is not none
}

// Whether a date that has a day is read from this word on.
fn starts_a_date(name: [Word], at: Int, terms: Terms) -> Bool {
  at < name.size and date_at(name, at, terms) is some(date) and date.reading.day is not none
}

fn names_term(name: [Word], at: Int, term: [Word], terms: Terms) -> Bool {
  if not spells_term(name[at..], term) { return false }

  // In "Fall 2026-09-15" the year belongs to the date, but "Fall 2026 Sep 15" is both.
  last = at + term.size - 1
  date_at(name, last, terms) is not some(WrittenDate { certainty: :sure | :unclear, .. })
    or name.get(last + 1)?.number(1, 2) is none
}

// Whether the words start with the term's name, in any case and with any separators.
fn spells_term(name: [Word], term: [Word]) -> Bool {
  if term.is_empty() or term.size > name.size { return false }
  for index, expected in term {
    word = name[index]
    if not word.is_one_of([expected.text]) { return false }
    is_joined = word.gap == expected.gap or is_plain_gap(word.gap)
    if index > 0 and not is_joined { return false }
  }

  true
}

pub fn is_plain_gap(gap: Str) -> Bool { gap == "" or written_dates.is_separator(gap) }

pub fn opens_a_bracket(term: [Word]) -> Bool {
  term.any(word => word.gap.has('(') or word.gap.has('['))
}

// The words start with the term's name. The gap after it may have the last bracket of "Summer (A)".
pub fn as_written(name: [Word], term: Words) -> Text {
  size = term.items.size
  words.spelling(name[..size]) + if name[size].gap.starts_with(term.tail) { term.tail } else { "" }
}
