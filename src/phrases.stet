// Divides a name into phrases: its terms, its dates and its other words. It's read into runs from
// left to right, and then each run gets its meaning, which may depend on the rest of the name.
import ./moves { Terms }
import ./term_days { date_at }
import ./term_names { Mention, opens_a_bracket }
import ./words { Word, Words }
import ./written_dates { WrittenDate }

pub type Meaning =
  | term
  | short_term                // the term with two digits for its year, as in "Fall '26"
  | left_term(written: Text)  // the term in either form, in a name that has the new term too
  | new_term                  // in such a name
  | date(WrittenDate)
  | year(Int)  // one that stands apart, as in "Sep 15 (2026)", and may be the date's or a room
  | other

// One word of a name, or several that belong together.
pub data Phrase { words: List<Word>, meaning: Meaning }

// The last phrase is the punctuation that ends the name, if any.
pub fn find_phrases(name: Str, terms: Terms) -> List<Phrase> {
  Words { items, tail } = take words.split(name)
  old_term = words.split(terms.from.name)
  runs = Reader { name: items, old_term, terms }.runs()
  context = Context {
    has_both_terms: runs.any(run => run.sense is :new_term),
    has_clear_date: runs.any(run => run.sense is :date(WrittenDate { certainty: :sure, .. })),
  }

  var all = items, phrases = List<Phrase>()
  all.push(Word { gap: tail, text: "" })
  for run in runs {
    meaning = meaning_of(run.sense, all[run.start..], context, old_term)

    // The last bracket of "Summer (A)" is replaced along with the term.
    if meaning is :term and opens_a_bracket(all[run.start + 1..run.end]) {
      all[run.end].gap = all[run.end].gap.trim_prefix(old_term.tail)
    }

    phrases.push(Phrase { words: all[run.start..run.end], meaning })
  }

  phrases.push(Phrase { words: all.last_items(1), meaning: :other })
  phrases
}

// What a run of words seems to be, on its own.
type Sense = old_term(Mention) | new_term | date(WrittenDate) | word

data Run { start: Int, end: Int, sense: Sense }

fn gives_old_term(run: Run) -> Bool { run.sense is :old_term(:full | :short) }

// All that a run's meaning takes from the rest of the name.
data Context { has_both_terms: Bool, has_clear_date: Bool }

// `written` starts with the run's words.
fn meaning_of(sense: Sense, written: [Word], context: Context, old_term: Words) -> Meaning {
  match sense {
    :old_term(:academic_year(date)) => :date(date)
    :old_term(_) if context.has_both_terms => :left_term(term_names.as_written(written, old_term))
    :old_term(:full) => :term
    :old_term(:short) => :short_term
    :new_term => :new_term

    // The numbers of "9-11 AM" are a time only in a name that has a clear date.
    :date(date) if not (date.may_be_hours and context.has_clear_date) => :date(date)
    :date(_) | :word => if written_dates.full_year(written[0]) is some(year) {
      :year(year)
    } else {
      :other
    }
  }
}

type Reader { name: [Word], old_term: read Words, terms: read Terms }

// The new term is picked out only in a name that has the old one too. In any other name, its words
// are read like the rest.
fn Reader.runs(self) -> List<Run> {
  runs = @runs_from(0)
  if not runs.any(gives_old_term) { return runs }
  both = @pick_out(words.split(@terms.to.name), runs) else return runs
  if both.any(gives_old_term) { both } else { runs }
}

fn Reader.runs_from(self, first: Int) -> List<Run> {
  var runs = List<Run>(), start = first
  while start < @name.size {
    (size, sense) = @read_at(start)
    runs.push(Run { start, end: start + size, sense })
    start += size
  }

  runs
}

// Returns the size and the sense of the run that starts at this word.
fn Reader.read_at(self, at: Int) -> (Int, Sense) {
  if term_names.read(@name, at, @old_term, @terms) is some(mention) {
    size = if mention is :academic_year(date) { date.parts.size } else { @old_term.items.size }
    return (size, :old_term(mention))
  }

  date = date_at(@name, at, @terms) else return (1, :word)
  (date.parts.size, :date(date))
}

// Gives each mention of the new term a run of its own. Returns none if there isn't any.
fn Reader.pick_out(self, new_term: Words, runs: [Run]) -> List<Run>? {
  at = try runs.find_where(run => @starts_new_term(new_term, run))
  (start, end) = (runs[at].start, runs[at].start + new_term.items.size)

  // The term may end inside a run, as in "Spring 2027 Feb 3". What's left is then read afresh.
  rest: List<Run> = if runs.find_where(run => run.start == end) is some(next) {
    runs[next..]
  } else {
    @runs_from(end)
  }

  runs[..at] + [Run { start, end, sense: :new_term }] + (@pick_out(new_term, rest) else rest)
}

fn Reader.starts_new_term(self, new_term: Words, run: Run) -> Bool {
  // Where both terms' names fit, as "Fall 2026" and "Fall 2026 (B)" may, the longer one counts.
  (run.sense is not :old_term(_) or new_term.items.size > @old_term.items.size)
    and term_names.read(@name, run.start, new_term, @terms) is not none
}
