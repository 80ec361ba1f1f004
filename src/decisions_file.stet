// Reads the decisions from their text, and refuses those that are wrong whatever the term holds.
// README.md has the format.
import system
import time
import ./calendar { Calendar, Day }
import ./decisions { BadDecision, Choice, Decision, Decisions }
import ./line_breaks
import ./marks
import ./moves { Terms }
import ./plan
import ./text_paths { last_name }

data BadLine { message: Text }

const forms =
  "expected move DATE to DATE [in PATH], rename PATH => NAME, drop PATH, accept PATH or keep PATH"

// `has_item` says whether the old term has an item with a path.
pub fn parse(bytes: [u8], terms: Terms, has_item: fn(Str) -> Bool) -> Decisions {
  var decided = Decisions.new()
  text = system.decode_file_name(bytes)  // A path needn't be UTF-8.
  for index, line in text.lines() {
    {
      if line_breaks.has_lone_return(line) or line.has('\0') {
        fail BadLine { message: "the line has a carriage return or a NUL in it" }
      }

      if line.is_blank() or line.trim().starts_with("#") { continue }
      (written, choice) = parse_line(line, terms)
      path = if written is some(given) { parse_path(given, has_item) } else { "" }
      decided.add(Decision { line: index + 1, path, choice })
    } catch BadLine(bad) {
      fail BadDecision { line: index + 1, message: bad.message }
    }
  }

  decided
}

// Returns the first word, and all that follows the space after it.
fn first_word(text: Str) -> (Str, Str) {
  rest = text.trim_start()
  end = rest.find_in(spaces) else return (rest, "")
  (rest[..end], rest[end + 1..])
}

const spaces = ascii_set(" \t")

// Returns the line's PATH as it's written, if it has one, and its choice.
fn parse_line(line: Str, terms: Terms) -> (Text?, Choice) {
  (keyword, rest) = first_word(line)
  match keyword {
    "move" => parse_move(rest, terms)
    "rename" => parse_rename(rest)
    "drop" => (rest, :drop)
    "accept" => (rest, :accept)
    "keep" => (rest, :keep)
    else => fail BadLine { message: forms }
  }
}

fn parse_move(text: Str, terms: Terms) -> (Text?, Choice) {
  (from, after_from) = first_word(text)
  (joiner, after_joiner) = first_word(after_from)
  (to, after_to) = first_word(after_joiner)
  (scope, path) = first_word(after_to)
  if joiner != "to" or scope is not ("" | "in") { fail BadLine { message: forms } }
  choice = Choice.move(parse_day(from, terms.from), parse_day(to, terms.to))
  if scope == "" { (none, choice) } else { (path, choice) }
}

fn parse_day(word: Str, within: Calendar) -> Day {
  date = time.Date.parse(word)
    else fail BadLine { message: "expected a real date, written as in 2026-09-07" }
  if not within.term.has(date.day_number()) {
    fail BadLine { message: "{date} isn't in {within.name}" }
  }

  date.day_number()
}

// It's split at the last arrow, so that a second one can't end up in a name by mistake.
fn parse_rename(text: Str) -> (Text?, Choice) {
  parts = "{text} ".split_text(" => ").map(part => "{part}")
  if parts.size < 2 { fail BadLine { message: forms } }
  name = parts[parts.size - 1].trim()
  if fault_in(name) is some(fault) { fail BadLine { message: "the new name {fault}" } }
  (parts[..parts.size - 1].join(" => "), :rename(name))
}

fn fault_in(name: Str) -> Text? {
  if name.is_blank() { return "is blank" }
  if name is "." | ".." { return "can't be \"{name}\"" }
  if name.has('/') { return "has a slash" }
  if name == plan.report_name { return "is the report's" }
  if name.starts_with(marks.file_name) { return "starts with {marks.file_name}" }
  if plan.is_too_long(name) { "is too long" } else { none }
}

// Spaces around a path are usually stray, but a name can start or end with one.
fn parse_path(written: Str, has_item: fn(Str) -> Bool) -> Text {
  path = if written != written.trim() and has_item(written) { written } else { written.trim() }
  if path == "" { fail BadLine { message: "expected an item's old path" } }
  if last_name(path) == marks.file_name {
    fail BadLine { message: "\"{path}\" is a mark, and not an item" }
  }

  path
}
