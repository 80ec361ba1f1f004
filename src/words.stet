// Splits a name into words and numbers, so that some can be replaced and the rest kept exactly.
import unicode

// A run of digits or of letters, and the punctuation and spaces before it.
pub data Word { gap: Text, text: Text }

pub data Words { items: List<Word>, tail: Text }

type Class = digit | upper | lower | other

fn class_of(char: Char) -> Class {
  if char is '0'..='9' { return :digit }
  if char is 'A'..='Z' { return :upper }
  if unicode.is_letter(char) { :lower } else { :other }
}

// A capital after a small letter starts a word, as in "WorkshopSep15".
table continues(previous: Class, next: Class) -> Bool {
  :digit           | :digit => true
  :upper           | :upper => true
  :upper or :lower | :lower => true
  _                | _      => false
}

pub fn split(name: Str) -> Words {
  var items = List<Word>(), gap = "", previous = Class.other
  for char in name.chars {
    class = class_of(char)
    if class is :other {
      gap.push_char(char)
    } else {
      if not continues(previous, class) {
        items.push(Word { gap: replace(edit gap, ""), text: "" })
      }

      items[items.size - 1].text.push_char(char)
    }

    previous = class
  }

  Words { items, tail: gap }
}

pub fn join(words: [Word]) -> Text { words.map(word => word.gap + word.text).join("") }

pub fn Words.text(self) -> Text { join(@items) + @tail }

// Returns the words as they were written, without the gap before the first.
pub fn spelling(words: [Word]) -> Text {
  require words.size > 0

  words[0].text + join(words[1..])
}

// Returns the word's value, if it's a number with this many digits.
pub fn Word.number(self, min_digits: Int, max_digits: Int) -> Int? {
  if min_digits <= @text.size <= max_digits { @text.to_int() } else { none }
}

pub fn Word.is_one_of(self, texts: [Str]) -> Bool {
  texts.any(text => @text.equals_no_case_ascii(text))
}

// Splits the word's gap before the apostrophe that ends it, if any, as in "Fall '26".
pub fn Word.cut_apostrophe(self) -> (Text, Text) {
  for apostrophe in ["'", "’", "‘"] {
    if @gap.strip_suffix(apostrophe) is some(rest) { return (rest, apostrophe) }
  }

  (@gap, "")
}

// Returns `text` in capitals or in small letters if this word is, and otherwise as it's given.
pub fn Word.lend_case(self, text: Str) -> Text {
  (upper, lower) = (@text.upper_ascii(), @text.lower_ascii())
  if upper == lower { return text }
  if @text == upper {
    text.upper_ascii()
  } else if @text == lower {
    text.lower_ascii()
  } else {
    text
  }
}

expect split("_HowTo Sep15th, año.PDF~").items.map(word => word.text).join("|")
  == "How|To|Sep|15|th|año|PDF"

test "joining the words gives the name back" (name: Text) {
  words = split(name)
  expect join(words.items) + words.tail == name
}
