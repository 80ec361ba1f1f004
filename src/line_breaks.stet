// `Str.lines` ends a line only at a line feed, but an editor shows other characters as line breaks
// too. What follows one of those mustn't be taken for the rest of a comment or a name.

// Whether an editor may start a new line after this character, as after a lone carriage return.
pub fn is_break(char: Char) -> Bool {
  char is '\r' | '\u{b}' | '\u{c}' | '\u{85}' | '\u{2028}' | '\u{2029}'
}

pub fn may_hide_a_line(line: Str) -> Bool { line.trim().chars.any(is_break) }

pub const complaint = "a carriage return or another line break is in the middle of a line"

// The narrower check for a line of the decisions. A PATH there is spelled exactly as its item is,
// so refusing every break would leave no way to decide about an item with one in its name. Only the
// carriage return is refused, since some editors end every line with it. The price is that a
// decision after another break in a comment isn't noticed.
pub fn has_lone_return(line: Str) -> Bool { line.trim().has('\r') }
