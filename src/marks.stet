// A mark is a small file in a folder that says what to do with the folder. It goes along when the
// folder is moved or renamed, and is written again in the new term.
import system
import ./line_breaks

pub const file_name = ".rollover"

// A link's path is absolute, or else starts from the marked folder.
pub type Treatment = carry | empty | student | link(original: Text)

pub type Dating = by_week | from_landmark(Text)

// What a mark leaves out comes from the folder above. A folder with no mark has neither.
pub data Mark { treatment: Treatment? = none, dating: Dating? = none }

pub fn Mark.is_student(self) -> Bool { @treatment is some(:student) }

pub data BadMark { message: Text }

// Anything that isn't understood is refused, since it may be a misspelling of "student".
pub fn parse(bytes: [u8]) -> Mark {
  // If any line says "student", no other line can undo that.
  claim if succeeds {
    result.is_student() == any line in lines_of(bytes) { first_word(line).0 == "student" }
  }

  var mark = Mark {}
  lines = lines_of(bytes)
  for at, line in lines {
    invariant mark.is_student() == any done in lines[..at] { first_word(done).0 == "student" }

    if line_breaks.may_hide_a_line(line) { fail BadMark { message: line_breaks.complaint } }
    (keyword, rest) = first_word(line)
    if keyword == "dates" {
      if mark.dating is not none { fail BadMark { message: "there are two lines about dates" } }
      mark.dating = parse_dating(rest)
    } else {
      treatment = parse_treatment(keyword, rest)
      if mark.treatment is not none {
        fail BadMark { message: "a folder can have only one of {choices}" }
      }

      mark.treatment = treatment
    }
  }

  if mark == Mark {} { fail BadMark { message: "the mark is blank" } }
  mark
}

// Leaves out the blank ones.
fn lines_of(bytes: [u8]) -> List<Text> {
  text = system.decode_file_name(bytes)  // A link's path needn't be UTF-8.
  text.trim_prefix("\u{feff}").lines().filter(line => not line.is_blank()).map(line => "{line}")
}

const choices = "carry, empty, student or link PATH"

// Returns the first word in small letters, and the rest of the line.
fn first_word(line: Str) -> (Text, Str) {
  (word, rest) = line.trim().cut(' ')
  (word.lower_ascii(), (rest else "").trim())
}

fn parse_treatment(keyword: Str, rest: Str) -> Treatment {
  match (keyword, rest) {
    ("carry", "") => :carry
    ("empty", "") => :empty
    ("student", "") => :student
    ("link", path) if path != "" => :link(path)
    else => fail BadMark { message: "expected {choices}, or a line about dates" }
  }
}

fn parse_dating(text: Str) -> Dating {
  (keyword, rest) = first_word(text)
  if keyword == "by" and rest.equals_no_case_ascii("week") { return :by_week }
  if keyword == "from" and rest != "" { return :from_landmark(rest.words().list().join(" ")) }
  fail BadMark { message: "expected \"dates by week\" or \"dates from LANDMARK\"" }
}

pub fn Mark.text(self) -> Text {
  treatment = match @treatment {
    none => ""
    some(:carry) => "carry\n"
    some(:empty) => "empty\n"
    some(:student) => "student\n"
    some(:link(original)) => "link {original}\n"
  }

  treatment + match @dating {
    none => ""
    some(:by_week) => "dates by week\n"
    some(:from_landmark(name)) => "dates from {name}\n"
  }
}

// A link has nowhere to hold a mark. So one that's made from a `link` mark has this before its
// absolute path, which changes nothing about where it leads, and is read as that mark next term.
pub const link_prefix = "/."

pub fn of_link(target: Str) -> Mark {
  path = target.strip_prefix("{link_prefix}/") else return Mark {}
  Mark { treatment: :link("/{path}") }
}
