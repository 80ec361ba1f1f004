import ./samples { fall_to_spring }

// Returns each decision as it was read, or else the refusal.
fn read(text: [u8]) -> Text {
  terms = fall_to_spring()
  decided = parse(text, terms, path => path == " Forms ") catch bad {
    return "{bad.line}: {bad.message}"
  }

  decided.all
    .map(decision => "{decision.line} [{decision.path}] {shown(decision.choice)}")
    .join("; ")
}

fn shown(choice: Choice) -> Text {
  match choice {
    :move(from, to) => "{calendar.date_of(from)} > {calendar.date_of(to)}"
    :rename(name) => "<{name}>"
    :drop => "drop"
    :accept => "accept"
    :keep => "keep"
  }
}

const move = "move 2026-09-21 to 2027-02-16"

test "blank lines and comments are skipped, and still counted" {
  expect read("\u{feff}# Fall\r\n\r\n  # {move}\n \t\n{move}\r\n") == "5 [] 2026-09-21 > 2027-02-16"
  expect read("") == ""
}

test "a path is the rest of the line" {
  for path in ["a", "Drop in/to do #2", "in in", "caf\u{e9}"] {
    expect read(" move  2026-09-21\tto 2027-02-16 in  {path} ")
      == "1 [{path}] 2026-09-21 > 2027-02-16"
  }
}

test "a path may have any line break but a carriage return" {
  path = "a{each("\u{b}", "\u{c}", "\u{85}", "\u{2028}", "\u{2029}")}b"
  expect read("drop {path}") == "1 [{path}] drop"
}

test "spaces around a path are kept only if an item has them" {
  expect read("{move} in  Forms ").starts_with("1 [ Forms ]")
  expect read("{move} in Forms ").starts_with("1 [Forms]")
}

test "a line in no form is refused" {
  line = each(
    "mvoe 2026-09-21 to 2027-02-16",
    "move",
    "move 2026-09-21 2027-02-16",
    "move 2026-09-21 to 2027-02-16 Workshops",
    "move 2026-09-21 to 2027-02-16 # Presidents' Day",
    "rename a",
    "rename a=>b",
    "rename a -> b",
    "rename => b",
  )
  expect read("\n{line}") == "2: {forms}"
}

test "a bad day, a mark's path, a lone carriage return or a NUL is refused" {
  bad_date = "1: expected a real date, written as in 2026-09-07"
  expect read("move 2026-9-21 to 2027-02-16") == bad_date
  expect read("move 2026-09-21 to 2027-02-29") == bad_date
  expect read("move 2026-09-21 to") == bad_date
  expect read("{move} in ") == "1: expected an item's old path"
  expect read("{move} in a/.rollover") == `1: "a/.rollover" is a mark, and not an item`
  expect read(each("# note\r{move}", "{move} in a\0"))
    == "1: the line has a carriage return or a NUL in it"
}

test "a move goes from a day of the old term to a day of the new one" {
  expect read("move 2026-08-10 to 2027-05-21\nmove 2026-12-23 to 2027-01-04")
    == "1 [] 2026-08-10 > 2027-05-21; 2 [] 2026-12-23 > 2027-01-04"
  from = each("2026-08-09", "2026-12-24", "2027-02-16")
  expect read("move {from} to 2027-02-16") == "1: {from} isn't in Fall 2026"
  to = each("2027-01-03", "2027-05-22", "2026-09-22")
  expect read("move 2026-09-21 to {to}") == "1: {to} isn't in Spring 2027"
}

test "two moves conflict only if they have one old day and path" {
  place = each("", " in a")
  expect read("{move}{place}\n\nmove 2026-09-21 to 2027-02-{each(16, 17)}{place}")
    == "3: this conflicts with line 1"
  expect not read("{move}{place}\n{move} in a/b\nmove 2026-09-22 to 2027-02-16{place}")
    .contains("conflicts")
}

test "a rename is split at its last arrow" {
  expect read("rename  a/b c   =>  d e ") == "1 [a/b c] <d e>"
  expect read("rename a => b => c") == "1 [a => b] <c>"
  expect read("rename  Forms  => ...") == "1 [ Forms ] <...>"
}

test "a name that an item can't have is refused" {
  (name, fault) = each(
    ("", "is blank"),
    (" \u{a0}", "is blank"),
    (" .", `can't be "."`),
    (" ..", `can't be ".."`),
    (" ../Cases", "has a slash"),
    (" Rollover report.txt", "is the report's"),
    (" .rollover", "starts with .rollover"),
    (" .rollover.txt", "starts with .rollover"),
  )
  expect read("rename a/b =>{name}") == "1: the new name {fault}"
}

test "a name's length is counted in bytes, as they'll be on the disk" {
  expect read("rename a => {"é".repeat(128)}") == "1: the new name is too long"
  expect read(concat(["rename a => ", List.filled(255, u8(0xe9))])).starts_with("1 [a]")
}

test "two renames of one item conflict, but a rename and a move don't" {
  expect read("rename a => b\nrename a => {each("b", "c")}") == "2: this conflicts with line 1"
  expect not read("rename a => b\nrename c => b\n{move} in a").contains("conflicts")
}

test "a drop conflicts with any other line about its path, in either order" {
  other = each("drop a", "rename a => b", "{move} in a", "accept a", "keep a")
  expect read(each("drop a\n{other}", "{other}\ndrop a")) == "2: this conflicts with line 1"
  expect read("drop a\ndrop ab") == "1 [a] drop; 2 [ab] drop"
}

test "an accept conflicts with nothing else, not even another" {
  expect not read("accept a\nrename a => b\n{move} in a\naccept a").contains("conflicts")
}

test "a keep conflicts with a second keep, but not with another kind of line" {
  expect read("keep a b\nkeep a\nkeep  a b ") == "3: this conflicts with line 1"
  expect read("keep a\nrename a => b\naccept a\n{move} in a").starts_with("1 [a] keep; 2 [a] <b>")
}

test "a mark can't be kept, and a mistyped keep is shown its form" {
  expect read("keep a/.rollover") == `1: "a/.rollover" is a mark, and not an item`
  expect read("kep a").ends_with("drop PATH, accept PATH or keep PATH")
}

test "a drop, an accept or a keep needs a path" {
  expect read("{each("drop", "accept", "keep")}{each("", " ")}") == "1: expected an item's old path"
}
