import ./samples { LineEnd }

fn rewritten(text: Str) -> Text {
  parse(text).text() catch bad { "refused: {bad.message}" }
}

test rewritten {
  "student"                            => "student\n"
  "\u{feff} Student \r\n\r\n"          => "student\n"
  "dates from  priority  day\nempty\n" => "empty\ndates from priority day\n"
  "carry\nDates by week"               => "carry\ndates by week\n"
  "LINK ../Our  Handouts"              => "link ../Our  Handouts\n"
  "link"                               => "refused: expected {choices}, or a line about dates"
  ""                                   => "refused: the mark is blank"
  "students"                           => "refused: expected {choices}, or a line about dates"
  "empty student"                      => "refused: expected {choices}, or a line about dates"
  "student\ncarry"                     => "refused: a folder can have only one of {choices}"
  "dates by week\ndates from census"   => "refused: there are two lines about dates"
  "dates from"                         => `refused: expected "dates by week" or "dates from LANDMARK"`
}

pub table Line | text: Str {
  carry        | "carry"
  empty        | "EMPTY"
  student      | " Student\r"
  link         | "link ../student"
  by_week      | "dates by week"
  landmark     | "dates from student day"
  blank        | ""
}

type Lines = List<Line> where it.size <= 3

test "the mark that's written in the new term means what the old one did" (lines: Lines) {
  mark = parse(lines.map(line => line.text).join("\n")) catch _ { return }
  expect mark.is_student() == lines.has(:student)
  expect parse(mark.text()) == mark
}

pub type EndedLines = List<(Line, LineEnd)> where it.size <= 3

test "however its lines end, a mark means the same or is refused" (lines: EndedLines) {
  text = lines.map(((line, end)) => "{line.text}{end.text}").join("")
  plain = lines.map(((line, _)) => line.text).join("\n")
  is_usual = lines.all(((_, end)) => end.is_usual)
  expect rewritten(text) == rewritten(plain)
    or (not is_usual and rewritten(text).starts_with("refused"))
}
