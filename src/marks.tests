fn rewritten(text: Str) -> Text {
  parse(text).text() catch bad { "refused: {bad.message}" }
}

test rewritten {
  "student"                            => "student\n"
  "\u{feff} Student \r\n\r\n"          => "student\n"
  "dates from  priority  day\nempty\n" => "empty\ndates from priority day\n"
  "carry\nDates by week"               => "carry\ndates by week\n"
  "LINK ../Our  Handouts"              => "link ../Our  Handouts\n"
  "link"                               => "refused: expected {choices}, or a line about dates"
  ""                                   => "refused: the mark is blank"
  "students"                           => "refused: expected {choices}, or a line about dates"
  "empty student"                      => "refused: expected {choices}, or a line about dates"
  "student\ncarry"                     => "refused: a folder can have only one of {choices}"
  "dates by week\ndates from census"   => "refused: there are two lines about dates"
  "dates from"                         => `refused: expected "dates by week" or "dates from LANDMARK"`
}

test is_misnamed {
  ".rollover"           => false
  ".Rollover"           => true
  ".rollover.txt"       => true
  "rollover.txt"        => true
  "Rollover report.txt" => false
}
