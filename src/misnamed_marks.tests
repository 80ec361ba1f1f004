import ./marks { EndedLines }

test is_misnamed {
  ".rollover"           => false
  ".Rollover"           => true
  ".rollover.txt"       => true
  "rollover.txt"        => true
  "Rollover report.txt" => false
}

test "however its lines end, a misnamed mark says student just if one of them does" (
  lines: EndedLines,
) {
  text = lines.map(((line, end)) => "{line.text}{end.text}").join("")
  expect says_student(text) == lines.any(((line, _)) => line is :student)
}

fn counts_in(setting: Setting, kind: FileKind, text: Str) -> Bool {
  counts(kind, setting, () => copy text.bytes)
}

test counts_in {
  :unmarked, :file, "carry"     => true
  :unmarked, :link, ""          => true
  :unmarked, :folder, ""        => false
  :marked, :file, "carry"       => false
  :marked, :file, "student"     => true
  :marked, :link, "student"     => false
  :on_the_way, :file, "carry"   => false
  :on_the_way, :file, "student" => true
  :on_the_way, :link, "student" => false
}
