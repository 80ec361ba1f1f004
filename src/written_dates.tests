// Describes the first date in a name of 2026.
fn first_date(name: Str) -> Text {
  items = words.split(name).items
  for at in 0..items.size {
    date = read(items, at, 26) else continue
    Reading { year, month, day } = date.reading
    written = words.spelling(items[at..at + date.parts.size])
    return "{date.certainty} {year else 0}/{month}/{day else 0} in {written}"
  }

  "none"
}

test first_date {
  "2026-09-15 Resumes.pdf"      => "sure 2026/9/15 in 2026-09-15"
  "scan_20260915.pdf"           => "sure 2026/9/15 in 20260915"
  "09152026"                    => "sure 2026/9/15 in 09152026"
  "2026-Sep-15"                 => "sure 2026/9/15 in 2026-Sep-15"
  "9.10.26 notes"               => "sure 2026/9/10 in 9.10.26"
  "Sept. 15th, 2026"            => "sure 2026/9/15 in Sept. 15th, 2026"
  "SignUpSep15"                 => "sure 0/9/15 in Sep15"
  "Week 3 Sep 15"               => "sure 0/9/15 in Sep 15"
  "15 September 2026"           => "sure 2026/9/15 in 15 September 2026"
  "1st of October"              => "sure 0/10/1 in 1st of October"
  "Sep 15 - 3pm"                => "sure 0/9/15 in Sep 15"
  "Sep 28 - Oct 2"              => "sure 0/9/28 in Sep 28"
  "Sep 15 2026-10-01"           => "sure 0/9/15 in Sep 15"
  "Sep_15_2026_10_30"           => "sure 2026/9/15 in Sep_15_2026"
  "2026-09-15-01"               => "sure 2026/9/15 in 2026-09-15"
  "Sep 14-18"                   => "unclear 0/9/14 in Sep 14"
  "Sep 28 to 2"                 => "unclear 0/9/28 in Sep 28"
  "2026-09-14 & 16"             => "unclear 2026/9/14 in 2026-09-14"
  "14-18 Sep 2026"              => "unclear 2026/9/18 in 18 Sep 2026"
  "15-Sep-26"                   => "unclear 0/9/26 in Sep-26"
  "Sep 28 '26"                  => "unclear 0/9/28 in Sep 28"
  "15-09-2026"                  => "unclear 2026/15/9 in 15-09-2026"
  "Sep 31"                      => "unclear 0/9/31 in Sep 31"
  "October 3D printing"         => "unclear 0/10/3 in October 3"
  "Chapters 9-15"               => "possible 0/9/15 in 9-15"
  "Week 3 September"            => "possible 0/9/0 in September"
  "Oct 2026"                    => "possible 2026/10/0 in Oct"
  "2026-10 counts"              => "possible 2026/10/0 in 2026-10"
  "091526"                      => "possible 2026/9/15 in 091526"
  "20260915103000.pdf"          => "possible 2026/9/15 in 20260915103000"
  "091520261030.pdf"            => "possible 2026/9/15 in 091520261030"
  "9 15 sign-up"                => "possible 0/9/15 in 9 15"
  "Lab 10-11am"                 => "possible 0/10/11 in 10-11"
  "Catalog 2026-27"             => "none"
  "Marketing 101, ID 12345678"  => "none"
  "What you may need, María 15" => "none"
}
