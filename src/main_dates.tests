// Runs the real main, to see which dates in names are moved, and which are listed.
import server/scenarios { CommandResult, run_command, write_file }
import ./main { decide, roll, with_term }

test "by week, a date keeps its style, and a guess or a leftover is listed" with scenarios {
  files = [
    ("Aug 19 Orientation.txt", "0\n"),
    ("12.22.26 grades.txt", "1\n"),
    ("September 7th, 2026 sign.txt", "2\n"),
    ("Nov 24 drop-in.txt", "3\n"),
    ("Policy 2019-03-01.pdf", "4\n"),
    ("Sep 15 (2026) notes.txt", "5\n"),
    ("8TH OF SEPTEMBER.txt", "6\n"),
  ]
  with_term(files, () => {
    expect run_command("{roll} -n -v") == CommandResult {
      stdout: """
        Fall 2026 to Spring 2027

        Needs a decision
          Apr 27 drop-in.txt
            was Nov 24 drop-in.txt
            "Nov 24" became Tue 2027-04-27, a guess, since the old date wasn't in a teaching week.
          Feb 9 (2026) notes.txt
            was Sep 15 (2026) notes.txt
            "Sep 15" became Tue 2027-02-09, but the name still says "2026".
          February 1st, 2027 sign.txt
            was September 7th, 2026 sign.txt
            "September 7th, 2026" became Mon 2027-02-01, but the old date was a closure day (Labor Day).
          Policy 2019-03-01.pdf
            "2019-03-01" wasn't changed, since it isn't in Fall 2026.

        Renamed
          05.11.27 grades.txt
            was 12.22.26 grades.txt
          2ND OF FEBRUARY.txt
            was 8TH OF SEPTEMBER.txt
          Apr 27 drop-in.txt
            was Nov 24 drop-in.txt
          Feb 9 (2026) notes.txt
            was Sep 15 (2026) notes.txt
          February 1st, 2027 sign.txt
            was September 7th, 2026 sign.txt
          Jan 13 Orientation.txt
            was Aug 19 Orientation.txt

        7 items, 6 renamed, 4 to decide
        Nothing was created.

        """,
    }
  })
}

test "under a landmark's mark, a date keeps its distance, and its new day is checked"
    with scenarios {
  files = [
    ("Registration/.rollover", "dates from registration\n"),
    ("Registration/Nov 2 opens.txt", "1\n"),
    ("Registration/Tues Nov 3 drop-in.txt", "2\n"),
    ("Registration/Nov 5 help.txt", "3\n"),
    ("Registration/Oct 12 reminder.txt", "4\n"),
    ("Registration/Dec 21 late.txt", "5\n"),
    ("Registration/Weekly/.rollover", "dates by week\n"),
    ("Registration/Weekly/Nov 3 meeting.txt", "7\n"),
  ]
  with_term(files, () => {
    expect run_command("{roll} -v") == CommandResult {
      stdout: """
        Fall 2026 to Spring 2027

        Needs a decision
          Registration/Apr 10 help.txt
            was Registration/Nov 5 help.txt
            "Nov 5" became Sat 2027-04-10, which is on a weekend.
          Registration/Mar 17 reminder.txt
            was Registration/Oct 12 reminder.txt
            "Oct 12" became Wed 2027-03-17, a day without classes (Spring break).
          Registration/May 26 late.txt
            was Registration/Dec 21 late.txt
            "Dec 21" became Wed 2027-05-26, and its place is outside Spring 2027.
          Registration/Tues Apr 8 drop-in.txt
            was Registration/Tues Nov 3 drop-in.txt
            "Nov 3" became Thu 2027-04-08, but the name still says "Tues".

        Renamed
          Registration/Apr 10 help.txt
            was Registration/Nov 5 help.txt
          Registration/Apr 7 opens.txt
            was Registration/Nov 2 opens.txt
          Registration/Mar 17 reminder.txt
            was Registration/Oct 12 reminder.txt
          Registration/May 26 late.txt
            was Registration/Dec 21 late.txt
          Registration/Tues Apr 8 drop-in.txt
            was Registration/Tues Nov 3 drop-in.txt
          Registration/Weekly/Apr 6 meeting.txt
            was Registration/Weekly/Nov 3 meeting.txt

        8 items, 6 renamed, 4 to decide
        Created spring.

        """,
    }
  })
}

test "a range that moves over a closure is listed" with scenarios {
  files = [
    ("Sep 18 - Sep 22 Transfer week.docx", ""),
    ("2026-09-18_2026-09-22 drop-in.xlsx", ""),
    ("Oct 5 - Oct 16 outreach.docx", ""),
    ("Oct 12 - Oct 23 survey.docx", ""),
  ]
  with_term(files, () => {
    expect run_command(roll) == CommandResult {
      stdout: """
        Fall 2026 to Spring 2027

        Needs a decision
          2027-02-12_2027-02-16 drop-in.xlsx
            was 2026-09-18_2026-09-22 drop-in.xlsx
            Its dates span Mon 2027-02-15, a CLOSURE DAY (Presidents' Day).
          Feb 12 - Feb 16 Transfer week.docx
            was Sep 18 - Sep 22 Transfer week.docx
            Its dates span Mon 2027-02-15, a CLOSURE DAY (Presidents' Day).

        4 items, 4 renamed, 2 to decide
        Created spring.

        """,
    }
  })
}

test "a range's ends are checked apart from the days between them" with scenarios {
  files = [
    ("Aug 24 - Dec 4 schedule.docx", ""),
    ("Sep 21 - Sep 25 fair.docx", ""),
    ("Sep 22 makeup for Sep 18.docx", ""),
  ]
  with_term(files, () => {
    expect run_command("{roll} -n") == CommandResult {
      stdout: """
        Fall 2026 to Spring 2027

        Needs a decision
          Feb 15 - Feb 19 fair.docx
            was Sep 21 - Sep 25 fair.docx
            "Sep 21" became Mon 2027-02-15, a CLOSURE DAY (Presidents' Day).
          Feb 16 makeup for Feb 12.docx
            was Sep 22 makeup for Sep 18.docx
            Its dates span Mon 2027-02-15, a CLOSURE DAY (Presidents' Day).
          Jan 18 - Apr 30 schedule.docx
            was Aug 24 - Dec 4 schedule.docx
            "Aug 24" became Mon 2027-01-18, a CLOSURE DAY (Martin Luther King Jr. Day).
            Its dates span Mon 2027-02-15, a CLOSURE DAY (Presidents' Day).

        3 items, 3 renamed, 3 to decide
        Nothing was created.

        """,
    }
  })
}

test "only the first closure day in a range is given, and a recess isn't one" with scenarios {
  with_term([], () => {
    write_file("spring/Apr 12 - Apr 30 petitions.docx", "")
    write_file("spring/Apr 23 to Apr 26 retreat.docx", "")
    expect run_command("spring fall --from spring.calendar --to fall.calendar") == CommandResult {
      stdout: """
        Spring 2027 to Fall 2026

        Needs a decision
          Nov 20 to Nov 30 retreat.docx
            was Apr 23 to Apr 26 retreat.docx
            Its dates span Thu 2026-11-26, a CLOSURE DAY (Thanksgiving).
          Nov 9 - Dec 4 petitions.docx
            was Apr 12 - Apr 30 petitions.docx
            Its dates span Wed 2026-11-11, a CLOSURE DAY (Veterans Day).

        2 items, 2 renamed, 2 to decide
        Created fall.

        """,
    }
  })
}

test "the line about a range comes before the one about a clash" with scenarios {
  with_term([("Sep 18 - Dec 8", ""), ("Sep 18 - Dec 15", "")], () => {
    expect run_command("{roll} -n").stdout.contains(
      "has no week 16.\n    Its dates span Mon 2027-02-15, a CLOSURE DAY (Presidents' Day).\n"
        + "    More than one item became"
    )
  })
}

test "a date that's spread over folders is left and listed" with scenarios {
  files = [
    ("2026/09/21/sheet.pdf", ""),
    ("10/6 Resumes.docx", ""),
    ("10/20 Oct 2026 FAFSA.docx", ""),
    ("10/114 room plan.pdf", ""),
    ("03/01 Intro.docx", ""),
    ("Rooms/0921.txt", ""),
  ]
  with_term(files, () => {
    expect run_command("{roll} -v") == CommandResult {
      stdout: """
        Fall 2026 to Spring 2027

        Needs a decision
          10/6 Resumes.docx
            "10/6" wasn't changed, since it isn't clearly one day.
          2026/09/21
            "09/21" wasn't changed, since it isn't clearly one day.

        Renamed
          10/23 Mar 2027 FAFSA.docx
            was 10/20 Oct 2026 FAFSA.docx

        12 items, 1 renamed, 2 to decide
        Created spring.

        """,
    }
  })
}

test "two numbers before AM or PM are listed, unless the name has a clear date" with scenarios {
  names = [
    "9-21 AM Orientation.docx",
    "10-15 PM signups.xlsx",
    "9-11 AM drop-in.docx",
    "Sep 15 Resumes 9-11 AM.docx",
    "Sep 15 9-30 AM Tour.docx",
    "Welcome.docx",
  ]
  with_term(names.map(name => (name, "")), () => {
    expect decide("rename Welcome.docx => 2-15 AM Welcome.docx", "-v") == CommandResult {
      stdout: """
        Fall 2026 to Spring 2027

        Needs a decision
          10-15 PM signups.xlsx
            "10-15" wasn't changed, since it isn't clearly one day.
          2-15 AM Welcome.docx
            was Welcome.docx
            "2-15" wasn't checked, since it isn't clearly one day.
          9-11 AM drop-in.docx
            "9-11" wasn't changed, since it isn't clearly one day.
          9-21 AM Orientation.docx
            "9-21" wasn't changed, since it isn't clearly one day.

        Renamed
          2-15 AM Welcome.docx
            was Welcome.docx
          Feb 9 9-30 AM Tour.docx
            was Sep 15 9-30 AM Tour.docx
          Feb 9 Resumes 9-11 AM.docx
            was Sep 15 Resumes 9-11 AM.docx

        6 items, 3 renamed, 4 to decide
        Created spring.

        """,
    }
  })
}

test "a week's or a version's number before a month and year is left" with scenarios {
  names = [
    "Week 3 September 2026.docx",
    "wk1 Sep 2026.txt",
    "Handout_v2_Oct_2026.docx",
    "Room B12 October 2026.txt",
    "Week 3 Sep 15.docx",
    "Week of 14 Sep 2026.docx",
    "Workshop_15_Sep_2026.docx",
  ]
  with_term(names.map(name => (name, "")), () => {
    expect run_command("{roll} -v") == CommandResult {
      stdout: """
        Fall 2026 to Spring 2027

        Needs a decision
          Handout_v2_Oct_2026.docx
            "Oct" wasn't changed, since it isn't clearly one day.
          Room B12 October 2026.txt
            "October" wasn't changed, since it isn't clearly one day.
          Week 3 September 2026.docx
            "September" wasn't changed, since it isn't clearly one day.
          wk1 Sep 2026.txt
            "Sep" wasn't changed, since it isn't clearly one day.

        Renamed
          Week 3 Feb 9.docx
            was Week 3 Sep 15.docx
          Week of 8 Feb 2027.docx
            was Week of 14 Sep 2026.docx
          Workshop_9_Feb_2027.docx
            was Workshop_15_Sep_2026.docx

        7 items, 3 renamed, 4 to decide
        Created spring.

        """,
    }
  })
}
