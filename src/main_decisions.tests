// Runs the real main, with moves, renames, drops and accepts.
import server/scenarios { CommandResult, read_file, run_command }
import ./main { center, decide, expect_refusal, files_in, refusal, roll, with_term }

test "the new term and its saved report follow the decisions" with scenarios {
  lines = """
    move 2026-09-21 to 2027-02-16
    rename Cases => Files
    rename Workshops/Dec 8 Finals.txt => Feb 15 Finals.txt
    accept Workshops/Dec 15 Finals.txt
    drop Workshops/2026-09-15 Resumes
    """
  with_term(center, () => {
    dry_run = decide(lines, "-n -v").stdout.trim_suffix("Nothing was created.\n")
    expect dry_run.ends_with("6 items, 5 renamed, 1 to decide\n")
    expect decide(lines, "-v") == CommandResult { stdout: "{dry_run}Created spring.\n" }
    expect read_file("spring/Rollover report.txt") == dry_run
    expect files_in("spring") == [
      "Files/.rollover",
      "Rollover report.txt",
      "Spring 2027 schedule.txt",
      "Workshops/2027-02-16 Transfer.txt",
      "Workshops/Feb 15 Finals.txt",
      "Workshops/May 4 Finals.txt",
    ]
    expect read_file("spring/Workshops/Feb 15 Finals.txt") == "first"
    expect read_file("spring/Files/.rollover") == "student\n"
  })
}

test "a decisions file that's missing, or a second one, stops the run" with scenarios {
  with_term([("Sep 21", "")], () => {
    expect run_command("{roll} --decisions lost") == refusal(1, "lost: no such file or folder")
    expect decide("", "--decisions decisions.txt").exit_code == 2
    expect decide("# Nothing yet", "-n") == run_command("{roll} -n")
  })
}

test "the later of two lines that conflict is refused" with scenarios {
  files = [("Sep 21 Transfer.docx", "0"), ("Tour.txt", "1")]
  lines = """
    drop Sep 21 Transfer.docx
    accept Tour.txt
    rename Sep 21 Transfer.docx => Feb 16 Transfer.docx
    """
  with_term(files, () => { expect_refusal(lines, "3: this conflicts with line 1") })
}

test "a move holds in every style, whatever the marks say" with scenarios {
  files = [
    ("Workshops/Sep 21 Transfer/2026-09-21 sign-up.xlsx", "0"),
    ("Workshops/Sep 15 Resumes.docx", "1"),
    ("Outreach/20260921 table.txt", "2"),
    ("Staff/Sep 21 agenda.docx", "3"),
    ("Outreach/.rollover", "dates from registration"),
  ]
  lines = """
    # Presidents' Day
    move 2026-09-21 to 2027-02-17 in Workshops

    move 2026-09-21 to 2027-02-16
    """
  with_term(files, () => {
    expect decide(lines, "-v") == CommandResult {
      stdout: """
        Fall 2026 to Spring 2027

        Renamed
          Outreach/20270216 table.txt
            was Outreach/20260921 table.txt
          Staff/Feb 16 agenda.docx
            was Staff/Sep 21 agenda.docx
          Workshops/Feb 17 Transfer
            was Workshops/Sep 21 Transfer
          Workshops/Feb 17 Transfer/2027-02-17 sign-up.xlsx
            was Workshops/Sep 21 Transfer/2026-09-21 sign-up.xlsx
          Workshops/Feb 9 Resumes.docx
            was Workshops/Sep 15 Resumes.docx

        8 items, 5 renamed, 0 to decide
        Created spring.

        """,
    }
  })
}

test "a chosen day is checked" with scenarios {
  files = [
    ("Dec 15 Finals prep.docx", "0"),
    ("Sep 7 Welcome.docx", "1"),
    ("Sep 15 Resumes.docx", "2"),
    ("Mon Sep 21 Transfer.docx", "3"),
    ("Sep 16 - Sep 18 Fair.docx", "4"),
  ]
  lines = """
    move 2026-12-15 to 2027-05-11
    move 2026-09-07 to 2027-03-16
    move 2026-09-15 to 2027-02-15
    move 2026-09-21 to 2027-02-16
    move 2026-09-18 to 2027-02-17
    """
  with_term(files, () => {
    expect decide(lines, "-n") == CommandResult {
      stdout: """
        Fall 2026 to Spring 2027

        Needs a decision
          Feb 10 - Feb 17 Fair.docx
            was Sep 16 - Sep 18 Fair.docx
            Its dates span Mon 2027-02-15, a CLOSURE DAY (Presidents' Day).
          Feb 15 Resumes.docx
            was Sep 15 Resumes.docx
            "Sep 15" became Mon 2027-02-15, a CLOSURE DAY (Presidents' Day).
          Mar 16 Welcome.docx
            was Sep 7 Welcome.docx
            "Sep 7" became Tue 2027-03-16, a day without classes (Spring break).
          Mon Feb 16 Transfer.docx
            was Mon Sep 21 Transfer.docx
            "Sep 21" became Tue 2027-02-16, but the name still says "Mon".

        5 items, 5 renamed, 4 to decide
        Nothing was created.

        """,
    }
  })
}

test "a move that no name follows is refused" with scenarios {
  files = [("Workshops/Sep 21 Transfer.docx", "0")]
  lines = """
    # The second move takes the only date.

    move 2026-09-21 to 2027-02-16
    move 2026-09-21 to 2027-02-17 in Workshops
    """
  with_term(files, () => {
    expect_refusal(lines, "3: no name that's carried follows this move")
  })
}

test "the dates in a given name are checked as days of the new term" with scenarios {
  files = [
    ("Sep 14-18 Transfer week.docx", "0"),
    ("October/Oct 6 FAFSA.docx", "1"),
    ("FA26 kickoff.pptx", "2"),
    ("Tour.txt", "3"),
    ("Notes.txt", "4"),
    ("Fair.txt", "5"),
  ]
  lines = """
    rename Sep 14-18 Transfer week.docx => Feb 8-12 Transfer week.docx
    rename October => Midterms
    rename FA26 kickoff.pptx => Feb 15 kickoff.pptx
    rename Tour.txt => Mar 16 Tour.txt
    rename Notes.txt => Sep 21 notes.txt
    rename Fair.txt => Feb 12 - Feb 16 Fair.txt
    """
  with_term(files, () => {
    expect decide(lines, "-v") == CommandResult {
      stdout: """
        Fall 2026 to Spring 2027

        Needs a decision
          Feb 12 - Feb 16 Fair.txt
            was Fair.txt
            Its dates span Mon 2027-02-15, a CLOSURE DAY (Presidents' Day).
          Feb 15 kickoff.pptx
            was FA26 kickoff.pptx
            "Feb 15" is Mon 2027-02-15, a CLOSURE DAY (Presidents' Day).
          Feb 8-12 Transfer week.docx
            was Sep 14-18 Transfer week.docx
            "Feb 8" wasn't checked, since it isn't clearly one day.
          Mar 16 Tour.txt
            was Tour.txt
            "Mar 16" is Tue 2027-03-16, a day without classes (Spring break).
          Sep 21 notes.txt
            was Notes.txt
            "Sep 21" wasn't checked, since it isn't in Spring 2027.

        Renamed
          Feb 12 - Feb 16 Fair.txt
            was Fair.txt
          Feb 15 kickoff.pptx
            was FA26 kickoff.pptx
          Feb 8-12 Transfer week.docx
            was Sep 14-18 Transfer week.docx
          Mar 16 Tour.txt
            was Tour.txt
          Midterms
            was October
          Midterms/Mar 2 FAFSA.docx
            was October/Oct 6 FAFSA.docx
          Sep 21 notes.txt
            was Notes.txt

        7 items, 7 renamed, 5 to decide
        Created spring.

        """,
    }
  })
}

test "student material can't be renamed" with scenarios {
  files = [("Sep 21 Transfer.docx", "0"), ("Cases/J Doe.docx", "1"), ("Cases/.rollover", "student")]
  lines = """
    move 2026-09-21 to 2027-02-16
    rename Cases/J Doe.docx => Sample.docx
    """
  with_term(files, () => {
    expect_refusal(lines, `2: "Cases/J Doe.docx" is missing, or is left behind anyway`)
  })
}

test "what's dropped is listed once, and clashes with nothing" with scenarios {
  files = [
    ("Sep 21 sign-up.xlsx", "0"),
    ("Sep 22 sign-up.xlsx", "1"),
    ("Dec 8 Review.docx", "2"),
    ("Dec 15 Review.docx", "3"),
    ("Old events/Sep 7 Gala.docx", "4"),
    ("Old events/Sign-ins/A Lee.pdf", "5"),
    ("Cases/J Doe.docx", "6"),
    ("Cases/.rollover", "student"),
    ("Old events/Sign-ins/.rollover", "student"),
  ]
  lines = """
    drop Old events
    move 2026-09-21 to 2027-02-16
    drop Dec 15 Review.docx
    accept Sep 22 sign-up.xlsx
    """
  with_term(files, () => {
    expect decide(lines) == CommandResult {
      stdout: """
        Fall 2026 to Spring 2027

        Needs a decision
          Feb 16 sign-up (2).xlsx
            was Sep 22 sign-up.xlsx
            More than one item became "Feb 16 sign-up.xlsx". All were kept.
          Feb 16 sign-up.xlsx
            was Sep 21 sign-up.xlsx
            More than one item became "Feb 16 sign-up.xlsx". All were kept.

        Left behind
          Cases
            Student material. The folder starts empty.
          Dec 15 Review.docx
            You dropped it.
          Old events
            You dropped it.

        4 items, 3 renamed, 2 to decide
        Created spring.

        """,
    }
  })
}

test "an accepted item leaves the list, unless it's on a closure day" with scenarios {
  files = [
    ("Dec 15 Finals prep.docx", "0"),
    ("Tue Sep 15 Resumes.docx", "1"),
    ("October/Oct 12-16 Midterms.docx", "2"),
    ("Sep 14-18 Transfer week.docx", "3"),
    ("Handbook.pdf", "4"),
  ]
  lines = """
    accept Dec 15 Finals prep.docx
    accept Tue Sep 15 Resumes.docx
    move 2026-09-15 to 2027-02-15 in Tue Sep 15 Resumes.docx
    accept October
    accept Sep 14-18 Transfer week.docx
    rename Sep 14-18 Transfer week.docx => Feb 8-12 Transfer week.docx
    accept Handbook.pdf
    """
  with_term(files, () => {
    expect decide(lines, "-n") == CommandResult {
      stdout: """
        Fall 2026 to Spring 2027

        Needs a decision
          October/Oct 12-16 Midterms.docx
            "Oct 12" wasn't changed, since it isn't clearly one day.
          Tue Feb 15 Resumes.docx
            was Tue Sep 15 Resumes.docx
            "Sep 15" became Mon 2027-02-15, a CLOSURE DAY (Presidents' Day).

        6 items, 3 renamed, 2 to decide
        Nothing was created.

        """,
    }
  })
}

test "an accepted range or a renamed month's folder is listed if it may give a closure day"
    with scenarios {
  files = [
    ("Sep 18-22 Fair.docx", "0\n"),
    ("09/21 Transfer.docx", "1\n"),
    ("09/22 Resumes.docx", "2\n"),
  ]
  lines = """
    # Saved on Windows
    rename Sep 18-22 Fair.docx => Feb 12-16 Fair.docx
    accept Sep 18-22 Fair.docx
    rename 09 => 02
    rename 09/21 Transfer.docx => 15 Transfer.docx
    rename 09/22 Resumes.docx => 16 Resumes.docx

    """
  with_term(files, () => {
    expect decide("\u{feff}" + lines.replace("\n", "\r\n"), "-n") == CommandResult {
      stdout: """
        Fall 2026 to Spring 2027

        Needs a decision
          02/15 Transfer.docx
            was 09/21 Transfer.docx
            "02/15" wasn't checked, and may include Mon 2027-02-15, a CLOSURE DAY (Presidents' Day).
          Feb 12-16 Fair.docx
            was Sep 18-22 Fair.docx
            "Feb 12-16 Fair.docx" wasn't checked, and may include Mon 2027-02-15, a CLOSURE DAY (Presidents' Day).

        4 items, 4 renamed, 2 to decide
        Nothing was created.

        """,
    }
  })
}

test "two numbers before AM or PM can't be accepted onto a closure day" with scenarios {
  with_term([("a", ""), ("b", "")], () => {
    lines = "rename a => 2-15 AM Orientation\naccept a\nrename b => 2-16 AM Orientation\naccept b"
    expect decide(lines) == CommandResult {
      stdout: """
        Fall 2026 to Spring 2027

        Needs a decision
          2-15 AM Orientation
            was a
            "2-15 AM Orientation" wasn't checked, and may include Mon 2027-02-15, a CLOSURE DAY (Presidents' Day).

        2 items, 2 renamed, 1 to decide
        Created spring.

        """,
    }
  })
}
