// Runs the real main, to see how calendars and marks are followed or refused.
import server/scenarios { CommandResult, run_command, write_file }
import ./main { decide, refusal, roll, with_term }
import ./samples

const hidden_line = "a carriage return or another line break is in the middle of a line"

test "a calendar with a carriage return in a comment is refused" with scenarios {
  with_term([("Oct 2 Resumes.docx", "")], () => {
    write_file("spring.calendar", "{samples.spring_text}# Holidays\rclosed 2027-02-26 Staff day\n")
    expect run_command(roll) == refusal(2, "spring.calendar:8: {hidden_line}")
  })
}

test "a closure that repeats on a weekday is refused" with scenarios {
  with_term([("Sep 29 Resumes.docx", ""), ("Oct 2 Resumes.docx", "")], () => {
    days = each("2027-02-19", "2027-02-19 to 2027-03-05")
    write_file("spring.calendar", "{samples.spring_text}closed {days} every Friday\n")
    expect run_command(roll) == refusal(
      2,
      `spring.calendar:8: "every Friday" can't be part of a reason, so give each day a line of its own`,
    )
  })
}

test "a calendar and a mark may have Windows line endings" with scenarios {
  files = [("Cases/.rollover", "student\r\n"), ("Cases/Jane.pdf", ""), ("Oct 30 Resumes.docx", "")]
  with_term(files, () => {
    spring = "{samples.spring_text}# Holidays\nclosed 2027-04-02 Staff Friday\n"
    write_file("fall.calendar", samples.fall_text.replace("\n", "\r\n"))
    write_file("spring.calendar", spring.replace("\n", "\r\n"))
    expect run_command(roll) == CommandResult {
      stdout: """
        Fall 2026 to Spring 2027

        Needs a decision
          Apr 2 Resumes.docx
            was Oct 30 Resumes.docx
            "Oct 30" became Fri 2027-04-02, a CLOSURE DAY (Staff Friday).

        Left behind
          Cases
            Student material. The folder starts empty.

        2 items, 1 renamed, 1 to decide
        Created spring.

        """,
    }
  })
}

test "a mark below an emptied folder is followed, and one below a student folder isn't"
    with scenarios {
  files = [
    ("Signups/.rollover", "empty\n"),
    ("Signups/Sep 21 filled in.xlsx", "1\n"),
    ("Signups/Forms/filled in.xlsx", "2\n"),
    ("Signups/Forms/Blank/.rollover", "carry\n"),
    ("Signups/Forms/Blank/Sep 15 blank.xlsx", "4\n"),
    ("Signups/Cases/.rollover", "student\n"),
    ("Signups/Cases/Lee/.rollover", "carry\n"),
    ("Signups/Cases/Lee/Sep 21 plan.docx", "7\n"),
    ("Rollover report.txt", "8\n"),
  ]
  with_term(files, () => {
    expect run_command("{roll} -v") == CommandResult {
      stdout: """
        Fall 2026 to Spring 2027

        Left behind
          Rollover report.txt
            The new report takes this name.
          Signups
            The folder was emptied.
          Signups/Cases
            Student material. The folder starts empty.

        Renamed
          Signups/Forms/Blank/Feb 9 blank.xlsx
            was Signups/Forms/Blank/Sep 15 blank.xlsx

        5 items, 1 renamed, 0 to decide
        Created spring.

        """,
    }
  })
}

test "a link mark makes no link to what's missing, dropped or student material" with scenarios {
  files = [
    ("Cases/.rollover", "student\n"),
    ("Cases/Samples/Jane.pdf", "1\n"),
    ("Examples/.rollover", "link ../Cases/Samples\n"),
    ("Dec 15 Handouts/.rollover", "link ../Nowhere\n"),
    ("Dec 8 Handouts/Map.pdf", "4\n"),
    ("Forms/.rollover", "link ../Old forms\n"),
    ("Old forms/Blank.docx", "6\n"),
  ]
  with_term(files, () => {
    expect decide("drop Old forms\n", "-v") == CommandResult {
      stdout: """
        Fall 2026 to Spring 2027

        Left behind
          Cases
            Student material. The folder starts empty.
          Dec 15 Handouts
            No link was made. What it leads to is missing.
          Examples
            No link was made. It leads to student material.
          Forms
            No link was made. What it leads to was left behind.
          Old forms
            You dropped it.

        Renamed
          May 4 Handouts
            was Dec 8 Handouts

        3 items, 1 renamed, 0 to decide
        Created spring.

        """,
    }
  })
}

test "a mark's landmark has to be in the calendars" with scenarios {
  files = [("Census/.rollover", "dates from census\n"), ("Census/Sep 15 list.txt", "1\n")]
  with_term(files, () => {
    expect run_command(roll) == refusal(
      2,
      `fall/Census/.rollover: the calendar for Fall 2026 has no landmark named "census"`,
    )
  })
}

test "a misnamed mark stops the run if its folder has no mark" with scenarios {
  files = [("Signups/rollover.txt", "empty\n"), ("Signups/List.txt", "1\n")]
  with_term(files, () => {
    expect run_command(roll) == refusal(
      2,
      "fall/Signups/rollover.txt: if this is a mark, name it .rollover, and if not, add one",
    )
  })
}

test "a misnamed student mark stops the run, in UTF-16 or with a second line" with scenarios {
  with_term([("Cases/.rollover", "dates by week\n"), ("Cases/Jane.pdf", "private")], () => {
    notepad = concat([[u8(0xff), 0xfe], "s\0t\0u\0d\0e\0n\0t\0"])
    write_file("fall/Cases/.rollover.txt", each(notepad, copy "student\nDo not copy\n".bytes))
    expect run_command(roll) == refusal(
      2,
      "fall/Cases/.rollover.txt: if this is a mark, name it .rollover, and if not, remove it, "
        + "since it says student",
    )
  })
}

test "a term inside a student folder is refused" with scenarios {
  with_term([(".rollover", "student"), ("Ana/plan.txt", "private")], () => {
    expect run_command("fall/Ana spring --from fall.calendar --to spring.calendar")
      == refusal(2, "fall/Ana can't be rolled over. It leads to student material.")
  })
}
