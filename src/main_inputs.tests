// Runs the real main, to see how calendars and marks are followed or refused.
import server/scenarios { CommandResult, run_command, write_file }
import ./main { refusal, roll, with_term }
import ./samples

const hidden_line = "a carriage return or another line break is in the middle of a line"

test "a calendar with a carriage return in a comment is refused" with scenarios {
  with_term([("Oct 2 Resumes.docx", "")], () => {
    write_file("spring.calendar", "{samples.spring_text}# Holidays\rclosed 2027-02-26 Staff day\n")
    expect run_command(roll) == refusal(2, "spring.calendar:8: {hidden_line}")
  })
}

test "a closure that repeats on a weekday is refused" with scenarios {
  with_term([("Sep 29 Resumes.docx", ""), ("Oct 2 Resumes.docx", "")], () => {
    days = each("2027-02-19", "2027-02-19 to 2027-03-05")
    write_file("spring.calendar", "{samples.spring_text}closed {days} every Friday\n")
    expect run_command(roll) == refusal(
      2,
      `spring.calendar:8: "every Friday" can't be part of a reason, so give each day a line of its own`,
    )
  })
}

test "a calendar and a mark may have Windows line endings" with scenarios {
  files = [("Cases/.rollover", "student\r\n"), ("Cases/Jane.pdf", ""), ("Oct 30 Resumes.docx", "")]
  with_term(files, () => {
    spring = "{samples.spring_text}# Holidays\nclosed 2027-04-02 Staff Friday\n"
    write_file("fall.calendar", samples.fall_text.replace("\n", "\r\n"))
    write_file("spring.calendar", spring.replace("\n", "\r\n"))
    expect run_command(roll) == CommandResult {
      stdout: """
        Fall 2026 to Spring 2027

        Needs a decision
          Apr 2 Resumes.docx
            was Oct 30 Resumes.docx
            "Oct 30" became Fri 2027-04-02, a CLOSURE DAY (Staff Friday).

        Left behind
          Cases
            Student material. The folder starts empty.

        2 items, 1 renamed, 1 to decide
        Created spring.

        """,
    }
  })
}

test "a misnamed student mark stops the run, in UTF-16 or with a second line" with scenarios {
  with_term([("Cases/.rollover", "dates by week\n"), ("Cases/Jane.pdf", "private")], () => {
    notepad = concat([[u8(0xff), 0xfe], "s\0t\0u\0d\0e\0n\0t\0"])
    write_file("fall/Cases/.rollover.txt", each(notepad, copy "student\nDo not copy\n".bytes))
    expect run_command(roll) == refusal(
      2,
      "fall/Cases/.rollover.txt: if this is a mark, name it .rollover, and if not, remove it, "
        + "since it says student",
    )
  })
}

test "a term inside a student folder is refused" with scenarios {
  with_term([(".rollover", "student"), ("Ana/plan.txt", "private")], () => {
    expect run_command("fall/Ana spring --from fall.calendar --to spring.calendar")
      == refusal(2, "fall/Ana can't be rolled over. It leads to student material.")
  })
}
