// Runs the real main, to see where the term's name is replaced.
import server/scenarios { CommandResult, read_file, run_command, write_file }
import ./main { decide, roll, with_term }
import ./samples

test "the new term's name keeps its brackets, and its slash becomes a dash" with scenarios {
  files = [
    ("Fall 2026 hours.txt", "0\n"),
    ("FALL_2026 Sep 15.txt", "1\n"),
    ("Fall 26 plan.docx", "2\n"),
    ("Fall 2026-27 catalog.pdf", "3\n"),
  ]
  with_term(files, () => {
    spring = samples.spring_text.replace("Spring 2027", "Spring 2027 (Session A/B)")
    write_file("spring.calendar", spring)
    expect run_command("{roll} -n -v") == CommandResult {
      stdout: """
        Fall 2026 to Spring 2027 (Session A/B)

        Needs a decision
          Fall 2026-27 catalog.pdf
            "Fall 2026-27" wasn't changed, since it isn't clearly one day.

        Renamed
          SPRING_2027 (SESSION A-B) Feb 9.txt
            was FALL_2026 Sep 15.txt
          Spring 2027 (Session A-B) hours.txt
            was Fall 2026 hours.txt

        4 items, 2 renamed, 1 to decide
        Nothing was created.

        """,
    }
  })
}

test "the term is replaced where it has a short year" with scenarios {
  files = [
    ("Fall 26 plan.docx", ""),
    ("fall26_signups.xlsx", ""),
    ("Fall '26 flyer.pdf", ""),
    ("Fall 25 results.pdf", ""),
    ("FA26 codes.txt", ""),
    ("Fall 26-27 catalog.pdf", ""),
    ("Fall 26 Oct 2026 fair.docx", ""),
  ]
  with_term(files, () => {
    expect run_command("{roll} -v") == CommandResult {
      stdout: """
        Fall 2026 to Spring 2027

        Needs a decision
          Fall 26-27 catalog.pdf
            "Fall 26-27" wasn't changed, since it isn't clearly one day.

        Renamed
          Fall 29 Mar 2027 fair.docx
            was Fall 26 Oct 2026 fair.docx
          Spring '27 flyer.pdf
            was Fall '26 flyer.pdf
          Spring 27 plan.docx
            was Fall 26 plan.docx
          spring27_signups.xlsx
            was fall26_signups.xlsx

        7 items, 4 renamed, 1 to decide
        Created spring.

        """,
    }
  })
}

test "an item that's already named for the new term isn't overwritten" with scenarios {
  with_term([("Fall 26 plan.docx", "0"), ("Spring 27 plan.docx", "1")], () => {
    expect run_command(roll) == CommandResult {
      stdout: """
        Fall 2026 to Spring 2027

        Needs a decision
          Spring 27 plan (2).docx
            was Spring 27 plan.docx
            More than one item became "Spring 27 plan.docx". All were kept.
          Spring 27 plan.docx
            was Fall 26 plan.docx
            More than one item became "Spring 27 plan.docx". All were kept.

        2 items, 2 renamed, 2 to decide
        Created spring.

        """,
    }

    expect read_file("spring/Spring 27 plan.docx") == "0"
    expect read_file("spring/Spring 27 plan (2).docx") == "1"
  })
}

test "a name that gives both terms keeps them, and is listed until it's accepted" with scenarios {
  names = [
    "Fall 2026 to Spring 2027 checklist due Oct 6.pdf",
    "fall26_vs_spring27.xlsx",
    "Fall 2026 deadlines for Spring 2027.pdf",
    "Fall 2026 plan.docx",
    "Spring 2027 guide.pdf",
  ]
  with_term(names.map(name => (name, "")), () => {
    expect decide("accept Fall 2026 deadlines for Spring 2027.pdf", "-v") == CommandResult {
      stdout: """
        Fall 2026 to Spring 2027

        Needs a decision
          Fall 2026 to Spring 2027 checklist due Mar 2.pdf
            was Fall 2026 to Spring 2027 checklist due Oct 6.pdf
            "Fall 2026" wasn't changed, since the name already has Spring 2027.
          fall26_vs_spring27.xlsx
            "fall26" wasn't changed, since the name already has Spring 2027.

        Renamed
          Fall 2026 to Spring 2027 checklist due Mar 2.pdf
            was Fall 2026 to Spring 2027 checklist due Oct 6.pdf
          Spring 2027 plan.docx
            was Fall 2026 plan.docx

        5 items, 2 renamed, 2 to decide
        Created spring.

        """,
    }
  })
}
