// Runs the real main, with decisions that keep items of an emptied folder.
import server/scenarios { CommandResult, main_host, read_file }
import ./main { center, decide, expect_refusal, files_in, signups, with_term }

test "a kept file arrives alone, and is listed under its folder" with scenarios {
  with_term(signups, () => {
    expect decide("keep Signups/Blank form.docx") == CommandResult {
      stdout: """
        Fall 2026 to Spring 2027

        Left behind
          Signups
            The folder was emptied.
            Kept Signups/Blank form.docx

        4 items, 0 renamed, 0 to decide
        Created spring.

        """,
    }

    expect files_in("spring")
      == ["Handouts/Map.pdf", "Rollover report.txt", "Signups/.rollover", "Signups/Blank form.docx"]
    expect not main_host().edit_disk(disk => disk.is_folder("spring/Signups/Old"))
    expect read_file("spring/Signups/Blank form.docx") == "1\n"
    expect read_file("spring/Signups/.rollover") == "empty\n"
  })
}

test "a kept file and its folders are translated, checked and counted" with scenarios {
  files = [
    ("Signups/.rollover", "empty\n"),
    ("Signups/Fall 2026 cover.docx", "1\n"),
    ("Signups/Sep 21 Transfer/2026-09-21 blank.xlsx", "2\n"),
    ("Signups/Sep 21 Transfer/2026-09-21 filled in.xlsx", "3\n"),
    ("Signups/Sep 15 Resumes/blank.xlsx", "4\n"),
  ]
  lines = """
    keep Signups/Sep 21 Transfer/2026-09-21 blank.xlsx
    keep Signups/Fall 2026 cover.docx
    """
  with_term(files, () => {
    expect decide(lines, "-v") == CommandResult {
      stdout: """
        Fall 2026 to Spring 2027

        Needs a decision
          Signups/Feb 15 Transfer
            was Signups/Sep 21 Transfer
            "Sep 21" became Mon 2027-02-15, a CLOSURE DAY (Presidents' Day).
          Signups/Feb 15 Transfer/2027-02-15 blank.xlsx
            was Signups/Sep 21 Transfer/2026-09-21 blank.xlsx
            "2026-09-21" became Mon 2027-02-15, a CLOSURE DAY (Presidents' Day).

        Left behind
          Signups
            The folder was emptied.
            Kept Signups/Fall 2026 cover.docx
            Kept Signups/Sep 21 Transfer/2026-09-21 blank.xlsx

        Renamed
          Signups/Feb 15 Transfer
            was Signups/Sep 21 Transfer
          Signups/Feb 15 Transfer/2027-02-15 blank.xlsx
            was Signups/Sep 21 Transfer/2026-09-21 blank.xlsx
          Signups/Spring 2027 cover.docx
            was Signups/Fall 2026 cover.docx

        4 items, 3 renamed, 2 to decide
        Created spring.

        """,
    }

    expect read_file("spring/Signups/Feb 15 Transfer/2027-02-15 blank.xlsx") == "2\n"
  })
}

test "other decisions apply to what's kept, and the nearest emptied folder lists it"
    with scenarios {
  files = [
    ("Signups/.rollover", "empty\n"),
    ("Signups/Tours/.rollover", "empty\n"),
    ("Signups/Tours/FA26 blank.xlsx", "2\n"),
    ("Signups/Tours/FA26 filled in.xlsx", "3\n"),
    ("Signups/Sep 21 Transfer/blank.xlsx", "4\n"),
    ("Signups/Sep 21 Transfer/filled in.xlsx", "5\n"),
  ]
  lines = """
    move 2026-09-21 to 2027-02-16 in Signups/Sep 21 Transfer
    rename Signups/Tours/FA26 blank.xlsx => SP27 blank.xlsx
    keep Signups/Tours/FA26 blank.xlsx
    keep Signups/Sep 21 Transfer/blank.xlsx
    """
  with_term(files, () => {
    expect decide(lines, "-n -v") == CommandResult {
      stdout: """
        Fall 2026 to Spring 2027

        Left behind
          Signups
            The folder was emptied.
            Kept Signups/Sep 21 Transfer/blank.xlsx
          Signups/Tours
            The folder was emptied.
            Kept Signups/Tours/FA26 blank.xlsx

        Renamed
          Signups/Feb 16 Transfer
            was Signups/Sep 21 Transfer
          Signups/Tours/SP27 blank.xlsx
            was Signups/Tours/FA26 blank.xlsx

        5 items, 2 renamed, 0 to decide
        Nothing was created.

        """,
    }
  })
}

test "kept files clash with each other, and not with what stays behind" with scenarios {
  files = [
    ("Signups/.rollover", "empty\n"),
    ("Signups/Dec 8 blank.xlsx", "1\n"),
    ("Signups/Dec 15 blank.xlsx", "2\n"),
    ("Signups/Dec 8 cover.docx", "3\n"),
    ("Signups/Dec 15 cover.docx", "4\n"),
  ]
  lines = """
    keep Signups/Dec 8 blank.xlsx
    keep Signups/Dec 15 blank.xlsx
    keep Signups/Dec 8 cover.docx
    """
  with_term(files, () => {
    expect decide(lines) == CommandResult {
      stdout: """
        Fall 2026 to Spring 2027

        Needs a decision
          Signups/May 4 blank (2).xlsx
            was Signups/Dec 15 blank.xlsx
            "Dec 15" became Tue 2027-05-04, a guess, since Spring 2027 has no week 16.
            More than one item became "May 4 blank.xlsx". All were kept.
          Signups/May 4 blank.xlsx
            was Signups/Dec 8 blank.xlsx
            More than one item became "May 4 blank.xlsx". All were kept.

        Left behind
          Signups
            The folder was emptied.
            Kept Signups/Dec 15 blank.xlsx
            Kept Signups/Dec 8 blank.xlsx
            Kept Signups/Dec 8 cover.docx

        4 items, 3 renamed, 2 to decide
        Created spring.

        """,
    }

    expect read_file("spring/Signups/May 4 blank.xlsx") == "1\n"
    expect read_file("spring/Signups/May 4 blank (2).xlsx") == "2\n"
  })
}

test "a keep that can't be carried out is refused at its line" with scenarios {
  form = "keep Signups/Blank form.docx"
  with_term(signups, () => {
    expect_refusal("{form}\nkeep Signups/Old\n", `2: "Signups/Old" is a folder`)
    expect_refusal(
      "{form}\n\nkeep Handouts/Map.pdf\n",
      `3: "Handouts/Map.pdf" would be carried anyway`,
    )
    expect_refusal(
      "{form}\ndrop Signups\n",
      `1: "Signups/Blank form.docx" is inside a dropped folder`,
    )
    expect_refusal(
      "keep Signups/Old/List.txt\nkeep Signups/Blank from.docx\n",
      `2: "Signups/Blank from.docx" is missing`,
    )
  })
}

test "student material can't be kept, though its folder arrives empty" with scenarios {
  with_term(center, () => {
    expect_refusal(
      "keep Cases/Ana Ruiz.txt",
      `1: "Cases/Ana Ruiz.txt" can't be kept. Student material. The folder starts empty.`,
    )
  })
}
