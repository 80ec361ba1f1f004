// These tests run the real main on a simulated machine.
import server/scenarios {
  CommandResult, check_all_or_nothing, check_concurrent, main_host, read_file, run_command,
  write_file,
}
import sim
import ./samples

pub const roll = "fall spring --from fall.calendar --to spring.calendar"

// Runs a scene on a machine that has both calendars, and these files in the old term.
pub fn with_term(files: [(Str, Str)], scene: fn()) {
  calendars = [
    ("fall.calendar", samples.fall_text.bytes),
    ("spring.calendar", samples.spring_text.bytes),
  ]
  scenarios.run(main, autostart: false, files: calendars, () => {
    for (path, text) in files { write_file("fall/{path}", text) }
    scene()
  })
}

pub fn files_in(folder: Str) -> List<Text> {
  paths = main_host().edit_disk(disk => disk.files.keys())
  paths.filter_map(path => path.strip_prefix("{folder}/").map(rest => "{rest}")).sorted()
}

pub const center: [(Str, Str); 8] = [
  ("Fall 2026 schedule.txt", "schedule"),
  ("Workshops/2026-09-15 Resumes/slides.txt", "slides"),
  ("Workshops/2026-09-21 Transfer.txt", "transfer"),
  ("Workshops/Dec 8 Finals.txt", "first"),
  ("Workshops/Dec 15 Finals.txt", "second"),
  ("Cases/.rollover", "student"),
  ("Cases/Ana Ruiz.txt", "private"),
  ("Rollover report.txt", "last term's"),
]

const center_report = """
  Fall 2026 to Spring 2027

  Needs a decision
    Workshops/2027-02-15 Transfer.txt
      was Workshops/2026-09-21 Transfer.txt
      "2026-09-21" became Mon 2027-02-15, a CLOSURE DAY (Presidents' Day).
    Workshops/May 4 Finals (2).txt
      was Workshops/Dec 15 Finals.txt
      "Dec 15" became Tue 2027-05-04, a guess, since Spring 2027 has no week 16.
      More than one item became "May 4 Finals.txt". All were kept.
    Workshops/May 4 Finals.txt
      was Workshops/Dec 8 Finals.txt
      More than one item became "May 4 Finals.txt". All were kept.

  Left behind
    Cases
      Student material. The folder starts empty.
    Rollover report.txt
      The new report takes this name.

  8 items, 5 renamed, 3 to decide
  """

test "a term is rolled over, and the old one stays as it was" with scenarios {
  with_term(center, () => {
    expect run_command(roll) == CommandResult { stdout: "{center_report}\nCreated spring.\n" }
    expect files_in("spring") == [
      "Cases/.rollover",
      "Rollover report.txt",
      "Spring 2027 schedule.txt",
      "Workshops/2027-02-09 Resumes/slides.txt",
      "Workshops/2027-02-15 Transfer.txt",
      "Workshops/May 4 Finals (2).txt",
      "Workshops/May 4 Finals.txt",
    ]
    expect read_file("spring/Workshops/May 4 Finals.txt") == "first"
    expect read_file("spring/Workshops/May 4 Finals (2).txt") == "second"
    expect read_file("spring/Cases/.rollover") == "student\n"
    expect read_file("spring/Rollover report.txt") is some(saved)
      and saved.contains("CLOSURE DAY")
      and saved.contains("Renamed\n  Spring 2027 schedule.txt\n    was Fall 2026 schedule.txt\n")

    expect files_in("fall").size == center.size
    for (path, text) in center { expect read_file("fall/{path}") == text }
  })
}

test "a dry run prints the same report, and creates nothing" with scenarios {
  with_term(center, () => {
    expect run_command("{roll} -n")
      == CommandResult { stdout: "{center_report}\nNothing was created.\n" }
    expect run_command("{roll} -n -v").stdout.contains("Renamed")
    expect not main_host().edit_disk(disk => disk.is_folder("spring"))
  })
}

pub fn refusal(exit_code: Int, message: Str) -> CommandResult {
  CommandResult { exit_code, stderr: "rollover: {message}\n" }
}

test "what can't be rolled over is refused" with scenarios {
  with_term([("a/b.txt", "")], () => {
    calendars = "--from fall.calendar --to spring.calendar"
    expect run_command("fall fall {calendars}") == refusal(2, "fall already exists")
    expect run_command("fall fall/a/next {calendars}")
      == refusal(2, "the new term can't be inside the old one")
    expect run_command("autumn spring {calendars}") == refusal(1, "autumn: no such file or folder")

    write_file(".spring.rollover-draft/a.txt", "")
    expect run_command(".spring.rollover-draft spring {calendars}")
      == refusal(2, "the old term is an unfinished draft of the new one")

    write_file("fall/a/.rollover", "")
    expect run_command(roll) == refusal(2, "fall/a/.rollover: the mark is blank")

    write_file("spring.calendar", "\nterm soon")
    expect run_command(roll)
      == refusal(2, "spring.calendar:2: expected a real date, written as in 2026-09-07")
  })
}

test "a name can't forge a line of the report" with scenarios {
  with_term([("x\nLeft behind Sep 21", "")], () => {
    expect not run_command(roll).stdout.contains("\nLeft behind")
  })
}

const small: [(Str, Str); 3] = [
  ("a/Sep 21.txt", "closed"),
  ("b/.rollover", "student"),
  ("b/ana.txt", "private"),
]

test "whatever fails, there's a whole new term or none" with scenarios {
  with_term(small, () => check_all_or_nothing(roll))
}

test "two runs at once act as if one ran after the other" with scenarios {
  with_term(small, () => {
    check_concurrent(
      roll,
      "fall {each("spring", "summer")} --from fall.calendar --to fall.calendar",
    )
  })
}

test "a file that's rewritten during a run is copied whole, or the run stops" with scenarios {
  set_time_limit(120s)

  // It's long enough to be read in several pieces.
  (before, after) = ("a".repeat(600_000), "b".repeat(600_001))
  with_term([("notes.txt", before)], () => {
    operation = each(1..=last_operation)
    (run, rewrite) = sim.pause_at_file_operation(
      operation,
      1m,
      () => run_command(roll),
      _ => write_file("fall/notes.txt", after),
    )

    if operation == last_operation { expect rewrite is none }  // So no operation was left out.
    if run.exit_code == 0 {
      expect read_file("spring/notes.txt") is some(text) and (text == before or text == after)
    } else {
      expect run == refusal(1, "fall/notes.txt: it has changed since it was read")
      expect files_in("spring").is_empty() and files_in(".spring.rollover-draft").is_empty()
    }
  })
}

pub const last_operation = 150

test "a term inside a student folder is refused" with scenarios {
  with_term([(".rollover", "student"), ("Ana/plan.txt", "private")], () => {
    expect run_command("fall/Ana spring --from fall.calendar --to spring.calendar")
      == refusal(2, "fall/Ana can't be rolled over. It leads to student material.")
  })
}

// Runs a rollover with these lines as its decisions.
pub fn decide(lines: Str, flags: Str = "") -> CommandResult {
  write_file("decisions.txt", lines)
  run_command("{roll} --decisions decisions.txt {flags}")
}

pub fn expect_refusal(lines: Str, reason: Str) {
  for flags in ["", "-n"] {
    expect decide(lines, flags) == refusal(2, "decisions.txt:{reason}")
  }

  expect not main_host().edit_disk(disk => disk.is_folder("spring"))
}

pub const signups: [(Str, Str); 5] = [
  ("Signups/.rollover", "empty\n"),
  ("Signups/Blank form.docx", "1\n"),
  ("Signups/Sep 21 filled in.docx", "2\n"),
  ("Signups/Old/List.txt", "3\n"),
  ("Handouts/Map.pdf", "4\n"),
]

test "a misnamed student mark stops the run, in UTF-16 or with a second line" with scenarios {
  with_term([("Cases/.rollover", "dates by week\n"), ("Cases/Jane.pdf", "private")], () => {
    notepad = concat([[u8(0xff), 0xfe], "s\0t\0u\0d\0e\0n\0t\0"])
    write_file("fall/Cases/.rollover.txt", each(notepad, copy "student\nDo not copy\n".bytes))
    expect run_command(roll) == refusal(
      2,
      "fall/Cases/.rollover.txt: if this is a mark, name it .rollover, and if not, remove it, "
        + "since it says student",
    )
  })
}

const hidden_line = "a carriage return or another line break is in the middle of a line"

test "a calendar with a carriage return in a comment is refused" with scenarios {
  with_term([("Oct 2 Resumes.docx", "")], () => {
    write_file("spring.calendar", "{samples.spring_text}# Holidays\rclosed 2027-02-26 Staff day\n")
    expect run_command(roll) == refusal(2, "spring.calendar:8: {hidden_line}")
  })
}

test "a calendar and a mark may have Windows line endings" with scenarios {
  files = [("Cases/.rollover", "student\r\n"), ("Cases/Jane.pdf", ""), ("Oct 30 Resumes.docx", "")]
  with_term(files, () => {
    spring = "{samples.spring_text}# Holidays\nclosed 2027-04-02 Staff Friday\n"
    write_file("fall.calendar", samples.fall_text.replace("\n", "\r\n"))
    write_file("spring.calendar", spring.replace("\n", "\r\n"))
    expect run_command(roll) == CommandResult {
      stdout: """
        Fall 2026 to Spring 2027

        Needs a decision
          Apr 2 Resumes.docx
            was Oct 30 Resumes.docx
            "Oct 30" became Fri 2027-04-02, a CLOSURE DAY (Staff Friday).

        Left behind
          Cases
            Student material. The folder starts empty.

        2 items, 1 renamed, 1 to decide
        Created spring.

        """,
    }
  })
}

test "a closure that repeats on a weekday is refused" with scenarios {
  with_term([("Sep 29 Resumes.docx", ""), ("Oct 2 Resumes.docx", "")], () => {
    days = each("2027-02-19", "2027-02-19 to 2027-03-05")
    write_file("spring.calendar", "{samples.spring_text}closed {days} every Friday\n")
    expect run_command(roll) == refusal(
      2,
      `spring.calendar:8: "every Friday" can't be part of a reason, so give each day a line of its own`,
    )
  })
}

test "the help names each kind of decision" with scenarios {
  with_term([], () => {
    expect run_command("--help").stdout.contains("moves, renames, drops, accepts and keeps")
  })
}
