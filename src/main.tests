// These tests run the real main on a simulated machine. This file has those about a run as a whole,
// and the helpers for the files main_*.tests, which have a topic each.
import server/scenarios {
  CommandResult, check_all_or_nothing, check_concurrent, main_host, read_file, run_command,
  write_file,
}
import sim
import ./samples

pub const roll = "fall spring --from fall.calendar --to spring.calendar"

// Runs a scene on a machine that has both calendars, and these files in the old term.
pub fn with_term(files: [(Str, Str)], scene: fn()) {
  calendars = [
    ("fall.calendar", samples.fall_text.bytes),
    ("spring.calendar", samples.spring_text.bytes),
  ]
  scenarios.run(main, autostart: false, files: calendars, () => {
    for (path, text) in files { write_file("fall/{path}", text) }
    scene()
  })
}

// Runs a rollover with these lines as its decisions.
pub fn decide(lines: Str, flags: Str = "") -> CommandResult {
  write_file("decisions.txt", lines)
  run_command("{roll} --decisions decisions.txt {flags}")
}

pub fn files_in(folder: Str) -> List<Text> {
  paths = main_host().edit_disk(disk => disk.files.keys())
  paths.filter_map(path => path.strip_prefix("{folder}/").map(rest => "{rest}")).sorted()
}

pub fn refusal(exit_code: Int, message: Str) -> CommandResult {
  CommandResult { exit_code, stderr: "rollover: {message}\n" }
}

pub fn expect_refusal(lines: Str, reason: Str) {
  for flags in ["", "-n"] {
    expect decide(lines, flags) == refusal(2, "decisions.txt:{reason}")
  }

  expect not main_host().edit_disk(disk => disk.is_folder("spring"))
}

// No run of a small term has this many file operations.
pub const last_operation = 150

pub const signups: [(Str, Str); 5] = [
  ("Signups/.rollover", "empty\n"),
  ("Signups/Blank form.docx", "1\n"),
  ("Signups/Sep 21 filled in.docx", "2\n"),
  ("Signups/Old/List.txt", "3\n"),
  ("Handouts/Map.pdf", "4\n"),
]

pub const center: [(Str, Str); 8] = [
  ("Fall 2026 schedule.txt", "schedule"),
  ("Workshops/2026-09-15 Resumes/slides.txt", "slides"),
  ("Workshops/2026-09-21 Transfer.txt", "transfer"),
  ("Workshops/Dec 8 Finals.txt", "first"),
  ("Workshops/Dec 15 Finals.txt", "second"),
  ("Cases/.rollover", "student"),
  ("Cases/Ana Ruiz.txt", "private"),
  ("Rollover report.txt", "last term's"),
]

const center_report = """
  Fall 2026 to Spring 2027

  Needs a decision
    Workshops/2027-02-15 Transfer.txt
      was Workshops/2026-09-21 Transfer.txt
      "2026-09-21" became Mon 2027-02-15, a CLOSURE DAY (Presidents' Day).
    Workshops/May 4 Finals (2).txt
      was Workshops/Dec 15 Finals.txt
      "Dec 15" became Tue 2027-05-04, a guess, since Spring 2027 has no week 16.
      More than one item became "May 4 Finals.txt". All were kept.
    Workshops/May 4 Finals.txt
      was Workshops/Dec 8 Finals.txt
      More than one item became "May 4 Finals.txt". All were kept.

  Left behind
    Cases
      Student material. The folder starts empty.
    Rollover report.txt
      The new report takes this name.

  8 items, 5 renamed, 3 to decide
  """

test "a term is rolled over, and the old one stays as it was" with scenarios {
  with_term(center, () => {
    expect run_command(roll) == CommandResult { stdout: "{center_report}\nCreated spring.\n" }
    expect files_in("spring") == [
      "Cases/.rollover",
      "Rollover report.txt",
      "Spring 2027 schedule.txt",
      "Workshops/2027-02-09 Resumes/slides.txt",
      "Workshops/2027-02-15 Transfer.txt",
      "Workshops/May 4 Finals (2).txt",
      "Workshops/May 4 Finals.txt",
    ]
    expect read_file("spring/Workshops/May 4 Finals.txt") == "first"
    expect read_file("spring/Workshops/May 4 Finals (2).txt") == "second"
    expect read_file("spring/Cases/.rollover") == "student\n"
    expect read_file("spring/Rollover report.txt") is some(saved)
      and saved.contains("CLOSURE DAY")
      and saved.contains("Renamed\n  Spring 2027 schedule.txt\n    was Fall 2026 schedule.txt\n")

    expect files_in("fall").size == center.size
    for (path, text) in center { expect read_file("fall/{path}") == text }
  })
}

test "a dry run prints the same report, and creates nothing" with scenarios {
  with_term(center, () => {
    expect run_command("{roll} -n")
      == CommandResult { stdout: "{center_report}\nNothing was created.\n" }
    expect run_command("{roll} -n -v").stdout.contains("Renamed")
    expect not main_host().edit_disk(disk => disk.is_folder("spring"))
  })
}

test "the help names each kind of decision" with scenarios {
  with_term([], () => {
    expect run_command("--help").stdout.contains("moves, renames, drops, accepts and keeps")
  })
}

test "what can't be rolled over is refused" with scenarios {
  with_term([("a/b.txt", "")], () => {
    calendars = "--from fall.calendar --to spring.calendar"
    expect run_command("fall fall {calendars}") == refusal(2, "fall already exists")
    expect run_command("fall fall/a/next {calendars}")
      == refusal(2, "the new term can't be inside the old one")
    expect run_command("autumn spring {calendars}") == refusal(1, "autumn: no such file or folder")

    write_file(".spring.rollover-draft/a.txt", "")
    expect run_command(".spring.rollover-draft spring {calendars}")
      == refusal(2, "the old term is an unfinished draft of the new one")

    write_file("fall/a/.rollover", "")
    expect run_command(roll) == refusal(2, "fall/a/.rollover: the mark is blank")

    write_file("spring.calendar", "\nterm soon")
    expect run_command(roll)
      == refusal(2, "spring.calendar:2: expected a real date, written as in 2026-09-07")
  })
}

test "a name can't forge a line of the report" with scenarios {
  with_term([("x\nLeft behind Sep 21", "")], () => {
    expect not run_command(roll).stdout.contains("\nLeft behind")
  })
}

const small: [(Str, Str); 3] = [
  ("a/Sep 21.txt", "closed"),
  ("b/.rollover", "student"),
  ("b/ana.txt", "private"),
]

test "whatever fails, there's a whole new term or none" with scenarios {
  with_term(small, () => check_all_or_nothing(roll))
}

test "two runs at once act as if one ran after the other" with scenarios {
  with_term(small, () => {
    check_concurrent(
      roll,
      "fall {each("spring", "summer")} --from fall.calendar --to fall.calendar",
    )
  })
}

test "a file that's rewritten during a run is copied whole, or the run stops" with scenarios {
  set_time_limit(120s)

  // It's long enough to be read in several pieces.
  (before, after) = ("a".repeat(600_000), "b".repeat(600_001))
  with_term([("notes.txt", before)], () => {
    operation = each(1..=last_operation)
    (run, rewrite) = sim.pause_at_file_operation(
      operation,
      1m,
      () => run_command(roll),
      _ => write_file("fall/notes.txt", after),
    )

    if operation == last_operation { expect rewrite is none }  // So no operation was left out.
    if run.exit_code == 0 {
      expect read_file("spring/notes.txt") is some(text) and (text == before or text == after)
    } else {
      expect run == refusal(1, "fall/notes.txt: it has changed since it was read")
      expect files_in("spring").is_empty() and files_in(".spring.rollover-draft").is_empty()
    }
  })
}
