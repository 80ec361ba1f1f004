// Runs the real main, to see who can read the saved report.
import file_details
import sim
import server/scenarios { main_host, run_command }
import ./main { decide, last_operation, roll, signups, with_term }

fn mode_of(path: Path) -> Int? {
  main_host().edit_disk(disk => {
    with Fs, Disk, FileInfo, FileControl = edit disk {
      (file_details.metadata(path, follow: false) catch e { panic("{e}") })?.mode
    }
  })
}

fn make_private(folder: Path) {
  main_host().edit_disk(disk => {
    with Fs, Disk, FileInfo, FileControl = edit disk {
      file_details.chmod(folder, 0o700) catch e { panic("{e}") }
    }
  })
}

test "at no moment can others open a report that will be private" with scenarios {
  set_time_limit(120s)
  with_term([("Staff only/Sep 21 appeal.docx", "")], () => {
    make_private("fall/Staff only")
    operation = each(1..=last_operation)
    (run, is_exposed) = sim.pause_at_file_operation(
      operation,
      1m,
      () => run_command(roll),
      _ => {
        mode_of(".spring.rollover-draft") == 0o755
          and mode_of(".spring.rollover-draft/Rollover report.txt") == 0o644
      },
    )

    expect is_exposed != true
    if operation == last_operation { expect is_exposed is none }  // So no operation was left out.
    expect mode_of("spring/Rollover report.txt") == 0o600
    expect run.stdout.ends_with(
      "1 to decide\nThe saved report is private, since it names items in a private folder.\n"
        + "Created spring.\n"
    )
  })
}

test "an item in a private folder makes the report private only if it's still listed"
    with scenarios {
  (verb, mode) = each(("drop", 0o600), ("accept", 0o644))
  with_term([("Staff only/October", "")], () => {
    make_private("fall/Staff only")
    expect decide("{verb} Staff only/October").exit_code == 0
    expect mode_of("spring/Rollover report.txt") == mode
  })
}

test "the saved report is private if a kept item is in a private folder" with scenarios {
  (path, mode) = each(("Signups/Old/List.txt", 0o600), ("Signups/Blank form.docx", 0o644))
  with_term(signups, () => {
    make_private("fall/Signups/Old")
    expect decide("keep {path}").exit_code == 0
    expect mode_of("spring/Rollover report.txt") == mode
  })
}
