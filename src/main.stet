// rollover OLD NEW --from CALENDAR --to CALENDAR [--decisions FILE]
import cli
import io
import system
import ./build
import ./calendar { Calendar }
import ./calendar_file
import ./decisions { BadDecision, Decisions }
import ./decisions_file
import ./links
import ./moves { Terms }
import ./plan
import ./privacy { Places }
import ./report
import ./survey { Survey }

// Copies a term's folders into a new term, moves the dates in their names to the same places in the
// new calendar, and leaves student material behind.
data Options {
  old_term: cli.File,    // the old term's folder, which isn't changed
  new_term: cli.File,    // the folder to create
  from: cli.File,        // the old term's calendar
  to: cli.File,          // the new term's calendar
  decisions: cli.File?,  // the moves, renames, drops, accepts and keeps to carry out
  dry_run: Bool,         // print the report, and create nothing
  verbose: Bool,         // also list everything that's renamed
}

Options is cli.Cli {
  old_term as "OLD",
  new_term as "NEW",
  from as "--from CALENDAR",
  to as "--to CALENDAR",
  decisions as "--decisions FILE",
  dry_run as "-n --dry-run",
  verbose as "-v --verbose"
}

// Something that the user has to put right before a rollover can start.
data Refusal { message: Text }

fn read_calendar(file: cli.File) -> Calendar {
  calendar_file.parse(io.read_text(file.path())) catch calendar_file.BadCalendar(bad) {
    place = if bad.line is some(line) { "{file.text()}:{line}" } else { file.text() }
    fail Refusal { message: "{place}: {bad.message}" }
  }
}

fn read_decisions(file: cli.File?, terms: Terms, found: Survey) -> Decisions {
  given = file else return Decisions.new()
  decisions_file.parse(io.read(given.path()), terms, path => found.top.has_item(path))
}

// Returns the new term's name in its parent folder.
fn check_destination(old_term: cli.File, new_term: cli.File) -> Text {
  if io.exists(new_term.path()) { fail build.AlreadyExists {} }
  if io.is_within(new_term.path(), old_term.path()) {
    fail Refusal { message: "the new term can't be inside the old one" }
  }

  last = new_term.path().name() else fail Refusal { message: "the new term needs a name" }
  name = system.decode_file_name(last.bytes)
  if io.is_within(
    old_term.path(),
    "{new_term.setting().parent_folder()}/{build.draft_name(name)}",
  ) {
    fail Refusal { message: "the old term is an unfinished draft of the new one" }
  }

  name
}

// Returns the report to print.
fn roll_over(options: Options) -> Text {
  claim if options.dry_run { build.create never called }
  claim never uses files except [files.read, io.Folder.open_to_edit, build.create]

  // The report that's printed, and the term that's made, both come from the plan.
  claim if succeeds {
    any plan.make(_, terms, _) returned rollover {
      if options.dry_run {
        result.starts_with(report.render(rollover, terms, [], options.verbose))
      } else {
        any build.create(built, built_terms, _, _, _, _) returned created {
          identical(built, rollover)
            and identical(built_terms, terms)
            and result.starts_with(
              report.render(rollover, terms, created.regrouped, options.verbose)
            )
        }
      }
    }
  }

  terms = Terms { from: read_calendar(options.from), to: read_calendar(options.to) }
  old_top = io.Folder.open_to_read(options.old_term.path())
  name = check_destination(options.old_term, options.new_term)
  parent_path: Path = "{options.new_term.setting().parent_folder()}"
  parent = io.Folder.open_to_edit(parent_path)
  places = Places {
    old_term: io.real_path(options.old_term.path()),
    new_parent: io.real_path(parent_path),
  }

  found = survey.survey(old_top, places.old_term)
  rollover = plan.make(found, terms, read_decisions(options.decisions, terms, found))
  if options.dry_run {
    return "{report.render(rollover, terms, [], options.verbose)}Nothing was created.\n"
  }

  created = build.create(rollover, terms, old_top, parent, name, places)
  var text = report.render(rollover, terms, created.regrouped, options.verbose)
  if created.is_report_private {
    text.add("The saved report is private, since it names items in a private folder.\n")
  }

  "{text}Created {options.new_term.text()}.\n"
}

fn complain(exit_code: u8, message: Str) -> u8 {
  io.report(exit_code, "rollover: {system.unquoted_line(message)}")
}

fn read_options() -> Options {
  options = cli.read<Options>("rollover")

  // A second file of decisions would otherwise take the place of the first, without a word.
  if options.decisions is none {
    options
  } else {
    cli.read<Options>("rollover", reject_repeats: true)
  }
}

fn main() -> u8 {
  options = read_options() catch e { return cli.report(e) }
  text = roll_over(options) catch failure {
    return match failure {
      Refusal(refusal) => complain(2, refusal.message)
      build.AlreadyExists(_) => complain(2, "{options.new_term.text()} already exists")
      survey.MarkError(mark) => complain(2, "{options.old_term.text()}/{mark.path}: {mark.message}")
      BadDecision(bad) => {
        file = options.decisions else panic("a decision comes from a file")
        complain(2, "{file.text()}:{bad.line}: {bad.message}")
      }
      plan.NameTooLong(long) => {
        complain(
          2,
          "{options.old_term.text()}/{long.path}: the new name is too long, so shorten this one",
        )
      }
      links.Hazard(hazard) => {
        complain(
          2,
          "{options.old_term.text()} can't be rolled over. {report.explain_hazard(hazard)}",
        )
      }
      io.Error(e) => complain(1, e.unquoted())
    }
  }

  io.write_stdout(text) catch e { return complain(3, "the report wasn't all printed: {e}") }
  0
}
