// Words a plan for the person who has to act on it.
import printf
import ./calendar
import ./links { Hazard }
import ./moves { Concern, Terms }
import ./plan { Plan, Reason, Step }
import ./renaming { DateChange }

// The list of everything that was renamed is long, so it's optional. `regrouped` has the new items
// that couldn't keep their group.
pub fn render(rollover: Plan, terms: Terms, regrouped: [Text], lists_renames: Bool) -> Text {
  steps = rollover.steps.sorted_by(step => step.to[..])
  undecided = steps.filter(step => step.needs_decision())
  left_behind = rollover.left_behind.sorted_by(left => left.path[..])
  renamed = steps.filter(step => last_name(step.from) != last_name(step.to))

  var lines: List<Text> = ["{terms.from.name} to {terms.to.name}"]
  lines.append(section("Needs a decision", undecided.flat_map(step => decision_lines(step, terms))))
  lines.append(section("Left behind", left_behind.flat_map(left => [
    left.path,
    "  {explain_reason(left.reason)}",
  ])))
  lines.append(
    section("Check who can use these, since you aren't in their old group", regrouped.sorted())
  )
  if lists_renames {
    lines.append(section("Renamed", renamed.flat_map(step => [step.to, "  was {step.from}"])))
  }

  lines.push("")
  lines.push(
    "{steps.size.with_noun("item", "items")}, {renamed.size.with_commas()} renamed, "
      + "{undecided.size.with_commas()} to decide"
  )

  // A name could otherwise add lines of its own, or hide some on a terminal.
  lines.map(line => printf.replace_control_chars(line) + "\n").join("")
}

fn last_name(path: Str) -> Str { path.cut_last('/').1 else path }

fn section(title: Str, lines: [Text]) -> List<Text> {
  if lines.is_empty() { return [] }
  heading: List<Text> = ["", title]
  heading + lines.map(line => "  {line}")
}

fn decision_lines(step: Step, terms: Terms) -> List<Text> {
  var lines: List<Text> = [step.to]
  if step.from != step.to { lines.push("  was {step.from}") }
  for date in step.dates {
    for concern in date.concerns { lines.push("  {subject(date)} {explain(concern, terms)}") }
  }

  if step.contested_name is some(name) {
    lines.push("  More than one item became \"{name}\". All were kept.")
  }

  lines
}

fn subject(date: DateChange) -> Text {
  if date.to is some(day) {
    "\"{date.written}\" became {calendar.describe(day)},"
  } else {
    "\"{date.written}\" wasn't changed,"
  }
}

fn explain(concern: Concern, terms: Terms) -> Text {
  match concern {
    :lands_on_closure(reason) => "a CLOSURE DAY{aside(reason)}."
    :lands_in_recess(reason) => "a day without classes{aside(reason)}."
    :lands_on_weekend => "which is on a weekend."
    :outside_old_term => "since it isn't in {terms.from.name}."
    :outside_new_term => "and its place is outside {terms.to.name}."
    :was_closure(reason) => "but the old date was a closure day{aside(reason)}."
    :was_in_week_off => "a guess, since the old date wasn't in a teaching week."
    :week_is_missing(week) => "a guess, since {terms.to.name} has no week {week}."
    :unclear => "since it isn't clearly one day."
    :still_says(word) => "but the name still says \"{word}\"."
  }
}

fn aside(reason: Str) -> Text {
  if reason == "" { "" } else { " ({reason})" }
}

fn explain_reason(reason: Reason) -> Text {
  match reason {
    :student_material => "Student material. The folder starts empty."
    :emptied => "The folder was emptied."
    :hard_link => "This file has another name (a hard link), which may be in a student folder."
    :linked(original) => "The folder is now a link to {original.path}."
    :refused_link(hazard) => "No link was made. {explain_hazard(hazard)}"
    :target_left_behind => "No link was made. What it leads to was left behind."
    :special_file => "This isn't a file, a folder or a link."
    :old_report => "The new report takes this name."
  }
}

pub fn explain_hazard(hazard: Hazard) -> Text {
  match hazard {
    :student_material => "It leads to student material."
    :broken => "What it leads to is missing."
    :hard_link(path) => "{path} has another name (a hard link), which may be in a student folder."
    :unchecked(path, why) => "{path} can't be checked for student material: {why}."
  }
}
