// Words a plan for the person who has to act on it.
import printf
import ./calendar { ClosureDay }
import ./links { Hazard }
import ./moves { Concern, Terms }
import ./plan { Plan, Reason, Step }
import ./renaming { DateChange }
import ./text_paths { last_name, paths_down_to }

// The list of everything that was renamed is long, so it's optional. `regrouped` has the new items
// that couldn't keep their group.
pub fn render(rollover: Plan, terms: Terms, regrouped: [Text], lists_renames: Bool) -> Text {
  claim result.contains(decision_list(rollover.steps, terms))

  steps = rollover.steps
  var parts: List<Text> = [
    line("{terms.from.name} to {terms.to.name}"),
    decision_list(steps, terms),
  ]
  parts.push(section("Left behind", left_behind_lines(rollover)))
  parts.push(
    section("Check who can use these, since you aren't in their old group", regrouped.sorted())
  )
  if lists_renames { parts.push(section("Renamed", renamed_lines(steps))) }

  parts.push(
    "\n{steps.size.with_noun("item", "items")}, {steps.count(is_renamed).with_commas()} renamed, "
      + "{steps.count(step => step.needs_decision()).with_commas()} to decide\n"
  )
  concatenate(parts)
}

fn renamed_lines(steps: [Step]) -> List<Text> {
  var paths = List<(Str, Str)>()
  for step in steps {
    if is_renamed(step) { paths.push((step.to, step.from)) }
  }

  paths.sort()
  paths.flat_map(((to, from)) => ["{to}", "  was {from}"])
}

fn left_behind_lines(rollover: Plan) -> List<Text> {
  kept = kept_by_folder(rollover)
  rollover.left_behind.sorted_by(left => left.path[..]).flat_map(left => {
    var lines: List<Text> = [left.path, "  {explain_reason(left.reason)}"]
    if kept.get(left.path) is some(paths) { lines.append(paths.map(path => "  Kept {path}")) }
    lines
  })
}

// Returns the kept items' old paths, in order, each under the nearest emptied folder.
fn kept_by_folder(rollover: Plan) -> Map<Text, List<Text>> {
  emptied =
    Set.of(rollover.left_behind.filter(left => left.reason is :emptied).map(left => left.path))
  var kept = Map<Text, List<Text>>()
  for path in rollover.kept_paths().sorted() {
    places = paths_down_to(path)
    folder = places.first_where(place => emptied.has(place))
      else panic("a kept item is in an emptied folder")
    kept.get_or_insert(folder, []).push(path)
  }

  kept
}

fn is_renamed(step: Step) -> Bool { last_name(step.from) != last_name(step.to) }

// The paths in a report. Those in a term start from its top.
pub data Names { in_old_term: List<Text>, in_new_term: List<Text>, absolute: List<Text> }

// Returns every path that `render` gives when it lists the renames. Who may read the saved report
// is decided from these, so a path that's added there has to be added here.
pub fn names(rollover: Plan, regrouped: [Text]) -> Names {
  var found = Names {
    in_old_term: rollover.left_behind.map(left => left.path) + rollover.kept_paths(),
    in_new_term: regrouped.filter(path => path != "."),
    absolute: rollover.left_behind.filter_map(left => path_in(left.reason)),
  }

  for step in rollover.steps {
    if is_renamed(step) or step.needs_decision() {
      found.in_new_term.push(step.to)
      if step.from != step.to { found.in_old_term.push(step.from) }
    }
  }

  found
}

fn path_in(reason: Reason) -> Text? {
  match reason {
    :linked(original) => original.path
    :refused_link(:hard_link(path) | :unchecked(path, _)) => path
    :refused_link(:student_material | :broken) | :dropped => none
    :student_material | :emptied | :hard_link | :target_left_behind | :special_file | :old_report =>
      none
  }
}

fn concatenate(parts: [Text]) -> Text {
  claim every part in parts { result.contains(part) }
  claim if parts.size > 0 { result.starts_with(parts[0]) }

  var text = ""
  for at, part in parts {
    invariant if at == 0 { text == "" } else { text.starts_with(parts[0]) }

    text.add(part)
  }

  text
}

// A name could otherwise add lines of its own, or hide some on a terminal.
fn line(text: Str) -> Text { printf.replace_control_chars(text) + "\n" }

fn section(title: Str, lines: [Text]) -> Text {
  if lines.is_empty() { return "" }
  "\n{title}\n" + lines.map(text => line("  {text}")).join("")
}

spec fn is_flagged(step: Step) -> Bool {
  step.is_contested
    or step.renaming.spanned_closure is not none
    or step.renaming.left_term is not none
    or any date in step.renaming.dates { date.concerns.size > 0 }
}

fn decision_list(steps: [Step], terms: Terms) -> Text {
  // Every flagged item is under this heading, which is there only if some item is flagged.
  claim every step in steps {
    if is_flagged(step) { result.contains(decision(step, terms)) }
  }

  claim if any step in steps { is_flagged(step) } {
    result.starts_with("\nNeeds a decision\n")
  } else {
    result == ""
  }

  var undecided = steps.filter(step => step.needs_decision())
  if undecided.is_empty() { return "" }
  undecided.sort_by(step => step.to[..])
  var parts: List<Text> = ["\nNeeds a decision\n"]
  parts.append(undecided.map(step => decision(step, terms)))
  concatenate(parts)
}

fn decision(step: Step, terms: Terms) -> Text {
  // It gives the item's new path, and then a line for each of its flags.
  claim result.starts_with(line("  {step.to}"))
  claim every date in step.renaming.dates {
    every concern in date.concerns { result.contains(concern_line(date, concern, terms)) }
  }

  claim if step.renaming.left_term is some(written) { result.contains(term_line(written, terms)) }
  claim if step.renaming.spanned_closure is some(closure) { result.contains(span_line(closure)) }
  claim if step.is_contested { result.contains(clash_line(step.renaming.name)) }

  var lines: List<Text> = [line("  {step.to}")]
  if step.from != step.to { lines.push(line("    was {step.from}")) }
  if step.renaming.left_term is some(written) { lines.push(term_line(written, terms)) }
  for at, date in step.renaming.dates {
    invariant every done in step.renaming.dates[..at] {
      every concern in done.concerns { lines.has(concern_line(done, concern, terms)) }
    }

    lines.append(date.concerns.map(concern => concern_line(date, concern, terms)))
  }

  if step.renaming.spanned_closure is some(closure) { lines.push(span_line(closure)) }
  if step.is_contested { lines.push(clash_line(step.renaming.name)) }
  concatenate(lines)
}

fn concern_line(date: DateChange, concern: Concern, terms: Terms) -> Text {
  line("    {subject(date)} {explain(concern, terms)}")
}

fn term_line(written: Str, terms: Terms) -> Text {
  line("    \"{written}\" wasn't changed, since the name already has {terms.to.name}.")
}

fn span_line(closure: ClosureDay) -> Text {
  line("    Its dates span {calendar.describe(closure.day)}, a CLOSURE DAY{aside(closure.reason)}.")
}

fn clash_line(name: Str) -> Text {
  line("    More than one item became \"{name}\". All were kept.")
}

fn subject(date: DateChange) -> Text {
  match (date.to, date.is_given) {
    (some(day), false) => "\"{date.written}\" became {calendar.describe(day)},"
    (some(day), true) => "\"{date.written}\" is {calendar.describe(day)},"
    (none, false) => "\"{date.written}\" wasn't changed,"
    (none, true) => "\"{date.written}\" wasn't checked,"
  }
}

fn explain(concern: Concern, terms: Terms) -> Text {
  match concern {
    :lands_on_closure(reason) => "a CLOSURE DAY{aside(reason)}."
    :may_include_closure(closure) =>
      "and may include {calendar.describe(closure.day)}, a CLOSURE DAY{aside(closure.reason)}."
    :lands_in_recess(reason) => "a day without classes{aside(reason)}."
    :lands_on_weekend => "which is on a weekend."
    :outside_old_term => "since it isn't in {terms.from.name}."
    :outside_new_term => "and its place is outside {terms.to.name}."
    :not_in_new_term => "since it isn't in {terms.to.name}."
    :was_closure(reason) => "but the old date was a closure day{aside(reason)}."
    :was_in_week_off => "a guess, since the old date wasn't in a teaching week."
    :week_is_missing(week) => "a guess, since {terms.to.name} has no week {week}."
    :unclear => "since it isn't clearly one day."
    :still_says(word) => "but the name still says \"{word}\"."
  }
}

fn aside(reason: Str) -> Text {
  if reason == "" { "" } else { " ({reason})" }
}

pub fn explain_reason(reason: Reason) -> Text {
  match reason {
    :student_material => "Student material. The folder starts empty."
    :emptied => "The folder was emptied."
    :hard_link => "This file has another name (a hard link), which may be in a student folder."
    :linked(original) => "The folder is now a link to {original.path}."
    :refused_link(hazard) => "No link was made. {explain_hazard(hazard)}"
    :target_left_behind => "No link was made. What it leads to was left behind."
    :special_file => "This isn't a file, a folder or a link."
    :old_report => "The new report takes this name."
    :dropped => "You dropped it."
  }
}

pub fn explain_hazard(hazard: Hazard) -> Text {
  match hazard {
    :student_material => "It leads to student material."
    :broken => "What it leads to is missing."
    :hard_link(path) => "{path} has another name (a hard link), which may be in a student folder."
    :unchecked(path, why) => "{path} can't be checked for student material: {why}."
  }
}
