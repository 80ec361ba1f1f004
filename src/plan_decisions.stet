// Applies the user's decisions to a plan, and checks that none was passed over.
part of plan

// Names the item at `path`, which is called `name` and is in a folder called `folder`.
fn name_item(
  folder: Str,
  name: Str,
  path: Str,
  rule: Rule,
  terms: Terms,
  decided: Decisions,
) -> Renaming {
  // Whatever was decided, a closure day that a date is on, or the first between two, is flagged.
  claim every date in result.dates { renaming.tells_of_closure(date, terms) }
  claim renaming.is_first_spanned(result.spanned_closure, result.dates, terms)

  claim every decision in decided.all {
    if decision.path == path and decision.choice is :rename(new_name) { result.name == new_name }
  }

  // No date is lost or given another day, and only an accept takes flags away.
  spec usual = if decided.name_for(path) is some(own) {
    renaming.check_given(own.name, terms)
  } else {
    renaming.rename_in(folder, name, rule, terms, decided.moves_for(path))
  }

  claim result.name == usual.name and result.dates.size >= usual.dates.size
  claim result.left_term == if decided.accepts(path) { none } else { usual.left_term }
  claim every at, date in usual.dates {
    result.dates.get(at) is some(kept)
      and kept.to == date.to
      and (kept == date or decided.accepts(path))
  }

  // Only a rename or an accept changes what the dates, the marks and the moves make of a name.
  claim if every decision in decided.all {
    decision.choice is :move(_, _) | :drop | :keep
      or (decision.path != path
        and (decision.choice is :accept or decision.path != parent_of(path)))
  } {
    result == renaming.rename_in(folder, name, rule, terms, decided.moves_for(path))
  }

  given = decided.name_for(path)
  var named = match given {
    some(own) => renaming.check_given(own.name, terms)
    none => renaming.rename_in(folder, name, rule, terms, decided.moves_for(path))
  }

  has_unchecked_date = named.dates.any(date => date.to is none)
  if decided.accepts(path) { named.accept() }
  if named.has_flagged_dates() { return named }

  // The item won't be listed for its dates, so no closure day may hide in one that was accepted
  // unchecked, or that a rename has spread over folders.
  new_folder = decided.name_for(parent_of(path))
  may_be_spread = named.dates.is_empty() and (given is not none or new_folder is not none)
  if has_unchecked_date or may_be_spread {
    named.flag_possible_closure(new_folder?.name else folder, terms)
  }

  named
}

fn is_brought_by_keep(entry: Entry, path: Str, decided: Decisions) -> Bool {
  claim result == comes_with_a_keep(entry, path, decided)

  decided.keeps(path) or (entry.item is :folder(_) and decided.keeps_something_in(path))
}

// A link stays behind with a dropped item even if that's only on its way.
fn leads_to_a_drop(entry: Entry, decided: Decisions) -> Bool {
  entry.item is :link(_, _) and entry.way.any(path => decided.leaves_behind(path))
}

fn check_carried_out(decided: Decisions, plan: Plan) {
  claim if succeeds {
    every decision in decided.all { has_its_item(decision, plan) }
  }

  if decided.all.is_empty() { return }
  carried = Set.of(plan.steps.map(step => step.from))
  kept = Set.of(plan.kept_paths())
  dropped = Set.of(plan.left_behind.filter(left => left.reason is :dropped).map(left => left.path))

  prove every path: Text {
    if dropped.has(path) {
      any left in plan.left_behind { left.path == path and left.reason is :dropped }
    }
  }

  for at, decision in decided.all {
    invariant every done in decided.all[..at] {
      done.choice is :move(_, _) or has_its_item(done, plan)
    }

    is_found = match decision.choice {
      :drop => dropped.has(decision.path)
      :keep => kept.has(decision.path)
      :move(_, _) | :rename(_) | :accept => decision.path == "" or carried.has(decision.path)
    }

    if not is_found {
      fail BadDecision { line: decision.line, message: why_refused(decision, decided, plan) }
    }
  }

  followed = followed_moves(plan.steps)
  for decision in decided.all {
    if decision.choice is :move(_, _) and not followed.has(decision.line) {
      fail BadDecision { line: decision.line, message: "no name that's carried follows this move" }
    }
  }
}

// Returns the lines of the moves that some name follows.
fn followed_moves(steps: [Step]) -> Set<Int> {
  claim every line in result {
    any step in steps {
      any date in step.renaming.dates { date.move_line == line }
    }
  }

  var lines = Set<Int>()
  for step in steps {
    for date in step.renaming.dates {
      if date.move_line is some(line) { lines.add(line) }
    }
  }

  lines
}

fn why_refused(decision: Decision, decided: Decisions, plan: Plan) -> Text {
  path = decision.path
  if decided.leaves_behind(parent_of(path)) { return "\"{path}\" is inside a dropped folder" }
  if decision.choice is :keep { return "\"{path}\" {why_not_kept(path, plan)}" }
  "\"{path}\" is missing, or is left behind anyway"
}

// A refused run has no report, so this gives the reason that the report would have had.
fn why_not_kept(path: Str, plan: Plan) -> Text {
  if plan.steps.first_where(step => step.from == path) is some(step) {
    return if step.action is :make_folder(_) { "is a folder" } else { "would be carried anyway" }
  }

  places = paths_down_to(path)
  cause = plan.left_behind.first_where(
    left => left.reason is not :emptied and places.has(left.path)
  ) else return "is missing"
  "can't be kept. {report.explain_reason(cause.reason)}"
}
