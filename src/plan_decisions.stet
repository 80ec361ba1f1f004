// Applies the user's decisions to a plan, and checks that none was passed over.
part of plan

// Names the item at `path`, which is called `name` and is in a folder called `folder`.
fn name_item(
  folder: Str,
  name: Str,
  path: Str,
  rule: Rule,
  terms: Terms,
  decided: Decisions,
) -> Renaming {
  if decided.name_for(path) is some(given) { return renaming.check_given(given.name, terms) }
  renaming.rename_in(folder, name, rule, terms, decided.moves_for(path))
}

// This looks at the finished plan, since a link can be left behind after it has been named.
fn check_carried_out(decided: Decisions, plan: Plan) {
  if decided.all.is_empty() { return }
  carried = Set.of(plan.steps.map(step => step.from))
  for decision in decided.all {
    if decision.path != "" and not carried.has(decision.path) {
      fail BadDecision { line: decision.line, message: why_not_carried(decision.path) }
    }
  }

  followed = Set.of(plan.steps.flat_map(step => step.dates.filter_map(date => date.move_line)))
  for decision in decided.all {
    if decision.choice is :move(_, _) and not followed.has(decision.line) {
      fail BadDecision { line: decision.line, message: "no name that's carried follows this move" }
    }
  }
}

fn why_not_carried(path: Str) -> Text { "\"{path}\" is missing, or is left behind anyway" }
