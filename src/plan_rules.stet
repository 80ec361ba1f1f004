// The terms of the claims on `make`. They say again, apart from the code, what a plan has to hold.
part of plan

spec fn has_distinct_paths(steps: [Step]) -> Bool { steps.all_distinct(step => step.to) }

spec fn clashes_are_real(steps: [Step]) -> Bool {
  every step in steps {
    if step.is_contested {
      any other in steps { are_rivals(step, other) }
    }
  }
}

spec fn are_rivals(one: Step, other: Step) -> Bool {
  one.is_contested
    and other.is_contested
    and one.renaming.name == other.renaming.name
    and one.to != other.to
    and text_paths.are_siblings(one.to, other.to)
}

// An item of the old term that isn't in a dropped folder, and the rule for the dates in its name.
// If the marks empty it out, it's a source only if it's kept, or is a folder on a kept item's way.
spec data Source { path: [u8], folder_name: Text, entry: Entry, rule: Rule, is_emptied_out: Bool }

// All the sources below a folder. The other arguments say what holds inside it.
spec fn sources(
  folder: Folder,
  folder_name: Text,
  path: [u8],
  rule: Rule,
  is_emptied: Bool,
  terms: Terms,
  decided: Decisions,
) -> [Source] {
  claim every source in result {
    if source.is_emptied_out { comes_with_a_keep(source.entry, source.path, decided) }
  }

  folder.entries.flat_map(entry => {
    source = Source {
      path: joined(path, entry.name),
      folder_name,
      entry,
      rule: rule_under(mark_of(entry), rule, terms),
      is_emptied_out: is_emptied and not leads_to_a_treatment(entry),
    }

    if source.is_emptied_out and not comes_with_a_keep(source.entry, source.path, decided) {
      []
    } else if entry.item is :folder(inner) and is_wanted(source, decided) {
      [source] + sources(
        inner,
        entry.name,
        source.path,
        source.rule,
        is_emptied_under(inner.mark, is_emptied),
        terms,
        decided,
      )
    } else {
      [source]
    }
  })
}

spec fn sources_in_term(found: Survey, terms: Terms, decided: Decisions) -> [Source] {
  sources(found.top, "", "", rule_under(found.top.mark, :by_week, terms), false, terms, decided)
}

spec fn leads_to_a_treatment(entry: Entry) -> Bool {
  mark_of(entry).treatment is not none
    or (entry.item is :folder(folder)
      and any inner in folder.entries { leads_to_a_treatment(inner) })
}

spec fn comes_with_a_keep(entry: Entry, path: [u8], decided: Decisions) -> Bool {
  decisions.is_kept(path, decided)
    or (entry.item is :folder(_) and decisions.leads_to_a_keep(path, decided.all))
}

spec fn is_emptied_under(mark: Mark, inherited: Bool) -> Bool {
  if mark.treatment is some(treatment) { treatment is not :carry } else { inherited }
}

spec fn rule_under(mark: Mark, inherited: Rule, terms: Terms) -> Rule {
  if mark.dating is none { return inherited }
  if mark.dating is some(:from_landmark(name))
      and terms.from.landmarks.get(unicode.name_key(name)) is some(old_day)
      and terms.to.landmarks.get(unicode.name_key(name)) is some(new_day) {
    :from_landmark(old_day, new_day)
  } else {
    :by_week
  }
}

spec fn is_wanted(source: Source, decided: Decisions) -> Bool {
  source.path != report_name and not decisions.is_dropped(source.path, decided)
}

spec fn may_be_carried(source: Source, found: Survey, decided: Decisions) -> Bool {
  is_wanted(source, decided)
    and not leads_to_a_drop(source.entry, decided)
    and match source.entry.item {
      :file(file) => found.names_seen.get(file) == file.name_count
      :folder(_) | :link(:in_term(_) | :original(_), _) => true
      :link(:refused(_), _) | :special => false
    }
}

spec fn makes_the_same(action: Action, item: survey.Item) -> Bool {
  match action {
    :make_folder(mark) => item is :folder(folder) and folder.mark == mark
    :copy_file(file) => item is :file(surveyed) and surveyed == file
    :link_in_term(_) => item is :link(:in_term(_), _)
    :link_to_original(original, is_marked) => item is :link(:original(cleared), mark)
      and cleared == original
      and is_marked == (mark.treatment is not none)
  }
}

// The step has all the flags that `name_item` raises, and its name unless that's contested.
spec fn carries(step: Step, source: Source, terms: Terms, decided: Decisions) -> Bool {
  step.from == source.path
    and makes_the_same(step.action, source.entry.item)
    and step.is_kept == (source.is_emptied_out and source.entry.item is not :folder(_))
    and source.folder_name.size <= Size.max_items()  // as any real text is
    and name_item(
      source.folder_name, source.entry.name, step.from, source.rule, terms, decided,
    ) returns _
    and follows(
      step,
      name_item(source.folder_name, source.entry.name, step.from, source.rule, terms, decided),
    )
}

spec fn follows(step: Step, renamed: Renaming) -> Bool {
  step.renaming == renamed and is_named(step, renamed.name)
}

spec fn is_named(step: Step, name: Text) -> Bool {
  step.renaming.name == name and (step.is_contested or step.to.ends_with(name))
}

spec fn lists(left_behind: [LeftBehind], path: [u8]) -> Bool {
  any left in left_behind { left.path == path }
}

spec fn accounts_for(
  plan: Plan,
  source: Source,
  found: Survey,
  terms: Terms,
  decided: Decisions,
) -> Bool {
  if may_be_carried(source, found, decided) {
    any step in plan.steps { carries(step, source, terms, decided) }
  } else {
    lists(plan.left_behind, source.path)
  }
}

// A link's target is the end of its route, so it's never another link within the term.
spec fn leads_to_no_step(entry: Entry, steps: [Step]) -> Bool {
  entry.item is :link(:in_term(target), _)
    and target != ""
    and every step in steps { step.from != target or step.action is :link_in_term(_) }
}

// Whether the plan has what a decision is about.
spec fn has_its_item(decision: Decision, plan: Plan) -> Bool {
  match decision.choice {
    :move(_, _) => any step in plan.steps {
      any date in step.renaming.dates { date.move_line == decision.line }
    }
    :drop => any left in plan.left_behind { left.path == decision.path and left.reason is :dropped }
    :keep => any step in plan.steps { step.from == decision.path and step.is_kept }
    :rename(_) | :accept => decision.path == ""
      or any step in plan.steps { step.from == decision.path }
  }
}
