// What the functions that `make` calls promise each other.
part of plan

// Whether the steps differ at most in a link's target.
spec fn is_same_item(before: Step, after: Step) -> Bool {
  after == Step { ..before, action: after.action }
    and (after.action == before.action
      or (before.action is :link_in_term(_) and after.action is :link_in_term(_)))
}

// Whether a source arrives, given the targets that were found.
spec fn is_carried(source: Source, found: Survey, decided: Decisions, targets: Set<Text>) -> Bool {
  may_be_carried(source, found, decided)
    and if source.entry.item is :link(:in_term(target), _) { targets.has(target) }
}

// Whether the plan has a step for a source that arrives, or lists one that doesn't.
spec fn is_planned(
  plan: Plan,
  source: Source,
  found: Survey,
  terms: Terms,
  decided: Decisions,
  targets: Set<Text>,
) -> Bool {
  if is_carried(source, found, decided, targets) {
    any step in plan.steps { carries(step, source, terms, decided) }
  } else {
    lists(plan.left_behind, source.path)
  }
}

// `make` claims that a link is left behind only if its target has no step, so `find_targets` must
// miss no target. This says that it has missed none of these sources.
spec fn has_targets_among(
  all: [Source],
  found: Survey,
  decided: Decisions,
  targets: Set<Text>,
) -> Bool {
  every source in all {
    if may_be_carried(source, found, decided) and source.entry.item is not :link(:in_term(_), _) {
      any path in targets { path == source.path }
    }
  }
}

// The invariant of `find_targets`: it has missed nothing in this entry or below it. A source also
// has a rule for dates and its folder's name, which have no bearing on whether it arrives.
// `find_targets` doesn't know those, so this is said for all of them.
spec fn has_targets_of_branch(
  entry: Entry,
  folder_path: [u8],
  is_emptied: Bool,
  found: Survey,
  decided: Decisions,
  targets: Set<Text>,
) -> Bool {
  every scope: Scope {
    every terms: Terms {
      if scope.from == folder_path
          and scope.is_emptied == is_emptied
          and is_looked_at(entry, scope, decided) {
        has_targets_among(branch(entry, scope, terms, decided), found, decided, targets)
      }
    }
  }
}

// The claim of `find_targets`: it has missed nothing below this folder, again whatever the names
// and rules.
spec fn has_targets_below(
  folder: Folder,
  path: [u8],
  is_emptied: Bool,
  found: Survey,
  decided: Decisions,
  targets: Set<Text>,
) -> Bool {
  every name: Text {
    every rule: Rule {
      every terms: Terms {
        all = sources(folder, name, path, rule, is_emptied, terms, decided)
        has_targets_among(all, found, decided, targets)
      }
    }
  }
}

// Leads from that invariant to that claim, since a folder's sources are its entries' branches.
proof fn targets_by_branch(
  folder: Folder,
  path: Text,
  is_emptied: Bool,
  found: Survey,
  decided: Decisions,
  targets: Set<Text>,
) {
  require every entry in folder.entries {
    has_targets_of_branch(entry, path, is_emptied, found, decided, targets)
  }

  claim has_targets_below(folder, path, is_emptied, found, decided, targets)

  prove every name: Text {
    every rule: Rule {
      every terms: Terms {
        all = sources(folder, name, path, rule, is_emptied, terms, decided)
        has_targets_among(all, found, decided, targets)
      }
    }
  } by {
    sources_by_branch(folder, Scope { name, from: path, to: "", rule, is_emptied }, terms, decided)
  }
}

spec fn source_of(entry: Entry, scope: Scope, terms: Terms) -> Source {
  Source {
    path: joined(scope.from, entry.name),
    folder_name: scope.name,
    entry,
    rule: rule_under(mark_of(entry), scope.rule, terms),
    is_emptied_out: scope.is_emptied and not leads_to_a_treatment(entry),
  }
}

spec fn is_looked_at(entry: Entry, scope: Scope, decided: Decisions) -> Bool {
  not scope.is_emptied
    or leads_to_a_treatment(entry)
    or comes_with_a_keep(entry, joined(scope.from, entry.name), decided)
}

// One entry, and all the sources below it.
spec fn branch(entry: Entry, scope: Scope, terms: Terms, decided: Decisions) -> [Source] {
  source = source_of(entry, scope, terms)
  if entry.item is :folder(inner) and is_wanted(source, decided) {
    [source] + sources(
      inner,
      entry.name,
      source.path,
      source.rule,
      is_emptied_under(inner.mark, scope.is_emptied),
      terms,
      decided,
    )
  } else {
    [source]
  }
}

proof fn sources_by_branch(folder: Folder, scope: Scope, terms: Terms, decided: Decisions) {
  spec all = sources(folder, scope.name, scope.from, scope.rule, scope.is_emptied, terms, decided)
  claim every source in all {
    any entry in folder.entries {
      is_looked_at(entry, scope, decided)
        and any other in branch(entry, scope, terms, decided) { identical(other, source) }
    }
  }

  claim every entry in folder.entries {
    if is_looked_at(entry, scope, decided) {
      every source in branch(entry, scope, terms, decided) {
        any other in all { identical(other, source) }
      }
    }
  }
}

spec fn is_candidate(
  candidate: Candidate,
  entry: Entry,
  scope: Scope,
  found: Survey,
  terms: Terms,
  decided: Decisions,
) -> Bool {
  source = source_of(entry, scope, terms)
  identical(candidate.entry, entry)
    and candidate.path == source.path
    and is_looked_at(entry, scope, decided)
    and may_be_carried(source, found, decided)
    and makes_the_same(candidate.action, entry.item)
    and candidate.is_kept == (source.is_emptied_out and entry.item is not :folder(_))
    and candidate.rule == source.rule
    and name_item(scope.name, entry.name, candidate.path, source.rule, terms, decided) returns _
    and candidate.renaming
      == name_item(scope.name, entry.name, candidate.path, source.rule, terms, decided)
}

// Whether the steps are different items of this folder.
spec fn are_branches(steps: [Step], folder: [u8]) -> Bool {
  (every step in steps {
    any name: Name { step.to == joined(folder, name) }
  }) and has_distinct_paths(steps)
}

spec fn is_step_for(step: Step, candidate: Candidate) -> Bool {
  step.from == candidate.path
    and step.action == candidate.action
    and step.is_kept == candidate.is_kept
    and follows(step, candidate.renaming)
}

spec fn is_flagged_if_contested(step: Step, wanted: [Text], index: Int) -> Bool {
  0 <= index < wanted.size
    and step.is_contested == (wanted.count_of(wanted[index]) > 1)
    and step.renaming.name == wanted[index]
}

proof fn has_a_rival(steps: [Step], wanted: [Text], folder: [u8], at: Int) {
  require 0 <= at < steps.size and steps.size == wanted.size and are_branches(steps, folder)
  require every index, step in steps { is_flagged_if_contested(step, wanted, index) }
  claim if steps[at].is_contested {
    any other in steps { are_rivals(steps[at], other) }
  }
}
