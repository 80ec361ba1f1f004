// Decides what goes into the new term, and under what name. It touches no file.
import system
import unicode
import ./calendar { Day }
import ./clashes
import ./decisions { BadDecision, Decision, Decisions }
import ./links { Hazard, Original }
import ./marks { Mark }
import ./moves { Rule, Terms }
import ./renaming { Renaming }
import ./report
import ./survey { Entry, Folder, MarkError, Survey }
import ./text_paths { Name, is_below, is_within, join, joined, parent_of, paths_down_to }

part plan_arrivals, plan_decisions, plan_rules, plan_proofs

pub const report_name = "Rollover report.txt"

pub type Action =
  | make_folder(Mark)
  | copy_file(survey.File)
  | link_in_term(target: Text)  // from the top of the new term, once the plan is finished
  | link_to_original(Original, is_marked: Bool)

// One item of the new term. Its paths are relative to the tops of the two terms.
pub data Step {
  from: Text,
  to: Text,
  action: Action,
  is_kept: Bool,       // whether it's a file or a link that only a keep brings
  renaming: Renaming,  // the name that it wanted, and the flags about that name
  is_contested: Bool,  // whether another item wanted that name too
}

pub fn Step.needs_decision(self) -> Bool { @is_contested or @renaming.needs_decision() }

// Why something isn't carried over.
pub type Reason =
  | student_material
  | emptied
  | linked(Original)
  | hard_link
  | refused_link(Hazard)
  | target_left_behind
  | special_file
  | old_report
  | dropped

pub data LeftBehind { path: Text, reason: Reason }

// A folder's step comes before the steps for what's in it.
pub data Plan { top_mark: Mark, steps: List<Step> = [], left_behind: List<LeftBehind> = [] }

// Returns the old paths of the files and links that are kept.
pub fn Plan.kept_paths(self) -> List<Text> {
  claim every path: Text {
    result.has(path) == any step in @steps { step.is_kept and step.from == path }
  }

  @steps.filter(step => step.is_kept).map(step => step.from)
}

// A name that grows, by a longer month or a number, can pass Linux's limit. `path` is the old one.
pub data NameTooLong { path: Text }

const max_name_bytes = 255

pub fn is_too_long(name: Str) -> Bool { system.raw_name_bytes(name).size > max_name_bytes }

// A folder's old name, its paths, and what it passes down to its entries. The top has no name.
data Scope { name: Text, from: Text, to: Text, rule: Rule, is_emptied: Bool }

data Candidate {
  entry: read Entry,
  path: Text,
  action: Action,
  is_kept: Bool,
  rule: Rule,
  renaming: Renaming,
}

pub fn make(found: Survey, terms: Terms, decided: Decisions) -> Plan {
  // Each item that may be carried has a step, with its flags, and the others are listed as left
  // behind. So is a link within the term, if what it leads to has no step.
  claim if succeeds {
    every source in sources_in_term(found, terms, decided) {
      accounts_for(result, source, found, terms, decided)
        or (leads_to_no_step(source.entry, result.steps) and lists(result.left_behind, source.path))
    }
  }

  // There's no other step.
  claim if succeeds {
    every step in result.steps {
      any source in sources_in_term(found, terms, decided) {
        may_be_carried(source, found, decided) and carries(step, source, terms, decided)
      }
    }
  }

  // No two items of the new term have the same path.
  claim if succeeds { has_distinct_paths(result.steps) }

  // An item clashes only with another that arrives in its folder.
  claim if succeeds { clashes_are_real(result.steps) }

  // No item's dates span a dated closure unless it's up for a decision.
  claim if succeeds {
    every step in result.steps {
      every day: Day {
        if renaming.spans_closure(step.renaming.dates, day, terms) { step.needs_decision() }
      }
    }
  }

  // Whatever was decided, a date that's on a closure day is flagged as that.
  claim if succeeds {
    every step in result.steps {
      every date in step.renaming.dates { renaming.tells_of_closure(date, terms) }
    }
  }

  // No decision is passed over, and a renamed item has its new name unless that's contested.
  claim if succeeds {
    every decision in decided.all { has_its_item(decision, result) }
  }

  claim if succeeds {
    every decision in decided.all {
      every step in result.steps {
        if step.from == decision.path and decision.choice is :rename(name) { is_named(step, name) }
      }
    }
  }

  // What's kept arrives, as a file or a link, and no other is brought out of an emptied folder.
  claim if succeeds {
    every path: Text {
      decisions.is_kept(path, decided)
        == any step in result.steps { step.is_kept and step.from == path }
    }
  }

  claim if succeeds {
    every step in result.steps {
      if step.is_kept { step.action is not :make_folder(_) }
    }
  }

  mark = found.top.mark
  if mark.treatment is not (none | some(:carry)) {
    fail MarkError { path: marks.file_name, message: "the whole term can only be marked carry" }
  }

  scope = Scope {
    name: "",
    from: "",
    to: "",
    rule: rule_for(mark, "", :by_week, terms),
    is_emptied: false,
  }

  var targets = Set<Text>()
  targets.add("")  // A link may lead to the top.
  find_targets(found.top, "", false, found, decided, edit targets)
  var plan = plan_folder(found.top, scope, found, terms, decided, targets) catch NameTooLong(long) {
    given = decided.name_for(long.path) else fail long
    fail BadDecision {
      line: given.line,
      message: "the new name clashes, and is too long to number",
    }
  }

  prove has_targets_among(sources_in_term(found, terms, decided), found, decided, targets)
  plan.retarget_links()
  prove every step in plan.steps { step.action is :link_in_term(_) or targets.has(step.from) }
  check_carried_out(decided, plan)
  plan
}

// Points each link within the term at its target's new name.
fn Plan.retarget_links(edit self) {
  claim @left_behind == old @left_behind and @steps.size == old @steps.size
  claim every at, step in @steps { is_same_item((old @steps)[at], step) }
  claim if clashes_are_real(old @steps) { clashes_are_real(@steps) }

  var new_paths = Map.of(@steps, step => (step.from, step.to))
  new_paths[""] = ""
  for edit step in @steps {
    if step.action is :link_in_term(target) {
      step.action = :link_in_term(new_paths.get(target) else panic("a link's target arrives"))
    }
  }
}

// Plans all that's below a folder.
fn plan_folder(
  folder: Folder,
  scope: Scope,
  found: Survey,
  terms: Terms,
  decided: Decisions,
  targets: Set<Text>,
) -> Plan {
  spec wanted =
    sources(folder, scope.name, scope.from, scope.rule, scope.is_emptied, terms, decided)
  claim if succeeds {
    every source in wanted { is_planned(result, source, found, terms, decided, targets) }
  }

  claim if succeeds {
    every step in result.steps {
      any source in wanted {
        may_be_carried(source, found, decided) and carries(step, source, terms, decided)
      }
    }
  }

  claim if succeeds {
    has_distinct_paths(result.steps) and clashes_are_real(result.steps)
  }

  claim if succeeds {
    every step in result.steps { is_below(step.to, scope.to) }
  }

  var plan = Plan { top_mark: folder.mark }
  candidates = find_candidates(folder, scope, found, terms, decided, targets, edit plan.left_behind)
  steps = steps_for(candidates, scope)
  proof sources_by_branch(folder, scope, terms, decided)
  for index, candidate in candidates {
    invariant every entry in folder.entries {
      source = source_of(entry, scope, terms)
      if is_looked_at(entry, scope, decided) and not is_carried(source, found, decided, targets) {
        lists(plan.left_behind, source.path)
      }
    }

    invariant every done in candidates[..index] {
      every source in branch(done.entry, scope, terms, decided) {
        is_planned(plan, source, found, terms, decided, targets)
      }
    }

    invariant every done in plan.steps {
      any source in wanted {
        may_be_carried(source, found, decided) and carries(done, source, terms, decided)
      }
    }

    invariant every done in steps[..index] { plan.steps.has(done) }
    invariant every done in plan.steps {
      if done.is_contested {
        (any other in plan.steps { are_rivals(done, other) })
          or any other in steps { are_rivals(done, other) }
      }
    }

    invariant has_distinct_paths(plan.steps)
    invariant every done in plan.steps { is_below(done.to, scope.to) }
    invariant every done in plan.steps {
      any sibling in steps[..index] { is_within(done.to, sibling.to) }
    }

    step = steps[index]
    prove every done in plan.steps { not is_within(done.to, step.to) }
    plan.steps.push(step)
    if why_contents_stay(candidate.entry) is some(reason) {
      plan.left_behind.push(LeftBehind { path: step.from, reason })
    }

    :folder(inner) = candidate.entry.item else continue
    inner_scope = Scope {
      name: candidate.entry.name,
      from: step.from,
      to: step.to,
      rule: candidate.rule,
      is_emptied: is_emptied_in(inner, scope.is_emptied),
    }

    below = plan_folder(inner, inner_scope, found, terms, decided, targets)
    plan.steps.append(take below.steps)
    plan.left_behind.append(take below.left_behind)
  }

  plan
}

// Returns the entries that are carried over, in the order in which they may choose their names.
fn find_candidates(
  folder: Folder,
  scope: Scope,
  found: Survey,
  terms: Terms,
  decided: Decisions,
  targets: Set<Text>,
  edit left_behind: List<LeftBehind>,
) -> List<Candidate> {
  claim if succeeds {
    every entry in folder.entries {
      source = source_of(entry, scope, terms)
      if is_looked_at(entry, scope, decided) {
        if is_carried(source, found, decided, targets) {
          any candidate in result { identical(candidate.entry, entry) }
        } else {
          lists(left_behind, source.path)
        }
      }
    }
  }

  claim if succeeds {
    every candidate in result {
      any entry in folder.entries { is_candidate(candidate, entry, scope, found, terms, decided) }
    }
  }

  var candidates = List<Candidate>()
  for at, entry in folder.entries {
    invariant every done in folder.entries[..at] {
      source = source_of(done, scope, terms)
      if is_looked_at(done, scope, decided) {
        if is_carried(source, found, decided, targets) {
          any candidate in candidates { identical(candidate.entry, done) }
        } else {
          lists(left_behind, source.path)
        }
      }
    }

    invariant every candidate in candidates {
      any done in folder.entries[..at] {
        is_candidate(candidate, done, scope, found, terms, decided)
      }
    }

    path = join(scope.from, entry.name)
    match fate_of(entry, path, scope.is_emptied, found, decided, targets) {
      :emptied_out => {}
      :left(reason) => left_behind.push(LeftBehind { path, reason })
      :carried(action, is_kept) => {
        rule = rule_for(mark_of(entry), path, scope.rule, terms)
        renamed = name_item(scope.name, entry.name, path, rule, terms, decided)
        candidates.push(Candidate { entry, path, action, is_kept, rule, renaming: renamed })
      }
    }
  }

  // An item whose date is certain has the first claim on a name.
  candidates.sort_by(candidate => candidate.renaming.needs_decision())
  candidates
}

// Returns a step for each of one folder's candidates.
fn steps_for(candidates: [Candidate], scope: Scope) -> List<Step> {
  claim if succeeds {
    result.size == candidates.size and are_branches(result, scope.to)
  }

  claim if succeeds {
    every index, step in result { is_step_for(step, candidates[index]) }
  }

  // All the items that want one name are flagged for that, and no others are.
  spec wanted_names = candidates.map(candidate => candidate.renaming.name)
  claim if succeeds {
    every index, step in result { is_flagged_if_contested(step, wanted_names, index) }
  }

  claim if succeeds { clashes_are_real(result) }

  wanted = candidates.map(candidate => candidate.renaming.name)
  names = clashes.distinct_names(wanted)
  var demand = Map<Text, Int>()
  for at, name in wanted {
    invariant every other: Text { (demand.get(other) else 0) == wanted[..at].count_of(other) }

    demand.increment(name)
  }

  var steps = List<Step>()
  for index, candidate in candidates {
    invariant steps.size == index
    invariant every i in 0..index {
      Name.of(names[i]) is some(name) and steps[i].to == joined(scope.to, name)
    }

    name = Name.of(names[index]) else panic("a new name is blank or has a slash")
    (from, to) = (candidate.path, join(scope.to, name))
    if name != candidate.entry.name and is_too_long(name) { fail NameTooLong { path: from } }

    steps.push(Step {
      from,
      to,
      action: candidate.action,
      is_kept: candidate.is_kept,
      renaming: candidate.renaming,
      is_contested: demand.get(wanted[index]) != 1,
    })
  }

  prove every at in 0..steps.size {
    if steps[at].is_contested {
      any other in steps { are_rivals(steps[at], other) }
    }
  } by {
    has_a_rival(steps, wanted, scope.to, at)
  }

  steps
}

fn rule_for(mark: Mark, folder: Str, inherited: Rule, terms: Terms) -> Rule {
  claim if succeeds { result == rule_under(mark, inherited, terms) }

  match mark.dating {
    none => inherited
    some(:by_week) => :by_week
    some(:from_landmark(name)) => {
      days = [terms.from, terms.to].map(term => {
        term.landmarks.get(unicode.name_key(name)) else fail MarkError {
          path: join(folder, marks.file_name),
          message: "the calendar for {term.name} has no landmark named \"{name}\"",
        }
      })

      :from_landmark(days[0], days[1])
    }
  }
}
