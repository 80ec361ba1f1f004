// The decisions that the user has recorded, found by the old paths that they're about.
import ./calendar { Day }
import ./moves { ChosenDay }
import ./text_paths { is_below, parent_of, paths_down_to }

pub type Choice = move(from: Day, to: Day) | rename(name: Text) | drop | accept | keep

// One line of the file. The path is "" for a move that covers the whole term.
pub data Decision { line: Int, path: Text, choice: Choice }

// A decision can't be carried out, so the run is refused.
pub data BadDecision { line: Int, message: Text }

pub type Decisions {
  pub readonly all: List<Decision> = [],
  by_path: Map<Text, List<Decision>> = Map(),
  above_kept: Set<Text> = Set(),
}
  // Each decision is found under its own path, and nothing else is.
  claim every decision in @all {
    @by_path.get(decision.path) is some(found) and found.has(decision)
  }
  claim every path, found in @by_path {
    every decision in found { decision.path == path and @all.has(decision) }
  }

  // `above_kept` has the folders on the way to each keep's path, and no others.
  claim every folder: Text { @above_kept.has(folder) == leads_to_a_keep(folder, @all) }

  // No item has two names.
  claim every one in @all {
    every other in @all {
      if one.path == other.path and one.choice is :rename(_) and other.choice is :rename(_) {
        one == other
      }
    }
  }

pub fn Decisions.new() -> Decisions { Decisions {} }

// Both are about one path.
table conflict(one: Choice, other: Choice) -> Bool {
  :drop         | _                   => true
  _             | :drop               => true
  :move(day, _) | :move(other_day, _) => day == other_day
  :rename(_)    | :rename(_)          => true
  :keep         | :keep               => true
  _             | _                   => false
}

pub fn Decisions.add(edit self, decision: Decision) {
  claim if succeeds { @all == old @all + [decision] }

  if @about(decision.path).first_where(other => conflict(other.choice, decision.choice))
      is some(earlier) {
    fail BadDecision { line: decision.line, message: "this conflicts with line {earlier.line}" }
  }

  if decision.choice is :keep { @above_kept.extend(paths_down_to(parent_of(decision.path))) }
  @by_path.get_or_insert(decision.path, []).push(decision)
  @all.push(decision)
}

fn Decisions.about(self, path: Str) -> [Decision] { @by_path.get(path) else [] }

pub spec fn is_dropped(path: [u8], decided: Decisions) -> Bool {
  any decision in decided.all { decision.choice is :drop and decision.path == path }
}

pub fn Decisions.drops(self, path: Str) -> Bool {
  claim result == is_dropped(path, self)

  @about(path).any(decision => decision.choice is :drop)
}

pub fn Decisions.accepts(self, path: Str) -> Bool {
  claim result == any decision in @all { decision.choice is :accept and decision.path == path }

  @about(path).any(decision => decision.choice is :accept)
}

pub spec fn is_kept(path: [u8], decided: Decisions) -> Bool {
  any decision in decided.all { decision.choice is :keep and decision.path == path }
}

pub fn Decisions.keeps(self, path: Str) -> Bool {
  claim result == is_kept(path, self)

  @about(path).any(decision => decision.choice is :keep)
}

pub spec fn leads_to_a_keep(folder: [u8], all: [Decision]) -> Bool {
  folder.size > 0
    and any decision in all { decision.choice is :keep and is_below(decision.path, folder) }
}

pub fn Decisions.keeps_something_in(self, folder: Str) -> Bool {
  claim result == leads_to_a_keep(folder, @all)

  @above_kept.has(folder)
}

// Whether a path is dropped, or is inside a folder that is.
pub fn Decisions.leaves_behind(self, path: Str) -> Bool {
  paths_down_to(path).any(place => @drops(place))
}

// The name that the user gave an item, on this line.
pub data GivenName { name: Text, line: Int }

pub fn Decisions.name_for(self, path: Str) -> GivenName? {
  claim every decision in @all {
    if decision.path == path and decision.choice is :rename(name) {
      result is some(given) and given.name == name
    }
  }

  claim if result is not none {
    any decision in @all { decision.path == path and decision.choice is :rename(_) }
  }

  for decision in @about(path) {
    if decision.choice is :rename(name) { return GivenName { name, line: decision.line } }
  }

  none
}

// Returns the moves that cover an item's name, the nearest first.
pub fn Decisions.moves_for(self, path: Str) -> List<ChosenDay> {
  var chosen = List<ChosenDay>()
  if @all.is_empty() { return chosen }
  for place in paths_down_to(path) + [""] {
    for decision in @about(place) {
      if decision.choice is :move(from, to) {
        chosen.push(ChosenDay { from, to, line: decision.line })
      }
    }
  }

  chosen
}
