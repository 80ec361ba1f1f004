// Decides whether all who can open the new term could also list what its saved report names.
import io
import ./gates { Gate, Right }
import ./permissions
import ./report { Names }
import ./text_paths { lies_within, parent_of, paths_down_to }

// The real, absolute paths of the old term, and of the folder that the new one is made in.
pub data Places { old_term: Text, new_parent: Text }

// The folders in `new_top` have their final permissions. `owner` is the report's.
pub fn must_be_private(
  names: Names,
  old_top: io.Folder,
  new_top: io.Folder,
  places: Places,
  owner: Int,
) -> Bool {
  readers = Readers {
    gate: permissions.gate_of(new_top, :enter),
    exempt: [root_user, owner],
    new_parent: places.new_parent,
  }

  can_reach_old_term = names.in_old_term.is_empty()
    or paths_down_to(places.old_term).all(path => readers.have_in_parent(:enter, path))

  not (can_reach_old_term
    and readers.can_list_below(old_top, names.in_old_term)
    and readers.can_list_below(new_top, names.in_new_term)
    and Set.of(names.absolute).all(path => readers.can_list_from_root(path)))
}

const root_user = 0

// Those who can open the new term. The exempt can read the report, whatever its mode.
type Readers { gate: Gate, exempt: List<Int>, new_parent: Text }

fn Readers.pass(self, gate: Gate) -> Bool { @gate.leads_through(gate, @exempt) }

// Whether they can list every name in these paths, which start from `top`.
fn Readers.can_list_below(self, top: io.Folder, paths: [Text]) -> Bool {
  var needs = Set<(Right, Text)>()
  for folder in Set.of(paths.map(parent_of)) {
    needs.add((:list, folder))
    for path in paths_down_to(folder) {
      for right in Right.all { needs.add((right, parent_of(path))) }
    }
  }

  needs.all(((right, folder)) => @pass(gate_at(top, folder, right)))
}

fn Readers.can_list_from_root(self, path: Str) -> Bool {
  paths_down_to(path).all(item => @have_in_parent(:list, item))
    and paths_down_to(parent_of(path)).all(folder => @have_in_parent(:enter, folder))
}

// Whether they have this right in the folder that holds an absolute path.
fn Readers.have_in_parent(self, right: Right, path: Str) -> Bool {
  // They come to the report through the folders above it, so they can enter those, and know their
  // names.
  if @is_on_their_way(path) { return true }
  parent = parent_of(path)
  if @is_on_their_way(parent) and right is :enter { return true }

  {
    (root, folder) = (io.Folder.open_to_read("/"), parent.trim_prefix("/"))
    gate = gate_at(root, folder, right)
    @pass(gate)
      or (@is_on_their_way(parent) and gate_at(root, folder, :enter).leads_through(gate, @exempt))
  } catch io.Error { reason: :denied | :missing, .. } {
    false
  }
}

fn Readers.is_on_their_way(self, folder: Str) -> Bool { lies_within(@new_parent, folder) }

fn gate_at(top: io.Folder, path: Str, right: Right) -> Gate {
  if path == "" { return permissions.gate_of(top, right) }
  permissions.gate_of(top.subfolder(path), right)
}
