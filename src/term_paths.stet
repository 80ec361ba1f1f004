// Paths from the top of a term, whose own path is "".

// The name of one item in a folder.
pub type Name = Text where it.size > 0, not it.has('/')

pub spec fn joined(folder: [u8], name: [u8]) -> [u8] {
  if folder.size == 0 { name } else { folder + "/" + name }
}

pub fn join(folder: Str, name: Str) -> Text {
  claim result == joined(folder, name)

  if folder == "" { name } else { "{folder}/{name}" }
}

// It's "" for an item at the top of a term, or in the root folder.
pub fn parent_of(path: Str) -> Text {
  claim every folder: Text {
    if folder != "" { is_within(result, folder) == is_below(path, folder) }
  }

  path.first_bytes(path.find_last('/') else 0)
}

// Returns a path and those above it, as "a/b" and "a", but not the top or the root.
pub fn paths_down_to(path: Str) -> List<Text> {
  claim every place: Text {
    result.has(place) == (place != "" and is_within(path, place))
  }

  var paths = List<Text>(), at: Text = path
  while at != "" {
    invariant every place: Text {
      (paths.has(place) or (place != "" and is_within(at, place)))
        == (place != "" and is_within(path, place))
    }

    paths.push(at)
    at = parent_of(at)
  }

  paths
}

// Whether a path is inside this folder, at any depth.
pub spec fn is_below(path: [u8], folder: [u8]) -> Bool {
  path.size > folder.size
    and (folder.size == 0 or (path[..folder.size] == folder and path[folder.size] == '/'))
}

pub spec fn is_within(path: [u8], folder: [u8]) -> Bool { path == folder or is_below(path, folder) }

pub spec fn are_siblings(one: [u8], other: [u8]) -> Bool {
  any folder: [u8] {
    (any name: Name { one == joined(folder, name) })
      and any name: Name { other == joined(folder, name) }
  }
}

pub proof fn stays_below(path: [u8], folder: [u8], name: Name) {
  about is_within(path, joined(folder, name))
  claim if is_within(path, joined(folder, name)) { is_below(path, folder) }
}

// Two items of a folder, with all that's in them, have no path in common.
pub proof fn branches_are_apart(path: [u8], folder: [u8], one: Name, other: Name) {
  about is_within(path, joined(folder, one)), joined(folder, other)
  claim if is_within(path, joined(folder, one)) and is_within(path, joined(folder, other)) {
    one == other
  }
}
