// Takes paths apart and puts them together, as text. A path starts from the top of a term, or else
// is absolute, and has no ".", ".." or final slash. The top's own path is "". So is the root's, so
// that most of these work on both kinds. Those with `real` in their names are for paths that go to
// the disk, and spell the root "/".

// The name of one item in a folder.
pub type Name = Text where it.size > 0, not it.has('/')

pub spec fn joined(folder: [u8], name: [u8]) -> [u8] {
  if folder.size == 0 { name } else { folder + "/" + name }
}

// `folder` is in a term.
pub fn join(folder: Str, name: Str) -> Text {
  claim result == joined(folder, name)

  if folder == "" { name } else { "{folder}/{name}" }
}

// Returns the absolute path of what `path` names from `folder`.
pub fn real_join(folder: Str, path: Str) -> Text {
  if path == "" { folder } else { "{folder.trim_suffix("/")}/{path}" }
}

pub fn last_name(path: Str) -> Str { path.cut_last('/').1 else path }

// It's "" for an item at the top of a term, or in the root folder.
pub fn parent_of(path: Str) -> Text {
  claim every folder: Text {
    if folder != "" { is_within(result, folder) == is_below(path, folder) }
  }

  path.first_bytes(path.find_last('/') else 0)
}

pub fn real_parent(path: Str) -> Text {
  folder = parent_of(path)
  if folder == "" { "/" } else { folder }
}

// Returns a path and those above it, as "a/b" and "a", but not the top or the root.
pub fn paths_down_to(path: Str) -> List<Text> {
  claim every place: Text {
    result.has(place) == (place != "" and is_within(path, place))
  }

  var paths = List<Text>(), at: Text = path
  while at != "" {
    invariant every place: Text {
      (paths.has(place) or (place != "" and is_within(at, place)))
        == (place != "" and is_within(path, place))
    }

    paths.push(at)
    at = parent_of(at)
  }

  paths
}

// Returns the rest of a path after a folder, which is "" for the folder itself, or none if the path
// is outside it.
pub fn path_from(folder: Str, path: Str) -> Str? {
  claim (result is not none) == is_within(path, folder)

  if folder == "" { return path }
  rest = try path.strip_prefix(folder)
  if rest == "" { rest } else { rest.strip_prefix("/") }
}

test path_from {
  "a", "a"     => ""
  "a", "a/b/c" => "b/c"
  "a", "ab"    => none
  "a/b", "a"   => none
  "/a", "/a/b" => "b"
  "", "a/b"    => "a/b"
}

pub fn lies_within(path: Str, folder: Str) -> Bool { path_from(folder, path) is not none }

// Returns what a link at `link` has to hold to reach `target`. Both start from the same folder.
pub fn relative_path(link: Str, target: Str) -> Text {
  var folders = link.split('/').list()
  _ = folders.pop()
  names = target.split('/').filter(name => name != "")
  var common = 0
  while common < folders.size and names.get(common) == folders[common] { common += 1 }
  path = "../".repeat(folders.size - common) + names[common..].join("/")
  if path == "" { "." } else { path.trim_suffix("/") }
}

test relative_path {
  "link", "a/b"       => "a/b"
  "a/b/link", "a/c/d" => "../c/d"
  "a/b/link", "a/b"   => "."
  "a/b/link", ""      => "../.."
  "a/link", "ab/a"    => "../ab/a"
}

// Whether a path is inside this folder, at any depth.
pub spec fn is_below(path: [u8], folder: [u8]) -> Bool {
  path.size > folder.size
    and (folder.size == 0 or (path[..folder.size] == folder and path[folder.size] == '/'))
}

pub spec fn is_within(path: [u8], folder: [u8]) -> Bool { path == folder or is_below(path, folder) }

pub spec fn are_siblings(one: [u8], other: [u8]) -> Bool {
  any folder: [u8] {
    (any name: Name { one == joined(folder, name) })
      and any name: Name { other == joined(folder, name) }
  }
}

pub proof fn stays_below(path: [u8], folder: [u8], name: Name) {
  about is_within(path, joined(folder, name))
  claim if is_within(path, joined(folder, name)) { is_below(path, folder) }
}

// Two items of a folder, with all that's in them, have no path in common.
pub proof fn branches_are_apart(path: [u8], folder: [u8], one: Name, other: Name) {
  about is_within(path, joined(folder, one)), joined(folder, other)
  claim if is_within(path, joined(folder, one)) and is_within(path, joined(folder, other)) {
    one == other
  }
}
