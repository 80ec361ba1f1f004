// Keeps apart the items of one folder that want the same name.
import ./words
import ./written_dates

// Returns a name for each item. The first to want a name gets it, and the others get a number.
pub fn distinct_names(wanted: [Text]) -> List<Text> {
  // Every item gets a name, and no two get the same one.
  claim result.size == wanted.size
  claim every i in 0..result.size {
    every j in 0..i { result[i] != result[j] }
  }

  // An item loses the name that it wants only to an earlier item that wants it too.
  claim every i in 0..wanted.size { result[i] == wanted[i] or wanted[..i].has(wanted[i]) }

  all_wanted = Set.of(wanted)
  var names = List<Text>(), taken = Set<Text>()
  for at, name in wanted {
    invariant every i in 0..at { taken.has(names[i]) }

    invariant every i in 0..at { names[i] == wanted[i] or wanted[..i].has(wanted[i]) }
    invariant every other in taken {
      if all_wanted.has(other) { wanted[..at].has(other) }
    }

    chosen = if taken.has(name) { first_free(name, taken, all_wanted) } else { name }
    taken.add(chosen)
    names.push(chosen)
  }

  names
}

fn first_free(name: Str, taken: Set<Text>, wanted: Set<Text>) -> Text {
  claim not taken.has(result) and not wanted.has(result)

  var number = 2
  loop {
    candidate = numbered(name, number)
    if not taken.has(candidate) and not wanted.has(candidate) { return candidate }
    number += 1
  }
}

// The number goes before the extension, so that the file still opens in its program.
fn numbered(name: Str, number: Int) -> Text {
  (stem, suffix) = name.cut_last('.')
  if stem != "" and suffix is some(extension) and is_extension(extension) {
    "{stem} ({number}).{extension}"
  } else {
    "{name} ({number})"
  }
}

// The ends of "9.15.26-Finals", "Sept. 15th" and "15th.Sep" aren't extensions.
fn is_extension(text: Str) -> Bool {
  first = words.split(text).items.first() else return false
  is_word = first.text.to_int() is none and written_dates.month_name(first) is none
  not text.has(' ') and (is_word or text.lower_ascii() is "7z" | "3gp")
}

test numbered {
  "May 4.docx", 2      => "May 4 (2).docx"
  "5.4.27", 3          => "5.4.27 (3)"
  "Feb. 9th", 2        => "Feb. 9th (2)"
  "05.04.27-Finals", 2 => "05.04.27-Finals (2)"
  ".may4", 2           => ".may4 (2)"
}

test "a number goes after the whole of a dotted date, and before an extension" {
  for date in ["5.4.27", "2027.05.04", "May.4th", "4.May.2027", "4th.May", "4.May2027"] {
    for title in ["", "-Finals", "_finals", "Finals", " Finals"] {
      for extension in ["", ".pdf", ".DOCX", ".mp4", ".7z"] {
        expect numbered("{date}{title}{extension}", 2) == "{date}{title} (2){extension}"
      }
    }
  }
}

test "a number doesn't take the name that a later item wants" {
  expect distinct_names(["a.pdf", "a.pdf", "a (2).pdf", "a.pdf", "b"])
    == ["a.pdf", "a (3).pdf", "a (2).pdf", "a (4).pdf", "b"]
}
