// The rule about an item that's named almost like a mark, such as the ".rollover.txt" that Notepad
// saves. If it counts, its folder may be student material. In the old term that stops the run
// (survey), since the folder would be copied. Anywhere else it rules out just the link (links).
import system { FileKind }
import unicode
import ./line_breaks
import ./marks { file_name }

pub fn is_misnamed(name: Str) -> Bool {
  lower = name.lower_ascii()
  name != file_name and (lower.starts_with(file_name) or lower is "rollover" | "rollover.txt")
}

// The one name to try in a folder that can be passed through, but not listed.
pub const likeliest_name = ".rollover.txt"

// The folder that holds the item. The first two are in the old term or in an original, so all that
// they hold could be opened from the new term.
pub type Setting =
  | unmarked
  | marked
  | on_the_way  // A link's path goes through it, whether it's marked or not.

// Whether an item with such a name counts as a misnamed mark. `read` is called only if need be.
pub fn counts<E>(kind: FileKind?, setting: Setting, read: fn() -> List<u8> fails E) -> Bool {
  match setting {
    // It may be the folder's only mark, so it counts whatever it says.
    :unmarked => kind != :folder

    // These may well hold something else of such a name, like an editor's backup or a script.
    :marked | :on_the_way => kind == :file and says_student(read())
  }
}

fn says_student(bytes: [u8]) -> Bool {
  // The file may be this program, which has such a line among its texts.
  if bytes.starts_with("\u{7f}ELF") { return false }

  // Without its NULs, the word is the same in UTF-8 and in UTF-16 of either byte order.
  bytes.split('\n').any(part => {
    if not may_have_the_word(part) { return false }
    text = part.filter(byte => byte != 0).utf8_lossy()
    unicode.split_where(text, line_breaks.is_break).any(is_student_line)
  })
}

// This is quick, even in a large archive.
fn may_have_the_word(bytes: [u8]) -> Bool {
  lower = bytes.lower_ascii()
  lower.contains("student") or lower.contains("s\0t\0u\0d\0e\0n\0t")
}

// What isn't ASCII is passed over, such as a byte order mark or a no-break space.
fn is_student_line(line: Str) -> Bool {
  line.bytes.filter(byte => byte < 0x80).trim().equals_no_case_ascii("student")
}
