// Compares a whole rollover with a model that's written from the tickets, on one small tree.
import file_details
import io
import system { FakeDisk }
import ./build
import ./decisions_file
import ./fake_disk { put }
import ./plan
import ./privacy { Places }
import ./report { section_in }
import ./samples { fall_to_spring }
import ./survey

with Fs, Disk, FileInfo, FileControl = FakeDisk.new()

// In order of old name, and a folder comes before what's in it.
table Spot | folder: Str      | called: Str {
  outer    | ""               | "A"
  late     | "A/"             | "Dec 15"
  inner    | "A/"             | "Sep 21"
  deep     | "A/Sep 21/"      | "Sep 22"
  cases    | ""               | "Cases"
  ana      | "Cases/"         | "Ana"
  monday   | ""               | "Sep 21"
  tuesday  | ""               | "Sep 22"
  sheets   | ""               | "Sheets"  // emptied
  form     | "Sheets/"        | "Dec 15"
  event    | "Sheets/"        | "Sep 21"
  blank    | "Sheets/Sep 21/" | "Sep 22"
  filled   | "Sheets/"        | "Sep 22"
  latest   | "Sheets/"        | "link"
  link     | ""               | "link"
  shortcut | ""               | "shortcut"
}

fn Spot.is_folder(self) -> Bool { self is :outer | :inner | :cases | :sheets | :event }

fn Spot.is_emptied_out(self) -> Bool { @folder.starts_with("Sheets/") }

table target_of(spot: Spot) -> Spot? {
  :link     => :late
  :latest   => :form
  :shortcut => :blank
  else      => none
}

fn Spot.path(self) -> Text { "{@folder}{@called}" }

fn Spot.holds(self, other: Spot) -> Bool { "{other.path()}/".starts_with("{@path()}/") }

table OldDay | iso: Str     | written: Str | usual: Str {
  monday     | "2026-09-21" | "Sep 21"     | "Feb 15"
  tuesday    | "2026-09-22" | "Sep 22"     | "Feb 16"
  guess      | "2026-12-15" | "Dec 15"     | "May 4"
}

table NewDay | iso: Str     | written: Str {
  closed     | "2027-02-15" | "Feb 15"
  open       | "2027-02-16" | "Feb 16"
  recess     | "2027-03-16" | "Mar 16"
}

type Line =
  | move(OldDay, NewDay, Spot?)
  | rename(Spot, NewDay)
  | drop(Spot)
  | accept(Spot)
  | keep(Spot)

type Lines = List<Line> where it.size <= 6

fn Line.text(self) -> Text {
  match self {
    :move(from, to, none) => "move {from.iso} to {to.iso}"
    :move(from, to, some(spot)) => "move {from.iso} to {to.iso} in {spot.path()}"
    :rename(spot, day) => "rename {spot.path()} => {day.written}"
    :drop(spot) => "drop {spot.path()}"
    :accept(spot) => "accept {spot.path()}"
    :keep(spot) => "keep {spot.path()}"
  }
}

fn Line.spot(self) -> Spot? {
  match self {
    :move(_, _, spot) => spot
    :rename(spot, _) | :drop(spot) | :accept(spot) | :keep(spot) => spot
  }
}

fn is_carried(spot: Spot, lines: [Line]) -> Bool {
  if target_of(spot) is some(target) and not is_carried(target, lines) { return false }
  spot != :ana
    and not lines.any(line => line is :drop(dropped) and dropped.holds(spot))
    and (not spot.is_emptied_out() or lines.any(line => line is :keep(kept) and spot.holds(kept)))
}

fn given_day(spot: Spot, lines: [Line]) -> NewDay? {
  for line in lines {
    if line is :rename(renamed, day) and renamed == spot { return day }
  }

  none
}

fn followed_move(spot: Spot, lines: [Line]) -> Line? {
  if not is_carried(spot, lines) or given_day(spot, lines) is not none { return none }
  covering = lines.filter(line => {
    line is :move(from, _, place) and from.written == spot.called and place?.holds(spot) != false
  })

  covering.max_by(line => line.spot()?.path().size else 0)
}

fn is_refused(lines: [Line]) -> Bool {
  for at, line in lines {
    others = lines[..at] + lines[at + 1..]
    for other in others.filter(other => other.spot() == line.spot()) {
      if line is :drop(_) or (line is :rename(_, _) and other is :rename(_, _)) { return true }
      if line is :move(day, _, _) and other is :move(other_day, _, _) and day == other_day {
        return true
      }
    }

    if line is :keep(spot) {
      if spot.is_folder() or is_carried(spot, others) or others.has(line) { return true }
      if not is_carried(spot, lines) { return true }
    } else if line.spot() is some(spot) and not is_carried(spot, others) {
      return true
    }

    if line is :move(_, _, _) and not Spot.all.any(spot => followed_move(spot, lines) == line) {
      return true
    }
  }

  false
}

// The name that an item wants, and whether it has a line about its date.
data Wish { name: Text, has_line: Bool }

fn wish_of(spot: Spot, lines: [Line]) -> Wish {
  var name: Text = spot.called
  if OldDay.all.first_where(day => day.written == spot.called) is some(day) { name = day.usual }
  if followed_move(spot, lines) is some(:move(_, to, _)) { name = to.written }
  if given_day(spot, lines) is some(day) { name = day.written }
  has_line = name == "Feb 15" or (name is "Mar 16" | "May 4" and not lines.has(:accept(spot)))
  Wish { name, has_line }
}

// Returns the items that want this one's name, in the order in which they get it.
fn rivals(spot: Spot, lines: [Line]) -> List<Spot> {
  Spot.all
    .filter(other => other.folder == spot.folder and is_carried(other, lines))
    .filter(other => wish_of(other, lines).name == wish_of(spot, lines).name)
    .sorted_by(other => wish_of(other, lines).has_line)
}

fn new_path(spot: Spot, lines: [Line]) -> Text {
  Spot.all
    .filter(above => above.holds(spot))
    .map(above => {
      rank = rivals(above, lines).find(above) else panic("it's carried")
      wish_of(above, lines).name + if rank == 0 { "" } else { " ({rank + 1})" }
    })
    .join("/")
}

fn roll(lines: [Line]) {
  for spot in Spot.all.filter(spot => not spot.is_folder() and target_of(spot) is none) {
    put(spot.path(), spot.path())
  }

  put("Cases/.rollover", "student")
  put("Sheets/.rollover", "empty")
  file_details.make_symlink("A/Dec 15", "old/link")
  file_details.make_symlink("Dec 15", "old/Sheets/link")
  file_details.make_symlink("Sheets/Sep 21/Sep 22", "old/shortcut")
  terms = fall_to_spring()
  old_top = io.Folder.open_to_read("old")
  decided = decisions_file.parse(lines.map(line => line.text()).join("\n"), terms, _ => false)
  rollover = plan.make(survey.survey(old_top, "/here/old"), terms, decided)
  places = Places { old_term: "/here/old", new_parent: "/here" }
  _ = build.create(rollover, terms, old_top, io.Folder.open_to_edit("."), "new", places)
}

fn expect_as_modeled(lines: [Line]) {
  if is_refused(lines) {
    expect roll(lines) fails BadDecision { .. }
    return
  }

  roll(lines)
  carried = Spot.all.filter(spot => is_carried(spot, lines))
  made = io
    .walk("new", _ => true)
    .map(entry => entry.name)
    .filter(path => path != plan.report_name and not path.ends_with("/.rollover"))
  expect made.sorted() == carried.map(spot => new_path(spot, lines)).sorted()

  saved = io.read_text("new/{plan.report_name}")
  listed = section_in(saved, "Needs a decision")
  for spot in carried {
    path = new_path(spot, lines)
    expect listed.contains("\n  {path}\n")
      == (wish_of(spot, lines).has_line or rivals(spot, lines).size > 1)
    if not spot.is_folder() {
      expect io.read_text(system.any_path("new/{path}")) == (target_of(spot) else spot).path()
    }
  }

  expect listed.count("a CLOSURE DAY")
    == carried.count(spot => wish_of(spot, lines).name == "Feb 15")

  kept = Spot.all.filter(spot => lines.has(:keep(spot))).map(spot => "    Kept {spot.path()}\n")
  expect saved.count("Kept ") == kept.size
  if kept.size > 0 {
    expect saved.contains("  Sheets\n    The folder was emptied.\n{kept.sorted().join("")}")
  }
}

test "any decisions are carried out as the model says, or refused" (lines: Lines) {
  expect_as_modeled(lines)
}

// Most drawn lists are refused, so this keeps each line that can join those before it.
test "a long list of decisions that fit together is carried out as the model says" (
  drawn: List<Line>,
) {
  var lines = List<Line>()
  for line in drawn {
    if not is_refused(lines + [line]) { lines.push(line) }
  }

  expect_as_modeled(lines)
}

// Few drawn keeps can be carried out, so this starts with some.
test "decisions about what's kept are carried out as the model says" (drawn: List<Line>) {
  var lines: List<Line> = [:keep(:blank), :keep(:form), :keep(each(:filled, :latest))]
  for line in drawn {
    if not is_refused(lines + [line]) { lines.push(line) }
  }

  expect_as_modeled(lines)
}
