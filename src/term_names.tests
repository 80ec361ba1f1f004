// Renames items that have a term's name: in full, with a short year, and beside the new term.
import ./calendar { date_of }
import ./renaming { Renaming, Separator, Style, Tokens, by_week, rename, written }
import ./samples { day, fall, fall_to_spring, spring }

fn terms_named(from: Str, to: Str) -> Terms {
  Terms {
    from: calendar.Calendar { ..fall(), name: from },
    to: calendar.Calendar { ..spring(), name: to },
  }
}

test "a slash in a term's name is a dash in an item's name" {
  winter = calendar.Calendar { ..spring(), name: "Winter 2026/27" }
  expect rename("Fall 2026.txt", :by_week, Terms { from: fall(), to: winter }).name
    == "Winter 2026-27.txt"
  expect rename("Winter 2026-27.txt", :by_week, Terms { from: winter, to: fall() }).name
    == "Fall 2026.txt"
}

test "a term's name keeps its brackets" {
  summer = calendar.Calendar { ..spring(), name: "Summer 2027 (Session A)" }
  expect rename("Fall 2026 hours.txt", :by_week, Terms { from: fall(), to: summer }).name
    == "Summer 2027 (Session A) hours.txt"
}

test "one term's name becomes the other's, with nothing left over or cut off" {
  names = ["Fall 2026", "Fall (A) 2026", "Summer 2027 (Session A)", "Winter 2026-27", "Term [B]"]
  for from in names {
    for to in names {
      terms = terms_named(from, to)
      for (start, end) in [("", ""), ("Hours, ", ".txt"), ("Hours (", ") v2")] {
        expect rename("{start}{from}{end}", :by_week, terms).name == "{start}{to}{end}"
      }
    }
  }
}

test "an academic year isn't half replaced" {
  name = "Fall 2026{each("-", "–", "_", ":", " - ")}{each("27", "2027")}.pdf"
  expect by_week(name) == "{name} [unclear]"
}

test "a term with a short year is replaced as it is with a full one, less the century" {
  seasons = ["Fall", "Late Fall", "Fall (A)"]
  (from, to) = (seasons[each(0..3)], seasons[each(0..3)].replace("Fall", "Spring"))
  terms = terms_named("{from} 2026", "{to} 2027")
  for season in [from.upper_ascii(), from.lower_ascii(), "{from}"] {
    for apostrophe in ["", "'", "’"] {
      for (start, end) in [("", ""), ("Hours, ", ".txt"), ("(", ") Sep 15"), ("x_", "plan")] {
        full = rename("{start}{season} 2026{end}", :by_week, terms)
        short = rename("{start}{season} {apostrophe}26{end}", :by_week, terms)
        expect short == Renaming { ..full, name: full.name.replace("2027", "{apostrophe}27") }
      }
    }
  }
}

test "a short year keeps what stood before it" {
  gap = "{each("", " ", "_", "-", ".")}{each("", "'", "’", "‘")}"
  expect by_week("Fall{gap}26 plan") == "Spring{gap}27 plan"
  expect rename("Late Fall{gap}26", :by_week, terms_named("Late Fall 2026", "Spring 2009")).name
    == "Spring{gap}09"
  for end in ["-27", "–27", "_2027", "-'27"] {
    expect by_week("Fall{gap}26{end}.pdf") == "Fall{gap}26{end}.pdf [unclear]"
  }
}

fn short_term_as(name: Str, to: Str) -> Text {
  rename(name, :by_week, terms_named("Fall 2026", to)).name
}

test short_term_as {
  "Fall '26", "Summer Session 2027" => "Summer Session '27"
  "fall_26", "Summer Session 2027"  => "summer_session_27"
  "Fall '26", "Summer (A) 2027"     => "Summer (A) '27"
  "Fall 26", "Winter 2026/2027"     => "Winter 2026-27"
  "Fall 26", "2027"                 => "27"
}

test "a short year is left unless both terms end in a full one" {
  (from, to) = each(("Fall 2026", "Spring"), ("Fall 2026", "Winter 2026-27"), ("2026", "2027"))
  expect rename("Fall 26", :by_week, terms_named(from, to)).name == "Fall 26"
}

test "digits that aren't the term's year aren't replaced as a short year" {
  name =
    each("Fall 25", "Fall 260", "Fall 026", "FA26", "Waterfall 26", "Fall, 26", "Fall 26th gala")
  expect by_week(name) == name
}

test "digits of a date, even of one that's left, aren't replaced as a short year" {
  expect by_week("Fall 26th of October") == "Fall 29th of March"
  expect rename("Sep 26", :by_week, terms_named("Sep 2026", "Spring 2027")).name == "Feb 20"
  name = each("Fall 26-28 Oct 2026", "Fall 26 to 28 Oct 2026", "Fall 26-Sep-25", "Fall 26-10-26")
  expect by_week(name) == "{name} [unclear]"
  expect by_week("Fall '26 Sep 22") == "Spring '27 Sep 22 [unclear]"
  expect by_week("Fall 26_2027-01-15") == "Spring 27_2027-01-15 [outside_old_term]"
}

test "a short year changes no date's fate, and stays only for a date's sake" (tokens: Tokens) {
  name = "Fall 26" + tokens.map(((token, gap)) => "{gap.text}{token.text}").join("")
  renaming = rename(name, :by_week, terms_named("Fall 2026", "Spring 2027"))

  // No short year is looked for here, since the new term's name has no year.
  plain = rename(name, :by_week, terms_named("Fall 2026", "Spring"))
  expect renaming.dates == plain.dates
  expect renaming.name.starts_with("Spring 27")
    or renaming.needs_decision()
    or renaming.dates.any(date => date.written.starts_with("26"))
}

// One way to write a term's name.
data TermForm { is_short: Bool, is_lowercase: Bool, separator: Separator?, has_apostrophe: Bool }

fn TermForm.write(self, season: Str, year: Int) -> Text {
  digits = if not @is_short {
    "{year}"
  } else {
    "{if @has_apostrophe { "'" } else { "" }}{year % 100}"
  }

  name = "{season}{@separator?.text else ""}{digits}"
  if @is_lowercase { name.lower_ascii() } else { name }
}

test "both terms stay and are flagged, in any form and order, and a date still moves" (
  old_form: TermForm,
  new_form: TermForm,
  style: Style,
) {
  (from, to) =
    (written(style, date_of(day("2026-09-15"))), written(style, date_of(day("2027-02-09"))))
  for layout in ["OLD to NEW due DATE", "DATE: NEW vs OLD.pdf", "OLD-NEW (DATE), OLD", "OLD_NEW"] {
    form = layout
      .replace("OLD", old_form.write("Fall", 2026))
      .replace("NEW", new_form.write("Spring", 2027))
    renaming = rename(form.replace("DATE", from), :by_week, fall_to_spring())
    expect renaming.name == form.replace("DATE", to)
    expect renaming.needs_decision() and renaming.dates.all(date => date.concerns.is_empty())
  }
}

test "the terms count as both only in separate places, even if one's name holds the other's" {
  names = ["Fall 2026", "Late Fall 2026", "Fall 2026 (B)", "Spring 2027"]
  (from, to) = (names[each(0..4)], names[each(0..4)])
  renaming = rename("{from} and {from}.pdf", :by_week, terms_named(from, to))
  expect renaming.name == "{to} and {to}.pdf" and not renaming.needs_decision()
  expect not rename("{to} plan", :by_week, terms_named(from, to)).needs_decision()

  if from != to {
    both = rename("{from} to {to}.pdf", :by_week, terms_named(from, to))
    expect both.name == "{from} to {to}.pdf" and both.needs_decision()
  }
}

fn left_term_in(name: Str, from: Str) -> Text {
  rename(name, :by_week, terms_named(from, "Spring 2027")).left_term else ""
}

test left_term_in {
  "FALL '26, fall 2026, Spring 27", "Fall 2026"  => "FALL '26"
  "Fall 2026 to Spring 2027-28", "Fall 2026"     => "Fall 2026"
  "Fall 2026 to Spring 27 Oct 2026", "Fall 2026" => ""
  "Fall (A) to Spring 2027", "Fall (A)"          => "Fall (A)"
  "fall_a to Spring 2027", "Fall (A)"            => "fall_a"
  "Fall (A) to Spring 27", "Fall (A)"            => ""
}

test "the new term's year is kept from a date after it only if the name has both terms" {
  expect by_week("Fall 2026 to Spring 2027 Sep 15") == "Fall 2026 to Spring 2027 Feb 9"
  expect by_week("Spring 2027 Sep 15") == "Spring 2027 Sep 15 [outside_old_term]"
}
