import ./marks { Mark }
import ./samples { day, fall_to_spring }

// Returns the lines under one of a report's headings, each with a line break before and after it.
pub fn section_in(report: Str, heading: Str) -> Text {
  rest = report.cut_text("\n{heading}\n").1 else return ""
  "\n{rest.cut_text("\n\n").0}\n"
}

fn report_of(take dates: List<DateChange>) -> Text {
  step = Step {
    from: "old",
    to: "new",
    action: :make_folder(Mark {}),
    is_kept: false,
    renaming: renaming.Renaming { name: "new", dates, spanned_closure: none },
    is_contested: false,
  }

  render(Plan { top_mark: Mark {}, steps: [step] }, fall_to_spring(), [], false)
}

test "each flag of each date is put in words" {
  moved = DateChange {
    written: "Sep 21",
    to: day("2027-02-15"),
    concerns: [
      :lands_on_closure("Presidents' Day"),
      :lands_on_closure(""),
      :lands_in_recess("Spring break"),
      :lands_on_weekend,
      :outside_new_term,
      :was_closure("Labor Day"),
      :was_in_week_off,
      :week_is_missing(16),
      :still_says("Tues"),
    ],
  }

  unmoved = DateChange { written: "9-15", to: none, concerns: [:unclear, :outside_old_term] }
  expect report_of([moved, unmoved]) == """
    Fall 2026 to Spring 2027

    Needs a decision
      new
        was old
        "Sep 21" became Mon 2027-02-15, a CLOSURE DAY (Presidents' Day).
        "Sep 21" became Mon 2027-02-15, a CLOSURE DAY.
        "Sep 21" became Mon 2027-02-15, a day without classes (Spring break).
        "Sep 21" became Mon 2027-02-15, which is on a weekend.
        "Sep 21" became Mon 2027-02-15, and its place is outside Spring 2027.
        "Sep 21" became Mon 2027-02-15, but the old date was a closure day (Labor Day).
        "Sep 21" became Mon 2027-02-15, a guess, since the old date wasn't in a teaching week.
        "Sep 21" became Mon 2027-02-15, a guess, since Spring 2027 has no week 16.
        "Sep 21" became Mon 2027-02-15, but the name still says "Tues".
        "9-15" wasn't changed, since it isn't clearly one day.
        "9-15" wasn't changed, since it isn't in Fall 2026.

    1 item, 1 renamed, 1 to decide

    """
}

test "a date without a flag isn't listed" {
  expect report_of([DateChange { written: "Sep 15", to: day("2027-02-09"), concerns: [] }])
    == "Fall 2026 to Spring 2027\n\n1 item, 1 renamed, 0 to decide\n"
}
