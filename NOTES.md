# Notes

## Open questions
None.

## Rules that must always hold
1. Nothing that I've dated lands on a day when we're closed without my being told.
2. Two old dates that become one new date never overwrite each other. I get both items.
3. What's in a folder that I marked as student material never reaches the new term, even through a
   link.
4. A date keeps its teaching week and weekday, or its distance from its landmark, or else I'm told,
   unless I chose its day or its name, or accepted it.
5. The old term is never changed, and neither is a new term that's already there.
6. I get the whole new term, with its list of decisions, or none of it.
7. No item's dates span a dated closure without my being told.
8. The saved report shows nobody a name from a folder that they can't list.
9. Every decision that I write is carried out, or else the run is refused.
10. No decision puts a date on or across a closure day without my being told, overwrites an item, or
    lets student material through.
11. What I keep arrives, or else the run is refused.
12. A `keep` brings along only that item and the folders on its way.
13. No line of a calendar or a mark is hidden by how the line before it ends.
14. Only items that arrive can clash.

## Other rules
- A date before the first teaching week keeps its distance in weeks from that week, and one after
  the last keeps its distance from the last.
- A date in a week off goes to the next teaching week. One in a week that the new term lacks goes to
  the last. Both are guesses, and are listed.
- Numbers are read month first, so `9-10-2026` is in September.
- A date with no year takes the year that puts it in the old term. A two-digit year is in the 2000s.
- Only names are read for dates. Contents aren't, nor are `0915` and `9:15`, which are usually rooms,
  courses or times.
- A date that's spread over folders is listed whatever year is above it. The old term's own folder
  isn't taken for a month. The term is still replaced in such a name, as in `10/6 Fall 2026 plan`.
- A date isn't moved if a number beside it may be a second day, as in `14 to 18 Sep 2026` or
  `Sep_14_21`. Times, `Week 3`, `(2)` and the count in `2026-09-15-01` aren't taken for days.
- Nor is one that may have a two-digit year beside a month's name, as in `15-Sep-25` or `Sep 15 '25`.
  Without an apostrophe, that's a year from ten before the old term to one after it.
- A number that follows `Week` or `wk`, or is joined to a letter, isn't a day before a month and year,
  even with `th` or `of`. Without a year, `Week 3rd September` is still a date. An accepted name is
  checked for closure days as if it had the month alone, unless the letters are a weekday or a word
  such as `to`, as in `12to15Feb2027`.
- Three short numbers just after a date, as in `Sep 15 at 10.30.26`, may be a time, so they're left
  and listed.
- Two numbers before `AM` or `PM` are a time beside any clear date, even one outside the old term.
  Otherwise they're read as they'd be without it, but still don't hide the closure day of an accepted
  `02/15 Resumes 10-11 AM`.
- A weekday in a name is noticed if it has at least three letters, so `Tu` and `MW` aren't.
- What's only possibly a date, such as `6-7`, `92126`, `9:21:26` or `signupsep21`, is listed if it's
  a day of either term, and is otherwise taken for something else.
- The term's name is left and listed if it's part of an academic year, as in `Fall 2026-27` or
  `Fall 26-27`.
- A short year isn't replaced if it may be a day of a date that's left and listed, as in
  `Fall 26-28 Oct 2026` or `Fall 26 Sep 22`, unless it has an apostrophe. `Fall 26th` has no year.
- A name with both terms gets one line, before those about its dates, for the first place that has
  the old term. The new term counts even in `Spring 2027-28`. Where one term's name holds the other's,
  the longer counts, and terms with the same name never count as both. A NAME isn't listed for this.
- A slash in the new term's name, as in `Winter 2026/27`, becomes a dash in an item's name.
- Among items that want one name, those with nothing else to decide come first, in order of old name.
- A calendar is refused if a closure or a recess is wholly outside its term, since the year is
  probably wrong.
- It's also refused if what follows a line's dates may be more days: if it starts with a dash, `&`,
  `+` or a word such as `through`, or has a date in full. A `closed`, `recess` or `classes` line also
  can't have a number that reads as another day, as in `19 Staff days` or `Staff days, March 18-19`,
  or name a weekday that it doesn't cover. Other wordings, such as `two days`, aren't noticed.
- A `closed` or `recess` line is refused if its reason has a plural such as `Fridays`, or has `every`
  or `each` anywhere before a weekday, as in `every other Fri`.
- A calendar or a mark is refused if a line, even a comment, has a carriage return in the middle. The
  same goes for a vertical tab, a form feed, U+0085, U+2028 and U+2029, which editors also show as
  line breaks. No link is made through a folder with such a mark.
- An emptied folder isn't student material. Both arrive empty, but only a `student` mark also stops
  what leads into the folder from elsewhere, and can't be overridden further down.
- A mark that's blank, misspelled or unreadable stops the run. So does a file such as
  `.rollover.txt` in a folder that has no mark, and any folder or carried file that can't be read.
- A file such as `.rollover.txt` stops the run even beside a mark, and no link is made through its
  folder, if any of its lines says `student`, in UTF-8 or UTF-16. Capitals, surrounding spaces and
  what isn't ASCII make no difference. A compiled program doesn't count. In a folder that can't be
  listed, only that one name is tried.
- An old term that's inside a student folder is refused, as is one that's itself marked anything
  but `carry`.
- A link within the term points to its target's new name. If the target was left behind, so is the
  link, which then takes no name.
- A link out of the term, and a `link` mark, become a link to the original's real, absolute path.
  The mark's link starts with `/./`, by which the next rollover knows it, even in an emptied folder.
  It can't keep the mark's line about dates, so from then on its name follows the folder above.
- An original is checked only at the rollover, so a student's file that's put there afterwards can
  be opened from the new term. Its names are never translated or checked against the calendar.
- No link is made if its path goes through a student folder, in any term, or if the original holds
  one, or holds a link to student material, a broken link, a file with a hard link elsewhere, or a
  folder that can't be read.
- A copy of a student's file that someone put in a carried folder is carried. So is what's mounted
  there. What a student folder merely links to isn't student material, if it's reached some other
  way.
- A file with a hard link outside the old term, or in a student folder, stays behind and is listed.
- Hard links within the term become separate files, and a sparse file takes its full size. Pipes,
  sockets and devices are left behind.
- Files keep their modification times. Files and folders keep their modes, groups and ACLs, and
  their owners if root runs it, but a folder's owner can always write to it. Other extended
  attributes aren't kept.
- If the user can't keep an item's group, access to it is narrowed, and the report lists it.
- The saved report belongs to whoever ran the rollover. Last term's report isn't carried.
- Whether it's private goes by every path in it: new names, old names, and the paths of originals
  and of what's in them. So a private folder above the old term or an original counts, unless the
  new term is in it too. A private folder's own name doesn't count as being inside it.
- Who can open the new term goes by its own folder, whatever is above it. Modes and POSIX ACLs are
  read, but not who is in which group, so anyone may be in any, even a folder's owner.
- A run that's killed leaves a hidden `.NAME.rollover-draft` beside the new term's place, which the
  next run removes.

## Other rules about decisions
- A PATH is spelled exactly as the item's old path is, with no `./` or final slash. Spaces around it
  are ignored, unless an item has just that path. Spaces around a NAME always are.
- A `rename` is split at its last ` => `. A comment needs a line of its own. A line with a NUL, or a
  carriage return in the middle, is refused.
- One refusal is given at a time: the first line that's wrong in itself or conflicts, then the first
  whose PATH isn't carried or can't be kept, then the first `move` that nothing follows.
- A repeated `accept` is harmless. Any other repeated line conflicts.
- The report's name is refused as a NAME in any folder. So is a NAME that its `(2)` makes too long.
- What's only possibly a date in a NAME is listed if it's a day of either term, as in any name.
- `accept` removes "the old date was a closure day", which isn't about the new day.
- Accepted lines no longer count toward who gets `(2)`, so an accepted `Dec 15` takes `May 4` ahead of
  `Dec 8`, by order of old name.
- An accepted date that wasn't checked, and a closure day that a `rename` spreads over folders, get one
  line until the item is renamed: `"Feb 12-16" wasn't checked, and may include …, a CLOSURE DAY`.
- The line with `may include` goes by the days of the new term that the name may give: any that is
  closed, or a dated closure between two. A month alone gives no day, nor does a date outside the new
  term. The line is left out if the item still has another about its dates.
- A link stays behind with a dropped item even if that's only a link on its way, and so does a folder
  whose `link` mark leads to one. Such a link clashes with nothing, and a decision about it is refused.
- A dropped folder is still surveyed, so a bad mark or an unreadable folder in it stops the run.
- In an emptied folder, the folders that lead to a dropped one still arrive.
- A `keep` overrides only an `empty` mark. It's refused for what would stay behind in a carried folder
  too, such as a file with a hard link elsewhere, and for what's in a folder that becomes a link.
- A kept link doesn't bring its target, so it's refused unless that's carried, kept or outside the term.
- A link that a `link` mark made is carried anyway, even in an emptied folder, so it can't be kept.
- A folder on a kept item's way keeps its mark about dates, which covers the item.
- A `keep` inside a dropped folder is the line that's refused, whichever comes first.
- The path in a `Kept` line counts toward whether the saved report is private.
