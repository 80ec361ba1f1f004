# Notes

## Rules that must always hold
The Limits in README.md say where the program is known to fall short of these.

1. Nothing that I've dated lands on a day when we're closed, or spans a dated closure, without my being
   told, whatever I've decided.
2. No item overwrites another, whatever I've decided. If two that arrive want one name, I get both,
   and only items that arrive can clash.
3. What's in a folder that I marked as student material never reaches the new term, even through a
   link or a decision.
4. A date keeps its teaching week and weekday, or its distance from its landmark, or else I'm told,
   unless I chose its day or its name, or accepted it.
5. The old term is never changed, and neither is a new term that's already there.
6. I get the whole new term, with its list of decisions, or none of it.
7. The saved report shows nobody a name from a folder that they can't list.
8. Every decision that I write is carried out, so what I keep arrives, or else the run is refused.
9. A `keep` brings along only that item and the folders on its way.
10. No line of a calendar or a mark is hidden by how the line before it ends.

## Other rules

### Calendars
- A calendar is refused if a closure or a recess is wholly outside its term, since the year is
  probably wrong.
- What follows a line's dates is taken for more days, and refused, if it starts with a dash, `&`, `+`
  or a word such as `through`, or has a date in full. A `closed`, `recess` or `classes` line also
  can't have a number that reads as another day, as in `19 Staff days` or `Staff days, March 18-19`,
  or name a weekday that it doesn't cover.
- `every` or `each` makes a reason repeat wherever it comes before a weekday, as in `every other Fri`.
- The line breaks that are refused in the middle of a calendar's or a mark's line, even a comment, are
  a carriage return, a vertical tab, a form feed, U+0085, U+2028 and U+2029.

### Marks
- Only a `student` mark stops what leads into its folder from elsewhere, and it alone can't be
  overridden further down. An emptied folder isn't student material.
- A mark that's blank, misspelled or unreadable stops the run, and so does any folder or carried file
  that can't be read, even if the mark or the folder is in a dropped one. No link is made through a
  folder with such a mark.
- In a misnamed mark, capitals, surrounding spaces and what isn't ASCII make no difference to the word
  `student`. A compiled program never says it. In a folder that can't be listed, only `.rollover.txt`
  is tried.
- An old term that's inside a student folder is refused, as is one that's itself marked anything
  but `carry`.

### Dates and terms in names
- A date before the first teaching week keeps its distance in weeks from that week, and one after
  the last keeps its distance from the last.
- A date in a week off goes to the next teaching week. One in a week that the new term lacks goes to
  the last.
- A date with no year takes the year that puts it in the old term. A two-digit year is in the 2000s.
- `0915` and `9:15` aren't dates, since they're usually rooms, courses or times.
- What's only possibly a date, such as `6-7`, `92126`, `9:21:26` or `signupsep21`, is listed if it's
  a day of either term, and is otherwise taken for something else. That holds in a NAME too.
- A date that's spread over folders is listed whatever year is above it. The old term's own folder
  isn't taken for a month.
- A date isn't moved if a number beside it may be a second day, as in `14 to 18 Sep 2026` or
  `Sep_14_21`. Times, `Week 3`, `(2)` and the count in `2026-09-15-01` aren't taken for days.
- A date isn't moved if it may have a two-digit year beside a month's name, as in `Sep 15 '25`.
  Without an apostrophe, that's a year from ten before the old term to one after it.
- A week's number, or one that's joined to a letter, isn't the day of a month and year even with `th`
  or `of`. With no year, `Week 3rd September` is a date.
- Three short numbers just after a date, as in `Sep 15 at 10.30.26`, may be a time, so they're left
  and listed.
- The clear date that makes two numbers before `AM` or `PM` a time may be outside the old term.
- A weekday in a name is noticed if it has at least three letters, so `Tu` and `MW` aren't.
- The term's name is left and listed if it's part of an academic year, as in `Fall 2026-27` or
  `Fall 26-27`.
- A short year isn't replaced if it may be a day of a date that's left and listed, as in
  `Fall 26-28 Oct 2026` or `Fall 26 Sep 22`, unless it has an apostrophe. `Fall 26th` has no year.
- A name with both terms gets one line, before those about its dates, for the first place that has
  the old term. The new term counts even in `Spring 2027-28`. Where one term's name holds the other's,
  the longer counts, and terms with the same name never count as both. A NAME isn't listed for this.
- A slash in the new term's name, as in `Winter 2026/27`, becomes a dash in an item's name.
- Among items that want one name, those with nothing else to decide come first, in order of old name.
  Lines that were accepted don't count, so an accepted `Dec 15` takes `May 4` ahead of `Dec 8`.

### Links and files
- A link within the term points to its target's new name. If the target was left behind, so is the
  link.
- A link out of the term, and a `link` mark, become a link to the original's real, absolute path.
  The mark's link starts with `/./`, by which the next rollover knows it, even in an emptied folder.
  It can't keep the mark's line about dates, so from then on its name follows the folder above.
- The names in an original are never translated or checked against the calendar.
- No link is made if its path goes through a student folder, in any term, or if the original holds
  one, or holds a link to student material, a broken link, a file with a hard link elsewhere, a
  misnamed mark in a folder with no mark, or a folder that can't be read.
- What a student folder merely links to isn't student material, if it's reached some other way.
- A file with a hard link outside the old term, or in a student folder, stays behind and is listed.
- Hard links within the term become separate files, and a sparse file takes its full size. Pipes,
  sockets and devices are left behind.
- Files keep their modification times. Files and folders keep their modes, groups and ACLs, and
  their owners if root runs it, but a folder's owner can always write to it. Other extended
  attributes aren't kept.
- If the user can't keep an item's group, access to it is narrowed, and the report lists it.
- A run that's killed leaves a hidden `.NAME.rollover-draft` beside the new term's place, which the
  next run removes.

### The saved report
- It belongs to whoever ran the rollover. Last term's report isn't carried.
- Whether it's private goes by every path in it: new names, old names, `Kept` lines, and the paths of
  originals and of what's in them. So a private folder above the old term or an original counts,
  unless the new term is in it too. A private folder's own name doesn't count as being inside it.
- Who can open the new term goes by its own folder, whatever is above it. Modes and POSIX ACLs are
  read, but not who is in which group, so anyone may be in any, even a folder's owner.

### Decisions
- A PATH is spelled exactly as the item's old path is, with no `./` or final slash. Spaces around it
  are ignored, unless an item has just that path. Spaces around a NAME always are.
- A `rename` is split at its last ` => `. A comment needs a line of its own. A line with a NUL, or a
  carriage return in the middle, is refused.
- One refusal is given at a time: the first line that's wrong in itself or conflicts, then the first
  whose PATH isn't carried or can't be kept, then the first `move` that nothing follows. Of a `keep`
  and a `drop` of a folder above it, the `keep` is refused, whichever comes first.
- A repeated `accept` is harmless.
- The report's name is refused as a NAME in any folder. So is a NAME that its `(2)` makes too long.
- `accept` removes "the old date was a closure day", which isn't about the new day.
- An accepted date that wasn't checked, and a closure day that a `rename` spreads over folders, get one
  line until the item is renamed: `"Feb 12-16" wasn't checked, and may include …, a CLOSURE DAY`. It's
  left out if the item has another line about its dates.
- That line goes by the days of the new term that the name may give: any that is closed, or a dated
  closure between two. A month alone gives no day, nor does a date outside the new term. Nor does a
  week's number or one that's joined to letters, before a month and year, unless the letters are a
  weekday or a word such as `to`, as in `12to15Feb2027`. Numbers before `AM` or `PM` don't hide the
  closure day of an accepted `02/15 Resumes 10-11 AM`.
- A link stays behind with a dropped item even if that's only a link on its way, and so does a folder
  whose `link` mark leads to one.
- In an emptied folder, the folders that lead to a dropped one arrive.
- A `keep` is refused for whatever would stay behind in a carried folder, and for a link that a `link`
  mark made, which is carried anyway.
- A folder on a kept item's way keeps its mark about dates, which covers the item.
