# Reviews

## 2027-01-07, at eacbcac
I ran the built program, from Fall 2026 to Spring 2027 with the calendars in examples/. I tried
names that resemble dates, each kind of decision and how they meet, keeps under nested marks and
through links, odd marks and links, a past term inside the old one, pipes as inputs, two runs at
once, a kill and a rerun, a rollover of the output, and large trees. `keep` did as the ticket says,
and 96,000 drawn names, plain, accepted and renamed, gave no panic. I didn't try a second user.

### Bugs, worst first
1. **Student files get through a misnamed mark that says `student`.**
   - Input: `Cases/.rollover.txt` holds `student` in UTF-16, as Notepad's "Unicode" saves it, or
     holds the two lines `student` and `Do not copy`. Either (a) `Cases` is in the old term, beside a
     `.rollover` that says `dates by week`, or (b) it's in an earlier term, with no other mark, and
     the old term has a link `Example.pdf` to `../prev/Cases/Jane.pdf`.
   - Right: (a) stops the run, and (b) makes no link, as NOTES.md says of such a file. A plain
     `student` does both.
   - Seen: exit 0, with nothing listed. `Jane.pdf` is copied in (a), and opens through the link in (b).
2. **A week's or a version's number before a month and year is rewritten as a day.**
   - Input and seen, with none of them under Needs a decision:

     | Old name | New name |
     |-|-|
     | `Week 3 September 2026.docx` | `Week 28 January 2027.docx` |
     | `wk1 Sep 2026.txt` | `wk26 Jan 2027.txt` |
     | `Handout_v2_Oct_2026.docx` | `Handout_v26_Feb_2027.docx` |
     | `Q3 Sep 2026 report.xlsx` | `Q28 Jan 2027 report.xlsx` |
     | `Room B12 October 2026.txt` | `Room B8 March 2027.txt` |

   - Right: left as they are and listed, like `Week 3 September` and `September 2026`. A month isn't
     clearly one day, and NOTES.md says that `Week 3` isn't taken for a day.
3. **An accepted range spans a closure in silence if one end is outside the new term.**
   - Input: a file `a`, with `rename a => Jan 1-20 Orientation` and `accept a`. The same goes for the
     name `Dec 28 - Jan 22 Orientation`, and for an old `Aug 10 - Dec 31 Hours` that's accepted.
   - Right: still listed, for Mon 2027-01-18, as `Jan 4-20 Orientation` is. Rules 7 and 10 say so,
     and so does README.md. NOTES.md says that a date outside the new term gives no day, but that
     can't outrank those rules.
   - Seen: `0 to decide`. The third becomes `Jan 4 - Dec 31 Hours`.
4. **A rename spreads a range over folders, across a closure, in silence.**
   - Input: `09/8 Resumes.docx`, with `rename 09 => 02` and
     `rename 09/8 Resumes.docx => 13-17 Resumes.docx`. The same goes for the name
     `13 & 15 Resumes.docx`, and for an old `09/13-17 Resumes.docx` or `09/15 Resumes 10-11.docx`
     that's accepted, with `rename 09 => 02`.
   - Right: listed for Mon 2027-02-15, as `02/15 Resumes.docx` is, by rule 10.
   - Seen: `0 to decide`.
5. **The hour of a time after a month is rewritten as a day.**
   - Input and seen: `October 9:00 session.txt` becomes `March 5:00 session.txt`, and
     `Oct 9:45am signup.txt` becomes `Mar 5:45am signup.txt`. Neither is under Needs a decision.
   - Right: left and listed, as `Oct 10:30` and `Oct 9am` are. NOTES.md says that times aren't taken
     for days.
6. **A link that isn't made still takes a file's name.**
   - Input: `Signups` is marked `empty` and holds `list.xlsx`. Beside it are a link
     `Fall 2026 list.xlsx` to `Signups/list.xlsx`, and a file `Spring 2027 list.xlsx`.
   - Right: the file keeps its name, with no clash, since it's the only one of the two that arrives.
   - Seen: it's created as `Spring 2027 list (2).xlsx`, and nothing has the plain name. The report
     says "More than one item became … All were kept", and also that the link was left behind.
     `drop Fall 2026 list.xlsx` is refused.
7. **Originals that share a library take minutes.**
   - Input: 300 folders, each with a `link` mark to its own original. Each original holds one file,
     and a link to the same library of 200,000 files.
   - Right: a few seconds, since it's one library. With one such folder, a dry run takes 0.6 s.
   - Seen: 154 s for a dry run. With a library of 20,000 files, it's 15 s.

### Gaps for the owner to decide
README.md or NOTES.md allows each of these, but a user could be hurt.
- **A month's folder that's named in words or with its year hides a closure day.** With
  `September/15 Resumes.docx`, `rename September => February` and `accept September` give
  `February/15 Resumes.docx` and `0 to decide`. So do `2026-09` and `2027-02`.
- **A new term's closure day that's already spread over folders isn't listed.** An old
  `02/15 Resumes.docx`, made early, arrives with no line.
- **A past term inside the old one is redated.** `2025/Sep 15 Resumes.docx` becomes
  `2025/Feb 9 Resumes.docx`, with nothing to decide, and likewise under `Fall 2025`.
- **A second day that isn't recognized stays beside the moved one,** with nothing to decide.
  `Sep 18 9am - 22 5pm` becomes `Feb 12 9am - 22 5pm`, which spans Presidents' Day.
- **Other numbers that read as dates are moved,** with nothing to decide. `Nov 4-year college fair`
  becomes `Apr 7-year college fair`, `Oct 1-on-1 advising` becomes `Feb 25-on-1 advising`, and
  `Printer 10.10.26.5` becomes `Printer 03.06.27.5`.
- **The old season stays when a date takes the year.** `Fall 2026-09-15` becomes `Fall 2027-02-09`,
  with nothing to decide.

## 2027-01-07, second review, at 3f9a777
I looked where the first review didn't: the wording of calendars, other terms and their names, a
project inside the term, line endings, the spelling of OLD and NEW, deep paths, odd modification
times, and the saved report's permissions. On 144 drawn pairs of calendars, with 59,000 dated names,
every date that wasn't listed agreed with a separate model, and was on an open day. I ran only as
root, so who can read a file is judged from its mode. The cases below use the calendars in examples/,
unless they say otherwise. The first review's bugs are still open.

### Bugs, worst first
1. **A date in numbers isn't listed if `AM` or `PM` follows it.**
   - Input: the files `9-21 AM Orientation.docx` and `10-15 PM signups`. Or a file `a`, with
     `rename a => 2-15 AM Orientation`. Or `11-25 AM drop-in`, rolled over to a Fall 2027 that's
     closed on 2027-11-25.
   - Right: listed, as they are without `AM`, since 15, 21 and 25 aren't such hours. The last two are
     on closure days, so rules 1 and 10 say so too.
   - Seen: each arrives with that name, and isn't listed.
2. **A number after a day and its month is moved in place of the day.**
   - Input and seen, with none of them under Needs a decision:

     | Old name | New name |
     |-|-|
     | `21 Sep 2.docx`, as a Mac names a copy | `21 Jan 27.docx` |
     | `21st Sep 2.docx` | `21st Jan 27.docx` |
     | `21-Sep-1.pdf` | `21-Jan-26.pdf` |
     | `21 Sep 10.00 Transfer` | `21 Feb 4.00 Transfer` |

   - Right: listed, as `21 Sep.docx` and `21st Sep.docx` are. The date is September 21, whose place is
     Presidents' Day. `rename a => 15 Feb 2.docx` also gives `0 to decide`, against rule 10.
3. **A git repository in the term arrives corrupt.**
   - Input: a folder `Site` with a SHA-1 repository, in which one file is committed that holds the
     line `Handout 11395`. About one object in 4,500 has such a hash.
   - Right: the object keeps its name, or at least is listed. The middle of a hash isn't a date.
   - Seen: `0 to decide`. `.git/objects/65/cd49956dec7aedc…` becomes `cd49956may3aedc…`, and `git fsck`
     in the new term says `missing blob`. Other ids go the same way: `5A1B3DEC-7ABC-4C11.jpg` becomes
     `5A1B3MAY-3ABC-4C11.jpg`.
4. **A calendar's second closure day is taken for part of the reason.**
   - Input: the new calendar also has `closed 2027-02-25 Staff days (also 26th)`, or
     `closed 2027-02-25 Staff days ending 26 February`. The old term has `Oct 2 Resumes`.
   - Right: refused, as `Staff days, February 25-26` is. NOTES.md says that such a line can't have a
     number that reads as another day.
   - Seen: `Feb 26 Resumes`, and `0 to decide`.
5. **A line that ends with only a carriage return hides the next, even `student`.**
   - Input: (a) an earlier term's `Cases/.rollover` holds `dates from registration\rstudent\r`, and the
     old term has a link `Example.pdf` to `../prev/Cases/Jane.pdf`. Or (b) the new calendar ends with
     `# Holidays\rclosed 2027-02-26 Staff day`, and the old term has `Oct 2 Resumes`.
   - Right: the line is read, or its file is refused, as the decisions would be. With `\n` or `\r\n`,
     (a) makes no link. Rules 3 and 1 apply.
   - Seen: nothing is listed. In (a) `Jane.pdf` opens through the link, and (b) gives `Feb 26 Resumes`.
6. **`accept` hides a single closure day that's in plain sight.**
   - Input: a file `a`, with `rename a => Week 4 2-15 Resumes` and `accept a`. The same goes for
     `Feb - 15`, `February the 15th`, and `Feb 15` with two spaces or a no-break space. So it does for
     an old `Week 4 2-15 Resumes` or `Feb - 15` that's only accepted.
   - Right: still listed for Mon 2027-02-15, as `2-15 Resumes` and `Week 6 2-15` are. README.md admits
     that the search "misses some", but rule 10 has no exception.
   - Seen: `0 to decide`.
7. **Staff can't read the saved report in a group's folder.**
   - Input: the old term has mode 2770 and a staff group that isn't the runner's main one. It holds one
     file, and nothing private. The umask is 007.
   - Right: the report has the staff group, as any file made in that folder does. README.md promises
     "ordinary permissions, so that other staff can work from it", or else a line saying it's private.
   - Seen: it has mode 0660 and the runner's main group, and there's no such line.
8. **A day before a lowercase `may` isn't noticed.**
   - Input: `workshop_12_may.docx`, from Spring 2027 to Fall 2026. Or `rename a => 31 may`, with a new
     term that runs into June and is closed on 2027-05-31.
   - Right: listed, as `12 apr` and `31 May` are. The second is on a closure day.
   - Seen: each arrives with that name, and isn't listed.
9. **The path that the report gives doesn't always work in a decision.**
   - Input: a file `Sep 21 café`, with the `é` in Latin-1. Copy its path from after `was` into a `drop`.
   - Right: it's dropped, since README.md says that PATH is written as the report gives it.
   - Seen: the report has U+FFFD for that byte, and the run is refused with "is missing". Only the raw
     byte works.
10. **Decisions that are lined up with spaces take minutes.**
    - Input: one folder of 200,000 files, and a `drop` for each, with three spaces before the path.
    - Right: about 0.6 s for a dry run, as with one space.
    - Seen: 145 s.

### Gaps for the owner to decide
README.md or NOTES.md allows each of these, but a user could be hurt.
- **Most misnamed marks aren't noticed.** If `student` is in `.rolover`, `_rollover`,
  `student.rollover` or `rollover.rtf`, the folder's files are all copied, with nothing listed.
- **`every Friday` after a date is taken for the reason.** `closed 2027-02-19 every Friday` closes
  one day, so `Oct 2 Resumes` lands on Friday `Feb 26`. `closed 2027-02-19 to 2027-03-05 every Friday`
  closes every day between, so `Sep 29 Resumes` goes to `Mar 9` in place of `Feb 23`. Neither is listed.
- **A private folder above the old term doesn't protect the copies.** If the term is 0755 inside a
  0700 folder, and the new one is made outside that, the report is kept private but the files are
  open to all.
- **Some dates in numbers are neither moved nor listed:** `2026_0921`, and October 5 as `10526` or
  `1052026`, though `92126` is listed.
- **A comment after a term's name becomes part of the name.** With `Spring 2027 # from the registrar`,
  files get all of that in their names. With `Fall 2026 # checked`, `Fall 2026 plan` isn't replaced.
- **Replacing the term can spoil a name,** with nothing to decide. `Fall 2026 deadlines for Spring 2027`
  becomes `Spring 2027 deadlines for Spring 2027`. With a new term `January 2027`, `Fall 26 plan`
  becomes `January 27 plan`, which reads as a day.
