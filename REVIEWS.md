# Reviews

## 2027-01-07, at eacbcac
I ran the built program, from Fall 2026 to Spring 2027 with the calendars in examples/. I tried
names that resemble dates, each kind of decision and how they meet, keeps under nested marks and
through links, odd marks and links, a past term inside the old one, pipes as inputs, two runs at
once, a kill and a rerun, a rollover of the output, and large trees. `keep` did as the ticket says,
and 96,000 drawn names, plain, accepted and renamed, gave no panic. I didn't try a second user.

### Bugs, worst first
1. **Student files get through a misnamed mark that says `student`.**
   - Input: `Cases/.rollover.txt` holds `student` in UTF-16, as Notepad's "Unicode" saves it, or
     holds the two lines `student` and `Do not copy`. Either (a) `Cases` is in the old term, beside a
     `.rollover` that says `dates by week`, or (b) it's in an earlier term, with no other mark, and
     the old term has a link `Example.pdf` to `../prev/Cases/Jane.pdf`.
   - Right: (a) stops the run, and (b) makes no link, as NOTES.md says of such a file. A plain
     `student` does both.
   - Seen: exit 0, with nothing listed. `Jane.pdf` is copied in (a), and opens through the link in (b).
2. **A week's or a version's number before a month and year is rewritten as a day.**
   - Input and seen, with none of them under Needs a decision:

     | Old name | New name |
     |-|-|
     | `Week 3 September 2026.docx` | `Week 28 January 2027.docx` |
     | `wk1 Sep 2026.txt` | `wk26 Jan 2027.txt` |
     | `Handout_v2_Oct_2026.docx` | `Handout_v26_Feb_2027.docx` |
     | `Q3 Sep 2026 report.xlsx` | `Q28 Jan 2027 report.xlsx` |
     | `Room B12 October 2026.txt` | `Room B8 March 2027.txt` |

   - Right: left as they are and listed, like `Week 3 September` and `September 2026`. A month isn't
     clearly one day, and NOTES.md says that `Week 3` isn't taken for a day.
3. **An accepted range spans a closure in silence if one end is outside the new term.**
   - Input: a file `a`, with `rename a => Jan 1-20 Orientation` and `accept a`. The same goes for the
     name `Dec 28 - Jan 22 Orientation`, and for an old `Aug 10 - Dec 31 Hours` that's accepted.
   - Right: still listed, for Mon 2027-01-18, as `Jan 4-20 Orientation` is. Rules 7 and 10 say so,
     and so does README.md. NOTES.md says that a date outside the new term gives no day, but that
     can't outrank those rules.
   - Seen: `0 to decide`. The third becomes `Jan 4 - Dec 31 Hours`.
4. **A rename spreads a range over folders, across a closure, in silence.**
   - Input: `09/8 Resumes.docx`, with `rename 09 => 02` and
     `rename 09/8 Resumes.docx => 13-17 Resumes.docx`. The same goes for the name
     `13 & 15 Resumes.docx`, and for an old `09/13-17 Resumes.docx` or `09/15 Resumes 10-11.docx`
     that's accepted, with `rename 09 => 02`.
   - Right: listed for Mon 2027-02-15, as `02/15 Resumes.docx` is, by rule 10.
   - Seen: `0 to decide`.
5. **The hour of a time after a month is rewritten as a day.**
   - Input and seen: `October 9:00 session.txt` becomes `March 5:00 session.txt`, and
     `Oct 9:45am signup.txt` becomes `Mar 5:45am signup.txt`. Neither is under Needs a decision.
   - Right: left and listed, as `Oct 10:30` and `Oct 9am` are. NOTES.md says that times aren't taken
     for days.
6. **A link that isn't made still takes a file's name.**
   - Input: `Signups` is marked `empty` and holds `list.xlsx`. Beside it are a link
     `Fall 2026 list.xlsx` to `Signups/list.xlsx`, and a file `Spring 2027 list.xlsx`.
   - Right: the file keeps its name, with no clash, since it's the only one of the two that arrives.
   - Seen: it's created as `Spring 2027 list (2).xlsx`, and nothing has the plain name. The report
     says "More than one item became … All were kept", and also that the link was left behind.
     `drop Fall 2026 list.xlsx` is refused.
7. **Originals that share a library take minutes.**
   - Input: 300 folders, each with a `link` mark to its own original. Each original holds one file,
     and a link to the same library of 200,000 files.
   - Right: a few seconds, since it's one library. With one such folder, a dry run takes 0.6 s.
   - Seen: 154 s for a dry run. With a library of 20,000 files, it's 15 s.

### Gaps for the owner to decide
README.md or NOTES.md allows each of these, but a user could be hurt.
- **A month's folder that's named in words or with its year hides a closure day.** With
  `September/15 Resumes.docx`, `rename September => February` and `accept September` give
  `February/15 Resumes.docx` and `0 to decide`. So do `2026-09` and `2027-02`.
- **A new term's closure day that's already spread over folders isn't listed.** An old
  `02/15 Resumes.docx`, made early, arrives with no line.
- **A past term inside the old one is redated.** `2025/Sep 15 Resumes.docx` becomes
  `2025/Feb 9 Resumes.docx`, with nothing to decide, and likewise under `Fall 2025`.
- **A second day that isn't recognized stays beside the moved one,** with nothing to decide.
  `Sep 18 9am - 22 5pm` becomes `Feb 12 9am - 22 5pm`, which spans Presidents' Day.
- **Other numbers that read as dates are moved,** with nothing to decide. `Nov 4-year college fair`
  becomes `Apr 7-year college fair`, `Oct 1-on-1 advising` becomes `Feb 25-on-1 advising`, and
  `Printer 10.10.26.5` becomes `Printer 03.06.27.5`.
- **The old season stays when a date takes the year.** `Fall 2026-09-15` becomes `Fall 2027-02-09`,
  with nothing to decide.
