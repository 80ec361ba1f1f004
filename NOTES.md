# Notes

## Open questions
SPEC.md is a short brief, so these were decided without the owner.

- **Is an emptied folder the same as student material?** Here it isn't. Both arrive empty, but only
  a `student` mark also stops what leads into the folder from elsewhere, and can't be overridden
  further down.
- **Should a file with a hard link outside the old term be copied?** Linux can't say where a file's
  other names are, and one may be in an earlier term's student folder. So it's left behind and
  listed. A tree that's been deduplicated against other trees will have many of these.
- **Where does a date go when the new term has no such week?** It's given the nearest sensible day
  and listed, so that it sorts with the rest. The alternative is to leave the old date in the name.
- **Is 9-10-2026 in September?** Yes. Numbers are read month first, as at a US college.

## Rules that must always hold
1. Nothing that I've dated lands on a day when we're closed without my being told.
2. Two old dates that become one new date never overwrite each other. I get both items.
3. What's in a folder that I marked as student material never reaches the new term, even through a
   link.
4. A date keeps its teaching week and weekday, or its distance from its landmark, or else I'm told.
5. The old term is never changed, and neither is a new term that's already there.
6. I get the whole new term, with its list of decisions, or none of it.
