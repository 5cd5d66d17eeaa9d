# Notes

## Open questions
- **What is a bubble's clearance?** It's taken as the least blank distance from its edge to
  anything else that's printed. Two bubbles may share the blank strip between them.
- **What if an exam needs more than a page?** It runs on to more pages. Each repeats the alignment
  marks and the student number, and has its own number in bubbles.
- **May a row of a matching question have several matches, or none?** Several are allowed, as in
  JEE's matrix match. None is refused, since a scanner can't tell that from a skipped row.
- **May a question have several right answers,** such as a range of numbers? Not for now. One key
  sheet can't express them, so they stop the job.

## Rules that must always hold
1. Every bubble on a sheet has exactly one entry in the map, at the same whole-number coordinates.
2. No bubble intrudes on another's clearance, comes that close to an alignment mark, or enters
   the margin.
3. Every question is on the sheet once, in order, and is never split across columns.
4. An answer that its bubbles can't express stops the job. It's never rounded or cut to fit.
5. An upside-down sheet is always distinguishable, whichever bubbles are filled.
6. Each student's sheet carries that student's number on every page, and no two share a number.
7. A job that stops writes nothing, so one exam's sheets never lie beside another's map.
