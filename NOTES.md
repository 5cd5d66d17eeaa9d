# Notes

## Open questions
- **What is a bubble's clearance?** It's taken as the least blank distance from its edge to
  anything else that's printed. Two bubbles may share the blank strip between them.
- **What if an exam needs more than a page?** It runs on to more pages. Each repeats the alignment
  marks and the student number, and has its own number in bubbles.
- **May a row of a matching question have several matches, or none?** Several are allowed, as in
  JEE's matrix match. None is refused, since a scanner can't tell that from a skipped row.
- **May a question have several right answers,** such as a range of numbers? Not for now. One key
  sheet can't express them, so they stop the job.
- **May a random sample carry a real student's number?** For now it may. With students 001 to 600,
  the second sample scans as student 171. It could skip listed numbers, but then the samples would
  change with the list.
- **How much blank space does the scanner need around a mark?** A bubble may come as near as its
  clearance, or its radius if that's more. Any wider space would need a limit of its own in the exam.
- **Should an empty output folder be filled in place?** It's replaced, so that the job appears whole.
  It keeps its permissions, less the umask, but loses its group and any access list. So to limit who
  can read the key, set those on the folder above. Filling it in place would keep them and allow
  `--out .`, but a crash could leave part of a job.

## Rules that must always hold
1. Every bubble on a sheet has exactly one entry in the map, at the same whole-number coordinates.
2. No bubble intrudes on another's clearance, comes that close to an alignment mark, or enters
   the margin.
3. Every question is on the sheet once, in order, and is never split across columns.
4. An answer that its bubbles can't express stops the job. It's never rounded or cut to fit.
5. An upside-down sheet is always distinguishable, whichever bubbles are filled.
6. Each student's sheet carries that student's number on every page, and no two share a number.
7. A job that stops writes nothing, so one exam's sheets never lie beside another's map.

## Other rules
- Questions are numbered from 1, straight through the sections.
- A list of answers has to be as long as its `count`. Letters are capitals, and a matching answer
  names its rows in order.
- An answer's letters are written together, as in "AC". A number is digits, with an optional sign and
  point. A comma, a space, a unit or an exponent in either stops the job.
- A numeric answer fills its sign and every column, with zeros as needed. Zero is positive.
- A student's number has exactly `student_digits` digits, and is never padded. An empty list of
  students is refused, but `--students` may be left out.
- An option that's given twice stops the job, so several lists of students have to be joined first.
- The key has no student number.
- Ctrl-C removes a job's unfinished files. After `kill -9` or a power cut they stay in a hidden
  `.partial-tree-of-NAME` beside the output folder, key included, until that job is run again.
- The same inputs always give the same files, random samples included.
- Columns are equally wide, enough for the widest question. A heading stays with its first question.
- A question needs room for its headings, and for a blank line below if it has several lines of
  bubbles. It's refused as too tall if no column has that much.
- The instructions and the byline stay on one line, and are set as small as that takes.
- Empty bubbles are printed in red, for scanners that drop that color out.
- A word in a title that's too wide is set smaller, down to half size, and beyond that is split.
- Titles use the printing computer's fonts, so a Hindi title needs a Devanagari font there.
- A choice has 2 to 26 options, and a matching question up to 15 rows and 2 to 11 options. A number
  has up to 100 digits on each side of its point, and a student's number up to 100.
- Bubbles and marks are at least 1 mm wide, and no length is over 10 m.
