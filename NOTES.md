# Notes

## Open questions
None.

## Rules that must always hold
1. Every bubble on a sheet has exactly one entry in the map, at the same whole-number coordinates.
2. No bubble intrudes on another's clearance, comes that close to an alignment mark, or enters
   the margin.
3. Every question is on the sheet once, in order, and is never split across columns.
4. An answer that its bubbles can't express stops the job. It's never rounded or cut to fit.
5. An upside-down sheet is always distinguishable, whichever bubbles are filled.
6. Each student's sheet carries that student's number on every page, and no two share a number.
   A spare counts as a student's sheet.
7. A job that stops writes nothing, so one exam's sheets never lie beside another's map.
8. No random sample scans as a student on the list, or as a spare.
9. A sample's list of ids is exactly what its pages show.
10. The same inputs always give the same files, random samples included.
11. Every page of a student's sheet scans as the exam's code, if it has one. If it has sets, the page
    also scans as exactly one set, the one that sets.csv gives.
12. A key that scans as a set shows exactly that set's answers.
13. The bubbles of the code and the set keep every rule that the others do.
14. Any of sets.csv's lines, given as `--students`, reprint those students' sheets byte for byte.
15. Every page of a spare scans as the number and set on its line of spares.csv, with the exam's code
    and no answers.
16. A job that succeeds makes exactly as many spares as were asked for.
17. Two accepted exams that differ only in their titles have every bubble and mark in the same place,
    on the same page.
18. A title prints with all its letters, at half size or more, or else the job stops.

## Other rules
- Questions are numbered from 1, straight through the sections.
- A question has one right answer, so a range stops the job.
- A row of a matching question has one match or several, never none.
- A list of answers has to be as long as its `count`. Letters are capitals, and a matching answer
  names its rows in order.
- An answer's letters are written together, as in "AC". A number is digits, with an optional sign and
  point. A comma, a space, a unit or an exponent in either stops the job.
- A numeric answer fills its sign and every column, with zeros as needed. Zero is positive.
- A student's number has exactly `student_digits` digits, and is never padded. An empty list of
  students is refused, but `--students` may be left out.
- An option that's given twice stops the job, so several lists of students have to be joined first.
- A key has no student number.
- `code` and `sets` may be left out, but can't be null or empty. A code is in quotes, and keeps its
  leading zeros.
- Every set's answers are checked, even if no student gets that set, and messages name the set.
- A student's set is a capital, as in `sets`. A comma with no set after it stops the job, and so does
  any comma if the exam has no sets. So does a number listed twice, even with different sets.
- The set's bubbles are in the order of `sets`. A page with exactly one filled names it in its byline.
- The blank sample has no set filled, and the full one has them all. Random samples take the sets in
  turn from the first, and keep the numbers and answers that they'd have without sets or a code.
- The code has a row of bubbles for each digit, and the set has one row. Each goes to the right of the
  student's number, or else below it. Paper with room in neither place is refused.
- Questions stay a bubble's width further from the code and the set than from each other.
- Spares take the highest numbers that aren't listed, and there are enough if that many are unlisted.
  Passing over a listed number doesn't pass over a set.
- A count of spares is plain digits, with no sign.
- A count of samples over 2^56 is a wrong option, so it exits with 2. Its message still gives the limit.
- A random sample draws its student number without looking at the list. If a student or a spare has
  that number, it takes the next higher one that's free, with as many digits. After all nines comes all
  zeros. Two samples may end up with the same number.
- If the students and spares have every possible number, the random samples have no student number,
  and the job succeeds.
- A random sample's number is the same on every page, in its bubbles, in the boxes above them and in
  its list of ids. Nothing else in a sample depends on the list or the spares.
- An empty output folder is replaced, so that a job appears whole. It keeps its permissions, less the
  umask, but loses its group and any access list. So to limit who can read the key, set those on the
  folder above.
- Ctrl-C removes a job's unfinished files. After `kill -9` or a power cut they stay in a hidden
  `.partial-tree-of-NAME` beside the output folder, key included, until that job is run again.
- Clearance is the least blank distance from a bubble's edge to anything else that's printed. Two
  bubbles may share it.
- A bubble keeps its clearance from a mark, or its radius if that's more, and needs no wider space.
- A long exam runs on to more pages. Each repeats the alignment marks, the student number and any code
  and set, and has its own number in bubbles.
- Columns are equally wide, enough for the widest question. A heading stays with its first question.
- A question needs room for its headings, and for a blank line below if it has several lines of
  bubbles. It's refused as too tall if no column has that much.
- The instructions and the byline stay on one line, and are set as small as that takes.
- Empty bubbles are printed in red, for scanners that drop that color out.
- A title stays on one line if it fits there at half size. Otherwise it takes two, both at half size,
  and the first is as full as it can be. Spaces at its ends are dropped, and several print as one.
- A tab or a line break in a title has to be written as JSON requires, as in `\t` or `\u000b`.
- A title's first line ends at a plain space if it can, or else at another kind, such as a no-break
  space. A word that's too wide is split after a slash or a hyphen if it can be, or else between letters.
- A font's size is a whole number of hundredths of a millimeter, and half size is rounded up. But a
  one-word title that only fits at exactly half size stays whole, and is rounded down.
- Titles use the printing computer's fonts, so a Hindi title needs a Devanagari font there.
- A choice has 2 to 26 options, and a matching question up to 15 rows and 2 to 11 options. A number
  has up to 100 digits on each side of its point, and a student's number up to 100.
- Bubbles and marks are at least 1 mm wide, and no length is over 10 m.
