# Notes

## Rules that must always hold
"Every bubble" includes those of the student's number, the page's number, the code and the set.

1. Every bubble on a sheet has exactly one entry in the map, at the same whole-number coordinates.
2. Every bubble keeps its clearance from the others and from the alignment marks, and stays out of
   the margin.
3. Every question is on the sheet once, in order, and is never split across columns.
4. An answer that its bubbles can't express stops the job. It's never rounded or cut to fit.
5. An upside-down sheet is always distinguishable, whichever bubbles are filled.
6. Every page of a student's sheet or a spare scans as its own number, with the exam's code if there
   is one, and no answers. If the exam has sets, the page also scans as exactly one. The number and
   the set are those on its line of sets.csv or spares.csv.
7. No two of a job's students and spares share a number, and no random sample scans as one of them.
8. A job that succeeds makes exactly as many spares as were asked for.
9. A key that scans as a set shows exactly that set's answers.
10. A sample's list of ids is exactly what its pages show.
11. A job that stops writes nothing, so one exam's sheets never lie beside another's map.
12. The same inputs always give the same files, random samples included. Any of sets.csv's lines,
    given as `--students`, reprint those students' sheets byte for byte.
13. Two accepted exams that differ only in their titles have every bubble and mark in the same place,
    on the same page.
14. A title prints with all its letters, at half size or more, or else the job stops.

## Other rules

### The exam
- Questions are numbered from 1, straight through the sections.
- A question has one right answer, so a range or a blank stops the job. A row of a matching question
  has one match or several, never none.
- A list of answers has to be as long as its `count`. Letters are capitals, and a matching answer
  names its rows in order.
- An answer's letters are written together, as in "AC". A number is digits, with an optional sign and
  point. A comma, a space, a unit or an exponent in either stops the job.
- `code` and `sets` can't be null or empty. A code is in quotes, and keeps its leading zeros.
- Every set's answers are checked, even if no student gets that set, and messages name the set.
- A choice has 2 to 26 options, and a matching question up to 15 rows and 2 to 11 options. A number
  has up to 100 digits on each side of its point, and a student's number up to 100.
- Bubbles and marks are at least 1 mm wide, and no length is over 10 m.

### The list and the options
- A student's number has exactly `student_digits` digits, and is never padded. An empty list of
  students is refused.
- A student's set is a capital, as in `sets`. A comma with no set after it stops the job, and so does
  any comma if the exam has no sets. So does a number listed twice, even with different sets.
- An option that's given twice stops the job, so several lists of students have to be joined first.
- A count of spares is plain digits, with no sign. A count of samples over 2^56 is a wrong option, so
  it exits with 2, though its message gives the limit.

### Keys, spares and samples
- A key has no student number. Its numeric answers fill the sign and every column, adding or
  dropping only zeros that don't change the value. Zero is positive.
- When the spares pass over a listed number, they don't pass over a set.
- A random sample's answers, and the student number that it draws, don't depend on the list, the
  spares, the sets or the code. The first random sample takes the first set.
- If the number that a sample draws is taken, it counts upward, going round from all nines to all
  zeros. Two samples may end up with the same number.
- A random sample's number is the same on every page, in its bubbles and in the boxes above them.

### The page
- Clearance is the least blank distance from a bubble's edge to anything else that's printed. Two
  bubbles may share it.
- A bubble keeps its clearance from a mark, or its radius if that's more, and needs no wider space.
- Questions run down each column, then to the right, and then on to the next page. Each page has its
  own number in bubbles.
- Columns are equally wide, enough for the widest question. A heading stays with its first question.
- A question needs room for its headings, and for a blank line below if it has several lines of
  bubbles. It's refused as too tall if no column has that much.
- The code has a row of bubbles for each digit, and the set has one row. Each goes to the right of the
  student's number, or else below it. Paper with room in neither place is refused.
- Questions stay a bubble's width further from the code and the set than from each other.
- The set's bubbles are in the order of `sets`. A page with exactly one filled names it in its byline.
- The instructions and the byline stay on one line, and are set as small as that takes.
- Empty bubbles are printed in red, for scanners that drop that color out.

### Titles
- A title stays on one line if it fits there at half size. Otherwise it takes two, both at half size,
  and the first is as full as it can be. Spaces at its ends are dropped, and several print as one.
- A title's first line ends at a plain space if it can, or else at another kind, such as a no-break
  space. A word that's too wide is split after a slash or a hyphen if it can be, or else between letters.
- A font's size is a whole number of hundredths of a millimeter, and half size is rounded up. But a
  one-word title that only fits at exactly half size stays whole, and is rounded down.
- A tab or a line break in a title has to be written as JSON requires, as in `\t` or `\u000b`.
- Titles use the printing computer's fonts, so a Hindi title needs a Devanagari font there.

### The output folder
- An empty folder that's replaced keeps its permissions, less the umask.
- Ctrl-C removes a job's unfinished files. After `kill -9` or a power cut they stay in a hidden
  `.partial-tree-of-NAME` beside the output folder, key included, until that job is run again.
- If only the very last sync to disk fails, the exit code is 3 though the folder may be there, whole.
  The message says so.
