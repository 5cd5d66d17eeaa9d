# bubblesheet

Lays out machine-readable answer sheets from an exam's structure. It writes an SVG sheet for each
student, a map of every bubble, a completed key, and filled samples for testing the scanner.

    stet build
    tmp/main example/exam.json --students example/students.txt --out tmp/week14

The output folder must be new or empty, and the folder above it must exist. An empty one is replaced,
so it has to be your own, and can't be `.` or a link. It loses its group and any access list, so to
limit who can read the key, set those on the folder above. The output folder gets:

| File | What it is |
|-|-|
| `sheets/NUMBER-p1.svg`, … | Each student's pages. The `--students` file has one student on each line. |
| `map.json` | Where every bubble and alignment mark is. |
| `key-p1.svg`, … and `key.json` | The completed key, and the ids of its filled bubbles. With sets, each has its own instead: `key-A-p1.svg`, … and `key-A.json`. |
| `sets.csv` | With sets and a list, each student's set, as in `103,C`, for handing out booklets. |
| `spares/NUMBER-p1.svg`, … and `spares.csv` | With `--spares N`, numbered sheets for walk-ins, and the invigilator's list of them, as in `999,B`, or `999` without sets. |
| `samples/` | A blank sheet, a full one and three random ones (`--samples N`), each with the ids that a scanner should read. |

A random sample never carries a number from the `--students` list, or a spare's. If it draws one, it
takes the next that's free, or has no number if none is. So make the samples with the exam's whole list.

`--spares` and `--samples` each take 10,000 at most. The list of students has no limit.

Print at 100%. The exit code is 1 for a mistake in the exam or the list of students, or for too many
spares or samples, 2 for a wrong option or an unreadable file, and 3 if the folder can't be made. If only
the closing summary can't be printed, the folder is whole, and the code is 101, or 141 for a closed pipe.

## Describing an exam

```json
{
  "title": "Weekly Test 14",
  "paper": "A4",
  "scanner": {"bubble_mm": 3.6, "clearance_mm": 1.2, "margin_mm": 10, "mark_mm": 5},
  "student_digits": 7,
  "sections": [
    {"title": "Physics", "questions": [
      {"type": "single", "count": 3, "options": 4, "answers": ["B", "D", "A"]},
      {"type": "multiple", "count": 2, "options": 4, "answers": ["AC", "B"]},
      {"type": "matching", "count": 1, "rows": 3, "options": 5, "answers": ["A-PQ B-R C-ST"]},
      {"type": "numeric", "count": 2, "digits": 2, "decimals": 2, "answers": ["-12.5", "9.81"]}
    ]}
  ]
}
```

- `paper` is A3, A4, A5, Letter, Legal, or a width and height in millimeters, as in `"297x210"`.
- `scanner` gives a bubble's diameter, the blank space around it, the paper's unusable edge, and the
  side of an alignment mark, each to a tenth of a millimeter.
- Options are lettered from A. A matching question's rows are lettered from A, and its options from P.
- A number has a sign, `digits` columns before the point, and `decimals` (0 if left out) after it.

## Titles

Every title, the exam's or a section's, gets the room of one line. A longer one is set smaller, on one
line or two, down to half size. A word is only split if it's too wide at half size. A title that still
doesn't fit stops the job, and the message says which one.

A tab or a line break of any kind, even `\n`, prints as a space. Any other control character, or U+FFFE
or U+FFFF, stops the job. The map's `title` stays as it was written.

## Booklet sets and the exam's code

Two optional members make every page say which key marks it. Use either or both.

- `"code": "0214"` is 1 to 6 digits, filled in on every page of every sheet.
- `"sets": ["A", "B", "C"]` is 2 to 8 different capitals. Every `answers` then has a list for each set,
  as in `{"A": ["B", "D"], "B": ["D", "B"], "C": ["A", "C"]}`. All sets share one layout and one map.

List the students in seating order. Each takes the set after the previous student's, going round from
the first, unless the line names one, as in `103,C`.

The blank sample has no set filled, the full one has them all, and the random ones take them in turn.

## Spares for walk-ins

`--spares N` makes N sheets with temporary numbers, with or without a list. The numbers count down from
all nines, passing over any that are listed. With sets, the spares carry on in turn after the list's
last student, or from the first set. If fewer than N numbers are free, the job stops.

A job only knows the numbers that it's given, so make the spares with the exam's whole list. For a
second pile, add the first pile's spares.csv to the end of the list, or its numbers will be used again.
That job also remakes the first pile as students' sheets, so print only its `spares/`.

## Reprinting

To reprint sheets, give their numbers as `--students`. With sets, give their lines of sets.csv, since
bare numbers would be dealt their sets afresh. Add `--samples 0`, since a reprint's random samples only
keep off the numbers that it was given.

A job can't tell a reprint from a short list, so a reprint's spares can take a number that's already on
a student's sheet or an earlier spare. So **leave `--spares` off a reprint, and once sheets are printed,
give a late student a spare.** A new job's spares.csv may not match the printed pile.

## Editing an exam after printing

These edits keep the map, so sheets that are already printed can be read along with new ones:
- rewording any title, which changes only the map's `title`
- changing answers, though you then need the new key
- another code of the same length

After any other edit, reprint every sheet and use the new map. Nothing on a page says which map it
needs, so a sheet that's read by the wrong one can give wrong answers with no warning.

## Reading the map

Coordinates are whole hundredths of a millimeter from the paper's top left corner, as in the SVG.
Each entry in `bubbles` gives a center, and the id of its circle in the SVG:

    {"id": "p1-q13-sign-minus", "page": 1, "field": "q13", "group": "sign", "value": "-", "x": 1738, "y": 22900}

The code is the field `exam`, with groups `digit1` onward, and the set is `set`, with the group
`choice`. Those, the fields `student` and `page`, and the `marks` are in the same places on every page.
Align on the four corner marks, and then look at `orientation`. If that's white and `blank` is black,
the sheet is upside down.

## What's proved, and what's tested

The proofs start from the exam, once its JSON is decoded, and from the text of the student list. They
cover where the bubbles go (the layout), which of them are chosen to be filled, and the text of
map.json, sets.csv and spares.csv. Drawing the pages and writing every file are only tested. The proofs
don't rule out a crash, or running out of memory or disk.

Proved, for every answer: it's accepted just when it's written in the form shown above, and its
question's bubbles can say all of it. That means every letter of a choice or a match, and a number's
sign and every digit in its place. Only zeros that don't change the value are added or dropped, and
zero is keyed as positive.

Proved, for any two accepted exams that differ only in their titles and answers: their layouts have the
same count of pages and the same marks, and every bubble in the same place, on the same page. This takes
their sections to start at the same questions. That a title can't change where one starts is only tested.

Proved, for every title that's accepted: its lines stay inside the room that it's given, and their font
is half size or more, rounded down to a hundredth of a millimeter. That they have all its letters is
only tested.

Proved, for every list of students:
- Asking for more spares than there are unlisted numbers stops the job. That a count which fits is
  accepted is only tested.
- The search for a random sample's number ends, and finds the first free one from where it starts,
  going round from all nines to all zeros.

Proved, for every job that's accepted:
- No bubble comes within the clearance of another bubble or a mark, or enters the margin, by the
  limits that the exam gives. Here and below, that includes the code's and the set's bubbles.
- The layout has each of the exam's questions once, whole inside one column, with the bubbles that
  its kind needs and no others. They run down each column, then to the right, then overleaf.
- The bubbles chosen for a key are those of each question's own answer. With sets, every page of a key
  has just one set chosen, and the answers are those written for that set.
- map.json has exactly one entry for each bubble in the layout, with its page, coordinates, field and
  value, and no other entries. Its units, paper, page count, radius, clearance and marks are the
  layout's.
- On an upside-down sheet the four corner marks land on each other, and the orientation mark lands
  where the layout has nothing.
- Reading the student list leaves nobody out, keeps its order and changes no number. The numbers are
  distinct, and have the right count of digits.
- With sets, each student gets one of the exam's: the one on their line, or else the next in turn. That
  set alone is chosen on every page of their sheet, and is the one on their line of sets.csv.
- If there's a code, every page of every sheet has its bubbles, and just its digits are chosen.
- Every page of a student's sheet has that student's whole number chosen, and no answers.
- Every page of every sheet has its own page number chosen.
- Just as many spare numbers are picked as were asked for. They're the highest unlisted ones, from the
  top down, so none belongs to a student on this job's list or to another of this job's spares. With
  sets, the spares take them in turn after the list's last student, or from the first if there's no list.
- On every page, the bubbles chosen for a spare are those that a student with its number and set would
  get, so they have the code and no answers. That number and set are on its line of spares.csv.
- No page of a random sample has the number of one of this job's students or spares chosen. The sample
  has one digit in each column, and goes without a number only if every number is taken.
- It has at most 10,000 spares and 10,000 random samples. A larger count is never cut down to fit.
- Nothing is written until all the inputs have been accepted.

Checked on every run: that the marks, the header, the student and page numbers, the code and the set
have room on the paper, and keep clear of each other and of where the orientation mark lands. If they
don't, the job stops. The proofs above rely on that.

Only tested:
- The drawing. test/scanner.py reads back every page of random exams, of the example on each named
  paper, and of exams of up to 101 pages. It checks:
  - that the circles are where the map says, and that the key, each student's sheet, the spares
    and the samples read as they should
  - that marks and filled bubbles are black, empty bubbles are red outlines, and the page can be
    told from its turned self
  - that each symbol, question number, row letter, box, decimal point, heading and byline is in its
    place, and agrees with the map and the exam
  - that text and boxes keep clear of the marks and of where the orientation mark lands, and on the
    key's pages, of the bubbles
  - that the code and the set stand apart from the questions
- That every page of each student's sheet, spare and key gets a file of the right name, that map.json,
  sets.csv and spares.csv are written, and that the keys' and the samples' lists of ids are right.
- That spares change no other file, except a random sample whose number they take, that `--spares 0`
  changes nothing, and that a badly written count of spares stops the job.
- That lines of sets.csv reprint their sheets byte for byte.
- Which sets the samples have, and that sets and a code leave their numbers and answers alone.
- That a badly written code or list of sets, or answers for a repeated or unknown set, stop the job.
- That a random sample's search starts from the number that it drew, that the list changes nothing
  else in the samples, the key or the map, and that the same inputs give the same files.
- That a title gets the room of one line and keeps all its letters, that a word is only split if it's
  too wide, and that a title is only refused for its length if two lines can't hold it. Letters' widths
  are generous guesses, so a font that's wider still could lose the end of a line.
- That a title's tabs and line breaks print as spaces, that other control characters stop the job, and
  that any other character is kept.
- That another code of the same length keeps the map.
- That counts of 10,000 are accepted, and the exit codes and messages for larger ones.
- The paper's size, and the map's ids and names of groups.
- That a good exam and a good student list are accepted as a whole, and that a `count` has to match
  its answers.
- That each question takes the first place with room for it.
- That the folder is whole or absent after a crash, a failing disk, or two jobs at once, and that
  Ctrl-C leaves nothing behind.

The tests work out the ink from the SVG's text, and draw no fonts. No sheet has been through a real
printer or scanner.
