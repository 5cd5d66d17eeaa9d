# bubblesheet

This command makes machine-readable answer sheets for an exam. You describe the exam's questions, the
paper and the scanner's limits in a JSON file. It lays out the bubbles, and writes an SVG sheet for each
student, a map that tells the scanner where every bubble is, a completed key, and filled samples for
testing the scanner. It doesn't scan or mark the sheets itself.

## Making the sheets

From this folder, build the command and run it on the example:

    $ stet build
    $ tmp/main example/exam.json --students example/students.txt --out tmp/week14
    39 questions on 1 page, for 4 students

The `--students` file has one student's number on each line, and may be left out. Print the pages in
`tmp/week14/sheets` at 100%. The output folder gets these files:

| File | What it is |
|-|-|
| `sheets/NUMBER-p1.svg`, … | These are each student's pages, with the number filled in. |
| `map.json` | It says where every bubble and alignment mark is. |
| `key-p1.svg`, … and `key.json` | These are the completed key, and the ids of its filled bubbles. With sets, each has its own instead: `key-A-p1.svg`, … and `key-A.json`. |
| `sets.csv` | With sets and a list, it gives each student's set, as in `103,C`, for handing out booklets. |
| `spares/NUMBER-p1.svg`, … and `spares.csv` | With `--spares N`, these are numbered sheets for walk-ins, and the invigilator's list of them, as in `999,B`, or `999` without sets. |
| `samples/` | It has a blank sheet, a full one and three random ones (`--samples N`), each with the ids that a scanner should read. |

The output folder must be new or empty, and the folder above it must exist. An empty one is replaced,
so it has to be your own, and can't be `.` or a link. It loses its group and any access list, so to
limit who can read the key, set those on the folder above.

A random sample never carries a number from the `--students` list, or a spare's. If it draws one, it
takes the next that's free, or has no number if none is. So make the samples with the exam's whole list.

`--spares` and `--samples` each take 10,000 at most. The list of students has no limit.

The exit code is 1 for a mistake in the exam or the list of students, or for too many spares or
samples, 2 for a wrong option or an unreadable file, and 3 if the folder can't be made. If only the
closing summary can't be printed, the folder is whole, and the code is 101, or 141 for a closed pipe.

## Describing an exam

```json
{
  "title": "Weekly Test 14",
  "paper": "A4",
  "scanner": {"bubble_mm": 3.6, "clearance_mm": 1.2, "margin_mm": 10, "mark_mm": 5},
  "student_digits": 7,
  "sections": [
    {"title": "Physics", "questions": [
      {"type": "single", "count": 3, "options": 4, "answers": ["B", "D", "A"]},
      {"type": "multiple", "count": 2, "options": 4, "answers": ["AC", "B"]},
      {"type": "matching", "count": 1, "rows": 3, "options": 5, "answers": ["A-PQ B-R C-ST"]},
      {"type": "numeric", "count": 2, "digits": 2, "decimals": 2, "answers": ["-12.5", "9.81"]}
    ]}
  ]
}
```

- `paper` is A3, A4, A5, Letter, Legal, or a width and height in millimeters, as in `"297x210"`.
- `scanner` gives a bubble's diameter, the blank space around it, the paper's unusable edge, and the
  side of an alignment mark, each to a tenth of a millimeter.
- Options are lettered from A. A matching question's rows are lettered from A, and its options from P.
- A number has a sign, `digits` columns before the point, and `decimals` (0 if left out) after it.

## Titles

Every title, the exam's or a section's, gets the room of one line. A longer one is set smaller, on one
line or two, down to half size. A word is only split if it's too wide at half size. A title that still
doesn't fit stops the job, and the message says which one.

A tab or a line break of any kind, even `\n`, prints as a space. Any other control character, or U+FFFE
or U+FFFF, stops the job. The map's `title` stays as it was written.

## Booklet sets and the exam's code

Two optional members make every page say which key marks it. Use either or both.

- `"code": "0214"` is 1 to 6 digits, filled in on every page of every sheet.
- `"sets": ["A", "B", "C"]` is 2 to 8 different capitals. Every `answers` then has a list for each set,
  as in `{"A": ["B", "D"], "B": ["D", "B"], "C": ["A", "C"]}`. All sets share one layout and one map.

List the students in seating order. Each takes the set after the previous student's, going round from
the first, unless the line names one, as in `103,C`.

The blank sample has no set filled, the full one has them all, and the random ones take them in turn.

## Spares for walk-ins

`--spares N` makes N sheets with temporary numbers, with or without a list. The numbers count down from
all nines, passing over any that are listed. With sets, the spares carry on in turn after the list's
last student, or from the first set. If fewer than N numbers are free, the job stops.

A job only knows the numbers that it's given, so make the spares with the exam's whole list. For a
second pile, add the first pile's spares.csv to the end of the list, or its numbers will be used again.
That job also remakes the first pile as students' sheets, so print only its `spares/`.

## Reprinting

To reprint sheets, give their numbers as `--students`. With sets, give their lines of sets.csv, since
bare numbers would be dealt their sets afresh. Add `--samples 0`, since a reprint's random samples only
keep off the numbers that it was given.

A job can't tell a reprint from a short list, so a reprint's spares can take a number that's already on
a student's sheet or an earlier spare. So **leave `--spares` off a reprint, and once sheets are printed,
give a late student a spare.** A new job's spares.csv may not match the printed pile.

## Editing an exam after printing

These edits keep the map, so sheets that are already printed can be read along with new ones:
- rewording any title, which changes only the map's `title`
- changing answers, though you then need the new key
- another code of the same length

After any other edit, reprint every sheet and use the new map. Nothing on a page says which map it
needs, so a sheet that's read by the wrong one can give wrong answers with no warning.

## Reading the map

Coordinates are whole hundredths of a millimeter from the paper's top left corner, as in the SVG.
Each entry in `bubbles` gives a center, and the id of its circle in the SVG:

    {"id": "p1-q13-sign-minus", "page": 1, "field": "q13", "group": "sign", "value": "-", "x": 1738, "y": 22900}

The code is the field `exam`, with groups `digit1` onward, and the set is `set`, with the group
`choice`. Those, the fields `student` and `page`, and the `marks` are in the same places on every page.
Align on the four corner marks, and then look at `orientation`. If that's white and `blank` is black,
the sheet is upside down.

## What's proved, and what's tested

`stet prove` checks the proofs, and `stet test --scripts` runs the tests. The proofs cover where the
bubbles go and which are chosen to be filled, from the decoded exam and the text of the list. They don't
rule out a crash. **Drawing the pages and writing the files are only tested,** for every rule below.
test/scanner.py reads back the shapes, colors and labels of random exams' pages from their SVG, without
drawing any fonts. No sheet has been through a real printer or scanner.

- **The map.** It's proved that map.json has exactly one entry for each bubble, with its page,
  coordinates, field and value, and has the layout's sizes and marks. Its ids and names of groups, and
  the paper's size, are only tested.
- **Clearance.** It's proved that no bubble comes within the clearance of another bubble or a mark, or
  enters the margin. That rests on a check in every run, which stops the job unless the parts that every
  page has fit and keep apart. The clearance from text and boxes, and the extra space around the code
  and the set, are only tested.
- **Upside-down sheets.** It's proved, given that same check, that on a turned sheet the corner marks
  land on each other, and the orientation mark lands where the layout has nothing.
- **Questions.** It's proved that each is laid out once, in reading order, whole inside one column, with
  just the bubbles that its kind needs. That it takes the first place with room is only tested.
- **Answers and keys.** It's proved that an answer is accepted just when it's well formed and its bubbles
  can say all of it, and that a key has each question's own answer. With sets, a key has just one set
  chosen, and that set's answers. Accepting a good exam as a whole, refusing a badly written code, set or
  `count`, and a key's list of ids are only tested.
- **Students.** It's proved that reading the list drops, moves and changes nobody, and that no two share
  a number. Every page of a student's sheet has that whole number chosen, and no answers. With sets, it
  has just the one on their line of sets.csv, which is the one that the list named or else the next in
  turn. Accepting a good list, and reprinting from sets.csv, are only tested.
- **The page's number and the code.** It's proved that every page of every sheet has its own number
  chosen, and the exam's code if there is one.
- **Spares.** It's proved that a job picks just as many as were asked for, or stops, and that they get
  the highest unlisted numbers and the next sets in turn. Each is filled as a student's sheet would be,
  with the number and set on its line of spares.csv. That a count which fits is accepted, and that spares
  change no other file but a sample whose number they take, are only tested.
- **Samples.** It's proved that no random sample has the number of one of its job's students or spares,
  and that it only goes without a number if all are taken. That it takes the first free one from the
  number that it drew, its answers and sets, and its list of ids are only tested.
- **The limit.** It's proved that no job has over 10,000 spares or random samples, and that a count is
  never cut down to fit. Accepting 10,000, and the exit codes and messages for more, are only tested.
- **Titles.** It's proved that a title stays inside its room, at half size or more, rounded down to a
  hundredth of a millimeter. Keeping all its letters, where it's split or refused, and what happens to
  control characters are only tested. Letters' widths are generous guesses, so an unusually wide font
  could lose the end of a line.
- **Edits that keep the map.** It's proved that two accepted exams that differ only in titles and answers
  have the same pages, marks and bubbles, given that their sections start at the same questions. That a
  title can't change where one starts, and that another code keeps the map, are only tested.
- **The output folder.** It's proved that nothing is written until all the inputs are accepted. That the
  same inputs give the same files, that Ctrl-C leaves nothing behind, and that the folder is whole or
  absent after a crash, a failing disk or two jobs at once are only tested.
