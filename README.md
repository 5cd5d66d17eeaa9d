# bubblesheet

Lays out machine-readable answer sheets from an exam's structure. It writes an SVG sheet for each
student, a map of every bubble, a completed key, and filled samples for testing the scanner.

    stet build
    tmp/main example/exam.json --students example/students.txt --out tmp/week14

The output folder must be new or empty, and the folder above it must exist. It gets:

| File | What it is |
|-|-|
| `sheets/NUMBER-p1.svg`, … | Each student's pages. The `--students` file has one number on each line. |
| `map.json` | Where every bubble and alignment mark is. |
| `key-p1.svg`, … and `key.json` | The completed key, and the ids of its filled bubbles. |
| `samples/` | A blank sheet, a full one and three random ones (`--samples N`), each with the ids that a scanner should read. |

Print at 100%. The exit code is 1 for a mistake in the exam or the list of students, 2 for a wrong
option or an unreadable file, and 3 if the folder can't be made.

## Describing an exam

```json
{
  "title": "Weekly Test 14",
  "paper": "A4",
  "scanner": {"bubble_mm": 3.6, "clearance_mm": 1.2, "margin_mm": 10, "mark_mm": 5},
  "student_digits": 7,
  "sections": [
    {"title": "Physics", "questions": [
      {"type": "single", "count": 3, "options": 4, "answers": ["B", "D", "A"]},
      {"type": "multiple", "count": 2, "options": 4, "answers": ["AC", "B"]},
      {"type": "matching", "count": 1, "rows": 3, "options": 5, "answers": ["A-PQ B-R C-ST"]},
      {"type": "numeric", "count": 2, "digits": 2, "decimals": 2, "answers": ["-12.5", "9.81"]}
    ]}
  ]
}
```

- `paper` is A3, A4, A5, Letter, Legal, or a width and height in millimeters, as in `"297x210"`.
- `scanner` gives a bubble's diameter, the blank space around it, the paper's unusable edge, and the
  side of an alignment mark, each to a tenth of a millimeter.
- Options are lettered from A. A matching question's rows are lettered from A, and its options from P.
- A number has a sign, `digits` columns before the point, and `decimals` (0 if left out) after it.

## Reading the map

Coordinates are whole hundredths of a millimeter from the paper's top left corner, as in the SVG.
Each entry in `bubbles` gives a center, and the id of its circle in the SVG:

    {"id": "p1-q13-sign-minus", "page": 1, "field": "q13", "group": "sign", "value": "-", "x": 1738, "y": 22900}

The fields `student` and `page`, and the `marks`, are in the same places on every page. Align on the
four corner marks, and then look at `orientation`. If that's white and `blank` is black, the sheet is
upside down.

## What's proved, and what's tested

Proved, for every job that's accepted:
- No bubble comes within the clearance of another bubble or a mark, or enters the margin.
- The layout has each question once, in order, whole inside one column.
- No mark, block or header is placed where the orientation mark lands on a turned sheet.
- A page's map entries include one at each bubble's coordinates, and there are just as many entries
  as bubbles.
- An answer fills only bubbles that exist, at least one in each line, and only one where one is
  allowed. Fitting a number to its columns never changes its value, and is refused only if it would.
- Student numbers are distinct, and have the right count of digits. The bubbles chosen for a
  student's sheet are those of the number's digits, and no answers.
- Nothing is written until all the inputs have been accepted.

Checked on every run: that the marks, the header and the two numbers have room on the paper.

Only tested:
- Reading the exam, including its lengths and the text of each answer.
- Writing the SVG and the JSON, and keeping text and boxes clear of the bubbles. test/scanner.py
  reads back the files for random exams, and checks the geometry, the map and the key.
- That each block, including the student's number, has the right lines of bubbles.
- That each question takes the first place with room for it.
- That the folder is whole or absent after a crash, a failing disk, or two jobs at once.

No sheet has been through a real printer or scanner.
