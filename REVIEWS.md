# Reviews

## 2027-01-08, at 92fc64c (numbered spares)

**No bug found.**

### What was tried
- 600 random jobs, with and without sets, a code and a list, all with spares. 392 were accepted, and a
  separate scanner read back their keys, students' sheets and spares, and checked the map, clearances,
  spares.csv and the samples' numbers. The rest were refused for room or numbers, and wrote nothing.
- `--spares` at the last free number and one past it, malformed, repeated, and with 100-digit numbers.
- Odd answers, repeated JSON members, and titles with markup, control characters or Hindi. Lists with
  CRLF, byte-order marks, UTF-16, stray commas or a repeated number.
- Inputs that were cut short, piped, linked, replaced during a job, or the program's own output. An
  output folder that was a link or gained a file during a job, two jobs at once, Ctrl-C, `nohup`, and
  running again after `kill -9`.
- 10,000 students with 1,000 spares took 3 s, and 80,000 questions took 5 s.

No page was seen as a picture, since no SVG renderer was at hand.

### For the owner to decide
These follow README.md and NOTES.md, but could hurt. The worst is first. The first four use an exam with
three-digit numbers and sets A, B and C, and the list 101, 755, 999, 102. With `--spares 2`, student 999
gets set C, and the spares are `998,B` and `997,C`. None of the four gives a warning.

1. **A reprint's spares can take a real student's number.** Reprinting `102,A` with `--spares 2` still on
   the command makes `999,B` and `998,C`. The first is a listed student's number, and the second is in
   the first pile, with another set. Adding a late student, 103, and running the whole job again also
   changes the spares' sets, to `998,C` and `997,A`, so the new spares.csv is wrong for a printed pile.
2. **A reprint from a bare number can change the set.** The list `999` gives a sheet in set A, so the
   student's set C booklet would be marked by the wrong key.
3. **A reprint's samples can scan as a real student.** Reprinting `102,A` without `--samples 0` numbers
   random1 as 755.
4. **A second pile of spares comes with copies of the first.** With spares.csv added to the list, as
   README.md advises, the job also makes `sheets/998-p1.svg`, headed `Student 998`. It scans just as
   spare 998 does, so only the new `spares/` should be printed.
5. **A mistyped count of spares has no cap.** On the example, `--spares 2700141` (a student's number)
   wrote 2 GB in 8 s. With ten-digit numbers, `--spares 2700141000` took 3 GB of memory in 3 s. Both were
   then stopped by Ctrl-C, which left nothing behind.
6. **An empty output folder loses its group.** One with mode 2750 and a staff group came back as 750,
   with the user's own group. That changes who can read the key.
7. **A killed job leaves the key behind,** in the hidden `.partial-tree-of-NAME`, until it's run again.
   Only the same user can open that folder.
8. **A numeric answer can't be a range.** `9.80-9.82` stops the job, so a key can't carry a tolerance.
9. **The instructions can be too small to read.** On A5 with 20 mm marks, their font is 1 mm high.

### What's called proved
In a scratch copy, every claim was still proved with two slips in src/main.stet: refusing any count of
spares from 5,000 up, and writing only the first spare's pages. So these are only tested: that the
command accepts a count that fits, and that every spare gets its files.

## 2027-01-08, at c94361b (a second look: pictures, edited exams and failing disks)

**One small bug, in how a title prints.** No bubble, key, map or list was wrong.

### What was tried
- Pages as pictures, drawn by librsvg (through Python's ctypes) in DejaVu Sans. The example, a JEE paper,
  a 200-question paper and a crowded one with 14 mm marks were looked at, and read clearly.
- 150 random jobs, some on landscape and square paper. From the 130 that were accepted, 752 pages of keys
  and samples were scanned by their pixels, in red light. Every bubble and mark read as it should, and
  no text on the keys was clipped.
- 177 jobs with a failing write, sync, open, mkdir, rename or unlink. The output folder was always whole
  or absent.
- Output names that were long, Hindi, not UTF-8 or like an option, and low limits on a file's size and
  on open files. A group or an access list on the folder above does reach the key, as NOTES.md says.
- Lengths, papers and counts with extra decimals, exponents or overflowing values. None was rounded.
  Deeply nested JSON, titles of 400,000 characters, and paper grown 2 mm at a time past a refusal.
- Running an exam again after changing an answer, its code or a title.

No browser, Arial or Devanagari font was at hand, so a Hindi title still hasn't been seen.

### Bug
1. **A title with a control character can lose a letter.** This is rare, and doesn't affect marking.
   - Input: the example's paper and scanner, with 10 to 99 four-option choice questions and no others.
     One section is titled `"Physics\u000bPaper 1"`. That character is Word's manual line break.
   - Right answer: the heading shows all of "Physics Paper 1", since README.md says that a title keeps
     all its letters, or else the job stops. A tab, `\r` or `\f` between the words prints properly.
   - What happened: exit code 0, and the heading prints as `Physics�Pape`, with `1` below it. The SVG has
     U+FFFD for the break. It has the `r` too, but in DejaVu Sans that's clipped off.

### For the owner to decide
These are in addition to the nine above. The first matters more than the bug.

1. **Editing a title can move the answers by exactly one question, with no warning.** Run the example
   with `"code": "0214"`. Then change the section title `Physics` to `Physics (Paper 1)`, and run it again,
   as for a reprint. By the first job's map, a new sheet still scans with the right student, page and
   code. But the new key's questions 1 to 6, B D A C C A, scan as blank, B, D, A, C, C, and 12 of the 39
   answers are misread. Nothing that a scanner reads says which map a page needs, and README.md doesn't
   say that titles move bubbles. Changing an answer, or the code's digits, left the map as it was.
2. **A key can't drop a question, or accept either of two options.** For a single choice, `""` and `"AC"`
   both stop the job, so such a correction has to be made outside the program.
3. **Part of a title can vanish in librsvg.** `"Part\u2028One"` prints as `Part`, since the rest falls on
   a line that's clipped. The Urdu `حصہ اول` isn't drawn at all, but that happens in a bare SVG too, so it
   isn't this program's doing. Look at one page before printing a pile.
4. **Exit code 3 can come with a whole folder.** If only the very last sync fails, the folder is there,
   key included. The message does say "it may or may not have been done".
