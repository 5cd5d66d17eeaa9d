# Reviews

## 2027-01-08, at 92fc64c (numbered spares)

**No bug found.**

### What was tried
- 600 random jobs, with and without sets, a code and a list, all with spares. 392 were accepted, and a
  separate scanner read back their keys, students' sheets and spares, and checked the map, clearances,
  spares.csv and the samples' numbers. The rest were refused for room or numbers, and wrote nothing.
- `--spares` at the last free number and one past it, malformed, repeated, and with 100-digit numbers.
- Odd answers, repeated JSON members, and titles with markup, control characters or Hindi. Lists with
  CRLF, byte-order marks, UTF-16, stray commas or a repeated number.
- Inputs that were cut short, piped, linked, replaced during a job, or the program's own output. An
  output folder that was a link or gained a file during a job, two jobs at once, Ctrl-C, `nohup`, and
  running again after `kill -9`.
- 10,000 students with 1,000 spares took 3 s, and 80,000 questions took 5 s.

No page was seen as a picture, since no SVG renderer was at hand.

### For the owner to decide
These follow README.md and NOTES.md, but could hurt. The worst is first. The first four use an exam with
three-digit numbers and sets A, B and C, and the list 101, 755, 999, 102. With `--spares 2`, student 999
gets set C, and the spares are `998,B` and `997,C`. None of the four gives a warning.

1. **A reprint's spares can take a real student's number.** Reprinting `102,A` with `--spares 2` still on
   the command makes `999,B` and `998,C`. The first is a listed student's number, and the second is in
   the first pile, with another set. Adding a late student, 103, and running the whole job again also
   changes the spares' sets, to `998,C` and `997,A`, so the new spares.csv is wrong for a printed pile.
2. **A reprint from a bare number can change the set.** The list `999` gives a sheet in set A, so the
   student's set C booklet would be marked by the wrong key.
3. **A reprint's samples can scan as a real student.** Reprinting `102,A` without `--samples 0` numbers
   random1 as 755.
4. **A second pile of spares comes with copies of the first.** With spares.csv added to the list, as
   README.md advises, the job also makes `sheets/998-p1.svg`, headed `Student 998`. It scans just as
   spare 998 does, so only the new `spares/` should be printed.
5. **A mistyped count of spares has no cap.** On the example, `--spares 2700141` (a student's number)
   wrote 2 GB in 8 s. With ten-digit numbers, `--spares 2700141000` took 3 GB of memory in 3 s. Both were
   then stopped by Ctrl-C, which left nothing behind.
6. **An empty output folder loses its group.** One with mode 2750 and a staff group came back as 750,
   with the user's own group. That changes who can read the key.
7. **A killed job leaves the key behind,** in the hidden `.partial-tree-of-NAME`, until it's run again.
   Only the same user can open that folder.
8. **A numeric answer can't be a range.** `9.80-9.82` stops the job, so a key can't carry a tolerance.
9. **The instructions can be too small to read.** On A5 with 20 mm marks, their font is 1 mm high.

### What's called proved
In a scratch copy, every claim was still proved with two slips in src/main.stet: refusing any count of
spares from 5,000 up, and writing only the first spare's pages. So these are only tested: that the
command accepts a count that fits, and that every spare gets its files.
