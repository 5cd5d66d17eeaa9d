#!/bin/sh
# Runs a whole center's students, a very long exam, and the largest shape of each kind of question.
set -eu

example=$(dirname "$0")/../example

seq 2700001 2702000 > students.txt
"$PROGRAM" "$example/exam.json" --students students.txt --out center
test "$(ls center/sheets | wc -l)" -eq 2000
rm -r center

# Prints an exam on paper $1, with $2 digits in a student's number, and the questions $3.
exam() {
  cat <<END
{"title": "Large", "paper": "$1", "student_digits": $2,
 "scanner": {"bubble_mm": 4, "clearance_mm": 1, "margin_mm": 10, "mark_mm": 5},
 "sections": [{"title": "All", "questions": [$3]}]}
END
}

answers=$(seq -s , -f '"%g"' 2000)
exam A4 7 '{"type": "numeric", "count": 2000, "digits": 4, "answers": ['"$answers"']}' > long.json
"$PROGRAM" long.json --samples 0 --out long
test "$(grep -c '"field": "q' long/map.json)" -eq $((2000 * 42))

nines=$(printf '%0100d' 0 | tr 0 9)
matches=$(printf '%s-Z ' A B C D E F G H I J K L M N O)
exam 10000x10000 100 '
  {"type": "single", "count": 1, "options": 26, "answers": ["Z"]},
  {"type": "matching", "count": 1, "rows": 15, "options": 11, "answers": ["'"$matches"'"]},
  {"type": "numeric", "count": 1, "digits": 100, "decimals": 100,
   "answers": ["-'"$nines.$nines"'"]}' > wide.json
"$PROGRAM" wide.json --out wide
test "$(grep -c '"p1-q' wide/key.json)" -eq $((1 + 15 + 201))

# Each random sample has to count past most of the list, to the one number that's left.
exam A5 4 '{"type": "single", "count": 1, "options": 2, "answers": ["A"]}' > short.json
seq -w 1 9999 > students.txt
"$PROGRAM" short.json --students students.txt --samples 200 --out crowded
test "$(cat crowded/samples/random*.json | grep -c 'student-digit.-0')" -eq $((200 * 4))

# The longest code and the most sets, for a whole center.
lists=$(printf '"%s": ["A"],' A B C D E F G H)
exam A5 4 '{"type": "single", "count": 1, "options": 2, "answers": {'"${lists%,}"'}}' |
  sed 's/"paper"/"code": "999999", "sets": ["A", "B", "C", "D", "E", "F", "G", "H"], &/' > sets.json
seq -w 1 2000 > students.txt
"$PROGRAM" sets.json --students students.txt --out sets
test "$(grep -c ',H$' sets/sets.csv)" -eq 250
test "$(cat sets/sheets/* | grep -c 'set-choice-H.*black')" -eq 250

# The spares count past a long list, and take every number that's left.
seq 1000 9999 > students.txt
"$PROGRAM" sets.json --students students.txt --spares 1000 --out spares
test "$(ls spares/spares | wc -l)" -eq 1000
test "$(sed -n '1p;$p' spares/spares.csv | tr '\n' ' ')" = '0999,A 0000,H '

# The most spares and the most samples.
exam A5 5 '{"type": "single", "count": 1, "options": 2, "answers": ["A"]}' > short.json
"$PROGRAM" short.json --spares 10000 --samples 10000 --out most
test "$(ls most/spares | wc -l)" -eq 10000
test "$(ls most/samples | grep -c 'random.*svg')" -eq 10000
