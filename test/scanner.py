#!/usr/bin/env python3
"""Makes jobs from random exams, and checks the written files against the rules in NOTES.md.

It shares no code with the program, and sees only what a printer, a student and a scanner would.
"""
import json
import math
import os
import random
import re
import shutil
import subprocess
from collections import Counter, defaultdict
from copy import deepcopy
from decimal import Decimal
from itertools import combinations, cycle
from pathlib import Path
from string import ascii_uppercase

from printer import print_page
from student import read_page

JOB = Path("job")
EXAMPLE = json.loads((Path(__file__).parent / "../example/exam.json").read_bytes())
TITLES = ["Physics", "भौतिकी & <रसायन>", "W" * 40, "Organic and Inorganic Chemistry, Part Two", "a\x0b\n\u2028b"]
PAPERS = {"A3": "297x420", "A4": "210x297", "A5": "148x210", "Letter": "215.9x279.4", "Legal": "215.9x355.6"}
rng = random.Random(1)


def some_of(letters):
    return "".join(sorted(rng.sample(letters, rng.randint(1, len(letters)))))


def random_run(sets):
    kind = rng.choice(["single", "multiple", "matching", "numeric"])
    options, rows = rng.randint(2, 8), rng.randint(1, 6)
    digits, decimals = rng.randint(1, 5), rng.randint(0, 3)
    largest = 10 ** (digits + decimals) - 1
    fields, answer = {
        "single": ({"options": options}, lambda: rng.choice("ABCDEFGH"[:options])),
        "multiple": ({"options": options}, lambda: some_of("ABCDEFGH"[:options])),
        "matching": (
            {"rows": rows, "options": options},
            lambda: " ".join(f"{row}-{some_of('PQRSTUVW'[:options])}" for row in "ABCDEF"[:rows]),
        ),
        "numeric": (
            {"digits": digits, "decimals": decimals},
            lambda: str(Decimal(rng.randint(-largest, largest)).scaleb(-decimals)),
        ),
    }[kind]
    count = rng.randint(1, 6)
    lists = {letter: [answer() for _ in range(count)] for letter in sorted(sets) or [""]}
    return {"type": kind, "count": count, **fields, "answers": lists if sets else lists[""]}


def random_sets():
    return rng.sample(ascii_uppercase, rng.randint(2, 8))


def random_exam(sets=()):
    return {
        **({"sets": sets} if sets else {}),
        "title": rng.choice(TITLES),
        "paper": f"{rng.randint(800, 3000) / 10}x{rng.randint(1200, 4200) / 10}",
        "scanner": {
            "bubble_mm": rng.randint(10, 60) / 10,
            "clearance_mm": rng.choice([0, 0.1, 1, 1.5, 4]),
            "margin_mm": rng.choice([0, 5, 12.7]),
            "mark_mm": rng.choice([1, 4.5, 15]),
        },
        "student_digits": rng.randint(1, 10),
        "sections": [
            {"title": rng.choice(TITLES), "questions": [random_run(sets) for _ in range(rng.randint(1, 4))]}
            for _ in range(rng.randint(1, 3))
        ],
    }


def with_code(exam):
    return {**exam, "code": "".join(rng.choices("0123456789", k=rng.randint(1, 6)))}


def edges_of_mark(mark):
    return (mark["left"], mark["top"], mark["left"] + mark["width"], mark["top"] + mark["height"])


def distance_to(edges, x, y):
    left, top, right, bottom = edges
    return math.hypot(max(left - x, 0, x - right), max(top - y, 0, y - bottom))


def overlap(a, b):
    return a[0] < b[2] and b[0] < a[2] and a[1] < b[3] and b[1] < a[3]


def limits_of(exam):
    """Returns a bubble's radius, its clearance, the margin and a mark's side."""
    limits = {name: round(length * 100) for name, length in exam["scanner"].items()}
    return limits["bubble_mm"] // 2, limits["clearance_mm"], limits["margin_mm"], limits["mark_mm"]


def paper_of(exam):
    return tuple(round(float(side) * 100) for side in PAPERS.get(exam["paper"], exam["paper"]).split("x"))


def runs_of(exam):
    return [run for section in exam["sections"] for run in section["questions"]]


def letters_of_sets(exam):
    """An exam without sets counts as having one, with no letter."""
    return exam.get("sets", [""])


def check_colors(ink):
    """Marks are solid black, an empty bubble drops out, and nothing is painted over in white."""
    fills_and_strokes = {
        "mark": [("black", "none")],
        "circle": [("black", "black"), ("none", "red")],
        "symbol": [("red", "none")],
        "rect": [("none", "red")],
        "label": [("black", "none")],
    }
    for part in ink:
        assert (part.fill, part.stroke) in fills_and_strokes["mark" if part.name == "mark" else part.shape], part


def check_clearances(ink, exam):
    radius, clearance, margin, _ = limits_of(exam)
    width, height = paper_of(exam)
    for left, top, right, bottom in (part.edges for part in ink):
        assert margin <= left <= right <= width - margin and margin <= top <= bottom <= height - margin

    # Besides the bubbles and their symbols, there are marks, boxes to write in and lines of text.
    others = [part.edges for part in ink if part.shape in ["rect", "label"]]
    centers = [part.center for part in ink if part.shape == "circle"]
    for at, (x, y) in enumerate(centers):
        assert all(math.dist((x, y), other) >= 2 * radius + clearance for other in centers[:at])
        assert all(distance_to(edges, x, y) >= radius + clearance for edges in others)

    labels = [part for part in ink if part.shape == "label"]
    for a, b in combinations(labels, 2):
        assert not overlap(a.edges, b.edges), (a, b)


def check_marks(ink, exam, bubble_map):
    """Follows README.md's steps for finding which way up a page is, with the page both ways up."""
    width, height = paper_of(exam)
    *_, side = limits_of(exam)
    marks = {name: edges_of_mark(mark) for name, mark in bubble_map["marks"].items()}
    assert all(mark["width"] == mark["height"] == side for mark in bubble_map["marks"].values())

    def turned(edges):
        left, top, right, bottom = edges
        return (width - right, height - bottom, width - left, height - top)

    def seen_at(edges):
        found = [(part.shape, part.edges, part.fill) for part in ink if overlap(edges, part.edges)]
        return "white" if not found else "black" if found == [("rect", edges, "black")] else "smudged"

    assert [part.edges for part in ink if part.name == "mark"] == [marks[name] for name in marks if name != "blank"]
    for corner in ["top_left", "top_right", "bottom_left", "bottom_right"]:
        assert seen_at(marks[corner]) == seen_at(turned(marks[corner])) == "black"
    assert (seen_at(marks["orientation"]), seen_at(marks["blank"])) == ("black", "white")
    assert (seen_at(turned(marks["orientation"])), seen_at(turned(marks["blank"]))) == ("white", "black")


def scan(name, byline, exam, bubble_map, letters=""):
    """Returns the map's entries for the bubbles that are black, finding them by position.

    Every page has to have just the sets in `letters` filled.
    """
    if len(letters) == 1:
        byline += f" · Set {letters}"
    filled = []
    paths = sorted(JOB.glob(f"{name}-p*.svg"))
    assert len(paths) == bubble_map["pages"]
    for page, path in enumerate(paths, 1):
        ink = print_page(path, *paper_of(exam))
        entries = [entry for entry in bubble_map["bubbles"] if entry["page"] == page]
        circles = [part for part in ink if part.shape == "circle"]
        drawn = sorted((circle.name, circle.center) for circle in circles)
        assert drawn == sorted((entry["id"], (entry["x"], entry["y"])) for entry in entries)
        assert all(circle.edges[2] - circle.edges[0] == 2 * bubble_map["bubble_radius"] for circle in circles)
        check_colors(ink)
        check_marks(ink, exam, bubble_map)
        read_page(ink, exam, bubble_map, page, byline)
        if name.startswith("key"):
            check_clearances(ink, exam)

        black = {circle.center for circle in circles if circle.fill == "black"}
        on_page = [entry for entry in entries if (entry["x"], entry["y"]) in black]
        assert int(values_of("page", on_page)) == page
        assert values_of("exam", on_page) == exam.get("code", "")
        assert values_of("set", on_page) == letters
        filled += on_page

    return filled


def values_of(field, entries):
    return "".join(entry["value"] for entry in entries if entry["field"] == field)


def read_answer(field, entries):
    """Reads a question's filled bubbles as a number, or as letters the way that random_run writes them."""
    groups = defaultdict(str)
    for entry in entries:
        if entry["field"] == field:
            groups[entry["group"].rstrip("0123456789")] += entry["value"]

    if "sign" in groups:
        return Decimal(f"{groups['sign']}{groups['digit']}.{groups['decimal']}")
    return groups.get("choice") or " ".join(f"{row[-1]}-{values}" for row, values in groups.items())


def check_questions_are_whole(bubble_map, count):
    """Each question has a patch of one page to itself, after the previous one in reading order."""
    patches = []
    for number in range(1, count + 1):
        entries = [entry for entry in bubble_map["bubbles"] if entry["field"] == f"q{number}"]
        (page,) = {entry["page"] for entry in entries}
        xs, ys = [entry["x"] for entry in entries], [entry["y"] for entry in entries]
        patch = (min(xs) - 1, min(ys) - 1, max(xs) + 1, max(ys) + 1)
        for earlier_page, earlier in patches:
            is_below_or_right = patch[1] > earlier[3] or patch[0] > earlier[2]
            assert earlier_page < page or (earlier_page == page and is_below_or_right)
        patches.append((page, patch))


def tags_of(exam):
    return [field for member, field in [("code", "exam"), ("sets", "set")] if member in exam]


def check_tags(exam, bubble_map):
    """Each is in one place on every page, clear of the marks, and a blank line from any question."""
    radius, clearance, *_ = limits_of(exam)
    gap = max(radius, clearance)
    marks = [edges_of_mark(mark) for mark in bubble_map["marks"].values()]
    answers = {(entry["x"], entry["y"]) for entry in bubble_map["bubbles"] if entry["field"].startswith("q")}
    for field in tags_of(exam):
        entries = [entry for entry in bubble_map["bubbles"] if entry["field"] == field]
        places = Counter((entry["x"], entry["y"], entry["group"], entry["value"]) for entry in entries)
        assert set(places.values()) == {bubble_map["pages"]}
        for x, y, *_ in places:
            assert all(distance_to(mark, x, y) >= radius + gap for mark in marks)
            assert all(math.dist((x, y), answer) >= 4 * radius + gap for answer in answers)


def fillable(entries):
    """Leaves out the page's number and the code, which no student fills."""
    return [entry for entry in entries if entry["field"] not in ["page", "exam"]]


def check_guesses(filled, exam, bubble_map):
    """Each line of bubbles has one filled, or more if its question takes several."""
    kinds = [run["type"] for run in runs_of(exam) for _ in range(run["count"])]
    take_several = {f"q{at + 1}" for at, kind in enumerate(kinds) if kind in ["multiple", "matching"]}

    def lines_of(entries):
        return Counter((entry["id"].rpartition("-")[0], entry["field"]) for entry in fillable(entries))

    counts = lines_of(filled)
    assert counts.keys() == lines_of(bubble_map["bubbles"]).keys()
    assert all(count == 1 or field in take_several for (_, field), count in counts.items())


def answers_of(runs, letter):
    return [
        Decimal(answer) if run["type"] == "numeric" else answer
        for run in runs
        for answer in (run["answers"][letter] if letter else run["answers"])
    ]


def read_map():
    return json.loads((JOB / "map.json").read_bytes())


def scan_with_ids(name, byline, exam, bubble_map, letters):
    """Scans a key or a sample, which has to read as its list of ids says."""
    filled = scan(name, byline, exam, bubble_map, letters)
    assert [entry["id"] for entry in filled] == json.loads((JOB / f"{name}.json").read_bytes())["filled"]
    return filled


def check_numbered_sheet(folder, holder, number, letter, exam, bubble_map):
    """Every page of a student's sheet or a spare has its number and set, and no answers."""
    filled = scan(f"{folder}/{number}", f"{holder} {number}", exam, bubble_map, letter)
    assert values_of("student", filled) == number * bubble_map["pages"]
    assert {entry["field"] for entry in filled} == {"student", "page", *tags_of(exam)}


def check_map(exam, bubble_map):
    radius, clearance, *_ = limits_of(exam)
    assert [bubble_map[name] for name in ["units_per_mm", "bubble_radius", "clearance"]] == [100, radius, clearance]
    assert bubble_map["title"] == exam["title"]
    assert bubble_map["paper"] == dict(zip(["width", "height"], paper_of(exam)))
    assert len({entry["id"] for entry in bubble_map["bubbles"]}) == len(bubble_map["bubbles"])
    check_questions_are_whole(bubble_map, sum(run["count"] for run in runs_of(exam)))
    check_tags(exam, bubble_map)


def check_keys(exam, bubble_map):
    """Each key has its own set's answers, and no student's number."""
    for letter in letters_of_sets(exam):
        filled = scan_with_ids(f"key-{letter}" if letter else "key", "ANSWER KEY", exam, bubble_map, letter)
        answers = answers_of(runs_of(exam), letter)
        assert [read_answer(f"q{at + 1}", filled) for at in range(len(answers))] == answers
        assert values_of("student", filled) == ""


def check_samples(exam, bubble_map, students):
    """The blank sample has nothing filled, the full one everything, and a random one a valid answer."""
    sets = "".join(exam.get("sets", []))
    byline = "Fill in your number and set" if sets else "Fill in your number"
    blank = scan_with_ids("samples/blank", byline, exam, bubble_map, "")
    assert fillable(blank) == []

    full = scan_with_ids("samples/full", "SAMPLE full", exam, bubble_map, sets)
    assert fillable(full) == fillable(bubble_map["bubbles"])

    guessed = scan_with_ids("samples/random1", "SAMPLE random1", exam, bubble_map, sets[:1])
    check_guesses(guessed, exam, bubble_map)
    number = values_of("student", guessed)[: exam["student_digits"]]
    assert number not in students and values_of("student", guessed) == number * bubble_map["pages"]


def check_students(exam, bubble_map, students):
    handout = dict(zip(students, exam.get("sets", [])))
    assert (JOB / "sets.csv").exists() == ("sets" in exam)
    if handout:
        assert (JOB / "sets.csv").read_text() == "".join(f"{student},{handout[student]}\n" for student in students)

    for student in students:
        check_numbered_sheet("sheets", "Student", student, handout.get(student, ""), exam, bubble_map)


def check_job(exam, students):
    """Checks a job that has one random sample, and returns how many pages its sheets have."""
    bubble_map = read_map()
    check_map(exam, bubble_map)
    check_keys(exam, bubble_map)
    check_samples(exam, bubble_map, students)
    check_students(exam, bubble_map, students)

    keys, samples = len(letters_of_sets(exam)), 3
    assert len(list(JOB.rglob("*.svg"))) == (keys + samples + len(students)) * bubble_map["pages"]
    return bubble_map["pages"]


def run_job(exam, students, options):
    """Runs the program, after removing any earlier job's folder."""
    shutil.rmtree(JOB, ignore_errors=True)
    Path("exam.json").write_text(json.dumps(exam))
    arguments = ["exam.json", *options.split(), "--out", JOB]
    if students:
        Path("students.txt").write_text("\n".join(students))
        arguments += ["--students", "students.txt"]
    return subprocess.run([os.environ["PROGRAM"], *arguments], capture_output=True, text=True)


def has_room_for_a_letter(exam):
    """Whether the header, between the top marks, is as wide as a bubble. A letter at half size is narrower."""
    radius, clearance, margin, mark = limits_of(exam)
    return paper_of(exam)[0] - 2 * (margin + mark + max(mark, radius, clearance)) >= 2 * radius


def run_shortening_titles(exam, students):
    """While the job stops for a long title, cuts the end off the one that the message names."""
    while True:
        result = run_job(exam, students, "--samples 1")
        named = re.search(r"the exam's title is too long|the title of section (\d+), .* is too long", result.stderr)
        if not named or not has_room_for_a_letter(exam):
            return result

        assert result.returncode == 1 and not JOB.exists()
        titled = exam["sections"][int(named[1]) - 1] if named[1] else exam
        assert len(titled["title"]) > 1, (exam, result.stderr)
        titled["title"] = titled["title"][:-1]


def check_titles_move_nothing(exam, students):
    """The job's map is the one that the exam would get with the shortest of titles."""
    bubble_map = read_map()
    plain = {**exam, "title": "I", "sections": [{**section, "title": "I"} for section in exam["sections"]]}
    assert run_job(plain, students, "--samples 1").returncode == 0
    assert read_map() == {**bubble_map, "title": "I"}


def try_job(exam):
    """Returns how many pages the exam took, or 0 if its paper was too small."""
    exam = deepcopy(exam)
    digits = exam["student_digits"]
    students = [f"{number:0{digits}}" for number in rng.sample(range(10**digits), 2)]
    result = run_shortening_titles(exam, students)
    try:
        if result.returncode != 0:
            assert result.returncode == 1 and not JOB.exists()
            reasons = ["has no room", "can't be split"] if has_room_for_a_letter(exam) else ["has no room", "title"]
            assert any(reason in result.stderr for reason in reasons)
            return 0
        pages = check_job(exam, students)
        check_titles_move_nothing(exam, students)
    except Exception:
        print(json.dumps(exam), result.stderr)
        raise

    return pages


def make_files(exam, students, options=""):
    """Makes the job afresh, and returns each file's bytes and what a scanner reads from each random sample."""
    result = run_job(exam, students, options)
    assert result.returncode == 0, result.stderr
    files = {str(path.relative_to(JOB)): path.read_bytes() for path in JOB.rglob("*") if path.is_file()}

    bubble_map = read_map()
    readings = {}
    for name, letter in zip(["random1", "random2", "random3"], cycle(letters_of_sets(exam))):
        filled = scan_with_ids(f"samples/{name}", f"SAMPLE {name}", exam, bubble_map, letter)
        on_pages = [[entry for entry in filled if entry["page"] == at + 1] for at in range(bubble_map["pages"])]
        (number,) = {values_of("student", entries) for entries in on_pages}
        readings[name] = (number, [entry for entry in filled if entry["field"] != "student"])

    return files, readings


def check_only_adds(prefix, numbers, files, plain_files, plain_readings):
    """Taking these numbers adds files with this prefix, and only changes the samples that had one of them."""
    moved = tuple(f"samples/{name}" for name, (number, _) in plain_readings.items() if number in numbers)
    assert {path for path in files if not path.startswith(prefix)} == plain_files.keys()
    assert all(files[path] == plain_files[path] for path in plain_files if not path.startswith(moved))


def try_listing_samples(exam):
    """Lists runs of students from a sample's own number on. Only such a sample's number may change."""
    digits = exam["student_digits"]

    def counting_from(number, count):
        return [f"{(int(number) + at) % 10**digits:0{digits}}" for at in range(min(count, 10**digits))]

    plain_files, plain_readings = make_files(exam, [])
    for count in [1, 9, 99, 100]:
        students = counting_from(plain_readings["random2"][0], count)
        rng.shuffle(students)
        files, readings = make_files(exam, students)
        assert make_files(exam, students) == (files, readings)

        for name, (drawn, answers) in plain_readings.items():
            free = [number for number in counting_from(drawn, count + 1) if number not in students]
            assert readings[name] == (free[0] if free else "", answers), (name, students)

        check_only_adds("sheets/", students, files, plain_files, plain_readings)


def in_eight_sets(exam):
    exam = {**deepcopy(exam), "code": "090807", "sets": list("ZYXWDCBA")}
    for run in runs_of(exam):
        run["answers"] = {letter: rng.sample(run["answers"], run["count"]) for letter in exam["sets"]}
    return exam


def try_adding_sets(exam):
    """The random samples keep their numbers and answers, and lines of sets.csv reprint their sheets."""

    def guesses(readings):
        return [
            (number, [entry["id"].partition("-")[2] for entry in filled if entry["field"].startswith("q")])
            for number, filled in readings.values()
        ]

    students = ["0000003", "0000001", "0000002"]
    _, plain_readings = make_files(exam, students)
    exam = in_eight_sets(exam)
    files, readings = make_files(exam, students)
    assert guesses(readings) == guesses(plain_readings)

    lines = files["sets.csv"].decode().splitlines()
    assert make_files(exam, lines) == (files, readings)
    reprinted, _ = make_files(exam, lines[2:])
    pages = [path for path in files if path.startswith("sheets/0000002")]
    assert pages and all(reprinted[path] == files[path] for path in pages)


def try_spares(exam, students, count):
    """Every page of a spare scans as its line of spares.csv, and no other sheet has that number."""
    plain_files, plain_readings = make_files(exam, students)
    assert make_files(exam, students, "--spares 0") == (plain_files, plain_readings)
    assert not (JOB / "spares").exists()

    files, readings = make_files(exam, students, f"--spares {count}")
    digits, sets = exam["student_digits"], letters_of_sets(exam)
    highest = [f"{10**digits - 1 - at:0{digits}}" for at in range(count + len(students))]
    numbers = [number for number in highest if number not in students][:count]
    handout = {number: sets[seat % len(sets)] for seat, number in enumerate(numbers, len(students))}
    lines = [f"{number},{letter}\n" if letter else f"{number}\n" for number, letter in handout.items()]
    assert files["spares.csv"].decode() == "".join(lines)

    bubble_map = read_map()
    assert len(list((JOB / "spares").iterdir())) == count * bubble_map["pages"]
    for number, letter in handout.items():
        check_numbered_sheet("spares", "Spare", number, letter, exam, bubble_map)

    for name, (_, answers) in plain_readings.items():
        assert readings[name][0] not in students + numbers and readings[name][1] == answers

    check_only_adds("spares", numbers, files, plain_files, plain_readings)


def test_layouts():
    # Some of the papers are too small on purpose, but most have room.
    made = sum(try_job(random_exam()) > 0 for _ in range(80))
    assert made >= 60, made

    for paper in PAPERS:
        assert try_job({**EXAMPLE, "paper": paper}) > 0

    # The page's number needs two digits, and then three.
    assert 11 <= try_job({**EXAMPLE, "paper": "A5", "sections": EXAMPLE["sections"] * 6}) < 100
    run = {"type": "numeric", "count": 101, "digits": 6, "answers": [str(number) for number in range(101)]}
    sections = [{"title": "All", "questions": [run]}]
    assert try_job({**EXAMPLE, "paper": "96x190", "title": "Long", "sections": sections}) == 101


def test_random_samples():
    # With two digits, the longest run lists every number. Twenty are too many for a 64-bit integer.
    for paper, digits in [("A5", 2), ("A4", 20)]:
        try_listing_samples({**EXAMPLE, "paper": paper, "student_digits": digits})


def test_code_and_sets():
    for has_code, has_sets in [(True, False), (False, True), (True, True)]:
        exams = (random_exam(random_sets() if has_sets else ()) for _ in range(12))
        made = sum(try_job(with_code(exam) if has_code else exam) > 0 for exam in exams)
        assert made >= 8, made

    # The code and the set fit beside the student's number, then only the set does, and then neither.
    for paper in ["A5", "115x297", "100x297"]:
        assert try_job(in_eight_sets({**EXAMPLE, "paper": paper})) > 0

    try_adding_sets({**EXAMPLE, "paper": "A5"})


def test_spares():
    # The spares pass over listed numbers, then have no list, and then take every number that's left.
    try_spares(in_eight_sets({**EXAMPLE, "paper": "A5"}), ["9999997", "0000001", "9999999"], 9)
    try_spares({**EXAMPLE, "student_digits": 20}, [], 2)
    try_spares({**EXAMPLE, "student_digits": 1}, ["0", "8"], 8)


def main():
    test_layouts()
    test_random_samples()
    test_code_and_sets()
    test_spares()


main()
