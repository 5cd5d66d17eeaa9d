#!/usr/bin/env python3
"""Makes jobs from random exams, and checks the written files against the rules in NOTES.md.

It shares no code with the program, and sees only what a printer and a scanner would.
"""
import json
import math
import os
import random
import shutil
import subprocess
from collections import defaultdict
from decimal import Decimal
from pathlib import Path
from xml.etree import ElementTree

SVG = "{http://www.w3.org/2000/svg}"
JOB = Path("job")
TITLES = ["Physics", "भौतिकी & <रसायन>", "W" * 40, "Organic and Inorganic Chemistry, Part Two", "a\x01\nb"]
rng = random.Random(1)


def some_of(letters):
    return "".join(sorted(rng.sample(letters, rng.randint(1, len(letters)))))


def random_run():
    kind = rng.choice(["single", "multiple", "matching", "numeric"])
    options, rows = rng.randint(2, 8), rng.randint(1, 6)
    digits, decimals = rng.randint(1, 5), rng.randint(0, 3)
    largest = 10 ** (digits + decimals) - 1
    fields, answer = {
        "single": ({"options": options}, lambda: rng.choice("ABCDEFGH"[:options])),
        "multiple": ({"options": options}, lambda: some_of("ABCDEFGH"[:options])),
        "matching": (
            {"rows": rows, "options": options},
            lambda: " ".join(f"{row}-{some_of('PQRSTUVW'[:options])}" for row in "ABCDEF"[:rows]),
        ),
        "numeric": (
            {"digits": digits, "decimals": decimals},
            lambda: str(Decimal(rng.randint(-largest, largest)).scaleb(-decimals)),
        ),
    }[kind]
    count = rng.randint(1, 6)
    return {"type": kind, "count": count, **fields, "answers": [answer() for _ in range(count)]}


def random_exam():
    return {
        "title": rng.choice(TITLES),
        "paper": f"{rng.randint(800, 3000) / 10}x{rng.randint(1200, 4200) / 10}",
        "scanner": {
            "bubble_mm": rng.randint(10, 60) / 10,
            "clearance_mm": rng.choice([0, 0.1, 1, 1.5, 4]),
            "margin_mm": rng.choice([0, 5, 12.7]),
            "mark_mm": rng.choice([1, 4.5, 15]),
        },
        "student_digits": rng.randint(1, 10),
        "sections": [
            {"title": rng.choice(TITLES), "questions": [random_run() for _ in range(rng.randint(1, 4))]}
            for _ in range(rng.randint(1, 3))
        ],
    }


def edges_of_element(element):
    x, y, width, height = (int(element.get(name)) for name in ["x", "y", "width", "height"])
    half = int(element.get("stroke-width", 0)) // 2
    return (x - half, y - half, x + width + half, y + height + half)


def edges_of_mark(mark):
    return (mark["left"], mark["top"], mark["left"] + mark["width"], mark["top"] + mark["height"])


def distance_to(edges, x, y):
    left, top, right, bottom = edges
    return math.hypot(max(left - x, 0, x - right), max(top - y, 0, y - bottom))


def overlap(a, b):
    return a[0] < b[2] and b[0] < a[2] and a[1] < b[3] and b[1] < a[3]


def check_geometry(root, exam, bubble_map, centers):
    limits = {name: round(length * 100) for name, length in exam["scanner"].items()}
    radius, clearance, margin = limits["bubble_mm"] // 2, limits["clearance_mm"], limits["margin_mm"]
    width, height = (round(float(side) * 100) for side in exam["paper"].split("x"))
    assert root.get("viewBox") == f"0 0 {width} {height}"
    assert (root.get("width"), root.get("height")) == (f"{width / 100:.2f}mm", f"{height / 100:.2f}mm")
    assert bubble_map["paper"] == {"width": width, "height": height}
    assert (bubble_map["units_per_mm"], bubble_map["clearance"]) == (100, clearance)
    assert not any(element.get("transform") for element in root.iter())
    for group in root.findall(SVG + "g"):
        for circle in group.findall(SVG + "circle"):
            inked = int(circle.get("r")) + int(group.get("stroke-width")) / 2
            assert inked == radius == bubble_map["bubble_radius"]

    # Everything else that's printed is a mark, a box to write in, or a clipped line of text.
    others = [part for part in root if part.tag != SVG + "g" and part.get("class") != "paper"]
    ink = [edges_of_element(part) for part in others]
    for left, top, right, bottom in ink:
        assert margin <= left <= right <= width - margin and margin <= top <= bottom <= height - margin

    for at, (x, y) in enumerate(centers):
        assert min(x, y, width - x, height - y) >= margin + radius
        assert all(math.dist((x, y), other) >= 2 * radius + clearance for other in centers[:at])
        assert all(distance_to(edges, x, y) >= radius + clearance for edges in ink)

    marks = {name: edges_of_mark(mark) for name, mark in bubble_map["marks"].items()}
    blank = marks.pop("blank")
    assert [edges_of_element(part) for part in others if part.get("class") == "mark"] == [*marks.values()]
    left, top, right, bottom = marks["orientation"]
    assert blank == (width - right, height - bottom, width - left, height - top)
    assert not any(overlap(blank, edges) for edges in ink)
    assert all(distance_to(blank, x, y) >= radius for x, y in centers)


def scan(name, exam, bubble_map):
    """Returns the map's entries for the bubbles that are black, finding them by position."""
    filled = []
    paths = sorted(JOB.glob(f"{name}-p*.svg"))
    assert len(paths) == bubble_map["pages"]
    for page, path in enumerate(paths, 1):
        root = ElementTree.parse(path).getroot()
        entries = [entry for entry in bubble_map["bubbles"] if entry["page"] == page]
        circles = [(circle, (int(circle.get("cx")), int(circle.get("cy")))) for circle in root.iter(SVG + "circle")]
        drawn = sorted((circle.get("id"), center) for circle, center in circles)
        assert drawn == sorted((entry["id"], (entry["x"], entry["y"])) for entry in entries)
        if name == "key":
            check_geometry(root, exam, bubble_map, [center for _, center in circles])

        black = {center for circle, center in circles if circle.get("fill") == "black"}
        on_page = [entry for entry in entries if (entry["x"], entry["y"]) in black]
        assert int(values_of("page", on_page)) == page
        filled += on_page

    return filled


def values_of(field, entries):
    return "".join(entry["value"] for entry in entries if entry["field"] == field)


def read_answer(field, entries):
    """Writes a question's filled bubbles the way that random_run writes answers."""
    groups = defaultdict(str)
    for entry in entries:
        if entry["field"] == field:
            groups[entry["group"].rstrip("0123456789")] += entry["value"]

    if "sign" in groups:
        return str(Decimal(f"{groups['sign']}{groups['digit']}.{groups['decimal']}"))
    return groups.get("choice") or " ".join(f"{row[-1]}-{values}" for row, values in groups.items())


def check_questions_are_whole(bubble_map, count):
    """Each question has a patch of one page to itself, after the previous one in reading order."""
    patches = []
    for number in range(1, count + 1):
        entries = [entry for entry in bubble_map["bubbles"] if entry["field"] == f"q{number}"]
        (page,) = {entry["page"] for entry in entries}
        xs, ys = [entry["x"] for entry in entries], [entry["y"] for entry in entries]
        patch = (min(xs) - 1, min(ys) - 1, max(xs) + 1, max(ys) + 1)
        for earlier_page, earlier in patches:
            is_below_or_right = patch[1] > earlier[3] or patch[0] > earlier[2]
            assert earlier_page < page or (earlier_page == page and is_below_or_right)
        patches.append((page, patch))


def check_job(exam, student):
    bubble_map = json.loads((JOB / "map.json").read_bytes())
    assert len({entry["id"] for entry in bubble_map["bubbles"]}) == len(bubble_map["bubbles"])

    answers = [answer for section in exam["sections"] for run in section["questions"] for answer in run["answers"]]
    check_questions_are_whole(bubble_map, len(answers))
    for name in ["key", "samples/blank", "samples/full", "samples/random1"]:
        filled = scan(name, exam, bubble_map)
        assert [entry["id"] for entry in filled] == json.loads((JOB / f"{name}.json").read_bytes())["filled"]
        if name == "key":
            assert [read_answer(f"q{at + 1}", filled) for at in range(len(answers))] == answers

    filled = scan(f"sheets/{student}", exam, bubble_map)
    assert values_of("student", filled) == student * bubble_map["pages"]
    assert {entry["field"] for entry in filled} == {"student", "page"}


def main():
    made = 0
    for _ in range(80):
        exam = random_exam()
        student = "".join(rng.choices("0123456789", k=exam["student_digits"]))
        Path("exam.json").write_text(json.dumps(exam))
        Path("students.txt").write_text(student)
        arguments = "exam.json --students students.txt --samples 1 --out job".split()
        result = subprocess.run([os.environ["PROGRAM"], *arguments], capture_output=True, text=True)
        try:
            if result.returncode == 0:
                check_job(exam, student)
                shutil.rmtree(JOB)
                made += 1
            else:
                assert result.returncode == 1 and not JOB.exists()
                assert "has no room" in result.stderr or "can't be split" in result.stderr
        except AssertionError:
            print(json.dumps(exam), result.stderr)
            raise

    # Some of the papers are too small on purpose, but most have room.
    assert made >= 60, made


main()
