"""Reads a page as a student would, and checks that it tells them what the map tells the scanner.

Text is found by where it's printed, and all of it has to be accounted for.
"""
from collections import defaultdict
from itertools import combinations

HOW_TO_FILL = "Fill each bubble completely, in black or blue. Don't write near the squares."
HOW_TO_ANSWER = {
    "single": "Fill one",
    "multiple": "Fill one or more",
    "matching": "Match each row",
    "numeric": "Fill every column",
}


def printed(entry):
    return entry["value"].replace("-", "\N{MINUS SIGN}")


def letters_of(title):
    """A title may be wrapped at any space."""
    return "".join(title.split())


def digit_lines(name, count):
    return [(f"{name}{at + 1}", "0123456789") for at in range(count)]


def lines_of(run):
    """Returns the name and the values of each line of bubbles that a question needs."""
    if run["type"] == "numeric":
        return [("sign", "+-"), *digit_lines("digit", run["digits"]), *digit_lines("decimal", run.get("decimals", 0))]
    if run["type"] == "matching":
        return [(f"row{row}", "PQRSTUVWXYZ"[: run["options"]]) for row in "ABCDEFGHIJKLMNO"[: run["rows"]]]
    return [("choice", "ABCDEFGHIJKLMNOPQRSTUVWXYZ"[: run["options"]])]


def fields_of(exam, pages):
    """Returns each field's caption, its lines of bubbles, and the headings above it."""
    fields = {
        "student": ("No.", digit_lines("digit", exam["student_digits"]), []),
        "page": ("Page", digit_lines("digit", len(str(pages))), []),
        "exam": ("Exam", digit_lines("digit", len(exam.get("code", ""))), []),
        "set": ("Set", [("choice", "".join(exam.get("sets", [])))], []),
    }
    number = 0
    for section in exam["sections"]:
        headings, kind = [section["title"]], None
        for run in section["questions"]:
            if run["type"] != kind:
                kind = run["type"]
                headings.append(HOW_TO_ANSWER[kind])
            for _ in range(run["count"]):
                number += 1
                fields[f"q{number}"] = (str(number), lines_of(run), headings)
                headings = []

    return fields


def take_left_of(unread, x, y):
    found = [part for part in unread if part.edges[2] <= x and part.edges[1] < y < part.edges[3]]
    return take_nearest(unread, found, lambda part: x - part.edges[2])


def take_above(unread, x, y):
    found = [part for part in unread if part.edges[3] <= y and part.edges[0] < x < part.edges[2]]
    return take_nearest(unread, found, lambda part: y - part.edges[3])


def take_nearest(unread, found, distance):
    assert found, "a label or a box is missing"
    nearest = min(found, key=distance)
    unread.remove(nearest)
    return nearest


def read_symbols(ink, entries, black, radius):
    """Each empty bubble has its own value printed inside it."""
    empty = sorted((entry["x"], entry["y"], printed(entry)) for entry in entries if entry["id"] not in black)
    symbols = [part for part in ink if part.shape == "symbol"]
    symbols.sort(key=lambda part: (round(part.center[0]), part.center[1]))
    assert len(symbols) == len(empty)
    for symbol, (x, y, value) in zip(symbols, empty):
        left, top, right, bottom = symbol.edges
        assert symbol.text == value, (symbol, value)
        assert max(x - left, right - x) ** 2 + max(y - top, bottom - y) ** 2 <= radius**2, symbol
        assert bottom - top >= radius / 2, symbol


def read_rows(unread, lines):
    """Returns where the first row begins."""
    for name, line in lines.items():
        if name.startswith("row"):
            assert take_left_of(unread, line[0]["x"], line[0]["y"]).text == name[-1], line[0]

    first = next(iter(lines.values()))[0]
    return first["x"], first["y"]


def read_columns(unread, lines, black):
    """Each column is under a box that repeats what's filled. Returns where the first box is."""
    boxes = []
    for name, line in lines.items():
        filled = [printed(entry) for entry in line if entry["id"] in black]
        box, *written = (take_above(unread, line[0]["x"], line[0]["y"]) for _ in range(1 + len(filled)))
        assert box.shape == "rect", box
        assert [(part.edges, part.text) for part in written] == [(box.edges, value) for value in filled], line[0]
        if name == "decimal1":
            point = take_left_of(unread, *box.center)
            assert point.text == "•" and point.edges[0] >= boxes[-1].edges[2], point
        boxes.append(box)

    return boxes[0].center


def check_grid(lines, along, between):
    """The lines are straight and side by side, and they and their bubbles are in the map's order."""
    (places,) = {tuple(entry[along] for entry in line) for name, line in lines.items() if name != "sign"}
    assert list(places) == sorted(places)
    for line in lines.values():
        assert [(entry[along], entry[between]) for entry in line] == [(at, line[0][between]) for at in places[: len(line)]]
    assert all(a[0][between] < b[0][between] for a, b in combinations(lines.values(), 2))


def read_heading(unread, below, text):
    """Reads upward from a label, as many lines as the text takes. Returns them from the top."""
    letters, lines = letters_of(text), []
    while letters:
        below = take_above(unread, below.edges[0] + 1, below.edges[1])
        assert below.text and letters.endswith(letters_of(below.text)), (below, text)
        letters = letters.removesuffix(letters_of(below.text))
        lines.insert(0, below)
    return lines


def check_title(lines, height):
    """A title has one line or two, in the height of one, at half of that line's size or more."""
    assert len(lines) <= 2 and lines[-1].edges[3] - lines[0].edges[1] <= height, lines
    assert all(line.font_size >= height * 3 // 8 for line in lines), lines


def read_page(ink, exam, bubble_map, page, byline):
    entries = [entry for entry in bubble_map["bubbles"] if entry["page"] == page]
    black = {part.name for part in ink if part.shape == "circle" and part.fill == "black"}
    read_symbols(ink, entries, black, bubble_map["bubble_radius"])

    blocks = defaultdict(lambda: defaultdict(list))
    for entry in entries:
        blocks[entry["field"]][entry["group"]].append(entry)

    fields = fields_of(exam, bubble_map["pages"])
    unread = [part for part in ink if part.shape in ["label", "rect"] and part.name != "mark"]
    for field, lines in blocks.items():
        text, expected_lines, headings = fields[field]
        assert [(name, "".join(entry["value"] for entry in line)) for name, line in lines.items()] == expected_lines
        if field == "student" or "sign" in lines:
            check_grid(lines, along="y", between="x")
            start = read_columns(unread, lines, black)
        else:
            check_grid(lines, along="x", between="y")
            start = read_rows(unread, lines)

        label = take_left_of(unread, *start)
        assert label.text == text, (label, text)
        for heading in reversed(headings):
            heading_lines = read_heading(unread, label, heading)
            label = heading_lines[0]
        if len(headings) == 2:
            check_title(heading_lines, 3 * bubble_map["bubble_radius"])

    unread.sort(key=lambda part: part.edges[1])
    check_title(unread[:-2], 4 * bubble_map["bubble_radius"])
    header = [part.text for part in unread]
    assert header[-2:] == [f"{byline} · Page {page} of {bubble_map['pages']}", HOW_TO_FILL], header
    assert letters_of("".join(header[:-2])) == letters_of(exam["title"]), header
