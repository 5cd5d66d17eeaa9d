"""Works out what a printer would put on paper for one SVG page.

It knows only a little of SVG, and refuses the rest. So nothing can be hidden, moved or recolored
by an attribute that it would overlook.
"""
from dataclasses import dataclass
from xml.etree import ElementTree

SVG = "{http://www.w3.org/2000/svg}"

# What an element takes from its parent, and what SVG begins with.
INHERITED = {
    "fill": "black",
    "stroke": "none",
    "stroke-width": "1",
    "font-size": "16",
    "font-weight": "normal",
    "font-family": "serif",
    "text-anchor": "start",
}

ATTRIBUTES = {
    "g": set(),
    "svg": {"x", "y", "width", "height"},
    "rect": {"class", "x", "y", "width", "height"},
    "circle": {"id", "cx", "cy", "r"},
    "text": {"x", "y"},
}


@dataclass
class Ink:
    shape: str  # rect, circle, label (text that's clipped to its edges) or symbol (text that isn't)
    edges: tuple  # left, top, right and bottom, with any outline
    fill: str
    stroke: str
    name: str  # its id or class
    text: str
    font_size: int

    @property
    def center(self):
        left, top, right, bottom = self.edges
        return ((left + right) / 2, (top + bottom) / 2)


def color(paint):
    """Gives the name "red" to any color that the eye sees clearly, and a red lamp doesn't."""
    if paint.startswith("#"):
        red, green, blue = bytes.fromhex(paint[1:])
        if red >= 200 and max(green, blue) <= 128:
            return "red"
    return paint


def frame_of(element, extra=0):
    x, y, width, height = (int(element.get(name, 0)) for name in ["x", "y", "width", "height"])
    assert width > 0 and height > 0, element.attrib
    return (x - extra, y - extra, x + width + extra, y + height + extra)


def edges_of_text(element, style, clip):
    """A digit is taken to be 0.6 of the font's size wide, and 0.7 of it tall."""
    x, y, size = int(element.get("x")), int(element.get("y")), int(style["font-size"])
    assert size > 0 and element.text
    left = x - 0.6 * size * {"start": 0, "middle": 0.5, "end": 1}[style["text-anchor"]]
    right, top = left + 0.6 * size, y - 0.7 * size
    if clip is None:
        assert len(element.text) == 1, element.text
        return (left, top, right, y)

    assert 0 <= left and right <= clip[2] - clip[0], f"{element.text} is clipped"
    assert 0 <= top and y <= clip[3] - clip[1], f"{element.text} is clipped"
    return clip


def ink_in(parent, outer_style, clip=None):
    for element in parent:
        shape = element.tag.removeprefix(SVG)
        assert element.attrib.keys() <= ATTRIBUTES[shape] | INHERITED.keys(), element.attrib
        assert clip is None or shape == "text"
        style = {name: element.get(name, value) for name, value in outer_style.items()}
        if shape in ["g", "svg"]:
            yield from ink_in(element, style, frame_of(element) if shape == "svg" else None)
            continue

        assert len(element) == 0
        half = 0 if style["stroke"] == "none" else int(style["stroke-width"]) / 2
        if shape == "rect":
            edges = frame_of(element, half)
        elif shape == "circle":
            x, y, radius = int(element.get("cx")), int(element.get("cy")), int(element.get("r")) + half
            edges = (x - radius, y - radius, x + radius, y + radius)
        else:
            shape, edges = "label" if clip else "symbol", edges_of_text(element, style, clip)

        stroke = color(style["stroke"]) if half > 0 else "none"
        name = element.get("id") or element.get("class")
        yield Ink(shape, edges, color(style["fill"]), stroke, name, element.text, int(style["font-size"]))


def print_page(path, width, height):
    """Returns all the ink on a page, which has to be white paper of this size."""
    root = ElementTree.parse(path).getroot()
    assert root.tag == SVG + "svg"
    assert {name: value for name, value in root.items() if name not in INHERITED} == {
        "viewBox": f"0 0 {width} {height}",
        "width": f"{width / 100:.2f}mm",
        "height": f"{height / 100:.2f}mm",
    }

    paper, *ink = ink_in(root, {name: root.get(name, value) for name, value in INHERITED.items()})
    assert paper == Ink("rect", (0, 0, width, height), "white", "none", "paper", None, 16)
    return ink
