// Draws a page. It uses no transforms, so a circle's `cx` and `cy` are the map's `x` and `y`.
import markup
import ./block { Block }
import ./geometry { Rect }
import ./label { Anchor, Label }
import ./layout { Layout }
import ./question { Filling }
import ./sheet { Sheet, is_filled }

// Outlines and their symbols are red, which scanners drop out, so an empty bubble reads as paper.
const dropout_color = "#d6336c"

// A hyphen is too short to read as a minus sign.
fn printed(symbol: u8) -> Char {
  if symbol == '-' { '−' } else { Char(symbol) }
}

// Returns the baseline that centers capitals and digits on `middle`.
fn baseline(middle: Int, font_size: Int) -> Int { middle + font_size * 36 / 100 }

fn millimeters(length: Int) -> Text { "{length / 100}.{(length % 100).zero_pad(2)}mm" }

fn draw_mark(mark: Rect) -> Html {
  """
    <rect class="mark" x="{mark.left}" y="{mark.top}" width="{mark.width}" height="{mark.height}"/>

    """
}

// The inner svg element clips the text to its frame, however wide the printer's font is.
fn draw_label(line: Label) -> Html {
  Rect { left, top, width, height } = line.frame
  size = line.font_size()
  weight = if line.is_bold { "bold" } else { "normal" }
  x = match line.anchor {
    :start => size / 16  // Some letters, such as J, reach back past where they start.
    :middle => width / 2
    :end => width
  }

  """
    <svg x="{left}" y="{top}" width="{width}" height="{height}">
      <text x="{x}" y="{baseline(height / 2, size)}" font-size="{size}" font-weight="{weight}"
        text-anchor="{line.anchor.name}">{line.text}</text>
    </svg>

    """
}

fn draw_box(box: Rect, symbols: [u8], stroke: Int) -> Html {
  written = symbols.map(symbol => draw_label(Label {
    frame: box,
    text: "{printed(symbol)}",
    anchor: :middle,
  }))

  """
    <rect x="{box.left + stroke / 2}" y="{box.top + stroke / 2}" width="{box.width - stroke}"
      height="{box.height - stroke}" fill="none" stroke="{dropout_color}" stroke-width="{stroke}"/>
    {written}
    """
}

fn draw_block(shown: Block, page: Int, filling: Filling) -> Html {
  // An outline is drawn inside the bubble, so its ink never reaches into the clearance.
  stroke = 2 * (shown.scanner.radius / 20)
  radius = shown.scanner.radius - stroke / 2
  font_size = shown.scanner.radius * 6 / 5

  var circles = List<Html>(), symbols = List<Html>()
  for bubble in shown.bubbles {
    (id, x, y) = (shown.id_of(bubble, page), bubble.center.x, bubble.center.y)
    if is_filled(bubble, filling) {
      circles.push(
        "<circle id=\"{id}\" cx=\"{x}\" cy=\"{y}\" r=\"{radius}\" fill=\"black\" stroke=\"black\"/>\n"
      )
    } else {
      circles.push("<circle id=\"{id}\" cx=\"{x}\" cy=\"{y}\" r=\"{radius}\"/>\n")
      symbols.push(
        "<text x=\"{x}\" y=\"{baseline(y, font_size)}\">{printed(bubble.symbol)}</text>\n"
      )
    }
  }

  boxes = List.filled_by(shown.boxes.size, at => draw_box(shown.boxes[at], filling[at], stroke))
  """
    {shown.labels.map(draw_label)}{boxes}
    <g fill="none" stroke="{dropout_color}" stroke-width="{stroke}">
    {circles}</g>
    <g fill="{dropout_color}" font-size="{font_size}" text-anchor="middle">
    {symbols}</g>

    """
}

pub fn draw_page(layout: Layout, page: Int, sheet: Sheet) -> Text {
  template = layout.template
  set: Text = if sheet.sets is [only] { " · Set {only}" } else { "" }
  byline = Label {
    frame: template.header.byline,
    text: "{sheet.byline}{set} · Page {page + 1} of {layout.page_count()}",
  }

  marks = template.marks.printed().map(draw_mark)
  headings = layout.headings_on(page).map(draw_label)
  blocks =
    layout.blocks_on(page).map(shown => draw_block(shown, page, sheet.filling_of(shown, page)))
  (width, height) = (template.paper.width, template.paper.height)
  document: Html = """
    <svg xmlns="http://www.w3.org/2000/svg" viewBox="0 0 {width} {height}"
      width="{millimeters(width)}" height="{millimeters(height)}" font-family="Arial, sans-serif">
    <rect class="paper" width="{width}" height="{height}" fill="white"/>
    {marks}{draw_label(byline)}{headings}{blocks}</svg>

    """
  document.xml()
}
