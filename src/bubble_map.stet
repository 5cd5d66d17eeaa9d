// The map that tells a scanner where every bubble is, and what it means.
import json { Json }
import ./block { Block, Bubble }
import ./geometry { Paper, Rect, units_per_mm }
import ./layout { Layout }
import ./template { Marks }

data BubbleMap is Json {
  title: Text,
  units_per_mm: Int,
  paper: Paper,
  pages: Int,
  bubble_radius: Int,
  clearance: Int,
  marks: Marks,
  bubbles: List<Entry>,
}

data Entry { id: Text, page: Int, field: Text, group: Text, value: Text, x: Int, y: Int }

spec fn Entry.is_at(self, bubble: Bubble) -> Bool {
  @x == bubble.center.x and @y == bubble.center.y
}

fn entry_for(page: Int, shown: Block, bubble: Bubble) -> Entry {
  claim result.is_at(bubble) and result.page == page + 1

  Entry {
    id: shown.id_of(bubble, page),
    page: page + 1,
    field: shown.field.text(),
    group: shown.groups[bubble.group].name,
    value: "{Char(bubble.symbol)}",
    x: bubble.center.x,
    y: bubble.center.y,
  }
}

fn entries_on(layout: Layout, page: Int) -> List<Entry> {
  // Every bubble has an entry at its coordinates, and there are no entries to spare.
  claim every shown in layout.blocks_on(page) {
    every bubble in shown.bubbles {
      any entry in result { entry.is_at(bubble) }
    }
  }

  claim result.size == layout.blocks_on(page).sum(shown => shown.bubbles.size)
  claim every entry in result { entry.page == page + 1 }

  var entries = List<Entry>()
  for shown in layout.blocks_on(page) {
    for bubble in shown.bubbles { entries.push(entry_for(page, shown, bubble)) }
  }

  entries
}

pub fn encode(title: Str, layout: Layout) -> Text {
  var bubbles = List<Entry>()
  for page in 0..layout.page_count() { bubbles.append(entries_on(layout, page)) }

  map = BubbleMap {
    title,
    units_per_mm,
    paper: layout.template.paper,
    pages: layout.page_count(),
    bubble_radius: layout.template.scanner.radius,
    clearance: layout.template.scanner.clearance,
    marks: layout.template.marks,
    bubbles,
  }

  json.pretty(json.encode(map)) + "\n"
}
