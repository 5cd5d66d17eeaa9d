// The map that tells a scanner where every bubble is, and what it means.
import json { Json }
import ./block { Block, Bubble, Field }
import ./geometry { Paper, Rect, units_per_mm }
import ./layout { Layout }
import ./template { Marks }

data BubbleMap is Json {
  title: Text,
  units_per_mm: Int,
  paper: Paper,
  pages: Int,
  bubble_radius: Int,
  clearance: Int,
  marks: Marks,
  bubbles: List<Entry>,
}

data Entry { id: Text, page: Int, field: Text, group: Text, value: Text, x: Int, y: Int }

spec fn Entry.describes(self, shown: Block, bubble: Bubble) -> Bool {
  @x == bubble.center.x
    and @y == bubble.center.y
    and @field == field_name(shown.field)
    and shown.groups.get(bubble.group)?.name == @group
    and @value == "{Char(bubble.symbol)}"
}

spec fn field_name(field: Field) -> [u8] {
  match field {
    :student => "student"
    :page => "page"
    :exam(_) => "exam"
    :set => "set"
    :question(number) => ['q'] + signed_decimal(number)
  }
}

// Whether each of these blocks' bubbles has an entry on this page, and each entry there a bubble.
spec fn are_mapped(blocks: [Block], page: Int, entries: [Entry]) -> Bool {
  (every shown in blocks {
    every bubble in shown.bubbles {
      any entry in entries { entry.page == page + 1 and entry.describes(shown, bubble) }
    }
  })
    and every entry in entries {
      entry.page != page + 1 or any shown in blocks {
        any bubble in shown.bubbles { entry.describes(shown, bubble) }
      }
    }
}

spec fn are_distinct(entries: [Entry]) -> Bool {
  every j, later in entries {
    every earlier in entries[..j] {
      earlier.page != later.page or earlier.x != later.x or earlier.y != later.y
    }
  }
}

fn entry_for(page: Int, shown: Block, bubble: Bubble) -> Entry {
  claim result.describes(shown, bubble) and result.page == page + 1

  Entry {
    id: shown.id_of(bubble, page),
    page: page + 1,
    field: shown.field.text(),
    group: shown.groups[bubble.group].name,
    value: "{Char(bubble.symbol)}",
    x: bubble.center.x,
    y: bubble.center.y,
  }
}

spec fn are_unmapped(bubbles: [Bubble], entries: [Entry]) -> Bool {
  every bubble in bubbles {
    every entry in entries { entry.x != bubble.center.x or entry.y != bubble.center.y }
  }
}

fn entries_on(layout: Layout, page: Int) -> List<Entry> {
  // Every bubble has an entry at its coordinates, and there are no entries to spare.
  claim are_mapped(layout.blocks_on(page), page, result) and are_distinct(result)
  claim result.size == layout.blocks_on(page).sum(shown => shown.bubbles.size)
  claim every entry in result { entry.page == page + 1 }

  blocks = layout.blocks_on(page)
  var entries = List<Entry>()
  for block_at, shown in blocks {
    invariant every later in blocks[block_at..] { are_unmapped(later.bubbles, entries) }

    for at, bubble in shown.bubbles {
      invariant are_unmapped(shown.bubbles[at..], entries)

      entries.push(entry_for(page, shown, bubble))
    }
  }

  entries
}

fn BubbleMap.new(title: Str, layout: Layout) -> BubbleMap {
  spec template = layout.template

  claim result.units_per_mm == 100 and result.pages == layout.page_count()
  claim result.paper == template.paper and result.marks == template.marks
  claim result.bubble_radius == template.scanner.radius
    and result.clearance == template.scanner.clearance

  // Every bubble on every page has exactly one entry, and every entry has a bubble.
  claim every page in 0..result.pages {
    if layout.blocks_on(page) returns blocks { are_mapped(blocks, page, result.bubbles) }
  }

  claim are_distinct(result.bubbles)
  claim every entry in result.bubbles { 1 <= entry.page <= result.pages }

  var bubbles = List<Entry>()
  for page in 0..layout.page_count() { bubbles.append(entries_on(layout, page)) }

  BubbleMap {
    title,
    units_per_mm,
    paper: layout.template.paper,
    pages: layout.page_count(),
    bubble_radius: layout.template.scanner.radius,
    clearance: layout.template.scanner.clearance,
    marks: layout.template.marks,
    bubbles,
  }
}

pub fn encode(title: Str, layout: Layout) -> Text {
  claim json.means(result, BubbleMap(title, layout))

  json.pretty(json.encode(BubbleMap(title, layout))) + "\n"
}
