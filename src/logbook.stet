// The page that counts what's still hidden, lists her finds and sums up her misses.
import extra/tui { Frame }
import ./app { App }
import ./disguise { Kind }
import ./hunt { Hunt }
import ./miss { total_cost }
import ./palette { bright, ink }
import ./sighting { Sighting }

// No disguise has a longer name.
const name_columns = 50

// It takes two lines on the narrowest screen.
fn tally(hidden: [Sighting]) -> List<Text> {
  counts = Kind.all.map(kind => {
    "{hidden.count(found => disguise.is_of_kind(found, kind))} {kind.label}"
  })

  ["Still hidden: {hidden.size} in all, {counts[..3].join(", ")},", counts[3..].join(", ")]
}

fn in_columns(bar: Str, name: Str, points: Str) -> Text {
  "{bar.pad_end(7)}  {name.pad_end(name_columns)}{points.pad_start(6)}"
}

fn entry(hunt: Hunt, find: Sighting) -> Text {
  line = in_columns("bar {find.bar()}", disguise.name(find), "{hunt.points(find)}")
  if hunt.tipped.has(find) { "{line}  tip" } else { line }
}

// If the rows can't hold every find, they're centered on the chosen one.
fn first_shown(chosen: Size, count: Size, rows: Size) -> Size {
  claim if chosen < count and rows > 0 { result <= chosen < result + rows }

  (chosen - rows / 2).clamp(0, max(count - rows, 0))
}

pub fn draw(edit frame: Frame, top: Int, rows: Size, app: App, chosen: Size) {
  lines = tally(app.still_hidden())
  for row, line in lines { frame.put(2, top + row, line, ink(palette.text)) }

  heading = lines.size + 1
  frame.put(2, top + heading, in_columns("FOUND", "", "points"), ink(palette.quiet))

  // The list leaves a row below it for her misses.
  list_top = top + heading + 1
  list_rows = min(app.hunt.finds.size, rows - heading - 2)
  draw_finds(edit frame, list_top, list_rows, app.hunt, chosen)

  lost = total_cost(app.hunt.misses)
  if lost > 0 {
    frame.put(2, list_top + list_rows, "Lost on misses: {lost}", ink(palette.text))
  }
}

fn draw_finds(edit frame: Frame, top: Int, rows: Size, hunt: Hunt, chosen: Size) {
  finds = hunt.finds_by_start()
  first = first_shown(chosen, finds.size, rows)
  for row, find in finds[first..].first_items(rows) {
    if first + row == chosen {
      frame.put(0, top + row, "> {entry(hunt, find)}", bright(palette.gold))
    } else {
      frame.put(2, top + row, entry(hunt, find), ink(palette.text))
    }
  }
}

pub fn status_text(hunt: Hunt, chosen: Size) -> Text {
  if hunt.finds.is_empty() { "No finds yet." } else { "Find {chosen + 1} of {hunt.finds.size}" }
}
