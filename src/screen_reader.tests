// Reading the screen back, as a player sees it.
import colors { ColorSupport }
import extra/tui { Color, Frame, Run, Style }
import ./app { App }
import ./palette
import ./piece { Note, Voice, pitch_count }
import ./roll_view { gutter }
import ./view

pub fn title(screen: Str) -> Text { screen.lines()[0] }

pub fn ruler(screen: Str) -> Text { screen.lines()[view.roll_top - 1] }

pub fn bars_on_ruler(screen: Str) -> List<Int> {
  ruler(screen).words().filter_map(label => label.trim_prefix("▏").to_int())
}

pub fn status_line(screen: Str) -> Text { screen.lines().reversed()[1].trim_end() }

// This has the names under the roll, or on a tall screen, the last row of the list of finds.
pub fn line_above_status(screen: Str) -> Text { screen.lines().reversed()[2].trim_end() }

pub fn rows_above_status(frame: Frame) -> List<List<tui.Run>> { frame.runs()[..frame.rows - 2] }

pub fn roll_rows(frame: Frame) -> List<List<tui.Run>> {
  rows = roll_view.rows_within(frame.rows - view.roll_top - view.rows_below_roll)
  frame.runs()[view.roll_top..view.roll_top + rows]
}

// Returns the logbook's rows, with one space between their words.
pub fn logbook_rows(screen: Str) -> List<Text> {
  lines = screen.lines().map(line => line.words().list().join(" "))
  lines.filter(line => line.trim_prefix("> ").starts_with("bar "))
}

// Returns what's left of a row's colors on a terminal that has fewer of them.
pub fn as_displayed(runs: [Run], support: ColorSupport) -> List<Run> {
  var terminal = tui.Pane.new(runs.sum(run => run.text.char_count()) + 1, 1, 0)
  _ = terminal.push(tui.format_runs(runs, support))
  terminal.frame(0).runs()[0]
}

pub fn all_shades() -> List<palette.Shades> {
  Voice.all.map(voice => palette.shades_of(voice)) + [palette.cursor, palette.mark, palette.gold]
}

pub fn bar_colors(support: ColorSupport) -> List<Color> {
  all_shades().map(shades => {
    sample = Run { text: "█", style: Style { color: :numbered(shades.bar) } }
    as_displayed([sample], support)[0].style.color
  })
}

// Reads the upper or the lower half of a row, with # wherever a bar is drawn at its full strength,
// and o for the cursor's dot.
pub fn read_lane(runs: [Run], half_block: Char, solid: [Color]) -> Text {
  var lane = ""
  for Run { text, style, .. } in runs {
    for char in text.chars {
      is_bar = if char == half_block or char == '█' {
        solid.has(style.color)
      } else {
        style.background != :usual and solid.has(style.background)
      }

      lane.add(if char == '●' { "o" } else if is_bar { "#" } else { " " })
    }
  }

  lane
}

// Returns the lane of each pitch in the roll's rows. It tells which is which by the names beside
// them.
fn read_lanes(rows: [List<Run>], support: ColorSupport) -> Map<Int, Text> {
  halves: List<Char> = if rows.size == pitch_count { ['▀'] } else { ['▀', '▄'] }
  solid = bar_colors(support)
  var lanes = List<Text>(), top_pitches = Set<Int>()
  for row in rows {
    runs = as_displayed(row, support)
    if runs[0].text.strip_prefix("C")?.first_bytes(1).to_int() is some(octave) {
      named = 7 * (octave - 2)

      // Of two pitches in a row, the upper one is odd.
      top_pitches.add(lanes.size + if halves.size == 2 { named | 1 } else { named })
    }

    for half_block in halves { lanes.push(read_lane(runs, half_block, solid)[gutter..]) }
  }

  [top_pitch] = top_pitches.keys() else panic("the pitch names are missing, or they disagree")
  Map.of_pairs(List.filled_by(lanes.size, index => (top_pitch - index, lanes[index])))
}

// Returns whether each note is a bar at its own pitch and time, which runs into no other. Its last
// column may be a seam, unless that's its only one.
pub fn shows_whole(rows: [List<Run>], support: ColorSupport, notes: [Note], app: App) -> Bool {
  lanes = read_lanes(rows, support)
  notes.all(note => {
    (from, to) = (app.camera.column_of(note.start), app.camera.column_of(note.end()))
    if not (0 <= from < to <= app.camera.columns) { return false }

    // The dot stands for the cursor's own note, and hides any other.
    read = lanes.get(note.pitch) else return false
    lane = read.replace("o", if note == app.cursor.note { "#" } else { " " })
    lane[from..].starts_with("#".repeat(max(to - from - 1, 1)))
      and not lane[..from].ends_with("#")
      and not lane[to - 1..].starts_with("##")
  })
}
