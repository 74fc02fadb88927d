import ./helpers { claim_sighting, walk_to }

fn after(actions: [Action]) -> App {
  var app = App.new(1)
  app.resize(76)
  for action in actions { app.act(action) }
  app
}

test "zooming keeps the cursor on its note and in its column" {
  var app = after([:page_forward; 40])
  (cursor, column) = (app.cursor, app.camera.column_of(app.cursor.tick))
  app.act(each(Action.zoom_in, Action.zoom_out))
  expect app.camera.zoom != :sixteenth
  expect app.cursor == cursor and app.camera.column_of(cursor.tick) == column
}

test "paging reaches both ends, and so do the keys that jump" {
  expect after([:page_forward; 120]).cursor == after([:to_end]).cursor
  expect after([:to_end]).camera.column_of(total_ticks) == 76
  expect after([Action.to_end][..] + [Action.page_back; 120]).cursor == after([]).cursor
  expect after([:to_end, :to_start]).camera == after([]).camera
}

test "the cursor is always on the screen, and on a note of the piece" (
  number: u32,
  steps: List<(Action, u8)>,
) {
  var app = App.new(number)
  for (action, extra_columns) in steps {
    if extra_columns % 4 == 1 { app.resize(64 + Int(extra_columns)) }
    app.act(action)
    expect 0 <= app.camera.column_of(app.cursor.tick) < app.camera.columns
    expect app.hunt.piece.has(app.cursor.note)
  }
}

test "a player who follows the tips sees each sighting whole, and finds them all" (number: u32) {
  set_time_limit(120s)
  var app = App.new(number)
  for _ in 0..app.sightings.size {
    expect not app.is_complete()
    app.act(:tip)
    some(:tip(hidden)) = copy app.notice else panic("there's no tip")
    expect app.camera.column_of(hidden.first().start) >= 0
    expect app.camera.column_of(hidden.last().end()) <= app.camera.columns
    claim_sighting(edit app, hidden)
    expect app.notice == :verdict(:found(hidden))
  }

  app.act(:tip)
  expect app.is_complete() and app.notice == :nothing_left
}

test "a sighting that nobody planted is counted in the total, and scores" {
  planted = composer.compose(23).planted
  var app = App.new(23)
  accident = app.sightings.first_where(found => not planted.has(found))
    else panic("piece 23 no longer has an accident, so choose another")
  expect app.sightings.size == 25
  claim_sighting(edit app, accident)
  expect app.notice == :verdict(:found(accident)) and app.hunt.score() == 20
}

test "a tip shows the sighting that she's in, and not an earlier one" {
  var app = after([])
  for found in copy app.sightings {
    walk_to(edit app, found.notes[middle])
    app.act(:tip)
    expect app.notice == :tip(found)
    for _ in Zoom.all { app.act(:zoom_in) }
  }
}

test "a second tip, asked for on the first note of the one she was shown, halves nothing more" {
  var app = after([])
  giant = composer.compose(1).planted[1]
  walk_to(edit app, giant.notes[middle])
  app.act(:tip)
  walk_to(edit app, giant.first())
  app.act(:tip)
  expect app.hunt.tipped == [giant]
}

test "from a note that's in no sighting, a tip shows the nearest in time" {
  var app = after([:zoom_in])
  while app.cursor.tick < total_ticks - 64 {
    app.act(:page_forward)
    if app.sightings.any(found => found.notes.has(app.cursor.note)) { continue }

    var tipped = copy app
    tipped.act(:tip)
    distances = app.sightings.map(found => (found.notes[4].start - app.cursor.tick).abs())
    expect (tipped.cursor.tick - app.cursor.tick).abs() == distances.min()
  }
}

test "an arrow, a mark or a tip makes the cursor's voice her own, and nothing else does" {
  var borrowing = App.new(105)
  borrowing.resize(77)
  borrowing.act(:zoom_in)
  while borrowing.camera.tick_at(0) < 185 * piece.ticks_per_bar { borrowing.act(:page_forward) }
  expect borrowing.cursor.note.voice == :soprano

  for action in Action.all {
    var app = copy borrowing
    app.act(action)
    chooses = action is :next_note | :previous_note | :voice_above | :voice_below | :mark | :tip
    expected = if chooses { app.cursor.note.voice } else { :alto }

    // This puts every voice on the screen.
    app.resize(total_ticks)
    app.act(:page_forward)
    expect app.cursor.note.voice == expected
  }
}

test "paging reaches each end, by half screens, and lands on her voice's note if one sounds" (
  number: u32,
  voice: Voice,
  zoom: Zoom,
  extra_columns: u8,
) {
  set_time_limit(120s)
  var app = App.new(number)
  app.resize(64 + Int(extra_columns))
  app.act(:zoom_in)
  line = app.hunt.piece.line(voice)
  walk_to(edit app, line[0])
  while app.camera.zoom != zoom { app.act(:zoom_out) }

  half = app.camera.columns / 2
  for (action, sign, goal) in [
    (Action.page_forward, 1, total_ticks - 1),
    (Action.page_back, -1, 0),
  ] {
    while not (0 <= app.camera.column_of(goal) < app.camera.columns) {
      (left, landing) = (app.camera.left, app.cursor.tick + sign * half * zoom.ticks_per_column)
      app.act(action)
      expect 0 < sign * (app.camera.left - left) <= half
      if line.first_where(note => note.start <= landing < note.end()) is some(note) {
        expect app.cursor == Cursor { note, tick: landing }
      }
    }
  }
}

test "Home and End show the ends, and go to her voice's outermost note if that's in view" (
  number: u32,
  voice: Voice,
  extra_columns: u8,
) {
  var app = App.new(number)
  app.resize(64 + Int(extra_columns))
  app.act(:zoom_in)
  line = app.hunt.piece.line(voice)
  (first, last) = (line[0], line[line.size - 1])
  walk_to(edit app, first)
  for _ in Zoom.all {
    app.act(:to_start)
    expect app.camera.left == 0
    expect (app.cursor == cursor.on(first)) == (first.start < app.camera.end())

    app.act(:to_end)
    expect 0 <= app.camera.column_of(total_ticks - 1) < app.camera.columns
    expect (app.cursor.note == last) == (last.end() > app.camera.tick_at(0))
    app.act(:zoom_out)
  }
}
