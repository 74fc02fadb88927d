// Moving the cursor, and scrolling, zooming and resizing the view.
part of app

// The cursor moves over the piece, which stays still if it can.
fn App.step_to(edit self, target: Cursor) {
  proved require @hunt.piece.has(target.note)

  @cursor = target
  @camera = @camera.following(target.tick)
}

// The cursor stays in its column if it can.
fn App.zoom_to(edit self, zoom: Zoom) {
  tick = @cursor.tick
  @camera = camera.placing(tick, @camera.column_of(tick), zoom, @camera.columns).following(tick)
}

pub fn App.resize(edit self, columns: Columns) {
  @camera = Camera { ..@camera, columns }.following(@cursor.tick)
}

pub fn App.show_sighting(edit self, found: Sighting) {
  proved require is_sighting(found.notes, @hunt.piece, @hunt.tune, found.form)

  @cursor = cursor.on(found.notes[middle])
  @camera = roll.best_view(found, @camera.columns)
}

fn App.scroll(edit self, direction: Direction) {
  claim @shows_cursor()
  claim if (old self).shows_cursor() { @has_paged(old @camera, direction is :forward) }
  claim if (old self).shows_cursor() { @leaps_only_silence(old @camera) }

  (view, landing) = @camera.scrolled(@cursor.tick, direction)
  @land(view, landing, direction)
}

fn App.jump_to_end(edit self, direction: Direction) {
  claim @shows_cursor() and if direction is :forward { @shows_end() } else { @shows_start() }

  tick = if direction is :forward { total_ticks - 1 } else { 0 }
  @land(camera.placing(tick, 0, @camera.zoom, @camera.columns), tick, direction)
}

// The view is settled first, so that a rest in her voice can't drag it past the others' music.
fn App.land(edit self, view: Camera, tick: Size, direction: Direction) {
  proved require view.is_within_piece()

  @camera = view.past_silence(@hunt.piece, direction)
  @cursor = cursor.nearest_in_view(@hunt.piece, @camera, @own_voice, tick)
}

spec fn App.shows_cursor(self) -> Bool {
  @hunt.piece.has(@cursor.note) and @camera.shows(@cursor.tick)
}

// Paging either way, no note sounds in a gap between the last screen and this one. The view never
// turns around, and it stays put only if there's no more music on that side.
spec fn App.has_paged(self, before: Camera, is_forward: Bool) -> Bool {
  (earlier, later) = if is_forward { (before, @camera) } else { (@camera, before) }
  (from, to) = if is_forward { (before.end(), total_ticks) } else { (0, before.tick_at(0)) }
  earlier.zoom == later.zoom
    and earlier.columns == later.columns
    and (later.tick_at(0) <= earlier.end()
      or @hunt.piece.is_silent(earlier.end(), later.tick_at(0)))
    and (earlier.left < later.left or (@camera == before and @hunt.piece.is_silent(from, to)))
}

// If the view went more than half a screen, all is silent from where it would have been to the
// column that came in last.
spec fn App.leaps_only_silence(self, before: Camera) -> Bool {
  half = before.columns / 2
  if @camera.left > before.left + half {
    @hunt.piece.is_silent(before.tick_at(half), @camera.tick_at(before.columns - 1))
  } else if @camera.left < before.left - half {
    @hunt.piece.is_silent(@camera.tick_at(1), before.tick_at(before.columns - half))
  }
}

spec fn App.shows_start(self) -> Bool {
  @camera.shows(0) or @hunt.piece.is_silent(0, @camera.tick_at(@camera.columns - 1))
}

spec fn App.shows_end(self) -> Bool {
  @camera.shows(total_ticks - 1) or @hunt.piece.is_silent(@camera.tick_at(1), total_ticks)
}
