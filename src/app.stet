// The state of a game, and what the player can do to it. This module knows nothing about keys.
import ./camera { Camera, Columns, Direction, Zoom }
import ./composer
import ./cursor { Cursor }
import ./hunt { Hunt, Verdict, earned, has_ends, is_wrong }
import ./piece { Note, Voice, total_ticks }
import ./roll
import ./sighting { Sighting, is_sighting, lists_all }
import ./snapshot { Place, Snapshot }
import ./tune { note_count }

// A tip puts the cursor on this note of a sighting.
const middle = note_count / 2

pub type Action =
  | next_note
  | previous_note
  | voice_above
  | voice_below
  | page_forward
  | page_back
  | to_start
  | to_end
  | zoom_in
  | zoom_out
  | mark
  | unmark
  | tip
  | help

// What the game has to say, until the player's next action.
pub type Notice =
  | welcome
  | welcome_back
  | out_of_reach
  | verdict(Verdict)
  | tip(Sighting)
  | revisit(Sighting)  // a find that she chose in the logbook
  | nothing_left
  | help
  | confirm_quit

pub type App {
  pub readonly piece_number: u32,
  pub readonly hunt: Hunt,
  pub readonly sightings: List<Sighting>,  // all that there are, planted or not
  pub readonly cursor: Cursor,
  own_voice: Voice,  // A scroll borrows another while this one has no note on the screen.
  pub readonly camera: Camera,
  pub readonly mark: Note? = none,  // one end of the passage that she's about to claim
  pub readonly notice: Notice? = :welcome,
  pub readonly logbook_row: Size? = none,  // the chosen one, while the logbook is open
  pub readonly is_unsaved: Bool = false,   // Ending now may lose a find, a tip or a miss.
  pub readonly notes_to_light: Size = 0,   // The newest find lights up a note at a time.
}
  claim lists_all(@sightings, @hunt.piece, @hunt.tune)
  claim @camera.is_within_piece()

  // A saved hunt has to meet these, or it's taken for damaged.
  claim @hunt.piece == composer.compose(@piece_number).piece
  claim @hunt.tune == composer.compose(@piece_number).tune
  claim @hunt.tipped.all_distinct(shown => shown)
    and @hunt.tipped.all(shown => @sightings.has(shown))
  claim if @mark is some(note) { @hunt.piece.has(note) }
  claim @hunt.piece.has(@cursor.note)
  claim 0 <= @camera.column_of(@cursor.tick) < @camera.columns

  // Whatever she does, she keeps her finds, the piece and the tune.
  claim every method {
    @hunt.keeps(old @hunt) and @sightings == old @sightings and @piece_number == old @piece_number
  }

  // Only a mark or a tip changes the hunt at all.
  claim every method except [act, mark_note, give_tip] { @hunt == old @hunt }
  claim every method except [act, mark_note, give_tip] { @mark == old @mark }
  claim every method except [act, mark_note, give_tip, save_with, ask_before_quitting] {
    @is_unsaved == old @is_unsaved
  }

// The score and the finds are as they were, unless she's told of a new find, which adds its points,
// or of a miss, which takes off the cost that she's told.
spec fn App.scores_as_told(self, before: Hunt) -> Bool {
  if @notice is some(:verdict(:found(find))) {
    not before.finds.any(other => other.notes == find.notes)
      and @hunt.finds == before.finds + [find]
      and @hunt.earnings() == before.earnings() + earned(find, before.tipped)
      and @hunt.misses == before.misses
  } else {
    cost = if @notice is some(:verdict(:missed(_, told))) { told } else { 0 }
    @hunt.finds == before.finds
      and @hunt.earnings() == before.earnings()
      and @hunt.balance() == before.balance() - cost
  }
}

// Any sighting between the mark and this note is among her finds, and no other has just been found.
spec fn App.has_judged(self, mark: Note?, note: Note) -> Bool {
  other_end = mark else return @notice is none
  (if @notice is some(:verdict(:found(find))) { has_ends(find.notes, other_end, note) })
    and every found: Sighting {
      if is_sighting(found.notes, @hunt.piece, @hunt.tune, found.form)
          and has_ends(found.notes, other_end, note) {
        @hunt.finds.any(find => find.notes == found.notes)
      }
    }
}

// A second mark on another note always gets a verdict, which is a miss just if the pair is wrong.
spec fn App.has_charged(self, before: Hunt, mark: Note?, note: Note) -> Bool {
  if mark is some(other_end) and other_end != note {
    @notice is some(:verdict(verdict))
      and (verdict is :missed(_, _)) == is_wrong(other_end, note, before.piece, before.tune)
      and @hunt.has_charged(before, other_end, note, verdict)
  } else {
    @hunt.misses == before.misses
  }
}

// She's shown a sighting that's still hidden, and only its points are halved, unless none is left.
spec fn App.has_tipped(self, before: Hunt) -> Bool {
  if @notice is some(:tip(hidden)) {
    before.hides(hidden) and every other: Sighting {
      @hunt.tipped.has(other) == (other == hidden or before.tipped.has(other))
    }
  } else {
    @notice == :nothing_left
      and @hunt == before
      and every found: Sighting { not before.hides(found) }
  }
}

// If she asks for a tip on a note of a hidden sighting, she isn't charged for one somewhere else.
spec fn App.tip_stays_with(self, note: Note, before: Hunt) -> Bool {
  every found: Sighting {
    if before.hides(found) and found.notes.has(note) {
      @notice is some(:tip(shown)) and shown.notes.has(note)
    }
  }
}

// Paging either way, no note sounds in a gap between the last screen and this one. The view never
// turns around, and it stays put only if there's no more music on that side.
spec fn App.has_paged(self, before: Camera, is_forward: Bool) -> Bool {
  (earlier, later) = if is_forward { (before, @camera) } else { (@camera, before) }
  (from, to) = if is_forward { (before.end(), total_ticks) } else { (0, before.tick_at(0)) }
  earlier.zoom == later.zoom
    and earlier.columns == later.columns
    and (later.tick_at(0) <= earlier.end()
      or @hunt.piece.is_silent(earlier.end(), later.tick_at(0)))
    and (earlier.left < later.left or (@camera == before and @hunt.piece.is_silent(from, to)))
}

// If the view went more than half a screen, all is silent from where it would have been to the
// column that came in last.
spec fn App.leaps_only_silence(self, before: Camera) -> Bool {
  half = before.columns / 2
  if @camera.left > before.left + half {
    @hunt.piece.is_silent(before.tick_at(half), @camera.tick_at(before.columns - 1))
  } else if @camera.left < before.left - half {
    @hunt.piece.is_silent(@camera.tick_at(1), before.tick_at(before.columns - half))
  }
}

spec fn App.shows_start(self) -> Bool {
  @camera.shows(0) or @hunt.piece.is_silent(0, @camera.tick_at(@camera.columns - 1))
}

spec fn App.shows_end(self) -> Bool {
  @camera.shows(total_ticks - 1) or @hunt.piece.is_silent(@camera.tick_at(1), total_ticks)
}

spec fn App.shows_cursor(self) -> Bool {
  @hunt.piece.has(@cursor.note) and @camera.shows(@cursor.tick)
}

// The same number always gives the same game.
pub fn App.new(piece_number: u32) -> App {
  composition = composer.compose(piece_number)
  opening = composition.planted[0].first()
  if not composition.piece.has(opening) { panic("the composer left out the opening") }
  App {
    piece_number,
    sightings: sighting.all(composition.piece, composition.tune),
    hunt: Hunt.new(composition.piece, composition.tune),
    cursor: cursor.on(opening),
    own_voice: opening.voice,
    camera: Camera { zoom: :sixteenth, left: 0, columns: camera.min_columns },
  }
}

// The game couldn't look for a saved hunt, so there may be one that this can never replace.
pub fn App.new_with_warning(piece_number: u32) -> App {
  App { ..App.new(piece_number), notice: :out_of_reach }
}

pub fn App.snapshot(self) -> Snapshot {
  place = Place { cursor: @cursor, own_voice: @own_voice, camera: @camera, mark: @mark }
  Snapshot {
    piece_number: @piece_number,
    finds: @hunt.finds,
    tipped: @hunt.tipped,
    misses: @hunt.misses,
    place,
  }
}

// Returns none if play couldn't have produced the snapshot.
pub fn App.resume(saved: Snapshot) -> App? {
  claim if result is some(app) { app.snapshot() == saved }

  fresh = App.new(saved.piece_number)
  if not saved.could_be_played(fresh.hunt.piece, fresh.sightings) { return none }

  prove every find in saved.finds { fresh.sightings.has(find) }
  prove every miss in saved.misses {
    is_wrong(miss.from, miss.to, fresh.hunt.piece, fresh.hunt.tune)
  }

  hunt = Hunt.resume(fresh.hunt.piece, fresh.hunt.tune, saved.finds, saved.tipped, saved.misses)
  Place { cursor, own_voice, camera, mark } = saved.place
  App { ..fresh, hunt, cursor, own_voice, camera, mark, notice: :welcome_back }
}

// No hunt that she plays is taken for damaged, and each comes back as it was.
pub proof fn coming_back_changes_nothing(app: App) {
  require app.snapshot().has_begun()
  claim if App.resume(app.snapshot()) returns resumed {
    resumed is some(back)
      and back.hunt == app.hunt
      and back.cursor == app.cursor
      and back.own_voice == app.own_voice
      and back.camera == app.camera
      and back.mark == app.mark
  }

  if App.new(app.piece_number) returns fresh {
    prove fresh.hunt.piece == app.hunt.piece and fresh.hunt.tune == app.hunt.tune
    prove every find in app.hunt.finds { fresh.sightings.has(find) }
    prove every shown in app.hunt.tipped { fresh.sightings.has(shown) }
    prove app.snapshot().could_be_played(fresh.hunt.piece, fresh.sightings)
  }
}

pub fn App.is_complete(self) -> Bool {
  claim result == every found: Sighting { not @hunt.hides(found) }

  @sightings.all(found => @hunt.has_found(found.notes))
}

pub fn App.still_hidden(self) -> List<Sighting> {
  claim every found: Sighting { result.has(found) == @hunt.hides(found) }
  claim result.all_distinct(found => found.notes)

  @sightings.filter(found => not @hunt.has_found(found.notes))
}

// The count of her finds never passes the total, and reaches it just as the hunt ends.
pub proof fn finds_add_up_to_the_total(app: App) {
  claim app.hunt.finds.size <= app.sightings.size
  claim app.is_complete() == (app.hunt.finds.size == app.sightings.size)

  // Neither list has a passage twice, so one that's within the other is no longer than it.
  spec listed = app.sightings.map(found => found.notes)
  spec claimed = app.hunt.finds.map(found => found.notes)
  pigeonhole(app.hunt.finds, found => found.notes, listed)
  if app.is_complete() { pigeonhole(app.sightings, found => found.notes, claimed) }
}

// `save` returns whether it succeeded, and so does this.
pub fn App.save_with(edit self, save: fn(Snapshot) -> Bool) -> Bool {
  is_saved = save(@snapshot())
  if is_saved { @is_unsaved = false }
  is_saved
}

// This follows a failed save, which may mean that what was saved earlier is gone too.
pub fn App.ask_before_quitting(edit self) {
  @is_unsaved = true
  @notice = :confirm_quit
}

pub fn App.dismiss_notice(edit self) { @notice = none }

pub fn App.resize(edit self, columns: Columns) {
  @camera = Camera { ..@camera, columns }.following(@cursor.tick)
}

pub fn App.act(edit self, action: Action) {
  claim @scores_as_told(old @hunt)
  claim if action is :mark {
    @has_judged(old @mark, old @cursor.note)
      and @has_charged(old @hunt, old @mark, old @cursor.note)
  } else {
    @hunt.finds == old @hunt.finds and @hunt.misses == old @hunt.misses
  }

  // A first mark is on the cursor's note, and stays there however she moves, scrolls or zooms.
  claim match action {
    :mark => if old @mark is none { @mark == old @cursor.note } else { @mark is none }
    :unmark => @mark is none
    :tip => if @notice is some(:tip(_)) { @mark is none } else { @mark == old @mark }
    else => @mark == old @mark
  }

  // Nothing halves her points but a tip that she asked for.
  claim if action is :tip { @has_tipped(old @hunt) } else { @hunt.tipped == old @hunt.tipped }
  claim if action is :tip { @tip_stays_with(old @cursor.note, old @hunt) }
  claim if @notice is some(:tip(hidden)) { @camera == roll.best_view(hidden, old @camera.columns) }

  // This is the step that roll.is_seen_whole_after_a_walk is about.
  claim if action is :next_note | :previous_note | :voice_above | :voice_below {
    @camera == (old @camera).following(@cursor.tick)
  }

  // Paging shows her all of the music, and she never loses sight of the cursor.
  claim if action is :page_forward | :page_back {
    @shows_cursor()
      and if (old self).shows_cursor() {
        @has_paged(old @camera, action is :page_forward) and @leaps_only_silence(old @camera)
      }
  }

  // Home and End show the piece's own ends, unless there's no note there for the cursor to be on.
  claim if action is :to_start { @shows_start() and @shows_cursor() }
  claim if action is :to_end { @shows_end() and @shows_cursor() }

  // Each new find, tip or miss is unsaved at first.
  claim @is_unsaved == (old @is_unsaved or @hunt != old @hunt)

  @notice = none
  match action {
    :next_note => @step_to(@cursor.next(@hunt.piece, @camera))
    :previous_note => @step_to(@cursor.previous(@hunt.piece, @camera))
    :voice_above => @step_to(@cursor.in_neighbor(@hunt.piece, 1))
    :voice_below => @step_to(@cursor.in_neighbor(@hunt.piece, -1))
    :page_forward => @scroll(:forward)
    :page_back => @scroll(:back)
    :to_start => @jump_to_end(:back)
    :to_end => @jump_to_end(:forward)
    :zoom_in => if @camera.zoom.closer() is some(zoom) { @zoom_to(zoom) }
    :zoom_out => if @camera.zoom.farther() is some(zoom) { @zoom_to(zoom) }
    :mark => @mark_note()
    :unmark => @mark = none
    :tip => @give_tip()
    :help => @notice = :help
  }

  if action is :next_note | :previous_note | :voice_above | :voice_below | :mark | :tip {
    @own_voice = @cursor.note.voice
  }
}

// A second mark claims the passage, unless it's on the same note, which takes the first one back.
fn App.mark_note(edit self) {
  proved require @notice is none
  claim @scores_as_told(old @hunt) and @hunt.tipped == old @hunt.tipped
  claim @has_judged(old @mark, old @cursor.note)
  claim @has_charged(old @hunt, old @mark, old @cursor.note)
  claim @is_unsaved == (old @is_unsaved or @hunt != old @hunt)
  claim if old @mark is none { @mark == old @cursor.note } else { @mark is none }

  other_end = @mark.take() else {
    @mark = @cursor.note
    return
  }

  if other_end == @cursor.note { return }

  // allow(slow-guard): It looks through two lanes, once for each claim.
  verdict = @hunt.judge(other_end, @cursor.note)
  if verdict is :found(_) { @notes_to_light = note_count }
  if verdict.changes_score() { @is_unsaved = true }
  @notice = :verdict(verdict)
}

// No sighting is nearer than one that has the cursor's own note.
fn distance(cursor: Cursor, found: Sighting) -> (Bool, Int) {
  (not found.notes.has(cursor.note), (found.notes[middle].start - cursor.tick).abs())
}

// Shows the whole of the nearest sighting that's still hidden, with the cursor in the middle of it.
fn App.give_tip(edit self) {
  claim @hunt.finds == old @hunt.finds and @hunt.earnings() == old @hunt.earnings()
  claim @hunt.misses == old @hunt.misses
  claim @has_tipped(old @hunt)
  claim @tip_stays_with(old @cursor.note, old @hunt)
  claim if @notice is some(:tip(_)) { @mark is none } else { @mark == old @mark }
  claim if @notice is some(:tip(shown)) { @camera == roll.best_view(shown, old @camera.columns) }

  hidden = @still_hidden()
  nearest = hidden.min_by(found => distance(@cursor, found)) else {
    @notice = :nothing_left
    return
  }

  // Whatever is hidden is in that list, so it was compared with the nearest.
  prove every found: Sighting {
    if @hunt.hides(found) and found.notes.has(@cursor.note) { nearest.notes.has(@cursor.note) }
  }

  if not @hunt.tipped.has(nearest) { @is_unsaved = true }
  @hunt.tip_off(nearest)
  @show_sighting(nearest)
  @mark = none
  @notice = :tip(nearest)
}

pub fn App.show_sighting(edit self, found: Sighting) {
  proved require is_sighting(found.notes, @hunt.piece, @hunt.tune, found.form)

  @cursor = cursor.on(found.notes[middle])
  @camera = roll.best_view(found, @camera.columns)
}

// The notice stays behind the logbook, so that she goes back to the screen that she left.
pub fn App.open_logbook(edit self) {
  latest = @hunt.finds.last()
  @logbook_row = @hunt.finds_by_start().find_where(find => latest == find) else 0
}

pub fn App.close_logbook(edit self) { @logbook_row = none }

pub fn App.choose_find(edit self, direction: Direction) {
  row = (@logbook_row else return) + direction.sign
  if 0 <= row < @hunt.finds.size { @logbook_row = row }
}

pub fn App.chosen_find(self) -> Sighting? { @hunt.finds_by_start().get(try @logbook_row) }

pub fn App.revisit_chosen_find(edit self) {
  claim if (old self).chosen_find() is some(find) {
    @camera == roll.best_view(find, old @camera.columns) and @notice == :revisit(find)
  }

  find = @chosen_find() else return
  @close_logbook()
  @show_sighting(find)
  @own_voice = @cursor.note.voice
  @notice = :revisit(find)
}

pub fn App.light_next_note(edit self) {
  if @notes_to_light > 0 { @notes_to_light -= 1 }
}

pub fn App.is_lit(self, note: Note) -> Bool {
  for index, find in @hunt.finds {
    waiting = if index == @hunt.finds.size - 1 { @notes_to_light } else { 0 }
    if find.notes[..note_count - waiting].has(note) { return true }
  }

  false
}

// The cursor moves over the piece, which stays still if it can.
fn App.step_to(edit self, target: Cursor) {
  proved require @hunt.piece.has(target.note)

  @cursor = target
  @camera = @camera.following(target.tick)
}

fn App.scroll(edit self, direction: Direction) {
  claim @shows_cursor()
  claim if (old self).shows_cursor() { @has_paged(old @camera, direction is :forward) }
  claim if (old self).shows_cursor() { @leaps_only_silence(old @camera) }

  (view, landing) = @camera.scrolled(@cursor.tick, direction)
  @land(view, landing, direction)
}

fn App.jump_to_end(edit self, direction: Direction) {
  claim @shows_cursor() and if direction is :forward { @shows_end() } else { @shows_start() }

  tick = if direction is :forward { total_ticks - 1 } else { 0 }
  @land(camera.placing(tick, 0, @camera.zoom, @camera.columns), tick, direction)
}

// The view is settled first, so that a rest in her voice can't drag it past the others' music.
fn App.land(edit self, view: Camera, tick: Size, direction: Direction) {
  proved require view.is_within_piece()

  @camera = view.past_silence(@hunt.piece, direction)
  @cursor = cursor.nearest_in_view(@hunt.piece, @camera, @own_voice, tick)
}

// The cursor stays in its column if it can.
fn App.zoom_to(edit self, zoom: Zoom) {
  tick = @cursor.tick
  @camera = camera.placing(tick, @camera.column_of(tick), zoom, @camera.columns).following(tick)
}
