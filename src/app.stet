// The state of a game, and what the player can do to it. This module knows nothing about keys.
import ./camera { Camera, Columns, Direction, Zoom }
import ./composer
import ./cursor { Cursor }
import ./hunt { Hunt, Verdict, earned, has_ends, is_wrong }
import ./piece { Note, Voice, total_ticks }
import ./roll
import ./sighting { Sighting, is_sighting, lists_all }
import ./snapshot { Place, Snapshot }
import ./tune { note_count }

part app/marking, app/moving, app/pages, app/resuming, app/saving, app/tips

// A tip puts the cursor on this note of a sighting.
const middle = note_count / 2

// What she can do on the hunt's page.
pub type Action =
  | next_note
  | previous_note
  | voice_above
  | voice_below
  | page_forward
  | page_back
  | to_start
  | to_end
  | zoom_in
  | zoom_out
  | mark
  | unmark
  | tip

// What's showing, which decides what each key does.
pub type Page =
  | hunt
  | help
  | logbook(chosen_row: Size)
  | quit_question(behind: Page)  // It covers only the status line of the page behind it.

// What the hunt's page has to say, until the player's next action.
pub type Notice =
  | welcome
  | welcome_back
  | out_of_reach
  | verdict(Verdict)
  | tip(Sighting)
  | revisit(Sighting)  // a find that she chose in the logbook
  | nothing_left

pub type App {
  pub readonly piece_number: u32,
  pub readonly hunt: Hunt,
  pub readonly sightings: List<Sighting>,  // all that there are, planted or not
  pub readonly cursor: Cursor,
  own_voice: Voice,  // A scroll borrows another while this one has no note on the screen.
  pub readonly camera: Camera,
  pub readonly mark: Note? = none,  // one end of the passage that she's about to claim
  pub readonly page: Page = :hunt,
  pub readonly notice: Notice?,
  pub readonly is_unsaved: Bool = false,  // Ending now may lose a find, a tip or a miss.
  pub readonly notes_to_light: Size = 0,  // The newest find lights up a note at a time.
}
  claim lists_all(@sightings, @hunt.piece, @hunt.tune)
  claim @camera.is_within_piece()
  claim if @page is :quit_question(behind) { behind is :hunt | :logbook(_) }

  // A saved hunt has to meet these, or it's taken for damaged.
  claim @hunt.piece == composer.compose(@piece_number).piece
  claim @hunt.tune == composer.compose(@piece_number).tune
  claim @hunt.tipped.all_distinct(shown => shown)
    and @hunt.tipped.all(shown => @sightings.has(shown))
  claim if @mark is some(note) { @hunt.piece.has(note) }
  claim @hunt.piece.has(@cursor.note)
  claim 0 <= @camera.column_of(@cursor.tick) < @camera.columns

  // Whatever she does, she keeps her finds, the piece and the tune.
  claim every method {
    @hunt.keeps(old @hunt) and @sightings == old @sightings and @piece_number == old @piece_number
  }

  // Only a mark or a tip changes the hunt at all.
  claim every method except [act, act_and_save, mark_note, give_tip] { @hunt == old @hunt }
  claim every method except [act, act_and_save, mark_note, give_tip] { @mark == old @mark }
  claim every method except [act_and_save, save_to_quit, save_with] {
    @is_unsaved == old @is_unsaved
  }

// The same number always gives the same game.
pub fn App.new(piece_number: u32, greeting: Notice = :welcome) -> App {
  composition = composer.compose(piece_number)
  opening = composition.planted[0].first()
  if not composition.piece.has(opening) { panic("the composer left out the opening") }
  App {
    piece_number,
    sightings: sighting.all(composition.piece, composition.tune),
    hunt: Hunt.new(composition.piece, composition.tune),
    cursor: cursor.on(opening),
    own_voice: opening.voice,
    camera: Camera { zoom: :sixteenth, left: 0, columns: camera.framing_columns },
    notice: greeting,
  }
}

pub fn App.act(edit self, action: Action) {
  claim @scores_as_told(old @hunt)
  claim if action is :mark {
    @has_judged(old @mark, old @cursor.note)
      and @has_charged(old @hunt, old @mark, old @cursor.note)
  } else {
    @hunt.finds == old @hunt.finds and @hunt.misses == old @hunt.misses
  }

  // A first mark is on the cursor's note, and stays there however she moves, scrolls or zooms.
  claim match action {
    :mark => if old @mark is none { @mark == old @cursor.note } else { @mark is none }
    :unmark => @mark is none
    :tip => if @notice is some(:tip(_)) { @mark is none } else { @mark == old @mark }
    else => @mark == old @mark
  }

  // Nothing halves her points but a tip that she asked for.
  claim if action is :tip { @has_tipped(old @hunt) } else { @hunt.tipped == old @hunt.tipped }
  claim if action is :tip { @tip_stays_with(old @cursor.note, old @hunt) }
  claim if @notice is some(:tip(hidden)) { @camera == roll.best_view(hidden, old @camera.columns) }

  // This is the step that roll.is_seen_whole_after_a_walk is about.
  claim if action is :next_note | :previous_note | :voice_above | :voice_below {
    @camera == (old @camera).following(@cursor.tick)
  }

  // Paging shows her all of the music, and she never loses sight of the cursor.
  claim if action is :page_forward | :page_back {
    @shows_cursor()
      and if (old self).shows_cursor() {
        @has_paged(old @camera, action is :page_forward) and @leaps_only_silence(old @camera)
      }
  }

  // Home and End show the piece's own ends, unless there's no note there for the cursor to be on.
  claim if action is :to_start { @shows_start() and @shows_cursor() }
  claim if action is :to_end { @shows_end() and @shows_cursor() }

  // This is how App.act_and_save tells that there's something new to save.
  claim (@hunt.entry_count() > old @hunt.entry_count()) == (@hunt != old @hunt)

  @notice = none
  match action {
    :next_note => @step_to(@cursor.next(@hunt.piece, @camera))
    :previous_note => @step_to(@cursor.previous(@hunt.piece, @camera))
    :voice_above => @step_to(@cursor.in_neighbor(@hunt.piece, :above))
    :voice_below => @step_to(@cursor.in_neighbor(@hunt.piece, :below))
    :page_forward => @scroll(:forward)
    :page_back => @scroll(:back)
    :to_start => @jump_to_end(:back)
    :to_end => @jump_to_end(:forward)
    :zoom_in => if @camera.zoom.closer() is some(zoom) { @zoom_to(zoom) }
    :zoom_out => if @camera.zoom.farther() is some(zoom) { @zoom_to(zoom) }
    :mark => @mark_note()
    :unmark => @mark = none
    :tip => @give_tip()
  }

  if action is :next_note | :previous_note | :voice_above | :voice_below | :mark | :tip {
    @own_voice = @cursor.note.voice
  }
}

pub fn App.dismiss_notice(edit self) { @notice = none }

pub fn App.is_complete(self) -> Bool {
  claim result == every found: Sighting { not @hunt.hides(found) }

  @sightings.all(found => @hunt.has_found(found.notes))
}

pub fn App.still_hidden(self) -> List<Sighting> {
  claim every found: Sighting { result.has(found) == @hunt.hides(found) }
  claim result.all_distinct(found => found.notes)

  @sightings.filter(found => not @hunt.has_found(found.notes))
}

// The count of her finds never passes the total, and reaches it just as the hunt ends.
pub proof fn finds_add_up_to_the_total(app: App) {
  claim app.hunt.finds.size <= app.sightings.size
  claim app.is_complete() == (app.hunt.finds.size == app.sightings.size)

  // Neither list has a passage twice, so one that's within the other is no longer than it.
  spec listed = app.sightings.map(found => found.notes)
  spec claimed = app.hunt.finds.map(found => found.notes)
  pigeonhole(app.hunt.finds, found => found.notes, listed)
  if app.is_complete() { pigeonhole(app.sightings, found => found.notes, claimed) }
}
