// Choosing the sighting that a tip shows.
part of app

// Shows the whole of the nearest sighting that's still hidden, with the cursor in the middle of it.
fn App.give_tip(edit self) {
  claim @hunt.finds == old @hunt.finds and @hunt.earnings() == old @hunt.earnings()
  claim @hunt.misses == old @hunt.misses
  claim @has_tipped(old @hunt)
  claim @tip_stays_with(old @cursor.note, old @hunt)
  claim if @notice is some(:tip(_)) { @mark is none } else { @mark == old @mark }
  claim if @notice is some(:tip(shown)) { @camera == roll.best_view(shown, old @camera.columns) }

  hidden = @still_hidden()
  nearest = hidden.min_by(found => tip_rank(@cursor, found)) else {
    @notice = :nothing_left
    return
  }

  // Whatever is hidden is in that list, so it was compared with the nearest.
  prove every found: Sighting {
    if @hunt.hides(found) and found.notes.has(@cursor.note) { nearest.notes.has(@cursor.note) }
  }

  @hunt.tip_off(nearest)
  @show_sighting(nearest)
  @mark = none
  @notice = :tip(nearest)
}

// A tip shows the lowest. Those that have the cursor's note come first, and then the nearest in
// time.
fn tip_rank(cursor: Cursor, found: Sighting) -> (Bool, Int) {
  (not found.notes.has(cursor.note), (found.notes[middle].start - cursor.tick).abs())
}

// She's shown a sighting that's still hidden, and only its points are halved, unless none is left.
spec fn App.has_tipped(self, before: Hunt) -> Bool {
  if @notice is some(:tip(hidden)) {
    before.hides(hidden) and every other: Sighting {
      @hunt.tipped.has(other) == (other == hidden or before.tipped.has(other))
    }
  } else {
    @notice == :nothing_left
      and @hunt == before
      and every found: Sighting { not before.hides(found) }
  }
}

// If she asks for a tip on a note of a hidden sighting, she isn't charged for one somewhere else.
spec fn App.tip_stays_with(self, note: Note, before: Hunt) -> Bool {
  every found: Sighting {
    if before.hides(found) and found.notes.has(note) {
      @notice is some(:tip(shown)) and shown.notes.has(note)
    }
  }
}
