// Taking a snapshot of a hunt, and coming back to it.
part of app

pub fn App.snapshot(self) -> Snapshot {
  place = Place { cursor: @cursor, own_voice: @own_voice, camera: @camera, mark: @mark }
  Snapshot {
    piece_number: @piece_number,
    finds: @hunt.finds,
    tipped: @hunt.tipped,
    misses: @hunt.misses,
    place,
  }
}

// Returns none if play couldn't have produced the snapshot.
pub fn App.resume(saved: Snapshot) -> App? {
  claim if result is some(app) { app.snapshot() == saved }

  fresh = App.new(saved.piece_number)
  if not saved.could_be_played(fresh.hunt.piece, fresh.sightings) { return none }

  prove every find in saved.finds { fresh.sightings.has(find) }
  prove every miss in saved.misses {
    is_wrong(miss.from, miss.to, fresh.hunt.piece, fresh.hunt.tune)
  }

  hunt = Hunt.resume(fresh.hunt.piece, fresh.hunt.tune, saved.finds, saved.tipped, saved.misses)
  Place { cursor, own_voice, camera, mark } = saved.place
  App { ..fresh, hunt, cursor, own_voice, camera, mark, notice: :welcome_back }
}

// No hunt that she plays is taken for damaged, and each comes back as it was.
pub proof fn coming_back_changes_nothing(app: App) {
  require app.snapshot().has_begun()
  claim if App.resume(app.snapshot()) returns resumed {
    resumed is some(back)
      and back.hunt == app.hunt
      and back.cursor == app.cursor
      and back.own_voice == app.own_voice
      and back.camera == app.camera
      and back.mark == app.mark
  }

  if App.new(app.piece_number) returns fresh {
    prove fresh.hunt.piece == app.hunt.piece and fresh.hunt.tune == app.hunt.tune
    prove every find in app.hunt.finds { fresh.sightings.has(find) }
    prove every shown in app.hunt.tipped { fresh.sightings.has(shown) }
    prove app.snapshot().could_be_played(fresh.hunt.piece, fresh.sightings)
  }
}
