// Opening the logbook, and choosing a find in it.
part of app

// The notice stays behind the logbook, so that she goes back to the screen that she left.
pub fn App.open_logbook(edit self) {
  latest = @hunt.finds.last()
  @logbook_row = @hunt.finds_by_start().find_where(find => latest == find) else 0
}

pub fn App.close_logbook(edit self) { @logbook_row = none }

pub fn App.choose_find(edit self, direction: Direction) {
  row = (@logbook_row else return) + direction.sign
  if 0 <= row < @hunt.finds.size { @logbook_row = row }
}

pub fn App.chosen_find(self) -> Sighting? { @hunt.finds_by_start().get(try @logbook_row) }

pub fn App.revisit_chosen_find(edit self) {
  claim if (old self).chosen_find() is some(find) {
    @camera == roll.best_view(find, old @camera.columns) and @notice == :revisit(find)
  }

  find = @chosen_find() else return
  @close_logbook()
  @show_sighting(find)
  @own_voice = @cursor.note.voice
  @notice = :revisit(find)
}
