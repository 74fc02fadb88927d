// Going from page to page, and choosing a find in the logbook.
part of app

pub fn App.open_help(edit self) {
  claim @notice is none and @snapshot() == (old self).snapshot()

  @page = :help
  @notice = none
}

// The notice stays behind the logbook, so that she goes back to the screen that she left.
pub fn App.open_logbook(edit self) {
  latest = @hunt.finds.last()
  @page = :logbook(@hunt.finds_by_start().find_where(find => latest == find) else 0)
}

fn App.open_quit_question(edit self) {
  @page = :quit_question(if @page is :logbook(_) { @page } else { :hunt })
  @notice = none
}

pub fn App.close_page(edit self) {
  @page = if @page is :quit_question(behind) { behind } else { :hunt }
}

pub fn App.choose_find(edit self, direction: Direction) {
  :logbook(chosen_row) = @page else return
  row = chosen_row + direction.sign
  if 0 <= row < @hunt.finds.size { @page = :logbook(row) }
}

pub fn App.chosen_find(self) -> Sighting? {
  :logbook(chosen_row) = @page else return none
  @hunt.finds_by_start().get(chosen_row)
}

pub fn App.revisit_chosen_find(edit self) {
  claim if (old self).chosen_find() is some(find) {
    @camera == roll.best_view(find, old @camera.columns) and @notice == :revisit(find)
  }

  find = @chosen_find() else return
  @close_page()
  @show_sighting(find)
  @own_voice = @cursor.note.voice
  @notice = :revisit(find)
}
