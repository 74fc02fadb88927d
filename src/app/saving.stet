// Saving a hunt, and asking before she leaves without it.
part of app

// `save` returns whether it succeeded, and so does this.
pub fn App.save_with(edit self, save: fn(Snapshot) -> Bool) -> Bool {
  is_saved = save(@snapshot())
  if is_saved { @is_unsaved = false }
  is_saved
}

// This follows a failed save, which may mean that what was saved earlier is gone too.
pub fn App.ask_before_quitting(edit self) {
  @is_unsaved = true
  @open_quit_question()
}
