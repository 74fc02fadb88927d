// When a key saves the hunt. The only other save is main's, after Ctrl-C or a signal.
//
// `save` returns whether it succeeded.
part of app

// A tip that she's had before is saved too, though nothing is lost if that fails.
pub fn App.act_and_save(edit self, action: Action, save: fn(Snapshot) -> Bool) {
  // A new find, tip or miss counts as unsaved until a save works, and nothing else that she does
  // here makes the hunt unsaved.
  claim @is_unsaved
    == ((old @is_unsaved or @hunt != old @hunt) and App.save_with never returned true)

  // All that App.act claims of the hunt and her place holds here too.
  claim App.act.calls.size == 1
  claim every App.act(acted, done) returned _ { done == action and acted.snapshot() == @snapshot() }

  entries_before = @hunt.entry_count()
  @act(action)
  has_new_entry = @hunt.entry_count() > entries_before
  if has_new_entry { @is_unsaved = true }
  if has_new_entry or @notice is some(:tip(_)) { _ = @save_with(save) }
}

// Every q saves. This returns whether she leaves, which takes a second q if the save fails.
pub fn App.save_to_quit(edit self, save: fn(Snapshot) -> Bool) -> Bool {
  if @save_with(save) or @page is :quit_question(_) { return true }

  // The failure may mean that what was saved earlier is gone too.
  @is_unsaved = true
  @open_quit_question()
  false
}

fn App.save_with(edit self, save: fn(Snapshot) -> Bool) -> Bool {
  is_saved = save(@snapshot())
  if is_saved { @is_unsaved = false }
  is_saved
}
