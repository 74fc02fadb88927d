// Marking a passage's ends, and lighting it up if it's a find.
part of app

// A second mark claims the passage, unless it's on the same note, which takes the first one back.
fn App.mark_note(edit self) {
  proved require @notice is none
  claim @scores_as_told(old @hunt) and @hunt.tipped == old @hunt.tipped
  claim @has_judged(old @mark, old @cursor.note)
  claim @has_charged(old @hunt, old @mark, old @cursor.note)
  claim if old @mark is none { @mark == old @cursor.note } else { @mark is none }

  other_end = @mark.take() else {
    @mark = @cursor.note
    return
  }

  if other_end == @cursor.note { return }

  // allow(slow-guard): It looks through two lanes, once for each claim.
  verdict = @hunt.judge(other_end, @cursor.note)
  if verdict is :found(_) { @notes_to_light = note_count }
  @notice = :verdict(verdict)
}

pub fn App.light_next_note(edit self) {
  if @notes_to_light > 0 { @notes_to_light -= 1 }
}

pub fn App.is_lit(self, note: Note) -> Bool {
  for index, find in @hunt.finds {
    waiting = if index == @hunt.finds.size - 1 { @notes_to_light } else { 0 }
    if find.notes[..note_count - waiting].has(note) { return true }
  }

  false
}

// The score and the finds are as they were, unless she's told of a new find, which adds its points,
// or of a miss, which takes off the cost that she's told.
spec fn App.scores_as_told(self, before: Hunt) -> Bool {
  if @notice is some(:verdict(:found(find))) {
    not before.finds.any(other => other.notes == find.notes)
      and @hunt.finds == before.finds + [find]
      and @hunt.earnings() == before.earnings() + earned(find, before.tipped)
      and @hunt.misses == before.misses
  } else {
    cost = if @notice is some(:verdict(:missed(_, told))) { told } else { 0 }
    @hunt.finds == before.finds
      and @hunt.earnings() == before.earnings()
      and @hunt.balance() == before.balance() - cost
  }
}

// Any sighting between the mark and this note is among her finds, and no other has just been found.
spec fn App.has_judged(self, mark: Note?, note: Note) -> Bool {
  other_end = mark else return @notice is none
  (if @notice is some(:verdict(:found(find))) { has_ends(find.notes, other_end, note) })
    and every found: Sighting {
      if is_sighting(found.notes, @hunt.piece, @hunt.tune, found.form)
          and has_ends(found.notes, other_end, note) {
        @hunt.finds.any(find => find.notes == found.notes)
      }
    }
}

// A second mark on another note always gets a verdict, which is a miss just if the pair is wrong.
spec fn App.has_charged(self, before: Hunt, mark: Note?, note: Note) -> Bool {
  if mark is some(other_end) and other_end != note {
    @notice is some(:verdict(verdict))
      and (verdict is :missed(_, _)) == is_wrong(other_end, note, before.piece, before.tune)
      and @hunt.has_charged(before, other_end, note, verdict)
  } else {
    @hunt.misses == before.misses
  }
}
