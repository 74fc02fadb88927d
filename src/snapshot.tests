import ./app { Action, App }
import ./cursor
import ./helpers { after_finds, claim_sighting, make_guesses }

type Guesses = Int where 0 <= it <= 24

test "leaving and coming back changes nothing that she does afterward" (
  number: u32,
  guesses: Guesses,
  before: List<Action>,
  after: List<Action>,
) {
  set_time_limit(120s)
  var stayed = after_finds(number, [2, 0])
  make_guesses(edit stayed, guesses)
  for action in before { stayed.act(action) }
  var returned = App.resume(stayed.snapshot()) else panic("it was taken for damaged")
  expect returned.hunt == stayed.hunt
    and returned.hunt.finds[1].notes.all(note => returned.is_lit(note))
  for action in after {
    stayed.act(action)
    returned.act(action)
    expect returned.hunt == stayed.hunt and returned.mark == stayed.mark
    expect returned.cursor == stayed.cursor and returned.camera == stayed.camera
  }
}

test "her own voice comes back, though the cursor had borrowed another" {
  var app = after_finds(105, [0])
  for action in [Action.voice_below, :voice_below, :to_start] { app.act(action) }
  var returned = App.resume(app.snapshot()) else panic("it was taken for damaged")
  expect returned.cursor.note.voice == :alto
  for _ in 0..3 { returned.act(:page_forward) }
  expect returned.cursor.note.voice == :bass
}

test "a hunt in which a miss took her last point comes back, before and after her next find" {
  var app = after_finds(105, [1])
  make_guesses(edit app, 8)
  expect app.hunt.misses.last()?.cost == 1 and App.resume(app.snapshot())?.hunt == app.hunt
  claim_sighting(edit app, app.sightings[0])
  make_guesses(edit app, 1)
  expect app.hunt.score() == 8 and App.resume(app.snapshot())?.hunt == app.hunt
}

type Damage =
  | another_piece
  | nothing_done
  | find_twice
  | tip_twice
  | wrong_note
  | wrong_voice
  | wrong_form
  | false_tip
  | miss_twice
  | miss_twice_reversed
  | miss_from_no_note
  | miss_to_no_note
  | miss_on_one_note
  | miss_on_a_sighting
  | miss_too_cheap
  | score_below_zero
  | cursor_on_no_note
  | mark_on_no_note
  | cursor_out_of_view
  | view_past_the_end

test "a hunt that play couldn't produce isn't resumed" {
  var app = after_finds(105, [0, 1])
  make_guesses(edit app, 6)
  app.act(:tip)
  var saved = app.snapshot()
  expect App.resume(saved) is not none

  no_note = Note { ..saved.place.cursor.note, length: 77 }
  (miss, hidden) = (saved.misses[0], saved.tipped[0])
  match each(Damage.all) {
    :another_piece => saved.piece_number = 106
    :nothing_done => saved = Snapshot { ..saved, finds: [], tipped: [] }
    :find_twice => saved.finds.push(saved.finds[0])
    :tip_twice => saved.tipped.push(saved.tipped[0])
    :wrong_note => saved.finds[0].notes[3].pitch += 1
    :wrong_voice => saved.finds[0].notes[3].voice = :bass
    :wrong_form => saved.finds[0].form = :backward
    :false_tip => saved.tipped[0].notes[3] = no_note
    :miss_twice => saved.misses.push(miss)
    :miss_twice_reversed => saved.misses.push(Miss { ..miss, from: miss.to, to: miss.from })
    :miss_from_no_note => saved.misses[0].from = no_note
    :miss_to_no_note => saved.misses[0].to = no_note
    :miss_on_one_note => saved.misses[0].to = miss.from
    :miss_on_a_sighting => saved.misses[0] = Miss {
      ..miss,
      from: hidden.last(),
      to: hidden.first(),
    }
    :miss_too_cheap => saved.misses[5].cost = 1
    :score_below_zero => saved.finds.truncate(1)
    :cursor_on_no_note => saved.place.cursor = cursor.on(no_note)
    :mark_on_no_note => saved.place.mark = no_note
    :cursor_out_of_view => saved.place.camera.left += 100
    :view_past_the_end => saved.place.camera.columns = Int.max_value()
  }

  expect App.resume(saved) is none
}
