import ./helpers { melody }
import ./sighting { Sighting }
import ./tune { Form }

test "the narrowest screen has room for a sighting's whole name, at any speed" {
  app = App.new(1)
  form = each(Form.all)
  for unit in 2..=512 {
    var found = Sighting { form, notes: melody(0, [10; 8], [2 * unit; 8]) }
    found.notes[7].voice = :soprano
    for notice in [Notice.tip(found), :verdict(:found(found)), :verdict(:already_found(found))] {
      var frame = Frame.new((72, 1))
      frame.put(0, 0, notice_text(notice, app, frame.columns) else "", ink(palette.text))
      expect frame.text().contains(disguise.name(found))
    }
  }
}

test "a find's voices are left out if they don't all fit" {
  app = App.new(1)
  var found = Sighting { form: :upside_down_backward, notes: melody(0, [10; 8], [4; 8]) }
  found.notes[6].voice = :soprano
  found.notes[7].voice = :tenor
  name = "+30 upside down, backward, quickened ×2, shared"
  expect notice_text(:verdict(:found(found)), app, 73) == name
  expect notice_text(:verdict(:found(found)), app, 74) == "{name} by alto, soprano and tenor"
}
