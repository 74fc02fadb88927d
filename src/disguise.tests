import ./helpers { melody }
import ./tune { Form }

// A name depends only on the form, the span and the voices, so any pitches will do.
fn sighting_of(form: Form, unit: Int) -> Sighting {
  lengths = [2, 3, 1, 1, 1, 2, 2, 4].map(units => units * unit)
  Sighting { form, notes: melody(40, [10; 8], lengths) }
}

expect name(sighting_of(:upright, 4)) == "plain"
expect name(sighting_of(:upside_down, 4)) == "upside down"
expect name(sighting_of(:backward, 2)) == "backward, quickened ×2"
expect name(sighting_of(:upright, 3)) == "quickened ×4/3"
expect name(sighting_of(:upright, 6)) == "stretched ×3/2"
expect name(sighting_of(:upside_down_backward, 256)) == "upside down, backward, stretched ×64"
expect name_with_voices(sighting_of(:upright, 4)) == "plain, in the alto"

test "a shared sighting names its voices as they enter" {
  var found = sighting_of(:backward, 8)
  found.notes[3].voice = :tenor
  expect name_with_voices(found) == "backward, stretched ×2, shared by alto and tenor"
  found.notes[0].voice = :soprano
  expect name_with_voices(found) == "backward, stretched ×2, shared by soprano, alto and tenor"
}

test "a find is worth 10 points, and 5 more for each change" {
  expect points(sighting_of(:upright, 4)) == 10
  expect points(sighting_of(:upside_down, 4)) == 15
  var found = sighting_of(:upside_down_backward, 2)
  found.notes[7].voice = :tenor
  expect points(found) == 30
}
