import ./helpers { melody }
import ./tune { Form }

const sample_units = [2, 3, 1, 1, 1, 2, 2, 4]

// A name depends only on the form, the span and the voices, so any pitches will do.
fn sighting_of(form: Form, unit: Int) -> Sighting {
  lengths = sample_units.map(units => units * unit)
  Sighting { form, notes: melody(40, [10; 8], lengths) }
}

expect name(sighting_of(:upright, 4)) == "plain"
expect name(sighting_of(:upside_down, 4)) == "upside down"
expect name(sighting_of(:backward, 2)) == "backward, quickened ×2"
expect name(sighting_of(:upright, 3)) == "quickened ×4/3"
expect name(sighting_of(:upright, 6)) == "stretched ×3/2"
expect name(sighting_of(:upside_down_backward, 256)) == "upside down, backward, stretched ×64"
expect name_with_voices(sighting_of(:upright, 4)) == "plain, in the alto"

test "a shared sighting names its voices as they enter" {
  var found = sighting_of(:backward, 8)
  found.notes[3].voice = :tenor
  expect name_with_voices(found) == "backward, stretched ×2, shared by alto and tenor"
  found.notes[0].voice = :soprano
  expect name_with_voices(found) == "backward, stretched ×2, shared by soprano, alto and tenor"
}

test "a find is worth 10 points, and 5 more for each change" {
  expect points(sighting_of(:upright, 4)) == 10
  expect points(sighting_of(:upside_down, 4)) == 15
  var found = sighting_of(:upside_down_backward, 2)
  found.notes[7].voice = :tenor
  expect points(found) == 30
}

// Reads a name as a player would, and returns the form, the ticks in a unit and whether it's
// shared.
fn read_name(text: Str) -> (Form, Int, Bool) {
  var form = Form.upright, unit = 4, says_shared = false
  for part in text.split_text(", ") {
    if part == "upside down" {
      form = :upside_down
    } else if part == "backward" {
      form = if form is :upside_down { :upside_down_backward } else { :backward }
    } else if part.strip_prefix("stretched ×") is some(fraction) {
      (over, under) = read_fraction(fraction)
      expect unit * over % under == 0
      unit = unit * over / under
    } else if part.strip_prefix("quickened ×") is some(fraction) {
      (over, under) = read_fraction(fraction)
      expect unit * under % over == 0
      unit = unit * under / over
    } else if part == "shared" {
      says_shared = true
    } else {
      expect text == "plain"
    }
  }

  (form, unit, says_shared)
}

// It has to be above 1, and in its lowest terms.
fn read_fraction(text: Str) -> (Int, Int) {
  (top, bottom) = text.cut('/')
  over = top.to_int() else panic("{text} isn't a fraction")
  under = (bottom else "1").to_int() else panic("{text} isn't a fraction")
  expect over > under and over.gcd(under) == 1 and bottom != "1"
  (over, under)
}

test "at every speed that fits in a piece, the name reads back as the disguise, and gives the points" {
  (form, has_tenor) = (each(Form.all), each(false, true))
  for unit in 2..=512 {
    var found = Sighting {
      form,
      notes: melody(0, [10; 8], sample_units.map(units => units * unit)),
    }

    if has_tenor { found.notes[unit % 8].voice = :tenor }
    text = name(found)
    expect read_name(text) == (form, unit, has_tenor)
    expect points(found) == if text == "plain" { 10 } else { 15 + 5 * text.count(",") }
  }
}

test "the longer name has each voice that sings, once, as they enter" (singers: [Voice; 8]) {
  var found = sighting_of(:backward, 8)
  for at, voice in singers { found.notes[at].voice = voice }
  rest = copy name_with_voices(found).strip_prefix(name(found)) else panic("it begins another way")
  expect rest.replace(",", "").words().filter_map(word => Voice.from_name(word))
    == Voice.all.filter(voice => singers.has(voice)).sorted_by(voice => singers.find(voice) else 8)
}
