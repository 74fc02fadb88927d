import file_details
import system { FakeDisk }
import ./helpers { after_finds, claim_sighting, make_guesses }

with Fs, Disk, FileInfo, FileControl = FakeDisk.new()

const file = "piece-105.hunt"

test "a hunt is loaded as it was stored, and can be stored again as it grows" {
  expect load(".", 105) is none
  var app = after_finds(105, [1])
  for _ in 0..2 {
    store(".", app.snapshot())
    expect load(".", 105)?.snapshot() == app.snapshot()
    app.act(:tip)
    claim_sighting(edit app, app.sightings[0])
    make_guesses(edit app, 2)
    app.act(:mark)
  }
}

test "a file that's cut short anywhere is damaged, and isn't replaced" {
  hunt = after_finds(105, [0]).snapshot()
  store(".", hunt)
  whole = copy Fs.files[file]
  for size in 0..whole.size {
    Fs.files[file] = whole[..size]
    expect load(".", 105) fails Damaged { .. }
    expect store(".", hunt) fails Damaged { .. }
    expect Fs.files[file] == whole[..size]
  }
}

test "whichever number in a file is changed, it scores the same or is damaged" {
  set_time_limit(120s)
  app = after_finds(105, [0])
  store(".", app.snapshot())
  parts = Fs.files[file].utf8_lossy().split(':').map(part => copy part)
  number = each("-1", "3", "72057594037927936", "9223372036854775807")
  for at, part in parts {
    rest = part[part.bytes.skip(0, ascii_set("0123456789"))..]
    if rest == part { continue }
    Fs.files[file] = (parts[..at] + ["{number}{rest}"] + parts[at + 1..]).join(":").into_bytes()
    loaded = load(".", 105) catch Damaged(_) { continue }
    expect loaded?.hunt == app.hunt
    store(".", app.snapshot())
  }
}

test "another piece's hunt or a folder in a hunt's place is damaged" {
  store(".", after_finds(105, [0]).snapshot())
  Fs.files["piece-1.hunt"] = Fs.files[file]
  io.make_folders("piece-2.hunt")
  expect load(".", u32(each(1..3))) fails Damaged { .. }
}

test "a link in a hunt's place is refused wherever it points, and it and its target are kept" {
  (moved_to, target) = each(("moved", "moved"), ("/tmp/moved", "/tmp/moved"), ("moved", "nowhere"))
  store(".", after_finds(105, [0]).snapshot())
  contents = copy Fs.files[file]
  Fs.files[moved_to] = contents
  io.remove("piece-105.hunt")
  file_details.make_symlink(system.any_path(target), "piece-105.hunt")

  expect load(".", 105) fails Linked { .. }
  expect store(".", after_finds(105, [0, 1]).snapshot()) fails Linked { .. }
  expect io.stat_no_follow("piece-105.hunt")?.kind == :link
  expect Fs.files[moved_to] == contents and not Fs.files.has("nowhere")
}

test "a save never erases a saved find or tip, or halves a saved find" {
  var saved = after_finds(105, [0]), halved = App.new(105)
  saved.act(:tip)
  halved.act(:tip)
  claim_sighting(edit halved, halved.sightings[0])
  (first, second) = each(
    (after_finds(105, [0]), after_finds(105, [1, 2])),
    (saved, after_finds(105, [0, 1])),
    (after_finds(105, [0]), halved),
  )

  store(".", first.snapshot())
  expect store(".", second.snapshot()) fails OtherHunt { .. }
  expect load(".", 105)?.hunt == first.hunt
}

test "a save never erases a saved miss" {
  var saved = after_finds(105, [0]), other = after_finds(105, [0])
  make_guesses(edit saved, 1)
  other.act(:next_note)
  make_guesses(edit other, each(0..3))

  store(".", saved.snapshot())
  expect store(".", other.snapshot()) fails OtherHunt { .. }
  expect load(".", 105)?.hunt == saved.hunt
}

test "a hunt that was saved before misses had a cost opens with none, and can go on" {
  Fs.files[file] = concat([
    `{"saved_at":1799373978763353,"hunt":{"piece_number":105,"finds":[{"form":"upright","notes":[`,
    `{"voice":"alto","pitch":22,"start":0,"length":8},`,
    `{"voice":"alto","pitch":19,"start":8,"length":4},`,
    `{"voice":"alto","pitch":21,"start":12,"length":4},`,
    `{"voice":"alto","pitch":22,"start":16,"length":16},`,
    `{"voice":"alto","pitch":21,"start":32,"length":8},`,
    `{"voice":"alto","pitch":19,"start":40,"length":4},`,
    `{"voice":"alto","pitch":18,"start":44,"length":4},`,
    `{"voice":"alto","pitch":17,"start":48,"length":16}]}],"tipped":[],`,
    `"place":{"cursor":{"note":{"voice":"alto","pitch":17,"start":48,"length":16},"tick":48},`,
    `"own_voice":"alto","camera":{"zoom":"sixteenth","left":0,"columns":77}}}}`,
  ])

  var app = load(".", 105) else panic("it wasn't loaded")
  expect app.hunt == after_finds(105, [0]).hunt
  make_guesses(edit app, 1)
  store(".", app.snapshot())
  expect load(".", 105)?.hunt.score() == 8
}

test "other things in the folder aren't taken for hunts" {
  for name in [file, "piece-007.hunt", "piece-+7.hunt", "7", "piece-7", "piece-4294967296.hunt"] {
    Fs.files[name] = []
  }

  expect piece_numbers(".") == [105] and piece_numbers("missing") == []
}
