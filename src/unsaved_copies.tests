import file_details
import system { FakeDisk }
import ./deck_file
import ./testing/decks { weak_south_deck }

with Fs, Disk, FileInfo, FileControl = FakeDisk.new()

type Taker = file | folder | broken_link

test "a copy takes the first free name, whatever has the others" {
  run_as_written()
  io.make_folders("decks")
  match each(Taker.all) {
    :file => io.save("decks/y.json.unsaved", "")
    :folder => io.make_folders("decks/y.json.unsaved")
    :broken_link => file_details.make_symlink("missing", "decks/y.json.unsaved")
  }

  io.save("decks/y.json.unsaved-3", "kept")
  for name in ["decks/y.json.unsaved-2", "decks/y.json.unsaved-4"] {
    path = write("decks/y.json", weak_south_deck())
    expect path.display() == name and deck_file.open(path).1 == weak_south_deck()
  }

  expect io.read_text("decks/y.json.unsaved-3") == "kept" and not io.exists("decks/missing")
}

test "the reminder names the first copy that's still there" {
  run_as_written()
  io.make_folders("decks")
  copies = ["y.json.unsaved", "y.json.unsaved-2", "y.json.unsaved-9", "y.json.unsaved-10"].filter(
    _ => each(true, false)
  )
  others = ["x.json.unsaved-3", "y.json.unsaved-0", "y.json.unsaved-03", "y.json.unsaved-old"]
  for name in copies + others { io.save("decks/{name}", "") }
  io.make_folders("decks/y.json.unsaved-4")
  expect reminder("decks/y.json")
    == copies.first().map(name => "{name} holds work that couldn't be saved.")
}

test "whatever fails, a copy is whole and an earlier one is kept" {
  _ = write("y.json", Deck.sample())
  var written: Path? = none
  simulate(() => written = write("y.json", weak_south_deck()) catch _ { none })
  Disk.restart(each(0..3))
  expect deck_file.open("y.json.unsaved").1 == Deck.sample()
  if written is some(path) { expect deck_file.open(path).1 == weak_south_deck() }
}
