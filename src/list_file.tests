import file_details
import system { FakeDisk }
import ./deck_file
import ./testing/decks { weak_south_deck }

with Fs, Disk, FileInfo, FileControl = FakeDisk.new()

const names = [
  ("y.json", "y.txt", "y.txt"),
  ("decks/nov.2027.json", "decks/nov.2027.txt", "nov.2027.txt"),
  ("old.decks/north", "old.decks/north.txt", "north.txt"),
  ("decks/.deck", "decks/.deck.txt", ".deck.txt"),
  ("y.txt.json", "y.txt.txt", "y.txt.txt"),
]

test "the list is beside the deck, with its ending changed or added" {
  run_as_written()
  (deck, path, name) = each(names)
  io.make_folders("decks")
  io.make_folders("old.decks")
  expect beside(system.any_setting(deck)).write("list") == name
  expect Fs.files.keys() == [path] and Fs.files.get(path) == "list".bytes
}

test "a path that doesn't end in a name has no list" {
  run_as_written()
  expect beside("missing/..").write("list") fails Refusal.no_name
}

test "the list never takes the deck's own place, even before the deck is saved" {
  run_as_written()
  expect beside("y.txt").write("list") fails Refusal.replaces_deck
  expect Fs.files.is_empty()
}

test "a saved deck isn't replaced through a link, in either direction" {
  run_as_written()
  if each(true, false) {
    file_details.make_symlink("y.json", "y.txt")
  } else {
    file_details.make_symlink("y.txt", "y.json")
  }

  io.save("y.json", json.encode(weak_south_deck()))
  expect beside("y.json").write("list") fails Refusal.replaces_deck
  expect deck_file.open("y.json").1 == weak_south_deck()
}

test "another deck that has the list's name is kept" {
  run_as_written()
  io.save("y.txt", json.encode(weak_south_deck()))
  expect beside("y.json").write("list") fails Refusal.replaces_deck
  expect deck_file.open("y.txt").1 == weak_south_deck()
}

test "whatever fails, the file has the whole of the older list or of the new one" {
  (older, newer) = ("Marking list for 1,000 ballots", "Marking list for 1 ballot")
  file = beside("y.json")
  _ = file.write(older)
  var is_written = false
  simulate(() => {
    _ = file.write(newer) catch _ { return }
    is_written = true
  })

  found = io.read_text("y.txt")
  expect found == newer or (found == older and not is_written)
}
