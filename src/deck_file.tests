import system { FakeDisk }
import ./testing/decks { sample_with, town }
import ./testing/drawn_decks { Drawn, DrawnContest, drawn_election, with_drawn_ballots }

with Fs, Disk, FileInfo, FileControl = FakeDisk.new()

test "a deck reads back as it was saved" (contests: List<DrawnContest>, ballots: List<Drawn>) {
  run_as_written()
  deck = with_drawn_ballots(drawn_election(contests), ballots)
  var file = open("deck.json").0
  file.save(deck)
  expect open("deck.json").1 == deck
}

test "a name with a tab or a line break is saved and opened as it is" {
  run_as_written()
  var deck = Deck.sample(), file = open("deck.json").0
  deck.rename_contest(0, "Lord\tHigh\nMayor")
  file.save(deck)
  expect open("deck.json").1.contests[0].name == "Lord\tHigh\nMayor"
}

test "a file whose ballot has a mark outside its style is refused" {
  contests = `"contests":[{"name":"Mayor","candidates":["Ada"]}]`
  ballots = `"ballots":[{"style":0,"marks":[[true]]}]`
  io.save(
    "good.json",
    "\{{contests},\"styles\":[\{\"name\":\"A\",\"has_contest\":[true]}],{ballots}}",
  )
  io.save(
    "bad.json",
    io.read_text("good.json").replace(`"has_contest":[true]`, `"has_contest":[false]`),
  )
  expect open("good.json").1.ballots.size == 1
  expect open("bad.json") fails file_fault.FileFault { .. }
}

test "a deck that was saved outlasts a power cut" {
  run_as_written()
  var file = open("deck.json").0
  file.save(sample_with([(town, "A")]))
  file.save(sample_with([(town, "B")]))
  Disk.restart(each(0..9))
  expect open("deck.json").1 == sample_with([(town, "B")])
}

test "someone else's change is kept, even if it puts back a deck that this program saved" {
  run_as_written()
  var file = open("deck.json").0
  file.save(sample_with([(town, "A")]))
  earlier = io.read("deck.json")
  file.save(sample_with([(town, "B")]))
  io.save("deck.json", earlier)
  for _ in 0..2 {
    expect file.save(sample_with([(town, "C")])) fails io.Error { reason: :changed, .. }
  }

  expect io.read("deck.json") == earlier
}

test "a file with a field that a save would drop is refused" {
  run_as_written()
  io.save("deck.json", json.encode(Deck.sample()).trim_suffix("}") + `,"remarks":"keep me"}`)
  expect open("deck.json") fails json.Error { .. }
}

test "a file that can't be read isn't taken for a new deck" {
  run_as_written()
  io.make_folders("deck.json")
  expect open("deck.json") fails io.Error { .. }
}

test "a failed save leaves a whole deck, and isn't mistaken for someone else's" {
  versions = ["A", "B", "C", "D"].map(initial => sample_with([(town, initial)]))
  var file = open("deck.json").0
  file.save(versions[0])
  simulate(
    () => for deck in versions[1..3] {
      file.save(deck) catch _ {}
    }
  )
  expect versions.has(open("deck.json").1)
  file.save(versions[3])
  expect open("deck.json").1 == versions[3]
}
