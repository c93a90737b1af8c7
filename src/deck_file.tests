import sim
import system { FakeDisk }
import ./helpers { Drawn, DrawnContest, drawn_election, sample_with, town, with_drawn_ballots }

with Fs, Disk, FileInfo, FileControl = FakeDisk.new()

test "a deck reads back as it was saved" (contests: List<DrawnContest>, ballots: List<Drawn>) {
  run_as_written()
  deck = with_drawn_ballots(drawn_election(contests), ballots)
  var file = open("deck.json").0
  file.save(deck)
  expect open("deck.json").1 == deck
}

test "a file whose ballot has a mark outside its style is refused" {
  contests = `"contests":[{"name":"Mayor","candidates":["Ada"]}]`
  ballots = `"ballots":[{"style":0,"marks":[[true]]}]`
  io.save(
    "good.json",
    "\{{contests},\"styles\":[\{\"name\":\"A\",\"has_contest\":[true]}],{ballots}}",
  )
  io.save(
    "bad.json",
    io.read_text("good.json").replace(`"has_contest":[true]`, `"has_contest":[false]`),
  )
  expect open("good.json").1.ballots.size == 1
  expect open("bad.json") fails json.Error { .. }
}

test "a failed save leaves a whole deck, and isn't mistaken for someone else's" {
  versions = ["A", "B", "C", "D"].map(initial => sample_with([(town, initial)]))
  var file = open("deck.json").0
  file.save(versions[0])
  simulate(
    () => for deck in versions[1..3] {
      file.save(deck) catch _ {}
    }
  )
  expect versions.has(open("deck.json").1)
  file.save(versions[3])
  expect open("deck.json").1 == versions[3]
}
