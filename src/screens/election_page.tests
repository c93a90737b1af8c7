import ../testing/decks { sample_with, three_ballots, town }
import ../testing/keys { ctrl_u, down, end, escape, up }
import ../testing/tester { Tester }

test "a contest is invented, and can be marked on the ballots that are already there" {
  var tester = Tester(sample_with([(town, "A")]))
  _ = tester.press("e{down.repeat(19)}\rSheriff\r{down}\r Quinn Quince \r{down}\rRue Rowan\r")
  expect tester.press("{up}{up}++").has("Sheriff (vote for 2)")
  _ = tester.press("b{down.repeat(11)} {down} ")
  expect tester.marks() == ["AQR"]
  expect tester.press("r{end}").has("Quinn Quince 1")
}

test "a blank or repeated name is refused, and Escape keeps the old one" {
  var tester = Tester(Deck.sample())
  expect tester.press("e{down}\r{ctrl_u} \r").any(line => line.contains("A name can't be blank."))
  expect tester.press("ben birch\r").any(line => line.contains("That name is taken."))
  _ = tester.press(escape)
  expect tester.app.naming is none and tester.app.deck.value == Deck.sample()
}

test "a limit goes from 1 to the number of candidates, and stays when one is deleted" {
  var tester = Tester(three_ballots())
  expect tester.press("e-")[2] == "Mayor (vote for 1)"
  expect tester.press("++")[2] == "Mayor (vote for 2)"
  expect tester.press("{down}d")[2..4] == ["Mayor (vote for 2)", "Ben"]
  expect tester.press("{up}-")[2] == "Mayor (vote for 1)"
}

test "a style that's in use can't be deleted, and losing marks is announced" {
  var tester = Tester(sample_with([(town, "AD")]))
  expect tester.press("e{down.repeat(20)}d").any(line => line.starts_with("A style can't be"))
  expect tester.press("{down} ").any(line => line.contains("were erased"))
  expect tester.marks() == ["D"]
}

test "a style is added with every contest, renamed and deleted" {
  var tester = Tester(Deck.sample())
  expect tester.press("e{end}\rtown\r").any(line => line.contains("That name is taken."))
  expect tester.press("{ctrl_u}Hill\r").has("Ballot style Hill")
  expect tester.app.deck.styles[3].has_contest == [true, true, true, true]
  expect tester.press("\rside\r").has("Ballot style Hillside")
  _ = tester.press("d")
  expect tester.app.deck.value == Deck.sample()
}

test "deleting a candidate is announced, and undo brings their marks back" {
  var tester = Tester(sample_with([(town, "AD")]))
  expect tester.press("e{down}d").has("Ada Alder was deleted from every ballot. Press u to undo.")
  expect tester.marks() == ["D"]
  _ = tester.press("u")
  expect tester.marks() == ["AD"]
}
