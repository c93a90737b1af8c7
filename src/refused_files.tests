// These tests start the real main on files that aren't valid decks.
import json
import server/scenarios { read_file, run_command, write_file }
import ./testing/decks { farm, sample_with, town }
import ./testing/program { with_program }

test "a file that isn't a deck is left alone" with scenarios {
  with_program(() => {
    write_file("deck.json", "shopping list")
    result = run_command("deck.json")
    expect result.exit_code == 1 and result.stderr.contains("can't open the deck")
    expect read_file("deck.json") == "shopping list"
  })
}

// Returns why the program won't open a file with these contents.
fn refusal_of(contents: Str) -> Text {
  write_file("deck.json", contents)
  result = run_command("deck.json")
  expect result.exit_code == 1 and read_file("deck.json") == contents
  result.stderr.trim().trim_prefix("ballotdeck: can't open the deck: ")
}

test "a refused file's message names the ballot, the contest and the style" with scenarios {
  good = json.encode(sample_with([(town, "A"), (town, "AD"), (farm, "")]))
  bad = good.replace(
    `"style":0,"marks":[[true,false,false],[true`,
    `"style":2,"marks":[[true,false,false],[true`,
  )
  with_program(() => {
    expect refusal_of(bad) == "ballot 2 has a mark in Council, which its style Farm doesn't have"
  })
}

// A file with a contest of two candidates, which the first style has and the second lacks.
fn file_with(ballots: [Str], styles: Str = two_styles) -> Text {
  contests = `[{"name":"Lord\tMayor","candidates":["Ada","Ben"]}]`
  "\{\"contests\":{contests},\"styles\":{styles},\"ballots\":[{ballots.join(",")}]}"
}

const two_styles =
  `[{"name":"Town","has_contest":[true]},{"name":"Far\nFarm","has_contest":[false]}]`

const good_ballot = `{"style":0,"marks":[[true,true]]}`

// Each way for a ballot to be wrong, and what's said after its number.
const bad_ballots = [
  (`{"style":2,"marks":[[false,false]]}`, " has style 2, but the file's styles go from 0 to 1"),
  (`{"style":0,"marks":[]}`, " has marks for 0 contests, but the election has 1"),
  (`{"style":0,"marks":[[true,false],[]]}`, " has marks for 2 contests, but the election has 1"),
  (`{"style":0,"marks":[[true]]}`, " has 1 place to mark in Lord Mayor, which has 2 candidates"),
  (
    `{"style":1,"marks":[[false,true]]}`,
    " has a mark in Lord Mayor, which its style Far Farm doesn't have",
  ),
  (`{"style":-1,"marks":[[true,false]]}`, `: "style": must be at least 0, and not too large`),
  (`{"style":0}`, `: "marks": is needed`),
  (`{"style":0,"marks":[[1,0]]}`, `: "marks[0][0]": must be true or false`),
  (`{"style":0,"style":0,"marks":[[true,false]]}`, `: "style": appears twice`),
  (
    `{"style":0,"marks":[[true,false]],"note":1}`,
    `: "note": isn't known to this version of the program, so a newer one may have saved it`,
  ),
  (`7`, ": must be an object"),
]

test "whatever is wrong with some ballots, the first is named with its fault" with scenarios {
  (first, later) = (each(bad_ballots), each(bad_ballots))
  good = List.filled(each(0, 2), good_ballot)
  with_program(() => {
    expect refusal_of(file_with(good + [first.0, good_ballot, later.0]))
      == "ballot {good.size + 1}{first.1}"
  })
}

test "a ballot isn't blamed for a fault in the styles" with scenarios {
  with_program(() => {
    expect refusal_of(file_with([good_ballot], "[]")) == "it has no ballot style"
    expect refusal_of(file_with([good_ballot], `[{"name":"Town","has_contest":[]}]`))
      == "style Town says yes or no to 0 contests, but the election has 1"
  })
}
