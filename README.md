# The Test Ballot Deck

A full-screen terminal program for testing a counting machine before an election. You mark a table of practice ballots. It works out the report that the machine should print, lists the setup mistakes that your stack would fail to reveal, proposes ballots to expose them, and checks the totals that you type in from the machine.

    stet build
    tmp/main my-deck.json

The deck is saved in that file as it changes, or in ballot-deck.json if you name none. A new deck starts with an invented election, which you can change.

To try it, press `n` for a ballot and Space to vote for Ada Alder. Press `s` to see what that one ballot would miss, `p` and Enter to add the ballots that expose it all, `r` for the expected report, and `m` to type in a machine's totals.

| Key | Page | Keys there |
|-|-|-|
| `b` | Ballots, a column for each | Arrows, Home, End, Page Up and Page Down move. Space marks, `n` adds a blank ballot, `c` copies one, `d` deletes it, and `t` changes its style. |
| `r` | The expected report | Arrows scroll. |
| `s` | Blind spots | Arrows scroll. |
| `p` | The proposed ballots | Enter adds them all. |
| `m` | A machine's totals | Type a number and Enter on each line. Backspace erases, and `n` clears the page for the next machine. |
| `e` | The election | Enter adds or renames, and `d` deletes. `+` and `-` set how many votes a contest allows. Space puts a contest on a style or takes it off. |

Tab goes to the next page, `u` undoes a change to the deck (except on the machine's page), and `q` quits. In the table, `none` is a blank contest, `OVER` is one with too many marks, and `·` is one that the ballot's style doesn't have.

| Mistake | It's a blind spot while |
|-|-|
| Two positions are swapped | the two candidates have equal totals |
| A position is ignored or double-counted | the candidate's total is 0 |
| A contest allows one mark too many | no ballot has exactly one mark too many there |
| A contest allows one mark too few | no ballot uses all of its two or more votes there |

## What's proved
- Each expected total is the number of ballots that mark the candidate without too many marks in that contest. A contest with too many marks adds nothing to its candidates, and leaves the ballot's other contests alone.
- Two candidates are flagged as an undetectable swap exactly when their totals are equal. A candidate is flagged as ignored and as double-counted exactly when their total is 0.
- No proposed ballot, and no ballot in the deck, has a mark in a contest outside its style. A file is checked for this as it's read.
- The report and the blind spots that the program holds are always those of the current deck.
- The comparison passes exactly when every total is present and equals the expected one.

## What's only tested
- That the flagged mistakes, including the two about a contest's limit, are exactly those that a wrongly set up machine gets away with. The tests feed generated decks to a simulated machine with each mistake in turn.
- That the proposed ballots leave no blind spot, apart from contests that no style has. They aren't always the fewest that would do.
- The screens and keys, including which line a typed total lands on, the guess at what caused a wrong total, undo, and that marks stay with their candidates as the election is edited.
- Saving, with a failing disk, a kill and two copies of the program at once.
- An election of 300 candidates, through the built program.
