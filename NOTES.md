# Notes

## Open questions
- What does a swap between two contests exchange? It's taken to exchange the two candidates' valid votes, which fits the spec's rule on equal totals. A machine might instead read each mark in the other's place, and only then check for too many marks. That one can get a PASS. Take vote-for-2 contests A B C and D E, whose proposal is ABC+DE, AB+DE, BC+DE twice, and E. B has 3 votes and D has 4, but they're marked on the same ballots, so crossing their marks changes nothing. Covering it would take a new kind of blind spot, and longer proposals.
- Does "two candidates with equal expected totals" mean two in the same contest? The spec says "always", so candidates of different contests are flagged too. This makes proposals longer, since every candidate in the election needs a total of their own.
- Should a mistake that affects only one ballot style be listed? It isn't: a mistake is taken to affect its position on every style. So the sample's proposal never validly marks Ada Alder on a Town or a Farm ballot, and a machine that ignored her only there would pass. Covering it would take a vote for each candidate on each of their styles.
- Which of the machine's totals are typed in? Only the candidates'. Machines differ in how they report blank contests and too many marks, so those counts are shown but not compared.
- Should typed totals outlast the deletion of an empty contest above some candidates? They're cleared with no notice, though the candidates are the same. They could be kept to compare, but couldn't give a PASS, since the deck has changed.
- Should `t` keep marks while it steps through the styles? Each step erases for good, short of undo. So going from Port to Town, by way of Farm, loses the Council marks that both have, and the notice is gone at the second key.
- Should the program watch its file as it runs? It notices another program's change only when it next has something to save, and at the end. So if the terminal is closed or the program is killed before then, the tester isn't told.

## Rules that must always hold
1. A candidate's expected total is the number of ballots that validly vote for them. A contest with too many marks adds nothing to its candidates, and leaves the ballot's other contests alone.
2. Two candidates with equal expected totals are always flagged as an undetectable swap.
3. A swapped, ignored or double-counted position that isn't flagged would change the totals.
4. No ballot, proposed or marked by hand, has a mark in a contest outside its ballot style.
5. Adding the proposed ballots exposes every flagged mistake that any ballot could expose.
6. A machine passes only if every total has been typed in and equals the expected one, for the deck that it was fed.
7. My saved deck is never lost or overwritten without my knowing.

## Other rules
- A swapped, ignored or double-counted position is taken to misdirect valid votes. So a mark in a contest with too many marks doesn't count as testing its position.
- Mistakes are considered one at a time. Two together might cancel out.
- Candidates who share a total are listed together, as one blind spot.
- Matching totals are called a PASS only if the deck has no blind spots. One wrong total is a FAIL, even while others are missing.
- Typed totals aren't saved, so that one machine's can't pass for the next one's. They're cleared when the list of candidates changes, or when an empty contest above some candidates is deleted or comes back, and otherwise are compared with the deck as it is now.
- The machine is taken to have been fed the deck as it was when the first total was typed. While the deck differs from that in any way, even by a name, the machine's page says so and gives no PASS.
- A new or copied ballot goes at the end. A new one has the selected ballot's style.
- Changing a ballot's style, or taking a contest off a style, erases the marks that no longer belong, and says so.
- A new contest is on every style, and a new style has every contest. A style can't be deleted while a ballot has it, or if it's the only one.
- A contest's limit can't be raised above its number of candidates, but stays as it is when one is deleted.
- A typed name can't be blank, or the same apart from case as another contest's, another style's or a rival candidate's.
- A column of names widens to fit the longest, but leaves room for the marks or totals beside it. A name that still doesn't fit is cut, with an ellipsis.
- Undo goes back as far as the start of the run.
- The file is made at the first change, and saved within about half a second of each, and at the end. A file that isn't a valid deck is refused and left alone.
- If a save fails, or finds that another program has changed the file, the screen says "Not saved".
- A run that has saved anything looks at the file again at the end, and makes it again if it was deleted. If the deck isn't there and can't be saved, it's printed as JSON and the exit code is 1.
