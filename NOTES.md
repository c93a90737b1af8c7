# Notes

## Open questions
None.

## Rules that must always hold
1. A candidate's expected total is the number of ballots that validly vote for them. A contest with too many marks adds nothing to its candidates, and leaves the ballot's other contests alone.
2. Two candidates with equal expected totals are always flagged as an undetectable swap.
3. A swapped, crossed, ignored or double-counted position that isn't flagged would change the totals. So a machine with any one listed kind of mistake, on every style or on just one, never gets a PASS for the deck that it was fed.
4. No ballot, proposed or marked by hand, has a mark in a contest outside its ballot style.
5. Adding the proposed ballots exposes every flagged mistake that any ballot could expose, on every style or on just one, and leaves no new one. So no blind spot is left, if every contest is on some style.
6. A machine passes only if every total has been typed in and equals the expected one, for the deck that it was fed.
7. My saved deck is never lost or overwritten without my knowing.
8. The marking list is of the deck as it stands when `x` is pressed.
9. Ballots that are marked as the list says give exactly the totals at its end.
10. The program writes only my deck, its marking list and new unsaved copies.
11. No totals get a PASS if they were typed while the list beside the deck was out of date.

## Other rules
- A swapped, ignored or double-counted position is taken to misdirect valid votes. So a mark in a contest with too many marks doesn't count as testing its position.
- A machine with crossed marks exchanges the two marks on every ballot, whatever its style, and only then checks each contest for too many. A position outside the ballot's style is unmarked before the exchange, and counts like any other after it.
- Mistakes are considered one at a time. Two together might cancel out.
- Candidates who share a total are listed together, as one blind spot, even if they're in different contests. They aren't listed again as crossed marks.
- Each crossed pair is a blind spot of its own. They come after the swaps, in the order of the ballot paper.
- To expose crossed marks, a proposed ballot may mark every candidate in a contest.
- A one-style mistake is a swap of two rivals, an ignored or double-counted position, or a wrong limit, in a contest of that style. The machine counts every other style's ballots correctly.
- It's a blind spot exactly when that machine would print every expected total, even if the same mistake on every style is listed too. It isn't listed for a contest that only one style has.
- One-style items come last, style by style in the election's order, and within a style the kinds are in the usual order. Each has the usual wording with that style's own counts, after `On Town: `. Rivals in one contest who share a count on a style are one item.
- A style with no ballots has one item, `Untested style`, in place of all those that it would have. If it would have none, it has none.
- Blind spots and the report's heading name a style as the line above the table does, so with its `#12` where styles are numbered.
- With no ballots, the sample's proposal has at most 50. For twelve styles that each have the same five vote-for-1 contests, of 6, 4, 2, 2 and 2 candidates, it has at most 330. It's empty when the deck needs nothing.
- A style's report shows only its contests, and counts only its ballots. The page goes back to the whole deck when it's opened, even by `r` on that page, or when an undo changes the contests or the styles. The machine's page always compares the whole deck's totals.
- `w` goes round from the last line to the first, and passes over lines with no total yet. The first digit after it replaces the wrong total. With none wrong, it does nothing.
- With 300 candidates, 5,000 ballots and up to 50 styles, a mark may take up to 0.1 s, and a proposal up to 1 s. A proposal is offered however long it is, and one of over 100,000 ballots may take longer.
- Matching totals are called a PASS only if the deck has no blind spots. One wrong total is a FAIL, even while others are missing.
- Typed totals aren't saved, so that one machine's can't pass for the next one's. They're cleared when the list of candidates changes, or when an empty contest above some candidates is deleted or comes back, and otherwise are compared with the deck as it is now.
- The machine is taken to have been fed the deck as it was when the first total was typed. While the deck differs from that in any way, even by a name, the machine's page says so and gives no PASS.
- The list is checked when the machine's page is opened, and again before any key there if its file has changed. A warning stays until the page is next opened. With no ballots, any list is out of date.
- A list's file that can't be read might be an old list, so it has a warning of its own, which stops a PASS in the same way. A folder, a pipe or a link that leads nowhere isn't a list.
- A digit or a Backspace under a warning about the list stops a PASS until no total is left, whether `n`, Backspace or a change of candidates cleared them. Totals that were all typed before the list went out of date may still pass.
- A new or copied ballot goes at the end. A new one has the selected ballot's style.
- Changing a ballot's style, or taking a contest off a style, erases the marks that no longer belong, and says so.
- In a row of `t` presses on one ballot, each press keeps all the marks from before the first that the new style allows, and gives the notice if any are missing. Another change to the deck, an undo, or selecting another ballot ends the row. Moving up or down, or looking at another page, doesn't. Each press is one step of undo.
- Two names read alike if they're the same apart from spaces at the ends and how an accent is written, with any run of spaces, of any kind, counted as one plain space. Capitals count as different.
- Styles are numbered if two of their names read alike when cut to four columns, whether their spaces are counted that way before the cut or after it. A style that no ballot has counts too. The guess at a swap gives a candidate's contest if another candidate's name reads like theirs.
- Each tab or line break in a name is shown as one space, and CR LF is one line break. A name from a file is saved as it was, until it's renamed. A tab that's pasted into a name becomes a space.
- A new contest is on every style, and a new style has every contest. A style can't be deleted while a ballot has it, or if it's the only one.
- A contest's limit can't be raised above its number of candidates, but stays as it is when one is deleted.
- A typed name can't be blank, or the same apart from case as another contest's, another style's or a rival candidate's, as those are shown. A file may repeat a name.
- A column of names widens to fit the longest, but leaves room for the marks or totals beside it. A name that still doesn't fit is cut, with an ellipsis.
- A line feed does what Enter does, unless the key before it was a CR, however long ago. Then the two are one Enter.
- Undo goes back as far as the start of the run.
- The file is made at the first change, and saved within about half a second of each, before a list is written, and at the end. A file that isn't a valid deck is refused and left alone. If a ballot is at fault, the message gives the number of the first such ballot, counting from 1, and what's wrong with it.
- The file isn't watched. Another program's change is noticed at the next save, or at the end.
- If a save fails, or finds that another program has changed the file, the screen says "Not saved".
- A run that has saved anything looks at the file again at the end, and makes it again if it was deleted. If the deck isn't there and can't be saved, it goes to an unsaved copy, or failing that is printed as JSON. Either way the exit code is 1, unless a signal ended the run.
- An unsaved copy's name is taken if anything has it, even a folder or a broken link, or if another copy of the program is writing there. The program never changes or deletes such a file, unless it's opened as the deck.
- Opening a deck names its lowest-numbered unsaved copy, until the first key. It does so even if the deck's own file is missing, and beside the error if that's refused.
- The marking list's heading has the number of ballots, and of blind spots if there are any. Each ballot has its number, its style as the line above the table names it, and a line for each contest of that style, even one with no candidates. The totals come last, in the report's order.
- The list has names as the screen shows them, but never cut. A contest's candidates are numbered there, as in `#2 Ann Lee`, if a line could be read in two ways: two rivals read alike, one's name is another's followed by `; `, or one is called `(leave blank)`.
- The list's file has the deck's name, with `.txt` in place of what follows its last dot. A dot that begins the name doesn't count, so `.deck` gives `.deck.txt`.
- A list that can't be written leaves the older one whole. With no ballots, an older list is left alone too.
- `x` isn't a change to the deck. It's no step of undo, doesn't end a row of `t` presses, and leaves typed totals as they are.
