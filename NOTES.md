# Notes

## Open questions
None.

## Rules that must always hold
1. A candidate's expected total is the number of ballots that validly vote for them. A contest with too many marks adds nothing to its candidates, and leaves the ballot's other contests alone.
2. Two candidates with equal expected totals are always flagged as an undetectable swap.
3. A swapped, crossed, ignored or double-counted position that isn't flagged would change the totals. So a machine with any one listed kind of mistake, on every style or on just one, never gets a PASS for the deck that it was fed.
4. No ballot, proposed or marked by hand, has a mark in a contest outside its ballot style.
5. Adding the proposed ballots exposes every flagged mistake that any ballot could expose, on every style or on just one, and leaves no new one. So no blind spot is left, if every contest is on some style.
6. A machine passes only if every total has been typed in and equals the expected one, for the deck that it was fed, and none was typed while the list beside the deck was out of date.
7. The marking list is of the deck as it stands when `x` is pressed, and ballots that are marked as it says give exactly the totals at its end.
8. The tester's saved deck is never lost or overwritten without their knowing. The program writes only that deck, its marking list and new unsaved copies.

## Other rules
These are the ones that neither SPEC.md nor README.md gives.

**Ballots and the election**
- A new or copied ballot goes at the end. A new one has the selected ballot's style.
- Changing a ballot's style, or taking a contest off a style, erases the marks that no longer belong, and says so. But in a row of `t` presses on one ballot, each press keeps all the marks from before the first that the new style allows, and gives the notice if any are missing. Only another change to the deck, an undo, or selecting another ballot ends the row. Each press is one step of undo.
- A new contest is on every style, and a new style has every contest. A style can't be deleted while a ballot has it, or if it's the only one.
- A contest's limit can't be lowered below 1 or raised above its number of candidates. Deleting a candidate doesn't lower it.
- Undo goes back as far as the start of the run.
- A line feed does what Enter does, unless the key before it was a CR, however long ago. Then the two are one Enter.

**The report, the blind spots and the proposal**
- A style's report shows only its contests, and counts only its ballots. The page goes back to the whole deck when it's opened, even by `r` on that page, or when an undo changes the contests or the styles.
- A mark in a contest with too many marks doesn't count as testing its position for a swap, or for being ignored or double-counted.
- A machine with crossed marks exchanges the two marks on every ballot, whatever its style. A position outside the ballot's style is unmarked before the exchange, and counts like any other after it.
- Candidates who share a total are one blind spot, even if they're in different contests. Each crossed pair is one of its own, and those come after the swaps, in the order of the ballot paper.
- A one-style mistake is listed even if the same mistake on every style is too. Such items come last, style by style in the election's order, with the usual order of kinds and the usual wording, but with that style's own counts. Rivals who share a count on a style are one item. A style with no ballots is only called untested if it would otherwise have some item.
- To expose crossed marks, a proposed ballot may mark every candidate in a contest.
- With no ballots, the sample's proposal has at most 50. For twelve styles that each have the same five vote-for-1 contests, of 6, 4, 2, 2 and 2 candidates, it has at most 330.
- With 300 candidates, 5,000 ballots and up to 50 styles, a mark may take up to 0.1 s.

**A machine's totals**
- Typed totals aren't saved, so that one machine's can't pass for the next one's. They're cleared when the list of candidates changes, or when an empty contest above some candidates is deleted or comes back. Otherwise they're compared with the whole deck as it is now. While that differs in any way from the deck at the first total, even by a name, the page says so.
- `w` passes over lines with no total yet, and does nothing if none is wrong. The first digit after it replaces the wrong total.
- The list is checked when the machine's page is opened, and again before any key there if its file has changed. With no ballots, any list is out of date. A file that can't be read might be an old list, so it has a warning of its own, but a folder, a pipe or a link that leads nowhere isn't a list. Either warning stays until the page is next opened.
- A digit or a Backspace under either warning stops a PASS until no total is left, whether `n`, Backspace or a change of candidates cleared them. Totals that were all typed before the warning may still pass.

**Names**
- A typed name can't be blank, or the same apart from case as another contest's, another style's or a rival candidate's, as those are shown. A file may repeat a name.
- Each tab or line break in a name is shown as one space, and CR LF is one line break. A name from a file keeps them until it's renamed, but a pasted tab becomes a space.
- A column of names widens to fit the longest, but leaves room for the marks or totals beside it. A name that still doesn't fit is cut, with an ellipsis. The list has names as the screen shows them, but never cut.
- Two names read alike if they're the same apart from spaces at the ends and how an accent is written, with any run of spaces, of any kind, counted as one plain space. Capitals count as different.
- Styles are numbered if two of their names read alike when cut to four columns, whether their spaces are counted that way before the cut or after it. A style that no ballot has counts too. Blind spots, the report's heading and the list name a style as the line above the table does, so with its `#12`.
- A contest's candidates are numbered in the list if a line could be read in two ways: two rivals read alike, one's name is another's followed by `; `, or one is called `(leave blank)`. The guess at a swap gives a candidate's contest if another candidate's name reads like theirs.

**Files**
- The deck's file is made at the first change, and saved within about half a second of each (unless a held key stalls it), before a list is written, and at the end. Another program's change is noticed at the next save. Then, or if a save fails, the screen says "Not saved".
- A run that has saved anything looks at the file again at the end, and makes it again if it was deleted. If the deck has to go to an unsaved copy, or be printed as JSON, the exit code is 1, unless a signal ended the run.
- A file that isn't a valid deck is refused and left alone. If a ballot is at fault, the message gives the number of the first such ballot, counting from 1, and what's wrong with it.
- An unsaved copy's name is taken if anything has it, even a folder or a broken link, or if another copy of the program is writing there. The program never changes or deletes such a file, unless it's opened as the deck. Opening a deck names its lowest-numbered copy until the first key, even if the deck's own file is missing, and beside the error if that's refused.
- The list's file has the deck's name, with `.txt` in place of what follows its last dot. A dot that begins the name doesn't count, so `.deck` gives `.deck.txt`. If the list can't be written, or there are no ballots to list, an older one is left whole.
- The list's heading has the number of ballots, and of blind spots if there are any. Each ballot has its number, its style, and a line for each contest of that style, even one with no candidates. The totals are in the report's order.
