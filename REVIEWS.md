# Reviews

## 2027-01-09, at 1374b6c

One small bug, and no wrong total, panic or slow step at the sizes that the notes promise.

### What I tried
All of it was on the built program, in a terminal.
- 400 random elections, each with dozens of random keys on every page. Undo always got back to the first deck. Each list matched the saved deck, an independent count, and a separate machine with each mistake, before and after the proposal.
- Files: a deck that's cut short, empty, doubled or replaced while open; two copies at once; signals and a closed terminal; odd file names; and a y.txt that's a folder, a pipe, a link or a deck.
- Names in several scripts, with control characters, and of 70,000 letters. Repeated contest names, no contests, and tiny screens.
- 300 candidates and 50 styles in many shapes, with no ballots and with 5,000. A change took at most 0.07 s, a proposal of under 100,000 ballots 0.2 s, and a save with the list 0.3 s.

### Bugs
1. **Rivals whose names differ only by a no-break space aren't numbered in the list.** It's rare, since it takes two rivals of one name.
   - Input: Mayor (vote for 1) has Ann Lee and Ben, with one ballot for each. Rename Ben to `Ann Lee` with U+00A0 for the space, as text from a web page may have. The name is accepted. Press `b` and `x`.
   - Right answer: `#1 Ann Lee` and `#2 Ann Lee`. NOTES.md says that rivals who read alike are numbered, and rule 9 needs it.
   - What it did: both ballots print as `Mayor: Ann Lee`, and both totals as `Ann Lee (Mayor): 1`. Staff who mark the first Ann Lee twice get 2 and 0, and a sound machine fails.

### For the owner to decide
I saw each of these. They look deliberate, or follow from a gap that README.md or NOTES.md names.

**A faulty machine can get a PASS.**
1. *From an outdated list.* On one style, mark Ada; Ben; and Ben. Press `x`, and then `p` and Enter, which adds a ballot with too many marks and changes no total. A machine that allows two marks, fed the three listed ballots, prints 1 and 2, and gets a PASS. Nothing on the screen says that the list is out of date. Should it, or should the tester type in the number of ballots too?
2. *With a swap between contests on one style.* Accept the sample's proposal. A machine that swaps Ada Alder and Finn Fir on just Town gets a PASS, as do five other such swaps.
3. *With a mistake on two styles of three.* Give Ada and Ben 1 and 2 votes on North, 2 and 1 on South, and 1 and 2 on West, and give each style a ballot that marks both. There's no blind spot. A machine that swaps the two on North and South prints the expected 4 and 5, and gets a PASS.

**`x` can replace something that isn't an older list.** Each time, it just says that it wrote the file. Should it refuse a file that doesn't begin `Marking list for`?

4. *A deck that needs mending.* y.txt is a deck with one bad ballot, which the program refuses to open and leaves alone. `x` in y.json replaces it. It replaces a tester's own notes in y.txt too.
5. *A file that y.txt links to.* With y.txt linked to precious.csv, that file becomes the list.
6. *Another deck's list.* The decks nov.north and nov.south both write nov.txt, as the ticket's rule has it. The list doesn't name its deck, so staff could print the wrong one.

**A very long proposal takes a great deal of memory once it's accepted.** There's no warning.

7. On 50 styles, a contest of 135 candidates and 20 measures need 459,184 ballots. They made a file of about 500 MB, and took 3 GB of memory. The longest proposal, for one contest of 300, made a file of 4.1 GB, and the screen stood still for 18 s while it was saved. The next save passed 18 GB of memory, where I killed it. The file was still whole.

## 2027-01-09, at f4556eb

A second look, at what the review above left out. Three small bugs, and no wrong total or panic. The code hasn't changed since that review, so its bug and its seven cases still stand.

### What I tried
All of it was on the built program, in tmux.
- Keys: a held key, the keypad, pastes, Tab, Ctrl-Z followed by `fg`, `kill` or a closed window, and shortcut letters in the name dialog.
- Screens: contests and blind spots taller than the screen, and tables of over 100,000 ballots.
- Files: decks reached through links of every kind, a missing folder, redirected input and output, and hand-edited JSON with misspelt, repeated or missing fields or huge limits. Each was opened rightly or refused with a reason. A save keeps the file's mode. Like the last reviewer I was root, so I couldn't try a deck that the user may not write.
- Proposals for about 45 complete decks that had lost one ballot, machines with faults outside the README's table, and the memory that undo takes.

### Bugs
1. **On a large deck, a held key stops the saves and the screen for seconds.**
   - Input: 150 vote-for-1 contests of two candidates, all on each of 50 styles, with 5,000 ballots that vote at random in every contest. Hold `c` for 10 s, at 30 presses a second.
   - Right answer: NOTES.md says that the file is saved within about half a second of each change, and this is a size that it promises.
   - What it did: it saved at 0.3, 1.1, 2.3, 4.7, 10.0 and 17.1 s, and redrew only at those times. So the screen stood still for 7 s, and then jumped from 5,141 ballots to 5,298. No change that had been drawn was lost when I closed the window part-way. With 50 contests of six, the longest gap was 1 s.
2. **In tmux, the keypad's Enter doesn't end a total, so totals run together.**
   - Input: in tmux 3.3a, take a deck that expects 1 and 2. Press `m`, and then 1, Enter, 2 and Enter, with the keypad's Enter. tmux passes that key on as a line feed, so Ctrl-J does the same anywhere.
   - Right answer: totals of 1 and 2, since README.md says to type a number and Enter on each line.
   - What it did: it put 12 on the first line, and said `FAIL: 1 total differs.`
3. **The table heads ballots with wrong numbers from 100,000 on, and unreadable ones from 10,000.**
   - Input: one vote-for-1 contest of 70 candidates on 50 styles, with no ballots. Press `p` and End. The ballots page is the same once the proposal is accepted.
   - Right answer: the last ten columns are headed 124291 to 124300.
   - What it did: nine of them are headed `12429`, as in `1242912429…12429124300`. With 22 candidates the numbers are whole, but have no gaps: `126911269212693…`. The line above the table is right.

### For the owner to decide
I saw each of these. They look deliberate, or follow from a gap that README.md or NOTES.md names.

**Work can be lost when another program writes the deck's file.**

1. *With no warning, if the window is closed.* Add two ballots, and let them be saved. Overwrite y.json with an older copy, as a sync tool might. The screen says nothing, since the file isn't watched. Close the window in place of pressing `q`. The deck is printed to a terminal that's gone, so the two ballots are lost and nobody is told. Is that within rule 7? Should the deck go to a second file?
2. *With a warning, if the deck is large.* After `Not saved`, `q` prints the only copy. For the deck of bug 1 that's 9.9 MB, of which tmux kept the last 156 KB, and the output can't be redirected. Moving the other file away before `q` does get the deck saved, but neither the screen nor README.md says so.

**An idle second copy can put back an old list.**

3. Open a deck of four ballots in two copies. In the first, add a ballot and press `x`. Then press `x` in the second. It says `Wrote y.txt.` with no warning, and the list has four ballots while the saved deck has five. Both copies quit with exit code 0. Should `x` check that the deck's file hasn't changed?

**A faulty machine can get a PASS.**

4. *One that throws out a whole ballot for too many marks in one contest.* SPEC.md says that the other contests are left alone, but that mistake isn't in the README's table. On one style, take Mayor (Ada, Ben) and a measure (Yes, No), and mark Ada and Yes; Ben and Yes; and Ben and No three times. The proposal is one ballot with too many marks in both contests, and leaves no blind spot. That machine prints the expected 1, 4, 2 and 3, and passes. The sample's proposal does catch it. Should it be a blind spot until some ballot has too many marks in one contest and a valid vote in another?
5. *One with two mistakes that cancel out.* Accept the sample's proposal, which gives Ada Alder one vote on each style. A machine that ignores her on Town and double-counts her on Port passes. NOTES.md names this gap, but it isn't among the README's three limits.

**Things that cost the tester.**

6. *A proposal can be 215 ballots where one would do.* Take the first election of test/large_election.py, accept its proposal of 1,885 ballots, and delete ballot 1,481. The new proposal has 215, though that one ballot would leave no blind spot. For the sample, it's never more than 3.
7. *One key wipes the typed totals.* `n` adds a ballot on one page, and on the machine's page clears up to 300 totals, with no question and no undo.
8. *Undo takes a great deal of memory after edits to the election.* In the deck of bug 1, each deleted candidate keeps about 35 MB until the run ends, so 30 of them took 1 GB. Deleting all 150 contests took 2.4 GB.
