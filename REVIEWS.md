# Reviews

## 2027-01-09, at 1374b6c

One small bug, and no wrong total, panic or slow step at the sizes that the notes promise.

### What I tried
All of it was on the built program, in a terminal.
- 400 random elections, each with dozens of random keys on every page. Undo always got back to the first deck. Each list matched the saved deck, an independent count, and a separate machine with each mistake, before and after the proposal.
- Files: a deck that's cut short, empty, doubled or replaced while open; two copies at once; signals and a closed terminal; odd file names; and a y.txt that's a folder, a pipe, a link or a deck.
- Names in several scripts, with control characters, and of 70,000 letters. Repeated contest names, no contests, and tiny screens.
- 300 candidates and 50 styles in many shapes, with no ballots and with 5,000. A change took at most 0.07 s, a proposal of under 100,000 ballots 0.2 s, and a save with the list 0.3 s.

### Bugs
1. **Rivals whose names differ only by a no-break space aren't numbered in the list.** It's rare, since it takes two rivals of one name.
   - Input: Mayor (vote for 1) has Ann Lee and Ben, with one ballot for each. Rename Ben to `Ann Lee` with U+00A0 for the space, as text from a web page may have. The name is accepted. Press `b` and `x`.
   - Right answer: `#1 Ann Lee` and `#2 Ann Lee`. NOTES.md says that rivals who read alike are numbered, and rule 9 needs it.
   - What it did: both ballots print as `Mayor: Ann Lee`, and both totals as `Ann Lee (Mayor): 1`. Staff who mark the first Ann Lee twice get 2 and 0, and a sound machine fails.

### For the owner to decide
I saw each of these. They look deliberate, or follow from a gap that README.md or NOTES.md names.

**A faulty machine can get a PASS.**
1. *From an outdated list.* On one style, mark Ada; Ben; and Ben. Press `x`, and then `p` and Enter, which adds a ballot with too many marks and changes no total. A machine that allows two marks, fed the three listed ballots, prints 1 and 2, and gets a PASS. Nothing on the screen says that the list is out of date. Should it, or should the tester type in the number of ballots too?
2. *With a swap between contests on one style.* Accept the sample's proposal. A machine that swaps Ada Alder and Finn Fir on just Town gets a PASS, as do five other such swaps.
3. *With a mistake on two styles of three.* Give Ada and Ben 1 and 2 votes on North, 2 and 1 on South, and 1 and 2 on West, and give each style a ballot that marks both. There's no blind spot. A machine that swaps the two on North and South prints the expected 4 and 5, and gets a PASS.

**`x` can replace something that isn't an older list.** Each time, it just says that it wrote the file. Should it refuse a file that doesn't begin `Marking list for`?

4. *A deck that needs mending.* y.txt is a deck with one bad ballot, which the program refuses to open and leaves alone. `x` in y.json replaces it. It replaces a tester's own notes in y.txt too.
5. *A file that y.txt links to.* With y.txt linked to precious.csv, that file becomes the list.
6. *Another deck's list.* The decks nov.north and nov.south both write nov.txt, as the ticket's rule has it. The list doesn't name its deck, so staff could print the wrong one.

**A very long proposal takes a great deal of memory once it's accepted.** There's no warning.

7. On 50 styles, a contest of 135 candidates and 20 measures need 459,184 ballots. They made a file of about 500 MB, and took 3 GB of memory. The longest proposal, for one contest of 300, made a file of 4.1 GB, and the screen stood still for 18 s while it was saved. The next save passed 18 GB of memory, where I killed it. The file was still whole.
