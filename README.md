# The Test Ballot Deck

This is a full-screen terminal program for testing a counting machine before an election. Staff feed the machine a stack of practice ballots whose correct totals are known, but a badly chosen stack can hide a mistake in its setup. If two candidates have the same total, for instance, nobody would notice that their positions were swapped.

You mark the practice ballots, called the deck, in a table. The program works out the report that the machine should print, and lists the deck's blind spots, which are the setup mistakes that it would fail to reveal. It proposes ballots to expose them, writes a list for marking the paper ballots, and checks the totals that you type in from the machine.

## Testing a machine
Build the program, and start it with the name of a file that doesn't exist yet:

    stet build
    tmp/main my-deck.json

A new deck starts with an invented election, which you can change later. It has three ballot styles, which are kinds of ballot paper with different contests.

1. Press `n` for a blank ballot, and Space to vote for Ada Alder.
2. Press `s` to see the 45 blind spots that this one ballot leaves.
3. Press `p` to see the proposed ballots, and Enter to add all 31. No blind spot is left.
4. Press `x` to write the marking list. The screen says `Wrote my-deck.txt.` In a real test, staff print that file, mark 32 paper ballots as it says, and feed them to the machine.
5. Press `m`, and type in the machine's totals, with Enter after each. A machine that's set up correctly prints 9, 3, 6, 11, 8, 2, 4, 1, 10, 5 and 7. The page then says `PASS: every total matches.`
6. Press `n` to clear the page for the next machine, or `q` to quit.

## Using the program

### Pages and keys
| Key | Page | What you can do there |
|-|-|-|
| `b` | Ballots | Each ballot is a column. The arrows, Home, End, Page Up and Page Down move. Space marks, `n` adds a blank ballot, `c` copies one, `d` deletes it, and `t` changes its style. `x` writes the marking list. |
| `r` | Report | The arrows scroll the expected totals. `t` steps through the report for each style, and then back to the whole deck. |
| `s` | Blind spots | The arrows scroll the list. |
| `p` | Proposal | Enter adds all the proposed ballots. |
| `m` | Machine | Type a number and Enter on each line. Backspace erases, `w` selects the next wrong total, and `n` clears the page for the next machine. |
| `e` | Election | Enter adds or renames, and `d` deletes. `+` and `-` set how many votes a contest allows. Space puts a contest on a style or takes it off. |

Tab goes to the next page, `u` undoes a change to the deck (except on the machine's page), and `q` quits.

In the table of ballots, `none` is a blank contest, `OVER` is one with too many marks, and `·` is one that the ballot's style doesn't have. If two styles' names would read alike at the head of a column, every column is headed by its style's number, such as `#12`, and the line above the table gives the name.

### Blind spots
The program looks for these mistakes.

| Mistake | When it's a blind spot |
|-|-|
| Two positions are swapped. | The two candidates have equal totals. |
| Two marks in different contests are crossed, before the check for too many. | That would change no total. If the two totals are equal, it's only listed as a swap. |
| A position is ignored or double-counted. | The candidate's total is 0. |
| A contest allows one mark too many. | No ballot has exactly one mark too many there. |
| A contest allows one mark too few. | No ballot uses all of its two or more votes there. |

A machine may also count every style correctly but one, and there have a swap of two rivals, an ignored or double-counted position, or a wrong limit. That's a blind spot by the same rule, counting only that style's ballots, and its item begins like `On Town:`. A style with no ballots has one item, `Untested style`, in place of those. A contest that only one style has needs no such items.

### The marking list
The list says what to mark on each ballot, and ends with the expected totals. Rivals whose names read alike are numbered there, as in `#2 Ann Lee`.

It's written beside the deck, as my-deck.txt for my-deck.json. It doesn't follow later changes, so press `x` again after those, which replaces the older list without asking. It replaces only an empty file or a marking list, which is a file that begins `Marking list for `, and the same goes for a link's target. It never replaces a deck, so a deck whose own name ends in .txt has to be renamed first.

If the list's file holds a marking list other than the one that `x` would write now, even from an earlier run, the machine's page says that it's out of date. Totals that are typed under that warning get no PASS, even after `x`. Write the list again, mark the ballots from it, feed them to the machine, and press `n`.

### Saving
The deck is saved as it changes, in the file that you name, or in ballot-deck.json if you name none.

If it can't be saved at the end of a run, as when another program has changed its file, it's written beside that as my-deck.json.unsaved, even if the window was closed. If that name is taken, it gets the first free one of my-deck.json.unsaved-2, my-deck.json.unsaved-3 and so on. Such a copy opens as a deck. While any is there, opening my-deck.json names the first, so rename or delete it once you have what you need. The deck is printed only if the copy can't be written either.

## Limits
**A faulty machine may still pass.**
- Mistakes are considered one at a time, and two may cancel out.
- Swaps between contests, and crossed marks, are taken to be on every style. A machine that has one on just one style may pass.
- Any other mistake is taken to be on every style or on just one. A machine that has it on some styles but not all may pass.
- A machine that throws out a whole ballot for one contest's extra marks may pass.
- Only the candidates' totals are compared. The counts of blank contests and of those with too many marks are shown, but aren't typed in.
- The program can't know what the machine was fed. If the ballots were marked from an old printout, or the deck changed before the first total was typed, a faulty machine may pass. So throw older printouts away.

**Some slips are up to you to avoid.**
- `n` clears the typed totals with no undo, and no record is kept of which machine passed.
- Decks whose names differ only after the last dot, such as nov.north and nov.south, share one list.
- If a deck is open in two copies of the program, `x` in the idle one writes the list for its older deck. The other copy then warns that the list is out of date.
- Names that only look alike, as with letters from two alphabets, aren't noticed.

**A large deck can be slow or hard to read.**
- A proposal is offered however long it is, and it can be much longer than the shortest that would do. With 300 candidates, 5,000 ballots and up to 50 styles it should take at most 1 s, but one of over 100,000 ballots may take longer.
- With 150 contests and 5,000 ballots, a held key can stall the saves and the screen for several seconds. Each deleted candidate or contest there keeps about 30 MB for undo.
- The table's ballot numbers run together from 10,000, and are cut from 100,000, though the line above the table is right. Accepting so long a proposal may take gigabytes of memory.

## What's proved
These hold for an election and a deck of any size. They say nothing about a run that panics, runs out of memory or is killed.

**The deck and its report**
- The report has one line for each candidate. Its total is the number of ballots that mark the candidate without too many marks in that contest. A contest with too many marks adds nothing to its candidates, and leaves the ballot's other contests alone.
- No proposed ballot, and no ballot in the deck, has a mark in a contest outside its style.
- The report and the blind spots that the program holds are always those of the current deck.

**Blind spots and the proposal**
- Two candidates are flagged as an undetectable swap exactly when their totals are equal. A candidate is flagged as ignored and as double-counted exactly when their total is 0.
- Two candidates in different contests are flagged as crossed marks exactly when their totals differ, and a machine that crosses their marks would still print every expected total.
- Each other mistake in the table above is flagged exactly when a machine with that mistake would still print the expected totals. The machine is the model in src/mistakes.stet. It has one mistake at a time, and a swapped, ignored or double-counted position only misdirects valid votes.
- In a contest that two or more styles have, a mistake on just one of them is flagged exactly when that machine would still print the expected totals. A style has items of its own only if it has ballots, and is called untested only if it has none and could have such a mistake.
- Working out a proposal never goes on forever. With its ballots added, the deck exposes every mistake in the table, and every one-style mistake, except those that involve only contests that no style has. No ballot could expose those.
- Accepting the proposal adds just its ballots, and nothing that a ballot could expose is still flagged. If every contest is on some style, no blind spot is left.

**A machine's totals**
- The verdict says PASS exactly when every total is typed in and equals the expected one, the deck has no blind spots, it's the same deck as when the first total was typed, and the totals aren't held to be from an old list. It says FAIL exactly when some typed total differs. The remark for a line is "ok" or "WRONG" exactly when its typed total is right or wrong.
- So a machine with any one mistake from the table never gets a PASS, if its totals are typed in as it printed them for that deck. That goes for the one-style mistakes too, even in a contest that no other style has.
- Totals are held to be from an old list if one was changed under a warning about the list, and never without such a warning. That lasts until they're all cleared. When the warning is given is only tested.
- `w` finds the first wrong total after the selected line, going round at the end. It finds none only if no total is wrong.
- There's a place to type in each line of the report, and typing changes only the selected one. They're all cleared whenever the voting positions change, by an edit or by undo.

**The screens.** These proofs are about what the text says. Where it's drawn, and whether it fits, is only tested.
- The machine's page shows that verdict, unless there are no candidates.
- The blind spots page says that there are none exactly when there are none. Otherwise its list has an item for each, a swap's item names everyone who shares the total or the style's count, and an item for crossed marks names both candidates. How a name is shown, with spaces for its tabs and line breaks, is only tested.
- A cell of the ballot table is `[X]` exactly when the ballot has that mark, even among too many. Its `[ ]`, `·`, `none` and `OVER` are right too.

**The marking list**
- The list is worked out from the deck as it stands when the list is written. Writing it changes neither the deck nor the typed totals.
- A contest's line has just the marked names, in order. It says to leave the contest blank if there are none, and that there are too many if they're over the limit.
- The rest is only tested: that each line is made from the right ballot and contest, that staff can tell the names apart, and the totals at the end.

**Saving.** Since a deck may be in any folder, package.stet lets the program change any file. That it picks the right files for the deck, the list and the unsaved copies is only tested.
- The program touches files only to open and save the deck, to write and check the list, and to write and find unsaved copies. Opening, checking and finding only read.
- Each save of the deck changes just one file.
- Writing the list changes just one file, and only if it finds that missing, empty or beginning `Marking list for `.
- An unsaved copy is always a new file, and never replaces anything.
- When a file is refused, the check of its ballots finds just those that don't match the election's contests and candidates, have an unknown style, or have a mark outside their style. That holds if the file's styles are sound. Which ballot the message names, and its wording, are only tested.
- A save replaces the file only if it finds there what this program last read or wrote, or no file. Keeping track of what that was is only tested.
- At the end of a run that has saved anything, the program finds its deck still in the file, saves it again, or ends with an error. In that case it writes an unsaved copy, and prints only if that fails. It's only tested that what's copied or printed is the current deck, and that a run whose changes were never saved ends in the same way.

## What's checked as it runs
- A file is refused if a ballot doesn't have the shape of the election, or has a mark outside its style. Each ballot that's added to the deck is checked for the same.
- Indexes and arithmetic are checked. If one fails while a key is handled, that key is undone and the screen says so.

## What's only tested
Tests check each of these, but nothing proves them.

**The deck, the blind spots and the proposal**
- The program doesn't panic, and in particular a proposal is made without a panic.
- Marks stay with their candidates, and ballots with their styles, through generated edits to the election.
- The report by style is right, and goes back to the whole deck when it should.
- Each crossed pair is listed just once, and in the order of the ballot paper.
- One-style items have the right order and wording, and rivals who share a count are just one item.
- A proposal is short, and is empty if the deck needs nothing.
- The model agrees with a second, simulated machine. Generated decks of up to nine contests and eight styles are fed to that one with each mistake in turn, on every style and on each one, before and after the proposal is added.

**The screens and the keys**
- The screens are drawn correctly. The ballot table, the proposal's table, the report's totals and the blind spots page are compared with what they should show for generated decks of the sample election.
- The keys do what they should. That includes which line a typed total lands on, the line that `w` selects, the counts in a verdict, the guess at what caused a wrong total, the marks that a row of `t` presses keeps, and undo.
- Enter does the same whether it comes as CR, as a line feed or as CR LF.
- Long names are shown whole where there's room. Styles and rivals who would read alike are numbered, whatever spaces they have.

**The marking list**
- Ballots that are marked as the list says give its totals. Generated decks are marked again from the list's words alone, and fed to the simulated machine.
- The list has the right layout and names, and `x` writes it before the next key is handled, or says why it can't. This is also tried with a failing disk, with two copies of the program at once, and with a deck that has the list's name or is linked to it.
- An old list gets its warning and stops a PASS, even if another program or another copy puts it there while the machine's page is open.

**Saving**
- Changes are saved and read back. This is tried with a failing disk, a kill, a power cut after a save, another program overwriting or deleting the file, and two copies of the program at once.
- A run leaves no file but the deck, its list and an unsaved copy.
- An unsaved copy gets the first free name and opens as a deck, and the first is named at the start. This is also tried with a failing disk, with three copies of the program at once, and by closing the built program's terminal.

**Whole runs**
- The example above runs as it's shown.
- The built program handles elections of 300 candidates, with up to 5,000 ballots and 50 styles. How long a mark, a proposal, the list and its check take there was only measured by hand.
