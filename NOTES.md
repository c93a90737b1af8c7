# Notes

## Open questions
- Does "two candidates with equal expected totals" mean two in the same contest? The spec says "always", so candidates of different contests are flagged too. This makes proposals longer, since every candidate in the election needs a total of their own.
- Should a mistake that affects only one ballot style be listed? It isn't: a mistake is taken to affect its position on every style.
- Which of the machine's totals are typed in? Only the candidates'. Machines differ in how they report blank contests and too many marks, so those counts are shown but not compared.

## Rules that must always hold
1. A candidate's expected total is the number of ballots that validly vote for them. A contest with too many marks adds nothing to its candidates, and leaves the ballot's other contests alone.
2. Two candidates with equal expected totals are always flagged as an undetectable swap.
3. A swapped, ignored or double-counted position that isn't flagged would change the totals.
4. No ballot, proposed or marked by hand, has a mark in a contest outside its ballot style.
5. Adding the proposed ballots exposes every flagged mistake that any ballot could expose.
6. A machine passes only if every total has been typed in and equals the expected one.
7. My saved deck is never lost or overwritten without my knowing.
