# The Test Ballot Deck

A full-screen terminal program for building a stack of practice ballots, and checking a counting machine's totals against it.
