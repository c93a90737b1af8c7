#!/usr/bin/env python3
"""Closes the built program's terminal after another program has put an older deck back.

The tester's work has to be in a new file beside the deck, though nothing can be printed any more.
"""
import fcntl
import json
import os
import pty
import select
import signal
import struct
import termios
import time

OLDER = {
    "contests": [{"name": "Mayor", "vote_for": 1, "candidates": ["Ada", "Ben"]}],
    "styles": [{"name": "Town", "has_contest": [True]}],
    "ballots": [],
}


def put_older_deck(deck):
    with open(deck, "w") as file:
        json.dump(OLDER, file)


def ballot_count(path):
    with open(path) as file:
        return len(json.load(file)["ballots"])


def add_ballots_and_close(deck, count):
    put_older_deck(deck)
    pid, terminal = pty.fork()
    if pid == 0:
        fcntl.ioctl(0, termios.TIOCSWINSZ, struct.pack("HHHH", 24, 80, 0, 0))
        os.execve(os.environ["PROGRAM"], ["ballotdeck", deck], {**os.environ, "TERM": "xterm"})

    try:
        deadline, has_typed = time.monotonic() + 30, False
        while ballot_count(deck) != count:
            assert time.monotonic() < deadline, "the ballots weren't saved"
            if select.select([terminal], [], [], 0.05)[0]:
                if b"Ballots" in os.read(terminal, 65536) and not has_typed:
                    os.write(terminal, b"n" * count)
                    has_typed = True
        put_older_deck(deck)
    finally:
        os.close(terminal)
        _, status = os.waitpid(pid, 0)

    assert os.waitstatus_to_exitcode(status) == -signal.SIGHUP


# The deck is outside the working folder, and is reached through a link.
os.makedirs("decks")
os.makedirs("work")
os.chdir("work")
os.symlink("../decks", "linked")
add_ballots_and_close("linked/y.json", 2)
add_ballots_and_close("linked/y.json", 1)
counts = {name: ballot_count(f"linked/{name}") for name in os.listdir("linked")}
assert counts == {"y.json": 0, "y.json.unsaved": 2, "y.json.unsaved-2": 1}, counts
assert os.listdir() == ["linked"]
