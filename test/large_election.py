#!/usr/bin/env python3
"""Runs the built program on a long ballot paper: 50 contests, 300 candidates and 50 styles.

It accepts the proposal, recounts the saved deck here, and types that count in as a machine's. It does
that with no ballots and with 5,000, and for 300 candidates and 5,000 ballots that hide thousands of
crossed marks. Each time it also marks ballots from the marking list, and compares them with the deck,
and types the count in beside that list and beside a changed one.
Last, it asks for the longest proposal that 300 candidates on 50 styles can need.
"""
import fcntl
import json
import os
import pty
import random
import select
import struct
import subprocess
import tempfile
import termios
import time

CONTESTS, CANDIDATES, STYLES = 50, 6, 50


def run_with_keys(keys, expected, deck="deck.json"):
    """Types the keys into the program, waits for it to draw the expected word, and quits it."""
    terminal, program_side = pty.openpty()
    fcntl.ioctl(terminal, termios.TIOCSWINSZ, struct.pack("HHHH", 24, 80, 0, 0))
    program = subprocess.Popen(
        [os.environ["PROGRAM"], deck],
        stdin=program_side, stdout=program_side, stderr=program_side,
        env={**os.environ, "TERM": "xterm"}, start_new_session=True,
    )
    os.close(program_side)
    output, deadline = b"", time.monotonic() + 50
    try:
        for text, answer in [("", b"Ballot"), (keys, expected), ("q", None)]:
            os.write(terminal, text.encode())
            while answer is None or answer not in output:
                assert time.monotonic() < deadline, f"it didn't show {answer}"
                if select.select([terminal], [], [], 1)[0]:
                    piece = read_or_end(terminal)
                    if not piece:
                        assert answer is None, f"it ended before it showed {answer}"
                        break
                    output += piece
        assert program.wait(10) == 0
    finally:
        program.kill()
        os.close(terminal)


def read_or_end(terminal):
    try:
        return os.read(terminal, 65536)
    except OSError:  # Linux reports the end of a terminal's output as an error.
        return b""


def save(contests, styles, ballots, deck="deck.json"):
    with open(deck, "w") as file:
        json.dump({"contests": contests, "styles": styles, "ballots": ballots}, file)


def check_each_style(contests, styles, ballots):
    """On each style, rivals have different counts above 0, and each limit is tried from both sides."""
    for s, style in enumerate(styles):
        own = [ballot["marks"] for ballot in ballots if ballot["style"] == s]
        for c, contest in enumerate(contests):
            if style["has_contest"][c]:
                limit = contest["vote_for"]
                counts = [sum(column) for column in zip(*(m[c] for m in own if sum(m[c]) <= limit))]
                assert len(set(counts) - {0}) == len(contest["candidates"])
                assert {limit, limit + 1} <= {sum(m[c]) for m in own}


def check_list(contests, styles, ballots, printout):
    """The list is beside a deck outside the working folder, and gives these ballots and totals."""
    with tempfile.TemporaryDirectory() as folder:
        save(contests, styles, ballots, f"{folder}/nov.2027.json")
        run_with_keys("x", b"Wrote", f"{folder}/nov.2027.json")
        with open(f"{folder}/nov.2027.txt") as file:
            heading, *sections, totals = file.read().split("\n\n")

        # A machine passes beside that list, but not once its very last byte is wrong.
        keys = "m" + "".join(f"{total}\r" for total in printout)
        run_with_keys(keys, b"PASS", f"{folder}/nov.2027.json")
        with open(f"{folder}/nov.2027.txt", "r+b") as file:
            file.seek(-1, os.SEEK_END)
            file.write(b"0")
        run_with_keys(keys, b"isn't", f"{folder}/nov.2027.json")

    assert heading == f"Marking list for {len(ballots):,} ballots" and len(sections) == len(ballots)
    for number, (section, ballot) in enumerate(zip(sections, ballots), 1):
        title, *lines = section.replace(" (too many, on purpose)", "").split("\n")
        assert title == f"Ballot {number}, style {styles[ballot['style']]['name']}"
        choices = dict(line.strip().split(": ") for line in lines)
        for contest, marks in zip(contests, ballot["marks"]):
            chosen = choices.get(contest["name"], "").split("; ")
            assert [name in chosen for name in contest["candidates"]] == marks

    assert [int(line.split(": ")[1]) for line in totals.splitlines()[1:]] == printout


def complete_and_pass(contests, styles, ballots, keys, expected):
    """Types the keys, accepts the proposal, and returns the ballots and the totals that pass."""
    save(contests, styles, ballots)
    run_with_keys(keys, expected)
    run_with_keys("p\r", b"Added")
    with open("deck.json") as file:
        ballots = json.load(file)["ballots"]

    totals = [[0] * len(contest["candidates"]) for contest in contests]
    for ballot in ballots:
        for c, marks in enumerate(ballot["marks"]):
            assert styles[ballot["style"]]["has_contest"][c] or not any(marks)
            if sum(marks) <= contests[c]["vote_for"]:
                totals[c] = [total + mark for total, mark in zip(totals[c], marks)]

    check_each_style(contests, styles, ballots)
    printout = [total for contest in totals for total in contest]
    run_with_keys("m" + "".join(f"{total}\r" for total in printout), b"PASS")
    check_list(contests, styles, ballots, printout)
    print(f"{len(ballots)} ballots")
    return ballots, printout


contests = [
    {"name": f"Contest {c}", "vote_for": 1 + c % 3,
     "candidates": [f"Candidate {c}.{n}" for n in range(CANDIDATES)]}
    for c in range(CONTESTS)
]
styles = [
    {"name": f"S{s}", "has_contest": [c < 10 or c % 4 == s % 4 or c % 5 == s % 5 for c in range(CONTESTS)]}
    for s in range(STYLES)
]
ballots, printout = complete_and_pass(contests, styles, [], "", b"empty")
assert len(set(printout)) == CONTESTS * CANDIDATES and len(ballots) <= 2500

one_style = [{"name": "All", "has_contest": [True] * CONTESTS}]
_, printout = complete_and_pass(contests, one_style, [], "", b"empty")
assert sorted(printout) == list(range(1, CONTESTS * CANDIDATES + 1))

rng = random.Random(1)
ballots = [
    {"style": b % STYLES,
     "marks": [[is_on and rng.random() < 0.25 for _ in range(CANDIDATES)]
               for is_on in styles[b % STYLES]["has_contest"]]}
    for b in range(5000)
]
_, printout = complete_and_pass(contests, styles, ballots, " " * 20 + "rt", b"S0")
assert len(set(printout)) == CONTESTS * CANDIDATES

# Every Yes is marked on the first 4,000 ballots, and loses a different number of them to its No. So
# any two of the 150 could be crossed, and it takes 8 ballots to tell them all apart.
contests = [{"name": f"Measure {c}", "vote_for": 1, "candidates": ["Yes", "No"]} for c in range(150)]
styles = [{"name": "All", "has_contest": [True] * 150}]
ballots = [
    {"style": 0, "marks": [[b < 4000, b % 4000 <= c] for c in range(150)]} for b in range(5000)
]
ballots, _ = complete_and_pass(contests, styles, ballots, " " * 20 + "s", b"Crossed")
assert len(ballots) == 5008
yes_marks = {tuple(ballot["marks"][c][0] for ballot in ballots) for c in range(150)}
assert len(yes_marks) == 150

# Each style needs the counts 1 to 300, and one ballot with too many marks.
contests = [{"name": "Governor", "vote_for": 1, "candidates": [f"Candidate {n}" for n in range(300)]}]
save(contests, [{"name": f"S{s}", "has_contest": [True]} for s in range(STYLES)], [])
run_with_keys("p", str(STYLES * (sum(range(301)) + 1)).encode())
