#!/usr/bin/env -S python3 -B
"""Merge all is done in time on tables of thousands of rows, in either setting."""
import hashlib
import itertools
import random

from browser import expect, open_tab

draw = random.Random(1)
SETTINGS = {"rows must agree": "Complete and consistent", "first match wins": "Complete, and every row is used"}


def merged(title, inputs, rows, setting, total, headline=None):
    """Returns the rows that Merge all makes of a complete table, and checks that one Undo is enough."""
    with open_tab() as tab:
        tab.open_csv(f"{title}, {setting}", [inputs + [f"Action ({setting})"]] + rows)
        tab.click("Merge all")
        expect(tab.summary(), f"{headline or SETTINGS[setting]} {total:,} + 0 = {total:,}")
        after = tab.saved_rows()
        tab.click("Undo")
        expect(tab.saved_rows(), rows)
        return after


def fault_codes(setting):
    codes, actions = [f"E{n:03}" for n in range(1000)], ["log", "warn", "stop"]
    rows = [[code, actions[n % 3]] for n, code in enumerate(codes)]
    after = merged("Faults", ["Fault: " + ", ".join(codes)], rows, setting, 1000)
    expect(after, [[", ".join(codes[n::3]), action] for n, action in enumerate(actions)])


def drawn_names(setting):
    """Names in any order and case, with any number of outcomes, in one input or two."""
    for count, modes, outcomes in [(1000, ["-"], 40), (500, ["on", "not on"], 2)]:
        names = [f"Défaut {n}" for n in range(count)]
        rows = [
            [draw.choice([name, name.upper()]), mode, f"{draw.randrange(outcomes)}"]
            for name in names
            for mode in modes
        ]
        draw.shuffle(rows)
        inputs = ["Fault: " + ", ".join(names), "Mode: on, off"]
        assert len(merged("Names", inputs, rows, setting, count * 2)) < len(rows) / 2


def voter(setting):
    # The digests are of the rows that merging one pair at a time gives, which takes minutes.
    for sensors, size, digest in [(12, 2278, "a47d54e17b9e1829"), (11, 1100, "e45c5fae6301b8b7")]:
        inputs = [f"S{n + 1}: ok, trip" for n in range(sensors)]
        rows = [
            [*votes, "stop" if votes.count("trip") >= 6 else "run"]
            for votes in itertools.product(["ok", "trip"], repeat=sensors)
        ]
        after = merged("Voter", inputs, rows, setting, len(rows))
        text = "\n".join(" | ".join(row) for row in after)
        expect((len(after), hashlib.sha256(text.encode()).hexdigest()[:16]), (size, digest))


def drawn_truth_table(setting):
    """Most rows stay, and those that merge lie anywhere."""
    inputs = [f"N{n}: 0..3" for n in range(6)]
    rows = [[*digits, draw.choice("abcde")] for digits in itertools.product("0123", repeat=6)]
    draw.shuffle(rows)
    assert len(merged("Shuffled", inputs, rows, setting, len(rows))) < len(rows)


def drawn_chain():
    """Any two rows with one outcome could be one, but nearly all have an overlap in their way."""
    rows = [[f"{n}..{n + 1}", "ab"[n % 2] if draw.randrange(50) else "c"] for n in range(3000)]
    after = merged("Chain", ["N: 0..3000"], rows, "first match wins", 3001, headline="1 unused row")
    assert len(after) < len(rows)


drawn_chain()
for setting in SETTINGS:
    drawn_truth_table(setting)
    voter(setting)
    fault_codes(setting)
    drawn_names(setting)
