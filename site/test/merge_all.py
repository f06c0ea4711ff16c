#!/usr/bin/env -S python3 -B
"""Merge all is done in time on tables of thousands of rows, in either setting."""
import random

from browser import expect, open_tab

draw = random.Random(1)
SETTINGS = {"rows must agree": "Complete and consistent", "first match wins": "Complete, and every row is used"}


def merged(title, inputs, rows, setting, total):
    """Returns the rows that Merge all makes of a complete table, and checks that one Undo is enough."""
    with open_tab() as tab:
        tab.open_csv(f"{title}, {setting}", [inputs + [f"Action ({setting})"]] + rows)
        tab.click("Merge all")
        expect(tab.summary(), f"{SETTINGS[setting]} {total:,} + 0 = {total:,}")
        after = tab.saved_rows()
        tab.click("Undo")
        expect(tab.saved_rows(), rows)
        return after


def fault_codes(setting):
    codes, actions = [f"E{n:03}" for n in range(1000)], ["log", "warn", "stop"]
    rows = [[code, actions[n % 3]] for n, code in enumerate(codes)]
    after = merged("Faults", ["Fault: " + ", ".join(codes)], rows, setting, 1000)
    expect(after, [[", ".join(codes[n::3]), action] for n, action in enumerate(actions)])


def drawn_names(setting):
    """Names in any order and case, with any number of outcomes, in one input or two."""
    for count, modes, outcomes in [(1000, ["-"], 40), (500, ["on", "not on"], 2)]:
        names = [f"Défaut {n}" for n in range(count)]
        rows = [
            [draw.choice([name, name.upper()]), mode, f"{draw.randrange(outcomes)}"]
            for name in names
            for mode in modes
        ]
        draw.shuffle(rows)
        inputs = ["Fault: " + ", ".join(names), "Mode: on, off"]
        assert len(merged("Names", inputs, rows, setting, count * 2)) < len(rows) / 2


for setting in SETTINGS:
    fault_codes(setting)
    drawn_names(setting)
