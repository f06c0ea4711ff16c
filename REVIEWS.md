# Reviews

## 2027-01-09, at 9b1c5df

One bug was found, and it's about time. No wrong finding, count or outcome was seen.

All of this was tried in Chromium, on the site that `stet build` makes:

- The ticket's seven cases, and 442 random small tables in both settings, against a separate model that tries every combination. That covered the counts, the examples, filling gaps, Spell out, Merge all twice, and Undo.
- The ends of the 64-bit range, choices such as `not ready` and `!x`, bad numbers in "Try", and fast keys in a 300-row table.
- CSV with other separators, quotes, formulas and line breaks, downloading a table and opening it again, LaTeX (read, not run), and two tabs.
- Tables of up to 4,096 rows, 30 inputs or two million conflicts.

### Bug: Merge all freezes the page for minutes on a full truth table

**Input.** Open the CSV that this prints, and click Merge all. It's the ticket's voter, with six out of twelve sensors.

    python3 -c '
    from itertools import product
    print(*[f"\"S{n}: ok, trip\"" for n in range(1, 13)], "Plant", sep=",")
    for votes in product(["ok", "trip"], repeat=12):
        print(*votes, "stop" if votes.count("trip") >= 6 else "run", sep=",")' > voter.csv

**Right answer.** 2,278 rows, within seconds. A full truth table is just what someone would bring to be merged, and the page opens and checks this one in about a second. A short script gave the same 2,278 rows, in the same order, in 0.3 s. README.md sets no limit on rows, and warns only of "several seconds" for a thousand.

**What it did.** It gave those rows after 4 minutes, and after 5 on a busier run. The page is frozen all that time, with no sign of progress and no way to stop it. With 11 sensors (2,048 rows) it took 59 s, and with 10 it took 10 s, or 12 s as "First match wins". One input of `0..4095`, with a row for each value and a new outcome every 512, took 30 s to become 8 rows.

### For the owner to decide

These may be deliberate, but could hurt a user.

1. **A merge can bury a row that has a typo.** As "First match wins", with A in `0..9`, take `0..2 | run`, `5..6. | stop` and `3..9 | run`. Merge all puts `- | run` above the `stop` row, and says "No outcome has changed". Once the stray dot is deleted, `stop` never fires, though it would have before the merge. The page does then call the row unused. The ticket asks that a table with a mistake still be merged.
2. **Gathering can stop short of the ticket's "wherever it can",** as README.md allows. As "First match wins", with A in `0..9` and B in `off, on`, take `0 | off | x`, `5 | on | y`, `7..8 | on | z`, `6..7 | - | y`, `4..5 | on | x` and `3..4 | - | z`. Merge all says "There's nothing to merge or move". The order 1, 2, 5, 3, 6, 4 brings the two `z` rows together, and changes no outcome.
3. **A table of modest size can be too intricate.** Forty random rows, over eight inputs of `0..100` with about three ranges in a row, got no gaps and no counts where rows must agree. The page says so. As "First match wins", the same kind of table got both.
4. **Undo keeps only 200 steps,** and README.md says that it lasts until a reload. Each Alt+Down is a step, so after a row was moved 210 places, Undo left it 10 places down.
5. **Ctrl+Z in a "Try" field undoes the table's last change,** and not what was typed in the field. It took back an outcome that had just been typed, with no message.
6. **A line break in a CSV cell is kept, but isn't shown.** An outcome of `open`, a break and `valve` appears in the table as `openvalve`.
