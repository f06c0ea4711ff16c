# Reviews

## 2027-01-09, at 9b1c5df

One bug was found, and it's about time. No wrong finding, count or outcome was seen.

All of this was tried in Chromium, on the site that `stet build` makes:

- The ticket's seven cases, and 442 random small tables in both settings, against a separate model that tries every combination. That covered the counts, the examples, filling gaps, Spell out, Merge all twice, and Undo.
- The ends of the 64-bit range, choices such as `not ready` and `!x`, bad numbers in "Try", and fast keys in a 300-row table.
- CSV with other separators, quotes, formulas and line breaks, downloading a table and opening it again, LaTeX (read, not run), and two tabs.
- Tables of up to 4,096 rows, 30 inputs or two million conflicts.

### Bug: Merge all freezes the page for minutes on a full truth table

**Input.** Open the CSV that this prints, and click Merge all. It's the ticket's voter, with six out of twelve sensors.

    python3 -c '
    from itertools import product
    print(*[f"\"S{n}: ok, trip\"" for n in range(1, 13)], "Plant", sep=",")
    for votes in product(["ok", "trip"], repeat=12):
        print(*votes, "stop" if votes.count("trip") >= 6 else "run", sep=",")' > voter.csv

**Right answer.** 2,278 rows, within seconds. A full truth table is just what someone would bring to be merged, and the page opens and checks this one in about a second. A short script gave the same 2,278 rows, in the same order, in 0.3 s. README.md sets no limit on rows, and warns only of "several seconds" for a thousand.

**What it did.** It gave those rows after 4 minutes, and after 5 on a busier run. The page is frozen all that time, with no sign of progress and no way to stop it. With 11 sensors (2,048 rows) it took 59 s, and with 10 it took 10 s, or 12 s as "First match wins". One input of `0..4095`, with a row for each value and a new outcome every 512, took 30 s to become 8 rows.

### For the owner to decide

These may be deliberate, but could hurt a user.

1. **A merge can bury a row that has a typo.** As "First match wins", with A in `0..9`, take `0..2 | run`, `5..6. | stop` and `3..9 | run`. Merge all puts `- | run` above the `stop` row, and says "No outcome has changed". Once the stray dot is deleted, `stop` never fires, though it would have before the merge. The page does then call the row unused. The ticket asks that a table with a mistake still be merged.
2. **Gathering can stop short of the ticket's "wherever it can",** as README.md allows. As "First match wins", with A in `0..9` and B in `off, on`, take `0 | off | x`, `5 | on | y`, `7..8 | on | z`, `6..7 | - | y`, `4..5 | on | x` and `3..4 | - | z`. Merge all says "There's nothing to merge or move". The order 1, 2, 5, 3, 6, 4 brings the two `z` rows together, and changes no outcome.
3. **A table of modest size can be too intricate.** Forty random rows, over eight inputs of `0..100` with about three ranges in a row, got no gaps and no counts where rows must agree. The page says so. As "First match wins", the same kind of table got both.
4. **Undo keeps only 200 steps,** and README.md says that it lasts until a reload. Each Alt+Down is a step, so after a row was moved 210 places, Undo left it 10 places down.
5. **Ctrl+Z in a "Try" field undoes the table's last change,** and not what was typed in the field. It took back an outcome that had just been typed, with no message.
6. **A line break in a CSV cell is kept, but isn't shown.** An outcome of `open`, a break and `valve` appears in the table as `openvalve`.

## 2027-01-09, second review, at af0d79d

Three bugs were found: a crash that locks the user out, a CSV that's altered as it's opened, and a second kind of table on which Merge all is slow. No finding, count or outcome was wrong for the table that the page held.

This review looked where the first didn't, in Chromium, on the site that `stet build` makes:

- 4,800 random clicks and keys, which also changed headings, added and deleted inputs, and used Undo, the map's axes, its thumbnails and "Try". After each, the fields were compared with the saved table, and the totals, "Try" and every square of the map with a separate model. All agreed.
- Full storage, the Back button and a frozen tab while another tab edits, replacing a table and getting it back, keys behind a dialog, an input method, a Russian keyboard, and typing in a row that's scrolled out of view.
- About 30 CSV files that the page didn't write, some cut short or doubled, and 26 odd headings and cells.
- Tables of up to 10,000 rows, 100 inputs or 2,000 choices, and Merge all and Spell out on overlapping tables of up to 1,000 rows.

### Bug 1: One click on a long table crashes the tab, and so does every later visit

**Input.** Open the CSV that this prints, which has the thresholds for a 13-bit sensor. In 3 s it's "Complete, and every row is used". Then click "Rows must agree".

    python3 -c '
    print("ADC: 0..8191", "Duty (first match wins)", sep=",")
    for n in range(8192): print(f"<= {n}", n // 16, sep=",")' > duty.csv

**Right answer.** The page reports the conflicts, or says that there are too many to list, and Undo or "First match wins" brings the table back. README.md sets no limit on rows or conflicts, and says that the setting "alters no cell". Whatever a table holds, the page has to open again.

**What it did.** It froze for 28 s, and then the tab crashed, out of memory, on a machine with 24 GiB. The new setting had been saved, so a reload crashed too, and so did a visit after restarting the browser. Undo, Export and New can't be reached. A user's way out is to clear the site's data, which loses the table and any changes since it was downloaded.

- It also crashes, and again on reload, if that file is opened without `(first match wins)`.
- So does a slip of the mouse in a table whose rows agree. Take `ADC: 0..8191`, `Enabled: 0..1` and rows of `n, -, n // 16`, and click the × beside ADC. The table is saved without that column, so Undo is lost as well.
- With 6,000 thresholds, the click gives 17,952,000 conflicts, and the next key typed in an outcome crashes the tab, though a reload then works. With 4,096 there's no crash, and a key takes 3 s.

### Bug 2: Opening a CSV drops the first quote of `'0'` and `'1'`

**Input.** Open this file, whose bits are written as in VHDL.

    Level: 0..9,Valve
    0..4,'0'
    5..9,'1'

**Right answer.** The outcomes are `'0'` and `'1'`, as they are if they're typed. README.md gives no special meaning to a quote in a CSV cell.

**What it did.** The outcomes are `0'` and `1'`, which in Boolean algebra mean the opposite. There's no warning, and the table is "Complete and consistent". `'1010'`, `'-'` and `'5 bar'` lose their first quote too, while `'Z'` and `'open'` keep it. A heading keeps its quotes, so this complete table gets two mistakes and a gap, with 0 of 2 covered:

    "En: '0', '1'",Q
    '0','Z'
    '1','1'

A table with such cells that the page itself downloaded does open as it was.

### Bug 3: Merge all takes nearly two minutes on a thousand named choices

**Input.** Open the CSV that this prints, which gives an action for each fault code, and click Merge all.

    python3 -c '
    codes = [f"E{n:03}" for n in range(1000)]
    print("\"Fault: " + ", ".join(codes) + "\"", "Action", sep=",")
    for n, code in enumerate(codes): print(code, ["log", "warn", "stop"][n % 3], sep=",")' > faults.csv

**Right answer.** Three rows, within seconds. README.md says that "merging all of a thousand rows takes several seconds", and the same table with `0..999` in place of the names takes 3 s.

**What it did.** It gave the three rows after 117 s, and after 100 s on another run, with the page frozen. 500 codes took 15 s. This is like the first review's bug, but within the size that README.md names, so try both inputs on a fix.

### For the owner to decide

These may be deliberate, but could hurt a user.

1. **A download that fails still counts as a copy.** With the browser refusing downloads, "Download as CSV" and then New replaced a changed table without asking. After a reload it was gone. Cancelling a "Save as" box wasn't tried, but the page doesn't hear of that either.
2. **A merge can hide a later gap,** as README.md allows. With Mode in `home, away`, the rows `home | heat` and `away | heat` merge into `- | heat`. Add `off` to Mode, and the table is still "Complete and consistent", and heats when it's off. Numbers can go the other way: in `0..100`, `50..70` and `> 70` merge into `50..100`, which leaves a gap once the range is widened.
3. **A heading that's meant as a range can be read as choices.** `[0, 100]` is two choices, and `1, 2, …, 10` is four. If that column has only dashes, nothing is marked, and the counts are far too small.
4. **An outcome of `?` or `-` counts as finished.** `0..49 | run` and `50..100 | ?` are "Complete and consistent", though `?` is just what the page shows in an empty cell.
5. **LaTeX rewrites signs in outcomes as well as in conditions.** The assignment `valve <= "1"` becomes `valve $\le$ "1"`, and `a <=> b` becomes `a $\le$$>$ b`.
6. **A double click on a row's × deletes two rows,** with no message. On a row's down arrow, it moves the row and then moves it back.
