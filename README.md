# Decision Table Checker

This page checks a controller that's described as a table, with a column for each input and a row for each situation. As you type, it finds the **gaps**, where no row matches, and the **conflicts**, where two rows match and disagree. It gives an example of each, and draws them on a map of the inputs.

To start it, run the first command below and open http://127.0.0.1:8080. You need Stet, and Node 22.15 or later.

    stet run --watch    # serves the page
    stet release        # writes it to site/dist, for any web host

The page has no server of its own. Stet's pages are experimental, and this one has only been tried in Chromium.

## An example

1. Click **New**. The table has two inputs: Level is `0..100`, and Switch is `off, on`.
2. Click the first cell and type these rows, pressing Enter between cells.

   | Level    | Switch | Outcome |
   |----------|--------|---------|
   | `< 20`   | `on`   | `fill`  |
   | `20..80` | `-`    | `hold`  |
   | `>= 80`  | `-`    | `drain` |

   The headline says "1 gap and 1 conflict". Of the 202 combinations, 182 are covered and 20 aren't.
3. The gap's card says "No row covers Level 0..19, Switch off." Press Alt+G, which adds that row, and type `hold` as its outcome.
4. The conflict's card says "Row 2 says hold, but row 3 says drain.", with the example "Level = 80, Switch = off". Change `>= 80` to `> 80`.

The headline now says "Complete and consistent", and all 202 combinations are covered.

## Writing a table

An input's values are one range of 64-bit whole numbers, such as `-10..40`, or choices, such as `home, away, off`. A cell takes `7`, `3..7`, `>= 5`, `home, away`, `not off`, or `-` for any value.

- A comma means "or", and a "not" covers the whole list. A list of numbers with a comparison or a "not" is a mistake if its items overlap, so write `4..6` for `> 3, < 7`.
- A range is clipped to its input's values, and one that's wholly outside them is a mistake.
- `1,500` is a mistake in a number's cell, in a heading's range, and among choices with spaces after their commas.
- Choices ignore case. Outcomes are compared exactly, apart from spaces at their ends. An invisible outcome is missing, and an invisible choice is a mistake.
- A row with a blank or unreadable condition matches nothing, so a gap may be one that it was meant to cover. One that lacks only its outcome matches as usual, and conflicts with nothing. Both are mistakes, which keep a table from being called complete. A wholly blank row is ignored.

Click an example, a row's number or the map, and "Try" shows what the table says for those inputs. The map shows two inputs, with up to six thumbnails for each of the others.

| Key | What it does |
|-|-|
| Enter | Goes to the next cell, and adds a row at the end |
| Alt+R | Adds a row |
| Alt+Up, Alt+Down | Moves the cursor's row, as the arrows at its end do |
| Alt+G | Turns the gap that you're looking at, or else the first, into a row |
| Alt+M | Merges two rows. With Shift, it's Merge all |
| Ctrl+Z or ⌘Z | Undoes a change. With Shift, it redoes it |

On a Mac, Alt is Option, so Option+M doesn't type µ in a cell.

## The two settings

Changing the setting above the table alters no cell and no gap.

Under **Rows must agree**, order doesn't matter, and rows with the same outcome may overlap. A combination in a conflict counts as covered. A new table has this setting, and so does a saved one or a file that doesn't say.

Under **First match wins**, the topmost matching row decides, so a last row of dashes means "otherwise". Each row shows how many combinations it decides, and its number tries one. "Try" names the deciding row and those that it overrides. An **unused row** matches some combinations but decides none.

**Spell out** rewrites such a table so that its rows must agree. Unused rows go. A row that loses combinations to a different outcome is trimmed, or split in its place into pieces that can't merge, though they may overlap rows with their own outcome. All other text stays. It's refused if the table has a mistake, is too intricate, or would pass 1,000 rows, counting blank ones.

## Merging

Two rows can merge if they have the same outcome and no mistake, and either differ in one input or lie one inside the other. The merged row takes the upper one's place.

If the first match wins, a row can't pass a **rival** to merge. That's a row that overlaps it with a different or missing outcome, or any row with a blank or unreadable condition, unless it's wholly blank. So if only the lower row has a rival between the two, they merge into the lower place. If both have one, they don't merge.

A merged cell keeps the spelling of a row that already had its values, preferring the row whose place it takes. Any cell that the page has to write is a dash if it has all of its input's values, so it covers those that you add later.

**Merge all** makes the first merge on offer, again and again, and then gathers each outcome's rows, unless the table has a mistake. It repeats until there's nothing to merge or move, and says what it did. Its button needs two merges on offer, but its key always works.

The groups follow the order in which their outcomes first appear after merging. Each outcome's rows keep their order, and blank rows go last. If the first match wins, a row stays below any row that decides some of its combinations differently, or perhaps any that it overlaps, if the table is too intricate. It goes up to the nearest group with its outcome. Failing that, the group comes down to it, if that changes neither an outcome nor the order in which outcomes first appear.

## Saving and files

The browser keeps one table, so the page asks before replacing one that you've changed and not downloaded. Export gives CSV or LaTeX, and Open reads CSV in UTF-8. A file is named after the table's title, or else `table.csv`, and the title comes back from that name.

In CSV, an input's heading looks like `Mode: on, off`, and a colon among its values is written `\:`. If the first match wins, the last heading looks like `Action (first match wins)`, and the LaTeX says so under the rows.

A download puts a `'` before any cell that a spreadsheet would take for a formula or a date, and Open takes those marks off. But unless the file is a download, a cell that begins with just one `'` and ends with another, such as `'0'`, opens as it's written. A file counts as a download if its text is just what the page would write, which is seldom so once a spreadsheet has saved it.

## What must always hold

These rules are proved, unless they say otherwise, of the named functions that the page calls. A table that's too intricate lacks some findings, as "Limits" explains.

- **The headline can be trusted.** "Complete" means that every combination matches some row as it was typed. "Consistent" means that the rows that it matches agree. "Every row is used" means that each row that matches anything has an outcome and decides something (`examine` and `headline`, by the two lemmas in report.stet).
- **A table with no fault or mistake is called complete,** unless it's too intricate, which it never is with up to 60,000 combinations (`examine`).
- **A heading or a cell is read as grammar.stet defines it, or is marked as a mistake** (`read_sheet`). A list such as `> 3, < 7` is always marked (`Domain.read_cell`).
- **Every gap comes with possible inputs that match no row.** The gaps hold just such inputs, miss none, and don't overlap (`measure`).
- **Every conflict comes with possible inputs on which its two rows disagree.** Each is listed once, up to 10,000, and even past that just the rows in a conflict are marked. If the first match wins, there are none (`find_conflicts` and `examine`).
- **Just the unused rows are called unused,** each once, with inputs that it matches and just the rows that hide it (`decide` and `rows_deciding`). Every other row that matches anything has an example that it decides (`example_decided_by`).
- **Every count is what you'd get by trying each combination.** Covered and uncovered add up to the total, the gaps to uncovered, and the rows' counts to covered (`measure`, `Zone.count`, `count_of`, `decide` and `examine`).
- **"Try" finds just the rows that match, and their outcomes** (`matching` and `outcomes_at`).
- **A row that's made from a gap matches just that gap** (`with_row_for`).
- **Merging changes no outcome,** in either setting, nor the title, the setting or the headings (`merge_rows` and `merge_all` in row_merging.stet). After Merge all, the page has no two rows left that it would merge. That one Undo takes it all back is only tested.
- **Merging spoils nothing that's half typed.** It takes no row with a mistake, and keeps the other rows' text (`merge_rows`). If the first match wins, it changes no outcome that such a row will give once its conditions are mended (`merge_of`, by the lemma `merge_outlasts_mending`). That's proved of one merge, and only tested of a whole Merge all.
- **Gathering neither adds nor loses a row,** changes no cell's text, and leaves a table with a mistake alone (`gathered`).
- **Spell out gives any inputs just the outcome that came first,** so gaps stay and nothing conflicts. It keeps the title and the headings, makes at most 1,000 rows, and takes no table with a mistake (`spell_out`).
- **A download opens as it was,** apart from spaces at the ends of an input's name and values. This is only tested.

Writing a cell isn't proved. So the page reads its new rows back, and makes no change unless they say what was meant. That is checked on every call, and the proofs about filling, merging, gathering and Spell out rely on it. No proof rules out a panic or a long wait, and they all trust Stet's libraries for large numbers, spaces and case.

## What's only tested

The other rules above are only tested. That includes these:

- Good text isn't marked as a mistake, larger tables get an answer, gaps can be filled, and rows that can merge are offered.
- Rows that are merged, gathered or spelled out get the places and spellings given above.
- The page draws what was found, and "Try" holds only possible inputs, and shows only the top outcome if the first match wins.
- The keys, Undo, saving, CSV and LaTeX work, though the LaTeX hasn't been run through TeX.
- Each step takes under ten seconds on the tables in site/test, which have thousands of rows.

grammar.stet could itself be wrong, so generated tables in many spellings are compared with plain models that try every combination.

## Limits

- A table can be **too intricate**, above all if its rows overlap partly in many inputs, and the page then says so. Past 60,000 cuts, it shows conflicts but no gaps or totals. Past 60,000 pieces, it shows no unused rows, each row's count is "?", and a row's number may try inputs that it only matches, as an unused row's always does. The map has a lower limit of its own.
- Near that limit, a key can take half a second. It can take ten seconds with 400 such rows over 30 inputs, and twenty with 8,000 long ranges that overlap at random.
- Past 10,000 conflicts, the headline says "More than 10,000 conflicts". If the table is also too intricate, it says both.
- Merge all takes under a second on a thousand named choices, and one to four on a truth table of 4,096 rows. Twice the rows take about four times as long, and the page doesn't answer until it's done.
- Merge all and Spell out may not find the fewest rows or groups.
- Undo keeps 200 steps, until a reload or a change in another tab. Ctrl+Z in a "Try" field undoes the table's last change.
- A download counts as a copy even if the browser refuses it.
- A line break in a CSV cell is kept, but isn't shown.
- A choice can't have a colon. The heading `[0, 100]` is two choices, and so is `0-9, 20-29`.
- An outcome of `?` or `-` counts as finished.
- LaTeX rewrites `<=` in outcomes too.
- A double click on a row's × deletes two rows.

## The code

To check a change, run `stet prove --thorough` and `stet test --thorough --scripts`, whose scripts need Python and Chromium. The code is in site/src, and reads best in this order:

| Job | Files |
|-|-|
| What a table means | values, zones, rules |
| Finding faults | conflicts, regions, cuts, coverage, shares, decisions |
| Changing rules | merging, merge_search, trimming |
| Typed rows | sheet, notation, reading, writing |
| The verdict and the map | standing, wording, report, plane |
| Changing typed rows | filling, row_merging, gathering, spelling |
| Files | csv_headings, csv_writing, csv_reading, latex |
| State and commands | editor, checks, probe, cursor, repairs, keyboard |
| Views | app, toolbar, and those that end in _view |

grammar.stet, counting.stet, the spec functions and the tests' plain models look like copies of the code that they check. Keep them apart from it, or one slip could change both.

The page uses Stet's own parts, apart from these:

- data_table's grid reports only finished edits, and this page checks at each key.
- sortable draws every row, and this table draws only those in view. Its `dragging` leaves most of the work to the page, so rows have buttons instead.
- panes would fix the places of the table and the findings, which move with the window.
- zoomable would carry the map's labels out of view.
- combobox takes the up and down arrows, which change rows here.
