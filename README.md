# Decision Table Checker

Describe a controller as a table, with a column for each input and a row for each situation. As you type, the page finds the **gaps**, where no row matches, and the **conflicts**, where two rows match and disagree. It gives an example of each, and draws them on a map of the inputs.

It's written in Stet, whose pages are experimental. It has no server, and has only been tried in Chromium.

    stet run --watch    # serves it, and needs Node 22.15 or later
    stet release        # writes the site to site/dist

## Using it

Under each input's name, give its possible values: a range of 64-bit whole numbers such as `-10..40`, or choices such as `home, away, off`. A cell takes `7`, `3..7`, `>= 5`, `home, away`, `not off`, or `-` for any value.

| Key | What it does |
|-|-|
| Alt+G | Turns the gap that you're looking at, or else the first, into a row |
| Alt+M | Merges two rows. With Shift, it goes on until no two can be merged |
| Enter | Goes to the next cell, and adds a row at the end |
| Ctrl+Z or ⌘Z | Undoes a change. With Shift, it redoes it |

Click an example, a row's number or the map to see what the table says for those inputs. The map shows two inputs at a time, with thumbnails for the values of the others.

The browser keeps one table. To keep more, download them as CSV, where a heading looks like `Mode: on, off`. You can also copy a table as LaTeX.

## What's proved

These hold for any table once its text has been read. They're about the answers that the code gives, and don't say that it always gives one.

- **Every gap comes with possible inputs that match no row.** Together, the gaps hold all such inputs and no others (`measure` in coverage.stet).
- **Every conflict comes with inputs that match both rows,** whose outcomes differ. Every pair of rows that has such inputs is reported (`find_conflicts` in rules.stet).
- **Merging never changes any outcome.** All inputs get the same outcomes as before, so gaps and conflicts stay too (`merged` in merging.stet). That the row's new text means the merged rule is checked on every merge, by reading it back (`merge_rows` in reading.stet).
- **The covered and uncovered counts add up exactly to all combinations,** which is the product of the inputs' sizes, however large (`measure`). Both are sums over regions. Each combination is in exactly one region, whose verdict is true of it (`divide` and `tally` in regions.stet).

## What's only tested

- Reading headings and cells, and writing a gap as a row.
- That ordinary tables do get an answer, and that rows which can be merged are.
- The count on each gap and conflict, and that the gaps don't overlap.
- All that the page draws, including the map, and its keys, Undo, saving, CSV and LaTeX. The LaTeX hasn't been run through TeX.

The counts and the map's tiles are also compared with trying every combination, on small generated tables.

## Choices and limits

- The order of the rows doesn't matter, and rows that agree may overlap. A combination that's in a conflict counts as covered.
- Outcomes are compared exactly, apart from spaces at their ends. Choices ignore case.
- A row that has a blank or unreadable condition matches nothing. One that lacks only its outcome covers its inputs, and conflicts with nothing. Either keeps the table from being called complete, and neither is merged. A wholly blank row is ignored.
- A range is clipped to its input's values, and one that's wholly outside them is a mistake. `1,500` is refused, since it could be one number or two.
- Two rows merge if they have the same outcome, and either differ in one input or lie one inside the other. That may not reach the shortest possible table.
- Finding gaps is as hard as SAT. Past 60,000 cuts, or 400 nested ones, the page says that the table is too intricate, and lists only its conflicts. Rows that overlap partly in many inputs get there soonest, and near that limit a key can take half a second.

## The code

It's in site/src. The rules have no vars or views, and read best in this order: values, zones, rules, regions (with cuts), merging, coverage, notation, sheet, reading and plane. The state is in editor, checks and probe, and app.stet puts the views together.

The page uses Stet's look, data_table, undo, shortcuts, menus, dialog, toasts, tooltips, uploads and icons. It leaves out these parts:

- data_table's grid reports an edit only when it's finished, and this page checks at each key. So the table's cells are plain fields.
- sortable would suggest that the order of the rows matters.
- panes would give the table and the findings fixed places, but they move with the window and the number of inputs.
- zoomable would carry the map's labels out of view. The map scrolls, with its labels pinned.
- combobox takes the up and down arrows, which change rows here, and a cell holds an expression and not just picks.
