# Decision Table Checker

Describe a controller as a table, with a column for each input and a row for each situation. As you type, the page finds the **gaps**, where no row matches, and the **conflicts**, where two rows match and disagree. It gives an example of each, and draws them on a map of the inputs. If the rows are in order of priority, it finds the **unused rows**, which can never fire.

It's written in Stet, whose pages are experimental. It has no server, and has only been tried in Chromium.

    stet run --watch    # serves it, and needs Node 22.15 or later
    stet release        # writes the site to site/dist

## Using it

Under each input's name, give its possible values: a range of 64-bit whole numbers such as `-10..40`, or choices such as `home, away, off`. A cell takes `7`, `3..7`, `>= 5`, `home, away`, `not off`, or `-` for any value.

| Key | What it does |
|-|-|
| Alt+G | Turns the gap that you're looking at, or else the first, into a row |
| Alt+M | Merges two rows. With Shift, it's Merge all, which also gathers each outcome's rows |
| Alt+Up, Alt+Down | Moves the cursor's row one place. So do the arrows at the end of each row |
| Enter | Goes to the next cell, and adds a row at the end |
| Ctrl+Z or ⌘Z | Undoes a change. With Shift, it redoes it |

Click an example, a row's number or the map to see what the table says for those inputs. The map shows two inputs at a time, with thumbnails for the values of the others.

The browser keeps one table, so the page asks before it replaces one that you've changed and not downloaded. Undo keeps 200 steps, until a reload or a change in another tab. To keep more tables, download them as CSV, where a heading looks like `Mode: on, off`, and a colon among its values is written `\:`. You can also copy a table as LaTeX.

A download puts a `'` before any cell that a spreadsheet would take for a formula or a date, and opening a file takes those marks off. A downloaded table opens as it was. In any other file, a cell that begins with just one single quote and ends with another, such as `'0'`, opens as it's written. A file counts as a download if its text is just what the page would write, so one that has been saved again by a spreadsheet usually doesn't.

## When the first match wins

Above the table, choose "Rows must agree" or "First match wins". That alters no cell. A new table, and a saved table or a file that doesn't say, is "Rows must agree".

When the first match wins, the topmost row that matches a combination decides it. So there are no conflicts, and a last row of dashes means "otherwise". The gaps are the same in both settings.

- Each row shows how many combinations it decides, and its number tries one of them. "Try" names the deciding row, and the rows that it overrides.
- An **unused row** matches some combinations but decides none. Its card names the rows that decide them. With no gap, mistake or unused row, the table is "Complete, and every row is used".
- A row that lacks only its outcome still decides its inputs.
- Two rows merge into the upper one's place, unless a row between them with a different or missing outcome overlaps the lower one. Failing that, they merge into the lower one's place, unless such a row overlaps the upper one.
- Two rows aren't merged, or offered for merging, while a row between them has a blank or unreadable condition, whatever its outcome. A wholly blank row stops nothing.
- **Spell out** rewrites the table as a "Rows must agree" one with the same outcomes. Unused rows go, and a row that loses combinations to a different outcome is trimmed or split in its place. The others keep their text, and blank rows stay. It's refused if the table has a mistake, is too intricate, or would come to more than 1,000 rows.
- In CSV, the last heading then looks like `Action (first match wins)`. The LaTeX says so under the rows.

## Merge all

Merge all merges rows until no two can be merged, and then gathers the rows that have the same outcome. Its button shows when two or more merges are offered, and Alt+Shift+M works even with none. Its message says if rows were moved. With nothing to merge or move, it changes nothing and says so.

- The groups come in the order in which their outcomes first appear, once the rows are merged. An outcome's rows keep their order, and wholly blank rows go to the bottom.
- A table with a mistake is merged, but not gathered.
- If the first match wins, a row stays below any row that decides some of its combinations differently, since passing it would change an outcome. So an outcome may be left in several groups. A row goes up to the nearest group that has its outcome. Failing that, the whole group comes down to it, if that changes no outcome, nor the order in which they first appear.
- Moving rows can let more of them merge, so it goes on until there's nothing to merge or move.

These must always hold:

- Merging changes no outcome, in either setting, including those that a half-typed row will give once its conditions are mended.
- Gathering neither adds nor loses a row, and changes no cell's text.
- After Merge all, no two rows can be merged.
- One Undo takes back the whole of a Merge all.

## What's proved

These hold for any table, with three limits:

- A row that has a mistake in a condition counts as matching nothing. So a gap may be one that it was meant to cover.
- A table that's too intricate gets no gaps and no totals, or else no unused rows and no rows' counts. The page says which.
- The proofs are about the answers that the code gives. They don't rule out a panic or a long wait.

About the findings:

- **"Complete and consistent" can be trusted.** Every combination then matches some row as it was typed, and all the rows that it matches give the same outcome (`headline_can_be_trusted` in report.stet).
- **So can "Complete, and every row is used".** Every combination then matches some row. Every row that matches anything has an outcome, and decides at least one combination (`ordered_headline_can_be_trusted`).
- **A table that deserves its setting's headline gets it,** unless something in it is marked as a mistake or it's too intricate (`examine`).
- **A table with up to 60,000 combinations is never too intricate to check,** in either setting (`examine`). The map has a lower limit of its own.
- **A heading or a cell is read as what it says, or else is marked as a mistake** (`read_sheet` in reading.stet). What it says is defined in grammar.stet, apart from the code that reads it. A list of numbers is always marked if its items overlap and it has a comparison or a "not", as in `> 3, < 7` (`Domain.read_cell` in notation.stet).
- **Every gap comes with possible inputs that match no row.** Together, the gaps hold all such inputs and no others, and no two overlap (`measure` in coverage.stet).
- **Every conflict that's listed comes with possible inputs that match both rows,** whose outcomes differ. None is listed twice. If the first match wins, none is reported (`find_conflicts` in rules.stet, and `examine`).
- **At most 10,000 conflicts are listed.** Where rows must agree, either no such pair of rows is missed, or 10,000 are listed and the report says that there are more. Either way, it marks just the rows that are in a conflict (`find_conflicts` and `examine`).
- **Each count is what you'd get by trying every combination,** however many there are. That covers the covered, uncovered, conflicting and total counts, and the count on each gap and conflict. The covered and uncovered counts add up to the total, and the gaps' counts to the uncovered one (`measure`, `Zone.count` in zones.stet, and `count_of` in report.stet).
- **A row that's called unused decides nothing, and none is missed.** Each is listed once, with inputs that it matches, and just the rows that decide its combinations (`decide` and `rows_deciding` in decisions.stet).
- **Each row's count is the number of combinations that it decides.** Those counts add up to the covered count (`decide` and `examine`). A row whose count is above 0 has an example that it decides (`example_decided_by`).
- **"Try" finds just the rows that match, from the top, and just their outcomes** (`matching` and `outcomes_at` in rules.stet). That it shows only the top row's outcome when the first match wins is only tested.

About the changes that the page makes. These rely on reading the new rows back, which is checked on every call, as the next section says.

- **Merging never changes any outcome.** All inputs get the same outcomes as before, so those in a gap or a conflict stay in one. If the first match wins, the same outcome also comes first (`merged` in merging.stet). One merge leaves the title, the setting, the headings and the other rows' text alone, and never takes a row that has a mistake (`merge_rows` in reading.stet).
- **If the first match wins, a merge changes no outcome that a half-typed row will give,** however its conditions are mended (`merge_outlasts_mending` in merging.stet). That's proved of each merge, and only tested of a whole Merge all.
- **Gathering neither adds nor loses a row, and changes no cell's text.** It leaves a table with a mistake as it is (`gathered` in gathering.stet).
- **Merge all changes no outcome,** nor the title, the setting or the headings (`merge_and_gather`). That it loses no other text, such as a row with a mistake, is proved of each merge and each gathering, but only tested of the whole.
- **After Merge all, the page has no two rows left that it would merge** (`merge_and_gather`). That it spots all the rows that can be merged is only tested.
- **Spelling out never changes any outcome.** All inputs get just the outcome that came first, so gaps stay gaps and nothing conflicts. The result has rows that must agree, at most 1,000 of them, and the same title and headings. A table with a mistake is never spelled out (`spell_out` in spelling.stet).

The proofs start at the typed table and end at these functions' answers, so they don't cover how the page shows or saves them. They take Stet's own libraries on trust, for large numbers, spaces and case.

## What's checked on every call

Writing a cell isn't proved. So a row that the page writes is read back, and the change isn't made unless it says the right thing.

- A row that's made from a gap matches just that gap (`with_row_for` in reading.stet).
- A merged row matches just what its two rows did (`merge_rows`). Merge all reads its rows back once, when it has made all of its merges (`merge_all`).
- A row that's spelled out matches just the piece that it was written for (`spell_out`).
- A row that's gathered says in its new place just what it did in its old one (`gathered`).

## What's only tested

- That good text isn't marked as a mistake, and that the mistakes below are.
- That ordinary tables with more combinations do get an answer, that gaps can be filled, and that rows which can be merged are.
- That both settings divide the gaps in the same way, and which of its two places a merged row takes.
- That Merge all, before it gathers, gives the text and order that making the first merge on offer does, again and again.
- That gathering does bring each outcome's rows together, in the order given under "Merge all", and that a second Merge all changes nothing.
- That Spell out is refused only for the reasons given, which rows go or keep their text, that the pieces stay in their row's place, and that no two of them could be merged.
- Which characters count as invisible, beyond spaces and those of no width.
- That the headline says when there are more than 10,000 conflicts, and that "Try" only holds possible inputs.
- How long things take. The scripts in site/test give the built page ten seconds for each step, on tables of thousands of rows.
- That a downloaded table opens as it was, with its setting, apart from spaces at the ends of an input's name and values. Its title comes from the file's name. That other files keep their quotes.
- All that the page draws, including the map, and its keys, moving rows, Undo, saving, asking before a table is replaced, and LaTeX. The LaTeX hasn't been run through TeX.

grammar.stet could itself be wrong. So small tables are also generated in many spellings, and the findings, counts and repairs are compared with a plain model that tries every combination (typed_tables.tests), in both settings. The map's tiles are compared in the same way.

## Choices and limits

- Where rows must agree, their order doesn't matter, and those that do agree may overlap. A combination that's in a conflict counts as covered.
- The page lists at most 10,000 conflicts. Past that, the headline says "More than 10,000 conflicts". The counts of combinations are still exact, and every row that's in a conflict is still marked.
- Outcomes are compared exactly, apart from spaces at their ends. Choices ignore case. An outcome that has only invisible characters is missing, and such a choice is a mistake.
- A row that has a blank or unreadable condition matches nothing. One that lacks only its outcome covers its inputs, conflicts with nothing, and can be unused too. Either keeps the table from being called complete, and neither is merged. A wholly blank row is ignored.
- A range is clipped to its input's values, and one that's wholly outside them is a mistake. `1,500` could be one number or two, so it's refused in a number's cell, in a heading's range, and among choices that have spaces after their commas.
- A heading has just one range. `0..9, 20..29` is a mistake, and `0-9, 20-29` is two choices with those names.
- A comma means "or", and a "not" covers the whole list. A list of numbers that has a comparison or a "not" is a mistake if two of its items overlap, since "and" may have been meant. So `> 3, < 7` has to be written `4..6`.
- Two rows merge if they have the same outcome, and either differ in one input or lie one inside the other. That may not reach the shortest possible table.
- Merge all takes under a second on a thousand named choices, and one to four seconds on a full truth table of 4,096 rows, in either setting. Twice the rows take about four times as long, and the page doesn't answer until it's done.
- A cell that the page writes is a dash if it has all of its input's values. So it also covers any values that are added later.
- On a Mac, the page takes Option+G, M and R even in a cell, so Option+M merges and doesn't type µ. It takes Option+Up and Down too.
- Finding gaps is as hard as SAT. Past 60,000 cuts, the page says that the table is too intricate, and lists only its conflicts. Rows that overlap partly in many inputs get there soonest, and near that limit a key can take half a second. It can take ten seconds with 400 such rows over 30 inputs, and twenty with 8,000 long ranges that overlap at random.
- So is finding unused rows. If the rows' combinations fall into more than 60,000 pieces, the page says that the table is too intricate to check for unused rows. It still shows the gaps, but each row's count is "?", and a row's number may try inputs that it only matches. An unused row's number always does.
- If the first match wins, gathering doesn't always reach the fewest groups. In a table that's too intricate to check for unused rows, it may keep a row below every row that it overlaps.
- Spell out doesn't always find the fewest rows, and its limit is on those that it does find, counting blank ones. A trimmed row may still overlap one that has its outcome, if that takes fewer pieces.
- Ctrl+Z in a "Try" field undoes the table's last change.
- A download counts as a copy even if the browser refuses it.
- A line break in a CSV cell is kept, but isn't shown.
- A choice can't have a colon, and the heading `[0, 100]` is two choices.
- An outcome of `?` or `-` counts as finished.
- LaTeX rewrites `<=` in outcomes too.
- A double click on a row's × deletes two rows.

## The code

It's in site/src. The rules have no vars or views, and read best in this order: values, zones, rules, regions (with cuts), shares, merging, shortening, coverage, decisions, trimming, notation, sheet, reading, report, spelling, gathering and plane. counting and grammar define what the claims mean by a count and by a cell's text, and the lemmas are in site/src/proofs. The state is in editor, checks and probe, and app.stet puts the views together.

The page uses Stet's look, data_table, undo, shortcuts, menus, dialog, toasts, tooltips, uploads and icons. It leaves out these parts:

- data_table's grid reports an edit only when it's finished, and this page checks at each key. So the table's cells are plain fields.
- sortable draws every row as a list item, and this is a table that draws only the rows in view. Its `dragging` leaves the markup, the aiming and the announcing to the page, where two buttons do what the keys do, for a mouse, a finger or a screen reader.
- panes would give the table and the findings fixed places, but they move with the window and the number of inputs.
- zoomable would carry the map's labels out of view. The map scrolls, with its labels pinned.
- combobox takes the up and down arrows, which change rows here, and a cell holds an expression and not just picks.
