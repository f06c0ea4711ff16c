// The table itself, in which every cell and heading is a field.
import fields
import icons { Icon }
import extra/data_table
import ./checks
import ./cursor
import ./editor
import ./probe
import ./repairs
import ./rules { Policy }
import ./sheet { Row }
import ./tiles_view { tint_of }
import ./wording { count_text }

data Line { at: Size, row: Row }
pub Line is fields.Fields

table Direction | step: Int {
  up            | -1
  down          | 1
}

live outcome_column = editor.typed.inputs.size

pub fn add_row() {
  editor.change((edit it) => it.add_blank_row())
  cursor.focus_cell(editor.typed.rows.size - 1, 0)
}

pub fn add_input() {
  editor.change((edit it) => it.add_input())
  Window.focus("name-{editor.typed.inputs.size - 1}")
}

// Returns the row's new place, or none if it's at the end already.
fn move_row(row: Size, direction: Direction) -> Size? {
  place = try Size.of(row + direction.step)
  if place >= editor.typed.rows.size { return none }
  editor.change((edit it) => it.swap_rows(row, place))
  Window.reveal_row("rows", "{place}")
  place
}

// A row's controls are drawn by position, so the focus has to be sent after the row.
fn move_from_button(row: Size, direction: Direction, button: Str) {
  if move_row(row, direction) is some(place) { Window.focus("row-{place}-{button}") }
}

fn press_on_button(key: KeyEvent, row: Size, button: Str) {
  if not key.alt or key.shift or key.key is not "ArrowUp" | "ArrowDown" { return }
  key.prevent_default()
  move_from_button(row, if key.key == "ArrowUp" { :up } else { :down }, button)
}

fn press_arrow_in_cell(key: KeyEvent, row: Size, column: Size, direction: Direction) {
  if not key.alt {
    if Size.of(row + direction.step) is some(next) { cursor.focus_cell(next, column) }
    return
  }

  text = editor.typed.rows[row].text_at(column)
  place = move_row(row, direction) else return
  cursor.focus_cell(place, column)
  if key.selection is some((_, end)) {
    Window.place_caret("cell-{place}-{column}", text.first_bytes(end))
  }
}

// A text column's field is its position, as in "0" or "1".
fn columns(input_count: Size, policy: Policy) -> List<data_table.Column> {
  var all: List<data_table.Column> = [data_table.column("number", "Row", has_data: false)]
  for at in 0..=input_count { all.push(data_table.column("{at}", "", has_data: false)) }
  if policy == :first_wins {
    all.push(data_table.column("decides", "Decides", has_data: false))
  }

  all.push(data_table.column("buttons", "Move or delete", has_data: false))
  all
}

pub view DecisionTable() {
  live lines = List.filled_by(editor.typed.rows.size, at => Line { at, row: editor.typed.rows[at] })
  live all_columns = columns(editor.typed.inputs.size, editor.typed.policy)
  live grid = data_table.table(@lines, line => "{line.at}", @all_columns, is_paged: false)

  <section class="panel sheet" aria-label="Table">
    <header class="row">
      <PolicyChoice/>
      if editor.typed.policy == :first_wins {
        <button
          class="ghost small end"
          data-tip="Rewrite the rows so that they hold in any order"
          on.click={repairs.spell_out()}
        >
          "Spell out"
        </button>
      }
    </header>
    <data_table.Table
      id="rows"
      table={@grid}
      label="Decision table"
      cards={false}
      empty="There are no rows yet. Add one, or make one from the gap."
    >
      view header(_, column) {
        match column_at(column.field) {
          some(at) if at < @outcome_column => <InputHeading column={at}/>
          some(_) => <OutcomeHeading/>
          none if column.field == "decides" => <DecidesHeading/>
          none => <th scope="col"><span class="sr-only">{column.label}</span></th>
        }
      }
      view cell(line, field) {
        match column_at(field) {
          some(column) => <Cell row={line.at} column={column} text={line.row.text_at(column)}/>
          none if field == "number" => <RowNumber row={line.at}/>
          none if field == "decides" => <DecidedCount row={line.at}/>
          none => <RowButtons row={line.at}/>
        }
      }
    </data_table.Table>
    <footer class="row">
      <button class="ghost small" on.click={add_row()}><Icon name={icons.plus}/>"Add row"</button>
      <button class="ghost small" on.click={add_input()}>
        <Icon name={icons.plus}/>"Add input"
      </button>
      <p class="hint end">
        "A cell takes "
        <code>"3..7"</code> <code>">= 5"</code> <code>"on, off"</code> <code>"not off"</code>
        " or " <code>"-"</code> " for any"
      </p>
    </footer>
  </section>
}

view PolicyChoice() {
  <div class="segmented" role="group" aria-label="Where several rows match">
    for policy in Policy.all {
      <button
        class="small"
        aria-pressed={policy == editor.typed.policy}
        on.click={editor.change((edit it) => it.policy = policy)}
      >
        {policy.label}
      </button>
    }
  </div>
}

fn column_at(field: Str) -> Size? { Size.of(try field.to_int()) }

view InputHeading(column: Size) {
  input = editor.typed.inputs.get(column) else return
  name = editor.typed.heading(column)

  <th scope="col">
    <div class="heading">
      <input
        id="name-{column}"
        class="name"
        aria-label="Name of input {column + 1}"
        placeholder={name}
        autocomplete="off"
        value={input.name}
        on.input={editor.type_in("name {column}", (edit it) => it.set_input_name(column, value))}
      />
      if @outcome_column > 1 {
        <button
          class="ghost icon small quiet"
          aria-label="Delete input {name}"
          on.click={editor.change((edit it) => it.remove_input(column))}
        >
          <Icon name={icons.x}/>
        </button>
      }
    </div>
    <input
      id="values-{column}"
      class="domain"
      aria-label="Values of {name}"
      placeholder="0..9 or on, off"
      aria-invalid={editor.meaning.has_slip(none, column)}
      autocomplete="off"
      autocapitalize="off"
      spellcheck="false"
      value={input.values}
      on.input={editor.type_in("values {column}", (edit it) => it.set_input_values(column, value))}
    />
  </th>
}

view OutcomeHeading() {
  <th scope="col" class="outcome">
    <input
      class="name"
      aria-label="Name of the outcome"
      placeholder="Outcome"
      autocomplete="off"
      value={editor.typed.outcome_name}
      on.input={editor.type_in("outcome name", (edit it) => it.outcome_name = copy value)}
    />
    <small>"required outcome"</small>
  </th>
}

view DecidesHeading() {
  <th scope="col" class="decides"><b>"Decides"</b><small>"combinations"</small></th>
}

view DecidedCount(row: Size) {
  if editor.typed.rows.get(row)?.is_blank() != false { return }

  <span class="decided-count">
    if checks.unused_rows.has(row) { <span class="unused">"unused"</span> " " }
    {checks.decided?.counts.get(row).map(count => count_text(count)) else "?"}
  </span>
}

view Cell(row: Size, column: Size, text: Text) {
  if column == @outcome_column and tint_of(text.trim()) is some(tint) {
    <span class="swatch fill tint-{tint}"></span>
  }
  <input
    id="cell-{row}-{column}"
    class.outcome={column == @outcome_column}
    aria-label="{editor.typed.heading(column)}, row {row + 1}"
    placeholder="?"
    aria-invalid={editor.meaning.has_slip(row, column)}
    autocomplete="off"
    autocapitalize="off"
    spellcheck="false"
    value={text}
    on.input={editor.type_in("cell {row} {column}", (edit it) => it.set_text(row, column, value))}
    on.keydown.up.prevent={press_arrow_in_cell(event, row, column, :up)}
    on.keydown.down.prevent={press_arrow_in_cell(event, row, column, :down)}
    on.keydown.enter={move_on_from(row, column)}
  />
}

// Enter goes along the row, and then to the start of the next, which it adds if it has to.
fn move_on_from(row: Size, column: Size) {
  if column < @outcome_column {
    cursor.focus_cell(row, column + 1)
  } else if row + 1 < editor.typed.rows.size {
    cursor.focus_cell(row + 1, 0)
  } else if not editor.typed.rows[row].is_blank() {
    add_row()
  }
}

view RowNumber(row: Size) {
  live matches_any = editor.meaning.rules.get(row)?.zone.is_empty() == false
  live has_conflict = checks.is_row_in_conflict.get(row) == true
  live is_unused = checks.unused_rows.has(row)

  <button
    id="row-{row}-number"
    class="plain row-number"
    class.in-conflict={@has_conflict}
    class.is-unused={@is_unused}
    class.matched={probe.rows.has(row)}
    aria-label="Try row {row + 1}"
    data-tip={
      if @has_conflict {
        "This row is in a conflict"
      } else if @is_unused {
        "This row decides nothing"
      } else {
        "Show on the map"
      }
    }
    disabled={not @matches_any}
    on.click={probe.move_to_row(row)}
    on.keydown={press_on_button(event, row, "number")}
  >
    "{row + 1}"
  </button>
}

view RowButtons(row: Size) {
  <div class="row-buttons">
    for direction in Direction.all {
      // At an end, `disabled` would drop the focus that has followed the row there.
      <button
        id="row-{row}-{direction.name}"
        class="ghost icon small quiet"
        aria-label="Move row {row + 1} {direction.name}"
        aria-disabled={not (0 <= row + direction.step < editor.typed.rows.size)}
        on.click={move_from_button(row, direction, direction.name)}
        on.keydown={press_on_button(event, row, direction.name)}
      >
        <Icon name={if direction == :up { icons.arrow_up } else { icons.arrow_down }}/>
      </button>
    }
    <button
      id="row-{row}-delete"
      class="ghost icon small quiet"
      aria-label="Delete row {row + 1}"
      on.click={editor.change((edit it) => it.remove_row(row))}
      on.keydown={press_on_button(event, row, "delete")}
    >
      <Icon name={icons.x}/>
    </button>
  </div>
}
