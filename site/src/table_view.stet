// The table itself, in which every cell and heading is a field.
import fields
import icons { Icon }
import extra/data_table
import ./checks
import ./editor
import ./probe
import ./sheet { Row }
import ./tiles_view { tint_of }

data Line { at: Size, row: Row }
pub Line is fields.Fields

live outcome_column = editor.typed.inputs.size

pub fn focus_cell(row: Size, column: Size) {
  // A long table draws only the rows that are in view.
  Window.reveal_row("rows", "{row}")
  Window.focus("cell-{row}-{column}")
}

pub fn add_row() {
  editor.change((edit it) => it.add_blank_row())
  focus_cell(editor.typed.rows.size - 1, 0)
}

pub fn add_input() {
  editor.change((edit it) => it.add_input())
  Window.focus("name-{editor.typed.inputs.size - 1}")
}

// A text column's field is its position, as in "0" or "1".
fn columns(input_count: Size) -> List<data_table.Column> {
  var all: List<data_table.Column> = [data_table.column("number", "Row", has_data: false)]
  for at in 0..=input_count { all.push(data_table.column("{at}", "", has_data: false)) }
  all.push(data_table.column("delete", "Delete", has_data: false))
  all
}

pub view DecisionTable() {
  live lines = List.filled_by(editor.typed.rows.size, at => Line { at, row: editor.typed.rows[at] })
  live all_columns = columns(editor.typed.inputs.size)
  live grid = data_table.table(@lines, line => "{line.at}", @all_columns, is_paged: false)

  <section class="panel sheet" aria-label="Table">
    <data_table.Table
      id="rows"
      table={@grid}
      label="Decision table"
      cards={false}
      empty="There are no rows yet. Add one, or make one from the gap."
    >
      view header(_, column) {
        match column_at(column.field) {
          some(at) if at < @outcome_column => <InputHeading column={at}/>
          some(_) => <OutcomeHeading/>
          none => <th scope="col"><span class="sr-only">{column.label}</span></th>
        }
      }
      view cell(line, field) {
        match column_at(field) {
          some(column) => <Cell row={line.at} column={column} text={line.row.text_at(column)}/>
          none if field == "number" => <RowNumber row={line.at}/>
          none => <DeleteRow row={line.at}/>
        }
      }
    </data_table.Table>
    <footer class="row">
      <button class="ghost small" on.click={add_row()}><Icon name={icons.plus}/>"Add row"</button>
      <button class="ghost small" on.click={add_input()}>
        <Icon name={icons.plus}/>"Add input"
      </button>
      <p class="hint end">
        "A cell takes "
        <code>"3..7"</code> <code>">= 5"</code> <code>"on, off"</code> <code>"not off"</code>
        " or " <code>"-"</code> " for any"
      </p>
    </footer>
  </section>
}

fn column_at(field: Str) -> Size? { Size.of(try field.to_int()) }

view InputHeading(column: Size) {
  input = editor.typed.inputs.get(column) else return
  name = editor.typed.heading(column)

  <th scope="col">
    <div class="heading">
      <input
        id="name-{column}"
        class="name"
        aria-label="Name of input {column + 1}"
        placeholder={name}
        autocomplete="off"
        value={input.name}
        on.input={editor.type_in("name {column}", (edit it) => it.set_input_name(column, value))}
      />
      if @outcome_column > 1 {
        <button
          class="ghost icon small quiet"
          aria-label="Delete input {name}"
          on.click={editor.change((edit it) => it.remove_input(column))}
        >
          <Icon name={icons.x}/>
        </button>
      }
    </div>
    <input
      id="values-{column}"
      class="domain"
      aria-label="Values of {name}"
      placeholder="0..9 or on, off"
      aria-invalid={editor.meaning.has_slip(none, column)}
      autocomplete="off"
      autocapitalize="off"
      spellcheck="false"
      value={input.values}
      on.input={editor.type_in("values {column}", (edit it) => it.set_input_values(column, value))}
    />
  </th>
}

view OutcomeHeading() {
  <th scope="col">
    <input
      class="name"
      aria-label="Name of the outcome"
      placeholder="Outcome"
      autocomplete="off"
      value={editor.typed.outcome_name}
      on.input={editor.type_in("outcome name", (edit it) => it.outcome_name = copy value)}
    />
    <small>"required outcome"</small>
  </th>
}

view Cell(row: Size, column: Size, text: Text) {
  if column == @outcome_column and tint_of(text.trim()) is some(tint) {
    <span class="swatch fill tint-{tint}"></span>
  }
  <input
    id="cell-{row}-{column}"
    aria-label="{editor.typed.heading(column)}, row {row + 1}"
    placeholder="?"
    aria-invalid={editor.meaning.has_slip(row, column)}
    autocomplete="off"
    autocapitalize="off"
    spellcheck="false"
    value={text}
    on.input={editor.type_in("cell {row} {column}", (edit it) => it.set_text(row, column, value))}
    on.keydown.up.prevent={if row > 0 { focus_cell(row - 1, column) }}
    on.keydown.down.prevent={focus_cell(row + 1, column)}
    on.keydown.enter={move_on_from(row, column)}
  />
}

// Enter goes along the row, and then to the start of the next, which it adds if it has to.
fn move_on_from(row: Size, column: Size) {
  if column < @outcome_column {
    focus_cell(row, column + 1)
  } else if row + 1 < editor.typed.rows.size {
    focus_cell(row + 1, 0)
  } else if not editor.typed.rows[row].is_blank() {
    add_row()
  }
}

view RowNumber(row: Size) {
  live example = editor.meaning.rules.get(row)?.zone.example()
  live has_conflict = checks.rows_in_conflict.has(row)

  <button
    class="plain row-number"
    class.in-conflict={@has_conflict}
    class.matched={probe.rows.has(row)}
    aria-label="Try row {row + 1}"
    data-tip={if @has_conflict { "This row is in a conflict" } else { "Show on the map" }}
    disabled={@example is none}
    on.click={if @example is some(example) { probe.move_to(example) }}
  >
    "{row + 1}"
  </button>
}

view DeleteRow(row: Size) {
  <button
    class="ghost icon small quiet"
    aria-label="Delete row {row + 1}"
    on.click={editor.change((edit it) => it.remove_row(row))}
  >
    <Icon name={icons.x}/>
  </button>
}
