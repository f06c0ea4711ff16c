// The list of what's wrong with the table, with an example of each fault.
import widgets/shortcuts { KeyCaps }
import ./checks
import ./conflicts { Conflict }
import ./coverage { Gap }
import ./cursor
import ./decisions { Unused, rows_deciding }
import ./editor
import ./keyboard
import ./merging { Merge }
import ./probe
import ./reading { Slip }
import ./repairs
import ./report
import ./wording { combinations_text, rows_text }
import ./writing { cell_texts }
import ./zones { Zone }

const page_size = 5

pub view Findings() {
  <ShortList items={editor.meaning.slips} plural="cells to finish">
    view item(slip) { <SlipCard slip={slip}/> }
  </ShortList>
  <ShortList items={checks.conflicts} plural="conflicts">
    view item(conflict) { <ConflictCard conflict={conflict}/> }
  </ShortList>
  <ShortList items={checks.gaps} plural="gaps">
    view item(gap) { <GapCard gap={gap}/> }
  </ShortList>
  <ShortList items={checks.unused} plural="unused rows">
    view item(unused) { <UnusedCard unused={unused}/> }
  </ShortList>
  <ShortList items={checks.merges} plural="merges">
    view item(pair) { <MergeCard pair={pair}/> }
  </ShortList>
  if checks.merges.size > 1 {
    <button class="small" on.click={repairs.merge_all()}>"Merge all"</button>
  }
}

// One wrong dash can cause hundreds of findings, so each list starts short.
view ShortList<T: Owned + Copy + Equal>(items: [T], plural: Str, item: view(T)) {
  var limit = page_size

  for at, shown in items[..min(@limit, items.size)] key at { item(shown) }
  if items.size > @limit {
    <button class="ghost small" on.click={@limit *= 4}>
      "Show more {plural} ({(items.size - @limit).with_commas()} left)"
    </button>
  }
}

view SlipCard(slip: Slip) {
  name = editor.typed.heading(slip.column)

  <article class="panel finding is-slip">
    <header>
      if slip.row is some(row) {
        <h3>
          <button class="link" on.click={cursor.focus_cell(row, slip.column)}>
            "Row {row + 1}, {name}"
          </button>
        </h3>
        if slip.column < editor.typed.inputs.size { <small>"row left out for now"</small> }
      } else {
        <h3>
          <button class="link" on.click={Window.focus("values-{slip.column}")}>
            "Heading of {name}"
          </button>
        </h3>
      }
    </header>
    <p>{slip.reason}</p>
  </article>
}

view ConflictCard(conflict: Conflict) {
  first = editor.meaning.rules.get(conflict.first) else return
  second = editor.meaning.rules.get(conflict.second) else return

  <article class="panel finding is-conflict">
    <header>
      <h3>"Conflict"</h3>
      <small>{combinations_text(report.count_of(conflict, editor.meaning))}</small>
    </header>
    <p>
      "Row {conflict.first + 1} says " <b>{first.outcome else ""}</b>
      ", but row {conflict.second + 1} says " <b>{second.outcome else ""}</b> "."
    </p>
    <Witness point={conflict.example}/>
  </article>
}

view GapCard(gap: Gap) {
  <article class="panel finding is-gap">
    <header>
      <h3>"Gap"</h3>
      <small>{combinations_text(gap.zone.count())}</small>
      <button
        class="small repair"
        aria-label="Make a row for {zone_text(gap.zone)}"
        on.click={repairs.fill(gap)}
      >
        "Make a row"
        if probe.next_gap == gap { <KeyCaps keys={keyboard.fill_keys}/> }
      </button>
    </header>
    <p>"No row covers {zone_text(gap.zone)}."</p>
    <Witness point={gap.example}/>
  </article>
}

view UnusedCard(unused: Unused) {
  rule = editor.meaning.rules.get(unused.row) else return
  found = checks.decided else return

  <article class="panel finding is-unused">
    <header><h3>"Unused row"</h3></header>
    <p>"Row {unused.row + 1} is hidden by {rows_text(rows_deciding(rule.zone, found.shares))}."</p>
    <Witness point={unused.example}/>
  </article>
}

view MergeCard(pair: Merge) {
  rows = "{pair.first + 1} and {pair.second + 1}"

  <article class="panel finding is-merge">
    <header>
      <h3>"Rows {rows} can be one"</h3>
      <button class="small repair" aria-label="Merge rows {rows}" on.click={repairs.merge(pair)}>
        "Merge"
        if checks.merges.first() == pair { <KeyCaps keys={keyboard.merge_keys}/> }
      </button>
    </header>
    <p>
      "Together they say " <b>{pair.rule.outcome else ""}</b> " for {zone_text(pair.rule.zone)}."
    </p>
  </article>
}

view Witness(point: List<Int>) {
  <button
    class="plain witness"
    aria-pressed={probe.point == point}
    data-tip="Show these inputs in the table and on the map"
    on.click={probe.move_to(point)}
  >
    {point_text(point)}
  </button>
}

fn zone_text(zone: Zone) -> Text {
  var parts = List<Text>()
  for input, text in cell_texts(zone, editor.meaning.domains) {
    if text != "-" {
      parts.push("{editor.typed.heading(input)} {text.replace(", ", " or ")}")
    }
  }

  if parts.is_empty() { "any input" } else { parts.join(", ") }
}

fn point_text(point: [Int]) -> Text {
  List
    .filled_by(point.size, input => {
      "{editor.typed.heading(input)} = {editor.meaning.domains[input].value_text(point[input])}"
    })
    .join(", ")
}
