import widgets/dialog
import widgets/shortcuts
import ./keyboard

const notation: [(Str, Str)] = [
  ("-", "Any value"),
  ("7", "Just that number"),
  ("3..7", "A range, with both ends included"),
  (">= 5", "A comparison, by <, <=, > or >="),
  ("eco, boost", "Any of these choices, numbers or ranges"),
  ("not 0, 5..9", "Everything but these"),
]

pub view Help(on.close) {
  <dialog.Dialog class="help" aria-label="How it works" on.close={on.close()}>
    <header class="row">
      <h2>"How it works"</h2>
      <button class="end" on.click={on.close()}>"Close"</button>
    </header>
    <p>
      "Each column is an input, with its possible values under its name. Each row is a situation "
      "and the outcome that it requires. A " <b>"gap"</b> " is where no row matches."
    </p>
    <h3>"Rows must agree"</h3>
    <p>
      "The order of the rows doesn't matter. A " <b>"conflict"</b>
      " is where two rows match and their outcomes differ. Rows that agree may overlap."
    </p>
    <h3>"First match wins"</h3>
    <p>
      "The topmost matching row decides, so a last row of dashes means “otherwise”. An "
      <b>"unused row"</b> " matches some inputs but decides none. " <b>"Spell out"</b>
      " rewrites the rows so that they hold in any order."
    </p>
    <h3>"Merge all"</h3>
    <p>
      "This merges rows until no two can be. Unless the table has a mistake, it then "
      <b>"gathers"</b> " each outcome's rows, and puts blank rows last. If the first match wins, "
      "rows stay apart where moving them would change an outcome, and no merge passes a row whose "
      "condition is blank or can't be read."
    </p>
    <h3>"In a cell"</h3>
    <dl class="notation">
      for (typed, meant) in notation key typed { <dt><code>{typed}</code></dt><dd>{meant}</dd> }
    </dl>
    <h3>"Keys"</h3>
    <p>
      "Enter goes to the next cell, and the up and down arrows change rows. "
      <shortcuts.KeyCaps keys="alt+up"/> " and " <shortcuts.KeyCaps keys="alt+down"/>
      " move the cursor's row, as the arrows at its end do."
    </p>
    <shortcuts.Sheet commands={keyboard.commands}/>
  </dialog.Dialog>
}
