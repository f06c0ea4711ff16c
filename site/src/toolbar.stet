import icons { Icon }
import widgets/menus
import widgets/toasts
import ./editor
import ./examples { Example }
import ./help_view { Help }
import ./probe
import ./sheet { Sheet }

fn open(next: Sheet) {
  if next == editor.typed { return }
  editor.replace_with(next)
  probe.reset()
  toasts.show("Opened “{next.title}”. Undo brings back the table that you had.")
}

pub view Toolbar() {
  var shows_help = false

  <header class="toolbar">
    <h1><Icon name={icons.grid_2x2_check}/>"Decision Table Checker"</h1>
    <input
      class="title"
      aria-label="Title"
      placeholder="Untitled table"
      autocomplete="off"
      value={editor.typed.title}
      on.input={editor.type_in("title", (edit it) => it.title = copy value)}
    />
    <div class="row end">
      <button
        class="ghost icon"
        aria-label="Undo"
        data-tip="Undo"
        disabled={not editor.can_undo}
        on.click={editor.step_back()}
      >
        <Icon name={icons.undo_2}/>
      </button>
      <button
        class="ghost icon"
        aria-label="Redo"
        data-tip="Redo"
        disabled={not editor.can_redo}
        on.click={editor.step_forward()}
      >
        <Icon name={icons.redo_2}/>
      </button>
      <button class="ghost" on.click={open(examples.blank())}>"New"</button>
      <menus.Menu class="ghost">
        view label() { "Examples" }
        for example in Example.all {
          <menus.MenuItem on.click={open(example.sheet())}>{example.label}</menus.MenuItem>
        }
      </menus.Menu>
      <button class="ghost" on.click={@shows_help = true}>"Help"</button>
    </div>
  </header>
  if @shows_help { <Help on.close={@shows_help = false}/> }
}
