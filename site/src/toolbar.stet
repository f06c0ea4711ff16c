import browser
import icons { Icon }
import uploads
import widgets/dialog
import widgets/menus
import widgets/toasts
import ./csv_reading { from_csv }
import ./csv_writing { to_csv }
import ./editor
import ./examples { Example }
import ./help_view { Help }
import ./latex { to_latex }
import ./probe
import ./sheet { Sheet }

// The table that was last downloaded or opened.
var on_file: Sheet? = none

fn has_a_copy(typed: Sheet) -> Bool {
  typed == @on_file or typed == examples.blank() or Example.all.any(it => it.sheet() == typed)
}

// Undo can't be relied on to bring a table back, since a reload empties its history.
action open(next: Sheet) {
  queue if running

  if next == editor.typed { return }
  if not has_a_copy(editor.typed) {
    is_agreed = await dialog.confirm(
      "Replace this table?",
      detail: "The browser keeps only one table. Export can download this one first.",
      accept: "Replace it",
      decline: "Keep it",
      is_destructive: true,
    )

    if not is_agreed { return }
  }

  editor.replace_with(next)
  @on_file = next
  probe.reset()
  toasts.show("Opened “{next.title}”. Until you reload, Undo brings back the table that you had.")
}

action open_file(file: File) {
  queue if running

  name = Files.name(file)
  text = await Files.read_text(file) else {
    toasts.show("{name} couldn't be opened. It isn't UTF-8 text.", kind: :error)
    return
  }

  open(from_csv(name.strip_suffix(".csv") else name, text)) catch problem {
    toasts.show("{name} couldn't be opened. {problem.reason}", kind: :error)
  }
}

fn download() {
  name = if editor.typed.title.is_blank() { "table" } else { editor.typed.title.trim() }

  // Excel needs the byte-order mark to read the file as UTF-8.
  Files.download(File(["\u{feff}{to_csv(editor.typed)}"], "{name}.csv"))
  @on_file = editor.typed
}

action copy_latex() {
  skip if running

  is_copied = await Clipboard.write(to_latex(editor.typed))
  toasts.show(if is_copied { "Copied as LaTeX." } else { "This browser wouldn't copy it." })
}

pub view Toolbar() {
  var shows_help = false

  <header class="toolbar">
    <h1><Icon name={icons.grid_2x2_check}/>"Decision Table Checker"</h1>
    <input
      class="title"
      aria-label="Title"
      placeholder="Untitled table"
      autocomplete="off"
      value={editor.typed.title}
      on.input={editor.type_in("title", (edit it) => it.title = copy value)}
    />
    <div class="row end">
      <button
        class="ghost icon"
        aria-label="Undo"
        data-tip="Undo"
        disabled={not editor.can_undo}
        on.click={editor.step_back()}
      >
        <Icon name={icons.undo_2}/>
      </button>
      <button
        class="ghost icon"
        aria-label="Redo"
        data-tip="Redo"
        disabled={not editor.can_redo}
        on.click={editor.step_forward()}
      >
        <Icon name={icons.redo_2}/>
      </button>
      <button class="ghost" on.click={open(examples.blank())}>"New"</button>
      <menus.Menu class="ghost">
        view label() { "Examples" }
        for example in Example.all {
          <menus.MenuItem on.click={open(example.sheet())}>{example.label}</menus.MenuItem>
        }
      </menus.Menu>
      <uploads.FileButton
        class="ghost"
        accept=".csv,.tsv"
        multiple={false}
        on.files={for file in value { open_file(file) }}
      >
        "Open"
      </uploads.FileButton>
      <menus.Menu class="ghost">
        view label() { "Export" }
        <menus.MenuItem on.click={download()}>"Download as CSV"</menus.MenuItem>
        <menus.MenuItem on.click={copy_latex()}>"Copy as LaTeX"</menus.MenuItem>
      </menus.Menu>
      <button class="ghost" on.click={@shows_help = true}>"Help"</button>
    </div>
  </header>
  if @shows_help { <Help on.close={@shows_help = false}/> }
}
