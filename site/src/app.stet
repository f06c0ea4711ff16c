import site
import widgets/dialog
import widgets/toasts
import widgets/tooltips
import ./editor
import ./findings_view { Findings }
import ./keyboard
import ./map_view { InputMap }
import ./summary_view { Summary }
import ./table_view { DecisionTable }
import ./toolbar { Toolbar }

const config = site.Config { base: "./" }

// A wider table takes the whole width of the page, and the findings go under it.
const max_inputs_beside_findings = 5

view Page() {
  <div class="app" on.keydown={keyboard.press(event)}>
    <Toolbar/>
    <main class.many-inputs={editor.typed.inputs.size > max_inputs_beside_findings}>
      <DecisionTable/>
      <aside id="findings" class="report" aria-label="Findings" tabindex="-1">
        <Summary/><Findings/>
      </aside>
      <InputMap/>
    </main>
    <dialog.ConfirmDialog/>
    <toasts.ToastList/>
    <tooltips.Tooltips/>
  </div>
}
