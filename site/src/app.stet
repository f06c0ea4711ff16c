import site
import widgets/toasts
import widgets/tooltips
import ./findings_view { Findings }
import ./keyboard
import ./map_view { InputMap }
import ./summary_view { Summary }
import ./table_view { DecisionTable }
import ./toolbar { Toolbar }

const config = site.Config { base: "./" }

view Page() {
  <div class="app" on.keydown={keyboard.press(event)}>
    <Toolbar/>
    <main>
      <DecisionTable/>
      <aside id="findings" class="report" aria-label="Findings" tabindex="-1">
        <Summary/><Findings/>
      </aside>
      <InputMap/>
    </main>
    <toasts.ToastList/>
    <tooltips.Tooltips/>
  </div>
}
