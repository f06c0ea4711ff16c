import site
import widgets/toasts
import widgets/tooltips
import ./table_view { DecisionTable }
import ./toolbar { Toolbar }

const config = site.Config { base: "./" }

view Page() {
  <div class="app">
    <Toolbar/>
    <main>
      <DecisionTable/>
    </main>
    <toasts.ToastList/>
    <tooltips.Tooltips/>
  </div>
}
