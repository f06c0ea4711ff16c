import ./editor
import ./probe_view { Probe }

pub view InputMap() {
  if not editor.meaning.has_inputs() { return }

  <section class="panel map" aria-label="Map of the inputs"><Probe/></section>
}
