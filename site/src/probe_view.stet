// Fields in which to try any inputs, and what the table says for them.
import ./editor
import ./notation { Domain }
import ./probe
import ./wording { rows_text }

pub view Probe() {
  <div class="probe" role="group" aria-label="Try some inputs">
    <h3><span class="pin"></span>"Try"</h3>
    for input, domain in editor.meaning.domains key input {
      <InputField input={input} domain={domain}/>
    }
    <output>
      if probe.rows.is_empty() {
        <b class="says-gap">"No row matches"</b>
      } else {
        <b class.says-conflict={probe.outcomes.size > 1}>
          if probe.outcomes.is_empty() { "No outcome yet" } else { {probe.outcomes.join(" or ")} }
        </b>
        ", by {rows_text(probe.rows)}"
        if not probe.overridden.is_empty() { ", overriding {rows_text(probe.overridden)}" }
      }
    </output>
  </div>
}

view InputField(input: Size, domain: Domain) {
  current = probe.point.get(input) else return
  name = editor.typed.heading(input)

  <label>
    {name}
    match domain {
      :numbers(_) => <input
        aria-label="Try {name}"
        value={current}
        on.change={probe.set_input(input, value)}
      />
      :choices(choices) => {
        <select aria-label="Try {name}" value={current} on.change={probe.set_input(input, value)}>
          for at, choice in choices.names key at { <option value="{at}">{choice}</option> }
        </select>
      }
    }
  </label>
}
