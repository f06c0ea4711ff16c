// The map of the inputs: one large slice, and small ones for the values of each other input.
import ./editor
import ./plane { Axis, Plane }
import ./probe
import ./probe_view { Probe }
import ./tiles_view { Plot, Thumbnail }

const max_thumbnails = 6

// These outlast the map, which goes away while a heading is half typed.
var wanted_across: Size = 0
var wanted_down: Size = 1

pub view InputMap() {
  if not editor.meaning.has_inputs() { return }

  <section class="panel map" aria-label="Map of the inputs">
    <Slices/>
    <Probe/>
  </section>
}

view Slices() {
  // Either of the wanted inputs may have been deleted since it was chosen.
  live axes = List
    .filled_by(editor.meaning.domains.size, input => Axis(editor.meaning, input))
    .sorted_by(axis => (axis.input != @wanted_across, axis.input != @wanted_down))

  across = @axes.first() else return
  shown = Plane { across, down: @axes.get(1) }

  <header>
    <h2>"Map"</h2>
    if shown.down is some(down) {
      <AxisChoice
        label="Across"
        input={across.input}
        on.choose={
          @wanted_down = if value == down.input { across.input } else { down.input }
          @wanted_across = value
        }
      />
      <AxisChoice
        label="Down"
        input={down.input}
        on.choose={
          @wanted_across = if value == across.input { down.input } else { across.input }
          @wanted_down = value
        }
      />
    }
    <p class="hint legend">
      <span class="fill gap"></span>
      "gap"
      if editor.typed.policy == :must_agree {
        <span class="fill conflict"></span>
        "conflict"
      }
      <i>"not to scale"</i>
    </p>
  </header>
  <div class="slices">
    <Plot shown={shown}/>
    if @axes.size > 2 {
      <div class="held">
        for axis in @axes[2..] key axis.input { <HeldInput shown={shown} axis={axis}/> }
      </div>
    }
  </div>
}

view AxisChoice(label: Str, input: Size, on.choose: Size) {
  <label>
    {label}
    <select aria-label={label} value={input} on.change={on.choose(value)}>
      for at in 0..editor.typed.inputs.size {
        <option value="{at}">{editor.typed.heading(at)}</option>
      }
    </select>
  </label>
}

// An input that's on neither axis, with the slice that each of its bands would give.
view HeldInput(shown: Plane, axis: Axis) {
  current = probe.point.get(axis.input) else return
  name = editor.typed.heading(axis.input)

  <div>
    <h3>
      {name}
      if axis.bands.size > max_thumbnails {
        <small>" nearest {max_thumbnails} of {axis.bands.size}"</small>
      }
    </h3>
    <div class="thumbnails">
      for band in axis.bands_around(current, max_thumbnails) key band.low {
        through = axis.moved(probe.point, band)
        label = axis.domain.span_text(band)
        <button
          class="plain"
          aria-label="Map {name} {label}"
          aria-pressed={band.has(current)}
          on.click={probe.move_to(through)}
        >
          <Thumbnail shown={shown} through={through}/>
          {label}
        </button>
      }
    </div>
  </div>
}
