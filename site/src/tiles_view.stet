// Draws a slice of the inputs, either large or as a thumbnail.
import page
import ./editor
import ./plane { Axis, Plane, Tile }
import ./probe
import ./regions { Verdict }
import ./values { Span }

// style.css has this many, from tint-0 on.
const tint_count = 8

// With more bands than this across, their labels are turned on their sides.
const max_level_labels = 9

live outcomes = Set.of(editor.meaning.rules.filter_map(rule => rule.outcome)).keys()

// The color that an outcome has, both on the map and in the table.
pub fn tint_of(outcome: Str) -> Int? {
  @outcomes.find_where(other => other == outcome).map(at => at % tint_count)
}

pub view Plot(shown: Plane) {
  live tiles = shown.tiles(editor.meaning, probe.point)

  live pin_left = pin_percent(shown.across)
  live pin_top = shown.down.map(axis => pin_percent(axis)) else 0.0

  // A map with many bands scrolls.
  task keep_pin_in_view {
    restart on @pin_left, @pin_top

    _ = await Window.next_frame()
    frame = page.rect("#plot") else return
    whole = page.rect("#plot .tiles") else return
    Window.scroll(
      "plot",
      centered(@pin_left, whole.width, frame.width),
      centered(@pin_top, whole.height, frame.height),
    )
  }

  <div id="plot" class="plot" class.crowded={shown.width() > max_level_labels}>
    <ol class="down">
      for at, label in (shown.down?.labels() else []) key at { <li>{label}</li> }
    </ol>
    <div class="tiles">
      if @tiles is none {
        <p class="hint">"This slice has too many regions to draw."</p>
      }
      for at, tile in (@tiles else []) key at {
        <Placed shown={shown} tile={tile}>
          <button
            class="plain"
            aria-label={description(shown, tile)}
            on.click={pick(shown, tile, event)}
          >
            <span>{caption(tile.verdict)}</span>
          </button>
        </Placed>
      }
      <span class="pin" style.left="{@pin_left}%" style.top="{@pin_top}%"></span>
    </div>
    <ol class="across">
      for at, label in shown.across.labels() key at { <li>{label}</li> }
    </ol>
  </div>
}

pub view Thumbnail(shown: Plane, through: List<Int>) {
  live tiles = shown.tiles(editor.meaning, through) else []

  <span class="tiles">
    for at, tile in @tiles key at { <Placed shown={shown} tile={tile}/> }
  </span>
}

view Placed(shown: Plane, tile: Tile, children: view()) {
  tint = if tile.verdict is :decided(outcome) { tint_of(outcome) else 0 } else { 0 }

  <span
    class="tile fill tint-{tint}"
    class.gap={tile.verdict == :gap}
    class.conflict={tile.verdict == :conflict}
    class.undecided={tile.verdict == :undecided}
    style.left="{percent(tile.columns.low, shown.width())}%"
    style.width="{percent(length(tile.columns), shown.width())}%"
    style.top="{percent(tile.lines.low, shown.height())}%"
    style.height="{percent(length(tile.lines), shown.height())}%"
  >
    children()
  </span>
}

fn length(bands: Span) -> Int { bands.high - bands.low + 1 }

fn percent(part: Int, whole: Int) -> F64 { F64(part) * 100.0 / F64(whole) }

// The pin sits in the top left corner of its square, where it's clear of the caption.
fn pin_percent(axis: Axis) -> F64 {
  percent(axis.band_of(probe.point[axis.input]), axis.bands.size)
}

// How far to scroll, to bring a place on the map to the middle of its frame.
fn centered(place: F64, whole: F64, frame: F64) -> Int {
  (whole * place / 100.0 - frame / 2.0).to_int_clamped(0, 1 << 24)
}

fn pick(shown: Plane, tile: Tile, click: PointerEvent) {
  column = band_under(tile.columns, click.x, click.width)
  line = band_under(tile.lines, click.y, click.height)
  probe.move_to(shown.moved(probe.point, column, line))
}

fn band_under(bands: Span, pixel: F64, pixels: F64) -> Int {
  bands.low
    + (pixel / max(pixels, 1.0) * F64(length(bands))).floor().to_int_clamped(0, length(bands) - 1)
}

fn caption(verdict: Verdict) -> Text {
  match verdict {
    :gap => "gap"
    :undecided => "no outcome yet"
    :decided(outcome) => outcome
    :conflict => "conflict"
  }
}

fn description(shown: Plane, tile: Tile) -> Text {
  down = shown.down.map(axis => "; {extent_text(axis, tile.lines)}") else ""
  "{caption(tile.verdict)}: {extent_text(shown.across, tile.columns)}{down}"
}

fn extent_text(axis: Axis, bands: Span) -> Text {
  span = Span { low: axis.bands[bands.low].low, high: axis.bands[bands.high].high }
  "{editor.typed.heading(axis.input)} {axis.domain.span_text(span)}"
}
