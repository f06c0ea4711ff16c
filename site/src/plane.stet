// A flat slice through the inputs, for the map. Two inputs vary, and the rest are held at a point.
import ./notation { Domain }
import ./reading { Reading }
import ./regions { Verdict, divide }
import ./rules { Rule }
import ./shares { share_out }
import ./values { Span }
import ./zones { Block }

const max_cuts = 2000

// An input's values, in bands within which no row starts or stops. The map gives each band the same
// room, so a gap of one value in four billion is as easy to see as any other.
pub data Axis { input: Size, domain: Domain, bands: List<Span> }

pub fn Axis.new(meaning: Reading, input: Size) -> Axis {
  domain = meaning.domains[input]
  bands = match domain {
    :choices(choices) => List.filled_by(choices.names.size, at => Span.only(at))
    :numbers(whole) =>
      bands_between(whole, meaning.rules.flat_map(rule => rule.zone.cells[input].edges_in(whole)))
  }

  Axis { input, domain, bands }
}

fn bands_between(whole: Span, edges: [Int]) -> List<Span> {
  var bands = List<Span>(), low = whole.low
  for edge in Set.of(edges).keys().sorted() {
    bands.push(Span { low, high: edge - 1 })
    low = edge
  }

  bands.push(Span { low, high: whole.high })
  bands
}

pub fn Axis.band_of(self, value: Int) -> Size { @bands.partition_point(band => band.high < value) }

pub fn Axis.labels(self) -> List<Text> { @bands.map(band => @domain.span_text(band)) }

// Returns up to `count` bands in a row, with the value's band as near the middle as it can be.
pub fn Axis.bands_around(self, value: Int, count: Size) -> List<Span> {
  start = max(min(@band_of(value) - count / 2, @bands.size - count), 0)
  @bands[start..min(start + count, @bands.size)]
}

fn Axis.extent_of(self, block: Block) -> Span {
  span = block.spans[@input]
  Span { low: @band_of(span.low), high: @band_of(span.high) }
}

// A table with one input has nothing to draw down the side.
pub data Plane { across: Axis, down: Axis? }

// A rectangle on the map, measured in bands.
pub data Tile { columns: Span, lines: Span, verdict: Verdict }

pub fn Plane.width(self) -> Size { @across.bands.size }

pub fn Plane.height(self) -> Size { @down?.bands.size else 1 }

// Returns none if the slice is too intricate to divide.
pub fn Plane.tiles(self, meaning: Reading, through: [Int]) -> List<Tile>? {
  var spans = through.map(value => Span.only(value))
  spans[@across.input] = @across.domain.span()
  if @down is some(down) { spans[down.input] = down.domain.span() }

  slice = Block { spans }
  parts = try match meaning.policy {
    :must_agree => divide(slice, meaning.rules, max_cuts: max_cuts)
    :first_wins => divide(slice, try deciding_parts(meaning.rules, slice), max_cuts: max_cuts)
  }

  pieces = parts.map(region => Tile {
    columns: @across.extent_of(region.block),
    lines: @down?.extent_of(region.block) else Span.only(0),
    verdict: region.verdict,
  })

  join_sideways(join_sideways(pieces.map(transposed)).map(transposed))
}

// The parts of the rules that decide the slice, no two of which overlap.
fn deciding_parts(listed: [Rule], slice: Block) -> List<Rule>? {
  shares = try share_out(slice.zone(), listed, max_shares: max_cuts)
  shares.filter_map(share => Rule { zone: share.zone, outcome: listed[try share.row].outcome })
}

// Returns the point, moved into the given square. A value that's already in its band stays.
pub fn Plane.moved(self, point: [Int], column: Int, line: Int) -> List<Int> {
  next = @across.moved(point, @across.bands[column])
  if @down is some(down) { down.moved(next, down.bands[line]) } else { next }
}

pub fn Axis.moved(self, point: [Int], band: Span) -> List<Int> {
  var next = point.list()
  if not band.has(next[@input]) { next[@input] = band.low }
  next
}

fn transposed(tile: Tile) -> Tile { Tile { ..tile, columns: tile.lines, lines: tile.columns } }

// A cut that one part of the map needed often runs on through another, and this takes it out again.
fn join_sideways(tiles: [Tile]) -> List<Tile> {
  var joined = List<Tile>()
  for tile in tiles.sorted_by(it => (it.lines.low, it.columns.low)) {
    if edit joined.last() is some(last) and continues(last, tile) {
      last.columns = Span { low: last.columns.low, high: tile.columns.high }
    } else {
      joined.push(tile)
    }
  }

  joined
}

fn continues(left: Tile, right: Tile) -> Bool {
  left.verdict == right.verdict
    and left.lines == right.lines
    and left.columns.high + 1 == right.columns.low
}
