// Parts of the space of inputs. A point has one value for each input, a block has one span for
// each, and a zone has a whole set of values for each, as a row of the table does.
import big { Integer }
import ./values { Span, Values }

pub data Block { spans: List<Span> }
pub data Zone { cells: List<Values> }

pub fn Block.has(self, point: [Int]) -> Bool {
  point.size == @spans.size and every at in 0..point.size { @spans[at].has(point[at]) }
}

pub fn Zone.has(self, point: [Int]) -> Bool {
  point.size == @cells.size and every at in 0..point.size { @cells[at].has(point[at]) }
}

// The number of ways to pick one value from each span.
pub spec fn combinations(spans: [Span]) -> Int {
  claim result >= 1

  last = spans.last() else return 1
  combinations(spans[..spans.size - 1]) * (last.high - last.low + 1)
}

// The number of ways to pick one value from each cell.
pub spec fn Zone.size(self) -> Int { product_of_sizes(@cells) }

pub spec fn product_of_sizes(cells: [Values]) -> Int {
  last = cells.last() else return 1
  product_of_sizes(cells[..cells.size - 1]) * last.size()
}

// The zone has a cell for each input, and each cell has only values that its input can take.
pub spec fn Block.holds(self, zone: Zone) -> Bool {
  zone.cells.size == @spans.size and every at in 0..@spans.size {
    every value: Int {
      if zone.cells[at].has(value) { @spans[at].has(value) }
    }
  }
}

// Two 32-bit inputs already have more combinations than an Int can hold.
pub fn Block.count(self) -> Integer {
  claim result.value() == combinations(@spans)

  var product = Integer.from_int(1)
  for span in @spans { product = product.mul(width(span)) }

  product
}

fn width(span: Span) -> Integer {
  claim result.value() == span.high - span.low + 1

  Integer.from_int(span.high).sub_int(span.low).add_int(1)
}

// Cuts a block in two across one input. The second part starts at `edge`.
pub fn Block.split(self, input: Size, edge: Int) -> (Block, Block) {
  require input < @spans.size and @spans[input].low < edge <= @spans[input].high
  claim every point: List<Int> { @has(point) == (result.0.has(point) or result.1.has(point)) }
  claim every point: List<Int> { not (result.0.has(point) and result.1.has(point)) }
  claim combinations(result.0.spans) + combinations(result.1.spans) == combinations(@spans)

  var below = copy @spans, above = copy @spans
  below[input] = Span { low: @spans[input].low, high: edge - 1 }
  above[input] = Span { low: edge, high: @spans[input].high }
  proof parts_add_up(@spans, below, above, input)
  (Block { spans: below }, Block { spans: above })
}

proof fn parts_add_up(whole: [Span], below: [Span], above: [Span], input: Int) {
  require 0 <= input < whole.size and below.size == whole.size and above.size == whole.size
  require every at in 0..whole.size {
    at == input or (below[at] == whole[at] and above[at] == whole[at])
  }

  require below[input].low == whole[input].low and above[input].high == whole[input].high
  require below[input].high + 1 == above[input].low
  claim combinations(below) + combinations(above) == combinations(whole)

  last = whole.size - 1
  if input < last {
    parts_add_up(whole[..last], below[..last], above[..last], input)
  }
}

pub fn Block.zone(self) -> Zone {
  claim every point: List<Int> { result.has(point) == @has(point) }

  Zone { cells: @spans.map(span => Values.from(span)) }
}

pub fn Zone.covers(self, block: Block) -> Bool {
  claim if result {
    every point: List<Int> {
      if block.has(point) { @has(point) }
    }
  }

  @cells.size == block.spans.size
    and every at in 0..@cells.size { @cells[at].covers(block.spans[at]) }
}

pub fn Zone.meets(self, block: Block) -> Bool {
  claim every point: List<Int> {
    if block.has(point) and @has(point) { result }
  }

  @cells.size == block.spans.size
    and every at in 0..@cells.size { @cells[at].meets(block.spans[at]) }
}

pub fn Zone.overlaps(self, other: Zone) -> Bool {
  claim result == any point: List<Int> { @has(point) and other.has(point) }

  proof if @cells.size == other.cells.size { overlap_has_a_point(self, other) }
  @cells.size == other.cells.size
    and every at in 0..@cells.size { @cells[at].overlaps(other.cells[at]) }
}

proof fn overlap_has_a_point(a: Zone, b: Zone) {
  require a.cells.size == b.cells.size
  claim if every at in 0..a.cells.size { a.cells[at].overlaps(b.cells[at]) } {
    any point: List<Int> { a.has(point) and b.has(point) }
  }

  point = range_list(0, a.cells.size).map(at => shared_value(a.cells, b.cells, at))
  if every at in 0..a.cells.size { a.cells[at].overlaps(b.cells[at]) } {
    prove a.has(point) and b.has(point)
  }
}

// Where two sets overlap, they share the start of one of their spans.
spec fn shared_value(a: [Values], b: [Values], at: Int) -> Int {
  claim Int.min_value() <= result <= Int.max_value()
  claim if a.get(at) is some(mine) and b.get(at) is some(theirs) and mine.overlaps(theirs) {
    mine.has(result) and theirs.has(result)
  }

  mine = a.get(at) else return 0
  theirs = b.get(at) else return 0
  mine.spans.first_where(span => theirs.has(span.low))?.low
    else theirs.spans.first_where(span => mine.has(span.low))?.low
    else 0
}

pub fn Zone.includes(self, other: Zone) -> Bool {
  claim if result {
    every point: List<Int> {
      if other.has(point) { @has(point) }
    }
  }

  @cells.size == other.cells.size
    and every at in 0..@cells.size { @cells[at].includes(other.cells[at]) }
}

// Cuts a zone in two across one input. The first part has the given values, and the second hasn't.
pub fn Zone.split(self, input: Size, taken: Values) -> (Zone, Zone) {
  require input < @cells.size
  claim every point: List<Int> {
    Int(result.0.has(point)) + Int(result.1.has(point)) == Int(@has(point))
  }

  var inside = copy @cells, outside = copy @cells
  inside[input] = taken.intersection(@cells[input])
  outside[input] = @cells[input].without(taken)
  (Zone { cells: inside }, Zone { cells: outside })
}

pub fn Zone.is_empty(self) -> Bool { @cells.any(cell => cell.is_empty()) }

// A point that's in the zone, unless that's empty.
pub spec fn Zone.corner(self) -> List<Int> {
  claim @has(result) == not @is_empty()

  @cells.map(cell => cell.spans.first()?.low else 0)
}

pub fn Zone.count(self) -> Integer {
  claim result.value() == @size()

  var product = Integer.from_int(1)
  for cell in @cells { product = product.mul(count_in(cell)) }

  product
}

fn count_in(cell: Values) -> Integer {
  claim result.value() == cell.size()

  var sum = Integer.from_int(0)
  for span in cell.spans { sum = sum.add(width(span)) }

  sum
}

// Returns a point that's in both zones, if there is one.
pub fn Zone.shared_with(self, other: Zone) -> List<Int>? {
  claim if result is some(point) { @has(point) and other.has(point) }
  claim if result is none {
    every point: List<Int> { not (@has(point) and other.has(point)) }
  }

  if @cells.size != other.cells.size { return none }
  var shared = List<Int>()
  for at, cell in @cells { shared.push(try cell.shared_with(other.cells[at])) }

  shared
}

pub fn Zone.example(self) -> List<Int>? { @shared_with(self) }

pub fn Zone.intersection(self, other: Zone) -> Zone {
  require @cells.size == other.cells.size
  claim every point: List<Int> { result.has(point) == (@has(point) and other.has(point)) }

  Zone { cells: List.filled_by(@cells.size, at => @cells[at].intersection(other.cells[at])) }
}

pub fn Zone.within(self, block: Block) -> Zone {
  require @cells.size == block.spans.size
  claim every point: List<Int> { result.has(point) == (@has(point) and block.has(point)) }

  Zone { cells: List.filled_by(@cells.size, at => @cells[at].within(block.spans[at])) }
}
