// Why multiplying widths comes to the same as counting points.
part of counting

// The list is what it says: it has each point of the space once, and no other.
pub proof fn each_point_is_listed_once(space: Block, wanted: Point) {
  claim points_of(space).count(point => point == wanted) == Int(space.has(wanted.values))

  if not space.has(wanted.values) { return }
  only = Block { spans: wanted.values.map(value => Span { low: value, high: value }) }

  block_is_counted(only, space)
  single_point(only.spans)
}

proof fn single_point(spans: [Span]) {
  require every span in spans { span.low == span.high }
  claim combinations(spans) == 1

  if spans.size > 0 { single_point(spans[..spans.size - 1]) }
}

// The widths of a block's spans multiply to the number of its points.
pub proof fn block_is_counted(block: Block, space: Block) {
  require every point: List<Int> {
    if block.has(point) { space.has(point) }
  }

  claim combinations(block.spans) == points_of(space).count(point => block.has(point.values))

  zone = Zone { cells: block.spans.map(span => Values.from(span)) }
  prove every point: List<Int> { zone.has(point) == block.has(point) }
  zone_is_counted(zone, space, corner_of(block).values)
  same_product(zone.cells, block.spans)
}

proof fn same_product(cells: [Values], spans: [Span]) {
  require cells.size == spans.size and every at in 0..spans.size { cells[at].spans == [spans[at]] }
  claim product_of_sizes(cells) == combinations(spans)

  if spans.size > 0 {
    same_product(cells[..cells.size - 1], spans[..spans.size - 1])
  }
}

// If each point that passes a test is in just one part, and no other point is in any, then the
// parts' sizes add up to the number that pass.
pub proof fn sizes_add_up<Part: Exact>(
  parts: [Part],
  points: [Point],
  size: fn(Part) -> Int,
  has: fn(Part, Point) -> Bool,
  passes: fn(Point) -> Bool,
) {
  require every part in parts { size(part) == points.count(point => has(part, point)) }
  require every point in points { parts.count(part => has(part, point)) == Int(passes(point)) }
  claim parts.sum(size) == points.count(passes)

  sum_by_rows_or_columns(
    parts,
    points,
    (part, point) => Int(has(part, point)),
    size,
    point => Int(passes(point)),
  )
}

// The sizes of a zone's cells multiply to the number of its points.
pub proof fn zone_is_counted(zone: Zone, space: Block, example: List<Int>) {
  require zone.has(example) and every point: List<Int> {
    if zone.has(point) { space.has(point) }
  }

  claim zone.size() == points_of(space).count(point => zone.has(point.values))

  // A cell with an impossible value would give an impossible point, by changing the example there.
  prove every at in 0..example.size {
    every value: Int {
      if zone.cells[at].has(value) { space.spans[at].has(value) }
    }
  } by {
    changed = moved(Point { values: example }, at, value).values
    prove zone.has(changed)
  }

  variations_are_counted(zone, space, corner_of(space), space.spans.size)
}

// Zones that don't overlap each need a point of their own.
pub proof fn apart_zones_fit(zones: [Zone], whole: Zone) {
  require zones.size > 0 and every zone in zones { not zone.is_empty() }
  require every point: List<Int> {
    zones.count(zone => zone.has(point)) <= Int(whole.has(point))
  }

  claim zones.size <= whole.size()

  space = Block {
    spans: whole.cells.map(_ => Span { low: Int.min_value(), high: Int.max_value() }),
  }

  points = points_of(space)
  prove every zone in zones {
    zone.size() >= 1 and zone.size() == points.count(it => zone.has(it.values))
  } by {
    zone_is_counted(zone, space, zone.corner())
    each_point_is_listed_once(space, Point { values: zone.corner() })
  }

  sizes_add_up(
    zones,
    points,
    zone => zone.size(),
    (zone, it) => zone.has(it.values),
    it => zones.any(zone => zone.has(it.values)),
  )
  zone_is_counted(whole, space, zones[0].corner())
}

pub proof fn block_is_as_large_as_its_zone(block: Block, zone: Zone) {
  require every point: List<Int> { zone.has(point) == block.has(point) }
  claim zone.size() == combinations(block.spans)

  block_is_counted(block, block)
  zone_is_counted(zone, block, corner_of(block).values)
}

spec fn fits_from(zone: Zone, point: Point, input: Int) -> Bool {
  require point.values.size == zone.cells.size and input >= 0

  every at in input..zone.cells.size { zone.cells[at].has(point.values[at]) }
}

proof fn variations_are_counted(zone: Zone, space: Block, point: Point, inputs: Int) {
  require space.holds(zone) and space.has(point.values) and 0 <= inputs <= space.spans.size
  decreases (inputs, 0)
  claim variations(space, point, inputs).count(it => zone.has(it.values))
    == if fits_from(zone, point, inputs) { product_of_sizes(zone.cells[..inputs]) } else { 0 }

  if inputs == 0 { return }
  whole = space.spans[inputs - 1]
  cell = zone.cells[inputs - 1]
  variations_up_to_are_counted(zone, space, point, inputs - 1, whole.high)
  sizes_at_the_ends(cell, whole)
}

proof fn variations_up_to_are_counted(
  zone: Zone,
  space: Block,
  point: Point,
  input: Int,
  last: Int,
) {
  require space.holds(zone) and space.has(point.values) and 0 <= input < space.spans.size
  require space.spans[input].low - 1 <= last <= space.spans[input].high
  decreases (input, last - space.spans[input].low + 2)
  claim variations_up_to(space, point, input, last).count(it => zone.has(it.values))
    == if fits_from(zone, point, input + 1) {
      product_of_sizes(zone.cells[..input]) * size_up_to(zone.cells[input].spans, last)
    } else {
      0
    }

  cell = zone.cells[input]
  if last < space.spans[input].low {
    sizes_at_the_ends(cell, space.spans[input])
    return
  }

  next = moved(point, input, last)
  variations_up_to_are_counted(zone, space, point, input, last - 1)
  variations_are_counted(zone, space, next, input)
  size_grows_by_one(cell.spans, last)
}

spec fn size_up_to(spans: [Span], last: Int) -> Int {
  spans.sum(span => max(min(span.high, last) - span.low + 1, 0))
}

// This is where it matters that a set's spans don't overlap.
proof fn size_grows_by_one(spans: [Span], value: Int) {
  require are_in_order_and_apart(spans)
  claim size_up_to(spans, value)
    == size_up_to(spans, value - 1) + Int(any span in spans { span.low <= value <= span.high })

  if spans.size > 0 { size_grows_by_one(spans[..spans.size - 1], value) }
}

proof fn sizes_at_the_ends(cell: Values, whole: Span) {
  require every value: Int {
    if cell.has(value) { whole.has(value) }
  }

  claim size_up_to(cell.spans, whole.low - 1) == 0
  claim size_up_to(cell.spans, whole.high) == cell.size()

  prove every span in cell.spans { whole.covers(span) } by {
    prove cell.has(span.low) and cell.has(span.high)
  }
}
