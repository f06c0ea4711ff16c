// What a count means: list every point of the space, and count those that pass a test. None of it
// runs. The code multiplies widths instead, and is proved to get the same.
import ./values { Span, Values, are_in_order_and_apart }
import ./zones { Block, Zone, combinations, product_of_sizes }

part proofs/counting

pub data Point { values: List<Int> }

pub spec fn points_of(space: Block) -> List<Point> {
  claim every point in result { space.has(point.values) }

  variations(space, corner_of(space), space.spans.size)
}

pub spec fn corner_of(block: Block) -> Point {
  claim block.has(result.values)

  Point { values: block.spans.map(span => span.low) }
}

// The point, with its first `inputs` inputs set in every possible way.
spec fn variations(space: Block, point: Point, inputs: Int) -> List<Point> {
  require space.has(point.values) and 0 <= inputs <= space.spans.size
  decreases (inputs, 0)
  claim every varied in result { space.has(varied.values) }

  if inputs == 0 { return [point] }
  variations_up_to(space, point, inputs - 1, space.spans[inputs - 1].high)
}

// Those in which one input is at most `last`, and the inputs before it are set in every way.
spec fn variations_up_to(space: Block, point: Point, input: Int, last: Int) -> List<Point> {
  require space.has(point.values) and 0 <= input < space.spans.size
  require space.spans[input].low - 1 <= last <= space.spans[input].high
  decreases (input, last - space.spans[input].low + 2)
  claim every varied in result { space.has(varied.values) }

  if last < space.spans[input].low { return [] }
  variations_up_to(space, point, input, last - 1)
    + variations(space, moved(point, input, last), input)
}

spec fn moved(point: Point, input: Int, value: Int) -> Point {
  require 0 <= input < point.values.size and Int.min_value() <= value <= Int.max_value()

  Point { values: point.values.with_item_at(input, value) }
}
