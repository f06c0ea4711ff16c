// Chooses where to cut a block. Any cut gives a right answer, but a good one gives fewer regions.
import ./rules { Rule }
import ./zones { Block, Zone }

const max_cuts_compared = 8

// The values from `edge` up go on one side, and the rest on the other.
pub data Cut { input: Size, edge: Int }

// All of the rules have to meet the block, and at least one has to end inside it.
pub fn choose(block: Block, rules: [Rule]) -> Cut {
  likely = likely_cuts(block, rules)
  count = min(likely.size, max_cuts_compared)
  sample = List.filled_by(count, at => likely[at * likely.size / count])
  sample.min_by(cut => cost(cut, block, rules)) else panic("some rule ends inside the block")
}

// The edges of the rules that come nearest to covering the block, since those settle it soonest.
fn likely_cuts(block: Block, rules: [Rule]) -> List<Cut> {
  var cuts = Set<Cut>(), fewest = block.spans.size
  for rule in rules {
    open = open_inputs(rule.zone, block)
    if open == 0 or open > fewest { continue }
    if open < fewest { cuts.clear() }
    fewest = open
    add_edges(edit cuts, rule.zone, block)
  }

  cuts.keys().sorted_by(cut => (cut.input, cut.edge))
}

// The number of inputs in which the zone leaves out part of the block.
fn open_inputs(zone: Zone, block: Block) -> Size {
  var open: Size = 0
  for input, span in block.spans {
    if not zone.cells[input].covers(span) { open += 1 }
  }

  open
}

fn add_edges(edit cuts: Set<Cut>, zone: Zone, block: Block) {
  for input, whole in block.spans {
    for edge in zone.cells[input].edges_in(whole) { _ = cuts.add(Cut { input, edge }) }
  }
}

// A cut should go through few spans, and after that it should share them out evenly. Counting whole
// rules would have it take a long list apart one item at a time.
fn cost(cut: Cut, block: Block, rules: [Rule]) -> (Int, Int) {
  whole = block.spans[cut.input]
  var below = 0, above = 0, crossed = 0
  for rule in rules {
    for span in rule.zone.cells[cut.input].spans {
      if not span.meets(whole) { continue }
      if span.high < cut.edge {
        below += 1
      } else if span.low >= cut.edge {
        above += 1
      } else {
        crossed += 1
      }
    }
  }

  (crossed, -min(below, above))
}
