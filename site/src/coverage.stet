// How much of the space a table covers, and where its gaps are.
import ./counting { block_is_counted, points_of, sizes_add_up, zone_is_counted }
import ./merging { join }
import ./regions { Region, Tally, divide, one_region_says_so, tally, verdict_is_counted }
import ./rules { Rule, has_clash, has_no_row }
import ./zones { Block, Zone, combinations }

part proofs/coverage

// Regions that touch are usually close in the list, so a gap is only compared with this many
// before it. That keeps thousands of gaps from taking a quadratic time.
const look_back = 100

pub data Gap { zone: Zone, example: List<Int> }
pub data Coverage { tally: Tally, gaps: List<Gap> }

// Returns none if the table is too intricate to divide into regions.
pub fn measure(space: Block, rules: [Rule]) -> Coverage? {
  claim if combinations(space.spans) <= 60_000 { result is not none }

  // Every gap comes with possible inputs that match no row.
  claim if result is some(found) {
    every gap in found.gaps {
      gap.zone.has(gap.example) and space.has(gap.example) and has_no_row(rules, gap.example)
    }
  }

  // The gaps hold all the inputs that match no row, and no others. So none is missed, and a row
  // that's made from a gap can't contradict another.
  claim if result is some(found) {
    every point: List<Int> {
      (any gap in found.gaps { gap.zone.has(point) })
        == (space.has(point) and has_no_row(rules, point))
    }
  }

  // The covered and uncovered combinations add up exactly to all of them.
  claim if result is some(found) {
    found.tally.covered.value() + found.tally.uncovered.value() == found.tally.total.value()
      and found.tally.total.value() == combinations(space.spans)
  }

  // Each count is what you'd get by trying the combinations one at a time.
  spec points = points_of(space)
  claim if result is some(found) {
    found.tally.total.value() == points.size
      and found.tally.covered.value() == points.count(it => not has_no_row(rules, it.values))
      and found.tally.uncovered.value() == points.count(it => has_no_row(rules, it.values))
      and found.tally.conflicting.value() == points.count(it => has_clash(rules, it.values))
  }

  // No two gaps overlap. Each one's count is right, and together they make the uncovered count.
  claim if result is some(found) {
    (every point: List<Int> { found.gaps.count(gap => gap.zone.has(point)) <= 1 })
      and (every gap in found.gaps {
        gap.zone.size() == points.count(it => gap.zone.has(it.values))
      })
      and found.gaps.sum(gap => gap.zone.size()) == found.tally.uncovered.value()
  }

  parts = try divide(space, rules)
  proof block_is_counted(space, space)
  proof verdict_is_counted(parts, space, rules, :gap)
  proof verdict_is_counted(parts, space, rules, :conflict)
  prove every point: List<Int> {
    gap_regions_at(parts, point) == Int(space.has(point) and has_no_row(rules, point))
  } by {
    one_region_says_so(parts, space, rules, :gap, point)
  }

  gaps = with_examples(uncovered_zones(parts))
  proof gaps_are_counted(gaps, space, rules)
  Coverage { tally: tally(parts, space), gaps }
}

spec fn zones_at(zones: [Zone], point: [Int]) -> Int { zones.count(zone => zone.has(point)) }

spec fn gap_regions_at(parts: [Region], point: [Int]) -> Int {
  parts.count(part => part.verdict == :gap and part.block.has(point))
}

// Joins the uncovered regions where it can, so that it takes fewer rows to fill them.
fn uncovered_zones(parts: [Region]) -> List<Zone> {
  claim every point: List<Int> {
    if gap_regions_at(parts, point) <= 1 { zones_at(result, point) == gap_regions_at(parts, point) }
  }

  var zones = List<Zone>()
  for next in parts {
    if next.verdict == :gap { absorb(edit zones, next.block.zone()) }
  }

  zones
}

fn absorb(edit zones: List<Zone>, added: Zone) {
  // Joining zones that don't overlap neither loses a point nor repeats one.
  claim every point: List<Int> {
    before = zones_at(old zones, point) + Int(added.has(point))
    if before <= 1 { zones_at(zones, point) == before }
  }

  for at in reverse max(zones.size - look_back, 0)..zones.size {
    both = join(zones[at], added) else continue
    _ = zones.remove(at)
    absorb(edit zones, both)
    return
  }

  zones.push(added)
}

fn with_examples(zones: [Zone]) -> List<Gap> {
  claim every gap in result { gap.zone.has(gap.example) }
  claim every point: List<Int> {
    result.count(gap => gap.zone.has(point)) == zones_at(zones, point)
  }

  var gaps = List<Gap>()
  for zone in zones {
    if zone.example() is some(example) { gaps.push(Gap { zone, example }) }
  }

  gaps
}
