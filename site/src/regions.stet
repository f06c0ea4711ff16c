// Divides the possible inputs into regions, in each of which the table does just one thing.
import big { Integer }
import ./counting { block_is_counted, points_of, sizes_add_up }
import ./cuts
import ./rules { Rule, gives, has_clash, has_no_row }
import ./zones { Block, combinations }

part proofs/regions

pub type Verdict =
  | gap            // No row matches.
  | undecided      // Some rows match, but none of those has an outcome yet.
  | decided(Text)  // The rows that match agree on this outcome.
  | conflict       // Two rows match and disagree.

pub data Region { block: Block, verdict: Verdict }

pub spec fn is_true_at(verdict: Verdict, rules: [Rule], point: [Int]) -> Bool {
  match verdict {
    :gap => has_no_row(rules, point)
    :undecided => (any rule in rules { rule.matches(point) }) and every rule in rules {
      if rule.matches(point) { rule.outcome is none }
    }
    :decided(outcome) => (any rule in rules { rule.matches(point) and rule.outcome == outcome })
      and every rule in rules {
        if rule.matches(point) { rule.outcome is none or rule.outcome == outcome }
      }
    :conflict => has_clash(rules, point)
  }
}

pub spec fn Region.is_right(self, rules: [Rule]) -> Bool {
  every point: List<Int> {
    if @block.has(point) { is_true_at(@verdict, rules, point) }
  }
}

// Returns none if that would take more than `max_cuts`. Finding a gap is as hard as SAT, so some
// tables need more regions than a page can work out between two keys.
pub fn divide(space: Block, rules: [Rule], max_cuts: Int = 60_000) -> List<Region>? {
  claim if result is some(regions) { is_division(regions, space, rules) }

  // It never gives up on inputs that are few enough to be cut apart one by one.
  claim if combinations(space.spans) <= max_cuts { result is not none }

  // Cuts can lie thousands deep, which is too far for a recursion.
  var regions = List<Region>(), pending: List<Piece> = [Piece(space, rules)]
  while not pending.is_empty() {
    // What's been judged is right, and each piece has all that's needed to judge it.
    invariant every region in regions { region.is_right(rules) }
    invariant every piece in pending { give_the_same(piece.near, rules, piece.block) }

    // The regions and the pieces together share out the space.
    invariant regions.sum(it => combinations(it.block.spans))
        + pending.sum(it => combinations(it.block.spans))
      == combinations(space.spans)
    invariant every point: List<Int> {
      regions.count(it => it.block.has(point)) + pending.count(it => it.block.has(point))
        == Int(space.has(point))
    }

    Piece { block, near } = pending.remove(pending.size - 1)
    if judge(block, near) is some(verdict) {
      proof near_rules_decide(Region { block, verdict }, near, rules)
      regions.push(Region { block, verdict })
      continue
    }

    // Each cut has added one block, and no block is empty.
    cuts_made = regions.size + pending.size
    prove regions.sum(it => combinations(it.block.spans)) >= regions.size
    prove pending.sum(it => combinations(it.block.spans)) >= pending.size
    if cuts_made >= max_cuts { return none }
    cut = cuts.choose(block, near)
    (below, above) = block.split(cut.input, cut.edge)
    pending.push(Piece(above, near))
    pending.push(Piece(below, near))
  }

  regions
}

// A block that's still to be judged, and the parts of the rules that lie in it.
data Piece { block: Block, near: List<Rule> }

fn Piece.new(block: Block, rules: [Rule]) -> Piece {
  claim result.block == block and give_the_same(result.near, rules, block)

  near = rules.filter(rule => rule.zone.meets(block))
  Piece { block, near: near.map(rule => Rule { ..rule, zone: rule.zone.within(block) }) }
}

spec fn give_the_same(near: [Rule], rules: [Rule], block: Block) -> Bool {
  every point: List<Int> {
    every outcome: Text? {
      if block.has(point) { gives(near, point, outcome) == gives(rules, point, outcome) }
    }
  }
}

// Each point of the space is in exactly one region, whose verdict is true of it, and the regions'
// sizes add up to that of the space.
pub spec fn is_division(regions: [Region], space: Block, rules: [Rule]) -> Bool {
  (every region in regions { region.is_right(rules) })
    and regions.sum(region => combinations(region.block.spans)) == combinations(space.spans)
    and every point: List<Int> {
      regions.count(region => region.block.has(point)) == if space.has(point) { 1 } else { 0 }
    }
}

// Returns none unless it's plain that one verdict holds all over the block.
fn judge(block: Block, rules: [Rule]) -> Verdict? {
  claim if result is some(verdict) { Region { block, verdict }.is_right(rules) }

  if rules.is_empty() { return :gap }
  if rules.all(rule => rule.outcome is none) and rules.any(rule => rule.zone.covers(block)) {
    return :undecided
  }

  lead = try rules.first_where(rule => rule.outcome is not none and rule.zone.covers(block))
  if not rules.any(rule => rule.disagrees_with(lead)) { return :decided(try lead.outcome) }
  if rules.any(rule => rule.disagrees_with(lead) and rule.zone.covers(block)) { return :conflict }
  none
}

// `covered` includes `conflicting`, since a combination that has two rows does have a row.
pub data Tally { total: Integer, covered: Integer, uncovered: Integer, conflicting: Integer }

pub fn tally(regions: [Region], space: Block) -> Tally {
  proved require regions.sum(region => combinations(region.block.spans))
    == combinations(space.spans)

  // Each count is worked out separately, and they add up exactly.
  claim result.covered.value() + result.uncovered.value() == result.total.value()
  claim result.total.value() == combinations(space.spans)
  claim result.uncovered.value() == size_with(regions, :gap)
  claim result.conflicting.value() == size_with(regions, :conflict)

  var covered = Integer.from_int(0), uncovered = Integer.from_int(0)
  var conflicting = Integer.from_int(0)
  for at, region in regions {
    invariant covered.value() + uncovered.value()
      == regions[..at].sum(it => combinations(it.block.spans))

    count = region.block.count()
    if region.verdict == :gap {
      uncovered = uncovered.add(count)
    } else {
      covered = covered.add(count)
    }

    if region.verdict == :conflict { conflicting = conflicting.add(count) }
  }

  Tally { total: space.count(), covered, uncovered, conflicting }
}

pub spec fn size_with(regions: [Region], verdict: Verdict) -> Int {
  regions.sum(region => if region.verdict == verdict {
    combinations(region.block.spans)
  } else {
    0
  })
}
