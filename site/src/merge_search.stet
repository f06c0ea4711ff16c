// Two searches for rules that can be merged. They agree on which merge comes first, but each is
// quick at a different job:
// - `find_merges` lists all the offers for a table that stays as it is. It runs at every key.
// - `Shortening` finds just the first, again and again as Merge all changes the table. It remembers
//   what it has ruled out, since calling `find_merges` after each merge would take a cubic time.
import ./merging { Merge, are_rivals, can_merge, has_nothing_to_merge, merge_of }
import ./rules { Policy, Rule, decide_the_same, mean_the_same }

part proofs/merge_search

// Pairs each rule with the first earlier one that it can merge with.
pub fn find_merges(rules: [Rule], policy: Policy) -> List<Merge> {
  // What an offer says about its two rows is true.
  claim every merge in result { merge.is_faithful(rules) }
  claim result.size <= rules.size

  // If nothing is offered, no two rows can be merged.
  claim if result.is_empty() { has_nothing_to_merge(rules, policy) }

  var found = List<Merge>(), has_rival_below = rules.map(_ => false)
  for second, later in rules {
    invariant found.size <= second
      and if found.is_empty() {
        every done in 0..second {
          every first in 0..done { merge_of(rules, first, done, policy) is none }
        }
      }

    // Only the rivals above `second` have been noted so far.
    invariant has_rival_below.size == rules.size and every first in 0..rules.size {
      if has_rival_below[first] {
        any at in first + 1..second { are_rivals(rules[first], rules[at]) }
      }
    }

    rivals_above = if policy == :first_wins { rivals_of(later, rules[..second]) } else { [] }
    for first in 0..second {
      invariant every done in 0..first { merge_of(rules, done, second, policy) is none }

      // If each has a rival between them, neither can go to the other. `merge_of` would find that
      // too, but searching between every two rules takes a cubic time.
      are_both_blocked =
        has_rival_below[first] and rivals_above.last() is some(nearest) and nearest > first
      if are_both_blocked { continue }
      found.push(merge_of(rules, first, second, policy) else continue)
      break
    }

    for rival in rivals_above { has_rival_below[rival] = true }
  }

  found
}

fn rivals_of(rule: Rule, others: [Rule]) -> List<Size> {
  List.filled_by(others.size, at => Size(at)).filter(at => are_rivals(others[at], rule))
}

// The rules of a table, partway through Merge all.
pub type Shortening {
  pub readonly rules: List<Rule>,
  pub readonly policy: Policy,
  is_settled: List<Bool>,
}
  // A settled rule merges with none above it, so it needn't be compared with them again.
  claim @is_settled.size == @rules.size and every row in 0..@rules.size {
    if @is_settled[row] { merges_with_none_above(@rules, row, @policy) }
  }

spec fn merges_with_none_above(rules: [Rule], row: Int, policy: Policy) -> Bool {
  every above in 0..row { not can_merge(rules, above, row, policy) }
}

pub fn Shortening.new(take rules: List<Rule>, policy: Policy) -> Shortening {
  Shortening { is_settled: rules.map(_ => false), rules, policy }
}

// Finds the topmost rule that merges with one above it, and the topmost of those.
pub fn Shortening.next_merge(edit self) -> Merge? {
  claim @rules == old @rules and @policy == old @policy
  claim if result is none { has_nothing_to_merge(@rules, @policy) }
  claim if result is some(merge) {
    merge.is_allowed(@rules, @policy)
      and (every row in 0..merge.second { merges_with_none_above(@rules, row, @policy) })
      and every above in 0..merge.first { not can_merge(@rules, above, merge.second, @policy) }
  }

  for second in 0..@rules.size {
    invariant every row in 0..second { @is_settled[row] }

    if @is_settled[second] { continue }
    for first in 0..second {
      invariant every above in 0..first { not can_merge(@rules, above, second, @policy) }

      if merge_of(@rules, first, second, @policy) is some(merge) { return merge }
    }

    @is_settled[second] = true
  }

  none
}

pub fn Shortening.make(edit self, merge: Merge) {
  proved require merge.is_allowed(@rules, @policy)
  claim @policy == old @policy and mean_the_same(@rules, old @rules)
  claim if @policy == :first_wins { decide_the_same(@rules, old @rules) }

  spec before = @rules
  dropped = merge.dropped()
  gone = copy @rules[dropped]
  merge.make(edit @rules, @policy)
  _ = @is_settled.remove(dropped)

  // Only two kinds of rule can have a new merge: the merged one, and any that was kept from a rule
  // on the far side of the dropped one.
  kept = if merge.kept < dropped { merge.kept } else { merge.kept - 1 }
  freed = if @policy == :first_wins { rivals_of(gone, @rules) } else { [] }
  unsettle(edit @is_settled, [kept], kept, @rules, @policy)
  unsettle(edit @is_settled, freed, dropped, @rules, @policy)
  prove every row in 0..@rules.size {
    every above in 0..row {
      if @is_settled[row] { not can_merge(@rules, above, row, @policy) }
    }
  } by {
    new_merge_has_a_cause(before, merge, above, row, @policy)
  }
}

// From `start` down, unsettles the changed rules and any that one of them now merges with.
fn unsettle(edit is_settled: [Bool], changed: [Size], start: Size, rules: [Rule], policy: Policy) {
  proved require is_settled.size == rules.size
  claim every row in 0..rules.size {
    if is_settled[row] {
      (old is_settled)[row] and (row < start or is_apart_from(changed, row, rules, policy))
    }
  }

  for row in start..rules.size {
    if is_settled[row]
        and changed.any(it => it == row or merge_of(rules, it, row, policy) is not none) {
      is_settled[row] = false
    }
  }
}

spec fn is_apart_from(changed: [Size], row: Int, rules: [Rule], policy: Policy) -> Bool {
  every other in changed { other != row and not can_merge(rules, other, row, policy) }
}
