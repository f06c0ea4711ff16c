// Why a merge leaves most rules settled.
part of merge_search

// `above` and `row` are places after the merge.
proof fn new_merge_has_a_cause(before: [Rule], merge: Merge, above: Int, row: Int, policy: Policy) {
  require merge.is_allowed(before, policy) and 0 <= above < row < before.size - 1

  spec after = merge.applied_to(before)
  spec a = old_place(merge, above)
  spec b = old_place(merge, row)
  spec gone = before[merge.dropped()]
  claim if can_merge(after, above, row, policy) and not can_merge(before, a, b, policy) {
    a == merge.kept
      or b == merge.kept
      or (policy == :first_wins
        and a < merge.dropped() < b
        and (are_rivals(after[above], gone) or are_rivals(after[row], gone)))
  }

  // Any other rule that stood in the upper one's way still does.
  rival_stays(before, merge, before[a], policy)

  // So does any that stood in the lower one's.
  rival_stays(before, merge, before[b], policy)
}

// The merged rule has all that the kept one had, so it has the same rivals or more.
proof fn rival_stays(before: [Rule], merge: Merge, rule: Rule, policy: Policy) {
  require merge.is_allowed(before, policy)
  claim every at in 0..before.size {
    if policy == :first_wins and at != merge.dropped() and are_rivals(before[at], rule) {
      are_rivals(merge.applied_to(before)[if at < merge.dropped() { at } else { at - 1 }], rule)
    }
  }
}

spec fn old_place(merge: Merge, row: Int) -> Int {
  if row < merge.dropped() { row } else { row + 1 }
}
