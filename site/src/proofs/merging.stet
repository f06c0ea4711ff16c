// Why a merge that passes no rival leaves the same outcome on top.
part of merging

proof fn merge_decides_the_same(merge: Merge, before: [Rule], after: [Rule]) {
  require merge.is_faithful(before) and merge.passes_no_rival(before)
  require after == before.with_item_at(merge.kept, merge.rule).without(merge.dropped())
  claim decide_the_same(after, before)

  prove every point: List<Int> {
    every outcome: Text? {
      gives_first(after, point, outcome) == gives_first(before, point, outcome)
    }
  } by {
    top_outcome_stays(merge, before, after, point, outcome)
  }
}

proof fn top_outcome_stays(
  merge: Merge,
  before: [Rule],
  after: [Rule],
  point: List<Int>,
  outcome: Text?,
) {
  require merge.is_faithful(before) and merge.passes_no_rival(before)
  require after == before.with_item_at(merge.kept, merge.rule).without(merge.dropped())
  claim gives_first(after, point, outcome) == gives_first(before, point, outcome)

  dropped = merge.dropped()
  prove every at in 0..before.size {
    place = if at > dropped { at - 1 } else { at }
    if at != dropped {
      after[place] == if at == merge.kept { merge.rule } else { before[at] }
    }
  }

  some_row_decides(before, point)
  some_row_decides(after, point)
  was = before.find_where(rule => rule.matches(point))
  now = after.find_where(rule => rule.matches(point))
  prove (was is none) == (now is none)
  prove if was is some(a) and now is some(b) { before[a].outcome == after[b].outcome }
}
