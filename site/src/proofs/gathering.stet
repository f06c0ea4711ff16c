// Why rows in another order say the same, so long as each deciding row stays on top.
part of gathering

proof fn reordering_keeps_items<T: Exact>(items: [T], order: [Size]) {
  require is_order_of(order, items.size)
  claim is_permutation(order.map(row => items[row]), items)

  // The order is a permutation of the positions, and it still is once their items are looked up.
  (moved, unmoved) = (order.map(row => Int(row)), range_list(0, items.size))
  prove every row: Int { unmoved.count_of(row) == Int(0 <= row < items.size) }
  prove every row: Int { moved.count_of(row) == Int(0 <= row < items.size) }
  permutation_map(moved, unmoved, row => items[row])
  prove identical(unmoved.map(row => items[row]), items)
  prove identical(moved.map(row => items[row]), order.map(row => items[row]))
}

proof fn reordering_means_the_same(before: [Rule], order: [Size], after: [Rule]) {
  require is_order_of(order, before.size) and after == order.map(row => before[row])
  claim mean_the_same(after, before)
}

proof fn reordering_decides_the_same(before: [Rule], order: [Size], after: [Rule]) {
  require is_order_of(order, before.size) and after == order.map(row => before[row])
  require keeps_deciders_on_top(order, before)
  claim decide_the_same(after, before)

  prove every point: List<Int> {
    every outcome: Text? {
      gives_first(after, point, outcome) == gives_first(before, point, outcome)
    }
  } by {
    some_row_decides(before, point)
    some_row_decides(after, point)
  }
}
