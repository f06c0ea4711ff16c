// Finds the rows that contradict each other.
import ./rules { Rule, clash_at }

// Pairs of rows can run to many millions, and a page that kept them all would crash.
const max_conflicts = 10_000

// Two rules, by their positions, and a point that they give different outcomes for.
pub data Conflict { first: Size, second: Size, example: List<Int> }

pub spec fn Conflict.is_real(self, rules: [Rule]) -> Bool {
  @first < @second < rules.size and clash_at(rules[@first], rules[@second], @example)
}

pub data Conflicts {
  listed: List<Conflict>,
  has_more: Bool,                  // The list was cut short at the limit.
  is_row_in_conflict: List<Bool>,  // This has an item for each row, whatever is listed.
}

pub fn find_conflicts(rules: [Rule], limit: Size = max_conflicts) -> Conflicts {
  // Every conflict comes with inputs that match both of its rows, whose outcomes differ.
  claim every conflict in result.listed { conflict.is_real(rules) }
  claim result.listed.size <= limit and are_in_order(result.listed)

  // No two rows contradict each other without being reported, unless the list is full.
  claim result.has_more == not is_complete(rules, result.listed)
  claim if result.has_more { result.listed.size == limit }

  // However many there are, just the rows that are in a conflict are marked.
  claim marks_the_clashing(result.is_row_in_conflict, rules)

  var listed = List<Conflict>()
  for second, later in rules {
    // Every pair of earlier rules has been dealt with.
    invariant every b in 0..second {
      every a in 0..b { is_accounted_for(rules, listed, a, b) }
    }

    for first in 0..second {
      // Those pairs stay dealt with.
      invariant every b in 0..second {
        every a in 0..b { is_accounted_for(rules, listed, a, b) }
      }

      // And this rule has been compared with each one before `first`.
      invariant every a in 0..first { is_accounted_for(rules, listed, a, second) }
      invariant every conflict in listed { conflict.comes_before(first, second) }

      if not rules[first].disagrees_with(later) { continue }
      example = rules[first].zone.shared_with(later.zone) else continue
      if listed.size == limit {
        return Conflicts { listed, has_more: true, is_row_in_conflict: marks_by_comparing(rules) }
      }

      listed.push(Conflict { first, second, example })
    }
  }

  Conflicts { is_row_in_conflict: marks_from_list(listed, rules), listed, has_more: false }
}

spec fn marks_the_clashing(marks: [Bool], rules: [Rule]) -> Bool {
  marks.size == rules.size and every row in 0..rules.size {
    marks[row] == any other in rules { clash(rules[row], other) }
  }
}

// Once the list is cut short, it no longer shows which rows are in a conflict.
fn marks_by_comparing(rules: [Rule]) -> List<Bool> {
  claim marks_the_clashing(result, rules)

  rules.map(
    rule => rules.any(other => rule.disagrees_with(other) and rule.zone.overlaps(other.zone))
  )
}

// With the whole list at hand, the rules needn't be compared again.
fn marks_from_list(listed: [Conflict], rules: [Rule]) -> List<Bool> {
  proved require is_complete(rules, listed) and every conflict in listed { conflict.is_real(rules) }
  claim marks_the_clashing(result, rules)

  var marks = rules.map(_ => false)
  for at, conflict in listed {
    invariant marks.size == rules.size and every row in 0..rules.size {
      marks[row] == any done in listed[..at] { done.first == row or done.second == row }
    }

    marks[conflict.first] = true
    marks[conflict.second] = true
  }

  marks
}

spec fn clash(a: Rule, b: Rule) -> Bool {
  any point: List<Int> { clash_at(a, b, point) }
}

// So no pair is listed twice.
spec fn are_in_order(listed: [Conflict]) -> Bool {
  every later in 0..listed.size {
    every earlier in 0..later {
      listed[earlier].comes_before(listed[later].first, listed[later].second)
    }
  }
}

spec fn Conflict.comes_before(self, first: Int, second: Int) -> Bool {
  @second < second or (@second == second and @first < first)
}

spec fn is_complete(rules: [Rule], listed: [Conflict]) -> Bool {
  every second in 0..rules.size {
    every first in 0..second { is_accounted_for(rules, listed, first, second) }
  }
}

// The pair is either listed, or has no point at which it clashes.
pub spec fn is_accounted_for(rules: [Rule], listed: [Conflict], first: Int, second: Int) -> Bool {
  require 0 <= first < second < rules.size

  (any conflict in listed { conflict.first == first and conflict.second == second })
    or every point: List<Int> { not clash_at(rules[first], rules[second], point) }
}
