// What the rows of a table mean, and which of them contradict each other.
import json { Json }
import ./zones { Zone }

// What a table says where several of its rows match.
pub table Policy | label: Str {
  must_agree     | "Rows must agree"
  first_wins     | "First match wins"
}

pub Policy is Json

// A row whose outcome hasn't been typed yet covers its inputs, but contradicts nothing. One with a
// blank or unreadable condition matches nothing for now, but could match anything once it's mended.
pub data Rule { zone: Zone, outcome: Text?, has_bad_condition: Bool = false }

pub fn Rule.matches(self, point: [Int]) -> Bool { @zone.has(point) }

pub fn Rule.disagrees_with(self, other: Rule) -> Bool {
  @outcome is not none and other.outcome is not none and @outcome != other.outcome
}

// Two rules, by their positions, and a point that they give different outcomes for.
pub data Conflict { first: Size, second: Size, example: List<Int> }

pub spec fn clash_at(a: Rule, b: Rule, point: [Int]) -> Bool {
  a.matches(point)
    and b.matches(point)
    and a.outcome is some(one)
    and b.outcome is some(other)
    and one != other
}

pub spec fn gives(rules: [Rule], point: [Int], outcome: Text?) -> Bool {
  any rule in rules { rule.matches(point) and rule.outcome == outcome }
}

pub spec fn has_no_row(rules: [Rule], point: [Int]) -> Bool {
  every rule in rules { not rule.matches(point) }
}

// When the first match wins, the topmost row that matches a point decides it.
pub spec fn decides(rules: [Rule], row: Int, point: [Int]) -> Bool {
  0 <= row < rules.size
    and rules[row].matches(point)
    and every above in 0..row { not rules[above].matches(point) }
}

pub spec fn is_unused(rules: [Rule], row: Int) -> Bool {
  0 <= row < rules.size
    and (any point: List<Int> { rules[row].matches(point) })
    and every point: List<Int> { not decides(rules, row, point) }
}

pub spec fn gives_first(rules: [Rule], point: [Int], outcome: Text?) -> Bool {
  any row in 0..rules.size { decides(rules, row, point) and rules[row].outcome == outcome }
}

pub proof fn some_row_decides(rules: [Rule], point: [Int]) {
  spec top = rules.find_where(rule => rule.matches(point))
  claim if top is some(row) { decides(rules, row, point) } else { has_no_row(rules, point) }
  claim every outcome: Text? {
    gives_first(rules, point, outcome) == (top is some(row) and rules[row].outcome == outcome)
  }
}

pub spec fn has_clash(rules: [Rule], point: [Int]) -> Bool {
  any a in rules {
    any b in rules { clash_at(a, b, point) }
  }
}

pub spec fn Conflict.is_real(self, rules: [Rule]) -> Bool {
  @first < @second < rules.size and clash_at(rules[@first], rules[@second], @example)
}

// `has_more` says that the list was cut short. `is_in_one` has an item for each rule, even then.
pub data Conflicts { listed: List<Conflict>, has_more: Bool, is_in_one: List<Bool> }

const max_conflicts = 10_000

pub fn find_conflicts(rules: [Rule], limit: Size = max_conflicts) -> Conflicts {
  // Every conflict comes with inputs that match both of its rows, whose outcomes differ.
  claim every conflict in result.listed { conflict.is_real(rules) }
  claim result.listed.size <= limit and are_in_order(result.listed)

  // No two rows contradict each other without being reported, unless the list is full.
  claim result.has_more == not is_complete(rules, result.listed)
  claim if result.has_more { result.listed.size == limit }

  // However many there are, just the rows that are in a conflict are marked.
  claim marks_the_clashing(result.is_in_one, rules)

  var listed = List<Conflict>()
  for second, later in rules {
    // Every pair of earlier rules has been dealt with.
    invariant every b in 0..second {
      every a in 0..b { is_accounted_for(rules, listed, a, b) }
    }

    for first in 0..second {
      // Those pairs stay dealt with.
      invariant every b in 0..second {
        every a in 0..b { is_accounted_for(rules, listed, a, b) }
      }

      // And this rule has been compared with each one before `first`.
      invariant every a in 0..first { is_accounted_for(rules, listed, a, second) }
      invariant every conflict in listed { conflict.comes_before(first, second) }

      if not rules[first].disagrees_with(later) { continue }
      example = rules[first].zone.shared_with(later.zone) else continue
      if listed.size == limit {
        return Conflicts { listed, has_more: true, is_in_one: find_clashing(rules) }
      }

      listed.push(Conflict { first, second, example })
    }
  }

  Conflicts { is_in_one: marks_from(listed, rules), listed, has_more: false }
}

spec fn marks_the_clashing(marks: [Bool], rules: [Rule]) -> Bool {
  marks.size == rules.size and every row in 0..rules.size {
    marks[row] == any other in rules { clash(rules[row], other) }
  }
}

fn find_clashing(rules: [Rule]) -> List<Bool> {
  claim marks_the_clashing(result, rules)

  rules.map(
    rule => rules.any(other => rule.disagrees_with(other) and rule.zone.overlaps(other.zone))
  )
}

// With the whole list at hand, the rules needn't be compared again.
fn marks_from(listed: [Conflict], rules: [Rule]) -> List<Bool> {
  proved require is_complete(rules, listed) and every conflict in listed { conflict.is_real(rules) }
  claim marks_the_clashing(result, rules)

  var marks = rules.map(_ => false)
  for at, conflict in listed {
    invariant marks.size == rules.size and every row in 0..rules.size {
      marks[row] == any done in listed[..at] { done.first == row or done.second == row }
    }

    marks[conflict.first] = true
    marks[conflict.second] = true
  }

  marks
}

spec fn clash(a: Rule, b: Rule) -> Bool {
  any point: List<Int> { clash_at(a, b, point) }
}

// So no pair is listed twice.
spec fn are_in_order(listed: [Conflict]) -> Bool {
  every later in 0..listed.size {
    every earlier in 0..later {
      listed[earlier].comes_before(listed[later].first, listed[later].second)
    }
  }
}

spec fn Conflict.comes_before(self, first: Int, second: Int) -> Bool {
  @second < second or (@second == second and @first < first)
}

spec fn is_complete(rules: [Rule], listed: [Conflict]) -> Bool {
  every second in 0..rules.size {
    every first in 0..second { is_accounted_for(rules, listed, first, second) }
  }
}

// The pair is either listed, or has no point at which it clashes.
pub spec fn is_accounted_for(rules: [Rule], listed: [Conflict], first: Int, second: Int) -> Bool {
  require 0 <= first < second < rules.size

  (any conflict in listed { conflict.first == first and conflict.second == second })
    or every point: List<Int> { not clash_at(rules[first], rules[second], point) }
}

// Returns the positions of the rules that match a point.
pub fn matching(rules: [Rule], point: [Int]) -> List<Size> {
  claim result
    == range_list(0, rules.size).filter(at => 0 <= at < rules.size and rules[at].matches(point))
  claim if result.first() is some(top) { decides(rules, top, point) }

  var found = List<Size>()
  for at, rule in rules {
    if rule.matches(point) { found.push(at) }
  }

  found
}

// Returns what the table says for a point, with each outcome once.
pub fn outcomes_at(rules: [Rule], point: [Int]) -> List<Text> {
  claim every outcome: Text { result.has(outcome) == gives(rules, point, outcome) }

  // "Try" shows a conflict just where there is one.
  claim (result.size > 1) == has_clash(rules, point)

  var outcomes = Set<Text>()
  for at, rule in rules {
    invariant every outcome: Text { outcomes.has(outcome) == gives(rules[..at], point, outcome) }

    if rule.matches(point) and rule.outcome is some(outcome) { _ = outcomes.add(outcome) }
  }

  found = outcomes.keys()
  prove every outcome: Text { found.has(outcome) == gives(rules, point, outcome) }

  prove every rule in rules {
    if rule.matches(point) and rule.outcome is some(outcome) { found.has(outcome) }
  }

  found
}
