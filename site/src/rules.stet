// What the rows of a table mean.
import json { Json }
import ./zones { Zone }

// What a table says where several of its rows match.
pub table Policy | label: Str {
  must_agree     | "Rows must agree"
  first_wins     | "First match wins"
}

pub Policy is Json

// A row whose outcome hasn't been typed yet covers its inputs, but contradicts nothing. One with a
// blank or unreadable condition matches nothing for now, but could match anything once it's mended.
pub data Rule { zone: Zone, outcome: Text?, has_bad_condition: Bool = false }

pub fn Rule.matches(self, point: [Int]) -> Bool { @zone.has(point) }

pub fn Rule.disagrees_with(self, other: Rule) -> Bool {
  @outcome is not none and other.outcome is not none and @outcome != other.outcome
}

pub spec fn clash_at(a: Rule, b: Rule, point: [Int]) -> Bool {
  a.matches(point)
    and b.matches(point)
    and a.outcome is some(one)
    and b.outcome is some(other)
    and one != other
}

pub spec fn gives(rules: [Rule], point: [Int], outcome: Text?) -> Bool {
  any rule in rules { rule.matches(point) and rule.outcome == outcome }
}

pub spec fn has_no_row(rules: [Rule], point: [Int]) -> Bool {
  every rule in rules { not rule.matches(point) }
}

// When the first match wins, the topmost row that matches a point decides it.
pub spec fn decides(rules: [Rule], row: Int, point: [Int]) -> Bool {
  0 <= row < rules.size
    and rules[row].matches(point)
    and every above in 0..row { not rules[above].matches(point) }
}

pub spec fn is_unused(rules: [Rule], row: Int) -> Bool {
  0 <= row < rules.size
    and (any point: List<Int> { rules[row].matches(point) })
    and every point: List<Int> { not decides(rules, row, point) }
}

pub spec fn gives_first(rules: [Rule], point: [Int], outcome: Text?) -> Bool {
  any row in 0..rules.size { decides(rules, row, point) and rules[row].outcome == outcome }
}

pub proof fn some_row_decides(rules: [Rule], point: [Int]) {
  spec top = rules.find_where(rule => rule.matches(point))
  claim if top is some(row) { decides(rules, row, point) } else { has_no_row(rules, point) }
  claim every outcome: Text? {
    gives_first(rules, point, outcome) == (top is some(row) and rules[row].outcome == outcome)
  }
}

pub spec fn has_clash(rules: [Rule], point: [Int]) -> Bool {
  any a in rules {
    any b in rules { clash_at(a, b, point) }
  }
}

// Every point gets the same outcomes from both tables. So a gap stays a gap, and a conflict stays a
// conflict.
pub spec fn mean_the_same(a: [Rule], b: [Rule]) -> Bool {
  every point: List<Int> {
    every outcome: Text? { gives(a, point, outcome) == gives(b, point, outcome) }
  }
}

// The topmost match has the same outcome in both tables, or neither has a match.
pub spec fn decide_the_same(a: [Rule], b: [Rule]) -> Bool {
  every point: List<Int> {
    every outcome: Text? {
      gives_first(a, point, outcome) == gives_first(b, point, outcome)
    }
  }
}

// Returns the positions of the rules that match a point.
pub fn matching(rules: [Rule], point: [Int]) -> List<Size> {
  claim result
    == range_list(0, rules.size).filter(at => 0 <= at < rules.size and rules[at].matches(point))
  claim if result.first() is some(top) { decides(rules, top, point) }

  var found = List<Size>()
  for at, rule in rules {
    if rule.matches(point) { found.push(at) }
  }

  found
}

// Returns what the table says for a point, with each outcome once.
pub fn outcomes_at(rules: [Rule], point: [Int]) -> List<Text> {
  claim every outcome: Text { result.has(outcome) == gives(rules, point, outcome) }

  // "Try" shows a conflict just where there is one.
  claim (result.size > 1) == has_clash(rules, point)

  var outcomes = Set<Text>()
  for at, rule in rules {
    invariant every outcome: Text { outcomes.has(outcome) == gives(rules[..at], point, outcome) }

    if rule.matches(point) and rule.outcome is some(outcome) { _ = outcomes.add(outcome) }
  }

  found = outcomes.keys()
  prove every outcome: Text { found.has(outcome) == gives(rules, point, outcome) }

  prove every rule in rules {
    if rule.matches(point) and rule.outcome is some(outcome) { found.has(outcome) }
  }

  found
}
