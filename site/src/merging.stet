// Combines two rules into one, where that makes no difference to any input.
import ./rules { Policy, Rule, decide_the_same, gives_first, mean_the_same, some_row_decides }
import ./zones { Zone }

part proofs/merging

// Returns a zone that has exactly the points of both, if they differ in only one input, or one of
// them lies inside the other.
pub fn join(a: Zone, b: Zone) -> Zone? {
  claim if result is some(both) {
    every point: List<Int> { both.has(point) == (a.has(point) or b.has(point)) }
  }

  if a.cells.size != b.cells.size { return none }
  if every at in 0..a.cells.size { a.cells[at].includes(b.cells[at]) } { return a }
  if every at in 0..a.cells.size { b.cells[at].includes(a.cells[at]) } { return b }

  input = try only_difference(a, b)
  var cells = copy a.cells
  cells[input] = a.cells[input].union(b.cells[input])
  Zone { cells }
}

fn only_difference(a: Zone, b: Zone) -> Size? {
  require a.cells.size == b.cells.size
  claim if result is some(input) {
    input < a.cells.size
      and every at in 0..a.cells.size { at == input or a.cells[at] == b.cells[at] }
  }

  var found: Size? = none
  for at, cell in a.cells {
    invariant every done in 0..at { found == done or a.cells[done] == b.cells[done] }

    if cell == b.cells[at] { continue }
    if found is not none { return none }
    found = at
  }

  found
}

// Two rules are rivals if, when the first match wins, swapping them could change an outcome. Either
// they overlap with different outcomes, or one has a bad condition and could come to do so.
pub fn are_rivals(a: Rule, b: Rule) -> Bool {
  a.has_bad_condition or b.has_bad_condition or (a.outcome != b.outcome and a.zone.overlaps(b.zone))
}

spec fn is_finished(rule: Rule) -> Bool { rule.outcome is not none and not rule.has_bad_condition }

// Two rules, by their positions, and the one that can replace them. It takes the place of `kept`.
pub data Merge { first: Size, second: Size, kept: Size, rule: Rule }

pub fn Merge.dropped(self) -> Size {
  if @kept == @first { @second } else { @first }
}

// The new rule says just what the two did. Neither of those is half typed: swallowing such a row
// would change no outcome, but would lose its text.
pub spec fn Merge.is_faithful(self, rules: [Rule]) -> Bool {
  @first < @second < rules.size
    and (@kept == @first or @kept == @second)
    and is_finished(rules[@first])
    and is_finished(rules[@second])
    and rules[@first].outcome == @rule.outcome
    and rules[@second].outcome == @rule.outcome
    and every point: List<Int> {
      @rule.matches(point) == (rules[@first].matches(point) or rules[@second].matches(point))
    }
}

// No rule between the two is a rival of the dropped one. This says so point by point, and without
// `are_rivals`, so that a slip there would be caught.
spec fn Merge.passes_no_rival(self, rules: [Rule]) -> Bool {
  @first < @second < rules.size and every at in @first + 1..@second {
    not rules[at].has_bad_condition and every point: List<Int> {
      if rules[at].matches(point) and rules[@dropped()].matches(point) {
        rules[at].outcome == @rule.outcome
      }
    }
  }
}

pub spec fn Merge.is_allowed(self, rules: [Rule], policy: Policy) -> Bool {
  @is_faithful(rules)
    and if policy == :must_agree { @kept == @first } else { @passes_no_rival(rules) }
}

pub spec fn Merge.applied_to(self, rules: [Rule]) -> [Rule] {
  require @first < @second < rules.size and (@kept == @first or @kept == @second)

  rules.with_item_at(@kept, @rule).without(@dropped())
}

// Whatever the rows with bad conditions turn out to say, the merge will have changed no outcome.
pub proof fn merge_outlasts_mending(rules: [Rule], mended: [Rule], first: Size, second: Size) {
  require mended.size == rules.size
  require every at in 0..rules.size { rules[at].has_bad_condition or mended[at] == rules[at] }
  claim if merge_of(rules, first, second, :first_wins) returns some(merge) {
    decide_the_same(merge.applied_to(mended), mended)
  }

  if merge_of(rules, first, second, :first_wins) returns some(merge) {
    merge_decides_the_same(merge, mended, merge.applied_to(mended))
  }
}

// A row that's still being typed is left alone.
fn combine(a: Rule, b: Rule) -> Rule? {
  if a.outcome is none or a.outcome != b.outcome { return none }
  if a.has_bad_condition or b.has_bad_condition { return none }
  Rule { zone: try join(a.zone, b.zone), outcome: a.outcome }
}

// The two can be combined, and if the first match wins, one of them has no rival between them.
pub spec fn can_merge(rules: [Rule], first: Int, second: Int, policy: Policy) -> Bool {
  0 <= first < second < rules.size
    and combine(rules[first], rules[second]) is not none
    and (policy == :must_agree
      or (every at in first + 1..second { not are_rivals(rules[at], rules[second]) })
      or every at in first + 1..second { not are_rivals(rules[at], rules[first]) })
}

// Returns the merge of two rules, or none if they can't be merged.
pub fn merge_of(rules: [Rule], first: Size, second: Size, policy: Policy) -> Merge? {
  claim (result is not none) == can_merge(rules, first, second, policy)
  claim if result is some(merge) {
    merge.first == first and merge.second == second and merge.is_allowed(rules, policy)
  }

  if not (first < second < rules.size) { return none }
  rule = try combine(rules[first], rules[second])

  // A rival is usually close to its rule, so each search starts from there.
  between = rules[first + 1..second]
  if policy == :must_agree or between.find_last_where(it => are_rivals(it, rules[second])) is none {
    Merge { first, second, kept: first, rule }
  } else if between.find_where(it => are_rivals(it, rules[first])) is none {
    Merge { first, second, kept: second, rule }
  } else {
    none
  }
}

pub spec fn has_nothing_to_merge(rules: [Rule], policy: Policy) -> Bool {
  every second in 0..rules.size {
    every first in 0..second { merge_of(rules, first, second, policy) is none }
  }
}

// Both Merge and Merge all change the rules by this.
pub fn Merge.make(self, edit rules: List<Rule>, policy: Policy) {
  proved require @is_allowed(rules, policy)
  claim rules == @applied_to(old rules) and rules.size == (old rules).size - 1
  claim mean_the_same(rules, old rules)
  claim if policy == :first_wins { decide_the_same(rules, old rules) }

  spec before = rules
  rules[@kept] = @rule
  _ = rules.remove(@dropped())
  proof if policy == :first_wins { merge_decides_the_same(self, before, rules) }
}
