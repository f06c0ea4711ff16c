// All that's wrong with a table, and the verdict on it. This is where the proofs meet.
import big { Integer }
import unicode
import ./conflicts { Conflict, Conflicts, find_conflicts }
import ./counting { points_of, zone_is_counted }
import ./coverage { Coverage, measure }
import ./decisions { Decisions, decide }
import ./grammar { cell_allows }
import ./notation { is_invisible }
import ./reading { Reading, read_sheet }
import ./rules { Rule, clash_at, decides, has_clash, has_no_row, is_unused }
import ./sheet { Row, Sheet }
import ./standing { Standing }
import ./wording { headline }
import ./zones { combinations }

part proofs/report

// `coverage` is none if a heading can't be read, or the table is too intricate. `decisions` is
// none then too, and if the rows must agree, or are too intricate to share out.
pub data Report {
  coverage: Coverage?,
  conflicts: Conflicts,
  decisions: Decisions?,
  standing: Standing,
}

pub fn examine(meaning: Reading) -> Report {
  // Every example is among the inputs' possible values.
  claim every conflict in result.conflicts.listed {
    conflict.is_real(meaning.rules) and meaning.is_possible(conflict.example)
  }

  claim every gap in result.coverage?.gaps else [] {
    has_no_row(meaning.rules, gap.example) and meaning.is_possible(gap.example)
  }

  // However many conflicts there are, few enough are kept for a page to hold.
  claim result.conflicts.listed.size <= 10_000

  // A table is called sound just when it has no flaw, and every kind could be looked for.
  claim result.standing.is_sound() == (result.is_whole() and is_flawless(meaning))
  claim if result.coverage is not none { meaning.has_inputs() }

  // However its rows are written, a table with this few combinations is never too intricate.
  claim if meaning.has_inputs() and combinations(meaning.space().spans) <= 60_000 {
    result.is_whole()
  }

  // So what's claimed of these functions is true of the report.
  claim if meaning.policy == :must_agree {
    result.conflicts == find_conflicts(meaning.rules) and result.decisions is none
  }

  claim if meaning.policy == :first_wins {
    result.conflicts.listed.is_empty() and not result.conflicts.has_more
  }

  claim if meaning.has_inputs() {
    result.coverage == measure(meaning.space(), rules_to_compare(meaning))
  }

  claim if result.decisions is not none {
    result.decisions == decide(meaning.space(), meaning.rules)
  }

  // The rows' counts add up to the covered count, and that and the uncovered count to the total.
  claim if result.decisions is some(decided) {
    result.coverage?.tally is some(tally)
      and decided.counts.sum(count => count.value()) == tally.covered.value()
      and tally.covered.value() + tally.uncovered.value() == combinations(meaning.space().spans)
  }

  // The headline counts what's listed.
  claim result.standing.conflicts == result.conflicts.listed.size
  claim result.standing.has_more_conflicts == result.conflicts.has_more
  claim result.standing.gaps == result.coverage?.gaps.size
  claim result.standing.slips == meaning.slips.size
  claim if meaning.policy == :first_wins { result.standing.unused == result.decisions?.unused.size }
  claim result.standing.policy == meaning.policy

  is_ordered = meaning.policy == :first_wins
  compared = rules_to_compare(meaning)
  coverage = if meaning.has_inputs() { measure(meaning.space(), compared) } else { none }
  conflicts = find_conflicts(compared)
  decisions = if is_ordered and coverage is not none {
    decide(meaning.space(), meaning.rules)
  } else {
    none
  }

  standing = Standing {
    policy: meaning.policy,
    gaps: coverage?.gaps.size,
    conflicts: conflicts.listed.size,
    has_more_conflicts: conflicts.has_more,
    unused: if is_ordered { decisions?.unused.size } else { 0 },
    slips: meaning.slips.size,
  }

  // The rows' counts and the covered count were taken from rules that match the same points.
  proof count_same(
    points_of(meaning.space()),
    it => not has_no_row(compared, it.values),
    it => not has_no_row(meaning.rules, it.values),
  )

  // A conflict's example shows that the table has a flaw.
  prove if conflicts.listed.first() is some(conflict) {
    has_clash(meaning.rules, conflict.example) and meaning.is_possible(conflict.example)
  }

  Report { coverage, conflicts, decisions, standing }
}

// If the first match wins, outcomes can't clash. Without them the rules leave the very same gaps.
fn rules_to_compare(meaning: Reading) -> List<Rule> {
  claim every point: List<Int> {
    has_no_row(result, point) == has_no_row(meaning.rules, point)
  }

  claim if meaning.policy == :must_agree {
    result == meaning.rules
  } else {
    every rule in result { rule.outcome is none }
  }

  match meaning.policy {
    :must_agree => meaning.rules
    :first_wins => meaning.rules.map(rule => Rule { ..rule, outcome: none })
  }
}

// Nothing was too intricate to look for.
pub spec fn Report.is_whole(self) -> Bool {
  @coverage is not none and (@standing.policy == :must_agree or @decisions is not none)
}

pub spec fn is_flawless(meaning: Reading) -> Bool {
  rules = meaning.rules
  meaning.slips.is_empty()
    and (every point: List<Int> {
      if meaning.is_possible(point) { not has_no_row(rules, point) }
    })
    and match meaning.policy {
      :must_agree => every point: List<Int> {
        if meaning.is_possible(point) { not has_clash(rules, point) }
      }
      :first_wins => every row in 0..rules.size { not is_unused(rules, row) }
    }
}

// If the page says "Complete and consistent", then going by the text as it was typed, any possible
// inputs match some row, and all the rows that they match give the same outcome.
pub proof fn headline_can_be_trusted(typed: Sheet, point: List<Int>) {
  claim if read_sheet(typed) returns meaning
      and examine(meaning) returns found
      and headline(found.standing) == "Complete and consistent"
      and meaning.is_possible(point) {
    has_one_outcome(typed, meaning, point)
  }

  if read_sheet(typed) returns meaning
      and meaning.is_true_to(typed)
      and meaning.policy == :must_agree
      and is_flawless(meaning)
      and meaning.is_possible(point) {
    rows_agree_with_rules(typed, meaning, point)
  }
}

// If it says "Complete, and every row is used", any possible inputs match some row. Each row that
// they match has an outcome, and is the topmost match for some inputs.
pub proof fn ordered_headline_can_be_trusted(typed: Sheet, point: List<Int>) {
  claim if read_sheet(typed) returns meaning
      and examine(meaning) returns found
      and headline(found.standing) == "Complete, and every row is used"
      and meaning.is_possible(point) {
    has_only_used_rows(typed, meaning, point)
  }

  if read_sheet(typed) returns meaning
      and meaning.is_true_to(typed)
      and meaning.policy == :first_wins
      and is_flawless(meaning)
      and meaning.is_possible(point) {
    rows_are_used_as_rules_are(typed, meaning, point)
  }
}

spec fn has_only_used_rows(typed: Sheet, meaning: Reading, point: [Int]) -> Bool {
  (any row in typed.rows { applies(meaning, row, point) }) and every at in 0..typed.rows.size {
    if applies(meaning, typed.rows[at], point) {
      not is_invisible(unicode.trim(typed.rows[at].outcome)) and any other: List<Int> {
        applies(meaning, typed.rows[at], other)
          and every above in 0..at { not applies(meaning, typed.rows[above], other) }
      }
    }
  }
}

spec fn has_one_outcome(typed: Sheet, meaning: Reading, point: [Int]) -> Bool {
  any row in typed.rows {
    outcome = unicode.trim(row.outcome)
    applies(meaning, row, point) and not is_invisible(outcome) and every other in typed.rows {
      if applies(meaning, other, point) { unicode.trim(other.outcome) == outcome }
    }
  }
}

spec fn applies(meaning: Reading, row: Row, point: [Int]) -> Bool {
  not row.is_blank()
    and point.size == meaning.domains.size
    and row.cells.size == point.size
    and every at in 0..point.size { cell_allows(meaning.domains[at], row.cells[at], point[at]) }
}

// This is worked out only for the conflicts that are shown, since there may be thousands.
pub fn count_of(conflict: Conflict, meaning: Reading) -> Integer {
  require conflict.first < conflict.second < meaning.rules.size

  // It's the number of possible combinations on which the two rows disagree.
  claim if conflict.is_real(meaning.rules) {
    result.value() == points_of(meaning.space()).count(point => {
      clash_at(meaning.rules[conflict.first], meaning.rules[conflict.second], point.values)
    })
  }

  shared = meaning.rules[conflict.first].zone.intersection(meaning.rules[conflict.second].zone)
  proof if conflict.is_real(meaning.rules) {
    zone_is_counted(shared, meaning.space(), conflict.example)
  }

  shared.count()
}
