// Why what's true of the rules is true of the typed rows.
part of report

proof fn rows_agree_with_rules(typed: Sheet, meaning: Reading, point: List<Int>) {
  require meaning.is_true_to(typed) and is_flawless(meaning) and meaning.is_possible(point)
  require meaning.policy == :must_agree
  claim has_one_outcome(typed, meaning, point)

  rules = meaning.rules
  prove every at in 0..rules.size {
    rules[at].matches(point) == applies(meaning, typed.rows[at], point)
      and if rules[at].matches(point) {
        rules[at].outcome == unicode.trim(typed.rows[at].outcome)
          and not is_invisible(unicode.trim(typed.rows[at].outcome))
      }
  }

  prove not has_no_row(rules, point) and not has_clash(rules, point)
  if rules.find_where(rule => rule.matches(point)) is some(first) {
    prove every at in 0..rules.size {
      if applies(meaning, typed.rows[at], point) {
        not clash_at(rules[first], rules[at], point)
          and unicode.trim(typed.rows[at].outcome) == unicode.trim(typed.rows[first].outcome)
      }
    }
  }
}

proof fn rows_are_used_as_rules_are(typed: Sheet, meaning: Reading, point: List<Int>) {
  require meaning.is_true_to(typed) and is_flawless(meaning) and meaning.is_possible(point)
  require meaning.policy == :first_wins
  claim has_only_used_rows(typed, meaning, point)

  rules = meaning.rules
  prove every other: List<Int> {
    every at in 0..rules.size {
      rules[at].matches(other) == applies(meaning, typed.rows[at], other)
    }
  }

  prove not has_no_row(rules, point)
  prove every at in 0..rules.size {
    if rules[at].matches(point) {
      not is_invisible(unicode.trim(typed.rows[at].outcome))
        and any other: List<Int> { decides(rules, at, other) }
    }
  } by {
    prove not is_unused(rules, at)
  }
}
