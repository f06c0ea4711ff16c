// Generated tables with three inputs, which are small enough to check at every point.
import ./rules { Rule }
import ./sheet { Input, Sheet }
import ./values { Span, Values }
import ./zones { Block, Zone }

pub type Small = Int where 0 <= it <= 3
pub type CellPlan = anything | between(Small, Small) | either(Small, Small)
pub data RulePlan { a: CellPlan, b: CellPlan, c: CellPlan, is_on: Bool? }

pub fn small_space() -> Block { Block { spans: List.filled(3, Span { low: 0, high: 3 }) } }

pub fn all_points() -> List<List<Int>> { List.filled_by(64, n => [n / 16, n / 4 % 4, n % 4]) }

fn cell_from(plan: CellPlan) -> Values {
  match plan {
    :anything => Values.from(Span { low: 0, high: 3 })
    :between(a, b) => Values.from(Span { low: min(a, b), high: max(a, b) })
    :either(a, b) => Values.from(Span.only(a)).plus(Span.only(b))
  }
}

pub fn rule_of(a: CellPlan, b: CellPlan, c: CellPlan, take outcome: Text?) -> Rule {
  Rule { zone: Zone { cells: [cell_from(a), cell_from(b), cell_from(c)] }, outcome }
}

pub fn rules_from(plans: [RulePlan]) -> List<Rule> {
  plans.map(plan => rule_of(plan.a, plan.b, plan.c, plan.is_on.map(is_on => "{is_on}")))
}

// The same table, as someone would type it.
pub fn sheet_from(plans: [RulePlan]) -> Sheet {
  var typed = Sheet("Small", List.filled(3, Input { name: "", values: "0..3" }), "")
  for plan in plans {
    cells = [plan.a, plan.b, plan.c].map(cell => match cell {
      :anything => "-"
      :between(a, b) => "{min(a, b)}..{max(a, b)}"
      :either(a, b) => "{a}, {b}"
    })

    typed.add_row(cells, plan.is_on.map(is_on => "{is_on}") else "")
  }

  typed
}

// Rows with no mistakes, and up to four outcomes. One whose outcome is none is wholly blank.
pub type FinishedRows = List<(CellPlan, CellPlan, Small?)> where it.size <= 10

// Spaces after the outcome tell the rows apart.
pub fn finished_sheet(rows: FinishedRows) -> Sheet {
  var typed = sheet_from(rows.map(((a, b, _)) => RulePlan { a, b, c: :anything, is_on: none }))
  for at, row in rows {
    if row.2 is some(outcome) {
      typed.set_text(at, 3, "{outcome}" + " ".repeat(at))
    } else {
      for column in 0..3 { typed.set_text(at, column, "") }
    }
  }

  typed
}

// What the topmost match gives for each point. That's "?" if it has no outcome yet.
pub fn first_outcomes(listed: [Rule]) -> List<Text> {
  all_points().map(point => {
    listed.first_where(rule => rule.matches(point)).map(rule => rule.outcome else "?") else "gap"
  })
}
