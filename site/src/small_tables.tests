// Generated tables with three inputs, which are small enough to check at every point.
import ./rules { Rule }
import ./sheet { Input, Sheet }
import ./values { Span, Values }
import ./zones { Block, Zone }

pub type Small = Int where 0 <= it <= 3
pub type CellPlan = anything | between(Small, Small) | either(Small, Small)
pub data RulePlan { a: CellPlan, b: CellPlan, c: CellPlan, is_on: Bool? }

pub fn small_space() -> Block { Block { spans: List.filled(3, Span { low: 0, high: 3 }) } }

pub fn all_points() -> List<List<Int>> { List.filled_by(64, n => [n / 16, n / 4 % 4, n % 4]) }

fn cell_from(plan: CellPlan) -> Values {
  match plan {
    :anything => Values.from(Span { low: 0, high: 3 })
    :between(a, b) => Values.from(Span { low: min(a, b), high: max(a, b) })
    :either(a, b) => Values.from(Span.only(a)).plus(Span.only(b))
  }
}

pub fn rule_of(a: CellPlan, b: CellPlan, c: CellPlan, take outcome: Text?) -> Rule {
  Rule { zone: Zone { cells: [cell_from(a), cell_from(b), cell_from(c)] }, outcome }
}

pub fn rules_from(plans: [RulePlan]) -> List<Rule> {
  plans.map(plan => rule_of(plan.a, plan.b, plan.c, plan.is_on.map(is_on => "{is_on}")))
}

// The same table, as someone would type it.
pub fn sheet_from(plans: [RulePlan]) -> Sheet {
  var typed = Sheet("Small", List.filled(3, Input { name: "", values: "0..3" }), "")
  for plan in plans {
    cells = [plan.a, plan.b, plan.c].map(cell => match cell {
      :anything => "-"
      :between(a, b) => "{min(a, b)}..{max(a, b)}"
      :either(a, b) => "{a}, {b}"
    })

    typed.add_row(cells, plan.is_on.map(is_on => "{is_on}") else "")
  }

  typed
}
