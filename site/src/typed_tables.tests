// Generated tables in every spelling, and what they mean by README.md. This shares no code with the
// page's reader.
import ./sheet { Input, Sheet }

// Level runs from -2 to 2, so some of these lie outside it.
pub type Number = Int where -3 <= it <= 3
pub type Spelling = Int where 0 <= it <= 6
pub type Comparison = equal | less | at_most | more | at_least
pub type Term = compared(Comparison, Number) | between(Number, Number)
pub type Mode = off | eco | top_speed
pub type Outcome = heat | cool | missing

pub data Listed<Item> { first: Item, second: Item?, is_negated: Bool }

// A cell that's none has a dash.
pub data Line { level: Listed<Term>?, mode: Listed<Mode>?, outcome: Outcome, spelling: Spelling }
pub type Lines = List<Line> where it.size <= 6

pub fn all_inputs() -> List<List<Int>> { List.filled_by(15, n => [n / 3 - 2, n % 3]) }

fn pick(spelling: Spelling, options: [Str]) -> Text { options[spelling % options.size] }

fn number_text(number: Number, spelling: Spelling) -> Text {
  if number < 0 { "{pick(spelling, ["-", "−"])}{-number}" } else { "{number}" }
}

fn term_text(term: Term, spelling: Spelling) -> Text {
  match term {
    :between(a, b) => number_text(min(a, b), spelling)
      + pick(spelling, ["..", "-", " to ", " .. ", "–", "…", " - "])
      + number_text(max(a, b), spelling)
    :compared(comparison, number) => sign_text(comparison, spelling) + number_text(number, spelling)
  }
}

fn sign_text(comparison: Comparison, spelling: Spelling) -> Text {
  match comparison {
    :equal => pick(spelling, ["", "", "= "])
    :less => pick(spelling, ["<", "< "])
    :at_most => pick(spelling, ["<=", "<= ", "≤"])
    :more => pick(spelling, ["> ", ">"])
    :at_least => pick(spelling, ["≥ ", ">=", ">= "])
  }
}

fn mode_text(mode: Mode, spelling: Spelling) -> Text {
  match mode {
    :off => pick(spelling, ["off", "OFF"])
    :eco => pick(spelling, ["Éco", "éco", "ÉCO"])
    :top_speed => pick(spelling, ["top speed", "Top Speed"])
  }
}

fn cell_text<Item: Copy>(cell: Listed<Item>?, spelling: Spelling, write: fn(Item) -> Text) -> Text {
  listed = cell else return pick(spelling, ["-", " - ", "*", "–", "—", "−"])
  var text = write(listed.first)
  if listed.second is some(item) {
    text.add(pick(spelling, [", ", ",", " ,\u{a0}"]) + write(item))
  }

  if spelling == 5 { text.add(",") }
  if not listed.is_negated { return text }
  pick(spelling, ["not ", "!= ", "/=", "<>", "≠ ", " NOT ", "¬"]) + text
}

pub fn typed_from(lines: [Line]) -> Sheet {
  inputs: List<Input> = [
    Input { name: "Level", values: "-2..2" },
    Input { name: "Mode", values: "off, Éco, top speed" },
  ]
  var typed = Sheet("Drawn", inputs, "Action")
  for line in lines {
    level = cell_text(line.level, line.spelling, term => term_text(term, line.spelling))
    mode = cell_text(line.mode, line.spelling, item => mode_text(item, line.spelling))
    outcome = if line.outcome == :missing { "" } else { line.outcome.name }
    typed.add_row([level, mode], " ".repeat(line.spelling % 3) + outcome)
  }

  typed
}

fn term_allows(term: Term, level: Int) -> Bool {
  match term {
    :between(a, b) => a <= level <= b or b <= level <= a
    :compared(:equal, number) => level == number
    :compared(:less, number) => level < number
    :compared(:at_most, number) => level <= number
    :compared(:more, number) => level > number
    :compared(:at_least, number) => level >= number
  }
}

fn allows<Item: Copy>(cell: Listed<Item>?, is_met: fn(Item) -> Bool) -> Bool {
  listed = cell else return true
  (is_met(listed.first) or (listed.second is some(item) and is_met(item))) != listed.is_negated
}

fn is_comparison(term: Term) -> Bool { term is :compared(comparison, _) and comparison != :equal }

fn has_unclear_comma(listed: Listed<Term>) -> Bool {
  second = listed.second else return false
  (listed.is_negated or is_comparison(listed.first) or is_comparison(second))
    and any level in -2..=2 {
      term_allows(listed.first, level) and term_allows(second, level)
    }
}

// It's a mistake for a term, or a whole cell, to allow no possible value, and for a comma to stand
// where "and" would make sense.
pub fn Line.has_bad_level(self) -> Bool {
  listed = @level else return false
  terms: List<Term> = [listed.first, listed.second else listed.first]
  terms.any(term => every level in -2..=2 { not term_allows(term, level) })
    or every level in -2..=2 { not allows(@level, term => term_allows(term, level)) }
    or has_unclear_comma(listed)
}

pub fn Line.matches(self, point: [Int]) -> Bool {
  not @has_bad_level()
    and allows(@level, term => term_allows(term, point[0]))
    and allows(@mode, mode => Int(mode) == point[1])
}

pub fn Line.clashes_with(self, other: Line, point: [Int]) -> Bool {
  @matches(point)
    and other.matches(point)
    and (@outcome, other.outcome) is (:heat, :cool) | (:cool, :heat)
}
