import random
import ./reading { read_sheet }
import ./rules { matching }
import ./small_tables { RulePlan, all_points, rule_of, rules_from, small_space }
import ./written_tables { table_of }

test "each point is in one share, which names the first row that matches it" (
  plans: List<RulePlan>,
) {
  listed = rules_from(plans)
  shares = share_out(small_space().zone(), listed) else panic("a small table can be shared out")
  for point in all_points() {
    expect shares.filter(share => share.zone.has(point)).map(share => share.row)
      == [matching(listed, point).first()]
  }
}

test "it gives no answer at all if it needs too many shares" {
  corner = rule_of(:between(1, 2), :between(1, 2), :anything, "on")
  expect share_out(small_space().zone(), [corner], max_shares: 2) is none
  shares =
    share_out(small_space().zone(), [corner], max_shares: 3) else panic("three shares are enough")
  expect shares.map(share => share.row) == [some(0), none, none]
}

fn share_count(inputs: Size, values: Str, rows: [List<Text>]) -> Size? {
  headings: List<Text> = ["|".repeat(inputs), List.filled(inputs, "{values}").join("|")]
  meaning = read_sheet(table_of(headings + rows.map(cells => cells.join("|") + "|on")))
  share_out(meaning.space().zone(), meaning.rules)?.size
}

test "forty alarms take a share each, whatever their order and wherever their values lie" {
  (cell, step) = (each("> 80", "40..60", "not 40..60"), each(1, 39, 7))
  rows = List.filled_by(40, row => {
    List.filled_by(40, input => if input == row * step % 40 { "{cell}" } else { "-" })
  })

  expect share_count(40, "0..100", rows) == 41
}

// The leaves of a decision tree, which asks about a random input at each fork.
fn leaves(cells: List<Text>, depth: Int, edit rng: random.Rng) -> List<List<Text>> {
  if depth == 0 { return [cells] }
  unasked = List.filled_by(cells.size, at => at).filter(at => cells[at] == "-")
  input = unasked[rng.below(unasked.size)]
  var found = List<List<Text>>()
  for answer in ["no", "yes"] {
    var next = copy cells
    next[input] = answer
    found.append(leaves(next, depth - 1, edit rng))
  }

  found
}

test "the rows of a decision tree take a share each, though they're shuffled" {
  var rng = random.new(1)
  var rows = leaves(List.filled(24, "-"), 8, edit rng)
  rng.shuffle(edit rows)
  expect share_count(24, "no, yes", rows) == 256
}
