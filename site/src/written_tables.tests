// Tables that a test writes out. Most are one of these pairs of heading lines, plus some rows.
import ./examples { from_lines }
import ./rules { Policy }
import ./sheet { Sheet }

pub const digit: List<Text> = ["A | Out", "0..9"]
pub const digit_and_switch: List<Text> = ["A | B | Out", "0..9 | off, on"]
pub const digit_and_letter: List<Text> = ["A | B | Out", "0..9 | a, b, c"]

// Takes lines as `from_lines` does. That trims each cell, so in an outcome a ␣ stands for a space.
pub fn table_of(lines: [Text], policy: Policy = :must_agree) -> Sheet {
  var typed = from_lines("Test", lines.map(line => line[..]))
  typed.policy = policy
  for row in 0..typed.rows.size {
    typed.set_text(row, typed.inputs.size, typed.rows[row].outcome.replace("␣", " "))
  }

  typed
}
