// Writes the cells of a row that the page makes. None of this is proved, so whatever changes the
// table reads the new text back.
import ./notation { Domain }
import ./rules { Rule }
import ./sheet { Row }
import ./zones { Zone }

// The cells of a row that matches just this zone.
pub fn cell_texts(zone: Zone, domains: [Domain]) -> List<Text> {
  List.filled_by(domains.size, column => domains[column].cell_text(zone.cells[column]))
}

// The same, for a row that's made from others. `sources` are their positions in `rows`, and in the
// `rules` that those were read as. A cell is spelled as in the first source that has the same
// values there, so "<= 4" doesn't turn into "-20..4".
pub fn cell_texts_from(
  sources: [Size],
  zone: Zone,
  domains: [Domain],
  rows: [Row],
  rules: [Rule],
) -> List<Text> {
  List.filled_by(domains.size, column => {
    cell = zone.cells[column]
    same = sources.first_where(row => rules[row].zone.cells[column] == cell)
    if same is some(row) { rows[row].cells[column] } else { domains[column].cell_text(cell) }
  })
}
