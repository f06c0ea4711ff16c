// Why the rows' pieces, taken together, say what the rows did.
part of spelling

proof fn pieces_spell_out(pieces: [Rule], before: [Rule]) {
  require every piece in pieces { gives_only_what_wins(piece, before) }
  require every point: List<Int> {
    every row in 0..before.size {
      if decides(before, row, point) { not has_no_row(pieces, point) }
    }
  }

  claim spells_out(pieces, before)

  prove every point: List<Int> {
    (every outcome: Text? {
      gives(pieces, point, outcome) == gives_first(before, point, outcome)
    })
      and has_no_row(pieces, point) == has_no_row(before, point)
      and not has_clash(pieces, point)
  } by {
    some_row_decides(before, point)
  }
}
