// The verdict on a table, and how many faults of each kind it has.
import ./rules { Policy }

// `gaps` or `unused` is none if the table was too intricate to look for them. `conflicts` counts
// those that are listed, and `has_more_conflicts` says that the list was cut short.
pub data Standing {
  policy: Policy,
  gaps: Size?,
  conflicts: Size,
  has_more_conflicts: Bool,
  unused: Size?,
  slips: Size,
}

// Every kind of fault was looked for, and none was found.
pub fn Standing.is_sound(self) -> Bool {
  @gaps == 0 and @conflicts == 0 and @unused == 0 and @slips == 0
}
