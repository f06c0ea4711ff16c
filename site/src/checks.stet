// What the page has found in the open table. It's all worked out again at each key.
import ./editor
import ./merge_search { find_merges }
import ./report { examine }

live found = examine(editor.meaning)

pub live standing = @found.standing
pub live measured = @found.coverage
pub live gaps = @measured?.gaps else []
pub live conflicts = @found.conflicts.listed
pub live is_row_in_conflict = @found.conflicts.is_row_in_conflict
pub live decided = @found.decisions
pub live unused = @decided?.unused else []
pub live unused_rows = Set.of(@unused.map(it => it.row))
pub live merges = find_merges(editor.meaning.rules, editor.typed.policy)
