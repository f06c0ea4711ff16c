// What the page has found in the open table. It's all worked out again at each key.
import ./coverage { measure }
import ./editor
import ./merging { find_merges }
import ./rules { find_conflicts }

pub live measured = if editor.meaning.has_inputs() {
  measure(editor.meaning.space(), editor.meaning.rules)
} else {
  none
}

pub live gaps = @measured?.gaps else []
pub live conflicts = find_conflicts(editor.meaning.rules)
pub live rows_in_conflict = Set.of(@conflicts.map(it => it.first) + @conflicts.map(it => it.second))
pub live merges = find_merges(editor.meaning.rules, editor.meaning.rules.size)
