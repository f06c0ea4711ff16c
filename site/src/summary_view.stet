// The verdict on the whole table, and its counts.
import big { Integer }
import icons { Icon }
import ./checks
import ./editor
import ./regions { Tally }
import ./wording { count_text, headline }

pub view Summary() {
  <section class="panel summary" class.sound={checks.standing.is_sound()} aria-label="Summary">
    <h2 aria-live="polite">
      if checks.standing.is_sound() { <Icon name={icons.badge_check}/> }
      if editor.meaning.has_inputs() {
        {headline(checks.standing)}
      } else {
        "An input needs its values"
      }
    </h2>
    if checks.measured is some(found) {
      <Counts tally={found.tally}/>
      if checks.standing.unused is none {
        <p class="hint">
          "These rows cut the inputs into too many regions to count what each decides, so some may "
          "be unused. Gaps are still all found. Try splitting the table in two."
        </p>
      }
    } else if editor.meaning.has_inputs() {
      <p class="hint">
        "These rows cut the inputs into too many regions, so there may be gaps that aren't shown. "
        match editor.typed.policy {
          :must_agree
            if checks.standing.has_more_conflicts => "Every row in a conflict is still marked. "
          :must_agree => "Conflicts are still all found. "
          :first_wins => "Some rows may be unused too. "
        }
        "Try splitting the table in two."
      </p>
    }
  </section>
}

view Counts(tally: Tally) {
  <div class="shares" aria-hidden="true">
    <BarSegment kind="covered" count={tally.covered.sub(tally.conflicting)} total={tally.total}/>
    <BarSegment kind="conflict" count={tally.conflicting} total={tally.total}/>
    <BarSegment kind="gap" count={tally.uncovered} total={tally.total}/>
  </div>
  <dl class="sum">
    <div><dt>"Covered"</dt><dd>{count_text(tally.covered)}</dd></div>
    <div><dt>"Uncovered"</dt><dd>"+ {count_text(tally.uncovered)}"</dd></div>
    <div><dt>"All combinations"</dt><dd>"= {count_text(tally.total)}"</dd></div>
  </dl>
  if not tally.conflicting.is_zero() {
    <p class="hint">"Rows disagree on {count_text(tally.conflicting)} of those covered."</p>
  }
}

// One kind's part of the bar above the counts.
view BarSegment(kind: Literal, count: Integer, total: Integer) {
  if count.is_zero() { return }

  fraction = count.divide_to_float(total) else return

  <span class="fill {kind}" style.width="{fraction * 100.0}%"></span>
}
