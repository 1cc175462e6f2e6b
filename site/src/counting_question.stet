// The one question that's asked before a save delivers ticked loads that may not all be trips.
// `dialog.confirm` has only a paragraph, and a long one opens at its end.
import widgets/dialog

// A line for each load that has a wrong tap, and for each pair.
pub data Doubts { wrong_taps: List<Text>, pairs: List<Text> }

var asked: Doubts? = none
var is_yes = false

// This needs a `CountingQuestion` to be drawn.
pub fn ask(take doubts: Doubts) -> Bool {
  @asked = doubts
  await until @asked is none
  @is_yes
}

fn answer(is_yes: Bool) {
  @is_yes = is_yes
  @asked = none
}

pub view CountingQuestion() {
  // Leaving the screen, as by the browser's Back, is a no.
  task decline_on_leaving {
    on_exit(() => answer(false))
    await until false
  }

  if @asked is some(doubts) {
    <dialog.AlertDialog
      class="confirm counting"
      aria-labelledby="counting-title"
      aria-describedby="counting-warning"
      on.close={answer(false)}
    >
      if doubts.wrong_taps.is_empty() {
        <h2 id="counting-title">"Were these separate trips?"</h2>
        <p id="counting-warning">"If not, their tonnes would count twice."</p>
      } else {
        <h2 id="counting-title">"Was each of these a trip of its own?"</h2>
        <p id="counting-warning">
          "If not, tonnes that were never hauled would count. A wrong tap can also split one trip into two queries."
        </p>
      }
      <ul class="scrolling-list" tabindex="0" aria-label="Loads in doubt">
        for i, line in doubts.wrong_taps + doubts.pairs key i { <li><p>{line}</p></li> }
      </ul>
      <div class="confirm-buttons">
        <button autofocus on.click={answer(false)}>"No, go back"</button>
        <button class="danger" on.click={answer(true)}>"Yes, count them all"</button>
      </div>
    </dialog.AlertDialog>
  }
}
