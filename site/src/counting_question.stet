// What a foreman is asked before a ruling delivers loads that may not all be trips of their own.
import widgets/dialog
import ../../share/pair_warnings
import ../../src/loads { ShownLoad }
import ../../src/rulings { Evidence }
import ./wording

// Those of a load's pairs that are delivered, or would be by the same save.
pub fn counted_with(paired: [ShownLoad], saved_with: [Evidence]) -> List<ShownLoad> {
  paired.filter(other => {
    pair_warnings.other_would_count(other.latest.step.status(), has_load(saved_with, other))
  })
}

fn has_load(listed: [Evidence], load: ShownLoad) -> Bool { listed.any(it => it.load.id == load.id) }

// This is a yes at once unless a load that may be the same trip is already `counted`.
pub fn ask_about_one(take load: ShownLoad, take counted: List<ShownLoad>) -> Bool {
  if counted.is_empty() { return true }
  titles = counted.map(other => wording.load_title(other)).join(" and ")
  await dialog.confirm(
    "Was this a separate trip?",
    detail: "Already delivered: {titles}. If this was the same trip, its {wording.tonnes(load.tonnes)} would count twice.",
    accept: "Yes, count this too",
    decline: "No, go back",
    is_destructive: true,
  )
}

// The question about several has a line for each load that has a wrong tap, and for each pair.
data Lines { wrong_taps: List<Text>, pairs: List<Text> }

var asked: Lines? = none
var is_yes = false

// This is a yes at once if there would be no lines. It needs a `QuestionAboutSeveral` to be drawn.
pub fn ask_about_several(take listed: List<Evidence>) -> Bool {
  lines = Lines { wrong_taps: wrong_tap_lines(listed), pairs: pair_lines(listed) }
  if lines.wrong_taps.is_empty() and lines.pairs.is_empty() { return true }
  @asked = lines
  await until @asked is none
  @is_yes
}

fn answer(is_yes: Bool) {
  @is_yes = is_yes
  @asked = none
}

fn wrong_tap_lines(listed: [Evidence]) -> List<Text> {
  listed.filter_map(item => {
    owning_up = try item.load.history.first_where(line => line.step is :mistapped)
    "{wording.load_title(item.load)} has a mark that {owning_up.by} called a wrong tap."
  })
}

fn pair_lines(listed: [Evidence]) -> List<Text> {
  var pairs = List<Text>()
  for i, item in listed {
    for other in counted_with(item.paired, listed) {
      if has_load(listed[..i], other) { continue }  // It has been named.
      is_delivered = other.latest.step.status() is :delivered
      state = if is_delivered { "already delivered" } else { "also ticked" }
      (title, other_title) = (wording.load_title(item.load), wording.load_title(other))
      pairs.push("{title} may be the same trip as {other_title}, which is {state}.")
    }
  }

  pairs
}

// `dialog.confirm` has only a paragraph, and a long one opens at its end.
pub view QuestionAboutSeveral() {
  // Leaving the screen, as by the browser's Back, is a no.
  task decline_on_leaving {
    on_exit(() => answer(false))
    await until false
  }

  if @asked is some(lines) {
    <dialog.AlertDialog
      class="confirm counting"
      aria-labelledby="counting-title"
      aria-describedby="counting-warning"
      on.close={answer(false)}
    >
      if lines.wrong_taps.is_empty() {
        <h2 id="counting-title">"Were these separate trips?"</h2>
        <p id="counting-warning">"If not, their tonnes would count twice."</p>
      } else {
        <h2 id="counting-title">"Was each of these a trip of its own?"</h2>
        <p id="counting-warning">
          "If not, tonnes that were never hauled would count. A wrong tap can also split one trip into two queries."
        </p>
      }
      <ul class="scrolling-list" tabindex="0" aria-label="Loads in doubt">
        for i, line in lines.wrong_taps + lines.pairs key i { <li><p>{line}</p></li> }
      </ul>
      <div class="confirm-buttons">
        <button autofocus on.click={answer(false)}>"No, go back"</button>
        <button class="danger" on.click={answer(true)}>"Yes, count them all"</button>
      </div>
    </dialog.AlertDialog>
  }
}
