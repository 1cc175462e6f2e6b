// The foreman's dialog for giving several queries one ruling.
import widgets/dialog
import widgets/toasts
import ../../src/rulings { Evidence, Listed, NewReason, Verdict }
import ../../src/tally { Count }
import ./counting_question { QuestionAboutSeveral }
import ./ruling { PairedLoad, VerdictAndReason }
import ./wording

// After a refusal, `on.refresh` is sent the listed loads as they now are.
pub view SeveralRulingsDialog(
  listed: List<Evidence>,
  on.refresh: List<Evidence>,
  on.save,
  on.close,
) {
  var faults: List<Text> = []
  live total = Count { loads: listed.size, tonnes: listed.sum(it => it.load.tonnes) }

  fn rule(verdict: Verdict, reason: NewReason) {
    if verdict is not :void and not await counting_question.ask_about_several(listed) { return }
    @faults = []
    seen = Map.of(listed, item => {
      despite = counting_question.counted_with(item.paired, listed).map(other => other.id)
      (item.load.id, Listed { entries: item.load.history.size, despite })
    })

    match await Server.rulings.rule_on_several(seen, verdict, reason) {
      :saved => {
        outcome = if verdict is :void { "Voided" } else { "Settled as delivered" }
        toasts.show("{outcome}: {wording.count(@total)}.", kind: :success)
        await on.save()
      }
      :changed(ids) | :unwarned(ids) => await refresh(ids)
    }
  }

  // A load is named as it was listed, since a kept loading gives it an earlier time.
  fn refresh(at_fault: List<Text>) {
    fresh = await Server.rulings.evidence_for_several(listed.map(it => it.load.id))
    for i, was in listed {
      (title, history) = (wording.load_title(was.load), fresh[i].load.history)
      if history.size != was.load.history.size and history.last() is some(line) {
        @faults.push("{title}: {wording.entry(line)}.")
      } else if at_fault.has(was.load.id) {
        @faults.push("{title}: another load that may be the same trip would count too.")
      }
    }

    await on.refresh(fresh)
  }

  <dialog.Dialog aria-label="Settle ticked queries" on.close={on.close()}>
    // allow(unchecked-edit): its fields start blank, and `rule` sends each history's length.
    <form on.submit={await rule(form)}>
      <h2>"Settle {wording.count(@total)}"</h2>
      if listed.is_empty() {
        <p>"None of the ticked loads is still a query."</p>
      } else {
        <ul class="listed scrolling-list" tabindex="0" aria-label="Ticked loads">
          for item in listed key item.load.id {
            <li>
              <strong>{wording.load_title(item.load)}</strong>
              <p>{wording.query(item.load)}</p>
              for other in item.paired { <PairedLoad load={other}/> }
            </li>
          }
        </ul>
      }
      <VerdictAndReason subject={if listed.size == 1 { "it" } else { "them" }}/>
      if not @faults.is_empty() {
        <div class="alert danger refusal" role="alert">
          <p>"Nothing was saved. Since the list was shown:"</p>
          <ul>
            for i, fault in @faults key i { <li>{fault}</li> }
          </ul>
          if not listed.is_empty() { <p>"The list now has those that are still queries."</p> }
        </div>
      }
      <footer>
        <button class="primary" disabled={listed.is_empty()}>"Save ruling"</button>
        <button type="button" on.click={on.close()}>"Cancel"</button>
      </footer>
    </form>
  </dialog.Dialog>
  <QuestionAboutSeveral/>
}
