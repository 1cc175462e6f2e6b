// The foreman's dialog for settling or voiding a load.
import calls
import widgets/dialog
import widgets/toasts
import ../../src/loads { ShownLoad }
import ../../src/rulings { NewReason, Verdict, Version }
import ./counting_question
import ./history { History }
import ./layout { Field }
import ./status_badge { StatusBadge }
import ./wording

const usual_reasons = [
  "Operator saw it tip, and missed the tap",
  "Driver confirms the trip",
  "Tapped by mistake, no such trip",
  "Tipped as waste",
  "Broke down, and was unloaded at the face",
]

// This follows the load by itself, so it stays open if that leaves the list that it was opened
// from.
pub view RulingDialog(load_id: Text, on.close) {
  live evidence = Server.rulings.evidence(load_id)

  <dialog.Dialog aria-label="Settle or void" on.close={on.close()}>
    if @evidence is some(evidence) {
      <RulingForm
        key={evidence.load.id}
        load={evidence.load}
        paired={evidence.paired}
        on.close={on.close()}
      />
    } else {
      <p>{@evidence.failure?.message else "Fetching the load…"}</p>
    }
  </dialog.Dialog>
}

view RulingForm(load: ShownLoad, paired: List<ShownLoad>, on.close) {
  live decision = calls.deciding_on(Version { load_id: load.id, entries: load.history.size })

  fn rule(verdict: Verdict, reason: NewReason) {
    counted = counting_question.counted_with(paired, saved_with: [])
    if verdict is not :void and not await counting_question.ask_about_one(load, counted) { return }
    await Server.rulings.rule(@decision.seen, verdict, reason, counted.map(other => other.id))
    outcome = if verdict is :void { "voided" } else { "settled as delivered" }
    toasts.show("{load.truck}'s load is {outcome}.", kind: :success)
    on.close()
  }

  // allow(unchecked-edit): its fields start blank, and `rule` sends a Seen.
  <form key={load.id} on.submit={await rule(form)}>
    <h2>{wording.load_title(load)}</h2>
    <History entries={load.history}/>
    for other in paired { <PairedLoad load={other}/> }
    <VerdictAndReason subject={if paired.is_empty() { "it" } else { wording.load_title(load) }}/>
    <footer>
      <button class="primary">"Save ruling"</button>
      <button type="button" on.click={on.close()}>"Cancel"</button>
    </footer>
  </form>
}

pub view PairedLoad(load: ShownLoad) {
  <div class="paired">
    <p>"It may be one trip with this other load:"</p>
    <h3>{wording.load_title(load)} " " <StatusBadge status={load.latest.step.status()}/></h3>
    <History entries={load.history}/>
  </div>
}

pub view VerdictAndReason(subject: Str) {
  <fieldset name="verdict">
    <legend>"What happened to {subject}?"</legend>
    for verdict in Verdict.all key verdict {
      <label>
        <input type="radio" name="verdict" value={verdict.name} required/> {verdict_label(verdict)}
      </label>
    }
  </fieldset>
  <Field
    label="Reason, which everyone can read"
    name="reason"
    list="usual-reasons"
    required
    autocomplete="off"
  />
  <datalist id="usual-reasons">
    for reason in usual_reasons { <option value={reason}></option> }
  </datalist>
}

table verdict_label(verdict: Verdict) -> Str {
  :crusher   => "Delivered to the crusher"
  :stockpile => "Delivered to the stockpile"
  :void      => "Void it, so that it doesn't count"
}
