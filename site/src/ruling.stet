// The foreman's dialog for settling or voiding a load.
import calls
import widgets/dialog
import widgets/toasts
import ../../src/loads { ShownLoad }
import ../../src/rulings { NewReason, Verdict, Version }
import ./history { History }
import ./layout { Field }
import ./wording

const usual_reasons = [
  "Operator saw it tip, and missed the tap",
  "Driver confirms the trip",
  "Tapped by mistake, no such trip",
  "Tipped as waste",
  "Broke down, and was unloaded at the face",
]

// This follows the load by itself, so it stays open if that leaves the list that it was opened
// from.
pub view RulingDialog(load_id: Text, on.close) {
  live load = Server.loads.one(load_id)

  <dialog.Dialog aria-label="Settle or void" on.close={on.close()}>
    if @load is some(load) {
      <RulingForm key={load.id} load={load} on.close={on.close()}/>
    } else {
      <p>{@load.failure?.message else "Fetching the load…"}</p>
    }
  </dialog.Dialog>
}

view RulingForm(load: ShownLoad, on.close) {
  live decision = calls.deciding_on(Version { load_id: load.id, entries: load.history.size })

  fn rule(verdict: Verdict, reason: NewReason) {
    await Server.rulings.rule(@decision.seen, verdict, reason)
    outcome = if verdict is :void { "voided" } else { "settled as delivered" }
    toasts.show("{load.truck}'s load is {outcome}.", kind: :success)
    on.close()
  }

  <form key={load.id} on.submit={await rule(form)}>
    <h2>{wording.load_title(load)}</h2>
    <History entries={load.history}/>
    <VerdictChoices/>
    <Field
      label="Reason, which everyone can read"
      name="reason"
      list="usual-reasons"
      required
      autocomplete="off"
    />
    <datalist id="usual-reasons">
      for reason in usual_reasons { <option value={reason}></option> }
    </datalist>
    <footer>
      <button class="primary">"Save ruling"</button>
      <button type="button" on.click={on.close()}>"Cancel"</button>
    </footer>
  </form>
}

view VerdictChoices() {
  <fieldset name="verdict">
    <legend>"What happened to it?"</legend>
    for verdict in Verdict.all key verdict {
      <label>
        <input type="radio" name="verdict" value={verdict.name} required/> {verdict_label(verdict)}
      </label>
    }
  </fieldset>
}

table verdict_label(verdict: Verdict) -> Str {
  :crusher   => "Delivered to the crusher"
  :stockpile => "Delivered to the stockpile"
  :void      => "Void it, so that it doesn't count"
}
