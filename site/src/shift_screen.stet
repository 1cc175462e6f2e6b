// Where a foreman starts a shift, changes its plan and hands it over.
import editing { Draft }
import widgets/dialog
import widgets/toasts
import ../../src/loads
import ../../src/shift { HandoverNote, Plan }
import ../../src/shifts { ShownShift }
import ./layout { Field, Shell }
import ./wording

const first_plan = Plan { name: "Day", target: 2000, hours: 8.0, haul_minutes: 10 }

view ShiftScreen() at "/shift" in Shell {
  live latest = await Server.shifts.latest()

  <title>"Shift"</title>
  <main class="flow narrow">
    if @latest is some(shift) and shift.ending is none {
      <hgroup>
        <h1>{shift.plan.name}</h1>
        <p>"{wording.shift_times(shift)}. Started by {shift.foreman}."</p>
      </hgroup>
      <OpenQueries/>
      <PlanEditor key={shift.id} shift={shift}/>
      <HandoverForm key={shift.id} shift={shift}/>
    } else {
      <hgroup>
        <h1>"Start a shift"</h1>
        <p>"Trucks can be loaded as soon as you do, and the target's clock starts then."</p>
      </hgroup>
      <StartForm usual={@latest?.plan else first_plan}/>
    }
  </main>
}

view OpenQueries() {
  live queries = Server.loads.queries()

  if @queries is some(open) and open.count.loads > 0 {
    <p class="alert warning">
      <span>
        "Still queried: {wording.count(open.count)}. "
        <a href="/queries">"Settle them"</a>
        " before the crew goes home."
      </span>
    </p>
  }
}

view StartForm(usual: Plan) {
  var draft = Draft<Plan>.blank().preset((edit plan) => plan.set(usual))

  <form class="card" edits={edit @draft} key={1} on.submit={_ = await Server.shifts.start(form)}>
    <PlanFields plan={edit @draft}/>
    <footer><button class="primary">"Start shift"</button></footer>
  </form>
}

view PlanEditor(shift: ShownShift) {
  var draft = Draft.of(shift.plan)

  <form
    class="card plan"
    edits={edit @draft}
    key={shift.id}
    on.submit={
      await Server.shifts.replan(shift.id, form)
      toasts.show("The plan is saved.", kind: :success)
    }
  >
    <h2>"The plan"</h2>
    <PlanFields plan={edit @draft}/>
    <footer><button>"Save plan"</button></footer>
  </form>
}

// `next` is none while its box is unticked, whatever has been typed for it.
data Handover { note: HandoverNote, next: NextShift? }
data NextShift { plan: Plan }

view HandoverForm(shift: ShownShift) {
  var draft = Draft<Handover>.blank().preset((edit handover) => {
    handover.next.plan.set(shift.plan)
    handover.next.switch(false)
  })

  live starts_next = @draft.next.is_on()

  fn end_shift(handover: Handover) {
    name = copy shift.plan.name
    id = copy shift.id
    detail = "It can't be reopened. Trucks on the road can still be marked in, and count for it."
    if await dialog.confirm("End the shift “{name}”?", detail: detail, accept: "End {name}") {
      await Server.shifts.end(id, handover.note, handover.next?.plan)
    }
  }

  <form class="card handover" edits={edit @draft} key={shift.id} on.submit={await end_shift(form)}>
    <h2>"Handover"</h2>
    <label>"Note for the next shift" <textarea value={edit @draft.note}></textarea></label>
    <label>
      <input type="checkbox" checked={edit @draft.next}/>
      "Start the next shift straight away"
    </label>
    if @starts_next { <PlanFields plan={edit @draft.next.plan}/> }
    <footer>
      <button class="primary">
        if @starts_next { "Hand over" } else { "End shift" }
      </button>
    </footer>
  </form>
}

view PlanFields(edit plan: Draft<Plan>) {
  <div class="field-row">
    <Field label="Shift's name" value={edit @plan.name} required/>
    <Field label="Target in tonnes" value={edit @plan.target} inputmode="numeric" required/>
    <Field label="Hours" value={edit @plan.hours} inputmode="decimal" required/>
    <Field
      label="Minutes until overdue"
      value={edit @plan.haul_minutes}
      inputmode="numeric"
      required
    />
  </div>
}
