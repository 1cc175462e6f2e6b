// The foreman's list of trucks.
import editing { Draft }
import extra/data_table
import widgets/dialog
import ../../src/fleet { FleetTruck, TruckDetails }
import ./layout { Field, Shell }

view FleetScreen() at "/fleet" in Shell {
  live trucks = await Server.fleet.list()
  live columns = [
    data_table.column("details.name", "Truck"),
    data_table.column("details.payload", "Payload"),
    data_table.column("is_parked", "State"),
    data_table.actions_column("Changes", width: 140),
  ]
  live table = data_table.table(@trucks, truck => truck.id, @columns, is_paged: false)
  var editing_id: Text? = none

  <title>"Fleet"</title>
  <main class="flow narrow">
    <hgroup>
      <h1>"Fleet"</h1>
      <p>"Each load counts as its truck's payload. A new payload applies from the next load."</p>
    </hgroup>
    <data_table.Table table={@table} label="Trucks" empty="No trucks yet. Add the first one below.">
      view cell(truck, field) {
        match field {
          "details.name" => <strong>{truck.details.name}</strong>
          "details.payload" => "{truck.details.payload} t"
          "is_parked" => if truck.is_parked {
            <span class="badge">"Parked"</span>
          } else {
            "Working"
          }
          else => <TruckButtons truck={truck} on.edit={@editing_id = truck.id}/>
        }
      }
    </data_table.Table>
    <NewTruckForm/>
    if @trucks.first_where(it => it.id == @editing_id) is some(truck) {
      <TruckEditor key={truck.id} truck={truck} on.close={@editing_id = none}/>
    }
  </main>
}

view TruckButtons(truck: FleetTruck, on.edit) {
  live verb = if truck.is_parked { "Unpark" } else { "Park" }

  <div class="row">
    <button class="small" aria-label="Edit {truck.details.name}" on.click={on.edit()}>
      "Edit"
    </button>
    <button
      class="small"
      aria-label="{@verb} {truck.details.name}"
      on.click={await Server.fleet.set_parked(truck.id, not truck.is_parked)}
    >
      {@verb}
    </button>
  </div>
}

view NewTruckForm() {
  <form
    class="card"
    on.submit={
      _ = await Server.fleet.add(form)
      form.reset()
    }
  >
    <h2>"Add a truck"</h2>
    <div class="field-row">
      <Field label="Name or number" name="name" required autocomplete="off"/>
      <Field label="Payload in tonnes" name="payload" inputmode="numeric" required/>
    </div>
    <footer><button class="primary">"Add truck"</button></footer>
  </form>
}

view TruckEditor(truck: FleetTruck, on.close) {
  var draft = Draft<TruckDetails>.of(truck.details)

  <dialog.Dialog aria-label="Edit {truck.details.name}" on.close={on.close()}>
    <form
      edits={edit @draft}
      key={truck.id}
      on.submit={
        await Server.fleet.update(truck.id, form)
        on.close()
      }
    >
      <h2>"Edit {truck.details.name}"</h2>
      <Field label="Name or number" value={edit @draft.name} required/>
      <Field label="Payload in tonnes" value={edit @draft.payload} inputmode="numeric" required/>
      <footer>
        <button class="primary">"Save"</button>
        <button type="button" on.click={on.close()}>"Cancel"</button>
      </footer>
    </form>
  </dialog.Dialog>
}
