// The ticks that a foreman puts on queries, to give them all one ruling.
import extra/data_table/selection { Selection }
import ../../share/steps { Step }
import ../../src/loads { Queries, ShownLoad }
import ../../src/rulings { Evidence }
import ./several_rulings { SeveralRulingsDialog }
import ./wording

// Each tick has the step that made its load a query. So it lapses as soon as the load stops being
// one, and doesn't come back if that's queried again.
pub type Ticks = Selection<Step>

pub fn no_ticks() -> Ticks { selection.empty() }

fn is_ticked(ticks: Ticks, load: ShownLoad) -> Bool {
  ticks.picked.get(load.id) == load.latest.step
}

fn ticks_for(loads: [ShownLoad]) -> List<(Text, Step)> {
  loads.map(load => (load.id, load.latest.step))
}

pub view Tick(load: ShownLoad, edit ticks: Ticks) {
  <label class="tick">
    <input
      type="checkbox"
      aria-label="Tick {wording.load_title(load)}"
      checked={is_ticked(@ticks, load)}
      on.change={@ticks.set(ticks_for([load]), checked)}
    />
  </label>
}

pub view TickBar(queries: Queries, edit ticks: Ticks) {
  // This doesn't follow the server, since a ruling has to be on the loads as they were shown.
  var listed: List<Evidence>? = none

  // Newer queries may have pushed ticked ones off the page.
  live has_ticks = queries.newest.any(load => is_ticked(@ticks, load))
    or (queries.count.loads > queries.newest.size and not @ticks.picked.is_empty())

  fn tick_all(is_wanted: Bool) {
    if is_wanted { @ticks.set(ticks_for(queries.newest), true) } else { @ticks = no_ticks() }
  }

  fn list_those_ticked(found: List<Evidence>) {
    lapsed = found.map(it => it.load).filter(load => not is_ticked(@ticks, load))
    @ticks.set(ticks_for(lapsed), false)
    @listed = found.filter(it => is_ticked(@ticks, it.load)).sorted_by(it => it.load.first.at)
  }

  if @listed is some(listed) {
    <SeveralRulingsDialog
      listed={listed}
      on.refresh={list_those_ticked(value)}
      on.save={
        @ticks = no_ticks()
        @listed = none
      }
      on.close={@listed = none}
    />
  }
  if not queries.newest.is_empty() {
    <div class="bar">
      <label>
        <input
          type="checkbox"
          checked={queries.newest.all(load => is_ticked(@ticks, load))}
          on.change={tick_all(checked)}
        />
        "Tick all"
      </label>
      <button
        class="primary"
        disabled={not @has_ticks}
        on.click={list_those_ticked(
          await Server.rulings.evidence_for_several(@ticks.picked.keys())
        )}
      >
        "Settle ticked"
      </button>
    </div>
  }
}
