// The queries column beside the trucks, and the screen that has all of them.
import ../../src/account
import ../../src/loads { ShownLoad }
import ./layout { Shell }
import ./ruling { RulingDialog }
import ./ticking { Tick, TickBar }
import ./wording

pub view QueriesColumn(queries: loads.Queries, rulings: List<ShownLoad>, is_foreman: Bool) {
  <aside id="queries" aria-label="Queries and rulings">
    <h2>
      "Queries"
      if queries.count.loads > 0 { " " <span class="count">"{queries.count.loads}"</span> }
    </h2>
    <QueryList queries={queries.newest} is_foreman={is_foreman}/>
    if queries.count.loads >= 2 {
      <a href="/queries">"See all {queries.count.loads} queries"</a>
    }
    if not rulings.is_empty() {
      <h2 class="rulings-heading">"Latest rulings"</h2>
      <ul class="rulings">
        for load in rulings { <Ruling load={load}/> }
      </ul>
    }
  </aside>
}

view QueriesScreen() at "/queries" in Shell {
  live queries = await Server.loads.queries()
  live me = await Server.account.me()
  var ticks = ticking.no_ticks()

  <title>"Queries"</title>
  <main class="flow narrow">
    <hgroup>
      <h1>"Queries"</h1>
      <p>"{wording.count(@queries.count)}. None counts until the foreman settles it."</p>
    </hgroup>
    if @me.role is :foreman { <TickBar queries={@queries} ticks={edit @ticks}/> }
    <QueryList queries={@queries.newest} is_foreman={@me.role is :foreman}>
      view tick(load) { <Tick load={load} ticks={edit @ticks}/> }
    </QueryList>
    if @queries.count.loads > @queries.newest.size {
      <p class="muted">"These are the newest. Older ones will appear as they're settled."</p>
    }
  </main>
}

view QueryList(queries: List<ShownLoad>, is_foreman: Bool, tick: view(ShownLoad) = view(_) {}) {
  var ruling_on: Text? = none

  if @ruling_on is some(id) {
    <RulingDialog key={id} load_id={id} on.close={@ruling_on = none}/>
  }
  if queries.is_empty() { <p class="muted">"Nothing to settle."</p> }
  <ul class="queries" tabindex="-1">
    for load in queries {
      <li>
        if is_foreman { tick(load) }
        <div>
          <a href="/loads/{load.id}">{wording.load_title(load)}</a>
          <p>{wording.query(load)}</p>
        </div>
        if is_foreman {
          <button
            class="primary"
            aria-label="Settle {wording.load_title(load)}"
            on.click={@ruling_on = load.id}
          >
            "Settle"
          </button>
        }
      </li>
    }
  </ul>
}

view Ruling(load: ShownLoad) {
  <li>
    <a href="/loads/{load.id}">{wording.load_title(load)}</a>
    <p>"{wording.entry(load.latest)}: " <q>{load.latest.step.reason() else ""}</q></p>
  </li>
}
