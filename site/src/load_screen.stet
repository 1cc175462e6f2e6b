// One load and its history, from where a foreman can rule on it whatever its state.
import ../../src/account
import ../../src/loads
import ./history { History }
import ./layout { Shell }
import ./ruling { RulingDialog }
import ./status_badge { StatusBadge }
import ./wording

view LoadScreen(id: Text) at "/loads/{id}" in Shell {
  live load = await Server.loads.one(id)
  live me = await Server.account.me()
  var is_ruling = false

  <title>{wording.load_title(@load)}</title>
  <main class="flow narrow">
    <header>
      <hgroup>
        <h1>{wording.load_title(@load)}</h1>
        <p>
          <a href="/reports/{@load.shift_id}">"Shift: {@load.shift_name}"</a> " "
          <StatusBadge status={@load.latest.step.status()}/>
        </p>
      </hgroup>
      if @me.role is :foreman {
        <button on.click={@is_ruling = true}>"Settle or void"</button>
      }
    </header>
    <History entries={@load.history}/>
    if @is_ruling {
      <RulingDialog load_id={id} on.close={@is_ruling = false}/>
    }
  </main>
}
