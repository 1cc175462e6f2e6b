import server/scenarios { move_clock, wait }
import ../helpers/quarry { open_quarry, ruling }
import ../board
import ../main { play }
import ../rulings

const noon = Moment.epoch() + 12h

fn add_query(edit db: State, id: Str, step: Step, at: Moment) {
  latest = Entry { step, by: "ann", at }
  db.loads.insert(id, Load { truck_id: "t1", shift_id: "day", tonnes: 40, latest })
}

test "of loads whose newest marks tie, the one that was saved later is the truck's latest" {
  var db = State {}
  add_query(edit db, "0", :tipped_unloaded(:crusher), noon)
  add_query(edit db, "1", :loaded_late(:parked), noon)
  add_query(edit db, "2", :tipped_unloaded(:crusher), noon)
  expect db.latest_load("t1")?.0 == "2" and db.latest_load("t2") is none

  // A load that's saved later still doesn't pass them with an older mark.
  add_query(edit db, "3", :loaded_late(:later_mark), noon - 1ms)
  expect db.latest_load("t1")?.0 == "2"
}

test "a truck's loads keep their order when the server's clock is set back" with scenarios {
  play(() => {
    quarry = open_quarry()
    first = quarry.load(quarry.t1)
    wait(20m)
    second = quarry.load(quarry.t1, after: first)
    quarry.fran.send(ruling(quarry, second, :crusher, "I saw it tip"))
    move_clock(-30m)
    third = quarry.crush_unloaded(quarry.t1, after: second)
    expect quarry.cy.send(Server.board.current())?.trucks[0].latest_load == third
    expect quarry.fran.send(Server.rulings.evidence(third)).paired.map(it => it.id) == [second]
  })
}
