// What operators do: mark a truck leaving the face or arriving, and own up to a wrong tap.
//
// Each call names the load that the operator's screen had for that truck. That's how two people's
// taps for one departure or arrival are told from two trips, however late either comes.
import calls
import server/backend { Tx }
import ../share/roles
import ../share/steps { Status, Step, TipPoint }
import ./access
import ./account
import ./load { Entry, Load }
import ./state { State }
import ./truck { Truck }

// The answer to a tap. If someone had already marked it, `is_new` is false, nothing was saved, and
// the rest describes their mark.
pub data Receipt { load_id: Text, is_new: Bool, step: Step, by: Text, at: Moment }

const time_to_own_up = 5m

// `last_seen` is the truck's latest load on the loader's screen, if it had any.
export mutation loaded(edit db: State, edit tx: Tx, truck_id: Text, last_seen: Text?) -> Receipt {
  // A new load is on the road in that truck, and the trip that it had before is now a query.
  claim if succeeds and result.is_new {
    db.loads.row(result.load_id) is some(made)
      and made.truck_id == truck_id
      and made.status() is :on_road
  }

  claim if succeeds and result.is_new and (old db).load_on_road(truck_id) is some((earlier_id, _)) {
    db.loads.row(earlier_id)?.status() == Status.queried
  }

  claim if succeeds and not result.is_new { identical(db, old db) }

  access.check_station(tx, :loader)
  truck = access.find_truck(db, truck_id)
  if db.latest_load(truck_id) is some((id, latest)) and id != last_seen {
    if latest.status() is :on_road { return receipt(db, id, latest.latest, is_new: false) }
    fail screen_is_behind(truck)
  }

  load = new_load(db, tx, truck_id, :loaded)
  query_earlier_trip(edit db, tx, truck_id)
  add(edit db, edit tx, load)
}

export mutation arrived(edit db: State, edit tx: Tx, load_id: Text, point: TipPoint) -> Receipt {
  spec was = (old db).loads.row(load_id)?.status()
  spec is_at_station = roles.with_rank((old tx).role) == access.operator_of(point)

  // The first mark of an arrival is never refused, and delivers that load alone.
  claim if is_at_station and was == Status.on_road {
    succeeds
      and db.loads.row(load_id)?.latest.step == Step.tipped(point)
      and db.loads.differs_only_at((old db).loads, load_id)
  }

  // A second mark isn't refused either, and changes nothing.
  claim if is_at_station and was == Status.delivered { succeeds and identical(db, old db) }

  access.check_station(tx, access.operator_of(point))
  load = access.find_load(db, load_id)
  match load.status() {
    :on_road => {
      tipped = load.followed_by(entry(tx, :tipped(point)))
      db.loads.put(load_id, tipped)
      receipt(db, load_id, tipped.latest, is_new: true)
    }
    :delivered => receipt(db, load_id, load.latest, is_new: false)
    :queried => fail calls.invalid("That trip is now a query. Tell the foreman that it arrived.")
    :voided => fail calls.invalid("The foreman has voided that trip. Tell them if it arrived.")
  }
}

// For a truck that comes with a load which the loader didn't mark. That goes to the foreman.
export mutation arrived_unloaded(
  edit db: State,
  edit tx: Tx,
  truck_id: Text,
  last_seen: Text?,
  point: TipPoint,
) -> Receipt {
  access.check_station(tx, access.operator_of(point))
  truck = access.find_truck(db, truck_id)
  if db.latest_load(truck_id) is some((id, latest)) {
    if latest.fresh_arrival(tx.now) is some(mark) { return receipt(db, id, mark, is_new: false) }
    if id != last_seen or latest.status() is :on_road { fail screen_is_behind(truck) }
  }

  add(edit db, edit tx, new_load(db, tx, truck_id, :tipped_unloaded(point)))
}

// Only a foreman can void a load, so this makes it a query.
export mutation wrong_truck(edit db: State, edit tx: Tx, load_id: Text) {
  load = access.load_with_own_mark(db, tx, load_id)
  if tx.now - load.latest.at > time_to_own_up {
    fail calls.invalid("That mark is over five minutes old. Ask the foreman to put it right.")
  }

  db.loads.put(load_id, load.followed_by(entry(tx, :mistapped)))
}

fn query_earlier_trip(edit db: State, tx: Tx, truck_id: Str) {
  (id, earlier) = db.load_on_road(truck_id) else return
  db.loads.put(id, earlier.followed_by(entry(tx, :loaded_again)))
}

fn new_load(db: State, tx: Tx, truck_id: Str, step: Step) -> Load {
  truck = access.find_truck(db, truck_id)
  if truck.is_parked {
    fail calls.invalid("{truck.name} is parked. Ask the foreman to unpark it.")
  }

  (shift_id, _) =
    db.running_shift() else fail calls.invalid("No shift is running. Ask the foreman to start one.")

  Load { truck_id, shift_id, tonnes: truck.payload, latest: entry(tx, step) }
}

fn add(edit db: State, edit tx: Tx, load: Load) -> Receipt {
  id = tx.new_id()
  db.loads.insert(id, load)
  receipt(db, id, load.latest, is_new: true)
}

fn entry(tx: Tx, step: Step) -> Entry { Entry { step, by: tx.user_id, at: tx.now } }

fn receipt(db: State, load_id: Str, mark: Entry, is_new: Bool) -> Receipt {
  Entry { step, by, at } = mark
  Receipt { load_id, is_new, step, by: account.name_of(db, by), at }
}

fn screen_is_behind(truck: Truck) -> calls.CallError {
  calls.invalid(
    "Someone else has just marked {truck.name}. Check its line, and tap again if need be."
  )
}
