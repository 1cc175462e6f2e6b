// What operators do: mark a truck leaving the face or arriving, and own up to a wrong tap.
//
// Each call names the load that the operator's screen had for that truck. That's how two people's
// taps for one departure or arrival are told from two trips, however late either comes.
//
// A tap that gets no answer is kept, and sent again to ./kept_taps. ./tap_ids says how it still
// takes effect only once, and why `tap_id` is optional.
import calls
import uuid { Uuid }
import server/backend { Now, Tx, User }
import ../share/roles
import ../share/steps { Status, Step, TipPoint }
import ./access
import ./account
import ./load { Entry, Load }
import ./load_specs {
  arrivals_go_to, has_added_line, has_started, is_remembered, is_unused, is_up_to_date, line,
  may_own_up, takes_loads, works_at,
}
import ./new_loads
import ./state { State }
import ./tap_ids
import ./truck { Truck }

// The answer to a tap. If someone had already marked it, `is_new` is false, nothing was saved, and
// the rest describes their mark.
pub data Receipt { load_id: Text, is_new: Bool, step: Step, by: Text, at: Moment }

pub const time_to_own_up = 5m

// `last_seen` is the truck's latest load on the loader's screen, if it had any.
export mutation loaded(
  edit db: State,
  edit tx: Tx,
  truck_id: Text,
  last_seen: Text?,
  tap_id: Uuid? = none,
) -> Receipt {
  spec before = old db
  spec is_loader = roles.with_rank((old tx).role) is :loader
  spec is_fresh = is_unused(before, old tx, tap_id)
  spec is_added = succeeds and result.is_new

  // A mark adds a load just when it's a loader's, from a screen that's up to date, for a truck that
  // can take one.
  claim is_added
    == (is_loader
      and is_fresh
      and is_up_to_date(before, truck_id, last_seen)
      and takes_loads(before, truck_id))
  claim if is_added {
    has_started(
      db,
      before,
      result.load_id,
      truck_id,
      before.running_shift()?.0,
      line(old tx, :loaded),
    ) and is_remembered(db, old tx, tap_id)
  }

  // The trip that this truck had on the road becomes a query, and no other load is touched.
  claim if is_added {
    every id: Text {
      if before.loads.row(id) is some(was)
          and was.truck_id == truck_id
          and was.status() is :on_road {
        db.loads.row(id) is some(earlier) and earlier.continues(was, line(old tx, :loaded_again))
      } else {
        id == result.load_id or db.loads.row(id) == before.loads.row(id)
      }
    }
  }

  // A second mark of a departure is told of the first, and changes nothing.
  claim if is_loader
      and is_fresh
      and before.trucks.has(truck_id)
      and before.latest_load(truck_id) is some((id, latest))
      and id != last_seen
      and latest.status() is :on_road {
    succeeds and result.load_id == id
  }

  claim if not is_added { identical(db, before) }

  access.check_station(tx, :face)
  tap_ids.check_unused(db, tx, tap_id)
  truck = access.find_truck(db, truck_id)
  if db.latest_load(truck_id) is some((id, latest)) and id != last_seen {
    if latest.status() is :on_road { return receipt(db, id, latest.latest, is_new: false) }
    fail screen_is_behind(truck)
  }

  if truck.is_parked {
    fail calls.invalid("{truck.name} is parked. Ask the foreman to unpark it.")
  }

  (shift_id, _) = db.running_shift() else fail no_shift()
  tap_ids.remember(edit db, tx, tap_id)
  mark = entry(tx, :loaded)
  load_id = new_loads.start(edit db, edit tx, truck_id, shift_id, mark)
  receipt(db, load_id, mark, is_new: true)
}

export mutation arrived(
  edit db: State,
  edit tx: Tx,
  load_id: Text,
  point: TipPoint,
  tap_id: Uuid? = none,
) -> Receipt {
  spec was = (old db).loads.row(load_id)

  // Neither the first mark of an arrival nor a second is refused, at the operator's own station.
  claim succeeds
    == (works_at(old tx, point)
      and is_unused(old db, old tx, tap_id)
      and was?.status() is some(:on_road | :delivered))

  // The first delivers that load alone, and no other changes anything.
  claim if succeeds {
    result.load_id == load_id and result.is_new == (was?.status() == Status.on_road)
  }

  claim if succeeds and result.is_new {
    has_added_line(
      State { ..db, taps: (old db).taps },
      old db,
      load_id,
      line(old tx, :tipped(point)),
    ) and is_remembered(db, old tx, tap_id)
  } else {
    identical(db, old db)
  }

  access.check_station(tx, :tip(point))
  tap_ids.check_unused(db, tx, tap_id)
  load = access.find_load(db, load_id)
  match load.status() {
    :on_road => {
      tipped = load.followed_by(entry(tx, :tipped(point)))
      db.loads.put(load_id, tipped)
      tap_ids.remember(edit db, tx, tap_id)
      receipt(db, load_id, tipped.latest, is_new: true)
    }
    :delivered => receipt(db, load_id, load.outcome(), is_new: false)
    :queried => fail calls.invalid("That trip is now a query. Tell the foreman that it arrived.")
    :voided => fail calls.invalid("The foreman has voided that trip. Tell them if it arrived.")
  }
}

// For a truck that comes with a load which the loader didn't mark. That goes to the foreman.
export mutation arrived_unloaded(
  edit db: State,
  edit tx: Tx,
  truck_id: Text,
  last_seen: Text?,
  point: TipPoint,
  tap_id: Uuid? = none,
) -> Receipt {
  spec before = old db
  spec newest = before.latest_load(truck_id)
  spec its_shift = arrivals_go_to(before, (old tx).now)
  spec is_fresh = is_unused(before, old tx, tap_id)
  spec is_repeat = newest is some((_, load)) and load.fresh_arrival((old tx).now) is not none
  spec is_added = succeeds and result.is_new

  // A mark adds a load just when the truck has none that it could be about, the screen has its
  // latest one, and there's a shift for it, whether or not the truck is parked. That load is a
  // query, and no other is touched.
  claim is_added
    == (works_at(old tx, point)
      and is_fresh
      and not is_repeat
      and newest?.1.status() != Status.on_road
      and is_up_to_date(before, truck_id, last_seen)
      and before.trucks.has(truck_id)
      and its_shift is not none)
  claim if is_added {
    has_started(
      db,
      before,
      result.load_id,
      truck_id,
      its_shift,
      line(old tx, :tipped_unloaded(point)),
    )
      and db.loads.differs_only_at(before.loads, result.load_id)
      and is_remembered(db, old tx, tap_id)
  }

  // A second mark of an arrival is told of the first, and changes nothing.
  claim if works_at(old tx, point) and is_fresh and before.trucks.has(truck_id) and is_repeat {
    succeeds and result.load_id == newest?.0
  }

  // This is the harm, put without `fresh_arrival`: a second load for a trip that has only just been
  // delivered, whoever said so.
  claim if newest is some((_, load)) and load.has_just_been_delivered((old tx).now) { not is_added }

  claim if not is_added { identical(db, before) }

  access.check_station(tx, :tip(point))
  tap_ids.check_unused(db, tx, tap_id)
  truck = access.find_truck(db, truck_id)
  if db.latest_load(truck_id) is some((id, latest)) {
    if latest.fresh_arrival(tx.now) is some(mark) { return receipt(db, id, mark, is_new: false) }
    if id != last_seen or latest.status() is :on_road { fail screen_is_behind(truck) }
  }

  shift_id = new_loads.shift_for_arrival_now(db, tx.now) else fail no_shift()
  tap_ids.remember(edit db, tx, tap_id)
  mark = entry(tx, :tipped_unloaded(point))
  load_id = new_loads.start(edit db, edit tx, truck_id, shift_id, mark)
  receipt(db, load_id, mark, is_new: true)
}

pub data OwnMark { key load_id: Text, truck: Text, step: Step, at: Moment }

// The caller's marks that can still be called wrong taps, newest first.
export query own_recent(user: User, db: State, now: Now) -> List<OwnMark> {
  // These are just the loads that `wrong_truck` would accept from them now.
  claim if succeeds {
    every mark in result { may_own_up(db, mark.load_id, user.id, now) }
  }

  claim if succeeds {
    every id: Text {
      if may_own_up(db, id, user.id, now) {
        any mark in result { mark.load_id == id }
      }
    }
  }

  access.check_may_own_up(user.role)
  var own = List<OwnMark>()
  for (load_id, load) in db.loads_to_own_up_to(now - time_to_own_up) {
    if not access.ends_in_own_mark(load, user.id) { continue }
    truck = access.find_truck(db, load.truck_id).name
    own.push(OwnMark { load_id, truck, step: load.latest.step, at: load.latest.at })
  }

  own
}

// Only a foreman can void a load, so this makes it a query.
export mutation wrong_truck(edit db: State, edit tx: Tx, load_id: Text) {
  // An operator can query a load for five minutes, while their own mark is the last thing on it.
  claim succeeds
    == (roles.with_rank((old tx).role) is :loader | :crusher | :stockpile
      and may_own_up(old db, load_id, (old tx).user_id, (old tx).now))
  claim if succeeds {
    has_added_line(db, old db, load_id, line(old tx, :mistapped))
  } else {
    identical(db, old db)
  }

  load = access.load_with_own_mark(db, tx, load_id)
  if tx.now - load.latest.saved_at() > time_to_own_up {
    fail calls.invalid("That mark is over five minutes old. Ask the foreman to put it right.")
  }

  db.loads.put(load_id, load.followed_by(entry(tx, :mistapped)))
}

fn entry(tx: Tx, step: Step) -> Entry { Entry { step, by: tx.user_id, at: tx.now } }

fn receipt(db: State, load_id: Str, mark: Entry, is_new: Bool) -> Receipt {
  Entry { step, by, at, .. } = mark
  Receipt { load_id, is_new, step, by: account.name_of(db, by), at }
}

fn screen_is_behind(truck: Truck) -> calls.CallError {
  calls.invalid(
    "Someone else has just marked {truck.name}. Check its line, and tap again if need be."
  )
}

fn no_shift() -> calls.CallError {
  calls.invalid("No shift is running. Ask the foreman to start one.")
}
