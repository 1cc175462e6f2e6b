// How a tap starts a load, whether it was made with a signal or kept.
//
// The two find their shift in different ways. A kept tap has only its time to go by. A tap with a
// signal goes by which shift is running, and not by when that began, so that it still counts if the
// server's clock has been set back to before then.
import server/backend { Tx }
import ../share/steps { Station }
import ./access
import ./load { Entry, Load }
import ./shift { Shift }
import ./state { State }
import ./truck { Truck }

// Between shifts nothing is loaded, but for this long an arrival still goes to the last one.
const time_after_a_shift = 1h

// The shift for an arrival with no loading that's tapped now. If there's none, it can't be marked.
pub fn shift_for_arrival_now(db: State, now: Moment) -> Text? {
  (id, shift) = try (db.running_shift() else db.latest_shift())
  if is_open(shift, now, grace: time_after_a_shift) { id } else { none }
}

// The shift that would have taken a new load from this station at that time.
pub fn shift_for_kept_tap(db: State, station: Station, at: Moment) -> Text? {
  (id, shift) = try db.last_shift_begun_by(at)
  grace = if station is :face { 0s } else { time_after_a_shift }
  if is_open(shift, at, grace) { id } else { none }
}

fn is_open(shift: Shift, at: Moment, grace: Duration) -> Bool {
  shift.ending is not some(ending) or at - ending.at < grace
}

// Returns the new load's id. A loading that goes on the road makes a query of the trip before, if
// that's still there.
pub fn start(edit db: State, edit tx: Tx, truck_id: Str, shift_id: Str, mark: Entry) -> Text {
  Truck { payload, is_parked, .. } = access.find_truck(db, truck_id)
  set_back_ms = db.set_back_for(truck_id, mark)
  if mark.step is :loaded and db.load_on_road(truck_id) is some((earlier_id, earlier)) {
    db.loads.put(earlier_id, earlier.followed_by(Entry { ..mark, step: :loaded_again }))
  }

  id = tx.new_id()
  load = Load {
    truck_id,
    shift_id,
    tonnes: payload,
    began_parked: is_parked,
    set_back_ms,
    latest: mark,
  }

  db.loads.insert(id, load)
  id
}
