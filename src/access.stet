// Who may do what. Only invited crew have accounts, and all of them may read the whole tally. An
// export that takes `Staff` is for a foreman alone.
import calls
import server/backend { Tx }
import ../share/roles { Role }
import ../share/steps { Station }
import ./load { Load }
import ./shift { Shift }
import ./state { State }
import ./truck { Truck }

pub table operator_of(station: Station) -> Role {
  :face            => :loader
  :tip(:crusher)   => :crusher
  :tip(:stockpile) => :stockpile
}

pub fn works_at(tx: Tx, station: Station) -> Bool {
  roles.with_rank(tx.role) == operator_of(station)
}

pub fn check_station(tx: Tx, station: Station) {
  if works_at(tx, station) { return }
  (operator, role) = (operator_of(station).label.lower_ascii(), roles.with_rank(tx.role))
  fail calls.forbidden("That mark is for the {operator} operator, and your job is “{role.label}”.")
}

pub fn check_may_own_up(rank: Int) {
  if roles.with_rank(rank) is not :loader | :crusher | :stockpile {
    fail calls.forbidden("Only an operator can say that they tapped the wrong truck.")
  }
}

pub fn ends_in_own_mark(load: Load, user_id: Str) -> Bool {
  load.latest.by == user_id and load.latest.step is :loaded | :tipped(_) | :joined(_)
}

// Returns the load if the last thing that happened to it was the caller's own mark.
pub fn load_with_own_mark(db: State, tx: Tx, id: Str) -> Load {
  check_may_own_up(tx.role)
  load = find_load(db, id)
  if not ends_in_own_mark(load, tx.user_id) {
    fail calls.forbidden("Your mark isn't the last on that load. Ask the foreman to put it right.")
  }

  load
}

pub fn find_load(db: State, id: Str) -> Load {
  db.loads.get(id) else fail calls.not_found("There's no such load.")
}

pub fn find_truck(db: State, id: Str) -> Truck {
  db.trucks.get(id) else fail calls.not_found("There's no such truck.")
}

pub fn find_shift(db: State, id: Str) -> Shift {
  db.shifts.get(id) else fail calls.not_found("There's no such shift.")
}

pub fn shift_to_change(db: State, id: Str) -> Shift {
  shift = find_shift(db, id)
  if shift.ending is not none {
    fail calls.invalid("The shift “{shift.plan.name}” has already ended.")
  }

  shift
}
