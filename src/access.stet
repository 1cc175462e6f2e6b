// Who may do what. Only invited crew have accounts, and all of them may read the whole tally. An
// export that takes `Staff` is for a foreman alone.
import calls
import ./shift { Shift }
import ./state { State }
import ./truck { Truck }

pub fn find_truck(db: State, id: Str) -> Truck {
  db.trucks.get(id) else fail calls.not_found("There's no such truck.")
}

pub fn find_shift(db: State, id: Str) -> Shift {
  db.shifts.get(id) else fail calls.not_found("There's no such shift.")
}

pub fn shift_to_change(db: State, id: Str) -> Shift {
  shift = find_shift(db, id)
  if shift.ending is not none {
    fail calls.invalid("The shift “{shift.plan.name}” has already ended.")
  }

  shift
}
