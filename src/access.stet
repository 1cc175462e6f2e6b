// Who may do what. Only invited crew have accounts, and all of them may read the whole tally. An
// export that takes `Staff` is for a foreman alone.
import calls
import ./state { State }
import ./truck { Truck }

pub fn find_truck(db: State, id: Str) -> Truck {
  db.trucks.get(id) else fail calls.not_found("There's no such truck.")
}
