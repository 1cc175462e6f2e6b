// The foreman's list of trucks and their payloads.
import calls { Edit }
import fields
import unicode
import extra/text_order
import server/backend { Staff, Tx }
import ../share/legible
import ./access
import ./state { State }
import ./truck { Payload, Truck, TruckName }

pub data TruckDetails { name: TruckName, payload: Payload }
pub data FleetTruck { key id: Text, details: TruckDetails, is_parked: Bool }

pub TruckDetails is fields.Fields
pub FleetTruck is fields.Fields

// Every truck and its id, in the order of their names, with T2 before T10.
pub fn in_order(db: State) -> List<(Text, Truck)> {
  var trucks = db.trucks.all().to_list()
  text_order.sort_by(edit trucks, ((_, truck)) => truck.name)
  trucks
}

export query list(_: Staff, db: State) -> List<FleetTruck> {
  in_order(db).map(((id, truck)) => {
    FleetTruck { id, details: details_of(truck), is_parked: truck.is_parked }
  })
}

export mutation add(_: Staff, edit db: State, edit tx: Tx, details: TruckDetails) -> Text {
  claim if succeeds {
    (old db).trucks.row(result) is none
      and has_saved(db, old db, result, Truck { name: details.name, payload: details.payload })
  }

  id = tx.new_id()
  check_name_is_free(db, id, details.name)
  db.trucks.insert(id, Truck { name: details.name, payload: details.payload })
  id
}

// Each load keeps the tonnes that it was marked with, so a new payload changes no tally.
export mutation update(
  _: Staff,
  edit db: State,
  id: Text,
  change: Edit<TruckDetails>,
) -> TruckDetails {
  claim if succeeds {
    (old db).trucks.row(id) is some(was)
      and has_saved(db, old db, id, Truck { ..was, name: result.name, payload: result.payload })
  }

  saved = access.find_truck(db, id)
  details = change.over(details_of(saved))
  check_name_is_free(db, id, details.name)
  db.trucks.put(id, Truck { ..saved, name: details.name, payload: details.payload })
  details
}

export mutation set_parked(_: Staff, edit db: State, id: Text, is_parked: Bool) {
  claim succeeds == ((old db).trucks.row(id) is not none)
  claim if (old db).trucks.row(id) is some(was) {
    has_saved(db, old db, id, Truck { ..was, is_parked })
  }

  db.trucks.put(id, Truck { ..access.find_truck(db, id), is_parked })
}

// Whether this truck is now under `id`, and no other truck, and no load or shift, has changed.
spec fn has_saved(db: State, before: State, id: Text, truck: Truck) -> Bool {
  db.trucks.row(id) == truck
    and db.trucks.differs_only_at(before.trucks, id)
    and identical(db, State { ..before, trucks: db.trucks })
}

fn details_of(truck: Truck) -> TruckDetails {
  TruckDetails { name: truck.name, payload: truck.payload }
}

// Operators tell trucks apart by their names, so two mustn't even show alike.
fn check_name_is_free(db: State, id: Str, name: Str) {
  key = unicode.name_key(legible.as_shown(name))
  for (other_id, other) in db.trucks.all().to_list() {
    if other_id != id and unicode.name_key(legible.as_shown(other.name)) == key {
      fail calls.invalid("There's already a truck called {other.name}.", field: "name")
    }
  }
}
