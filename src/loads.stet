// A load as the whole crew sees it.
import server/backend { User }
import ../share/steps { Step }
import ./access
import ./account
import ./load { Entry, Load }
import ./state { State }

// `by` is a name here, and not an id.
pub data ShownEntry { step: Step, by: Text, at: Moment }

pub data ShownLoad {
  key id: Text,
  truck: Text,
  tonnes: Int,
  shift_id: Text,
  shift_name: Text,
  first: ShownEntry,
  latest: ShownEntry,
  history: List<ShownEntry>,
}

export query one(_: User, db: State, id: Text) -> ShownLoad {
  shown(db, id, access.find_load(db, id))
}

pub fn shown(db: State, id: Str, load: Load) -> ShownLoad {
  ShownLoad {
    id,
    truck: access.find_truck(db, load.truck_id).name,
    tonnes: load.tonnes,
    shift_id: load.shift_id,
    shift_name: access.find_shift(db, load.shift_id).plan.name,
    first: shown_entry(db, load.first()),
    latest: shown_entry(db, load.latest),
    history: load.history().map(entry => shown_entry(db, entry)),
  }
}

pub fn shown_entry(db: State, entry: Entry) -> ShownEntry {
  ShownEntry { step: entry.step, by: account.name_of(db, entry.by), at: entry.at }
}
