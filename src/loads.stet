// A load as the whole crew sees it.
import server/backend { User }
import ../share/steps { Step }
import ./access
import ./account
import ./load { Entry, Load }
import ./state { State }
import ./tally { Count }

// `by` is a name here, and not an id.
pub data ShownEntry { step: Step, by: Text, at: Moment, got_through: Moment? }

// `latest` is the line that its state follows from, which a kept mark may come after.
pub data ShownLoad {
  key id: Text,
  truck: Text,
  tonnes: Int,
  shift_id: Text,
  shift_name: Text,
  first: ShownEntry,
  latest: ShownEntry,
  history: List<ShownEntry>,
}

export query one(_: User, db: State, id: Text) -> ShownLoad {
  // Whoever asks is shown the load's own tonnes and its whole history, with every reason.
  claim if succeeds {
    db.loads.row(id) is some(load)
      and result.tonnes == load.tonnes
      and result.history.map(line => (line.step, line.at))
        == load.lines().map(line => (line.step, line.at))
  }

  shown(db, id, access.find_load(db, id))
}

// `count` is of all the open queries, from any shift.
pub data Queries { newest: List<ShownLoad>, count: Count }

export query queries(_: User, db: State) -> Queries { newest_queries(db, 200) }

pub fn newest_queries(db: State, limit: Size) -> Queries {
  newest = db.loads.all_by(it => it.queried).reversed().limit(limit)
  Queries {
    newest: newest.to_list().map(((id, load)) => shown(db, id, load)),
    count: tally.count(db.loads.all_by(it => it.queried).values()),
  }
}

pub fn newest_rulings(db: State, since: Moment, limit: Size) -> List<ShownLoad> {
  newest = db.loads.all_by(it => it.ruled).from(since).reversed().limit(limit)
  newest.to_list().map(((id, load)) => shown(db, id, load))
}

pub fn shown(db: State, id: Str, load: Load) -> ShownLoad {
  ShownLoad {
    id,
    truck: access.find_truck(db, load.truck_id).name,
    tonnes: load.tonnes,
    shift_id: load.shift_id,
    shift_name: access.find_shift(db, load.shift_id).plan.name,
    first: shown_entry(db, load.earliest_mark()),
    latest: shown_entry(db, load.latest),
    history: load.history().map(entry => shown_entry(db, entry)),
  }
}

pub fn shown_entry(db: State, entry: Entry) -> ShownEntry {
  Entry { step, by, at, got_through } = entry
  ShownEntry { step, by: account.name_of(db, by), at, got_through }
}
