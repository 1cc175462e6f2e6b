// The words that the claims of the marks and the rulings use. They're never built, and the
// mutations have their own code for each, so that one slip can't be in both.
import uuid { Uuid }
import server/backend { Tx }
import ../share/roles
import ../share/steps { Step, TipPoint }
import ./load { Entry, Load, stands }
import ./state { State, comes_before }

// A line in the caller's name, at the time of this change.
pub spec fn line(tx: Tx, step: Step) -> Entry { Entry { step, by: tx.user_id, at: tx.now } }

pub spec fn works_at(tx: Tx, point: TipPoint) -> Bool {
  (roles.with_rank(tx.role), point) is (:crusher, :crusher) | (:stockpile, :stockpile)
}

// Whether the caller's tap has yet to take effect. One with no id is never sent again.
pub spec fn is_unused(db: State, tx: Tx, tap_id: Uuid?) -> Bool {
  tap_id is not some(id) or db.taps.row((tx.user_id, id)) is none
}

pub spec fn is_remembered(db: State, tx: Tx, tap_id: Uuid?) -> Bool {
  tap_id is none or not is_unused(db, tx, tap_id)
}

// Whether a screen that shows `last_seen` for a truck has missed none of its loads.
pub spec fn is_up_to_date(db: State, truck_id: Text, last_seen: Text?) -> Bool {
  (id, _) = db.latest_load(truck_id) else return true
  id == last_seen
}

pub spec fn takes_loads(db: State, truck_id: Text) -> Bool {
  db.trucks.row(truck_id)?.is_parked == false and db.running_shift() is not none
}

// The shift that gets an arrival with no loading. If there's none, that can't be marked.
pub spec fn arrivals_go_to(db: State, now: Moment) -> Text? {
  match (db.running_shift(), db.latest_shift()) {
    (some((id, _)), _) => id
    (none, some((id, last))) if last.ending is some(ending) and now - ending.at < 1h => id
    else => none
  }
}

// Whether the load under `id` is new, with just that line, the truck's payload and that shift.
pub spec fn has_started(
  db: State,
  before: State,
  id: Text,
  truck_id: Text,
  shift_id: Text?,
  first: Entry,
) -> Bool {
  before.loads.row(id) is none
    and db.loads.row(id) is some(load)
    and load.truck_id == truck_id
    and load.tonnes == before.trucks.row(truck_id)?.payload
    and load.began_parked == before.trucks.row(truck_id)?.is_parked
    and load.shift_id == shift_id
    and load.earlier.is_empty()
    and load.latest == first
    and load.noted.is_empty()
}

// Whether a load's last line is this user's loading or delivery, and is at most five minutes old.
pub spec fn may_own_up(db: State, id: Text, user_id: Text, now: Moment) -> Bool {
  db.loads.row(id)?.latest is some(mark)
    and mark.step is :loaded | :tipped(_) | :joined(_)
    and mark.by == user_id
    and now - (mark.got_through else mark.at) <= 5m
}

// Whether one load has gained this line, and nothing else has changed.
pub spec fn has_added_line(db: State, before: State, id: Text, added: Entry) -> Bool {
  before.loads.row(id) is some(was)
    and db.loads.row(id) is some(load)
    and load.continues(was, added)
    and db.loads.differs_only_at(before.loads, id)
    and identical(db, State { ..before, loads: db.loads })
}

// Whether two loads may be one trip, by the rule in NOTES.md.
pub spec fn are_a_pair(db: State, id: Text, other_id: Text) -> Bool {
  db.loads.row(id) is some(load)
    and db.loads.row(other_id) is some(other)
    and load.truck_id == other.truck_id
    and has_none_between(db, (id, load), (other_id, other))
    and has_none_between(db, (other_id, other), (id, load))
    and load.lines()[0].is_within(1h, other.lines()[0].at)
    and (standing_marks(load), standing_marks(other)) is ((true, false), (false, true))
      | ((false, true), (true, false))
}

spec fn has_none_between(db: State, earlier: (Text, Load), later: (Text, Load)) -> Bool {
  every id: Text {
    if db.loads.row(id) is some(load) and load.truck_id == earlier.1.truck_id {
      not (comes_before(earlier, (id, load)) and comes_before((id, load), later))
    }
  }
}

// Whether it has the loader's mark, and a tipping point's.
pub spec fn standing_marks(load: Load) -> (Bool, Bool) {
  lines = load.lines()
  is_out = any i in 0..lines.size { lines[i].is_loading() and stands(lines, i) }
  is_in = any i in 0..lines.size { lines[i].is_arrival() and stands(lines, i) }
  (is_out, is_in)
}
