// What the scoreboard shows. Its minutes are worked out here, so a cab's wrong clock can't hide an
// overdue truck.
import server/backend { Now, User }
import ./access
import ./account
import ./fleet
import ./load { Load }
import ./load_specs { arrivals_go_to }
import ./loads { Queries, ShownEntry, ShownLoad }
import ./marks
import ./new_loads
import ./shift { Shift }
import ./shifts { ShownEnding, ShownShift }
import ./state { State }
import ./tally { Count, tonnes_of }
import ./times { minutes_between }

// `shift` is the one that's running, or else the last. `handover` is from the last one that ended.
// A parked truck is in `trucks` too, for as long as it keeps its line.
pub data Board {
  shift: ShownShift,
  handover: ShownEnding?,
  figures: Figures,
  trucks: List<TruckLine>,
  parked: List<TruckLine>,
  takes_unloaded: Bool,  // Whether an arrival with no loading can be marked.
  queries: Queries,
  rulings: List<ShownLoad>,
  as_of: Moment,  // To the minute, so that an idle board isn't sent any more often.
}

// `on_road` has every shift's loads, and `carried_over` is the tonnes of it from earlier ones.
// `lead` is the tonnes ahead of target, and is negative for a shift that's behind.
pub data Figures {
  delivered: Count,
  on_road: Count,
  carried_over: Int,
  due: Int,
  lead: Int,
  is_overtime: Bool,
}

spec fn Figures.are_of(self, db: State, shift_id: Text, shift: Shift, now: Moment) -> Bool {
  hauled = db.loads_on_road().values()
  @delivered.is_of(db.loads_of_shift(shift_id), load => load.status() is :delivered)
    and @on_road.is_of(hauled, _ => true)
    and @carried_over == tonnes_of(hauled, load => load.shift_id != shift_id)
    and @due == shift.tonnes_due(now)
    and @lead == @delivered.tonnes - @due
}

pub data TruckLine {
  key id: Text,
  name: Text,
  tonnes: Int,
  latest_load: Text?,
  trip: Trip,
  recent_arrival: Arrival?,
}

// Who last said that a truck came in. It `is_fresh` until the truck could have made another trip.
pub data Arrival { by: Text, at: Moment, is_fresh: Bool }

pub type Trip = none_this_shift | on_road(Haul) | just_tipped(ShownEntry) | over(ShownEntry)

pub data Haul { left_at: Moment, minutes: Int, minutes_late: Int, lateness: Int }

// This is none until the first shift has been started.
export query current(_: User, db: State, now: Now) -> Board? {
  claim if succeeds { (result is none) == (db.latest_shift() is none) }
  claim if succeeds and result is some(board) and db.latest_shift() is some((id, shift)) {
    board.shift.id == id
      and board.shift.plan == shift.plan
      and board.figures.are_of(db, id, shift, now)
  }

  claim if succeeds and result is some(board) {
    board.takes_unloaded == (arrivals_go_to(db, now) is not none)
  }

  (shift_id, shift) = try db.latest_shift()
  (trucks, parked) = truck_lines(db, shift_id, now)
  Board {
    shift: shifts.shown(db, shift_id, shift),
    handover: last_ending(db),
    figures: figures(db, shift_id, shift, now),
    trucks,
    parked,
    takes_unloaded: new_loads.shift_for_arrival_now(db, now) is not none,
    queries: loads.newest_queries(db, limit: 4),
    rulings: loads.newest_rulings(db, since: shift.started_at, limit: 3),
    as_of: now - Duration.from_ms(now.ms().floor_mod(60_000)),
  }
}

fn last_ending(db: State) -> ShownEnding? {
  for row in db.shifts.all().reversed().limit(2) {
    if shifts.shown(db, row.key(), row.value()).ending is some(ending) { return ending }
  }

  none
}

fn figures(db: State, shift_id: Str, shift: Shift, now: Moment) -> Figures {
  delivered = tally.by_status(db.loads_of_shift(shift_id)).delivered
  on_road = db.loads_on_road().values()
  due = shift.tonnes_due(now)
  Figures {
    delivered,
    on_road: tally.count(on_road),
    carried_over: tally.count(on_road.filter(load => load.shift_id != shift_id)).tonnes,
    due,
    lead: delivered.tonnes - due,
    is_overtime: shift.ending is none and now > shift.planned_end(),
  }
}

// Returns the trucks that have a line, and those that are parked.
fn truck_lines(db: State, shift_id: Str, now: Moment) -> (List<TruckLine>, List<TruckLine>) {
  var lines = List<TruckLine>(), parked = List<TruckLine>()
  for (id, truck) in fleet.in_order(db) {
    var line = TruckLine {
      id,
      name: truck.name,
      tonnes: truck.payload,
      latest_load: none,
      trip: :none_this_shift,
      recent_arrival: recent_arrival(db, id, now),
    }

    if db.latest_load(id) is some((load_id, load)) {
      line.latest_load = load_id
      line.trip = trip(db, load, shift_id, now)
      if line.trip is :on_road(_) { line.tonnes = load.tonnes }
    }

    if not truck.is_parked or may_still_be_tapped(db, id, now) { lines.push(line) }
    if truck.is_parked { parked.push(line) }
  }

  (lines, parked)
}

// If a parked truck's line went as its trip ended, a second tap would land on the next truck.
// A load that began while it was parked is passed over, or that mark would bring its line back.
fn may_still_be_tapped(db: State, truck_id: Str, now: Moment) -> Bool {
  ended = db.loads.all_by(it => it.trip_ended).under(truck_id)
  db.load_on_road(truck_id) is not none
    or ended.from((truck_id, now - marks.time_to_own_up)).count() > 0
}

// Nobody is still tapping an arrival that's this old.
const oldest_recent_arrival = 1h

// This looks past the truck's latest load and past a handover, since either can come between two
// people's taps.
fn recent_arrival(db: State, truck_id: Str, now: Moment) -> Arrival? {
  for row in db.loads.all_by(it => it.last_marked).under(truck_id).reversed() {
    load = row.value()
    if load.standing_arrival() is some(mark) and now - mark.at < oldest_recent_arrival {
      is_fresh = load.fresh_arrival(now) is not none
      return Arrival { by: account.name_of(db, mark.by), at: mark.at, is_fresh }
    }

    // Each earlier load had left the road by the time that this one was last marked.
    if now - load.last_marked_at() >= oldest_recent_arrival { break }
  }

  none
}

fn trip(db: State, load: Load, shift_id: Str, now: Moment) -> Trip {
  if load.status() is :on_road { return :on_road(haul(db, load, now)) }
  entry = loads.shown_entry(db, load.outcome())
  if load.fresh_arrival(now) is not none { return :just_tipped(entry) }
  if load.shift_id == shift_id { :over(entry) } else { :none_this_shift }
}

fn haul(db: State, load: Load, now: Moment) -> Haul {
  plan = access.find_shift(db, load.shift_id).plan
  minutes = minutes_between(load.latest.at, now)
  Haul {
    left_at: load.latest.at,
    minutes,
    minutes_late: max(0, minutes - plan.haul_minutes),
    lateness: plan.lateness(minutes),
  }
}
