// What the server saves. Rows are held in memory, and each change is synced to a log on disk before
// the reply is sent.
import uuid { Uuid }
import server/members
import server/saved_state
import server/store
import ../share/roles { Role }
import ../share/steps { Status }
import ./load { Load, LoadIndexes }
import ./load_rules
import ./shift { Shift, ShiftIndexes }
import ./truck { Truck, TruckIndexes }

// A form shows the message that follows each `where`.
pub type UserName = Text
  where not it.is_blank() and it.char_count() <= 100, "Enter a name of up to 100 characters."

// The whole crew may see all of these rows, so none is private.
pub type State {
  // By user id. Show these to others, and not email addresses.
  pub names: store.Table<Text, UserName> = store.Table(),
  pub trucks: store.Table<Text, Truck, store.InMemory, TruckIndexes> = store.Table(),
  // Ids come from `tx.new_id`, so rows are in the order that they were added.
  pub shifts: store.Table<Text, Shift, store.InMemory, ShiftIndexes> = store.Table(),
  pub loads: store.Table<Text, Load, store.InMemory, LoadIndexes> = store.Table(),
  // When each tap took effect, by its maker and the id that their device gave it.
  pub taps: store.Table<(Text, Uuid), Moment> = store.Table(),
}

pub State is store.Tables

pub fn State.running_shift(self) -> (Text, Shift)? {
  claim if result is some((id, shift)) { @shifts.row(id) == shift and shift.ending is none }
  claim every id: Text {
    if @shifts.row(id) is some(shift) and shift.ending is none { result?.0 == id }
  }

  @shifts.find(it => it.is_running, 1)
}

pub fn State.latest_shift(self) -> (Text, Shift)? {
  claim if result is some((id, shift)) { @shifts.row(id) == shift }
  claim every id: Text {
    if @shifts.row(id) is not none { result is some((newest, _)) and id <= newest }
  }

  @shifts.all().reversed().limit(1).to_list().first()
}

pub fn State.last_shift_begun_by(self, at: Moment) -> (Text, Shift)? {
  claim if result is some((id, shift)) { @shifts.row(id) == shift and shift.started_at <= at }

  for row in @shifts.all().reversed() {
    if row.value().started_at <= at { return (row.key(), row.value()) }
  }

  none
}

pub fn State.rows_of_shift(self, shift_id: Str) -> List<(Text, Load)> {
  // These are that shift's loads: all of them, once each, and no others.
  claim every row in result { @loads.row(row.0) == row.1 and row.1.shift_id == shift_id }
  claim result.all_distinct(row => row.0)
  claim every id: Text {
    if @loads.row(id)?.shift_id == shift_id {
      any row in result { row.0 == id }
    }
  }

  @loads.all_with_key(it => it.shift, shift_id).to_list()
}

pub fn State.loads_of_shift(self, shift_id: Str) -> List<Load> {
  claim result == @rows_of_shift(shift_id).map(row => row.1)

  @loads.all_with_key(it => it.shift, shift_id).values()
}

// By id, from every shift.
pub fn State.loads_on_road(self) -> Map<Text, Load> {
  claim every id: Text {
    result.get(id)
      == (if @loads.row(id)?.status() == Status.on_road { @loads.row(id) } else { none })
  }

  @loads.all_by(it => it.on_road).to_map()
}

pub fn State.load_on_road(self, truck_id: Str) -> (Text, Load)? {
  claim if result is some((id, load)) {
    @loads.row(id) == load and load.truck_id == truck_id and load.status() is :on_road
  }

  claim every id: Text {
    if @loads.row(id) is some(load) and load.truck_id == truck_id and load.status() is :on_road {
      result?.0 == id
    }
  }

  @loads.find(it => it.on_road, truck_id)
}

// The loads whose last line could be called a wrong tap, and was saved from then on. Newest first.
pub fn State.loads_to_own_up_to(self, since: Moment) -> List<(Text, Load)> {
  claim every row in result {
    @loads.row(row.0) == row.1 and row.1.latest.saved_at() >= since
  }

  claim every id: Text {
    if @loads.row(id)?.latest is some(mark)
        and mark.step is :loaded | :tipped(_) | :joined(_)
        and mark.saved_at() >= since {
      any row in result { row.0 == id }
    }
  }

  @loads.all_by(it => it.marked).from(since).reversed().to_list()
}

// The load that a truck's line shows, which is the one on the road, or else has its newest mark. At
// a tie, it's the one that was saved later.
pub fn State.latest_load(self, truck_id: Str) -> (Text, Load)? {
  claim if result is some((id, load)) { @loads.row(id) == load and load.truck_id == truck_id }
  claim every id: Text {
    if @loads.row(id) is some(load) and load.truck_id == truck_id {
      result is some((found, latest))
        and if latest.status() is not :on_road {
          load.status() is not :on_road and (load.last_place(), id) <= (latest.last_place(), found)
        }
    }
  }

  @load_on_road(truck_id) else @last_marked_load(truck_id)
}

pub fn State.last_marked_load(self, truck_id: Str) -> (Text, Load)? {
  claim if result is some((id, load)) { @loads.row(id) == load and load.truck_id == truck_id }
  claim every id: Text {
    if @loads.row(id) is some(load) and load.truck_id == truck_id {
      result is some((found, last)) and (load.last_place(), id) <= (last.last_place(), found)
    }
  }

  // Loads can share a newest mark, so this looks at all those that do.
  from = @newest_place(truck_id) else Int.min_value()
  @loads_last_placed(truck_id, from, Int.max_value()).max_by(row => (row.1.last_place(), row.0[..]))
}

fn State.newest_place(self, truck_id: Text) -> Int? {
  claim if result is some(place) {
    any id: Text {
      @loads.row(id) is some(load) and load.truck_id == truck_id and load.last_place() == place
    }
  }

  own = @loads.all_by(it => it.last_marked).under(truck_id)
  own.reversed().limit(1).to_list().first()?.1.last_place()
}

fn State.loads_last_placed(self, truck_id: Text, from: Int, to: Int) -> List<(Text, Load)> {
  claim every row in result { @loads.row(row.0) == row.1 and row.1.truck_id == truck_id }
  claim every id: Text {
    if @loads.row(id) is some(load)
        and load.truck_id == truck_id
        and from <= load.last_place() <= to {
      any row in result { row.0 == id }
    }
  }

  @loads.all_by(it => it.last_marked).from((truck_id, from)).through((truck_id, to)).to_list()
}

// A truck's loads that have a mark from then on, apart from any before the clock was set back.
pub fn State.loads_of_truck_since(self, truck_id: Str, since: Moment) -> List<(Text, Load)> {
  claim every row in result { @loads.row(row.0) == row.1 and row.1.truck_id == truck_id }

  (_, last) = @last_marked_load(truck_id) else return []
  from = since.ms() + last.set_back_ms
  recent = @loads.all_by(it => it.last_marked).under(truck_id).from((truck_id, from)).to_list()
  prove every row in recent { @loads.row(row.0) == row.1 and row.1.truck_id == truck_id }
  recent.filter(row => row.1.set_back_ms == last.set_back_ms)
}

// Whether one of a truck's loads comes before another.
pub spec fn comes_before(one: (Text, Load), other: (Text, Load)) -> Bool {
  (one.1.place(), one.0) < (other.1.place(), other.0)
}

// The truck's load straight before this one.
pub fn State.load_before(self, id: Text, load: Load) -> (Text, Load)? {
  claim if result is some(found) {
    @loads.row(found.0) == found.1
      and found.1.truck_id == load.truck_id
      and comes_before(found, (id, load))
  }

  claim every other: Text {
    if @loads.row(other) is some(row)
        and row.truck_id == load.truck_id
        and comes_before((other, row), (id, load)) {
      result is some(found) and not comes_before(found, (other, row))
    }
  }

  // Loads can share a place, so this looks at all those back to the nearest earlier one.
  place = load.place()
  from = @place_before(load.truck_id, place) else Int.min_value()
  near = @loads_placed(load.truck_id, from, place)
  near.filter(row => (row.1.place(), row.0) < (place, id)).max_by(row => (row.1.place(), row.0[..]))
}

pub fn State.load_after(self, id: Text, load: Load) -> (Text, Load)? {
  claim if result is some(found) {
    @loads.row(found.0) == found.1
      and found.1.truck_id == load.truck_id
      and comes_before((id, load), found)
  }

  claim every other: Text {
    if @loads.row(other) is some(row)
        and row.truck_id == load.truck_id
        and comes_before((id, load), (other, row)) {
      result is some(found) and not comes_before((other, row), found)
    }
  }

  place = load.place()
  to = @place_after(load.truck_id, place) else Int.max_value()
  near = @loads_placed(load.truck_id, place, to)
  near.filter(row => (row.1.place(), row.0) > (place, id)).min_by(row => (row.1.place(), row.0[..]))
}

spec fn State.has_load_at(self, truck_id: Text, place: Int) -> Bool {
  any id: Text {
    @loads.row(id) is some(load) and load.truck_id == truck_id and load.place() == place
  }
}

fn State.place_before(self, truck_id: Text, place: Int) -> Int? {
  claim if result is some(found) { found < place and @has_load_at(truck_id, found) }

  earlier = @loads.all_by(it => it.first_marked).under(truck_id).through((truck_id, place - 1))
  earlier.reversed().limit(1).to_list().first()?.1.place()
}

fn State.place_after(self, truck_id: Text, place: Int) -> Int? {
  claim if result is some(found) { found > place and @has_load_at(truck_id, found) }

  later = @loads.all_by(it => it.first_marked).under(truck_id).from((truck_id, place + 1))
  later.limit(1).to_list().first()?.1.place()
}

fn State.loads_placed(self, truck_id: Text, from: Int, to: Int) -> List<(Text, Load)> {
  claim every row in result { @loads.row(row.0) == row.1 and row.1.truck_id == truck_id }
  claim every id: Text {
    if @loads.row(id) is some(load) and load.truck_id == truck_id and from <= load.place() <= to {
      any row in result { row.0 == id }
    }
  }

  @loads.all_by(it => it.first_marked).from((truck_id, from)).through((truck_id, to)).to_list()
}

pub const database = saved_state.Database<State>.new()

// Users sign in with an email address that they've shown is theirs. Their session is in a cookie.
pub const store_options: saved_state.Options = saved_state.Options {
  members: members.Options {
    token_transport: :cookie,
    names: :confirmed_emails,
    // So that a foreman who leaves can be removed by another.
    top_role: Role.foreman.rank(),
  },
}

pub State is saved_state.Stored {
  keeps_members = true
  keeps_jobs = true
  staff_role = Role.foreman.rank()  // The lowest rank for an export that takes `Staff`.

  // This runs after every change, whichever mutation made it. If a rule is broken, nothing is
  // saved. Each `proved require` has `stet prove` show that no mutation can break that rule.
  fn rules(before: State, after: State, edit tx: saved_state.Tx) {
    State { names, trucks, shifts, loads, taps } = after
    role = roles.with_rank(tx.role)
    is_foreman = role is :foreman

    only_own_name = names.all_changes(before.names, (member_id, _, _) => member_id == tx.user_id)
    tx.guard_rule("only a foreman can set someone else's name", only_own_name or is_foreman)

    is_fleet_kept =
      trucks.all_changes(before.trucks, (_, _, truck) => is_foreman and truck is not none)
    kept_fleet = tx.keeps_rule("only a foreman changes a truck, and none is deleted", is_fleet_kept)
    proved require kept_fleet

    are_shifts_kept = shifts.all_changes(before.shifts, (_, old_shift, shift) => {
      is_foreman and shift is not none and old_shift?.ending is none
    })

    kept_shifts =
      tx.keeps_rule("only a foreman changes a shift, and only until it ends", are_shifts_kept)
    proved require kept_shifts

    are_taps_kept =
      taps.all_changes(before.taps, (key, was, _) => { was is none and key.0 == tx.user_id })

    kept_taps = tx.keeps_rule("a tap that took effect is never forgotten", are_taps_kept)
    proved require kept_taps

    only_grows = loads.all_changes(before.loads, (_, was, now) => {
      load_rules.only_adds_a_line(was, now, tx.user_id, tx.now)
    })

    kept_history = tx.keeps_rule("nothing about a load is rubbed out", only_grows)
    proved require kept_history

    is_in_order = loads.all_changes(before.loads, (_, was, now) => load_rules.is_in_order(was, now))
    kept_order = tx.keeps_rule("a load's steps come in order, so it arrives only once", is_in_order)
    proved require kept_order

    is_own_station = loads.all_changes(before.loads, (_, _, now) => {
      now is some(load) and load_rules.is_own_station(role, load_rules.last_line(load).step)
    })

    kept_stations = tx.keeps_rule("operators mark only their own station", is_own_station)
    proved require kept_stations

    is_vouched_for = loads.all_changes(before.loads, (_, was, now) => {
      load_rules.has_two_marks_or_a_foreman(was, now, role)
    })

    kept_vouching = tx.keeps_rule("a load is closed by two marks or by a foreman", is_vouched_for)
    proved require kept_vouching

    rulings_stand = loads.all_changes(before.loads, (_, was, now) => {
      load_rules.leaves_rulings_standing(was, now, role)
    })

    kept_rulings = tx.keeps_rule("only a foreman overturns a ruling", rulings_stand)
    proved require kept_rulings

    starts_right = loads.all_changes(before.loads, (_, was, now) => {
      was is not none or (now is some(load) and after.is_fit_to_start(load))
    })

    kept_starts = tx.keeps_rule(
      "a new load is its truck's payload, in a shift that was running or had just ended",
      starts_right,
    )
    proved require kept_starts

    starts_as_query = loads.all_changes(before.loads, (_, was, now) => {
      was is not none
        or (now is some(load) and (after.is_at_work(load) or load.status() is :queried))
    })

    kept_queries =
      tx.keeps_rule("a load that starts between shifts or parked is a query", starts_as_query)
    proved require kept_queries

    stays_a_query = loads.all_changes(before.loads, (_, was, now) => {
      is_foreman
        or was is not some(load)
        or load.status() is not :queried
        or now?.status() == Status.queried
        or after.began_at_work(load)
    })

    kept_waiting = tx.keeps_rule("and only a foreman counts such a query", stays_a_query)
    proved require kept_waiting
  }
}

fn State.is_fit_to_start(self, load: Load) -> Bool {
  truck = @trucks.get(load.truck_id) else return false
  shift = @shifts.get(load.shift_id) else return false
  if load.tonnes != truck.payload or load.began_parked != truck.is_parked { return false }
  (at, is_kept) = (load.latest.at, load.latest.got_through is not none)
  if is_kept and at < shift.started_at { return false }
  ending = shift.ending else return true
  if is_kept {
    return at - ending.at < if load.latest.step.is_loading() { 0s } else { 1h }
  }

  @running_shift() is none and @latest_shift()?.0 == load.shift_id and at - ending.at < 1h
}

// Whether its truck isn't parked, and its shift is running, or was at the time of a kept tap.
fn State.is_at_work(self, load: Load) -> Bool {
  @trucks.get(load.truck_id)?.is_parked == false
    and @shifts.get(load.shift_id) is some(shift)
    and if shift.ending is some(ending) {
      load.latest.got_through is not none and load.latest.at < ending.at
    } else {
      true
    }
}

// Between shifts, only an arrival can start a load.
fn State.began_at_work(self, load: Load) -> Bool {
  ending = @shifts.get(load.shift_id)?.ending
  not load.began_parked
    and (load.first_saved_mark().step is not :tipped(_) | :tipped_unloaded(_)
      or ending is not some(end)
      or load.first_saved_mark().at < end.at)
}
