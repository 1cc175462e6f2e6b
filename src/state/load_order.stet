// The order of one truck's loads.
//
// Their ids don't give it, since a kept tap can add a load that comes before others. So a load has
// a *place*, which is the time of its earliest mark, and a truck's loads go in the order of their
// places. It also has a *last place*, the time of its newest mark, which decides the truck's latest
// load. At a tie of either kind, the load that was saved later comes later.
//
// If the server's clock is set back, times alone would put a new load before older ones. So each
// load is saved with a `set_back_ms`, which is added to both of its places. That's 0 until the
// clock goes back. It's then just enough to put the new load last, and later loads inherit it.
part of state

fn place_of(load: Load) -> Int { load.earliest_mark().at.ms() + load.set_back_ms }

fn last_place_of(load: Load) -> Int { load.last_marked_at().ms() + load.set_back_ms }

// The `set_back_ms` for a load that starts with this mark. A kept tap may really be from before the
// truck's other marks, so it's no sign that the clock has gone back.
pub fn State.set_back_for(self, truck_id: Str, mark: Entry) -> Size {
  (_, last) = @last_marked_load(truck_id) else return 0
  if mark.got_through is not none { return last.set_back_ms }
  max(last.set_back_ms, last_place_of(last) - mark.at.ms())
}

// The load that a truck's line shows, which is the one on the road, or else has its newest mark. At
// a tie, it's the one that was saved later.
pub fn State.latest_load(self, truck_id: Str) -> (Text, Load)? {
  claim if result is some((id, load)) { @loads.row(id) == load and load.truck_id == truck_id }
  claim every id: Text {
    if @loads.row(id) is some(load) and load.truck_id == truck_id {
      result is some((found, latest))
        and if latest.status() is not :on_road {
          load.status() is not :on_road
            and (last_place_of(load), id) <= (last_place_of(latest), found)
        }
    }
  }

  @load_on_road(truck_id) else @last_marked_load(truck_id)
}

fn State.last_marked_load(self, truck_id: Str) -> (Text, Load)? {
  claim if result is some((id, load)) { @loads.row(id) == load and load.truck_id == truck_id }
  claim every id: Text {
    if @loads.row(id) is some(load) and load.truck_id == truck_id {
      result is some((found, last)) and (last_place_of(load), id) <= (last_place_of(last), found)
    }
  }

  // Loads can share a newest mark, so this looks at all those that do.
  from = @newest_place(truck_id) else Int.min_value()
  @loads_last_placed(truck_id, from, Int.max_value())
    .max_by(row => (last_place_of(row.1), row.0[..]))
}

fn State.newest_place(self, truck_id: Text) -> Int? {
  claim if result is some(place) {
    any id: Text {
      @loads.row(id) is some(load) and load.truck_id == truck_id and last_place_of(load) == place
    }
  }

  own = @loads.all_by(it => it.last_marked).under(truck_id)
  own.reversed().limit(1).to_list().first().map(row => last_place_of(row.1))
}

fn State.loads_last_placed(self, truck_id: Text, from: Int, to: Int) -> List<(Text, Load)> {
  claim every row in result { @loads.row(row.0) == row.1 and row.1.truck_id == truck_id }
  claim every id: Text {
    if @loads.row(id) is some(load)
        and load.truck_id == truck_id
        and from <= last_place_of(load) <= to {
      any row in result { row.0 == id }
    }
  }

  // This has the prover work out each row's key in the index.
  prove every id: Text {
    if @loads.row(id) is some(load) { Int.min_value() <= last_place_of(load) <= Int.max_value() }
  }

  @loads.all_by(it => it.last_marked).from((truck_id, from)).through((truck_id, to)).to_list()
}

// A truck's loads that have a mark from then on, apart from any before the clock was set back.
pub fn State.loads_of_truck_since(self, truck_id: Str, since: Moment) -> List<(Text, Load)> {
  claim every row in result { @loads.row(row.0) == row.1 and row.1.truck_id == truck_id }

  (_, last) = @last_marked_load(truck_id) else return []
  from = since.ms() + last.set_back_ms
  recent = @loads.all_by(it => it.last_marked).under(truck_id).from((truck_id, from)).to_list()
  prove every row in recent { @loads.row(row.0) == row.1 and row.1.truck_id == truck_id }
  recent.filter(row => row.1.set_back_ms == last.set_back_ms)
}

// Whether one of a truck's loads comes before another.
pub spec fn comes_before(one: (Text, Load), other: (Text, Load)) -> Bool {
  (place_of(one.1), one.0) < (place_of(other.1), other.0)
}

// The truck's load straight before this one.
pub fn State.load_before(self, id: Text, load: Load) -> (Text, Load)? {
  claim if result is some(found) {
    @loads.row(found.0) == found.1
      and found.1.truck_id == load.truck_id
      and comes_before(found, (id, load))
  }

  claim every other: Text {
    if @loads.row(other) is some(row)
        and row.truck_id == load.truck_id
        and comes_before((other, row), (id, load)) {
      result is some(found) and not comes_before(found, (other, row))
    }
  }

  // Loads can share a place, so this looks at all those back to the nearest earlier one.
  place = place_of(load)
  from = @place_before(load.truck_id, place) else Int.min_value()
  near = @loads_placed(load.truck_id, from, place)
  near
    .filter(row => (place_of(row.1), row.0) < (place, id))
    .max_by(row => (place_of(row.1), row.0[..]))
}

pub fn State.load_after(self, id: Text, load: Load) -> (Text, Load)? {
  claim if result is some(found) {
    @loads.row(found.0) == found.1
      and found.1.truck_id == load.truck_id
      and comes_before((id, load), found)
  }

  claim every other: Text {
    if @loads.row(other) is some(row)
        and row.truck_id == load.truck_id
        and comes_before((id, load), (other, row)) {
      result is some(found) and not comes_before((other, row), found)
    }
  }

  place = place_of(load)
  to = @place_after(load.truck_id, place) else Int.max_value()
  near = @loads_placed(load.truck_id, place, to)
  near
    .filter(row => (place_of(row.1), row.0) > (place, id))
    .min_by(row => (place_of(row.1), row.0[..]))
}

spec fn State.has_load_at(self, truck_id: Text, place: Int) -> Bool {
  any id: Text {
    @loads.row(id) is some(load) and load.truck_id == truck_id and place_of(load) == place
  }
}

fn State.place_before(self, truck_id: Text, place: Int) -> Int? {
  claim if result is some(found) { found < place and @has_load_at(truck_id, found) }

  earlier = @loads.all_by(it => it.first_marked).under(truck_id).through((truck_id, place - 1))
  earlier.reversed().limit(1).to_list().first().map(row => place_of(row.1))
}

fn State.place_after(self, truck_id: Text, place: Int) -> Int? {
  claim if result is some(found) { found > place and @has_load_at(truck_id, found) }

  later = @loads.all_by(it => it.first_marked).under(truck_id).from((truck_id, place + 1))
  later.limit(1).to_list().first().map(row => place_of(row.1))
}

fn State.loads_placed(self, truck_id: Text, from: Int, to: Int) -> List<(Text, Load)> {
  claim every row in result { @loads.row(row.0) == row.1 and row.1.truck_id == truck_id }
  claim every id: Text {
    if @loads.row(id) is some(load) and load.truck_id == truck_id and from <= place_of(load) <= to {
      any row in result { row.0 == id }
    }
  }

  // This has the prover work out each row's key in the index.
  prove every id: Text {
    if @loads.row(id) is some(load) { Int.min_value() <= place_of(load) <= Int.max_value() }
  }

  @loads.all_by(it => it.first_marked).from((truck_id, from)).through((truck_id, to)).to_list()
}
