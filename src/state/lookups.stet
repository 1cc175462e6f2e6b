// Finds shifts and loads by the tables' indexes. One truck's loads are found in ./load_order.
part of state

pub fn State.running_shift(self) -> (Text, Shift)? {
  claim if result is some((id, shift)) { @shifts.row(id) == shift and shift.ending is none }
  claim every id: Text {
    if @shifts.row(id) is some(shift) and shift.ending is none { result?.0 == id }
  }

  @shifts.find(it => it.is_running, 1)
}

pub fn State.latest_shift(self) -> (Text, Shift)? {
  claim if result is some((id, shift)) { @shifts.row(id) == shift }
  claim every id: Text {
    if @shifts.row(id) is not none { result is some((newest, _)) and id <= newest }
  }

  @shifts.all().reversed().limit(1).to_list().first()
}

pub fn State.last_shift_begun_by(self, at: Moment) -> (Text, Shift)? {
  claim if result is some((id, shift)) { @shifts.row(id) == shift and shift.started_at <= at }

  for row in @shifts.all().reversed() {
    if row.value().started_at <= at { return (row.key(), row.value()) }
  }

  none
}

pub fn State.rows_of_shift(self, shift_id: Str) -> List<(Text, Load)> {
  // These are that shift's loads: all of them, once each, and no others.
  claim every row in result { @loads.row(row.0) == row.1 and row.1.shift_id == shift_id }
  claim result.all_distinct(row => row.0)
  claim every id: Text {
    if @loads.row(id)?.shift_id == shift_id {
      any row in result { row.0 == id }
    }
  }

  @loads.all_with_key(it => it.shift, shift_id).to_list()
}

pub fn State.loads_of_shift(self, shift_id: Str) -> List<Load> {
  claim result == @rows_of_shift(shift_id).map(row => row.1)

  @loads.all_with_key(it => it.shift, shift_id).values()
}

// By id, from every shift.
pub fn State.loads_on_road(self) -> Map<Text, Load> {
  claim every id: Text {
    result.get(id)
      == (if @loads.row(id)?.status() == Status.on_road { @loads.row(id) } else { none })
  }

  @loads.all_by(it => it.on_road).to_map()
}

pub fn State.load_on_road(self, truck_id: Str) -> (Text, Load)? {
  claim if result is some((id, load)) {
    @loads.row(id) == load and load.truck_id == truck_id and load.status() is :on_road
  }

  claim every id: Text {
    if @loads.row(id) is some(load) and load.truck_id == truck_id and load.status() is :on_road {
      result?.0 == id
    }
  }

  @loads.find(it => it.on_road, truck_id)
}

// The loads whose last line could be called a wrong tap, and was saved from then on. Newest first.
pub fn State.loads_to_own_up_to(self, since: Moment) -> List<(Text, Load)> {
  claim every row in result {
    @loads.row(row.0) == row.1 and row.1.latest.saved_at() >= since
  }

  claim every id: Text {
    if @loads.row(id)?.latest is some(mark)
        and mark.step is :loaded | :tipped(_) | :joined(_)
        and mark.saved_at() >= since {
      any row in result { row.0 == id }
    }
  }

  @loads.all_by(it => it.marked).from(since).reversed().to_list()
}
