// The sums behind the board and the reports.
import ./load { Load }

pub data Count { loads: Int = 0, tonnes: Int = 0 }

pub fn count(loads: [Load]) -> Count {
  Count { loads: loads.size, tonnes: loads.sum(load => load.tonnes) }
}

pub spec fn tonnes_of(loads: [Load], is_in: pure fn(Load) -> Bool) -> Int {
  loads.sum(load => if is_in(load) { load.tonnes } else { 0 })
}

// Whether this is the number and the weight of just those loads that `is_in` picks.
pub spec fn Count.is_of(self, loads: [Load], is_in: pure fn(Load) -> Bool) -> Bool {
  @loads == loads.count(is_in) and @tonnes == tonnes_of(loads, is_in)
}

pub data Tally { on_road: Count, delivered: Count, queried: Count, voided: Count }

// Whether each load is counted under its own state.
pub spec fn Tally.is_of(self, loads: [Load]) -> Bool {
  @on_road.is_of(loads, load => load.status() is :on_road)
    and @delivered.is_of(loads, load => load.status() is :delivered)
    and @queried.is_of(loads, load => load.status() is :queried)
    and @voided.is_of(loads, load => load.status() is :voided)
}

pub fn by_status(loads: [Load]) -> Tally {
  claim result.is_of(loads)

  // No load or tonne is lost, and none is counted twice.
  claim result.on_road.loads + result.delivered.loads + result.queried.loads + result.voided.loads
    == loads.size
  claim result.on_road.tonnes
      + result.delivered.tonnes
      + result.queried.tonnes
      + result.voided.tonnes
    == loads.sum(load => load.tonnes)

  // Only what was marked at both ends or settled is delivered.
  claim result.delivered.tonnes == loads.sum(load => {
    if load.latest.step is :tipped(_) | :joined(_) | :settled(_, _) { load.tonnes } else { 0 }
  })

  var tally = Tally { on_road: Count {}, delivered: Count {}, queried: Count {}, voided: Count {} }
  for load in loads {
    match load.status() {
      :on_road => tally.on_road.add(load)
      :delivered => tally.delivered.add(load)
      :queried => tally.queried.add(load)
      :voided => tally.voided.add(load)
    }
  }

  tally
}

pub fn Count.add(edit self, load: Load) {
  @loads += 1
  @tonnes += load.tonnes
}
