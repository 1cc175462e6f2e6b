// The sums behind the board and the reports.
import ./load { Load }

pub data Count { loads: Int = 0, tonnes: Int = 0 }

pub fn count(loads: [Load]) -> Count {
  Count { loads: loads.size, tonnes: loads.sum(load => load.tonnes) }
}

pub data Tally { on_road: Count, delivered: Count, queried: Count, voided: Count }

pub fn by_status(loads: [Load]) -> Tally {
  // No load or tonne is lost, and none is counted twice.
  claim result.on_road.loads + result.delivered.loads + result.queried.loads + result.voided.loads
    == loads.size
  claim result.on_road.tonnes
      + result.delivered.tonnes
      + result.queried.tonnes
      + result.voided.tonnes
    == loads.sum(load => load.tonnes)

  // Only what was tipped or settled is delivered.
  claim result.delivered.tonnes == loads.sum(load => {
    if load.latest.step is :tipped(_) | :settled(_, _) { load.tonnes } else { 0 }
  })

  var tally = Tally { on_road: Count {}, delivered: Count {}, queried: Count {}, voided: Count {} }
  for load in loads {
    match load.status() {
      :on_road => tally.on_road.add(load)
      :delivered => tally.delivered.add(load)
      :queried => tally.queried.add(load)
      :voided => tally.voided.add(load)
    }
  }

  tally
}

pub fn Count.add(edit self, load: Load) {
  @loads += 1
  @tonnes += load.tonnes
}
