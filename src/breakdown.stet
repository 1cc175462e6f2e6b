// A shift's delivered tonnes, by hour and by truck.
import ./fleet
import ./load { Load }
import ./shift { Shift }
import ./state { State }
import ./tally { Count }
import ./times { minutes_between }

// `due` is this hour's share of the target. The planned hours are followed by one that
// `is_overtime`, if anything was loaded after them.
pub data Hour { from: Moment, tonnes: Int, due: Int, is_overtime: Bool }

pub data TruckTotal { key id: Text, name: Text, delivered: Count, usual_minutes: Int? }

// A load goes in the hour when it was first marked, however much later it was settled.
pub fn by_hour(shift: Shift, delivered: [Load]) -> List<Hour> {
  // Every tonne goes in one hour, however early or late it was marked.
  claim result.sum(hour => hour.tonnes) == delivered.sum(load => load.tonnes)

  plan = shift.plan
  var hours = List.filled_by(plan.minutes().ceil_div(60), hour => Hour {
    from: shift.started_at + 1h * hour,
    tonnes: 0,
    due: plan.tonnes_due_after(60 * (hour + 1)) - plan.tonnes_due_after(60 * hour),
    is_overtime: false,
  })

  var overtime = Hour { from: shift.planned_end(), tonnes: 0, due: 0, is_overtime: true }
  for load in delivered {
    minute = minutes_between(shift.started_at, load.earliest_mark().at)
    if minute < plan.minutes() {
      hours[minute / 60].tonnes += load.tonnes
    } else {
      overtime.tonnes += load.tonnes
    }
  }

  if overtime.tonnes > 0 { hours.push(overtime) }
  hours
}

// This leaves out the trucks that delivered nothing.
pub fn by_truck(db: State, delivered: [Load]) -> List<TruckTotal> {
  fleet.in_order(db).filter_map(((id, truck)) => {
    loads = delivered.filter(load => load.truck_id == id)
    if loads.is_empty() { return none }
    hauls = loads.filter_map(load => load.haul_minutes())
    TruckTotal { id, name: truck.name, delivered: tally.count(loads), usual_minutes: median(hauls) }
  })
}

// One breakdown or forgotten tap would drag an average up. Of two in the middle, this is the
// higher.
fn median(numbers: [Int]) -> Int? { numbers.sorted().get(numbers.size / 2) }
