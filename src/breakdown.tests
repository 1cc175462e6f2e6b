import ./load { Entry }
import ./shift { Plan }

fn load_after(minutes: Int) -> Load {
  latest = Entry { step: :loaded, by: "lou", at: Moment.epoch() + 1m * minutes }
  Load { truck_id: "t1", shift_id: "day", tonnes: 10, latest }
}

test "a last half hour owes half as much, and whatever comes later is overtime" {
  plan = Plan { name: "Short", target: 500, hours: 2.5, haul_minutes: 10 }
  shift = Shift { plan, started_by: "fran", started_at: Moment.epoch() }
  hours = by_hour(shift, [9_000_000, 150, 149, 60, 59, 0, -5].map(load_after))
  expect hours.map(hour => (hour.tonnes, hour.due)) == [(30, 200), (10, 200), (10, 100), (20, 0)]
  expect hours.map(hour => hour.is_overtime) == [false, false, false, true]
}

test "the hours add up to the target, and to what was delivered" (plan: Plan, minutes: List<i16>) {
  shift = Shift { plan, started_by: "fran", started_at: Moment.epoch() }
  hours = by_hour(shift, minutes.map(minute => load_after(minute)))
  expect hours.sum(hour => hour.due) == plan.target
  expect hours.sum(hour => hour.tonnes) == 10 * minutes.size
}

expect median([]) == none
expect median([90, 7, 8]) == 8
expect median([9, 7]) == 9
