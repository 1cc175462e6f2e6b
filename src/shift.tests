fn day_shift() -> Shift {
  plan = Plan { name: "Day", target: 1700, hours: 8.5, haul_minutes: 10 }
  Shift { plan, started_by: "fran", started_at: Moment.epoch() + 6h }
}

test "the target falls due evenly, by the whole minute, and stops at the planned end" {
  shift = day_shift()
  due_after = [-1h, 59s, 1m, 3h, 8h + 29m, 8h + 30m, 900_000h].map(time => {
    shift.tonnes_due(shift.started_at + time)
  })

  expect due_after == [0, 0, 3, 600, 1696, 1700, 1700]
}

test "a shift that ends early is still measured against its whole target" {
  shift = day_shift()
  noon = shift.started_at + 6h
  expect Shift { ..shift, ending: Ending { by: "fran", at: noon, note: "" } }.tonnes_due(noon)
    == 1700
}
