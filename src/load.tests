const noon = Moment.epoch() + 12h

test "a second arrival is the same one for exactly two minutes" {
  mark = Entry { step: each(:tipped(:crusher), :tipped_unloaded(:stockpile)), by: "cy", at: noon }
  load = Load { truck_id: "t1", shift_id: "day", tonnes: 40, latest: mark }
  for gap in [0s, 2m - 1ms, 1ms - 2m] { expect load.fresh_arrival(noon + gap) == mark }
  for gap in [2m, 900_000h, -2m] { expect load.fresh_arrival(noon + gap) is none }
}
