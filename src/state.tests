// These tests break each rule in `State.rules` on purpose. The mutations never do, so nothing else
// would notice if a rule were weakened or removed.
import ./shift { Ending }
import ./shifts { day_plan }

fn sample_state() -> State {
  var sample = State {}
  sample.trucks.insert("t1", Truck { name: "T1", payload: 40 })
  sample.shifts.insert("ended", Shift {
    ..running_shift(),
    ending: Ending { by: "fran", at: Moment.epoch(), note: "" },
  })

  sample.shifts.insert("running", running_shift())
  sample
}

fn running_shift() -> Shift {
  Shift { plan: day_plan, started_by: "fran", started_at: Moment.epoch() }
}

// Whether the rules let Ann, in this role, make this edit to the sample.
fn is_allowed(role: Role, make_edit: fn(edit State)) -> Bool {
  before = sample_state()
  var after = copy before, tx = saved_state.fake_tx("ann", Moment.epoch(), role.rank())
  make_edit(edit after)
  saved_state.run_rules(before, after, edit tx)
  tx.broken_rule is none
}

test "only a foreman can set someone else's name" {
  expect is_allowed(:loader, db => db.names.put("ann", "Ann"))
  expect not is_allowed(:loader, db => db.names.put("bo", "Bo"))
  expect is_allowed(:foreman, db => db.names.put("bo", "Bo"))
}

test "only a foreman changes a truck, and none is deleted" {
  heavier = Truck { name: "T1", payload: 60 }
  expect is_allowed(:foreman, db => db.trucks.put("t1", heavier))
  expect not is_allowed(:loader, db => db.trucks.put("t1", heavier))
  expect not is_allowed(:foreman, db => db.trucks.remove("t1"))
}

test "only a foreman changes a shift, and only until it ends" {
  var easier = running_shift()
  easier.plan.target = 1
  expect is_allowed(:foreman, db => db.shifts.put("running", easier))
  expect not is_allowed(:loader, db => db.shifts.put("running", easier))
  expect not is_allowed(:foreman, db => db.shifts.remove("running"))
  expect not is_allowed(:foreman, db => _ = db.shifts.update("ended", it => it.plan.target = 1))
}
