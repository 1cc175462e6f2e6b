// These tests break each rule in `State.rules` on purpose. The mutations never do, so nothing else
// would notice if a rule were weakened or removed.
import ../helpers/quarry { day_plan }
import ../shift { Ending }

fn sample_state() -> State {
  var sample = State {}
  sample.trucks.insert("t1", Truck { name: "T1", payload: 40 })
  sample.shifts.insert("ended", Shift {
    ..running_shift(),
    ending: Ending { by: "fran", at: Moment.epoch(), note: "" },
  })

  sample.shifts.insert("running", running_shift())
  sample.trucks.insert("parked", Truck { name: "T2", payload: 40, is_parked: true })
  on_road = Load { ..new_load(:loaded), latest: Entry { ..by_ann(:loaded), by: "lou" } }
  sample.loads.insert("on road", on_road)
  sample.loads.insert("delivered", on_road.followed_by(by_ann(:tipped(:crusher))))
  sample.loads.insert("queried", on_road.followed_by(by_ann(:loaded_again)))
  sample.loads.insert("voided", on_road.followed_by(by_ann(:voided("Spilled"))))
  sample
}

fn running_shift() -> Shift {
  Shift { plan: day_plan, started_by: "fran", started_at: Moment.epoch() }
}

fn by_ann(step: Step) -> Entry { Entry { step, by: "ann", at: Moment.epoch() } }

fn new_load(step: Step) -> Load {
  Load { truck_id: "t1", shift_id: "running", tonnes: 40, latest: by_ann(step) }
}

// Whether the rules let Ann, in this role, make this edit to the sample.
fn is_allowed(role: Role, make_edit: fn(edit State)) -> Bool {
  is_allowed_on(sample_state(), role, make_edit)
}

fn is_allowed_on(before: State, role: Role, make_edit: fn(edit State)) -> Bool {
  var after = copy before, tx = saved_state.fake_tx("ann", Moment.epoch(), role.rank())
  make_edit(edit after)
  saved_state.run_rules(before, after, edit tx)
  tx.broken_rule is none
}

test "only a foreman can set someone else's name" {
  expect is_allowed(:loader, db => db.names.put("ann", "Ann"))
  expect not is_allowed(:loader, db => db.names.put("bo", "Bo"))
  expect is_allowed(:foreman, db => db.names.put("bo", "Bo"))
}

test "only a foreman changes a truck, and none is deleted" {
  heavier = Truck { name: "T1", payload: 60 }
  expect is_allowed(:foreman, db => db.trucks.put("t1", heavier))
  expect not is_allowed(:loader, db => db.trucks.put("t1", heavier))
  expect not is_allowed(:foreman, db => db.trucks.remove("t1"))
}

test "only a foreman changes a shift, and only until it ends" {
  var easier = running_shift()
  easier.plan.target = 1
  expect is_allowed(:foreman, db => db.shifts.put("running", easier))
  expect not is_allowed(:loader, db => db.shifts.put("running", easier))
  expect not is_allowed(:foreman, db => db.shifts.remove("running"))
  expect not is_allowed(:foreman, db => _ = db.shifts.update("ended", it => it.plan.target = 1))
}

fn add_step(edit db: State, id: Str, step: Step) {
  _ = db.loads.update(id, load => load = load.followed_by(by_ann(step)))
}

// The roles in which Ann may add this step to one of the sample's loads.
fn who_may(id: Str, step: Step) -> List<Role> {
  Role.all.filter(role => is_allowed(role, db => add_step(edit db, id, step)))
}

fn who_may_start(load: Load) -> List<Role> {
  Role.all.filter(role => is_allowed(role, db => db.loads.insert("new", load)))
}

test "operators mark only their own station" {
  expect who_may_start(new_load(:loaded)) == [:loader]
  expect who_may_start(new_load(:tipped_unloaded(:stockpile))) == [:stockpile]
  expect who_may("on road", :loaded_again) == [:loader]
  expect who_may("on road", :tipped(:crusher)) == [:crusher]
  expect who_may("on road", :tipped(:stockpile)) == [:stockpile]
}

test "only a foreman settles or voids a load, whatever its state" {
  id = each("on road", "delivered", "queried", "voided")
  expect who_may(id, :settled(:crusher, "Seen")) == [:foreman]
  expect who_may(id, :voided("Spilled")) == [:foreman]
}

test "only a load that's on the road can arrive" {
  expect who_may(each("delivered", "queried", "voided"), :tipped(:crusher)).is_empty()
  expect who_may(each("delivered", "queried", "voided"), :loaded).is_empty()
  expect who_may_start(new_load(:tipped(:crusher))).is_empty()
  expect who_may_start(new_load(:settled(:crusher, "Seen"))).is_empty()
}

test "only whoever made a mark can say that it was a wrong tap" {
  expect who_may("delivered", :mistapped).has(:crusher)
  expect who_may(each("on road", "queried", "voided"), :mistapped).is_empty()
}

test "not even a foreman can rub anything out, or sign for someone else" {
  expect not is_allowed(:foreman, db => db.loads.remove("voided"))
  expect not is_allowed(:foreman, db => {
    add_step(edit db, "queried", :voided("Spilled"))
    _ = db.loads.update("queried", load => match each(0..8) {
      0 => load.tonnes = 41
      1 => load.truck_id = "parked"
      2 => load.shift_id = "ended"
      3 => load.earlier.truncate(1)
      4 => load.latest.by = "gus"
      5 => load.began_parked = true
      6 => load.set_back_ms += 1
      else => load.latest.at += 1h
    })
  })
}

test "a loading is a working truck's payload, in the running shift" {
  expect who_may_start(Load { ..new_load(:loaded), tonnes: 41 }).is_empty()
  expect who_may_start(Load { ..new_load(:loaded), truck_id: each("parked", "t9") }).is_empty()
  expect who_may_start(Load { ..new_load(:loaded), shift_id: each("ended", "other") }).is_empty()
}

test "a load on a parked truck can only start as a query" {
  for (step, who) in [(Step.loaded, 0), (:tipped(:crusher), 0), (:tipped_unloaded(:crusher), 1)] {
    load = Load { ..new_load(step), truck_id: "parked", began_parked: true }
    expect who_may_start(load).size == who
    expect who_may_start(Load { ..load, began_parked: false }).is_empty()
    expect who_may_start(Load { ..load, tonnes: 41 }).is_empty()
  }
}

// Who may start this load, if the shift "running" ended that long ago.
fn who_may_start_late(load: Load, ago: Duration) -> List<Role> {
  var before = sample_state()
  ending = Ending { by: "fran", at: Moment.epoch() - ago, note: "" }
  before.shifts.put("running", Shift { ..running_shift(), ending })
  Role.all.filter(role => is_allowed_on(before, role, db => db.loads.insert("new", load)))
}

test "between shifts a load can only start as a query, on the last shift, for under an hour" {
  query = new_load(:tipped_unloaded(:crusher))
  expect who_may_start_late(query, ago: 1h - 1ms) == [:crusher]
  expect who_may_start_late(query, ago: 1h).is_empty()
  expect who_may_start_late(new_load(:loaded), ago: 0s).is_empty()
  expect who_may_start_late(Load { ..query, shift_id: "ended" }, ago: 0s).is_empty()
  expect who_may_start(Load { ..query, shift_id: "ended" }).is_empty()
}

test "a truck can't have two loads on the road, and two shifts can't run" {
  db = sample_state()
  expect db.loads.has_conflict("new", new_load(:loaded))
  expect db.shifts.has_conflict("new", running_shift())
}

test "a tap that took effect is never forgotten, or put in someone else's name" {
  var before = sample_state()
  before.taps.insert(("ann", uuid.nil), Moment.epoch())
  expect is_allowed(:loader, db => db.taps.insert(("ann", uuid.nil), Moment.epoch()))
  expect not is_allowed(:loader, db => db.taps.insert(("bo", uuid.nil), Moment.epoch()))
  expect not is_allowed_on(before, :foreman, db => db.taps.remove(("ann", uuid.nil)))
}

fn kept(step: Step, waited: Duration) -> Entry {
  Entry { step, by: "ann", at: Moment.epoch() - waited, got_through: Moment.epoch() }
}

// Who may start a load with this line, on a shift that ran from 20 hours ago until two hours ago.
fn who_may_start_kept(mark: Entry, started: Duration = 20h) -> List<Role> {
  var before = sample_state()
  ending = Ending { by: "fran", at: Moment.epoch() - 2h, note: "" }
  before.shifts.put("ended", Shift {
    ..running_shift(),
    started_at: Moment.epoch() - started,
    ending,
  })

  load = Load { ..new_load(:loaded), shift_id: "ended", latest: mark }
  Role.all.filter(role => is_allowed_on(before, role, db => db.loads.insert("new", load)))
}

test "a kept tap is under 12 hours old, and starts a load in a shift that would have taken it" {
  loading = each(Step.loaded, :loaded_late(:later_mark))
  for waited in [2h + 1ms, 12h - 1ms] {
    expect who_may_start_kept(kept(loading, waited)) == [:loader]
  }

  for waited in [2h, 12h] { expect who_may_start_kept(kept(loading, waited)).is_empty() }
  expect who_may_start_kept(kept(loading, 4h), started: 3h).is_empty()
  expect who_may_start_kept(Entry { ..kept(loading, 3h), got_through: none }).is_empty()
  expect who_may_start(Load { ..new_load(:loaded), latest: kept(loading, -1ms) }).is_empty()
  expect who_may_start_kept(kept(:tipped_unloaded(:crusher), 1h + 1ms)) == [:crusher]
  expect who_may_start_kept(kept(:tipped_unloaded(:crusher), 1h)).is_empty()
}

test "a kept loading delivers a query, unless that started between shifts or parked" {
  query = new_load(:tipped_unloaded(:crusher))
  (load, may_deliver) = each(
    (query, true),
    (Load { ..query, began_parked: true }, false),
    (Load { ..query, shift_id: "ended" }, false),
  )

  var before = sample_state()
  before.loads.insert("query", load)
  joined = load.followed_by(kept(:joined(:crusher), 5m))
  expect is_allowed_on(before, :loader, db => db.loads.put("query", joined)) == may_deliver
  noted = load.noting(kept(:loaded, 5m))
  expect is_allowed_on(before, :loader, db => db.loads.put("query", noted))
  expect not is_allowed_on(before, :crusher, db => db.loads.put("query", noted))
  expect not is_allowed_on(before, :loader, db => db.loads.put("query", Load {
    ..noted,
    tonnes: 41,
  }))
}
