// These send kept taps straight to the server, as a device does once it has a signal.
import tasks
import server/scenarios { TestClient, kill, move_clock, start, wait }
import ./helpers/crew { id_of, invited }
import ./helpers/quarry { Quarry, kept_tap, night_plan, open_quarry, ruling }
import ./board
import ./fleet
import ./loads
import ./main { play }
import ./people
import ./reports
import ./shifts

const crusher = Station.tip(:crusher)

fn fate(who: TestClient, tap: KeptTap) -> Fate { who.send(Server.kept_taps.send(tap)).fate }

// The loader's tap, or the crusher's, gets through after waiting this long.
fn Quarry.kept_out(self, truck_id: Str, waited: Duration) -> Fate {
  fate(@lou, kept_tap(truck_id, :face, waited))
}

fn Quarry.kept_in(self, truck_id: Str, waited: Duration) -> Fate {
  fate(@cy, kept_tap(truck_id, crusher, waited))
}

fn Quarry.histories(self) -> List<List<Step>> { @load_ids(@day).map(id => @steps(id)) }

test "a kept tap's time is the server's less its wait, and is never in the future" with scenarios {
  play(() => {
    quarry = open_quarry()
    wait(13h)
    (waited, earlier_by) = each((5m, 5m), (12h - 1ms, 12h - 1ms), (0s, 0s), (-3h, 0s))
    answer = quarry.lou.send(Server.kept_taps.send(kept_tap(quarry.t1, :face, waited)))
    mark = quarry.fran.send(Server.loads.one(quarry.load_ids(quarry.day)[0])).latest
    expect (mark.step, mark.at, mark.got_through) == (:loaded, answer.at, answer.at + earlier_by)
  })
}

test "a kept tap is refused after 12 hours, or from someone who doesn't work its station"
    with scenarios {
  play(() => {
    quarry = open_quarry()
    wait(13h)
    expect quarry.kept_out(quarry.t1, each(12h, 2_000_000h)) == :refused(:too_old)
    expect quarry.kept_out("no truck", 1m) == :refused(:no_such_truck)
    for who in [quarry.lou, quarry.sam, quarry.fran, invited("Vi", :viewer).0] {
      expect fate(who, kept_tap(quarry.t1, crusher, 1m)) == :refused(:other_station)
    }

    expect fate(quarry.cy, kept_tap(quarry.t1, :face, 1m)) == :refused(:other_station)
    expect quarry.histories().is_empty()
  })
}

test "a kept tap starts its load in the shift that would have taken it then" with scenarios {
  play(() => {
    quarry = open_quarry()
    wait(1h)
    quarry.fran.send(Server.shifts.end(quarry.day, "", none))
    wait(2h)
    night = quarry.fran.send(Server.shifts.start(night_plan))
    wait(10m)

    // It's 12:10. The day ran from 9:00 to 10:00, and the night began at 12:00.
    for waited in [191m, 129m, 11m] {
      expect quarry.kept_out(quarry.t1, waited) == :refused(:no_shift)
    }

    for waited in [191m, 69m] {
      expect quarry.kept_in(quarry.t2, waited) == :refused(:no_shift)
    }

    for waited in [131m, 9m] { expect quarry.kept_out(quarry.t1, waited) == :marked }
    for waited in [131m, 71m, 9m] { expect quarry.kept_in(quarry.t2, waited) == :marked }
    query = [Step.tipped_unloaded(:crusher)]
    expect quarry.histories() == [[:loaded, :loaded_again], query, query]
    expect quarry.load_ids(night).map(id => quarry.steps(id)) == [[:loaded], query]
  })
}

test "a kept tap is a repeat of that end's mark on either side of it, but not of a wrong tap"
    with scenarios {
  play(() => {
    quarry = open_quarry()
    wait(10m)
    _ = quarry.load(quarry.t1)
    _ = quarry.sam.send(Server.marks.arrived_unloaded(quarry.t2, none, :stockpile))
    quarry.lou.send(Server.marks.wrong_truck(quarry.load(quarry.t3)))
    wait(10m)
    (waited, expected) =
      each((719s, Fate.repeat), (481s, Fate.repeat), (721s, Fate.marked), (479s, Fate.marked))
    expect quarry.kept_out(quarry.t1, waited) == expected
    expect quarry.kept_in(quarry.t2, waited) == expected
    expect quarry.kept_out(quarry.t3, waited) == :marked

    // Even if the wrong tap came after it, the line has the load that's on the road.
    expect quarry.cy.send(Server.board.current())?.trucks[2].trip is some(:on_road(_))
  })
}

test "a kept loading of a truck that has a later mark, or is parked, touches no other load"
    with scenarios {
  play(() => {
    quarry = open_quarry()
    _ = quarry.load(quarry.t2)
    wait(20m)
    _ = quarry.load(quarry.t1)
    quarry.fran.send(Server.fleet.set_parked(quarry.t2, true))
    for truck in [quarry.t1, quarry.t2] { expect quarry.kept_out(truck, 10m) == :marked }
    expect quarry.histories()
      == [[:loaded], [:loaded], [:loaded_late(:later_mark)], [:loaded_late(:parked)]]
    shown = quarry.cy.send(Server.board.current()) else panic("a shift has been started")
    expect shown.trucks.map(line => line.trip is :on_road(_)) == [true, true, false]
  })
}

test "a kept tap takes effect once, whatever has happened by the time that it's sent again"
    with scenarios {
  play(() => {
    quarry = open_quarry()
    wait(1m)
    tap = kept_tap(quarry.t1, :face, 30s)
    expect tasks.map_index(3, _ => fate(quarry.lou, tap)).all(it => it is :marked)
    quarry.lou.send(Server.marks.wrong_truck(quarry.load_ids(quarry.day)[0]))
    kill()
    start([])
    wait(10m)
    expect fate(quarry.lou, tap) == :marked

    // It did take effect, so its maker isn't told that it was refused.
    quarry.fran.send(Server.people.set_role(id_of(quarry.fran, "Lou"), :viewer))
    expect fate(quarry.lou, KeptTap { ..tap, waited: 13h }) == :marked
    expect quarry.histories() == [[:loaded, :mistapped]]
  })
}

test "a tap and its kept copy take effect once between them, whichever is first" with scenarios {
  play(() => {
    quarry = open_quarry()
    on_road = quarry.load(quarry.t2)
    wait(10m)
    (out, late, unloaded) = (
      kept_tap(quarry.t1, :face, 5m),
      kept_tap(quarry.t2, crusher, 5m),
      kept_tap(quarry.t3, crusher, 5m),
    )

    is_copy_first = each(true, false)
    for (who, tap, kept) in [
      (quarry.lou, Server.marks.loaded(quarry.t1, none, out.id), out),
      (quarry.cy, Server.marks.arrived(on_road, :crusher, late.id), late),
      (quarry.cy, Server.marks.arrived_unloaded(quarry.t3, none, :crusher, unloaded.id), unloaded),
    ] {
      if not is_copy_first { expect who.send(tap).is_new }
      expect fate(who, kept) == :marked
      expect who.send(tap) fails e and e.message.contains("already got through")
    }

    expect quarry.histories()
      == [[:loaded, :tipped(:crusher)], [:loaded], [:tipped_unloaded(:crusher)]]
  })
}

test "the five minutes for owning up run from when a kept tap gets through" with scenarios {
  play(() => {
    quarry = open_quarry()
    wait(1h)
    for truck in [quarry.t1, quarry.t2] { expect quarry.kept_out(truck, 30m) == :marked }
    ids = quarry.load_ids(quarry.day)
    wait(299s)
    expect quarry.lou.send(Server.marks.own_recent()).map(it => it.truck) == ["T2", "T1"]
    quarry.lou.send(Server.marks.wrong_truck(ids[0]))
    wait(2s)
    expect quarry.lou.send(Server.marks.wrong_truck(ids[1])) fails e and e.kind is :invalid
  })
}

test "marks from before a fast clock was put right don't hold up later kept taps" with scenarios {
  play(() => {
    quarry = open_quarry()
    move_clock(24h)
    first = quarry.load(quarry.t1)
    move_clock(-24h)
    wait(1m)
    _ = quarry.load(quarry.t1, after: first)
    wait(30m)
    expect quarry.kept_out(quarry.t1, 10m) == :marked
    expect quarry.histories() == [[:loaded, :loaded_again], [:loaded, :loaded_again], [:loaded]]
  })
}

test "a kept mark joins one under an hour away, or a load on the road however late" with scenarios {
  play(() => {
    quarry = open_quarry()
    wait(1m)
    (first, _) = (quarry.load(quarry.t1), quarry.load(quarry.t3))
    wait(2h)
    _ = quarry.load(quarry.t1, after: first)
    arrival = quarry.crush_unloaded(quarry.t2)
    gap = each(59m + 59s, 1h + 1s)
    expect quarry.kept_in(quarry.t1, 2h - gap) == :marked
    expect quarry.kept_out(quarry.t2, gap) == :marked
    expect quarry.kept_in(quarry.t3, 1m) == :marked
    expect quarry.histories()[1] == [:loaded, :tipped(:crusher)]
    if gap < 1h {
      expect quarry.steps(first) == [:loaded, :loaded_again, :tipped(:crusher)]
      expect quarry.steps(arrival) == [:tipped_unloaded(:crusher), :joined(:crusher)]
    } else {
      expect quarry.histories()[4..] == [[:tipped_unloaded(:crusher)], [:loaded_late(:later_mark)]]
    }
  })
}

test "a load that a kept loading has joined is tapped again like any other" with scenarios {
  play(() => {
    quarry = open_quarry()
    wait(10m)
    load = quarry.crush_unloaded(quarry.t1)
    expect quarry.kept_out(quarry.t1, 8m) == :marked
    expect quarry.sam.send(Server.marks.arrived(load, :stockpile)).by == "Cy"

    // It's the loading that was wrong, so the arrival stands, and nothing else can join it.
    quarry.lou.send(Server.marks.wrong_truck(load))
    expect not quarry.sam.send(Server.marks.arrived_unloaded(quarry.t1, load, :stockpile)).is_new
    expect quarry.kept_out(quarry.t1, 7m) == :marked
    expect quarry.histories()
      == [[:tipped_unloaded(:crusher), :joined(:crusher), :mistapped], [:loaded_late(:later_mark)]]
  })
}

test "a kept mark leaves a load as it is if that was ruled on, or started between shifts or parked"
    with scenarios {
  play(() => {
    quarry = open_quarry()
    wait(10m)
    ruled = quarry.crush_unloaded(quarry.t1)
    quarry.fran.send(ruling(quarry, ruled, :void, "No such trip"))
    quarry.fran.send(Server.fleet.set_parked(quarry.t2, true))
    _ = quarry.crush_unloaded(quarry.t2)
    quarry.fran.send(Server.fleet.set_parked(quarry.t2, false))
    quarry.fran.send(Server.shifts.end(quarry.day, "", none))
    late = quarry.crush_unloaded(quarry.t3)
    unaware = ruling(quarry, late, :void, "Nobody loaded it")
    for truck in [quarry.t1, quarry.t2, quarry.t3] { expect quarry.kept_out(truck, 8m) == :marked }

    report = quarry.fran.send(Server.reports.one(quarry.day))
    expect (report.tally.voided.tonnes, report.tally.queried.tonnes) == (40, 32)
    expect report.reconciliation.total.loader.tonnes == 72
    expect quarry.lou.send(Server.marks.own_recent()).is_empty()
    expect quarry.fran.send(unaware) fails e and e.message.contains("Look again")
    quarry.fran.send(ruling(quarry, late, :crusher, "Both saw it"))
    expect quarry.steps(late)
      == [:tipped_unloaded(:crusher), :loaded, :settled(:crusher, "Both saw it")]
  })
}
