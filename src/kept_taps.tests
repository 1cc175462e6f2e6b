// What the server makes of a kept tap: its time, its shift and the load that it joins or starts.
// The first tests send it straight to the server, and the rest go from the page to the report. What
// the device does with one is in keeping.tests.
import tasks
import test_tabs { BrowserTab, css }
import server/scenarios { TestClient, kill, move_clock, start, wait }
import ./helpers/board_screen { big_figures, notice, queries, strip, tap_at, trips }
import ./helpers/crew { id_of, invited }
import ./helpers/outages { get_through, with_no_signal }
import ./helpers/quarry { Quarry, kept_tap, night_plan, open_quarry, ruling, until }
import ./board
import ./fleet
import ./loads
import ./main { play }
import ./marks
import ./people
import ./reports
import ./shifts

const crusher = Station.tip(:crusher)

fn fate(who: TestClient, tap: KeptTap) -> Fate { who.send(Server.kept_taps.send(tap)).fate }

// The loader's tap, or the crusher's, gets through after waiting this long.
fn Quarry.kept_out(self, truck_id: Str, waited: Duration) -> Fate {
  fate(@lou, kept_tap(truck_id, :face, waited))
}

fn Quarry.kept_in(self, truck_id: Str, waited: Duration) -> Fate {
  fate(@cy, kept_tap(truck_id, crusher, waited))
}

fn Quarry.histories(self) -> List<List<Step>> { @load_ids(@day).map(id => @steps(id)) }

test "a kept tap's time is the server's less its wait, and is never in the future" with scenarios {
  play(() => {
    quarry = open_quarry()
    wait(13h)
    (waited, earlier_by) = each((5m, 5m), (12h - 1ms, 12h - 1ms), (0s, 0s), (-3h, 0s))
    answer = quarry.lou.send(Server.kept_taps.send(kept_tap(quarry.t1, :face, waited)))
    mark = quarry.fran.send(Server.loads.one(quarry.load_ids(quarry.day)[0])).latest
    expect (mark.step, mark.at, mark.got_through) == (:loaded, answer.at, answer.at + earlier_by)
  })
}

test "a kept tap is refused after 12 hours, or from someone who doesn't work its station"
    with scenarios {
  play(() => {
    quarry = open_quarry()
    wait(13h)
    expect quarry.kept_out(quarry.t1, each(12h, 2_000_000h)) == :refused(:too_old)
    expect quarry.kept_out("no truck", 1m) == :refused(:no_such_truck)
    for who in [quarry.lou, quarry.sam, quarry.fran, invited("Vi", :viewer).0] {
      expect fate(who, kept_tap(quarry.t1, crusher, 1m)) == :refused(:other_station)
    }

    expect fate(quarry.cy, kept_tap(quarry.t1, :face, 1m)) == :refused(:other_station)
    expect quarry.histories().is_empty()
  })
}

test "a kept tap starts its load in the shift that would have taken it then" with scenarios {
  play(() => {
    quarry = open_quarry()
    wait(1h)
    quarry.fran.send(Server.shifts.end(quarry.day, "", none))
    wait(2h)
    night = quarry.fran.send(Server.shifts.start(night_plan))
    wait(10m)

    // It's 12:10. The day ran from 9:00 to 10:00, and the night began at 12:00.
    for waited in [191m, 129m, 11m] {
      expect quarry.kept_out(quarry.t1, waited) == :refused(:no_shift)
    }

    for waited in [191m, 69m] {
      expect quarry.kept_in(quarry.t2, waited) == :refused(:no_shift)
    }

    for waited in [131m, 9m] { expect quarry.kept_out(quarry.t1, waited) == :marked }
    for waited in [131m, 71m, 9m] { expect quarry.kept_in(quarry.t2, waited) == :marked }
    query = [Step.tipped_unloaded(:crusher)]
    expect quarry.histories() == [[:loaded, :loaded_again], query, query]
    expect quarry.load_ids(night).map(id => quarry.steps(id)) == [[:loaded], query]
  })
}

test "a kept tap is a repeat of that end's mark on either side of it, but not of a wrong tap"
    with scenarios {
  play(() => {
    quarry = open_quarry()
    wait(10m)
    _ = quarry.load(quarry.t1)
    _ = quarry.sam.send(Server.marks.arrived_unloaded(quarry.t2, none, :stockpile))
    quarry.lou.send(Server.marks.wrong_truck(quarry.load(quarry.t3)))
    wait(10m)
    (waited, expected) =
      each((719s, Fate.repeat), (481s, Fate.repeat), (721s, Fate.marked), (479s, Fate.marked))
    expect quarry.kept_out(quarry.t1, waited) == expected
    expect quarry.kept_in(quarry.t2, waited) == expected
    expect quarry.kept_out(quarry.t3, waited) == :marked

    // Even if the wrong tap came after it, the line has the load that's on the road.
    expect quarry.cy.send(Server.board.current())?.trucks[2].trip is some(:on_road(_))
  })
}

test "a kept loading of a truck that has a later mark, or is parked, touches no other load"
    with scenarios {
  play(() => {
    quarry = open_quarry()
    _ = quarry.load(quarry.t2)
    wait(20m)
    _ = quarry.load(quarry.t1)
    quarry.fran.send(Server.fleet.set_parked(quarry.t2, true))
    for truck in [quarry.t1, quarry.t2] { expect quarry.kept_out(truck, 10m) == :marked }
    expect quarry.histories()
      == [[:loaded], [:loaded], [:loaded_late(:later_mark)], [:loaded_late(:parked)]]
    shown = quarry.cy.send(Server.board.current()) else panic("a shift has been started")
    expect shown.trucks.map(line => line.trip is :on_road(_)) == [true, true, false]
  })
}

test "a kept tap takes effect once, whatever has happened by the time that it's sent again"
    with scenarios {
  play(() => {
    quarry = open_quarry()
    wait(1m)
    tap = kept_tap(quarry.t1, :face, 30s)
    expect tasks.map_index(3, _ => fate(quarry.lou, tap)).all(it => it is :marked)
    quarry.lou.send(Server.marks.wrong_truck(quarry.load_ids(quarry.day)[0]))
    kill()
    start([])
    wait(10m)
    expect fate(quarry.lou, tap) == :marked

    // It did take effect, so its maker isn't told that it was refused.
    quarry.fran.send(Server.people.set_role(id_of(quarry.fran, "Lou"), :viewer))
    expect fate(quarry.lou, KeptTap { ..tap, waited: 13h }) == :marked
    expect quarry.histories() == [[:loaded, :mistapped]]
  })
}

test "a tap and its kept copy take effect once between them, whichever is first" with scenarios {
  play(() => {
    quarry = open_quarry()
    on_road = quarry.load(quarry.t2)
    wait(10m)
    (out, late, unloaded) = (
      kept_tap(quarry.t1, :face, 5m),
      kept_tap(quarry.t2, crusher, 5m),
      kept_tap(quarry.t3, crusher, 5m),
    )

    is_copy_first = each(true, false)
    for (who, tap, kept) in [
      (quarry.lou, Server.marks.loaded(quarry.t1, none, out.id), out),
      (quarry.cy, Server.marks.arrived(on_road, :crusher, late.id), late),
      (quarry.cy, Server.marks.arrived_unloaded(quarry.t3, none, :crusher, unloaded.id), unloaded),
    ] {
      if not is_copy_first { expect who.send(tap).is_new }
      expect fate(who, kept) == :marked
      expect who.send(tap) fails e and e.message.contains("already got through")
    }

    expect quarry.histories()
      == [[:loaded, :tipped(:crusher)], [:loaded], [:tipped_unloaded(:crusher)]]
  })
}

test "the five minutes for owning up run from when a kept tap gets through" with scenarios {
  play(() => {
    quarry = open_quarry()
    wait(1h)
    for truck in [quarry.t1, quarry.t2] { expect quarry.kept_out(truck, 30m) == :marked }
    ids = quarry.load_ids(quarry.day)
    wait(299s)
    expect quarry.lou.send(Server.marks.own_recent()).map(it => it.truck) == ["T2", "T1"]
    quarry.lou.send(Server.marks.wrong_truck(ids[0]))
    wait(2s)
    expect quarry.lou.send(Server.marks.wrong_truck(ids[1])) fails e and e.kind is :invalid
  })
}

test "marks from before a fast clock was put right don't hold up later kept taps" with scenarios {
  play(() => {
    quarry = open_quarry()
    move_clock(24h)
    first = quarry.load(quarry.t1)
    move_clock(-24h)
    wait(1m)
    _ = quarry.load(quarry.t1, after: first)
    wait(30m)
    expect quarry.kept_out(quarry.t1, 10m) == :marked
    expect quarry.histories() == [[:loaded, :loaded_again], [:loaded, :loaded_again], [:loaded]]
  })
}

test "a kept mark joins one under an hour away, or a load on the road however late" with scenarios {
  play(() => {
    quarry = open_quarry()
    wait(1m)
    (first, _) = (quarry.load(quarry.t1), quarry.load(quarry.t3))
    wait(2h)
    _ = quarry.load(quarry.t1, after: first)
    arrival = quarry.crush_unloaded(quarry.t2)
    gap = each(59m + 59s, 1h + 1s)
    expect quarry.kept_in(quarry.t1, 2h - gap) == :marked
    expect quarry.kept_out(quarry.t2, gap) == :marked
    expect quarry.kept_in(quarry.t3, 1m) == :marked
    expect quarry.histories()[1] == [:loaded, :tipped(:crusher)]
    if gap < 1h {
      expect quarry.steps(first) == [:loaded, :loaded_again, :tipped(:crusher)]
      expect quarry.steps(arrival) == [:tipped_unloaded(:crusher), :joined(:crusher)]
    } else {
      expect quarry.histories()[4..] == [[:tipped_unloaded(:crusher)], [:loaded_late(:later_mark)]]
    }
  })
}

test "a load that a kept loading has joined is tapped again like any other" with scenarios {
  play(() => {
    quarry = open_quarry()
    wait(10m)
    load = quarry.crush_unloaded(quarry.t1)
    expect quarry.kept_out(quarry.t1, 8m) == :marked
    expect quarry.sam.send(Server.marks.arrived(load, :stockpile)).by == "Cy"

    // It's the loading that was wrong, so the arrival stands, and nothing else can join it.
    quarry.lou.send(Server.marks.wrong_truck(load))
    expect not quarry.sam.send(Server.marks.arrived_unloaded(quarry.t1, load, :stockpile)).is_new
    expect quarry.kept_out(quarry.t1, 7m) == :marked
    expect quarry.histories()
      == [[:tipped_unloaded(:crusher), :joined(:crusher), :mistapped], [:loaded_late(:later_mark)]]
  })
}

test "a kept mark leaves a load as it is if that was ruled on, or started between shifts or parked"
    with scenarios {
  play(() => {
    quarry = open_quarry()
    wait(10m)
    ruled = quarry.crush_unloaded(quarry.t1)
    quarry.fran.send(ruling(quarry, ruled, :void, "No such trip"))
    quarry.fran.send(Server.fleet.set_parked(quarry.t2, true))
    _ = quarry.crush_unloaded(quarry.t2)
    quarry.fran.send(Server.fleet.set_parked(quarry.t2, false))
    quarry.fran.send(Server.shifts.end(quarry.day, "", none))
    late = quarry.crush_unloaded(quarry.t3)
    unaware = ruling(quarry, late, :void, "Nobody loaded it")
    for truck in [quarry.t1, quarry.t2, quarry.t3] { expect quarry.kept_out(truck, 8m) == :marked }

    report = quarry.fran.send(Server.reports.one(quarry.day))
    expect (report.tally.voided.tonnes, report.tally.queried.tonnes) == (40, 32)
    expect report.reconciliation.total.loader.tonnes == 72
    expect quarry.lou.send(Server.marks.own_recent()).is_empty()
    expect quarry.fran.send(unaware) fails e and e.message.contains("Look again")
    quarry.fran.send(ruling(quarry, late, :crusher, "Both saw it"))
    expect quarry.steps(late)
      == [:tipped_unloaded(:crusher), :loaded, :settled(:crusher, "Both saw it")]
  })
}

// Returns Cy's two queries. Lou's page has been closed with three taps on it.
fn three_trips(quarry: Quarry, at_half_past: fn(Text, Text)) -> List<Text> {
  lou = with_no_signal(quarry.lou)
  tap_at(lou, "Mark out T1", 9, 0)
  until(9, 8, 10)
  first = quarry.crush_unloaded(quarry.t1)
  tap_at(lou, "Mark out T1", 9, 20)
  until(9, 28, 10)
  second = quarry.crush_unloaded(quarry.t1, after: first)
  until(9, 30)
  at_half_past(first, second)
  tap_at(lou, "Mark out T1", 9, 40)
  until(9, 45)
  lou.close()
  [first, second]
}

fn open_with_a_signal(operator: TestClient) -> BrowserTab {
  tab = operator.open_tab("/")
  tab.set_network(:ok)
  tab.reload()
  get_through(tab)
  tab
}

test "kept loadings clear the queries that their arrivals made" with scenarios, test_tabs {
  play(() => {
    quarry = open_quarry()
    _ = three_trips(quarry, (_, _) => {})
    lou = open_with_a_signal(quarry.lou)
    expect big_figures(lou)[..2] == ["80t", "40t"] and queries(lou).is_empty()
    tallies = quarry.fran.send(Server.reports.one(quarry.day)).reconciliation
    expect (tallies.total.loader.tonnes, tallies.total.tips.tonnes) == (120, 80)
    expect (tallies.lines[0].outcome, tallies.lines[0].columns.counted.tonnes)
      == (:marked_at_both_ends, 80)
    expect quarry.fran.send(Server.reports.log(quarry.day))
        .map(row => (Text("{row.at}"[11..16]), row.haul_minutes))
      == [("09:00", 8), ("09:20", 8), ("09:40", none)]

    until(9, 49)
    lou.click("Wrong truck?")
    lou.click("T1, marked out at 9:20 AM")
    lou.click("Yes, wrong truck")
    expect big_figures(lou)[0] == "40t" and queries(lou).size == 1
  })
}

test "kept loadings leave the foreman's rulings standing" with scenarios, test_tabs {
  play(() => {
    quarry = open_quarry()
    ruled = three_trips(quarry, (first, second) => {
      quarry.fran.send(ruling(quarry, first, :stockpile, "Driver confirms"))
      quarry.fran.send(ruling(quarry, second, :void, "Tipped as waste"))
    })

    lou = open_with_a_signal(quarry.lou)
    report = quarry.fran.send(Server.reports.one(quarry.day))
    expect quarry.load_ids(quarry.day).size == 3 and queries(lou).is_empty()
    expect (report.to_stockpile, report.to_crusher, report.tally.voided.tonnes) == (40, 0, 40)
    expect big_figures(lou)[..2] == ["40t", "40t"]
      and report.reconciliation.total.loader.tonnes == 120
    expect lou.texts(css(".rulings q")) == ["Tipped as waste", "Driver confirms"]
    expect quarry.fran.send(Server.reports.log(quarry.day)).map(row => row.reason)
      == ["Driver confirms", "Tipped as waste", ""]

    lou.click("Wrong truck?")
    expect lou.texts(css("dialog li")) == ["T1, marked out at 9:40 AM"]
    for id in ruled {
      expect quarry.lou.send(Server.marks.wrong_truck(id)) fails e and e.kind is :forbidden
    }
  })
}

test "three devices get through in any order, or all at once" with scenarios, test_tabs {
  set_time_limit(8m)  // The notice of a repeat takes it into Chromium.
  play(() => {
    quarry = open_quarry()
    tabs = [quarry.lou, quarry.cy, quarry.sam].map(with_no_signal)
    for tab in tabs { tab.hide() }  // Time passes more quickly so.
    for (who, minute) in [(0, 0), (1, 8), (2, 9), (0, 20), (1, 28)] {
      until(9, minute, 4)
      tabs[who].show()
      tap_at(tabs[who], if who == 0 { "Mark out T1" } else { "Mark in T1" }, 9, minute)
      tabs[who].hide()
    }

    until(9, 30)
    for tab in tabs { tab.show() }
    order: List<Int> = each([0, 1, 2], [0, 2, 1], [1, 0, 2], [1, 2, 0], [2, 0, 1], [2, 1, 0], [])
    for who in order { get_through(tabs[who]) }
    for tab in tabs { tab.set_network(:ok) }
    wait(1m)
    expect quarry.load_ids(quarry.day).size == 2
    for tab in tabs {
      expect big_figures(tab)[..2] == ["80t", "0t"] and queries(tab).is_empty()
    }

    if order.first() == 1 {
      expect strip(tabs[2]) == "1 kept tap got through."
      expect notice(tabs[2]) == ["T1 (Mon 9:09 AM) was already marked. Your tap added nothing."]
    }
  })
}

test "a kept loading that has been overtaken is a query, and leaves the line alone"
    with scenarios, test_tabs {
  play(() => {
    quarry = open_quarry()
    (liz, lou) = (invited("Liz", :loader).0, with_no_signal(quarry.lou))
    tap_at(lou, "Mark out T1", 9, 0, 30)
    until(9, 20)
    lizs = liz.send(Server.marks.loaded(quarry.t1, none)).load_id
    until(9, 25)
    get_through(lou)
    expect trips(lou)[0] == "On the road 5 min, left 9:20 AM"

    cy = quarry.cy.open_tab("/")
    tap_at(cy, "Mark in T1", 9, 28)
    expect quarry.steps(lizs) == [:loaded, :tipped(:crusher)] and big_figures(cy)[0] == "40t"
    expect queries(cy) == [
      "T1, 40 t, Mon 9:00 AM Marked out with no signal, and the truck had a later mark when the tap got through.",
    ]
  })
}

test "marks an hour apart don't join, and a tap can't wait 12 hours" with scenarios, test_tabs {
  set_time_limit(3m)
  play(() => {
    quarry = open_quarry()
    lou = with_no_signal(quarry.lou)
    for label in ["Mark out T1", "Mark out T2"] { lou.click(label) }
    lou.close()
    until(9, 59)
    _ = quarry.crush_unloaded(quarry.t1)
    until(10, 1)
    _ = quarry.crush_unloaded(quarry.t2)
    is_too_late = each(false, true)
    if is_too_late { until(21, 1) } else { until(10, 5) }
    again = open_with_a_signal(quarry.lou)
    tonnes = quarry.fran.send(Server.loads.queries()).newest.map(load => load.tonnes)
    if not is_too_late {
      expect big_figures(again)[..2] == ["40t", "0t"] and tonnes == [25, 25]
      return
    }

    again.reload()
    expect tonnes == [25, 40]
      and notice(again) == [
        "T1 (Mon 9:00 AM) and T2 (Mon 9:00 AM) weren't marked. A tap can't wait 12 hours or more.",
      ]

    again.click("Dismiss")
    again.reload()
    expect notice(again).is_empty()
  })
}

test "kept taps go by the shift at their own time" with scenarios, test_tabs {
  set_time_limit(3m)
  play(() => {
    quarry = open_quarry()
    until(9, 54)
    lou = with_no_signal(quarry.lou)
    tap_at(lou, "Mark out T1", 9, 55)
    tap_at(lou, "Mark out T3", 9, 56)
    until(9, 58)
    quarry.fran.send(Server.fleet.set_parked(quarry.t3, true))
    until(10, 0)
    quarry.fran.send(Server.shifts.end(quarry.day, "", none))
    tap_at(lou, "Mark out T2", 10, 2)
    until(10, 4)
    night = quarry.fran.send(Server.shifts.start(night_plan))
    until(10, 6)
    get_through(lou)
    expect quarry.fran.send(Server.reports.log(quarry.day)).map(row => (row.truck, row.status))
      == [("T1", :on_road), ("T3", :queried)]
    expect queries(lou)[0].ends_with("the truck was parked when the tap got through.")
    expect notice(lou) == ["T2 (Mon 10:02 AM) wasn't marked. No shift was running then."]

    tap_at(quarry.cy.open_tab("/"), "Mark in T1", 10, 7)
    expect [quarry.day, night].map(
      id => quarry.fran.send(Server.reports.one(id)).tally.delivered.tonnes
    ) == [40, 0]
  })
}

test "a query that has both marks says why it's still one" with scenarios, test_tabs {
  play(() => {
    quarry = open_quarry()
    lou = quarry.lou.open_tab("/")
    lou.set_network(:offline)
    lou.click("Mark out T1")
    wait(5m)
    quarry.fran.send(Server.shifts.end(quarry.day, "", none))
    _ = quarry.crush_unloaded(quarry.t1)
    lou.set_network(:ok)
    wait(10s)
    expect lou.texts(css(".queries p"))
      == ["Marked at both ends, but it started between shifts or parked."]
  })
}
