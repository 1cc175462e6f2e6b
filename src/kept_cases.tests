// Whole stories of taps made with no signal, from the tap to the report.
import test_tabs { BrowserTab, css }
import server/scenarios { TestClient, becomes_true, kill, move_clock, start, wait }
import ./helpers/board_screen {
  big_figures, notice, queries, shift_times, strip, tap_at, trips, waiting,
}
import ./helpers/crew { id_of, invited, sign_in_by_form }
import ./helpers/outages { get_through, with_no_signal }
import ./helpers/quarry { Quarry, night_plan, open_quarry, ruling, until }
import ./fleet
import ./loads
import ./main { play }
import ./marks
import ./people
import ./reports
import ./shifts

test "case 1: two taps wait, and keep their times whatever the device's clock says"
    with scenarios, test_tabs {
  play(() => {
    quarry = open_quarry()
    lou = with_no_signal(quarry.lou)

    // A scene has one clock, so a fast one is put right before the server is asked anything.
    hours_fast = each(0, 3)
    move_clock(1h * hours_fast)
    tap_at(lou, "Mark out T1", 9 + hours_fast, 0)
    tap_at(lou, "Mark out T2", 9 + hours_fast, 2)
    move_clock(-1h * hours_fast)
    expect strip(lou) == "2 taps waiting for a signal."
    expect waiting(lou) == ["1 waiting", "1 waiting", ""]
    expect shift_times(lou) == "No signal. Last up to date at 9:00 AM."

    until(9, 5)
    get_through(lou)
    expect big_figures(lou)[1] == "65t" and waiting(lou) == ["", "", ""]
    until(9, 11, 30)
    expect trips(lou)[..2] == ["Overdue by 1 min, left 9:00 AM", "On the road 9 min, left 9:02 AM"]
    lou.visit("/loads/{quarry.load_ids(quarry.day)[0]}")
    expect lou.texts(css("time")) == ["Mon Mar 1, 9:00 AM, got through at 9:05 AM"]
  })
}

test "case 1: a device's clock may still be three hours fast as it sends"
    with scenarios, test_tabs {
  play(() => {
    quarry = open_quarry()
    lou = with_no_signal(quarry.lou)
    move_clock(3h)
    tap_at(lou, "Mark out T1", 12, 0)
    until(12, 5)
    lou.set_network(:lost_request(1000))
    lou.reload()
    move_clock(-3h)  // The page is about to repeat that request.
    get_through(lou)
    expect trips(lou)[0] == "On the road 5 min, left 9:00 AM"
  })
}

// Returns Cy's two queries. Lou's page has been closed with three taps on it.
fn three_trips(quarry: Quarry, at_half_past: fn(Text, Text)) -> List<Text> {
  lou = with_no_signal(quarry.lou)
  tap_at(lou, "Mark out T1", 9, 0)
  until(9, 8, 10)
  first = quarry.crush_unloaded(quarry.t1)
  tap_at(lou, "Mark out T1", 9, 20)
  until(9, 28, 10)
  second = quarry.crush_unloaded(quarry.t1, after: first)
  until(9, 30)
  at_half_past(first, second)
  tap_at(lou, "Mark out T1", 9, 40)
  until(9, 45)
  lou.close()
  [first, second]
}

fn open_with_a_signal(operator: TestClient) -> BrowserTab {
  tab = operator.open_tab("/")
  tab.set_network(:ok)
  tab.reload()
  get_through(tab)
  tab
}

test "case 2: kept loadings clear the queries that their arrivals made" with scenarios, test_tabs {
  play(() => {
    quarry = open_quarry()
    _ = three_trips(quarry, (_, _) => {})
    lou = open_with_a_signal(quarry.lou)
    expect big_figures(lou)[..2] == ["80t", "40t"] and queries(lou).is_empty()
    tallies = quarry.fran.send(Server.reports.one(quarry.day)).reconciliation
    expect (tallies.total.loader.tonnes, tallies.total.tips.tonnes) == (120, 80)
    expect (tallies.lines[0].outcome, tallies.lines[0].columns.counted.tonnes)
      == (:marked_at_both_ends, 80)
    expect quarry.fran.send(Server.reports.log(quarry.day))
        .map(row => (Text("{row.at}"[11..16]), row.haul_minutes))
      == [("09:00", 8), ("09:20", 8), ("09:40", none)]

    until(9, 49)
    lou.click("Wrong truck?")
    lou.click("T1, marked out at 9:20 AM")
    lou.click("Yes, wrong truck")
    expect big_figures(lou)[0] == "40t" and queries(lou).size == 1
  })
}

test "case 3: kept loadings leave the foreman's rulings standing" with scenarios, test_tabs {
  play(() => {
    quarry = open_quarry()
    ruled = three_trips(quarry, (first, second) => {
      quarry.fran.send(ruling(quarry, first, :stockpile, "Driver confirms"))
      quarry.fran.send(ruling(quarry, second, :void, "Tipped as waste"))
    })

    lou = open_with_a_signal(quarry.lou)
    report = quarry.fran.send(Server.reports.one(quarry.day))
    expect quarry.load_ids(quarry.day).size == 3 and queries(lou).is_empty()
    expect (report.to_stockpile, report.to_crusher, report.tally.voided.tonnes) == (40, 0, 40)
    expect big_figures(lou)[..2] == ["40t", "40t"]
      and report.reconciliation.total.loader.tonnes == 120
    expect lou.texts(css(".rulings q")) == ["Tipped as waste", "Driver confirms"]
    expect quarry.fran.send(Server.reports.log(quarry.day)).map(row => row.reason)
      == ["Driver confirms", "Tipped as waste", ""]

    lou.click("Wrong truck?")
    expect lou.texts(css("dialog li")) == ["T1, marked out at 9:40 AM"]
    for id in ruled {
      expect quarry.lou.send(Server.marks.wrong_truck(id)) fails e and e.kind is :forbidden
    }
  })
}

test "case 4: three devices get through in any order, or all at once" with scenarios, test_tabs {
  set_time_limit(8m)  // The notice of a repeat takes it into Chromium.
  play(() => {
    quarry = open_quarry()
    tabs = [quarry.lou, quarry.cy, quarry.sam].map(with_no_signal)
    for tab in tabs { tab.hide() }  // Time passes more quickly so.
    for (who, minute) in [(0, 0), (1, 8), (2, 9), (0, 20), (1, 28)] {
      until(9, minute, 4)
      tabs[who].show()
      tap_at(tabs[who], if who == 0 { "Mark out T1" } else { "Mark in T1" }, 9, minute)
      tabs[who].hide()
    }

    until(9, 30)
    for tab in tabs { tab.show() }
    order: List<Int> = each([0, 1, 2], [0, 2, 1], [1, 0, 2], [1, 2, 0], [2, 0, 1], [2, 1, 0], [])
    for who in order { get_through(tabs[who]) }
    for tab in tabs { tab.set_network(:ok) }
    wait(1m)
    expect quarry.load_ids(quarry.day).size == 2
    for tab in tabs {
      expect big_figures(tab)[..2] == ["80t", "0t"] and queries(tab).is_empty()
    }

    if order.first() == 1 {
      expect strip(tabs[2]) == "1 kept tap got through."
      expect notice(tabs[2]) == ["T1 (Mon 9:09 AM) was already marked. Your tap added nothing."]
    }
  })
}

test "case 5: a kept loading that has been overtaken is a query, and leaves the line alone"
    with scenarios, test_tabs {
  play(() => {
    quarry = open_quarry()
    (liz, lou) = (invited("Liz", :loader).0, with_no_signal(quarry.lou))
    tap_at(lou, "Mark out T1", 9, 0, 30)
    until(9, 20)
    lizs = liz.send(Server.marks.loaded(quarry.t1, none)).load_id
    until(9, 25)
    get_through(lou)
    expect trips(lou)[0] == "On the road 5 min, left 9:20 AM"

    cy = quarry.cy.open_tab("/")
    tap_at(cy, "Mark in T1", 9, 28)
    expect quarry.steps(lizs) == [:loaded, :tipped(:crusher)] and big_figures(cy)[0] == "40t"
    expect queries(cy) == [
      "T1, 40 t, Mon 9:00 AM Marked out with no signal, and the truck had a later mark when the tap got through.",
    ]
  })
}

test "case 6: marks an hour apart don't join, and a tap can't wait 12 hours"
    with scenarios, test_tabs {
  set_time_limit(3m)
  play(() => {
    quarry = open_quarry()
    lou = with_no_signal(quarry.lou)
    for label in ["Mark out T1", "Mark out T2"] { lou.click(label) }
    lou.close()
    until(9, 59)
    _ = quarry.crush_unloaded(quarry.t1)
    until(10, 1)
    _ = quarry.crush_unloaded(quarry.t2)
    is_too_late = each(false, true)
    if is_too_late { until(21, 1) } else { until(10, 5) }
    again = open_with_a_signal(quarry.lou)
    tonnes = quarry.fran.send(Server.loads.queries()).newest.map(load => load.tonnes)
    if not is_too_late {
      expect big_figures(again)[..2] == ["40t", "0t"] and tonnes == [25, 25]
      return
    }

    again.reload()
    expect tonnes == [25, 40]
      and notice(again) == [
        "T1 (Mon 9:00 AM) and T2 (Mon 9:00 AM) weren't marked. A tap can't wait 12 hours or more.",
      ]

    again.click("Dismiss")
    again.reload()
    expect notice(again).is_empty()
  })
}

test "case 7: kept taps go by the shift at their own time" with scenarios, test_tabs {
  set_time_limit(3m)
  play(() => {
    quarry = open_quarry()
    until(9, 54)
    lou = with_no_signal(quarry.lou)
    tap_at(lou, "Mark out T1", 9, 55)
    tap_at(lou, "Mark out T3", 9, 56)
    until(9, 58)
    quarry.fran.send(Server.fleet.set_parked(quarry.t3, true))
    until(10, 0)
    quarry.fran.send(Server.shifts.end(quarry.day, "", none))
    tap_at(lou, "Mark out T2", 10, 2)
    until(10, 4)
    night = quarry.fran.send(Server.shifts.start(night_plan))
    until(10, 6)
    get_through(lou)
    expect quarry.fran.send(Server.reports.log(quarry.day)).map(row => (row.truck, row.status))
      == [("T1", :on_road), ("T3", :queried)]
    expect queries(lou)[0].ends_with("the truck was parked when the tap got through.")
    expect notice(lou) == ["T2 (Mon 10:02 AM) wasn't marked. No shift was running then."]

    tap_at(quarry.cy.open_tab("/"), "Mark in T1", 10, 7)
    expect [quarry.day, night].map(
      id => quarry.fran.send(Server.reports.one(id)).tally.delivered.tonnes
    ) == [40, 0]
  })
}

test "case 8: a tap counts once through lost answers, and waits for its own maker"
    with scenarios, test_tabs {
  set_time_limit(3m)
  play(() => {
    quarry = open_quarry()
    lou = quarry.lou.open_tab("/")
    lou.set_network(:lost_reply(100_000))
    lou.click("Mark out T1")
    until(9, 5)
    kill()
    start([])
    until(9, 10)
    expect waiting(lou)[0] == "1 waiting"
    get_through(lou)
    load = copy quarry.load_ids(quarry.day)[0]
    expect quarry.load_ids(quarry.day).size == 1 and quarry.steps(load) == [:loaded]
    expect waiting(lou) == ["", "", ""] and notice(lou).is_empty()

    var cab = test_tabs.open_tab("/", browser: "cab")
    sign_in_by_form(cab, "cy", "a-password")
    cab.set_network(:offline)
    tap_at(cab, "Mark in T1", 9, 12)
    cab.click("Sign out")
    cab.close()
    cab = test_tabs.open_blank_tab(browser: "cab")
    cab.set_network(:ok)
    cab.visit("/")
    sign_in_by_form(cab, "sam", "a-password")
    wait(2m)
    expect waiting(cab) == ["", "", ""]
      and notice(cab).is_empty()
      and quarry.steps(load) == [:loaded]

    quarry.fran.send(Server.people.set_role(id_of(quarry.fran, "Cy"), :stockpile))
    cab.click("Sign out")
    sign_in_by_form(cab, "cy", "a-password")
    expect becomes_true(1m, () => {
      notice(cab) == ["T1 (Mon 9:12 AM) wasn't marked. You no longer work at that station."]
    })

    expect quarry.steps(load) == [:loaded] and big_figures(cab)[1] == "40t"
  })
}
