// Scenes that read the board back. In `open_quarry`, T1 carries 40 tonnes, T2 25 and T3 7, the
// target is 2 tonnes a minute, and a truck is overdue after 10 minutes.
import calls { Edit }
import test_tabs { css }
import server/scenarios { becomes_true, wait }
import ./helpers/board_screen { big_figures, trips }
import ./helpers/crew { as_foreman, invited }
import ./helpers/quarry { add_truck, day_plan, night_plan, open_quarry, ruling, until }
import ./fleet { TruckDetails }
import ./main { play }
import ./shift { Plan }

test "before the first shift, the board says what to do" with scenarios, test_tabs {
  play(() => {
    expect as_foreman().open_tab("/").is_visible("Add your trucks")
    operator = invited("Lou", :loader).0.open_tab("/")
    expect operator.has_text(css("main"), "when the foreman starts the first shift")
  })
}

test "the figures leave out queried and voided loads, and follow other people's taps"
    with scenarios, test_tabs {
  play(() => {
    quarry = open_quarry()
    tab = invited("Vi", :viewer).0.open_tab("/")
    expect big_figures(tab) == ["0t", "0t", "0t"] and tab.is_visible("On target")

    quarry.crush(quarry.load(quarry.t1))
    _ = quarry.load(quarry.t2, after: quarry.load(quarry.t2))
    quarry.fran.send(ruling(quarry, quarry.load(quarry.t3), :void, "Broke down"))
    wait(5m + 5s)
    expect tab.texts(css(".figures > div")) == [
      "Delivered 40t 1 load",
      "On the road 25t 1 truck",
      "Ahead of target +30t 10 t due by now, of 960 t",
    ]
    expect trips(tab)
      == ["Tipped 9:00 AM at the crusher", "On the road 5 min, left 9:00 AM", "Last load voided"]

    wait(25m)
    expect big_figures(tab) == ["40t", "25t", "−20t"] and tab.is_visible("Behind target")
    expect tab.attribute(css(".bar .due"), "style") == "left: 6.25%;"
  })
}

test "a truck's line grows bolder from its first overdue minute to twice the haul time"
    with scenarios, test_tabs {
  set_time_limit(2m)
  play(() => {
    quarry = open_quarry()
    _ = quarry.load(quarry.t1)
    tab = quarry.fran.open_tab("/")
    wait(5s)
    for (pause, words, weight, lateness) in [
      (10m, "On the road 10 min", 400, 0),
      (1m, "Overdue by 1 min", 540, 10),
      (4m, "Overdue by 5 min", 700, 50),
      (5m, "Overdue by 10 min", 900, 100),
      (2h, "Overdue by 2 h 10 min", 900, 100),
    ] {
      wait(pause)
      expect trips(tab)[0] == "{words}, left 9:00 AM"
      expect tab.attribute(css(".trucks li:first-child"), "style")
        == "font-weight: {weight}; --lateness: {lateness};"
    }
  })
}

test "T10 comes after T3, and a truck is overdue by hours from the hundredth minute"
    with scenarios, test_tabs {
  play(() => {
    quarry = open_quarry()
    _ = add_truck(quarry.fran, "T10", 30)
    _ = quarry.load(quarry.t1)
    until(10, 49)
    tab = quarry.fran.open_tab("/")
    expect tab.texts(css(".trucks .name")) == ["T1", "T2", "T3", "T10"]
    expect trips(tab)[0] == "Overdue by 99 min, left 9:00 AM"
    wait(1m)
    expect trips(tab)[0] == "Overdue by 1 h 40 min, left 9:00 AM"
    expect big_figures(tab) == ["0t", "40t", "−220t"]
  })
}

test "a load on the road at handover stays in sight, and counts for the shift that loaded it"
    with scenarios, test_tabs {
  play(() => {
    quarry = open_quarry()
    quarry.crush(quarry.load(quarry.t3))
    carried = quarry.load(quarry.t1)
    wait(12m)
    quarry.fran.send(Server.shifts.end(quarry.day, "Ramp is greasy", night_plan))
    _ = quarry.load(quarry.t2)
    tab = quarry.fran.open_tab("/")
    expect tab.is_visible("Handover from Fran: Ramp is greasy")
    expect big_figures(tab) == ["0t", "65t", "0t"] and tab.is_visible("2 trucks, 40 t from before")
    expect trips(tab)[0].starts_with("Overdue by 2 min") and trips(tab)[2] == "No loads yet"

    quarry.crush(carried)
    expect becomes_true(3s, () => big_figures(tab) == ["0t", "25t", "0t"])
  })
}

test "past its planned end or once it has ended, a shift owes just its whole target"
    with scenarios, test_tabs {
  play(() => {
    quarry = open_quarry()
    quarry.crush(quarry.load(quarry.t1))
    is_ended = each(true, false)
    if is_ended { quarry.fran.send(Server.shifts.end(quarry.day, "", none)) } else { wait(30h) }
    tab = quarry.cy.open_tab("/")
    expect big_figures(tab) == ["40t", "0t", "−920t"]
    expect tab.texts(css(".badge"))
      == [if is_ended { "Shift ended" } else { "Past its planned end" }]
  })
}

test "a parked truck leaves the board five minutes after its load is in" with scenarios, test_tabs {
  play(() => {
    quarry = open_quarry()
    load = quarry.load(quarry.t1)
    for truck in [quarry.t1, quarry.t2] { quarry.fran.send(Server.fleet.set_parked(truck, true)) }
    tab = quarry.fran.open_tab("/")
    expect tab.texts(css(".trucks .name")) == ["T1", "T3"]
    quarry.crush(load)
    wait(295s)
    expect tab.texts(css(".trucks .name")) == ["T1", "T3"]
    expect becomes_true(10s, () => tab.texts(css(".trucks .name")) == ["T3"])
  })
}

test "the bar has this shift's tonnes alone, and the note is from the latest handover"
    with scenarios, test_tabs {
  play(() => {
    quarry = open_quarry()
    _ = quarry.load(quarry.t3)
    quarry.fran.send(Server.shifts.end(quarry.day, "Old news", none))
    night = quarry.fran.send(Server.shifts.start(night_plan))
    quarry.fran.send(Server.shifts.end(night, "Pump is off", Plan { ..day_plan, target: 200 }))
    quarry.crush(quarry.load(quarry.t1))
    _ = quarry.load(quarry.t2)
    tab = quarry.fran.open_tab("/")
    expect tab.attribute(css(".bar .delivered"), "style") == "width: 20%;"
    expect tab.attribute(css(".bar .coming"), "style") == "width: 12.5%;"
    expect tab.texts(css(".handover")) == ["Handover from Fran: Pump is off"]
  })
}

test "a line has the tonnes that are in the truck, and then its new payload"
    with scenarios, test_tabs {
  play(() => {
    quarry = open_quarry()
    load = quarry.load(quarry.t1)
    change =
      Edit.of(TruckDetails { name: "T1", payload: 40 }, TruckDetails { name: "T1", payload: 44 })
    _ = quarry.fran.send(Server.fleet.update(quarry.t1, change))
    tab = quarry.cy.open_tab("/")
    expect tab.texts(css(".trucks .tonnes")) == ["40 t", "25 t", "7 t"]
    quarry.crush(load)
    expect becomes_true(3s, () => tab.texts(css(".trucks .tonnes"))[0] == "44 t")
  })
}

test "only a foreman is offered the foreman's screens, or can open them" with scenarios, test_tabs {
  play(() => {
    expect as_foreman().open_tab("/").texts(css("nav a"))
      == ["Board", "Reports", "Shift", "Fleet", "Crew"]
    tab = invited("Lou", :loader).0.open_tab(each("/shift", "/fleet", "/crew"))
    expect tab.texts(css("nav a")) == ["Board", "Reports"]
    expect tab.is_visible("You don't have permission to do that.")
  })
}
