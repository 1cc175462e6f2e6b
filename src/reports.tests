// Scenes that read the reports back.
import calls { Edit }
import test_tabs { css }
import server/scenarios { becomes_true, wait }
import ./helpers/crew { as_foreman }
import ./helpers/quarry { Quarry, day_plan, night_plan, open_quarry, ruling, until }
import ./fleet { TruckDetails }
import ./main { play }
import ./marks
import ./shift

// A day shift with a load of each kind, and then a night shift with one of its own.
fn work_a_day(quarry: Quarry) {
  Quarry { fran, cy, sam, t1, t2, t3, .. } = quarry

  // At 9:00, T1 takes 8 minutes to the crusher, and T2 takes 12 to the stockpile.
  (crushed, piled) = (quarry.load(t1), quarry.load(t2))
  wait(8m)
  quarry.crush(crushed)
  wait(4m)
  _ = sam.send(Server.marks.arrived(piled, :stockpile))

  // At 10:12, T1 isn't marked in, and is settled. Its next load is tipped, and voided.
  wait(1h)
  missed = quarry.load(t1, after: crushed)
  clay = quarry.load(t1, after: missed)
  wait(5m)
  quarry.crush(clay)
  fran.send(ruling(quarry, missed, :stockpile, "Sam saw it"))
  fran.send(ruling(quarry, clay, :void, "All clay"))

  // At 11:17, T3 arrives with no loading marked, and T2 leaves and is still out at handover.
  wait(1h)
  _ = cy.send(Server.marks.arrived_unloaded(t3, none, :crusher))
  _ = quarry.load(t2, after: piled)
  fran.send(Server.shifts.end(quarry.day, "Ramp is greasy", night_plan))
  quarry.crush(quarry.load(t1, after: clay))
}

test "a shift's report reconciles the loader's tally with the tipping points'"
    with scenarios, test_tabs {
  play(() => {
    quarry = open_quarry()
    work_a_day(quarry)
    tab = quarry.lou.open_tab("/reports")
    expect tab.texts(css("tbody tr")) == [
      "Night Mon Mar 1, 11:17 AM to 9:17 PM 40 t 600 t Running 0",
      "Day Mon Mar 1, 9:00 AM to 11:17 AM 105 t 960 t −855 t 1",
    ]

    tab.click("Day")
    expect tab.texts(css(".stats > div")) == [
      "Delivered 105 t 3 loads",
      "Against the whole target −855 t Target 960 t",
      "To the crusher 40 t",
      "To the stockpile 65 t",
    ]
    expect tab.texts(css(".two-tallies tbody tr")) == [
      "Marked at both ends 2 loads, 65 t 2 loads, 65 t 2 loads, 65 t",
      "Settled as delivered 1 load, 40 t – 1 load, 40 t",
      "Still on the road 1 load, 25 t – –",
      "Queried – 1 load, 7 t –",
      "Voided 1 load, 40 t 1 load, 40 t –",
      "Total 5 loads, 170 t 4 loads, 112 t 3 loads, 105 t",
    ]
    expect tab.is_visible("Still to account for: 2 loads, 32 t.")
    expect tab.is_visible("Handover note: Ramp is greasy")
  })
}

test "a load that arrives after its shift has ended completes that shift's report"
    with scenarios, test_tabs {
  play(() => {
    quarry = open_quarry()
    load = quarry.load(quarry.t2)
    quarry.fran.send(Server.shifts.end(quarry.day, "", night_plan))
    tab = quarry.fran.open_tab("/reports/{quarry.day}")
    quarry.crush(load)
    expect becomes_true(3s, () => tab.is_visible("Every load is accounted for."))
    expect tab.texts(css(".stats > div"))[0] == "Delivered 25 t 1 load"
  })
}

test "a load that both ends marked is listed as settled once the foreman has settled it"
    with scenarios, test_tabs {
  play(() => {
    quarry = open_quarry()
    (moved, left_alone) = (quarry.load(quarry.t1), quarry.load(quarry.t2))
    for load in [moved, left_alone] { quarry.crush(load) }
    quarry.fran.send(ruling(quarry, moved, :stockpile, "It was sent on"))
    tab = quarry.lou.open_tab("/reports/{quarry.day}")
    expect tab.texts(css(".two-tallies tbody tr"))[..2] == [
      "Marked at both ends 1 load, 25 t 1 load, 25 t 1 load, 25 t",
      "Settled as delivered 1 load, 40 t 1 load, 40 t 1 load, 40 t",
    ]
  })
}

test "a new payload changes nothing in an old shift's report, list or download"
    with scenarios, test_tabs {
  play(() => {
    quarry = open_quarry()
    quarry.crush(quarry.load(quarry.t1))
    quarry.fran.send(Server.shifts.end(quarry.day, "", night_plan))
    report = quarry.cy.send(Server.reports.one(quarry.day))
    change =
      Edit.of(TruckDetails { name: "T1", payload: 40 }, TruckDetails { name: "T1", payload: 44 })
    _ = quarry.fran.send(Server.fleet.update(quarry.t1, change))
    expect quarry.cy.send(Server.reports.one(quarry.day)) == report

    tab = quarry.cy.open_tab("/reports/{quarry.day}")
    expect tab.texts(css(".log tbody tr")) == ["9:00 AM T1 40 Delivered Crusher 0"]
    tab.click("Download all")
    expect tab.downloads()[0].text().lines()[1] == "2027-03-01,9:00 AM,T1,40,Delivered,Crusher,0,"
  })
}

test "older shifts are on later pages, and a made-up one isn't found" with scenarios, test_tabs {
  play(() => {
    fran = as_foreman()
    tab = fran.open_tab("/reports")
    expect tab.is_visible("Each shift's report will be listed here.")
    for number in 1..=22 {
      id = fran.send(Server.shifts.start(shift.Plan { ..day_plan, name: "No. {number}" }))
      fran.send(Server.shifts.end(id, "", none))
    }

    tab.reload()
    expect tab.count(css(".row-link")) == 20
    tab.click("Older shifts")
    expect tab.texts(css(".row-link")) == ["No. 2", "No. 1"]
    tab.visit("/reports/none")
    expect tab.is_visible("There's no such shift.")
  })
}

test "the log lists a shift's own loads, and downloads them" with scenarios, test_tabs {
  play(() => {
    quarry = open_quarry()
    work_a_day(quarry)
    tab = quarry.cy.open_tab("/reports/{quarry.day}")
    expect tab.texts(css(".log tbody tr")).sorted() == [
      "10:12 AM T1 40 Delivered Stockpile Sam saw it",
      "10:12 AM T1 40 Voided 5 All clay",
      "11:17 AM T2 25 On the road",
      "11:17 AM T3 7 Queried Crusher",
      "9:00 AM T1 40 Delivered Crusher 8",
      "9:00 AM T2 25 Delivered Stockpile 12",
    ]

    tab.type("Search", "clay")
    expect tab.count(css(".log tbody tr")) == 1
    tab.click("Download all")
    file = copy tab.downloads()[0]
    expect file.name == "2027-03-01 Day.csv"
    expect file.body.starts_with("\u{feff}")
    expect file.text().lines() == [
      "Date,Time,Truck,Tonnes,State,Tipped at,Haul minutes,Reason",
      "2027-03-01,9:00 AM,T1,40,Delivered,Crusher,8,",
      "2027-03-01,9:00 AM,T2,25,Delivered,Stockpile,12,",
      "2027-03-01,10:12 AM,T1,40,Delivered,Stockpile,,Sam saw it",
      "2027-03-01,10:12 AM,T1,40,Voided,,5,All clay",
      "2027-03-01,11:17 AM,T3,7,Queried,Crusher,,",
      "2027-03-01,11:17 AM,T2,25,On the road,,,",
    ]
  })
}

test "the charts have only delivered tonnes, by hour and by truck" with scenarios, test_tabs {
  play(() => {
    quarry = open_quarry()
    work_a_day(quarry)
    tab = quarry.sam.open_tab("/reports/{quarry.day}")
    hours = tab.texts(css(".hours li"))
    expect hours.size == 8
    expect hours[..3] == ["9:00 AM 65 t of 120", "10:00 AM 40 t of 120", "11:00 AM 0 t of 120"]
    expect tab.texts(css(".by-truck li")) == ["T1 80 t 2 loads, 8 min", "T2 25 t 1 load, 12 min"]
    expect tab.attribute(css(".hours li:first-child .fill"), "style") == "width: 54%;"
    expect tab.attribute(css(".hours li:first-child .due"), "style") == "left: 100%;"
    expect tab.attribute(css(".by-truck li:last-child .fill"), "style") == "width: 31%;"
  })
}

test "a truck's usual time is the higher of its two middle hauls" with scenarios, test_tabs {
  play(() => {
    quarry = open_quarry()
    var latest: Text? = none
    for (hour, minutes) in [(9, 6), (10, 30), (11, 8), (12, 12)] {
      until(hour, 0)
      load = quarry.load(quarry.t1, after: latest)
      until(hour, minutes, 10)
      quarry.crush(load)
      latest = load
    }

    tab = quarry.fran.open_tab("/reports/{quarry.day}")
    expect tab.texts(css(".by-truck li")) == ["T1 160 t 4 loads, 12 min"]
  })
}
