// Scenes in which a load that the loader missed arrives between shifts, or on a parked truck.
import tasks
import test_tabs { css }
import server/scenarios { wait }
import ../share/steps
import ./helpers/board_screen { big_figures, look_again, strip, tops }
import ./helpers/quarry { night_plan, open_quarry }
import ./helpers/ruling_dialogs { rule_by_form, to_crusher }
import ./fleet
import ./loads
import ./main { play }
import ./marks
import ./reports
import ./shifts
import ./tally { Count }

test "for an hour after a shift, an arrival with no loading is a query on that shift"
    with scenarios, test_tabs {
  play(() => {
    quarry = open_quarry()
    wait(1h)
    quarry.fran.send(Server.shifts.end(quarry.day, "", none))
    wait(5m)
    cy = quarry.cy.open_tab("/")
    cy.click("Mark in T1")
    cy.click("Yes, it has tipped")
    queried = quarry.cy.send(Server.reports.one(quarry.day)).tally.queried
    expect queried == Count { loads: 1, tonnes: 40 } and big_figures(cy)[0] == "0t"

    wait(1m)
    sam = quarry.sam.open_tab("/")
    sam.click("Mark in T1")
    expect strip(sam) == "Cy already marked T1 at 10:05 AM, so your tap added nothing."
    expect quarry.lou.open_tab("/").is_disabled("Mark out T2")
    expect quarry.lou.send(Server.marks.loaded(quarry.t2, none)) fails e
      and e.message.contains("No shift is running")

    fran = quarry.fran.open_tab("/")
    fran.click("Settle T1, 40 t, Mon 10:05 AM")
    rule_by_form(fran, to_crusher, "Cy saw it")
    total = quarry.cy.send(Server.reports.one(quarry.day)).reconciliation.total
    expect (total.counted.tonnes, total.tips.tonnes, total.loader.tonnes) == (40, 40, 0)

    wait(53m)
    cy.click("Mark in T2")
    cy.click("Yes, it has tipped")
    expect cy.texts(css(".queries a")) == ["T2, 25 t, Mon 10:59 AM"]
    wait(2m)
    expect cy.is_disabled("Mark in T3")
    expect quarry.cy.send(Server.marks.arrived_unloaded(quarry.t3, none, :crusher)) fails e
      and e.message.contains("No shift is running")
  })
}

test "a parked truck is marked in from below the lines, which stay where they are"
    with scenarios, test_tabs {
  play(() => {
    quarry = open_quarry()
    wait(30m)
    quarry.fran.send(Server.fleet.set_parked(quarry.t1, true))
    wait(5m)
    cy = quarry.cy.open_tab("/")
    cy.resize(360, 740)
    lines = tops(cy)
    expect cy.bounding_box("Mark in T1, which is parked").y > lines[1]
    cy.click("Mark in T1, which is parked")
    cy.click("Yes, it has tipped")
    expect strip(cy) == "T1 has gone to the foreman as a query." and tops(cy) == lines

    look_again(cy, 1m, "T1, 40 t, Mon 9:35 AM")
    sam = quarry.sam.open_tab("/")
    sam.click("Mark in T1, which is parked")
    expect strip(sam) == "Cy already marked T1 at 9:35 AM, so your tap added nothing."
    expect quarry.sam.send(Server.loads.queries()).count == Count { loads: 1, tonnes: 40 }
    expect cy.texts(css(".trucks .name")) == ["T2", "T3"] and tops(cy) == lines

    expect quarry.fran.send(Server.fleet.list())[0].is_parked
    expect quarry.lou.open_tab("/").texts(css("main button")) == ["Mark out", "Mark out"]
    query = quarry.lou.send(Server.loads.queries()).newest[0].id
    expect quarry.lou.send(Server.marks.loaded(quarry.t1, query)) fails e
      and e.message.contains("T1 is parked")
  })
}

test "two people who mark a parked truck in as the next shift starts make one query"
    with scenarios {
  play(() => {
    quarry = open_quarry()
    quarry.fran.send(Server.fleet.set_parked(quarry.t1, true))
    quarry.fran.send(Server.shifts.end(quarry.day, "", none))
    taps = [(quarry.cy, steps.TipPoint.crusher), (quarry.sam, steps.TipPoint.stockpile)]
    simulate(only: [], () => {
      ids = tasks.map_index(3, i => {
        if i == 2 { return quarry.fran.send(Server.shifts.start(night_plan)) }
        taps[i].0.send(Server.marks.arrived_unloaded(quarry.t1, none, taps[i].1)).load_id
      })

      rows = [quarry.day, ids[2]].flat_map(shift => quarry.cy.send(Server.reports.log(shift)))
      expect ids[0] == ids[1] and rows.map(row => (row.id, row.status)) == [(ids[0], :queried)]
    })
  })
}
