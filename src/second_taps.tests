// Scenes in which Sam taps an arrival that has already been marked, after something else has
// happened to that truck.
import test_tabs { css }
import server/scenarios { wait }
import ./board { big_figures }
import ./main { play }
import ./quarry { open_quarry }
import ./marks

test "a second tap of an arrival asks first, if the loader has marked the truck out in between"
    with scenarios, test_tabs {
  play(() => {
    quarry = open_quarry()
    load = quarry.load(quarry.t1)
    wait(8m)
    quarry.crush(load)
    _ = quarry.load(quarry.t1, after: load)
    wait(20s)
    sam = quarry.sam.open_tab("/")
    sam.click("Mark in T1")
    expect big_figures(sam)[0] == "40t"
    expect sam.has_text(css("dialog"), "Cy marked it in at 9:08 AM")

    // It may really be another load.
    sam.click("Yes, it has tipped")
    expect big_figures(sam)[0] == "80t"
  })
}

test "a late second tap of an arrival that the loader missed is told of the first"
    with scenarios, test_tabs {
  play(() => {
    quarry = open_quarry()
    _ = quarry.cy.send(Server.marks.arrived_unloaded(quarry.t1, none, :crusher))
    wait(150s)
    sam = quarry.sam.open_tab("/")
    sam.click("Mark in T1")
    expect sam.has_text(css("dialog"), "Cy marked it in at 9:00 AM")
  })
}
