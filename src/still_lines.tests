// Scenes that measure the trucks' lines, which mustn't move while operators are aiming at them.
import test_tabs { BrowserTab, css }
import server/scenarios { becomes_true, wait }
import ./fleet { add_truck }
import ./main { play }
import ./people { invited }
import ./quarry { open_quarry }
import ./marks

pub fn tops(tab: BrowserTab) -> List<F64> {
  tab.bounding_boxes(css(".trucks li")).map(box => box.y)
}

test "on a phone, the answer to a tap on a truck with a long name doesn't move the lines"
    with scenarios, test_tabs {
  play(() => {
    quarry = open_quarry()
    _ = quarry.load(add_truck(quarry.fran, "Komatsu HD785 07", 91))
    cy = quarry.cy.open_tab("/")
    cy.resize(360, 740)
    lines = tops(cy)
    cy.click("Mark in Komatsu HD785 07")
    expect becomes_true(3s, () => cy.is_visible("Wrong truck?"))
    expect tops(cy) == lines
  })
}

// Lets time pass with the screen off, which is quicker, and then waits for it to catch up.
pub fn look_again(tab: BrowserTab, after: Duration, words: Str) {
  tab.hide()
  wait(after)
  tab.show()
  expect becomes_true(5s, () => tab.has_text(css("main"), words))
}

test "on any screen, nothing that the board comes to say during a shift moves the lines"
    with scenarios, test_tabs {
  set_time_limit(5m)
  play(() => {
    quarry = open_quarry()
    (truck, mark_in) = (add_truck(quarry.fran, "Komatsu HD785 07", 500), "Mark in Komatsu HD785 07")
    (di, _) = invited("Diamantina-Featherstonehaugh", :crusher)
    cy = quarry.cy.open_tab("/")
    cy.resize(each(320, 360, 412, 600, 768, 1024), 900)
    lines = tops(cy)

    first = quarry.load(truck)
    look_again(cy, 1m, "On the road 1 min")
    expect tops(cy) == lines
    look_again(cy, 3h, "Overdue by 2 h 51 min")
    expect tops(cy) == lines

    cy.click(mark_in)
    expect becomes_true(3s, () => cy.is_visible("Wrong truck?"))
    expect tops(cy) == lines

    second = quarry.load(truck, after: quarry.load(truck, after: first))
    _ = di.send(Server.marks.arrived(second, :crusher))
    look_again(cy, 1s, "Loaded again")
    cy.click(mark_in)
    expect becomes_true(3s, () => cy.has_text(css(".strip"), "your tap added nothing"))
    expect tops(cy) == lines

    look_again(cy, 6h, "Past its planned end")
    expect tops(cy) == lines
  })
}
