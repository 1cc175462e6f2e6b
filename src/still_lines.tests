// Scenes that measure the trucks' lines, which mustn't move while operators are aiming at them.
import test_tabs { BrowserTab, css }
import server/scenarios { becomes_true }
import ./fleet { add_truck }
import ./main { play }
import ./quarry { open_quarry }

fn tops(tab: BrowserTab) -> List<F64> { tab.bounding_boxes(css(".trucks li")).map(box => box.y) }

test "on a phone, the answer to a tap on a truck with a long name doesn't move the lines"
    with scenarios, test_tabs {
  play(() => {
    quarry = open_quarry()
    _ = quarry.load(add_truck(quarry.fran, "Komatsu HD785 07", 91))
    cy = quarry.cy.open_tab("/")
    cy.resize(360, 740)
    lines = tops(cy)
    cy.click("Mark in Komatsu HD785 07")
    expect becomes_true(3s, () => cy.is_visible("Wrong truck?"))
    expect tops(cy) == lines
  })
}
