// Scenes in which an operator says that they tapped the wrong truck.
import test_tabs { BrowserTab, css }
import server/scenarios { wait }
import ./board { big_figures }
import ./main { play }
import ./quarry { open_quarry }
import ./tapping { strip }

// This leaves the list open, if there is one.
fn offered(tab: BrowserTab) -> List<Text> {
  if not tab.is_visible("Wrong truck?") { return [] }
  tab.click("Wrong truck?")
  tab.texts(css("dialog li"))
}

test "an operator can own up to a mark before their last, even after a reload"
    with scenarios, test_tabs {
  play(() => {
    quarry = open_quarry()
    (first, _) = (quarry.load(quarry.t1), quarry.load(quarry.t2))
    wait(8m)
    cy = quarry.cy.open_tab("/")
    cy.click("Mark in T1")
    cy.click("Mark in T2")
    expect big_figures(cy)[0] == "65t"
    cy.reload()
    wait(4m + 30s)
    expect offered(cy) == ["T2, marked in at 9:08 AM", "T1, marked in at 9:08 AM"]
    expect offered(quarry.sam.open_tab("/")).is_empty()

    cy.click("T1, marked in at 9:08 AM")
    cy.click("Yes, wrong truck")
    expect strip(cy) == "T1 has gone to the foreman as a query."
    expect big_figures(cy)[0] == "25t" and cy.count(css(".queries li")) == 1
    expect quarry.steps(first) == [:loaded, :tipped(:crusher), :mistapped]
    wait(90s)
    expect not cy.is_visible("Wrong truck?")
  })
}
