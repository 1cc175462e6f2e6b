// Scenes about a board that has no signal, and the taps that are kept on it.
import test_tabs { BrowserTab, css }
import server/scenarios { becomes_true, wait }
import ./main { play }
import ./people { invited }
import ./quarry { open_quarry }

pub fn heading(tab: BrowserTab) -> Text { copy tab.texts(css(".times"))[0] }

test "with no signal, everyone's board says when it was last up to date" with scenarios, test_tabs {
  play(() => {
    quarry = open_quarry()
    tabs = [quarry.lou, quarry.fran, invited("Vi", :viewer).0].map(who => who.open_tab("/"))
    wait(3m + 10s)
    for tab in tabs { tab.set_network(:offline) }
    wait(5m)
    for tab in tabs {
      expect heading(tab) == "No signal. Last up to date at 9:03 AM."
      tab.set_network(:ok)
      expect becomes_true(10s, () => heading(tab) == "Mon Mar 1, 9:00 AM to 5:00 PM")
    }
  })
}

test "the board says so too if it's the server that has gone" with scenarios, test_tabs {
  play(() => {
    tab = open_quarry().cy.open_tab("/")
    wait(70s)
    scenarios.kill()
    expect becomes_true(45s, () => heading(tab) == "No signal. Last up to date at 9:01 AM.")
    scenarios.start([])
    expect becomes_true(30s, () => heading(tab) == "Mon Mar 1, 9:00 AM to 5:00 PM")
  })
}
