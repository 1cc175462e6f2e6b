// Scenes about getting back to the board, from any screen, while the server is out of reach.
import test_tabs { BrowserTab, css }
import server/scenarios { becomes_true, kill, start, wait }
import ./board { big_figures, trips }
import ./kept_cases { until }
import ./main { play }
import ./no_signal { Outage, heading, waiting }
import ./quarry { open_quarry }
import ./tapping { strip }

test "the board comes back with its waiting tap, and can be tapped" with scenarios, test_tabs {
  play(() => {
    lou = open_quarry().lou.open_tab("/")
    outage = each(Outage.no_signal, :server_down)
    (away, back) = each(("Reports", "Board"), ("Lou", "Go to the board"))
    outage.begin(lou)
    lou.click("Mark out T1")
    lou.click(away)
    until(9, 2)
    lou.click(back)
    expect waiting(lou) == ["1 waiting", "", ""] and strip(lou) == "1 tap waiting for a signal."
    expect heading(lou) == "No signal. Last up to date at 9:00 AM."

    lou.click("Mark out T2")
    until(9, 5)
    outage.end(lou)
    expect becomes_true(1m, () => big_figures(lou)[1] == "65t")
    expect trips(lou)[..2] == ["On the road 5 min, left 9:00 AM", "On the road 3 min, left 9:02 AM"]
    expect lou.is_visible("Nothing to settle.")
  })
}
