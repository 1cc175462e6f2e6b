// Scenes about the board while the server is out of reach, and the way back to it from any screen.
import test_tabs { BrowserTab, css }
import server/scenarios { becomes_true, wait }
import ./helpers/board_screen { big_figures, shift_times, strip, trips, waiting }
import ./helpers/crew { invited, sign_in_by_form }
import ./helpers/outages { Outage }
import ./helpers/quarry { Quarry, night_plan, open_quarry, until }
import ./main { play }
import ./shifts

test "with no signal, everyone's board says when it was last up to date" with scenarios, test_tabs {
  play(() => {
    quarry = open_quarry()
    tabs = [quarry.lou, quarry.fran, invited("Vi", :viewer).0].map(who => who.open_tab("/"))
    wait(3m + 10s)
    for tab in tabs { tab.set_network(:offline) }
    wait(5m)
    for tab in tabs {
      expect shift_times(tab) == "No signal. Last up to date at 9:03 AM."
      tab.set_network(:ok)
      expect becomes_true(10s, () => shift_times(tab) == "Mon Mar 1, 9:00 AM to 5:00 PM")
    }
  })
}

test "the board says so too if it's the server that has gone" with scenarios, test_tabs {
  play(() => {
    tab = open_quarry().cy.open_tab("/")
    wait(70s)
    scenarios.kill()
    expect becomes_true(45s, () => shift_times(tab) == "No signal. Last up to date at 9:01 AM.")
    scenarios.start([])
    expect becomes_true(30s, () => shift_times(tab) == "Mon Mar 1, 9:00 AM to 5:00 PM")
  })
}

test "a board that lost its signal between shifts can still be tapped" with scenarios, test_tabs {
  play(() => {
    quarry = open_quarry()
    quarry.fran.send(Server.shifts.end(quarry.day, "", none))
    lou = quarry.lou.open_tab("/")
    expect lou.is_disabled("Mark out T1")
    lou.set_network(:offline)
    night = quarry.fran.send(Server.shifts.start(night_plan))
    wait(5m)
    lou.click("Mark out T1")
    lou.set_network(:ok)
    expect becomes_true(1m, () => quarry.load_ids(night).size == 1)
  })
}

test "the board comes back with its waiting tap, and can be tapped" with scenarios, test_tabs {
  play(() => {
    lou = open_quarry().lou.open_tab("/")
    outage = each(Outage.no_signal, :server_down)
    (away, back) = each(("Reports", "Board"), ("Lou", "Go to the board"))
    outage.begin(lou)
    lou.click("Mark out T1")
    lou.click(away)
    until(9, 2)
    lou.click(back)
    expect waiting(lou) == ["1 waiting", "", ""] and strip(lou) == "1 tap waiting for a signal."
    expect shift_times(lou) == "No signal. Last up to date at 9:00 AM."

    lou.click("Mark out T2")
    until(9, 5)
    outage.end(lou)
    expect becomes_true(1m, () => big_figures(lou)[1] == "65t")
    expect trips(lou)[..2] == ["On the road 5 min, left 9:00 AM", "On the road 3 min, left 9:02 AM"]
    expect lou.is_visible("Nothing to settle.")
  })
}

test "the board says that it's behind even if that was dismissed on another screen"
    with scenarios, test_tabs {
  play(() => {
    (lou, outage) = (open_quarry().lou.open_tab("/"), each(Outage.server_down, :dead_line))
    outage.begin(lou)
    lou.click("Reports")
    wait(1m)
    lou.click("Dismiss")
    wait(1m)
    lou.click("Board")
    expect shift_times(lou) == "No signal. Last up to date at 9:00 AM."
    outage.end(lou)
    expect becomes_true(45s, () => shift_times(lou) == "Mon Mar 1, 9:00 AM to 5:00 PM")
  })
}

// Every address that the page has, and one that it hasn't. T3 has a query.
fn addresses(quarry: Quarry) -> List<Text> {
  query = quarry.crush_unloaded(quarry.t3)
  [
    "/", "/account", "/crew", "/fleet", "/forgot-password", "/loads/{query}", "/nowhere",
    "/queries", "/reports", "/reports/{quarry.day}", "/reset", "/shift",
  ]
}

// The screen for choosing a password leads to the board only by way of the next one.
fn go_to_board(tab: BrowserTab) {
  if tab.is_visible("Get a new link") { tab.click("Get a new link") }
  link = ["Board", "Go to the board", "Back"].first_where(label => tab.is_visible(label))
  tab.click(link else panic("no link leads to the board"))
}

// The board has to be as it was when the outage began, with T2 on the road, and to keep a tap.
fn expect_way_back(quarry: Quarry, lou: BrowserTab, outage: Outage) {
  go_to_board(lou)
  expect becomes_true(3s, () => lou.count(css(".trucks li")) == 3) and big_figures(lou)[1] == "25t"
  expect becomes_true(45s, () => shift_times(lou) == "No signal. Last up to date at 9:01 AM.")
  lou.click("Mark out T1")
  expect waiting(lou) == ["1 waiting", "", ""]
  outage.end(lou)
  expect becomes_true(1m, () => quarry.load_ids(quarry.day).size == 3)
}

test "an operator can get to the board from whichever screen the page was opened at"
    with scenarios, test_tabs {
  set_time_limit(3m)
  play(() => {
    quarry = open_quarry()
    (screens, outage) = (addresses(quarry), each(Outage.no_signal, :server_down, :dead_line))
    until(9, 1)
    _ = quarry.load(quarry.t2)
    lou = quarry.lou.open_tab(screens[each(0..screens.size)])
    outage.begin(lou)
    expect_way_back(quarry, lou, outage)
  })
}

// A link is pressed only if it's there.
type Press = board | reports | own_name | query | back | back_and_forward | short_pause | long_pause

test "an operator can get back to the board, wherever they've been" (
  outage: Outage,
  presses: [Press; 6],
) with scenarios, test_tabs {
  set_time_limit(3m)
  play(() => {
    quarry = open_quarry()
    _ = quarry.crush_unloaded(quarry.t3)
    lou = quarry.lou.open_tab("/")

    // These give Back somewhere to go, however often it's pressed.
    for link in ["Reports", "Board", "Lou", "Reports", "Board", "Reports"] { lou.click(link) }
    until(9, 1)
    _ = quarry.load(quarry.t2)
    wait(5s)
    outage.begin(lou)
    for press in presses {
      match press {
        :board => go_to_board(lou)
        :reports => lou.click("Reports")
        :own_name => lou.click("Lou")
        :query => if lou.count(css(".queries a")) > 0 { lou.click(css(".queries a")) }
        :back => lou.back()
        :back_and_forward => {
          lou.back()
          lou.forward()
        }
        :short_pause => wait(4s)
        :long_pause => wait(40s)
      }
    }

    expect_way_back(quarry, lou, outage)
  })
}

test "someone who has signed out with no signal can't get back to the board"
    with scenarios, test_tabs {
  play(() => {
    quarry = open_quarry()
    (lou, outage) = (test_tabs.open_tab("/"), each(Outage.no_signal, :server_down, :dead_line))
    _ = quarry.load(quarry.t1)
    sign_in_by_form(lou, "lou", "a-password")
    for link in ["Lou", "Board"] { lou.click(link) }
    outage.begin(lou)
    lou.click("Reports")
    wait(40s)
    lou.click("Sign out")
    always(
      () => lou.count(css(".trucks li, .figure, .shell")) == 0,
      () => {
        for _ in 0..2 {
          wait(15s)
          lou.back()
        }

        outage.end(lou)
        lou.forward()
        lou.visit("/")
        wait(15s)
      },
    )

    expect lou.is_visible("Sign in")
  })
}
