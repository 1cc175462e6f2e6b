// Scenes about the notice of taps that didn't get through.
import test_tabs { BrowserTab, css }
import server/scenarios { becomes_true, wait }
import ./helpers/board_screen { big_figures, is_covered, notice, scroll_to_top, strip, tops }
import ./helpers/quarry { add_truck, open_quarry }
import ./fleet
import ./main { play }
import ./truck { TruckName }

const warning = css(".lost-taps, .toast")

// A tap is only lost if the device can't keep it.
fn lose_taps(lou: BrowserTab, trucks: [Text]) {
  lou.set_storage_full(true)
  lou.set_network(:offline)
  for truck in trucks { lou.click("Mark out {truck}") }
  wait(40s)
  lou.set_network(:ok)
  wait(1s)
}

fn mark_out(lou: BrowserTab, truck: Str) {
  lou.click("Mark out {truck}")
  expect becomes_true(3s, () => strip(lou).starts_with("{truck} marked as loaded"))
}

test "nine lost taps make one notice, and each truck can be tapped while it shows"
    with scenarios, test_tabs {
  set_time_limit(2m)
  play(() => {
    quarry = open_quarry()
    trucks = List.filled_by(9, i => "T{i + 1}")
    for truck in trucks[3..] { _ = add_truck(quarry.fran, TruckName(truck), 10) }
    lou = quarry.lou.open_tab("/")
    lou.resize(360, 740)
    lose_taps(lou, trucks)
    expect lou.count(warning) == 1
    for truck in trucks { mark_out(lou, truck) }
    expect lou.has_text(warning, "T1, T2, T3, T4, T5, T6, T7, T8, and T9 weren't marked.")
  })
}

test "the notice says what became of each tap, and stays until it's dismissed"
    with scenarios, test_tabs {
  set_time_limit(2m)
  play(() => {
    quarry = open_quarry()
    _ = quarry.load(quarry.t3)
    lou = quarry.lou.open_tab("/")
    lose_taps(lou, ["T1", "T2"])
    lou.click("Mark out T3")
    quarry.fran.send(Server.fleet.set_parked(quarry.t3, true))
    lou.click("Yes, it's a new load")
    lose_taps(lou, ["T1"])
    lou.click("Reports")
    wait(20m)
    lou.click("Board")
    expect notice(lou) == [
      "T1 (2 taps) and T2 weren't marked. This device has no room to keep a tap until there's a signal.",
      "T3 wasn't marked. T3 is parked. Ask the foreman to unpark it.",
    ]

    lou.click(css(".lost-taps button"))
    expect lou.count(warning) == 0
  })
}

test "a tap that can't be kept, and whose answer is lost, isn't said to be unmarked"
    with scenarios, test_tabs {
  set_time_limit(2m)
  play(() => {
    quarry = open_quarry()
    lou = quarry.lou.open_tab("/")
    lose_taps(lou, ["T2"])
    lou.set_network(:lost_reply(1000))
    lou.click("Mark out T1")
    wait(5m)
    expect notice(lou).map(it => Text(it.cut('.').0))
      == ["T1 may not have been marked", "T2 wasn't marked"]
    expect big_figures(quarry.cy.open_tab("/"))[1] == "40t"
  })
}

test "on any screen, no number of lost taps covers a line or the strip, or moves the lines"
    with scenarios, test_tabs {
  set_time_limit(5m)
  play(() => {
    quarry = open_quarry()
    trucks = List.filled_by(each(1, 16), i => "Komatsu HD785 {i + 10}")
    for truck in trucks { _ = add_truck(quarry.fran, TruckName(truck), 91) }
    lou = quarry.lou.open_tab("/")
    (width, height) = each((320, 568), (360, 740), (412, 915), (740, 360), (1280, 800))
    lou.resize(width, height)
    lines = tops(lou)

    lose_taps(lou, trucks)
    scroll_to_top(lou)
    expect not is_covered(lou, ".trucks li, .strip") and tops(lou) == lines

    // These are the last line and the first. The strip follows as the page scrolls.
    for truck in ["T3", trucks[0]] {
      mark_out(lou, truck)
      expect not is_covered(lou, ".strip")
    }

    expect trucks.all(truck => lou.has_text(warning, truck))
  })
}
