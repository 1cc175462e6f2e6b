// Scenes about the notice of taps that didn't get through.
import test_tabs { BrowserTab, css }
import server/scenarios { becomes_true, wait }
import ./fleet { add_truck }
import ./main { play }
import ./quarry { open_quarry }
import ./still_lines { tops }
import ./tapping { strip }
import ./truck { TruckName }

const warning = css(".lost-taps, .toast")

fn lose_taps(lou: BrowserTab, trucks: [Text]) {
  lou.set_network(:offline)
  for truck in trucks { lou.click("Mark out {truck}") }
  wait(40s)
  lou.set_network(:ok)
}

fn mark_out(lou: BrowserTab, truck: Str) {
  lou.click("Mark out {truck}")
  expect becomes_true(3s, () => strip(lou).starts_with("{truck} marked as loaded"))
}

test "nine lost taps make one notice, and each truck can be tapped while it shows"
    with scenarios, test_tabs {
  set_time_limit(2m)
  play(() => {
    quarry = open_quarry()
    trucks = List.filled_by(9, i => "T{i + 1}")
    for truck in trucks[3..] { _ = add_truck(quarry.fran, TruckName(truck), 10) }
    lou = quarry.lou.open_tab("/")
    lou.resize(360, 740)
    lose_taps(lou, trucks)
    expect lou.count(warning) == 1
    for truck in trucks { mark_out(lou, truck) }
    expect lou.has_text(warning, "T1, T2, T3, T4, T5, T6, T7, T8, and T9 weren't marked.")
  })
}

fn is_covered(tab: BrowserTab, selector: Str) -> Bool {
  boxes = tab.bounding_boxes(css(selector))
  tab.bounding_boxes(warning).any(cover => boxes.any(box => cover.overlaps(box)))
}

fn scroll_to_top(tab: BrowserTab) { tab.scroll_by(css(".brand"), 0.0, -10_000.0) }

test "on any screen, no number of lost taps covers a line or the strip, or moves the lines"
    with scenarios, test_tabs {
  set_time_limit(5m)
  play(() => {
    quarry = open_quarry()
    trucks = List.filled_by(each(1, 16), i => "Komatsu HD785 {i + 10}")
    for truck in trucks { _ = add_truck(quarry.fran, TruckName(truck), 91) }
    lou = quarry.lou.open_tab("/")
    (width, height) = each((320, 568), (360, 740), (412, 915), (740, 360), (1280, 800))
    lou.resize(width, height)
    lines = tops(lou)

    lose_taps(lou, trucks)
    scroll_to_top(lou)
    expect not is_covered(lou, ".trucks li, .strip") and tops(lou) == lines

    // These are the last line and the first. The strip follows as the page scrolls.
    for truck in ["T3", trucks[0]] {
      mark_out(lou, truck)
      expect not is_covered(lou, ".strip")
    }

    expect trucks.all(truck => lou.has_text(warning, truck))
  })
}
