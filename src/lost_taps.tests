// Scenes about the notice of taps that didn't get through.
import test_tabs { BrowserTab, css }
import server/scenarios { becomes_true, wait }
import ./fleet { add_truck }
import ./main { play }
import ./quarry { open_quarry }
import ./tapping { strip }
import ./truck { TruckName }

const warning = css(".lost-taps, .toast")

fn lose_taps(lou: BrowserTab, trucks: [Text]) {
  lou.set_network(:offline)
  for truck in trucks { lou.click("Mark out {truck}") }
  wait(40s)
  lou.set_network(:ok)
}

fn mark_out(lou: BrowserTab, truck: Str) {
  lou.click("Mark out {truck}")
  expect becomes_true(3s, () => strip(lou).starts_with("{truck} marked as loaded"))
}

test "nine lost taps make one notice, and each truck can be tapped while it shows"
    with scenarios, test_tabs {
  set_time_limit(2m)
  play(() => {
    quarry = open_quarry()
    trucks = List.filled_by(9, i => "T{i + 1}")
    for truck in trucks[3..] { _ = add_truck(quarry.fran, TruckName(truck), 10) }
    lou = quarry.lou.open_tab("/")
    lou.resize(360, 740)
    lose_taps(lou, trucks)
    expect lou.count(warning) == 1
    for truck in trucks { mark_out(lou, truck) }
    expect lou.has_text(warning, "T1, T2, T3, T4, T5, T6, T7, T8, and T9 weren't marked.")
  })
}
