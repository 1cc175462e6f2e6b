// Scenes about the notice of taps that were lost or refused, or that were kept and added nothing.
import test_tabs { BrowserTab, css }
import server/scenarios { becomes_true, wait }
import ./helpers/board_screen {
  big_figures, is_covered, notice, scroll_to_top, strip, tap_at, tops,
}
import ./helpers/crew { sign_in_by_form }
import ./helpers/outages { with_no_signal }
import ./helpers/quarry { add_truck, open_quarry, until }
import ./fleet
import ./main { play }
import ./marks
import ./reports
import ./shifts
import ./truck { TruckName }

const warning = css(".tap-notice, .toast")
const t1_was_marked = "T1 (Mon 9:08 AM) was already marked. Your tap added nothing."

// A tap is only lost if the device can't keep it.
fn lose_taps(lou: BrowserTab, trucks: [Text]) {
  lou.set_storage_full(true)
  lou.set_network(:offline)
  for truck in trucks { lou.click("Mark out {truck}") }
  wait(40s)
  lou.set_network(:ok)
  wait(1s)
}

fn mark_out(lou: BrowserTab, truck: Str) {
  lou.click("Mark out {truck}")
  expect becomes_true(3s, () => strip(lou).starts_with("{truck} marked as loaded"))
}

test "taps that are lost to a bad signal and a full device are each reported by name"
    with scenarios, test_tabs {
  play(() => {
    quarry = open_quarry()
    lou = quarry.lou.open_tab("/")
    lou.set_storage_full(true)
    lou.set_network(:offline)
    lou.click("Mark out T1")
    lou.click("Mark out T3")
    wait(40s)
    lou.set_network(:ok)
    wait(2m)
    expect notice(lou).map(it => Text(it.cut('.').0)) == ["T1 and T3 weren't marked"]
    expect big_figures(lou)[1] == "0t"
  })
}

test "nine lost taps make one notice, and each truck can be tapped while it shows"
    with scenarios, test_tabs {
  set_time_limit(2m)
  play(() => {
    quarry = open_quarry()
    trucks = List.filled_by(9, i => "T{i + 1}")
    for truck in trucks[3..] { _ = add_truck(quarry.fran, TruckName(truck), 10) }
    lou = quarry.lou.open_tab("/")
    lou.resize(360, 740)
    lose_taps(lou, trucks)
    expect lou.count(warning) == 1
    for truck in trucks { mark_out(lou, truck) }
    expect lou.has_text(warning, "T1, T2, T3, T4, T5, T6, T7, T8, and T9 weren't marked.")
  })
}

test "the notice says what became of each tap, and stays until it's dismissed"
    with scenarios, test_tabs {
  set_time_limit(2m)
  play(() => {
    quarry = open_quarry()
    _ = quarry.load(quarry.t3)
    lou = quarry.lou.open_tab("/")
    lose_taps(lou, ["T1", "T2"])
    lou.click("Mark out T3")
    quarry.fran.send(Server.fleet.set_parked(quarry.t3, true))
    lou.click("Yes, it's a new load")
    lose_taps(lou, ["T1"])
    lou.click("Reports")
    wait(20m)
    lou.click("Board")
    expect notice(lou) == [
      "T1 (2 taps) and T2 weren't marked. This device has no room to keep a tap until there's a signal.",
      "T3 wasn't marked. T3 is parked. Ask the foreman to unpark it.",
    ]

    lou.click(css(".tap-notice button"))
    expect lou.count(warning) == 0
  })
}

test "a tap that can't be kept, and whose answer is lost, isn't said to be unmarked"
    with scenarios, test_tabs {
  set_time_limit(2m)
  play(() => {
    quarry = open_quarry()
    lou = quarry.lou.open_tab("/")
    lose_taps(lou, ["T2"])
    lou.set_network(:lost_reply(1000))
    lou.click("Mark out T1")
    wait(5m)
    expect notice(lou).map(it => Text(it.cut('.').0))
      == ["T1 may not have been marked", "T2 wasn't marked"]
    expect big_figures(quarry.cy.open_tab("/"))[1] == "40t"
  })
}

test "on any screen, no number of lost taps covers a line or the strip, or moves the lines"
    with scenarios, test_tabs {
  set_time_limit(5m)
  play(() => {
    quarry = open_quarry()
    trucks = List.filled_by(each(1, 16), i => "Komatsu HD785 {i + 10}")
    for truck in trucks { _ = add_truck(quarry.fran, TruckName(truck), 91) }
    lou = quarry.lou.open_tab("/")
    (width, height) = each((320, 568), (360, 740), (412, 915), (740, 360), (1280, 800))
    lou.resize(width, height)
    lines = tops(lou)

    lose_taps(lou, trucks)
    scroll_to_top(lou)
    expect not is_covered(lou, ".trucks li, .strip") and tops(lou) == lines

    // These are the last line and the first. The strip follows as the page scrolls.
    for truck in ["T3", trucks[0]] {
      mark_out(lou, truck)
      expect not is_covered(lou, ".strip")
    }

    expect trucks.all(truck => lou.has_text(warning, truck))
  })
}

test "an operator who was away is told of a repeat, until they dismiss it"
    with scenarios, test_tabs {
  set_time_limit(3m)
  play(() => {
    quarry = open_quarry()
    load = quarry.load(quarry.t1)
    until(9, 7)
    cy = with_no_signal(quarry.cy)
    tap_at(cy, "Mark in T1", 9, 8)
    _ = quarry.sam.send(Server.marks.arrived(load, :stockpile))
    is_in_another_app = each(true, false)
    if is_in_another_app { cy.hide() } else { cy.click("Reports") }
    wait(10s)
    cy.set_network(:ok)
    until(9, 15)
    if is_in_another_app { cy.show() } else { cy.click("Board") }
    expect notice(cy) == [t1_was_marked]
    cy.reload()
    expect notice(cy) == [t1_was_marked]

    cy.click("Dismiss")
    expect not cy.screen().contains("lready marked")
    cy.reload()
    expect notice(cy).is_empty() and cy.is_visible("Nothing to settle.")
    report = quarry.fran.send(Server.reports.one(quarry.day))
    expect (report.to_stockpile, report.to_crusher) == (40, 0)
  })
}

test "on a shared device, the notice is shown only to whoever made the tap"
    with scenarios, test_tabs {
  set_time_limit(3m)
  play(() => {
    quarry = open_quarry()
    load = quarry.load(quarry.t1)
    until(9, 7)
    cab = test_tabs.open_tab("/", browser: "cab")
    sign_in_by_form(cab, "cy", "a-password")
    cab.set_network(:offline)
    tap_at(cab, "Mark in T1", 9, 8)
    _ = quarry.sam.send(Server.marks.arrived(load, :stockpile))
    cab.set_network(:ok)
    expect becomes_true(1m, () => notice(cab) == [t1_was_marked])

    cab.click("Sign out")
    sign_in_by_form(cab, "sam", "a-password")
    wait(10s)
    expect cab.is_visible("Sam") and notice(cab).is_empty()
    cab.click("Sign out")
    sign_in_by_form(cab, "cy", "a-password")
    expect notice(cab) == [t1_was_marked]
  })
}

test "a repeat is still named once a later tap has got through" with scenarios, test_tabs {
  set_time_limit(3m)
  play(() => {
    quarry = open_quarry()
    (load, _) = (quarry.load(quarry.t1), quarry.load(quarry.t2))
    until(9, 7)
    cy = with_no_signal(quarry.cy)
    tap_at(cy, "Mark in T1", 9, 8)
    _ = quarry.sam.send(Server.marks.arrived(load, :stockpile))
    tap_at(cy, "Mark in T2", 9, 8, 35)
    cy.set_network(:lost_request(1000), only: quarry.t2)
    wait(30s)
    expect strip(cy) == "1 tap waiting for a signal."
    cy.set_network(:ok)
    expect becomes_true(1m, () => big_figures(cy)[0] == "65t" and not strip(cy).contains("waiting"))
    expect notice(cy) == [t1_was_marked] and cy.is_visible("Nothing to settle.")
  })
}

test "repeats share the notice with refused taps, which neither moves nor covers a line"
    with scenarios, test_tabs {
  set_time_limit(3m)
  play(() => {
    quarry = open_quarry()
    lou = with_no_signal(quarry.lou)
    (width, height) = each((320, 568), (390, 800), (1280, 800))
    lou.resize(width, height)
    lines = tops(lou)
    for truck in ["T2", "T1"] {
      lou.click("Mark out {truck}")
      wait(1s)
    }

    for truck in [quarry.t1, quarry.t2] { _ = quarry.load(truck) }
    quarry.fran.send(Server.shifts.end(quarry.day, "", none))
    wait(1s)
    lou.click("Mark out T3")
    lou.set_network(:ok)
    expect becomes_true(1m, () => notice(lou).size == 2)
    expect notice(lou) == [
      "T3 (Mon 9:00 AM) wasn't marked. No shift was running then.",
      "T2 (Mon 9:00 AM) and T1 (Mon 9:00 AM) were already marked. Your taps added nothing.",
    ]

    scroll_to_top(lou)
    expect tops(lou) == lines and not is_covered(lou, ".trucks li, .strip")
    lou.click("Dismiss")
    expect lou.stored_keys(:unsent).is_empty()
  })
}
