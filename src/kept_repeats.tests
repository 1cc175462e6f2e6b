// Scenes in which a kept tap adds nothing, since the truck had already been marked.
import test_tabs { css }
import server/scenarios { becomes_true, wait }
import ./helpers/board_screen {
  big_figures, is_covered, notice, scroll_to_top, strip, tap_at, tops,
}
import ./helpers/outages { with_no_signal }
import ./helpers/quarry { open_quarry, until }
import ./main { play }
import ./marks
import ./reports
import ./shifts

const t1_was_marked = "T1 (Mon 9:08 AM) was already marked. Your tap added nothing."

test "an operator who was away is told of a repeat, until they dismiss it"
    with scenarios, test_tabs {
  set_time_limit(3m)
  play(() => {
    quarry = open_quarry()
    load = quarry.load(quarry.t1)
    until(9, 7)
    cy = with_no_signal(quarry.cy)
    tap_at(cy, "Mark in T1", 9, 8)
    _ = quarry.sam.send(Server.marks.arrived(load, :stockpile))
    is_in_another_app = each(true, false)
    if is_in_another_app { cy.hide() } else { cy.click("Reports") }
    wait(10s)
    cy.set_network(:ok)
    until(9, 15)
    if is_in_another_app { cy.show() } else { cy.click("Board") }
    expect notice(cy) == [t1_was_marked]
    cy.reload()
    expect notice(cy) == [t1_was_marked]

    cy.click("Dismiss")
    expect not cy.screen().contains("lready marked")
    cy.reload()
    expect notice(cy).is_empty() and cy.is_visible("Nothing to settle.")
    report = quarry.fran.send(Server.reports.one(quarry.day))
    expect (report.to_stockpile, report.to_crusher) == (40, 0)
  })
}

test "a repeat is still named once a later tap has got through" with scenarios, test_tabs {
  set_time_limit(3m)
  play(() => {
    quarry = open_quarry()
    (load, _) = (quarry.load(quarry.t1), quarry.load(quarry.t2))
    until(9, 7)
    cy = with_no_signal(quarry.cy)
    tap_at(cy, "Mark in T1", 9, 8)
    _ = quarry.sam.send(Server.marks.arrived(load, :stockpile))
    tap_at(cy, "Mark in T2", 9, 8, 35)
    cy.set_network(:lost_request(1000), only: quarry.t2)
    wait(30s)
    expect strip(cy) == "1 tap waiting for a signal."
    cy.set_network(:ok)
    expect becomes_true(1m, () => big_figures(cy)[0] == "65t" and not strip(cy).contains("waiting"))
    expect notice(cy) == [t1_was_marked] and cy.is_visible("Nothing to settle.")
  })
}

test "repeats share the notice with refused taps, which neither moves nor covers a line"
    with scenarios, test_tabs {
  set_time_limit(3m)
  play(() => {
    quarry = open_quarry()
    lou = with_no_signal(quarry.lou)
    (width, height) = each((320, 568), (390, 800), (1280, 800))
    lou.resize(width, height)
    lines = tops(lou)
    for truck in ["T2", "T1"] {
      lou.click("Mark out {truck}")
      wait(1s)
    }

    for truck in [quarry.t1, quarry.t2] { _ = quarry.load(truck) }
    quarry.fran.send(Server.shifts.end(quarry.day, "", none))
    wait(1s)
    lou.click("Mark out T3")
    lou.set_network(:ok)
    expect becomes_true(1m, () => notice(lou).size == 2)
    expect notice(lou) == [
      "T3 (Mon 9:00 AM) wasn't marked. No shift was running then.",
      "T2 (Mon 9:00 AM) and T1 (Mon 9:00 AM) were already marked. Your taps added nothing.",
    ]

    scroll_to_top(lou)
    expect tops(lou) == lines and not is_covered(lou, ".trucks li, .strip")
    lou.click("Dismiss")
    expect lou.stored_keys(:unsent).is_empty()
  })
}
