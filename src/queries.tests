// Scenes about the queries column, and the foreman's dialog.
import test_tabs { css }
import server/scenarios { becomes_true, wait }
import ../share/steps { Step }
import ./helpers/board_screen { big_figures, queries }
import ./helpers/crew { invited }
import ./helpers/quarry { night_plan, open_quarry, ruling }
import ./helpers/ruling_dialogs { rule_by_form, to_crusher, to_void }
import ./main { play }
import ./marks
import ./shifts

test "the foreman settles a query, and everyone sees the tonnes and the reason"
    with scenarios, test_tabs {
  play(() => {
    quarry = open_quarry()
    first = quarry.load(quarry.t1)
    wait(20m)
    _ = quarry.load(quarry.t1, after: first)
    (fran, lou) = (quarry.fran.open_tab("/"), quarry.lou.open_tab("/"))
    expect queries(lou)
      == ["T1, 40 t, Mon 9:00 AM Loaded again at 9:20 AM, with no arrival marked."]
    expect lou.count(css("aside button")) == 0 and big_figures(lou) == ["0t", "40t", "−40t"]

    fran.click("Settle T1, 40 t, Mon 9:00 AM")
    rule_by_form(fran, "Delivered to the stockpile", " ")
    expect fran.is_visible("Give a reason, in up to 200 characters.")
    rule_by_form(fran, "Delivered to the stockpile", "Sam saw it")
    expect becomes_true(3s, () => lou.is_visible("Nothing to settle."))
    expect big_figures(lou) == ["40t", "40t", "0t"]
    expect lou.texts(css(".rulings p"))
      == ["Fran settled it as delivered to the stockpile: Sam saw it"]
  })
}

test "the column has the newest queries from any shift, and links to the rest"
    with scenarios, test_tabs {
  play(() => {
    quarry = open_quarry()
    var latest = quarry.load(quarry.t3)
    for _ in 0..3 {
      wait(1m)
      latest = quarry.load(quarry.t3, after: latest)
    }

    quarry.fran.send(Server.shifts.end(quarry.day, "", night_plan))
    _ = quarry.cy.send(Server.marks.arrived_unloaded(quarry.t1, none, :crusher))
    quarry.lou.send(Server.marks.wrong_truck(quarry.load(quarry.t2)))
    tab = quarry.sam.open_tab("/")
    expect queries(tab) == [
      "T2, 25 t, Mon 9:03 AM Lou says that it was the wrong truck.",
      "T1, 40 t, Mon 9:03 AM Tipped at the crusher, with no loading marked.",
      "T3, 7 t, Mon 9:02 AM Loaded again at 9:03 AM, with no arrival marked.",
      "T3, 7 t, Mon 9:01 AM Loaded again at 9:02 AM, with no arrival marked.",
    ]

    tab.click("See all 5 queries")
    expect queries(tab).size == 5 and tab.has_text(css("hgroup"), "5 loads, 86 t.")
  })
}

test "the board links to the page of queries from the second one on" with scenarios, test_tabs {
  play(() => {
    quarry = open_quarry()
    _ = quarry.crush_unloaded(quarry.t1)
    fran = quarry.fran.open_tab("/")
    expect fran.count(css("a[href='/queries']")) == 0 and fran.count(css("aside input")) == 0
    _ = quarry.crush_unloaded(quarry.t2)
    expect becomes_true(3s, () => fran.is_visible("See all 2 queries"))
  })
}

test "a foreman voids a delivered load, and its page shows anyone the whole story"
    with scenarios, test_tabs {
  play(() => {
    quarry = open_quarry()
    load = quarry.load(quarry.t2)
    wait(7m)
    quarry.crush(load)
    (fran, cy) = (quarry.fran.open_tab("/loads/{load}"), quarry.cy.open_tab("/loads/{load}"))
    expect cy.texts(css("main .badge")) == ["Delivered"] and cy.count(css("main button")) == 0
    fran.click("Settle or void")
    rule_by_form(fran, to_void, "All clay")
    expect becomes_true(3s, () => cy.texts(css("main .badge")) == ["Voided"])
    expect cy.texts(css(".history li")) == [
      "Mon Mar 1, 9:00 AM Lou marked it leaving the face",
      "Mon Mar 1, 9:07 AM Cy marked it arriving at the crusher",
      "Mon Mar 1, 9:07 AM Fran voided it All clay",
    ]

    cy.click("Board")
    expect big_figures(cy)[0] == "0t"
  })
}

test "a foreman whose dialog is open while another rules is stopped, and shown why"
    with scenarios, test_tabs {
  play(() => {
    quarry = open_quarry()
    load = quarry.load(quarry.t1)
    gus = invited("Gus", :foreman).0.open_tab("/")
    gus.click("T1's latest load")
    gus.click("Settle or void")
    quarry.fran.send(ruling(quarry, load, :crusher, "I saw it"))
    wait(3s)
    rule_by_form(gus, to_void, "Never came")
    expect gus.has_text(css("dialog"), "has changed since")
      and gus.has_text(css("dialog"), "I saw it")
    expect quarry.steps(load) == [:loaded, :settled(:crusher, "I saw it")]
  })
}

test "the foreman's dialog stays open while newer queries push its load out of the column"
    with scenarios, test_tabs {
  play(() => {
    quarry = open_quarry()
    first = quarry.load(quarry.t1)
    var latest = quarry.load(quarry.t1, after: first)
    fran = quarry.fran.open_tab("/")
    fran.click("Settle T1, 40 t, Mon 9:00 AM")
    for _ in 0..4 { latest = quarry.load(quarry.t1, after: latest) }
    wait(3s)
    rule_by_form(fran, to_crusher, "Cy saw it")
    expect quarry.steps(first).last() == Step.settled(:crusher, "Cy saw it")
  })
}

test "the handover screen reminds the foreman of what's still queried" with scenarios, test_tabs {
  play(() => {
    quarry = open_quarry()
    fran = quarry.fran.open_tab("/shift")
    expect fran.count(css(".alert")) == 0
    _ = quarry.load(quarry.t2, after: quarry.load(quarry.t2))
    expect becomes_true(3s, () => fran.has_text(css(".alert"), "Still queried: 1 load, 25 t."))
    fran.click("Settle them")
    fran.click("Settle T2, 25 t, Mon 9:00 AM")
    rule_by_form(fran, to_void, "Tapped twice")
    expect fran.is_visible("Nothing to settle.")
  })
}

test "the board has the three newest rulings that were made during this shift"
    with scenarios, test_tabs {
  play(() => {
    quarry = open_quarry()
    var latest: Text? = none
    for number in 1..=4 {
      load = quarry.load(quarry.t1, after: latest)
      quarry.fran.send(ruling(quarry, load, :void, "Reason {number}"))
      latest = load
    }

    tab = quarry.lou.open_tab("/")
    expect tab.texts(css(".rulings q")) == ["Reason 4", "Reason 3", "Reason 2"]
    quarry.fran.send(Server.shifts.end(quarry.day, "", night_plan))
    expect becomes_true(3s, () => tab.count(css(".rulings")) == 0)
  })
}
