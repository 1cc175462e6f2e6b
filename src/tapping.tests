// Scenes in which operators use the board.
import test_tabs { css }
import server/scenarios { becomes_true, wait }
import ./helpers/board_screen { big_figures, strip, trips }
import ./helpers/crew { id_of, invited }
import ./helpers/quarry { open_quarry, ruling }
import ./fleet
import ./main { play }
import ./marks
import ./people
import ./shifts

test "the loader taps a truck out, the stockpile taps it in, and it counts"
    with scenarios, test_tabs {
  play(() => {
    quarry = open_quarry()
    (lou, sam) = (quarry.lou.open_tab("/"), quarry.sam.open_tab("/"))
    expect strip(sam) == "Tap a truck as it arrives at the stockpile."
    lou.click("Mark out T2")
    expect strip(lou) == "T2 marked as loaded at 9:00 AM."
      and big_figures(lou) == ["0t", "25t", "0t"]
    wait(6m + 5s)
    expect strip(lou) == "Tap a truck as it leaves the face."
    sam.click("Mark in T2")
    expect strip(sam) == "T2 marked as arrived at 9:06 AM."
    expect becomes_true(3s, () => big_figures(lou) == ["25t", "0t", "+13t"])
    expect trips(lou)[1] == "Tipped 9:06 AM at the stockpile"
  })
}

test "each person is offered only their own station's buttons" with scenarios, test_tabs {
  play(() => {
    quarry = open_quarry()
    people = [quarry.lou, quarry.cy, quarry.fran, invited("Vi", :viewer).0]
    tabs = people.map(person => person.open_tab("/"))
    expect tabs.map(tab => tab.texts(css(".mark")).join(" "))
      == ["Mark out Mark out Mark out", "Mark in Mark in Mark in", "", ""]

    quarry.fran.send(Server.people.set_role(id_of(quarry.fran, "Lou"), :crusher))
    expect becomes_true(5s, () => tabs[0].is_visible("Mark in T1"))
  })
}

test "the second person to tap an arrival is told who was first" with scenarios, test_tabs {
  play(() => {
    quarry = open_quarry()
    _ = quarry.load(quarry.t1)
    (cy, di) = (quarry.cy.open_tab("/"), invited("Di", :crusher).0.open_tab("/"))

    // Di either taps first on a slow connection, or taps after her screen has caught up.
    is_slow = each(true, false)
    if is_slow {
      di.set_network(:late_request(1s))
      di.click("Mark in T1")
    }

    cy.click("Mark in T1")
    wait(5s)
    if not is_slow { di.click("Mark in T1") }
    expect strip(di) == "Cy already marked T1 at 9:00 AM, so your tap added nothing."
    expect big_figures(di) == ["40t", "0t", "+40t"] and not di.is_visible("Wrong truck?")
  })
}

test "a tap counts once, whatever the network does" with scenarios, test_tabs {
  play(() => {
    quarry = open_quarry()
    lou = quarry.lou.open_tab("/")
    lou.set_network(each(:lost_request(1), :lost_reply(1), :repeat(5s)))
    lou.double_click("Mark out T1")
    wait(45s)
    expect strip(lou) == "T1 marked as loaded at 9:00 AM." and lou.count(css("dialog")) == 0
    expect big_figures(lou) == ["0t", "40t", "0t"]
  })
}

test "a tap that would make a query asks first" with scenarios, test_tabs {
  play(() => {
    quarry = open_quarry()
    first = quarry.load(quarry.t1)
    (lou, cy) = (quarry.lou.open_tab("/"), quarry.cy.open_tab("/"))
    lou.click("Mark out T1")
    lou.click("Cancel")
    expect quarry.steps(first) == [:loaded]
    wait(1s)
    lou.click("Mark out T1")
    lou.click("Yes, it's a new load")
    expect quarry.steps(first) == [:loaded, :loaded_again]

    wait(1s)
    cy.click("Mark in T2")
    cy.click("Yes, it has tipped")
    expect strip(cy) == "T2 has gone to the foreman as a query."
    expect big_figures(cy) == ["0t", "40t", "0t"]
  })
}

test "a yes is about the trip that was asked about, and not one that began since"
    with scenarios, test_tabs {
  play(() => {
    quarry = open_quarry()
    first = quarry.load(quarry.t1)
    lee = invited("Lee", :loader).0.open_tab("/")
    lee.click("Mark out T1")
    second = quarry.load(quarry.t1, after: first)
    wait(5s)
    lee.click("Yes, it's a new load")
    expect strip(lee).starts_with("Lou already marked T1") and quarry.steps(second) == [:loaded]
  })
}

test "an operator who taps the wrong truck sends it to the foreman" with scenarios, test_tabs {
  play(() => {
    quarry = open_quarry()
    lou = quarry.lou.open_tab("/")
    lou.click("Mark out T1")
    lou.click("Wrong truck?")
    lou.click("T1, marked out at 9:00 AM")
    lou.click("Yes, wrong truck")
    expect strip(lou) == "T1 has gone to the foreman as a query."
    expect trips(lou)[0] == "Last load queried" and big_figures(lou)[1] == "0t"
  })
}

test "an hour after a shift, only a truck that's on the road can be tapped, and only in"
    with scenarios, test_tabs {
  play(() => {
    quarry = open_quarry()
    _ = quarry.load(quarry.t2)
    quarry.fran.send(Server.shifts.end(quarry.day, "", none))
    wait(1h)
    (lou, cy) = (quarry.lou.open_tab("/"), quarry.cy.open_tab("/"))
    expect lou.is_disabled("Mark out T1") and lou.is_disabled("Mark out T2")
    expect strip(lou) == "Nothing can be loaded until the foreman starts a shift."
    expect cy.is_disabled("Mark in T1")
    cy.click("Mark in T2")
    expect big_figures(cy) == ["25t", "0t", "−935t"]
  })
}

test "someone who taps an arrival minutes after another is told of the first"
    with scenarios, test_tabs {
  play(() => {
    quarry = open_quarry()
    quarry.crush(quarry.load(quarry.t1))
    wait(3m)
    sam = quarry.sam.open_tab("/")
    sam.click("Mark in T1")
    expect sam.has_text(css("dialog"), "Cy marked it in at 9:00 AM")
    sam.click("Yes, it has tipped")
    expect big_figures(sam)[0] == "40t" and sam.count(css(".queries li")) == 1
  })
}

test "a tap just after the foreman has settled that arrival is told of the first"
    with scenarios, test_tabs {
  play(() => {
    quarry = open_quarry()
    load = quarry.cy.send(Server.marks.arrived_unloaded(quarry.t1, none, :crusher)).load_id
    quarry.fran.send(ruling(quarry, load, :crusher, "Asked the driver"))
    sam = quarry.sam.open_tab("/")
    sam.click("Mark in T1")
    expect strip(sam) == "Cy already marked T1 at 9:00 AM, so your tap added nothing."
    expect big_figures(sam)[0] == "40t" and sam.count(css(".queries li")) == 0
  })
}

test "a tap just after the foreman has settled a truck that was on the road is told of that"
    with scenarios, test_tabs {
  play(() => {
    quarry = open_quarry()
    load = quarry.load(quarry.t1)
    wait(8m)
    quarry.fran.send(ruling(quarry, load, :crusher, "I saw it tip"))
    wait(10s)
    cy = quarry.cy.open_tab("/")
    cy.click("Mark in T1")
    expect strip(cy) == "Fran already marked T1 at 9:08 AM, so your tap added nothing."
    expect big_figures(cy)[0] == "40t" and cy.count(css(".queries li")) == 0
  })
}

test "a second tap of a parked truck's last arrival doesn't land on the next truck"
    with scenarios, test_tabs {
  play(() => {
    quarry = open_quarry()
    (last, other) = (quarry.load(quarry.t1), quarry.load(quarry.t2))
    quarry.fran.send(Server.fleet.set_parked(quarry.t1, true))
    sam = quarry.sam.open_tab("/")
    quarry.crush(last)
    wait(1s)
    sam.click(css(".trucks li:first-child button"))
    expect quarry.steps(other) == [:loaded]
    expect strip(sam) == "Cy already marked T1 at 9:00 AM, so your tap added nothing."
  })
}

test "on a phone, the whole line is the button, and no tap moves the lines"
    with scenarios, test_tabs {
  play(() => {
    quarry = open_quarry()
    lou = quarry.lou.open_tab("/")
    lou.resize(360, 740)
    lines = lou.bounding_boxes(css(".trucks li"))
    lou.point_at(css(".trucks li:nth-child(2)"), 10.0, 20.0)
    lou.pointer_down()
    lou.pointer_up()
    expect becomes_true(3s, () => strip(lou) == "T2 marked as loaded at 9:00 AM.")
    quarry.lou.send(Server.marks.wrong_truck(quarry.load(quarry.t1)))
    expect becomes_true(3s, () => lou.is_visible("1 query"))
    expect lou.bounding_boxes(css(".trucks li")) == lines
      and not lou.overflows_horizontally(css("html"))
  })
}
