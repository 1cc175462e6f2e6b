// Scenes that measure the trucks' lines, which mustn't move while operators are aiming at them.
import test_tabs { css }
import server/scenarios { becomes_true, wait }
import ./helpers/board_screen { is_covered, look_again, scroll_to_top, tops }
import ./helpers/crew { invited }
import ./helpers/quarry { add_truck, open_quarry }
import ./main { play }
import ./marks
import ./truck { TruckName }

test "on a phone, the answer to a tap on a truck with a long name doesn't move the lines"
    with scenarios, test_tabs {
  play(() => {
    quarry = open_quarry()
    _ = quarry.load(add_truck(quarry.fran, "Komatsu HD785 07", 91))
    cy = quarry.cy.open_tab("/")
    cy.resize(360, 740)
    lines = tops(cy)
    cy.click("Mark in Komatsu HD785 07")
    expect becomes_true(3s, () => cy.is_visible("Wrong truck?"))
    expect tops(cy) == lines
  })
}

test "on any screen, nothing that the board comes to say during a shift moves the lines"
    with scenarios, test_tabs {
  set_time_limit(5m)
  play(() => {
    quarry = open_quarry()
    (truck, mark_in) = (add_truck(quarry.fran, "Komatsu HD785 07", 500), "Mark in Komatsu HD785 07")
    (di, _) = invited("Diamantina-Featherstonehaugh", :crusher)
    cy = quarry.cy.open_tab("/")
    cy.resize(each(320, 360, 412, 600, 768, 1024), 900)
    lines = tops(cy)

    first = quarry.load(truck)
    look_again(cy, 1m, "On the road 1 min")
    expect tops(cy) == lines
    look_again(cy, 3h, "Overdue by 2 h 51 min")
    expect tops(cy) == lines

    cy.click(mark_in)
    expect becomes_true(3s, () => cy.is_visible("Wrong truck?"))
    expect tops(cy) == lines

    second = quarry.load(truck, after: quarry.load(truck, after: first))
    _ = di.send(Server.marks.arrived(second, :crusher))
    look_again(cy, 1s, "Loaded again")
    cy.click(mark_in)
    expect becomes_true(3s, () => cy.has_text(css(".strip"), "your tap added nothing"))
    expect tops(cy) == lines

    look_again(cy, 6h, "Past its planned end")
    expect tops(cy) == lines
  })
}

test "on any screen, losing the signal and keeping taps neither moves nor covers a line"
    with scenarios, test_tabs {
  set_time_limit(5m)
  play(() => {
    quarry = open_quarry()
    for i in 0..9 {
      _ = add_truck(quarry.fran, TruckName("Komatsu HD785 0{i}"), 91)
    }

    (lou, mark_out) = (quarry.lou.open_tab("/"), "Mark out Komatsu HD785 00")
    (width, height) = each((320, 568), (360, 740), (740, 360), (900, 700), (1920, 1080))
    lou.resize(width, height)
    lines = lou.bounding_boxes(css(".trucks li"))

    // The first tap is tried for a while, and then the signal goes.
    lou.set_network(:lost_request(1000))
    for _ in 0..2 {
      lou.click(mark_out)
      scroll_to_top(lou)
      for pause in [6s, 10s] {
        wait(pause)
        expect lou.bounding_boxes(css(".trucks li")) == lines and not is_covered(lou, ".trucks li")
      }

      lou.set_network(:offline)
    }

    expect lou.texts(css(".waiting")) == ["2 waiting"] and lou.count(css(".no-signal")) == 1
    expect not lou.overflows_horizontally(css("html"))
  })
}
