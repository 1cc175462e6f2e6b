// Scenes in which Sam taps an arrival that has already been marked, after something else has
// happened to that truck.
import test_tabs { css }
import server/scenarios { wait }
import ./helpers/board_screen { big_figures, trips }
import ./helpers/quarry { Quarry, night_plan, open_quarry, ruling }
import ./board
import ./main { play }
import ./marks
import ./rulings { Verdict }
import ./shifts

test "a second tap of an arrival asks first, if the loader has marked the truck out in between"
    with scenarios, test_tabs {
  play(() => {
    quarry = open_quarry()
    load = quarry.load(quarry.t1)
    wait(8m)
    quarry.crush(load)
    _ = quarry.load(quarry.t1, after: load)
    wait(20s)
    sam = quarry.sam.open_tab("/")
    sam.click("Mark in T1")
    expect big_figures(sam)[0] == "40t"
    expect sam.has_text(css("dialog"), "Cy marked it in at 9:08 AM")

    // It may really be another load.
    sam.click("Yes, it's another load")
    expect big_figures(sam)[0] == "80t"
  })
}

test "a late second tap of an arrival that the loader missed is told of the first"
    with scenarios, test_tabs {
  play(() => {
    quarry = open_quarry()
    _ = quarry.cy.send(Server.marks.arrived_unloaded(quarry.t1, none, :crusher))
    wait(150s)
    sam = quarry.sam.open_tab("/")
    sam.click("Mark in T1")
    expect sam.has_text(css("dialog"), "Cy marked it in at 9:00 AM")
  })
}

type FirstMark = tipped | tipped_unloaded | settled_on_road
type Meanwhile = loading | wrong_loading | ruling(Verdict) | handover

// Returns the load, and who marked it in.
fn mark_in(quarry: Quarry, first: FirstMark) -> (Text, Text) {
  if first is :tipped_unloaded {
    return (quarry.cy.send(Server.marks.arrived_unloaded(quarry.t1, none, :crusher)).load_id, "Cy")
  }

  load = quarry.load(quarry.t1)
  if first is :tipped {
    quarry.crush(load)
    return (load, "Cy")
  }

  quarry.fran.send(ruling(quarry, load, :crusher, "I saw it tip"))
  (load, "Fran")
}

// Returns the truck's latest load afterwards. A ruling is on the load that arrived.
fn make(quarry: Quarry, event: Meanwhile, arrived: Str, latest: Text) -> Text {
  match event {
    :loading => return quarry.load(quarry.t1, after: latest)
    :wrong_loading => {
      wrong = quarry.load(quarry.t1, after: latest)
      quarry.lou.send(Server.marks.wrong_truck(wrong))
      return wrong
    }
    :ruling(verdict) => quarry.fran.send(ruling(quarry, arrived, verdict, "Asked the driver"))
    :handover => {
      shift = quarry.fran.send(Server.shifts.latest()) else panic("a shift has been started")
      quarry.fran.send(Server.shifts.end(shift.id, "", night_plan))
    }
  }

  latest
}

test "whatever happens in between, a second tap is told of the first before it can save anything" (
  first: FirstMark,
  events: List<Meanwhile>,
  is_late: Bool,
) with scenarios, test_tabs {
  set_time_limit(5m)
  play(() => {
    quarry = open_quarry()
    (arrived, name) = mark_in(quarry, first)
    var latest = copy arrived
    for event in events[..min(events.size, 5)] { latest = make(quarry, event, arrived, latest) }
    wait(if is_late { 5m } else { 90s })

    sam = quarry.sam.open_tab("/")
    (is_on_road, steps) = (trips(sam)[0].starts_with("On the road"), quarry.steps(latest))
    sam.click("Mark in T1")

    // A truck that's back on the road has had time for another trip, which takes just one tap.
    if is_late and is_on_road {
      expect quarry.steps(latest) == [:loaded, :tipped(:stockpile)]
      return
    }

    if sam.count(css("dialog")) == 1 {
      expect sam.has_text(css("dialog"), "{name} marked it in at 9:00 AM")
    } else {
      expect sam.has_text(css(".strip"), "{name} already marked T1 at 9:00 AM")
    }

    expect quarry.steps(latest) == steps
    expect quarry.sam.send(Server.board.current())?.trucks.first()?.latest_load == latest
  })
}
