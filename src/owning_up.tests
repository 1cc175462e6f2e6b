// Scenes in which an operator says that they tapped the wrong truck.
import test_tabs { BrowserTab, css }
import server/scenarios { TestClient, wait }
import ./helpers/board_screen { big_figures, strip }
import ./helpers/crew { id_of, invited }
import ./helpers/quarry { Quarry, night_plan, open_quarry, ruling }
import ./board
import ./fleet
import ./loads
import ./main { play }
import ./marks
import ./people
import ./shifts

// This leaves the list open, if there is one.
fn offered(tab: BrowserTab) -> List<Text> {
  if not tab.is_visible("Wrong truck?") { return [] }
  tab.click("Wrong truck?")
  tab.texts(css("dialog li"))
}

test "an operator can own up to a mark before their last, even after a reload"
    with scenarios, test_tabs {
  play(() => {
    quarry = open_quarry()
    (first, _) = (quarry.load(quarry.t1), quarry.load(quarry.t2))
    wait(8m)
    cy = quarry.cy.open_tab("/")
    cy.click("Mark in T1")
    cy.click("Mark in T2")
    expect big_figures(cy)[0] == "65t"
    cy.reload()
    wait(4m + 30s)
    expect offered(cy) == ["T2, marked in at 9:08 AM", "T1, marked in at 9:08 AM"]
    expect offered(quarry.sam.open_tab("/")).is_empty()

    cy.click("T1, marked in at 9:08 AM")
    cy.click("Yes, wrong truck")
    expect strip(cy) == "T1 has gone to the foreman as a query."
    expect big_figures(cy)[0] == "25t" and cy.count(css(".queries li")) == 1
    expect quarry.steps(first) == [:loaded, :tipped(:crusher), :mistapped]
    wait(90s)
    expect not cy.is_visible("Wrong truck?")
  })
}

test "a mark is offered for its whole five minutes, and to nobody else at that station"
    with scenarios, test_tabs {
  play(() => {
    quarry = open_quarry()
    di = invited("Di", :crusher).0
    load = quarry.load(quarry.t1)
    quarry.crush(load)
    _ = quarry.load(quarry.t1, after: load)
    expect offered(di.open_tab("/")).is_empty()
    expect di.send(Server.marks.wrong_truck(load)) fails e and e.kind is :forbidden

    cy = quarry.cy.open_tab("/")
    wait(299s)
    expect offered(cy) == ["T1, marked in at 9:00 AM"]
    wait(4s)
    expect cy.count(css("dialog li")) == 0 and cy.has_text(css("dialog"), "Ask the foreman")
  })
}

test "the question goes with its mark, and doesn't pass to the next in the list"
    with scenarios, test_tabs {
  play(() => {
    quarry = open_quarry()
    (first, second) = (quarry.load(quarry.t1), quarry.load(quarry.t2))
    lou = quarry.lou.open_tab("/")
    lou.click("Wrong truck?")
    lou.click("T2, marked out at 9:00 AM")
    quarry.crush(second)
    wait(3s)
    expect not lou.is_visible("Yes, wrong truck")
    expect lou.screen().contains("changed before you could answer “Did you tap T2 by mistake")
    expect quarry.steps(first) == [:loaded] and quarry.steps(second).size == 2
  })
}

test "someone who leaves their station is offered nothing, and keeps their board"
    with scenarios, test_tabs {
  play(() => {
    quarry = open_quarry()
    lou = quarry.lou.open_tab("/")
    lou.click("Mark out T1")
    quarry.fran.send(Server.people.set_role(id_of(quarry.fran, "Lou"), :viewer))
    wait(5s)
    expect lou.texts(css("button")) == ["Sign out"] and big_figures(lou)[1] == "40t"
  })
}

type Event = loading | arrival | other_arrival | settling | pause | handover

// Returns the load that was marked, if one was. A pause is 49 seconds, so six are just in time.
fn make(quarry: Quarry, event: Event, truck: Int) -> Text? {
  shown = quarry.lou.send(Server.board.current()) else panic("a shift has been started")
  line = shown.trucks[truck]
  match (event, line.latest_load) {
    (:pause, _) => wait(49s)
    (:handover, _) => quarry.fran.send(Server.shifts.end(shown.shift.id, "", night_plan))
    (:settling, some(id)) => quarry.fran.send(ruling(quarry, id, :crusher, "I saw it tip"))
    (:arrival, some(id)) if line.trip is :on_road(_) =>
      return quarry.cy.send(Server.marks.arrived(id, :crusher)).load_id
    (:other_arrival, some(id)) if line.trip is :on_road(_) =>
      return quarry.sam.send(Server.marks.arrived(id, :stockpile)).load_id
    else => return quarry.load(line.id, after: line.latest_load)
  }

  none
}

// Tries each load in turn, and returns the truck and the minute of each mark that was accepted.
fn own_up_to_all(operator: TestClient, load_ids: [Text]) -> List<(Text, Text)> {
  var accepted = List<(Text, Text)>()
  for id in load_ids {
    load = operator.send(Server.loads.one(id))
    operator.send(Server.marks.wrong_truck(id)) catch _ { continue }
    accepted.push((load.truck, "{"{load.latest.at}"[12..16]} AM"))
  }

  accepted
}

test "each operator is offered just the marks that the server lets them own up to, newest first" (
  events: [(Event, u8); 40],
) with scenarios, test_tabs {
  set_time_limit(5m)
  play(() => {
    quarry = open_quarry()
    var newest_first = List<Text>()
    for (event, truck) in events {
      id = make(quarry, event, truck % 3) else continue
      newest_first.retain(other => other != id)
      newest_first.insert(0, id)
    }

    quarry.fran.send(Server.fleet.set_parked(quarry.t1, true))
    for operator in [quarry.lou, quarry.cy, quarry.sam] {
      marks = offered(operator.open_tab("/"))
        .map(mark => (Text(mark.cut(',').0), Text(mark.cut_text(" at ").1 else "")))
      expect marks == own_up_to_all(operator, newest_first)
    }
  })
}
