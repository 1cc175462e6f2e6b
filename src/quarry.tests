// A small quarry for scenes to start from.
import server/scenarios { TestClient }
import ../share/steps { Step }
import ./account { as_foreman }
import ./fleet { add_truck }
import ./people { invited }
import ./shifts { day_plan }
import ./marks
import ./loads
import ./reports

// Fran is the foreman, Lou is on the loader, Cy is at the crusher and Sam is at the stockpile. The
// day shift has just started. T1 carries 40 tonnes, T2 25 and T3 7, so that no two sums are alike.
pub data Quarry {
  fran: TestClient,
  lou: TestClient,
  cy: TestClient,
  sam: TestClient,
  t1: Text,
  t2: Text,
  t3: Text,
  day: Text,
}

pub fn open_quarry() -> Quarry {
  fran = as_foreman()
  Quarry {
    lou: invited("Lou", :loader).0,
    cy: invited("Cy", :crusher).0,
    sam: invited("Sam", :stockpile).0,
    t1: add_truck(fran, "T1", 40),
    t2: add_truck(fran, "T2", 25),
    t3: add_truck(fran, "T3", 7),
    day: fran.send(Server.shifts.start(day_plan)),
    fran,
  }
}

// Lou marks a truck whose latest load is `after`. This returns the new load's id.
pub fn Quarry.load(self, truck_id: Str, after: Text? = none) -> Text {
  receipt = @lou.send(Server.marks.loaded(truck_id, after))
  expect receipt.is_new
  receipt.load_id
}

pub fn Quarry.crush(self, load_id: Str) {
  expect @cy.send(Server.marks.arrived(load_id, :crusher)).is_new
}

// Cy marks in a truck that Lou hasn't marked out. This returns the new query's id.
pub fn Quarry.crush_unloaded(self, truck_id: Str, after: Text? = none) -> Text {
  receipt = @cy.send(Server.marks.arrived_unloaded(truck_id, after, :crusher))
  expect receipt.is_new
  receipt.load_id
}

pub fn Quarry.steps(self, load_id: Str) -> List<Step> {
  @fran.send(Server.loads.one(load_id)).history.map(entry => entry.step)
}

// A shift's loads, in the order that the server heard of them.
pub fn Quarry.load_ids(self, shift_id: Str) -> List<Text> {
  @fran.send(Server.reports.log(shift_id)).map(row => row.id)
}
