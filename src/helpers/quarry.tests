// A small quarry for scenes to start from, and the calls that mark and rule on its loads.
import calls { ExportCall, Seen }
import uuid
import server/scenarios { TestClient, wait }
import ../../share/steps { Station, Step }
import ../board
import ../fleet { TruckDetails }
import ../kept_taps { KeptTap }
import ../loads
import ../marks
import ../reports
import ../rulings { Answer, Listed, NewReason, Verdict, Version }
import ../shift { Plan }
import ../shifts
import ../tally { Count }
import ../truck { Payload, TruckName }
import ./crew { as_foreman, invited }

// This asks for 2 tonnes a minute.
pub const day_plan = Plan { name: "Day", target: 960, hours: 8.0, haul_minutes: 10 }
pub const night_plan = Plan { name: "Night", target: 600, hours: 10.0, haul_minutes: 20 }

// Fran is the foreman, Lou is on the loader, Cy is at the crusher and Sam is at the stockpile. The
// day shift has just started. T1 carries 40 tonnes, T2 25 and T3 7, so that no two sums are alike.
pub data Quarry {
  fran: TestClient,
  lou: TestClient,
  cy: TestClient,
  sam: TestClient,
  t1: Text,
  t2: Text,
  t3: Text,
  day: Text,
}

pub fn open_quarry() -> Quarry {
  fran = as_foreman()
  Quarry {
    lou: invited("Lou", :loader).0,
    cy: invited("Cy", :crusher).0,
    sam: invited("Sam", :stockpile).0,
    t1: add_truck(fran, "T1", 40),
    t2: add_truck(fran, "T2", 25),
    t3: add_truck(fran, "T3", 7),
    day: fran.send(Server.shifts.start(day_plan)),
    fran,
  }
}

pub fn add_truck(foreman: TestClient, name: TruckName, payload: Payload) -> Text {
  foreman.send(Server.fleet.add(TruckDetails { name, payload }))
}

// Waits until that time on the scene's first day.
pub fn until(hour: Int, minute: Int, second: Int = 5) {
  time_of_day = Duration.from_ms(Clock.now().ms() % 86_400_000)
  wait(1h * hour + 1m * minute + 1s * second - time_of_day)
}

// Lou marks a truck whose latest load is `after`. This returns the new load's id.
pub fn Quarry.load(self, truck_id: Str, after: Text? = none) -> Text {
  receipt = @lou.send(Server.marks.loaded(truck_id, after))
  expect receipt.is_new
  receipt.load_id
}

pub fn Quarry.crush(self, load_id: Str) {
  expect @cy.send(Server.marks.arrived(load_id, :crusher)).is_new
}

// Cy marks in a truck that Lou hasn't marked out. This returns the new query's id.
pub fn Quarry.crush_unloaded(self, truck_id: Str, after: Text? = none) -> Text {
  receipt = @cy.send(Server.marks.arrived_unloaded(truck_id, after, :crusher))
  expect receipt.is_new
  receipt.load_id
}

pub fn kept_tap(truck_id: Str, station: Station, waited: Duration) -> KeptTap {
  KeptTap { id: uuid.v4(Random.bytes(16)), truck_id, station, waited }
}

// The call that a foreman's page would make, if it showed the load as it is now.
pub fn ruling(
  quarry: Quarry,
  load_id: Str,
  verdict: Verdict,
  reason: NewReason,
  despite: List<Text> = [],
) -> ExportCall<()> {
  Server.rulings.rule(
    Seen.of(Version { load_id, entries: quarry.steps(load_id).size }),
    verdict,
    reason,
    despite,
  )
}

// The call that a foreman's page would make, if it listed these loads as they are now.
pub fn ruling_on_several(
  quarry: Quarry,
  ids: [Text],
  verdict: Verdict,
  reason: NewReason,
  despite: List<Text> = [],
) -> ExportCall<Answer> {
  var listed = Map<Text, Listed>()
  for id in ids {
    listed[id] = Listed { entries: quarry.steps(id).size, despite }
  }

  Server.rulings.rule_on_several(listed, verdict, reason)
}

// Lou marks nothing, and Cy marks all three trucks in at 9:10, 9:30 and 9:50. These are the nine
// queries, oldest first.
pub fn flat_phone(quarry: Quarry) -> List<Text> {
  var ids = List<Text>()
  for minute in [10, 30, 50] {
    until(9, minute)
    for truck in [quarry.t1, quarry.t2, quarry.t3] {
      ids.push(quarry.crush_unloaded(truck, after: ids.get(ids.size - 3)))
    }
  }

  ids
}

// Returns two queries on T1, the first with only Lou's mark and the second with only Cy's.
pub fn queried_pair(quarry: Quarry) -> List<Text> {
  first = quarry.load(quarry.t1)
  quarry.crush(first)
  quarry.cy.send(Server.marks.wrong_truck(first))
  [first, quarry.crush_unloaded(quarry.t1, after: first)]
}

pub fn Quarry.steps(self, load_id: Str) -> List<Step> {
  @fran.send(Server.loads.one(load_id)).history.map(entry => entry.step)
}

// A shift's loads, in the order that the server heard of them.
pub fn Quarry.load_ids(self, shift_id: Str) -> List<Text> {
  @fran.send(Server.reports.log(shift_id)).map(row => row.id)
}

pub fn line_counts(quarry: Quarry, ids: [Text]) -> List<Int> {
  ids.map(id => quarry.steps(id).size)
}

pub fn queried(quarry: Quarry) -> Count { quarry.sam.send(Server.loads.queries()).count }

pub fn delivered(quarry: Quarry) -> Int? {
  quarry.lou.send(Server.board.current())?.figures.delivered.tonnes
}
