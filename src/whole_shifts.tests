// Plays generated shifts against the server and against a plain list of trips, and compares the
// board with that list after every move.
import server/scenarios { wait }
import ../share/steps { Status }
import ./board
import ./main { play }
import ./marks
import ./quarry { Quarry, open_quarry }
import ./rulings { Verdict, ruling }
import ./shifts { day_plan }

type TruckNumber = Int where 0 <= it <= 2

// A `u8` picks any trip so far, however old, as a screen that's behind might.
type Move =
  | load(TruckNumber)
  | arrive(u8)
  | arrive_unloaded(TruckNumber)
  | rule(u8, Verdict)
  | hand_over

data Trip { id: Text, truck: Int, shift: Text, status: Status }
data Model { trips: List<Trip> = [], shift: Text }

const payloads = [40, 25, 7]

fn Model.latest(self, truck: Int) -> Trip? { @trips.last_where(trip => trip.truck == truck) }

fn Model.tonnes(self, status: Status, shift: Text? = none) -> Int {
  trips = @trips.filter(trip => trip.status == status and (shift is none or trip.shift == shift))
  trips.sum(trip => payloads[trip.truck])
}

// Counts back from the newest, since small numbers are the ones that are drawn most.
fn Model.pick(self, number: u8) -> Int? {
  if @trips.is_empty() { none } else { @trips.size - 1 - Int(number) % @trips.size }
}

fn Model.make(edit self, quarry: Quarry, move: Move) {
  truck_ids = [quarry.t1, quarry.t2, quarry.t3]
  match move {
    :load(truck) => {
      id = quarry.load(truck_ids[truck], after: @latest(truck)?.id)
      for edit trip in @trips {
        if trip.truck == truck and trip.status is :on_road { trip.status = :queried }
      }

      @trips.push(Trip { id, truck, shift: @shift, status: :on_road })
    }
    :arrive(number) => {
      i = @pick(number) else return
      _ = quarry.cy.post_call(Server.marks.arrived(@trips[i].id, :crusher))
      _ = quarry.sam.post_call(Server.marks.arrived(@trips[i].id, :stockpile))
      if @trips[i].status is :on_road { @trips[i].status = :delivered }
    }
    :arrive_unloaded(truck) => {
      wait(3m)
      tap = Server.marks.arrived_unloaded(truck_ids[truck], @latest(truck)?.id, :crusher)
      if @latest(truck)?.status == Status.on_road {
        expect quarry.cy.send(tap) fails _
        return
      }

      @trips.push(Trip { id: quarry.cy.send(tap).load_id, truck, shift: @shift, status: :queried })
      expect not quarry.cy.send(tap).is_new
    }
    :rule(number, verdict) => {
      i = @pick(number) else return
      quarry.fran.send(ruling(quarry, @trips[i].id, verdict, "Asked the driver"))
      @trips[i].status = if verdict is :void { :voided } else { :delivered }
    }
    :hand_over => {
      quarry.fran.send(Server.shifts.end(@shift, "", none))
      @shift = quarry.fran.send(Server.shifts.start(day_plan))
    }
  }
}

test "whatever the crew does, the board agrees with a plain list of trips" (moves: [Move; 30])
    with scenarios {
  set_time_limit(5m)
  play(() => {
    quarry = open_quarry()
    var model = Model { shift: quarry.day }
    for move in moves {
      model.make(quarry, move)
      shown = quarry.lou.send(Server.board.current()) else panic("a shift has been started")
      expect shown.figures.delivered.tonnes == model.tonnes(:delivered, shift: model.shift)
      expect shown.figures.on_road.tonnes == model.tonnes(:on_road)
      expect shown.queries.count.tonnes == model.tonnes(:queried)
      expect shown.trucks.map(line => line.trip is :on_road(_))
        == [0, 1, 2].map(truck => model.latest(truck)?.status == Status.on_road)
    }

    for trip in model.trips { expect quarry.steps(trip.id).last()?.status() == trip.status }
  })
}
