// Plays generated shifts against the server and against a plain list of trips, and compares each
// answer, the board and the reports with that list. The model is written from NOTES.md, and calls
// none of the server's code.
import calls { Edit, ExportCall }
import server/scenarios { TestClient, kill, start, wait }
import ../share/steps { Station, Status, Step, TipPoint }
import ./helpers/quarry { Quarry, day_plan, kept_tap, open_quarry, ruling }
import ./board
import ./fleet { TruckDetails }
import ./kept_taps { Fate }
import ./loads
import ./main { play }
import ./marks { Receipt }
import ./reconciliation { Columns, Outcome }
import ./reports
import ./rulings { Listed, NewReason, Verdict }
import ./shift { Plan }
import ./shifts
import ./tally { Count, Tally }
import ./truck { Payload, TruckName }

type TruckNumber = Int where 0 <= it <= 2
type TripsBehind = Int where 1 <= it <= 2
type Ticks = Int where 1 <= it <= 8

// In ticks. These fall on each side of two minutes, an hour and twelve hours.
const waits = [0, 1, 2, 3, 5, 8, 13, 21, 76, 79, 80, 90, 959, 960]

// Calls take a moment, and no multiple of this falls just short of a whole minute. So the model
// can count time by its pauses alone.
const seconds_per_tick = 45

// A `u8` picks any trip so far, however old, as a screen that's behind might.
type Move =
  | load(TruckNumber)
  | load_from_behind(TruckNumber, TripsBehind)
  | arrive(u8, TipPoint)
  | arrive_unloaded(TruckNumber, TipPoint)
  | arrive_unloaded_from_behind(TruckNumber, TripsBehind)
  | kept_loading(TruckNumber, u8)
  | kept_arrival(TruckNumber, u8, TipPoint)
  | wrong_truck(u8)
  | rule(u8, Verdict)
  | list_queries(u8)  // Each bit that's set leaves some of them unticked.
  | rule_on_list(Verdict)
  | park(TruckNumber)
  | set_payload(TruckNumber, Payload)
  | pause(Ticks)
  | long_pause
  | hand_over
  | end_shift
  | restart

// `saved` is later than `second` for a kept tap. A line that `is_aside` left the state as it was.
data Line { step: Step, by: Text, second: Int, saved: Int, is_aside: Bool = false }

data Trip {
  id: Text,
  truck: Int,
  shift: Text,
  tonnes: Int,
  began_parked: Bool,
  began_between_shifts: Bool,
  status: Status,
  lines: List<Line>,
  arrival: Line? = none,
  came_in: Line? = none,  // That mark, or a ruling that took it off the road as delivered.
  is_mistapped: Bool = false,
}

data ModelTruck { id: Text, name: Text, payload: Payload, is_parked: Bool = false }
data ModelShift { id: Text, second: Int, is_running: Bool = true, end_second: Int = 0 }

data Model {
  trucks: List<ModelTruck>,
  shifts: List<ModelShift>,
  trips: List<Trip> = [],
  second: Int = 0,
  listed: Map<Text, Listed> = Map(),  // The queries that Fran has ticked, as they were shown.
}

fn Model.shift(self) -> ModelShift { @shifts[@shifts.size - 1] }

// A truck's trips, with the one that its line shows last.
fn Model.by_last_mark(self, truck: Int) -> List<Trip> {
  @trips.filter(trip => trip.truck == truck).sorted_by(trip => {
    (trip.status is :on_road, trip.lines.filter(is_mark).map(line => line.second).max() else 0)
  })
}

fn Model.latest(self, truck: Int) -> Trip? { @by_last_mark(truck).last() }

fn is_mark(line: Line) -> Bool {
  line.by != "Fran" and line.step is not :loaded_again | :mistapped
}

// The marks that weren't called wrong taps.
fn Trip.marks(self) -> List<Line> {
  var marks = List<Line>()
  for line in @lines {
    if is_mark(line) { marks.push(line) }
    if line.step is :mistapped { _ = marks.pop() }
  }

  marks
}

fn Trip.loading(self) -> Line? {
  @lines.first_where(line => is_mark(line) and line.by == "Lou")
}

fn Trip.first_marked(self) -> Int { @marks().map(it => it.second).min() else @lines[0].second }

// The load that a screen has for a truck, if it has missed this many of that truck's trips.
fn Model.seen(self, truck: Int, behind: Int) -> Text? {
  @by_last_mark(truck).reversed().get(behind)?.id
}

// Counts back from the newest, since small numbers are the ones that are drawn most.
fn Model.pick(self, number: u8) -> Int? {
  if @trips.is_empty() { none } else { @trips.size - 1 - Int(number) % @trips.size }
}

fn Model.record(edit self, i: Int, step: Step, by: Str, status: Status) {
  @add_line(i, Line { step, by, second: @second, saved: @second }, status)
}

fn Model.add_line(edit self, i: Int, line: Line, status: Status) {
  step = line.step
  edit trip = @trips[i]
  if step is :mistapped and trip.last_line().by != "Lou" { trip.came_in = none }
  if trip.status is :on_road and step is :settled(_, _) { trip.came_in = line }
  trip.lines.push(line)
  trip.status = status
  if step is :tipped(_) | :tipped_unloaded(_) {
    trip.arrival = line
    trip.came_in = trip.came_in else line
  }

  if step is :mistapped { trip.is_mistapped = true }
}

fn Model.begin_trip(edit self, receipt: Receipt, truck: Int, step: Step, by: Str, status: Status) {
  expect receipt.is_new and (receipt.step, receipt.by) == (step, by)
  @add_trip(receipt.load_id, truck, @shift().id, is_between_shifts: not @shift().is_running)
  @record(@trips.size - 1, step, by, status)
}

fn Model.add_trip(edit self, id: Str, truck: Int, shift: Str, is_between_shifts: Bool) {
  @trips.push(Trip {
    id,
    truck,
    shift,
    tonnes: @trucks[truck].payload,
    began_parked: @trucks[truck].is_parked,
    began_between_shifts: is_between_shifts,
    status: :queried,
    lines: [],
  })
}

fn operator_at(quarry: Quarry, point: TipPoint) -> (TestClient, Text) {
  if point is :crusher { (quarry.cy, "Cy") } else { (quarry.sam, "Sam") }
}

fn expect_refusal<T: Owned + Copy>(client: TestClient, call: ExportCall<T>, words: Str) {
  expect client.send(call) fails e and e.message.contains(words)
}

fn expect_repeat(receipt: Receipt, trip: Trip, of: Line) {
  expect not receipt.is_new
    and (receipt.load_id, receipt.step, receipt.by) == (trip.id, of.step, of.by)
}

// A parked truck and an ended shift each refuse a loading. The foreman then puts that right, or
// most generated moves would be refusals.
fn Model.clear_the_way(edit self, quarry: Quarry, truck: Int, tap: ExportCall<Receipt>) {
  if @trucks[truck].is_parked {
    expect_refusal(quarry.lou, tap, "is parked")
    quarry.fran.send(Server.fleet.set_parked(@trucks[truck].id, false))
    @trucks[truck].is_parked = false
  }

  if not @shift().is_running {
    expect_refusal(quarry.lou, tap, "No shift is running")
    @hand_over(quarry)
  }
}

fn Model.load(edit self, quarry: Quarry, truck: Int, behind: Int) {
  tap = Server.marks.loaded(@trucks[truck].id, @seen(truck, behind))
  if behind > 0 and @latest(truck) is some(trip) {
    if trip.status is not :on_road { return expect_refusal(quarry.lou, tap, "has just marked") }
    return expect_repeat(quarry.lou.send(tap), trip, trip.lines[0])
  }

  @clear_the_way(quarry, truck, tap)
  if @trips.find_where(trip => trip.truck == truck and trip.status is :on_road) is some(i) {
    @record(i, :loaded_again, "Lou", :queried)
  }

  @begin_trip(quarry.lou.send(tap), truck, :loaded, "Lou", :on_road)
}

fn Model.arrive(edit self, quarry: Quarry, i: Int, point: TipPoint) {
  (operator, name) = operator_at(quarry, point)
  trip = copy @trips[i]
  tap = Server.marks.arrived(trip.id, point)
  match trip.status {
    :on_road => {
      expect operator.send(tap).is_new
      @record(i, :tipped(point), name, :delivered)
    }
    :delivered => expect_repeat(operator.send(tap), trip, trip.delivery())
    :queried => expect_refusal(operator, tap, "now a query")
    :voided => expect_refusal(operator, tap, "has voided")
  }
}

fn Trip.last_line(self) -> Line {
  @lines.last_where(it => not it.is_aside) else panic("it has one")
}

fn Trip.delivery(self) -> Line {
  if @last_line().step is :joined(point) {
    Line { ..@lines[0], step: :tipped(point) }
  } else {
    @last_line()
  }
}

fn Model.takes_unloaded(self) -> Bool {
  @shift().is_running or @second - @shift().end_second < 3600
}

fn Model.arrive_unloaded(edit self, quarry: Quarry, truck: Int, behind: Int, point: TipPoint) {
  (operator, name) = operator_at(quarry, point)
  tap = Server.marks.arrived_unloaded(@trucks[truck].id, @seen(truck, behind), point)
  if @latest(truck) is some(trip) {
    if trip.came_in is some(mark) and @second - mark.second < 120 {
      return expect_repeat(operator.send(tap), trip, mark)
    }

    if behind > 0 or trip.status is :on_road {
      return expect_refusal(operator, tap, "has just marked")
    }
  }

  if not @takes_unloaded() {
    expect_refusal(operator, tap, "No shift is running")
    @hand_over(quarry)
  }

  @begin_trip(operator.send(tap), truck, :tipped_unloaded(point), name, :queried)
  expect not operator.send(tap).is_new
}

// A kept tap is a few seconds off a tick, and each end by its own few,
// so that it's never just at a limit or a tie.
fn Model.keep(edit self, quarry: Quarry, truck: Int, number: u8, station: Station) {
  (operator, by, step, seconds_off) = match station {
    :face => (quarry.lou, Text("Lou"), Step.loaded, 5)
    :tip(point) =>
      (operator_at(quarry, point).0, operator_at(quarry, point).1, Step.tipped(point), 10)
  }

  waited = seconds_per_tick * waits[Int(number) % waits.size] + seconds_off
  tap = Server.kept_taps.send(kept_tap(@trucks[truck].id, station, 1s * waited))
  fate = operator.send(tap).fate
  expect fate == @place(quarry, truck, Line { step, by, second: @second - waited, saved: @second })
  expect operator.send(tap).fate == fate
}

fn Model.place(edit self, quarry: Quarry, truck: Int, mark: Line) -> Fate {
  (is_loading, at) = (mark.by == "Lou", mark.second)
  running = @shifts.first_where(it => it.second <= at and (it.is_running or at < it.end_second))
  if mark.saved - at >= 12 * 3600 { return :refused(:too_old) }
  if is_loading and running is none { return :refused(:no_shift) }

  var marks = List<(Line, Int)>()
  for i, trip in @trips {
    if trip.truck == truck { marks += trip.marks().map(line => (line, i)) }
  }

  // Marks in the same tick are a moment apart, in the order that they were made.
  marks.sort_by(((line, _)) => line.second)
  if marks.any(((it, _)) => (it.by == "Lou") == is_loading and (it.second - at).abs() < 120) {
    return :repeat
  }

  next = marks.first_where(((it, _)) => it.second > at)
  neighbour = if is_loading { next } else { marks.last_where(((it, _)) => it.second < at) }
  if neighbour is some((other, i))
      and (other.by == "Lou") != is_loading
      and @trips[i].marks().size == 1
      and not @trips[i].is_mistapped
      and ((other.second - at).abs() < 3600 or @trips[i].status is :on_road) {
    @join(i, mark)
    return :marked
  }

  just_ended = @shifts.last_where(it => not it.is_running and 0 <= at - it.end_second < 3600)
  shift = (running else just_ended) else return :refused(:no_shift)
  step: Step = match mark.step {
    :tipped(point) => :tipped_unloaded(point)
    _ if @trucks[truck].is_parked => :loaded_late(:parked)
    _ if next is not none => :loaded_late(:later_mark)
    else => :loaded
  }

  if step is :loaded
      and @trips.find_where(it => it.truck == truck and it.status is :on_road) is some(i) {
    @add_line(i, Line { ..mark, step: :loaded_again }, :queried)
  }

  id = quarry.load_ids(shift.id).last() else panic("the tap has started a load")
  @add_trip(id, truck, shift.id, is_between_shifts: running is none)
  @add_line(
    @trips.size - 1,
    Line { ..mark, step },
    if step is :loaded { :on_road } else { :queried },
  )
  :marked
}

fn Model.join(edit self, i: Int, mark: Line) {
  trip = copy @trips[i]
  if trip.lines.any(it => it.by == "Fran") or trip.began_parked or trip.began_between_shifts {
    @add_line(i, Line { ..mark, is_aside: true }, trip.status)
  } else if trip.lines[0].step is :tipped_unloaded(point) {
    @add_line(i, Line { ..mark, step: :joined(point) }, :delivered)
  } else {
    @add_line(i, mark, :delivered)
  }
}

// Each operator tries, and only the one whose mark it was may get through.
fn Model.wrong_truck(edit self, quarry: Quarry, i: Int) {
  for (operator, name) in [(quarry.lou, "Lou"), (quarry.cy, "Cy"), (quarry.sam, "Sam")] {
    (tap, last) = (Server.marks.wrong_truck(@trips[i].id), @trips[i].last_line())
    if last.by != name or last.step is not :loaded | :tipped(_) | :joined(_) {
      expect_refusal(operator, tap, "isn't the last")
    } else if @second - last.saved > 300 {
      expect_refusal(operator, tap, "over five minutes old")
    } else {
      operator.send(tap)
      @record(i, :mistapped, name, :queried)
    }
  }
}

fn Model.paired_with(self, trip: Trip) -> List<Trip> {
  own = @trips.filter(it => it.truck == trip.truck).sorted_by(it => it.first_marked())
  var paired = List<Trip>()
  for i in 1..own.size {
    (earlier, later) = (own[i - 1], own[i])
    ([first], [second]) = (earlier.marks(), later.marks()) else continue
    if (first.by == "Lou") == (second.by == "Lou") { continue }
    if second.second - first.second >= 3600 { continue }
    if later.id == trip.id { paired.push(earlier) }
    if earlier.id == trip.id { paired.push(later) }
  }

  paired
}

fn Model.compare_pairs(self, quarry: Quarry, trip: Trip) {
  shown = quarry.fran.send(Server.rulings.evidence(trip.id)).paired
  paired = @paired_with(trip).filter(it => it.status is :queried | :delivered)
  expect shown.map(it => (it.id, it.history.map(line => line.step)))
    == paired.map(it => (it.id, it.lines.map(line => line.step)))
}

fn Model.rule(edit self, quarry: Quarry, i: Int, verdict: Verdict) {
  reason = NewReason.of("Ruling {@trips[i].lines.size} on trip {i}") else panic("it's short enough")
  @compare_pairs(quarry, @trips[i])
  counted = having(@paired_with(@trips[i]), :delivered).map(it => it.id)
  warnings = if verdict is :void { [] } else { counted }
  for missed in warnings {
    unwarned = ruling(quarry, @trips[i].id, verdict, reason, warnings.filter(id => id != missed))
    expect_refusal(quarry.fran, unwarned, "may be this same trip")
  }

  quarry.fran.send(ruling(quarry, @trips[i].id, verdict, reason, warnings))
  @record_ruling(i, verdict, reason)
}

fn Model.record_ruling(edit self, i: Int, verdict: Verdict, reason: NewReason) {
  match verdict {
    :crusher => @record(i, :settled(:crusher, reason), "Fran", :delivered)
    :stockpile => @record(i, :settled(:stockpile, reason), "Fran", :delivered)
    :void => @record(i, :voided(reason), "Fran", :voided)
  }
}

fn Model.list_queries(edit self, unticked: u8) {
  @listed = Map()
  for i, trip in having(@trips, :queried).reversed() {
    if (unticked >> (i % 8)) & 1 == 0 { @listed[trip.id] = Listed { entries: trip.lines.size } }
  }
}

// The list may have been shown many moves ago. Fran tries again after each refusal.
fn Model.rule_on_list(edit self, quarry: Quarry, verdict: Verdict) {
  if @listed.is_empty() { @list_queries(0) }
  reason = NewReason.of("Ruling on {@listed.size} trips") else panic("it's short enough")
  was_listed = @listed.keys().filter_map(id => @trips.first_where(it => it.id == id))
  changed = was_listed.filter(it => it.lines.size != @listed.get(it.id)?.entries).map(it => it.id)
  if not changed.is_empty() {
    answer = quarry.fran.send(Server.rulings.rule_on_several(@listed, verdict, reason))
    expect answer == :changed(changed)
  }

  ticked = having(was_listed, :queried)
  listed = Map.of(ticked, it => (it.id, Listed { entries: it.lines.size }))
  @listed = Map()
  if ticked.is_empty() { return }
  var warned = copy listed
  for trip in ticked {
    counted = @paired_with(trip).filter(it => it.status is :delivered or listed.has(it.id))
    if verdict is not :void {
      warned[trip.id] = Listed { entries: trip.lines.size, despite: counted.map(it => it.id) }
    }
  }

  unwarned = warned.keys().filter(id => warned.get(id) != listed.get(id))
  if not unwarned.is_empty() {
    answer = quarry.fran.send(Server.rulings.rule_on_several(listed, verdict, reason))
    expect answer == :unwarned(unwarned)
  }

  save = Server.rulings.rule_on_several(warned, verdict, reason)
  expect quarry.fran.send(save) is :saved
  expect quarry.fran.send(save) == :changed(warned.keys())
  for i in 0..@trips.size {
    if warned.has(@trips[i].id) { @record_ruling(i, verdict, reason) }
  }
}

fn Model.set_payload(edit self, quarry: Quarry, truck: Int, payload: Payload) {
  name = TruckName.of(@trucks[truck].name) else panic("it's short enough")
  was = TruckDetails { name, payload: @trucks[truck].payload }
  change = Edit.of(was, TruckDetails { name, payload })
  _ = quarry.fran.send(Server.fleet.update(@trucks[truck].id, change))
  @trucks[truck].payload = payload
}

fn Model.end_shift(edit self, quarry: Quarry, next: Plan?) {
  ending = Server.shifts.end(@shift().id, "", next)
  if not @shift().is_running { return expect_refusal(quarry.fran, ending, "already ended") }
  quarry.fran.send(ending)
  @shifts[@shifts.size - 1] = ModelShift { ..@shift(), is_running: false, end_second: @second }
}

fn Model.hand_over(edit self, quarry: Quarry) {
  if @shift().is_running {
    @end_shift(quarry, day_plan)
  } else {
    _ = quarry.fran.send(Server.shifts.start(day_plan))
  }

  next = quarry.fran.send(Server.shifts.latest()) else panic("a shift has been started")
  expect @shifts.all(shift => shift.id != next.id)
  @shifts.push(ModelShift { id: next.id, second: @second })
}

fn Model.pause(edit self, ticks: Int) {
  wait(1s * seconds_per_tick * ticks)
  @second += seconds_per_tick * ticks
}

fn Model.make(edit self, quarry: Quarry, move: Move) {
  match move {
    :load(truck) => @load(quarry, truck, 0)
    :load_from_behind(truck, behind) => @load(quarry, truck, behind)
    :arrive(number, point) => if @pick(number) is some(i) {
      @arrive(quarry, i, point)
      for second_point in TipPoint.all { @arrive(quarry, i, second_point) }
    }
    :arrive_unloaded(truck, point) => @arrive_unloaded(quarry, truck, 0, point)
    :arrive_unloaded_from_behind(truck, behind) => @arrive_unloaded(quarry, truck, behind, :crusher)
    :kept_loading(truck, number) => @keep(quarry, truck, number, :face)
    :kept_arrival(truck, number, point) => @keep(quarry, truck, number, :tip(point))
    :wrong_truck(number) => if @pick(number) is some(i) { @wrong_truck(quarry, i) }
    :rule(number, verdict) => if @pick(number) is some(i) { @rule(quarry, i, verdict) }
    :list_queries(unticked) => @list_queries(unticked)
    :rule_on_list(verdict) => @rule_on_list(quarry, verdict)
    :park(truck) => {
      quarry.fran.send(Server.fleet.set_parked(@trucks[truck].id, true))
      @trucks[truck].is_parked = true
    }
    :set_payload(truck, payload) => @set_payload(quarry, truck, payload)
    :pause(ticks) => @pause(ticks)
    :long_pause => @pause(76)  // Three minutes short of an hour.
    :hand_over => @hand_over(quarry)
    :end_shift => @end_shift(quarry, none)
    :restart => {
      kill()
      start([])
    }
  }
}

fn total(trips: [Trip]) -> Count {
  Count { loads: trips.size, tonnes: trips.sum(trip => trip.tonnes) }
}

fn having(trips: [Trip], status: Status) -> List<Trip> { trips.filter(it => it.status == status) }

fn Model.trips_of(self, shift: ModelShift) -> List<Trip> {
  @trips.filter(trip => trip.shift == shift.id)
}

fn Model.has_just_come_off_the_road(self, truck: Int) -> Bool {
  @trips.filter(it => it.truck == truck and not it.began_parked).any(trip => {
    @second - trip.lines[if trip.lines[0].step is :loaded { 1 } else { 0 }].saved <= 300
  })
}

fn Model.compare_board(self, quarry: Quarry) {
  shown = quarry.lou.send(Server.board.current()) else panic("a shift has been started")
  (shift, on_road) = (@shift(), having(@trips, :on_road))
  delivered = total(having(@trips_of(shift), :delivered))
  minutes_in = (@second - shift.second) / 60
  due = if shift.is_running { min(2 * minutes_in, 960) } else { 960 }
  expect shown.figures == board.Figures {
    delivered,
    on_road: total(on_road),
    carried_over: total(on_road.filter(trip => trip.shift != shift.id)).tonnes,
    due,
    lead: delivered.tonnes - due,
    is_overtime: shift.is_running and minutes_in >= 480,
  }

  expect shown.queries.count == total(having(@trips, :queried))
  expect shown.takes_unloaded == @takes_unloaded()
  parked = [0, 1, 2].filter(i => @trucks[i].is_parked)
  expect shown.parked.map(it => (it.name, it.latest_load))
    == parked.map(i => (@trucks[i].name, @latest(i)?.id))

  // Each line's name, its tonnes, the load that a tap would name, and its minutes on the road.
  var lines = List<(Text, Int, Text?, Int?)>()
  for i, truck in @trucks {
    if on_road.first_where(trip => trip.truck == i) is some(trip) {
      lines.push((truck.name, trip.tonnes, trip.id, (@second - trip.lines[0].second) / 60))
    } else if not truck.is_parked or @has_just_come_off_the_road(i) {
      lines.push((truck.name, truck.payload, @latest(i)?.id, none))
    }
  }

  expect lines == shown.trucks.map(line => {
    minutes = if line.trip is :on_road(haul) { some(haul.minutes) } else { none }
    (line.name, line.tonnes, line.latest_load, minutes)
  })
}

fn Model.compare_histories(self, quarry: Quarry) {
  for trip in @trips {
    shown = quarry.sam.send(Server.loads.one(trip.id))
    expect (shown.truck, shown.tonnes, shown.shift_id)
      == (@trucks[trip.truck].name, trip.tonnes, trip.shift)
    expect shown.history.map(it => (it.step, it.by)) == trip.lines.map(it => (it.step, it.by))
    expect shown.history.map(it => (it.got_through else it.at) - it.at)
      == trip.lines.map(it => 1s * (it.saved - it.second))
    expect shown.latest.step.status() == trip.status
    @compare_pairs(quarry, trip)
  }

  queries = quarry.sam.send(Server.loads.queries()).newest
  expect queries.map(load => load.id).sorted() == having(@trips, :queried).map(it => it.id).sorted()
}

fn tally_of(trips: [Trip]) -> Tally {
  Tally {
    on_road: total(having(trips, :on_road)),
    delivered: total(having(trips, :delivered)),
    queried: total(having(trips, :queried)),
    voided: total(having(trips, :voided)),
  }
}

fn columns_of(trips: [Trip]) -> Columns {
  Columns {
    loader: total(trips.filter(trip => trip.loading() is not none)),
    tips: total(trips.filter(trip => trip.arrival is not none)),
    counted: total(having(trips, :delivered)),
  }
}

fn Trip.went_to(self) -> TipPoint? {
  match @last_line().step {
    :tipped(point) | :tipped_unloaded(point) | :joined(point) | :settled(point, _) => point
    else => none
  }
}

fn Trip.haul_minutes(self) -> Int? { ((try @arrival).second - (try @loading()).second) / 60 }

fn Model.compare_report(self, quarry: Quarry, shift: ModelShift) {
  (report, trips) = (quarry.cy.send(Server.reports.one(shift.id)), @trips_of(shift))
  delivered = having(trips, :delivered)
  expect report.tally == tally_of(trips)
  expect report.to_crusher == total(delivered.filter(it => it.went_to() == TipPoint.crusher)).tonnes
  expect report.to_stockpile
    == total(delivered.filter(it => it.went_to() == TipPoint.stockpile)).tonnes

  expect report.reconciliation.total == columns_of(trips)
  expect report.reconciliation.lines.map(line => (line.outcome, line.columns)) == [
    (Outcome.marked_at_both_ends, columns_of(delivered.filter(it => it.last_line().by != "Fran"))),
    (:settled, columns_of(delivered.filter(it => it.last_line().by == "Fran"))),
    (:on_road, columns_of(having(trips, :on_road))),
    (:queried, columns_of(having(trips, :queried))),
    (:voided, columns_of(having(trips, :voided))),
  ]

  for hour in 0..8 {
    in_hour = delivered.filter(trip => max(0, trip.first_marked() - shift.second) / 3600 == hour)
    expect (report.hours[hour].tonnes, report.hours[hour].due) == (total(in_hour).tonnes, 120)
  }

  var by_truck = List<(Text, Count, Int?)>()
  for i, truck in @trucks {
    own = delivered.filter(trip => trip.truck == i)
    hauls = own.filter_map(trip => trip.haul_minutes()).sorted()
    if not own.is_empty() {
      by_truck.push((truck.name, total(own), hauls.get(hauls.size / 2)))
    }
  }

  expect report.trucks.map(it => (it.name, it.delivered, it.usual_minutes)) == by_truck
}

fn Model.compare_log(self, quarry: Quarry, shift: ModelShift) {
  (rows, trips) = (quarry.cy.send(Server.reports.log(shift.id)), @trips_of(shift))
  expect rows.map(row => row.id) == trips.map(trip => trip.id)
  for i, trip in trips {
    row = rows[i]
    expect (row.truck, row.tonnes, row.status)
      == (@trucks[trip.truck].name, trip.tonnes, trip.status)
    expect (row.tip_point, row.haul_minutes) == (trip.went_to(), trip.haul_minutes())
    expect row.reason == match trip.last_line().step {
      :settled(_, reason) | :voided(reason) => Text(reason)
      else => ""
    }
  }
}

fn Model.compare_reports(self, quarry: Quarry) {
  for shift in @shifts {
    @compare_report(quarry, shift)
    @compare_log(quarry, shift)
  }

  first_page = @shifts.reversed()[..min(20, @shifts.size)]
  expect quarry.cy.send(Server.reports.list(none)).newest_first.map(it => (it.shift.id, it.tally))
    == first_page.map(shift => (shift.id, tally_of(@trips_of(shift))))
}

fn truck_names(quarry: Quarry) -> List<Text> {
  shown = quarry.sam.send(Server.board.current()) else panic("a shift has been started")
  shown.trucks.map(line => line.name)
}

fn Model.parked(self) -> List<Bool> { @trucks.map(truck => truck.is_parked) }

fn play_moves(moves: [Move]) {
  play(() => {
    quarry = open_quarry()
    var model = Model {
      trucks: [
        ModelTruck { id: quarry.t1, name: "T1", payload: 40 },
        ModelTruck { id: quarry.t2, name: "T2", payload: 25 },
        ModelTruck { id: quarry.t3, name: "T3", payload: 7 },
      ],
      shifts: [ModelShift { id: quarry.day, second: 0 }],
    }

    for move in moves {
      (lines, parked) = (truck_names(quarry), model.parked())
      model.make(quarry, move)

      // A tap or a ruling may come just before someone else's tap, so it mustn't move a line.
      if move is not :pause(_) | :long_pause and model.parked() == parked {
        expect truck_names(quarry) == lines
      }

      model.compare_board(quarry)
      model.compare_report(quarry, model.shift())
    }

    model.compare_histories(quarry)
    model.compare_reports(quarry)
  })
}

// There are many kinds of move, so this many are needed for one truck's to meet each other.
test "whatever the crew does, the server agrees with a plain list of trips" (moves: [Move; 80])
    with scenarios {
  set_time_limit(5m)
  play_moves(moves)
}

// A quick run draws only a few shifts, and those seldom keep one truck busy for this long.
test "the server agrees with the model through one truck's awkward day" with scenarios {
  play_moves([
    // Two plain trips, and then taps from screens that missed one or both.
    :load(0), :pause(3), :arrive(0, :crusher), :load(0), :load_from_behind(0, 1), :pause(8),
    :arrive(0, :stockpile), :arrive_unloaded(0, :crusher), :pause(3), :load_from_behind(0, 1),
    :arrive_unloaded_from_behind(0, 1), :arrive_unloaded_from_behind(0, 2),

    // The foreman changes their mind about a load that has both marks.
    :rule(0, :void), :rule(0, :crusher), :rule(0, :void), :rule(0, :stockpile), :rule(0, :crusher),

    // The foreman settles a trip on the road. A tap is the same arrival, until two minutes are up.
    :load(0), :rule(0, :crusher), :pause(2), :arrive_unloaded(0, :crusher), :rule(0, :stockpile),
    :pause(1), :arrive_unloaded(0, :crusher),

    // A heavier load is missed, and the next is a wrong tap. One more is owned up to too late.
    :set_payload(0, 44), :load(0), :load(0), :wrong_truck(0), :arrive(1, :crusher), :load(0),
    :pause(7), :wrong_truck(0),

    // That one arrives parked and between shifts, and the truck then comes with no loading marked.
    :park(0), :end_shift, :restart, :arrive(0, :crusher), :pause(3),
    :arrive_unloaded(0, :stockpile), :rule(0, :stockpile), :arrive_unloaded(0, :crusher), :load(0),
    :hand_over, :set_payload(0, 50),
  ])
}

test "the server agrees with the model about which loads pair" with scenarios {
  play_moves([
    // A loading between two arrivals pairs with both, across a handover, until one is voided.
    :arrive_unloaded(0, :crusher), :hand_over, :load(1), :load(0), :arrive(0, :crusher),
    :wrong_truck(0), :arrive_unloaded(0, :stockpile), :rule(0, :crusher), :rule(3, :crusher),
    :rule(1, :stockpile), :rule(0, :void), :rule(1, :crusher),

    // A loading that was a wrong tap pairs with nothing, and nor does a load with both marks.
    :load(0), :wrong_truck(0), :arrive_unloaded(0, :crusher), :rule(1, :crusher), :load(0),
    :rule(1, :crusher), :arrive(0, :crusher), :rule(0, :stockpile),

    // A wrong loading also parts the loads on either side of it.
    :load(2), :load(2), :wrong_truck(0), :arrive_unloaded(2, :crusher), :rule(0, :crusher),
    :rule(2, :crusher),

    // These are 57 minutes apart, and then 60.
    :long_pause, :load(2), :rule(0, :crusher), :long_pause, :pause(4),
    :arrive_unloaded(2, :crusher), :rule(0, :crusher),
  ])
}

test "the server agrees with the model about loads that the loader missed" with scenarios {
  play_moves([
    // A parked truck keeps its line through another arrival, and then a third doesn't bring it
    // back.
    :arrive_unloaded(0, :crusher), :park(0), :pause(3), :arrive_unloaded(0, :stockpile), :pause(4),
    :set_payload(0, 44), :arrive_unloaded(0, :crusher), :rule(0, :crusher),

    // These come 57 minutes after the second shift, and then 60.
    :hand_over, :end_shift, :long_pause, :restart, :arrive_unloaded(0, :crusher),
    :arrive_unloaded(1, :stockpile), :rule(0, :stockpile), :pause(4), :arrive_unloaded(2, :crusher),
  ])
}

test "the server agrees with the model about one truck's kept taps" with scenarios {
  play_moves([
    // A loading from before the shift, and then one for an arrival, which is then owned up to.
    :kept_loading(0, 0), :pause(8), :arrive_unloaded(0, :crusher), :kept_loading(0, 4),
    :arrive(0, :stockpile), :kept_loading(0, 3), :wrong_truck(0), :kept_loading(0, 4),
    :rule(0, :crusher), :rule(1, :crusher),

    // An arrival for a trip that was loaded again, and one for a trip that has been voided.
    :pause(4), :load(0), :pause(8), :load(0), :kept_arrival(0, 3, :stockpile), :pause(8),
    :rule(0, :void), :kept_arrival(0, 1, :crusher), :kept_arrival(0, 2, :stockpile),

    // A loading goes on the road from before a wrong tap, and the truck is parked under it.
    :pause(8), :load(0), :wrong_truck(0), :kept_loading(0, 4), :park(0), :pause(8),
    :kept_loading(0, 3), :kept_arrival(0, 0, :crusher), :rule(1, :crusher), :pause(8),

    // These are around the end of a shift, and get through in the next.
    :load(0), :pause(8), :end_shift, :pause(3), :arrive_unloaded(1, :crusher), :long_pause,
    :hand_over, :kept_loading(1, 9), :kept_loading(2, 8), :kept_loading(2, 10),
    :kept_arrival(2, 8, :crusher), :kept_arrival(1, 5, :crusher), :kept_arrival(0, 0, :crusher),
    :kept_arrival(1, 12, :crusher), :kept_arrival(1, 13, :crusher),
  ])
}

test "the server agrees with the model about rulings on several queries" with scenarios {
  play_moves([
    // The list spans a handover and has both of a pair. One is left unticked, and one comes later.
    :arrive_unloaded(0, :crusher), :load(0), :load(0), :hand_over, :arrive_unloaded(1, :crusher),
    :arrive_unloaded(2, :crusher), :list_queries(1), :pause(8), :arrive_unloaded(1, :stockpile),
    :restart, :rule_on_list(:stockpile),

    // One that's listed is joined by a kept loading, and another is ruled on.
    :pause(8), :arrive_unloaded(1, :crusher), :list_queries(0), :kept_loading(1, 1),
    :rule(1, :void), :rule_on_list(:crusher),

    // Voiding needs no warning, but counting the other half of a delivered load does.
    :load(2), :load(2), :rule_on_list(:void), :load(1), :load(1), :rule_on_list(:crusher),
  ])
}

fn on_one_truck(move: Move) -> Move {
  match move {
    :load(_) | :load_from_behind(_, _) => :load(0)
    :arrive_unloaded(_, point) => :arrive_unloaded(0, point)
    :kept_loading(_, number) => :kept_loading(0, number)
    :set_payload(_, payload) => :kept_loading(0, u8.wrap(payload % 8))
    :kept_arrival(_, number, point) => :kept_arrival(0, number, point)
    :arrive_unloaded_from_behind(truck, behind) =>
      :kept_arrival(0, u8(2 * truck + behind), :crusher)
    :restart | :hand_over => :pause(8)
    else => move
  }
}

// Among three trucks, a kept tap seldom has other marks close by.
test "the server agrees with the model when one truck has many kept taps" (moves: [Move; 60])
    with scenarios {
  set_time_limit(5m)
  play_moves(moves.map(on_one_truck))
}
