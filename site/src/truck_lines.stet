// One line of type for each truck, which grows bolder as the truck becomes overdue.
import locale
import ../../share/roles { Role }
import ../../share/steps { Station }
import ../../src/board { Board, Trip, TruckLine }
import ../../src/loads { ShownEntry }
import ./first_try
import ./keeping
import ./strip { Strip }
import ./tapping

pub view TruckLines(board: Board, role: Role) {
  live station = tapping.station_of(role)
  live is_running = board.shift.ending is none
  live can_start_load = keeping.keeps_new_taps
    or if @station is some(:face) { @is_running } else { board.takes_unloaded }

  <section aria-label="Trucks">
    if @station is some(station) {
      <Strip station={station} is_running={@is_running}/>
    }
    if board.trucks.is_empty() {
      <p class="empty">
        "No trucks are working. "
        if role is :foreman { <a href="/fleet">"Add or unpark one."</a> }
      </p>
    }
    <ul class="trucks">
      for truck in board.trucks {
        <Line truck={truck}>
          if @station is some(station) {
            <MarkButton truck={truck} station={station} can_start_load={@can_start_load}/>
          } else if truck.latest_load is some(id) {
            <a class="cover" href="/loads/{id}" aria-label="{truck.name}'s latest load"></a>
          }
        </Line>
      }
    </ul>
    if @station is some(:tip(point)) and @can_start_load and not board.parked.is_empty() {
      <ParkedTrucks trucks={board.parked} station={:tip(point)}/>
    }
  </section>
}

view ParkedTrucks(trucks: List<TruckLine>, station: Station) {
  <div class="parked">
    <h2>"Has a parked truck come with a load?"</h2>
    for truck in trucks {
      <TapButton truck={truck} station={station} aria-label="Mark in {truck.name}, which is parked">
        {truck.name}
      </TapButton>
    }
  </div>
}

view Line(truck: TruckLine, children: view()) {
  live lateness = if truck.trip is :on_road(haul) { haul.lateness } else { 0 }

  <li
    class.idle={truck.trip is not :on_road(_)}
    style.font-weight="{font_weight(@lateness)}"
    style.--lateness="{@lateness}"
  >
    <span class="name">{truck.name}</span>
    <span class="trip"><TripWords trip={truck.trip}/></span>
    <span class="tonnes wide-only">"{truck.tonnes} t"</span>
    children()
  </li>
}

// The button is filled for the trucks that this station is expecting.
view MarkButton(truck: TruckLine, station: Station, can_start_load: Bool) {
  live is_expected = (truck.trip is :on_road(_)) == (station is :tip(_))
  live verb = if station is :face { "Mark out" } else { "Mark in" }
  live waiting = keeping.waiting.count(tap => tap.truck_id == truck.id)

  <TapButton
    truck={truck}
    station={station}
    class="mark"
    class.primary={@is_expected}
    aria-label="{@verb} {truck.name}"
    aria-description={if @waiting > 0 { "{@waiting} waiting" }}
    disabled={not can_start_load and (station is :face or not @is_expected)}
  >
    <span>{@verb}</span>
    if @waiting > 0 { <small class="waiting">"{@waiting} waiting"</small> }
  </TapButton>
}

// After a press that got no answer, Stet stops that button's next one, in case it's a second try.
// Here it's a new trip, since the first was kept. So each such press changes the key, which
// replaces the button.
view TapButton(truck: TruckLine, station: Station, children: view(), ...button) {
  <button
    key={first_try.unanswered_by_truck.get(truck.id) else 0}
    on.click={await tapping.tap(truck, station)}
    ...
  >
    children()
  </button>
}

// From regular to black, with a jump at the first overdue minute so that it's noticed.
fn font_weight(lateness: Int) -> Int {
  if lateness == 0 { 400 } else { 500 + 4 * lateness }
}

view TripWords(trip: Trip) {
  match trip {
    :none_this_shift => "No loads yet"
    :on_road(haul) => {
      if haul.minutes_late > 0 {
        "Overdue by {minutes(haul.minutes_late)}"
      } else {
        "On the road {minutes(haul.minutes)}"
      }
      <span class="wide-only">", left {locale.moment_time(haul.left_at)}"</span>
    }
    :just_tipped(entry) | :over(entry) => <LastTrip entry={entry}/>
  }
}

view LastTrip(entry: ShownEntry) {
  if entry.step is :tipped(point) {
    "Tipped {locale.moment_time(entry.at)}"
    <span class="wide-only">" at the {point.name}"</span>
  } else {
    "Last load {entry.step.status().name}"
  }
}

fn minutes(count: Int) -> Text {
  if count < 100 { "{count} min" } else { "{count / 60} h {count % 60} min" }
}
