// What happens when an operator taps a truck, and the strip that tells them how it went.
import calls
import locale
import uuid { Uuid }
import widgets/dialog
import ../../share/steps { Station }
import ../../share/roles { Role }
import ../../src/board { TruckLine }
import ../../src/marks { Receipt }
import ./keeping { Tap }
import ./lost_taps
import ./owning_up { OwnUpDialog }
import ./signal

pub table station_of(role: Role) -> Station? {
  :loader             => :face
  :crusher            => :tip(:crusher)
  :stockpile          => :tip(:stockpile)
  :viewer or :foreman => none
}

// What the strip says of the operator's last tap.
var answer: Text? = none

pub action tell(words: Text) {
  restart if running

  @answer = words
  await sleep(4m)
  @answer = none
}

// A tap that has had no answer in this long is kept.
pub const patience = 10s

// Whether a tap would be kept. The board may then be behind, so it can't say what to ask or forbid.
pub live is_keeping = signal.is_lost or not keeping.waiting.is_empty()

// After a press that got no answer, Stet stops that button's next one, in case it's a second try.
// Here it's a new trip, since the first was kept. So the button is replaced, with this as its key.
pub var unanswered_by_truck = Map<Text, Int>()

// `truck` is the line as it was when it was tapped, so an answer to a question is about that trip.
pub fn tap(take truck: TruckLine, station: Station) {
  if not @is_keeping and not await is_meant(truck, station) { return }
  (id, is_kept) = (uuid.v4(Random.bytes(16)), @is_keeping)
  is_stored = keeping.add(Tap {
    id,
    truck_id: truck.id,
    truck: truck.name,
    station,
    made_at: Clock.now(),
    progress: if is_kept { :waiting } else { :trying },
  })

  if is_kept {
    if not is_stored { lost_taps.report(truck.name, calls.unreachable(no_room)) }
    return await sleep(500ms)  // The button stays busy, so that a double press is one tap.
  }

  try_at_once(truck, station, id, is_stored)
  await until not try_at_once.running_for(id)
}

// If the button's handler made this call, Stet would show its error, caught or not, once the button
// had been replaced or the screen left. It would then say that a kept tap wasn't saved.
action try_at_once(truck: TruckLine, station: Station, id: Uuid, is_stored: Bool) {
  skip if running for id

  receipt = await calls.with_timeout(patience, () => await send(truck, station, id)) catch error {
    is_refused = error.kind is :invalid | :forbidden | :not_found and error.fault is none
    if is_stored and not is_refused {
      @unanswered_by_truck.get_or_insert(truck.id, 0) += 1
      return keeping.set_progress(id, :waiting)
    }

    keeping.forget(id)
    return lost_taps.report(truck.name, error)
  }

  keeping.forget(id)
  tell(outcome_words(truck.name, receipt))
}

const no_room = "This device has no room to keep a tap until there's a signal."

// A tap asks first if it would make a query for the foreman, or might count one arrival twice.
fn is_meant(truck: TruckLine, station: Station) -> Bool {
  match (station, truck.trip) {
    (:face, :on_road(haul)) => await dialog.confirm(
      "Has {truck.name} been loaded again?",
      detail: "It left at {locale.moment_time(haul.left_at)}, and nobody has marked it arriving. That trip will go to the foreman as a query.",
      accept: "Yes, it's a new load",
    )
    (:tip(_), :on_road(_)) if truck.recent_arrival?.is_fresh == true => await dialog.confirm(
      "Has {truck.name} come with another load already?",
      detail: "{who_marked_it_in(truck)}The loader has marked it out since, so this would count as a second load.",
      accept: "Yes, it's another load",
    )
    (:tip(_), :none_this_shift | :over(_)) => await dialog.confirm(
      "Has {truck.name} come with a load?",
      detail: "{who_marked_it_in(truck)}{why_unexpected(truck)}, so this one will go to the foreman as a query.",
      accept: "Yes, it has tipped",
    )
    else => true
  }
}

// A sentence to go before another, or else nothing.
fn who_marked_it_in(truck: TruckLine) -> Text {
  arrival = truck.recent_arrival else return ""
  "{arrival.by} marked it in at {locale.moment_time(arrival.at)}. "
}

fn why_unexpected(truck: TruckLine) -> Text {
  :over(entry) = truck.trip else return "It has no load on the road"
  "Its last load is already {entry.step.status().name}"
}

fn send(truck: TruckLine, station: Station, id: Uuid) -> Receipt {
  :tip(point) = station else return await Server.marks.loaded(truck.id, truck.latest_load, id)
  if truck.latest_load is some(load_id) and has_loaders_mark(truck) {
    return await Server.marks.arrived(load_id, point, id)
  }

  await Server.marks.arrived_unloaded(truck.id, truck.latest_load, point, id)
}

fn has_loaders_mark(truck: TruckLine) -> Bool {
  match truck.trip {
    :on_road(_) => true
    :just_tipped(entry) => entry.step is :tipped(_)
    else => false
  }
}

// This keeps its height whatever it says, so that the trucks below don't move.
pub view Strip(station: Station, is_running: Bool) {
  live own_marks = Server.marks.own_recent()
  live waiting = keeping.waiting.size
  var is_owning_up = false

  <div
    class="strip"
    class.answered={@answer is not none or @waiting > 0}
    style.--notice-height="{lost_taps.height}px"
  >
    <p role="status">
      match (@answer, station) {
        _ if @waiting > 0 => "{@waiting.with_noun("tap", "taps")} waiting for a signal."
        _ if signal.is_lost => "No signal. Keep tapping, and each tap will be sent later."
        (some(words), _) => "{words}"
        (none, :face) if not is_running => "Nothing can be loaded until the foreman starts a shift."
        (none, :face) => "Tap a truck as it leaves the face."
        (none, :tip(point)) => "Tap a truck as it arrives at the {point.name}."
      }
    </p>
    if @own_marks?.is_empty() == false and not @is_keeping {
      <button on.click={@is_owning_up = true}>"Wrong truck?"</button>
    }
  </div>
  if @is_owning_up and @own_marks is some(own_marks) {
    <OwnUpDialog
      own_marks={own_marks}
      on.sent={
        tell(queried_words(value))
        @is_owning_up = false
      }
      on.close={@is_owning_up = false}
    />
  }
}

fn queried_words(truck: Str) -> Text { "{truck} has gone to the foreman as a query." }

fn outcome_words(truck: Str, receipt: Receipt) -> Text {
  Receipt { is_new, step, by, at, .. } = receipt
  time = locale.moment_time(at)
  if not is_new {
    return "{by} already marked {truck} at {time}, so your tap added nothing."
  }

  match step {
    :loaded => "{truck} marked as loaded at {time}."
    :tipped(_) => "{truck} marked as arrived at {time}."
    else => queried_words(truck)
  }
}
