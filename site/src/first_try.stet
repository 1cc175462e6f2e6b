// Sends a tap at once, as a mark on the load that its line showed. If that gets no answer, the tap
// is kept, and ./sending takes over.
import calls
import uuid { Uuid }
import ../../share/steps { Station }
import ../../src/board { TruckLine }
import ../../src/marks { Receipt }
import ./keeping { patience }
import ./strip
import ./tap_notice

// How many of each truck's taps were kept because their first try got no answer.
pub var unanswered_by_truck = Map<Text, Int>()

// If the button's handler made this call, Stet would show its error, caught or not, once the button
// had been replaced or the screen left. It would then say that a kept tap wasn't saved.
pub action try_at_once(truck: TruckLine, station: Station, id: Uuid, is_stored: Bool) {
  skip if running for id

  receipt = await calls.with_timeout(
    patience,
    () => await send_mark(truck, station, id),
  ) catch error {
    is_refused = error.kind is :invalid | :forbidden | :not_found and error.fault is none
    if is_stored and not is_refused {
      @unanswered_by_truck.get_or_insert(truck.id, 0) += 1
      return keeping.set_progress(id, :waiting)
    }

    keeping.forget(id)
    return tap_notice.report_loss(truck.name, error)
  }

  keeping.forget(id)
  strip.tell_of_receipt(truck.name, receipt)
}

fn send_mark(truck: TruckLine, station: Station, id: Uuid) -> Receipt {
  :tip(point) = station else return await Server.marks.loaded(truck.id, truck.latest_load, id)
  if truck.latest_load is some(load_id) and has_loaders_mark(truck) {
    return await Server.marks.arrived(load_id, point, id)
  }

  await Server.marks.arrived_unloaded(truck.id, truck.latest_load, point, id)
}

fn has_loaders_mark(truck: TruckLine) -> Bool {
  match truck.trip {
    :on_road(_) => true
    :just_tipped(entry) => entry.step is :tipped(_)
    else => false
  }
}
