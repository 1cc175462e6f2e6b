// Gets each tap to the server. One that's made with a signal is tried at once, as a mark on the
// load that its line showed. Kept taps are sent later, oldest first, whichever screen is open.
import calls
import uuid { Uuid }
import ../../share/steps { Station }
import ../../src/board { TruckLine }
import ../../src/kept_taps { KeptTap }
import ../../src/marks { Receipt }
import ./keeping
import ./signal
import ./stet_warnings
import ./strip
import ./tap_notice

// A tap that has had no answer in this long is kept.
const patience = 10s

// How many of each truck's taps were kept because their first try got no answer.
pub var unanswered_by_truck = Map<Text, Int>()

// If the button's handler made this call, Stet would show its error, caught or not, once the button
// had been replaced or the screen left. It would then say that a kept tap wasn't saved.
pub action try_at_once(truck: TruckLine, station: Station, id: Uuid, is_stored: Bool) {
  skip if running for id

  receipt = await calls.with_timeout(
    patience,
    () => await send_mark(truck, station, id),
  ) catch error {
    is_refused = error.kind is :invalid | :forbidden | :not_found and error.fault is none
    if is_stored and not is_refused {
      @unanswered_by_truck.get_or_insert(truck.id, 0) += 1
      return keeping.set_progress(id, :waiting)
    }

    keeping.forget(id)
    return tap_notice.report_loss(truck.name, error)
  }

  keeping.forget(id)
  strip.tell_of_receipt(truck.name, receipt)
}

fn send_mark(truck: TruckLine, station: Station, id: Uuid) -> Receipt {
  :tip(point) = station else return await Server.marks.loaded(truck.id, truck.latest_load, id)
  if truck.latest_load is some(load_id) and has_loaders_mark(truck) {
    return await Server.marks.arrived(load_id, point, id)
  }

  await Server.marks.arrived_unloaded(truck.id, truck.latest_load, point, id)
}

fn has_loaders_mark(truck: TruckLine) -> Bool {
  match truck.trip {
    :on_road(_) => true
    :just_tipped(entry) => entry.step is :tipped(_)
    else => false
  }
}

task send_kept_taps {
  run while keeping.has_unanswered

  loop {
    // A tap that's slow on its way is timed late by as much, so none goes until the server answers.
    if not keeping.waiting.is_empty() and await signal.is_in_reach() { await send_waiting() }
    await sleep(2s)

    // These are from a page that was closed during their first try.
    for tap in keeping.taps.filter(it => it.progress is :trying) {
      if not (0s <= keeping.waited(tap) <= patience + 2s) { keeping.set_progress(tap.id, :waiting) }
    }
  }
}

// After any failure the tap stays, since the server takes its id only once.
fn send_waiting() {
  // Any tap that didn't mark its truck stays on the device, for its maker to dismiss.
  claim before keeping.forget(id) {
    last Server.kept_taps.send(asked) returned answer and asked.id == id and answer.fate is :marked
  }

  var sent = 0
  while keeping.waiting.max_by(tap => keeping.waited(tap)) is some(oldest) {
    tap = copy oldest
    kept = KeptTap {
      id: tap.id,
      truck_id: tap.truck_id,
      station: tap.station,
      waited: keeping.waited(tap),
    }

    answer = await calls.with_timeout(patience, () => await Server.kept_taps.send(kept)) catch _ {
      return
    }

    stet_warnings.after_kept_tap()
    match answer.fate {
      :marked => keeping.forget(tap.id)
      :repeat => keeping.set_progress(tap.id, :repeated(answer.at))
      :refused(why) => {
        keeping.set_progress(tap.id, :refused(answer.at, why))
        continue
      }
    }

    sent += 1
    strip.tell_of_kept_taps(sent)
  }
}
