// Sends the kept taps, oldest first, whichever screen is open.
import calls
import ../../src/kept_taps { KeptTap }
import ./keeping { patience }
import ./signal
import ./stet_warnings
import ./strip

task send_kept_taps {
  run while keeping.has_unanswered

  loop {
    // A tap that's slow on its way is timed late by as much, so none goes until the server answers.
    if not keeping.waiting.is_empty() and await signal.is_in_reach() { await send_waiting() }
    await sleep(2s)

    // These are from a page that was closed during their first try.
    for tap in keeping.taps.filter(it => it.progress is :trying) {
      if not (0s <= keeping.waited(tap) <= patience + 2s) { keeping.set_progress(tap.id, :waiting) }
    }
  }
}

// After any failure the tap stays, since the server takes its id only once.
fn send_waiting() {
  // Any tap that didn't mark its truck stays on the device, for its maker to dismiss.
  claim before keeping.forget(id) {
    last Server.kept_taps.send(asked) returned answer and asked.id == id and answer.fate is :marked
  }

  var sent = 0
  while keeping.waiting.max_by(tap => keeping.waited(tap)) is some(oldest) {
    tap = copy oldest
    kept = KeptTap {
      id: tap.id,
      truck_id: tap.truck_id,
      station: tap.station,
      waited: keeping.waited(tap),
    }

    answer = await calls.with_timeout(patience, () => await Server.kept_taps.send(kept)) catch _ {
      return
    }

    stet_warnings.after_kept_tap()
    match answer.fate {
      :marked => keeping.forget(tap.id)
      :repeat => keeping.set_progress(tap.id, :repeated(answer.at))
      :refused(why) => {
        keeping.set_progress(tap.id, :refused(answer.at, why))
        continue
      }
    }

    sent += 1
    strip.tell_of_kept_taps(sent)
  }
}
