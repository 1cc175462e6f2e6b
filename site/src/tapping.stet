// What happens when an operator taps a truck:
// 1. ./tap_questions asks first, if the tap is an unusual one.
// 2. ./keeping stores it on the device.
// 3. ./first_try sends it at once. If it has to be kept instead, ./sending sends it later.
// 4. ./strip says how it went, and ./tap_notice names it if it didn't mark its truck.
import calls
import uuid
import ../../share/roles { Role }
import ../../share/steps { Station }
import ../../src/board { TruckLine }
import ./first_try
import ./keeping { Tap }
import ./tap_notice
import ./tap_questions

pub table station_of(role: Role) -> Station? {
  :loader             => :face
  :crusher            => :tip(:crusher)
  :stockpile          => :tip(:stockpile)
  :viewer or :foreman => none
}

const no_room = "This device has no room to keep a tap until there's a signal."

// `truck` is the line as it was when it was tapped, so an answer to a question is about that trip.
pub fn tap(take truck: TruckLine, station: Station) {
  if not keeping.keeps_new_taps and not await tap_questions.is_meant(truck, station) { return }
  (id, is_kept) = (uuid.v4(Random.bytes(16)), keeping.keeps_new_taps)
  is_stored = keeping.add(Tap {
    id,
    truck_id: truck.id,
    truck: truck.name,
    station,
    made_at: Clock.now(),
    progress: if is_kept { :waiting } else { :trying },
  })

  if is_kept {
    if not is_stored {
      tap_notice.report_loss(truck.name, calls.unreachable(no_room))
    }

    return await sleep(500ms)  // The button stays busy, so that a double press is one tap.
  }

  first_try.try_at_once(truck, station, id, is_stored)
  await until not first_try.try_at_once.running_for(id)
}
