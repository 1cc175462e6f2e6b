// A tap that was kept on its device, for want of a signal, and has now got through. It can't say
// which load its screen had, so it's placed among the truck's marks by its time.
import time
import uuid { Uuid }
import server/backend { Tx }
import ../share/roles
import ../share/steps { Station, Step }
import ./access
import ./load { Entry, Load }
import ./load_specs { is_remembered, is_unused, works_at }
import ./matching
import ./new_loads
import ./state { State }
import ./tap_ids

// The device makes up `id`, and sends the same one with each try.
pub data KeptTap { id: Uuid, truck_id: Text, station: Station, waited: time.Milliseconds }

pub type Refusal = too_old | other_station | no_shift | no_such_truck
pub type Fate = marked | repeat | refused(Refusal)

// `at` is the tap's time, by the server's clock.
pub data Answer { at: Moment, fate: Fate }

const longest_wait = 12h

spec fn ends_in(load: Load, tap: KeptTap, tx: Tx, at: Moment) -> Bool {
  mark = load.noted.last() else load.latest
  load.truck_id == tap.truck_id
    and (mark.by, mark.at, mark.got_through) == (tx.user_id, at, tx.now)
    and if tap.station is :tip(point) {
      mark.step == :tipped(point) or mark.step == :tipped_unloaded(point)
    } else {
      mark.is_loading()
    }
}

// Anyone may ask, since someone who has left their station still has to be told of their taps.
export mutation send(edit db: State, edit tx: Tx, tap: KeptTap) -> Answer {
  run in background  // Or on a bad line, each try would hold up the board.

  spec before = old db
  spec is_fresh = is_unused(before, old tx, tap.id)
  spec is_at_station = match tap.station {
    :face => roles.with_rank((old tx).role) is :loader
    :tip(point) => works_at(old tx, point)
  }

  claim if succeeds {
    (old tx).now - result.at == max(tap.waited, 0s) or tap.waited >= 12h
  }

  // A tap takes effect at most once. From then on it changes nothing, and is said to be marked.
  claim if not is_fresh {
    succeeds and result.fate is :marked and identical(db, before)
  }

  claim if succeeds {
    if result.fate is :marked { is_remembered(db, old tx, tap.id) } else { identical(db, before) }
  }

  // A device drops a tap that's said to be marked, so then one of the truck's loads ends in it.
  claim if succeeds and is_fresh and result.fate is :marked {
    any id: Text {
      db.loads.row(id) is some(load) and ends_in(load, tap, old tx, result.at)
    }
  }

  // It's refused for its age or its station just when the rule says so.
  claim if succeeds and is_fresh {
    (result.fate == :refused(:too_old)) == (tap.waited >= 12h)
      and (result.fate == :refused(:other_station)) == (tap.waited < 12h and not is_at_station)
  }

  // This is the harm: a ruling that's overturned by someone who had never seen it.
  claim every id: Text {
    if before.loads.row(id) is some(was) and was.latest.step is :settled(_, _) | :voided(_) {
      db.loads.row(id)?.latest == was.latest
    }
  }

  at = tx.now - max(tap.waited, 0s)
  if tap_ids.has_taken_effect(db, tx, tap.id) { return Answer { at, fate: :marked } }
  fate = place(edit db, edit tx, tap, at)
  if fate is :marked { tap_ids.remember(edit db, tx, tap.id) }
  Answer { at, fate }
}

fn place(edit db: State, edit tx: Tx, tap: KeptTap, at: Moment) -> Fate {
  if tx.now - at >= longest_wait { return :refused(:too_old) }
  if not access.works_at(tx, tap.station) { return :refused(:other_station) }
  truck = db.trucks.get(tap.truck_id) else return :refused(:no_such_truck)
  shift_id = new_loads.shift_for_kept_tap(db, tap.station, at)
  if tap.station is :face and shift_id is none { return :refused(:no_shift) }

  nearby = matching.marks_near(db, tap.truck_id, at)
  if matching.is_repeat(nearby, tap.station, at) { return :repeat }

  mark = Entry {
    step: if tap.station is :tip(point) { :tipped(point) } else { :loaded },
    by: tx.user_id,
    at,
    got_through: tx.now,
  }

  if matching.load_to_join(db, nearby, tap.station, at) is some((id, load)) {
    db.loads.put(id, matching.joined(db, load, mark))
    return :marked
  }

  step: Step = match tap.station {
    :tip(point) => :tipped_unloaded(point)
    :face if truck.is_parked => :loaded_late(:parked)
    :face if matching.next_after_loading(nearby, at) is not none => :loaded_late(:later_mark)
    :face => :loaded
  }

  its_shift = shift_id else return :refused(:no_shift)
  _ = new_loads.start(edit db, edit tx, tap.truck_id, its_shift, Entry { ..mark, step })
  :marked
}
