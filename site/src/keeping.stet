// The taps that this device holds until the server has answered for them. Each has a key of its
// own, so that two tabs can't undo each other's changes. The area is the account's alone, and
// outlasts a crash and a sign-out.
import json { Json }
import storage
import uuid { Uuid }
import ../../share/steps { Station }
import ../../src/kept_taps { Refusal }
import ./signal

// A tap is stored before its first try, in case the page is closed meanwhile. One that's refused
// or is a repeat stays until its maker has dismissed it, with its time by the server's clock.
pub type Progress = trying | waiting | refused(at: Moment, why: Refusal) | repeated(at: Moment)

// `made_at` is by the device's clock, so it only tells how long the tap has waited.
pub data Tap {
  id: Uuid,
  truck_id: Text,
  truck: Text,
  station: Station,
  made_at: Moment,
  progress: Progress,
}

pub Tap is Json { is_saved = true }

// A tap that has had no answer in this long is kept.
pub const patience = 10s

const prefix = "tap/"

pub var taps = stored_taps()
pub live waiting = @taps.filter(tap => tap.progress is :waiting)
pub live has_unanswered = @taps.any(tap => tap.progress is :trying | :waiting)
live other_tabs = storage.watch(prefix, on.outside_change: @taps = stored_taps())

// While this is so the board may be behind, so it can't say what to ask or forbid.
pub live keeps_new_taps = signal.is_lost or not @waiting.is_empty()

// For the taps that were made since this page opened.
var timers = Map<Uuid, MonotonicTime>()

fn stored_taps() -> List<Tap> {
  keys = Storage.keys(:unsent).filter(key => key.starts_with(prefix))
  keys.filter_map(key => json.try_decode<Tap>(try Storage.get(:unsent, key)))
}

// Returns false if the device has no room for it.
pub fn add(tap: Tap) -> Bool {
  if not store(tap) { return false }
  @taps.push(tap)
  @timers[tap.id] = Clock.monotonic()
  true
}

// If there's no room for the change, the tap is still stored, and a later page sends it again.
pub fn set_progress(id: Uuid, progress: Progress) {
  i = @taps.find_where(tap => tap.id == id) else return
  @taps[i].progress = progress
  _ = store(@taps[i])
}

pub fn forget(id: Uuid) {
  _ = Storage.set(:unsent, "{prefix}{id}", none)
  @taps.retain(tap => tap.id != id)
  _ = @timers.swap_remove(id)
}

fn store(tap: Tap) -> Bool { Storage.set(:unsent, "{prefix}{tap.id}", json.encode(tap)) }

// The device's clock may be set back, and a timer may stop while the device sleeps. Each of those
// gives too little, so this takes the longer.
pub fn waited(tap: Tap) -> Duration {
  by_clock = Clock.now() - tap.made_at
  started = @timers.get(tap.id) else return by_clock
  max(by_clock, Clock.monotonic() - started)
}
