// The rules about how a load may change, which `State.rules` applies to every one that does. `was`
// is none for a new load, and `now` for one that's removed. The mutations don't call these, so that
// one slip can't be in both.
import ../share/roles { Role }
import ../share/steps { Step }
import ./load { Load }

// A change adds one line to the history, in the caller's name, and touches nothing else.
pub fn only_adds_a_line(was: Load?, now: Load?, caller: Str, at: Moment) -> Bool {
  load = now else return false
  if load.latest.by != caller or load.latest.saved_at() != at { return false }
  if not (0s <= at - load.latest.at < 12h) { return false }
  previous = was else return load.earlier.is_empty()
  load.truck_id == previous.truck_id
    and load.shift_id == previous.shift_id
    and load.tonnes == previous.tonnes
    and load.began_parked == previous.began_parked
    and load.era == previous.era
    and load.earlier == previous.earlier + [previous.latest]
}

pub fn is_in_order(was: Load?, now: Load?) -> Bool {
  load = now else return true
  is_kept = load.latest.got_through is not none
  previous = was
    else return load.latest.step is :loaded | :tipped_unloaded(_)
      or (is_kept and load.latest.step is :loaded_late(_))

  if load.latest.step is :mistapped and load.latest.by != previous.latest.by { return false }
  may_follow(previous.latest.step, load.latest.step)
}

// A load is tipped at most once, and only a ruling can follow a query or another ruling.
table may_follow(previous: Step, next: Step) -> Bool {
  :loaded               | :tipped(_) or :loaded_again  => true
  :loaded or :tipped(_) | :mistapped                   => true
  _                     | :settled(_, _) or :voided(_) => true
  _                     | _                            => false
}

pub table is_own_station(role: Role, step: Step) -> Bool {
  :loader                           | :loaded or :loaded_again or :loaded_late(_) => true
  :crusher                          | :tipped(:crusher) or :tipped_unloaded(:crusher) => true
  :stockpile                        | :tipped(:stockpile) or :tipped_unloaded(:stockpile) => true
  :loader or :crusher or :stockpile | :mistapped                   => true
  :foreman                          | :settled(_, _) or :voided(_) => true
  _                                 | _                            => false
}

// This is the harm that the rules above are there to prevent, put without them: tonnes that are
// counted on one station's word, or a load that's written off behind the foreman's back.
pub fn has_two_marks_or_a_foreman(was: Load?, now: Load?, role: Role) -> Bool {
  if role is :foreman { return now?.latest.step.reason() is not none }
  if was?.status() is some(:queried | :voided) { return false }
  match now?.status() {
    some(:delivered) => was?.status() == :on_road and role is :crusher | :stockpile
    some(:on_road) => was is none and role is :loader
    some(:queried) => true
    some(:voided) | none => false
  }
}
