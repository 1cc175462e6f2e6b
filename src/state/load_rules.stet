// The rules about how a load may change, which `State.rules` applies to every one that does. `was`
// is none for a new load, and `now` for one that's removed. They're private so that the mutations
// can't call them, or one slip could be in both.
part of state

// The line that a change has added.
fn last_line(load: Load) -> Entry { load.noted.last() else load.latest }

// A change adds one line to the history, in the caller's name, and touches nothing else.
fn only_adds_a_line(was: Load?, now: Load?, caller: Str, at: Moment) -> Bool {
  load = now else return false
  line = last_line(load)
  if line.by != caller or line.saved_at() != at { return false }
  if not (0s <= at - line.at < 12h) { return false }
  previous = was else return load.earlier.is_empty() and load.noted.is_empty()
  if not load.noted.is_empty() {
    return load == Load { ..previous, noted: previous.noted + [line] }
  }

  load.truck_id == previous.truck_id
    and load.shift_id == previous.shift_id
    and load.tonnes == previous.tonnes
    and load.began_parked == previous.began_parked
    and load.set_back_ms == previous.set_back_ms
    and load.earlier == previous.earlier + [previous.latest] + previous.noted
}

fn is_in_order(was: Load?, now: Load?) -> Bool {
  load = now else return true
  line = last_line(load)
  is_kept = line.got_through is not none
  previous = was
    else return line.step is :loaded | :tipped_unloaded(_)
      or (is_kept and line.step is :loaded_late(_))

  if is_kept and line.step is not :loaded_again {
    if not is_missing_mark(previous, line.step) { return false }
    if load.noted.is_empty() { return may_join(previous.latest.step, line.step) }
    return previous.status() is not :on_road  // Or it could arrive again.
  }

  if line.step is :mistapped and line.by != previous.latest.by { return false }
  load.noted.is_empty() and may_follow(previous.latest.step, line.step)
}

// A load is tipped at most once. Apart from a kept mark, only a ruling can follow a query or
// another ruling.
table may_follow(previous: Step, next: Step) -> Bool {
  :loaded                             | :tipped(_) or :loaded_again  => true
  :loaded or :tipped(_) or :joined(_) | :mistapped                   => true
  _                                   | :settled(_, _) or :voided(_) => true
  _                                   | _                            => false
}

table may_join(previous: Step, next: Step) -> Bool {
  :loaded or :loaded_again or :loaded_late(_) | :tipped(_) => true
  :tipped_unloaded(:crusher)   | :joined(:crusher)         => true
  :tipped_unloaded(:stockpile) | :joined(:stockpile)       => true
  _                            | _                         => false
}

// Whether the load has only the other end's mark, and no wrong tap.
fn is_missing_mark(load: Load, step: Step) -> Bool {
  (is_out, is_in) = (load.loading() is not none, load.arrival() is not none)
  not load.has_wrong_tap()
    and ((step.is_loading() and is_in and not is_out)
      or (step.is_arrival() and is_out and not is_in))
}

table is_own_station(role: Role, step: Step) -> Bool {
  :loader                           | :loaded or :loaded_again or :loaded_late(_) or :joined(_) => true
  :crusher                          | :tipped(:crusher) or :tipped_unloaded(:crusher) => true
  :stockpile                        | :tipped(:stockpile) or :tipped_unloaded(:stockpile) => true
  :loader or :crusher or :stockpile | :mistapped                   => true
  :foreman                          | :settled(_, _) or :voided(_) => true
  _                                 | _                            => false
}

// These are the harms that the rules above are there to prevent, put without them: tonnes that are
// counted on one station's word, or a load that's written off behind the foreman's back.
fn has_two_marks_or_a_foreman(was: Load?, now: Load?, role: Role) -> Bool {
  if role is :foreman { return now?.latest.step.reason() is not none }
  load = now else return false
  if was?.latest == load.latest { return true }  // Its state is as it was.
  match (was?.status(), load.status()) {
    (some(:queried), :delivered) =>
      load.loading() is not none and load.arrival() is not none and not load.has_wrong_tap()
    (some(:queried | :voided), _) => false
    (_, :delivered) => was?.status() == :on_road and role is :crusher | :stockpile
    (_, :on_road) => was is none and role is :loader
    (_, :queried) => true
    (_, :voided) => false
  }
}

fn leaves_rulings_standing(was: Load?, now: Load?, role: Role) -> Bool {
  role is :foreman or was?.latest.step.reason() is none or now?.latest == was?.latest
}

// A new load weighs its truck's payload, and is in a shift that was running or had just ended.
fn starts_with_payload_and_shift(db: State, was: Load?, now: Load?) -> Bool {
  if was is not none { return true }
  load = now else return false
  truck = db.trucks.get(load.truck_id) else return false
  shift = db.shifts.get(load.shift_id) else return false
  if load.tonnes != truck.payload or load.began_parked != truck.is_parked { return false }
  (at, is_kept) = (load.latest.at, load.latest.got_through is not none)
  if is_kept and at < shift.started_at { return false }
  ending = shift.ending else return true
  if is_kept {
    return at - ending.at < if load.latest.step.is_loading() { 0s } else { 1h }
  }

  db.running_shift() is none and db.latest_shift()?.0 == load.shift_id and at - ending.at < 1h
}

// This judges a new load, by its truck and its shift as they are now.
fn starts_as_query_if_parked_or_between_shifts(db: State, was: Load?, now: Load?) -> Bool {
  if was is not none { return true }
  load = now else return false
  if load.status() is :queried { return true }
  if db.trucks.get(load.truck_id)?.is_parked != false { return false }
  shift = db.shifts.get(load.shift_id) else return false
  ending = shift.ending else return true
  load.latest.got_through is not none and load.latest.at < ending.at  // It was running then.
}

// This judges a later change to a load, by what it saved of how it started.
fn leaves_such_queries_to_a_foreman(db: State, was: Load?, now: Load?, role: Role) -> Bool {
  load = was else return true
  stops_being_a_query = load.status() is :queried and now?.status() != Status.queried
  if role is :foreman or not stops_being_a_query { return true }

  // Between shifts, only an arrival can start a load.
  first = load.first_saved_mark()
  began_between_shifts = first.step is :tipped(_) | :tipped_unloaded(_)
    and db.shifts.get(load.shift_id)?.ending is some(ending)
    and first.at >= ending.at
  not load.began_parked and not began_between_shifts
}
