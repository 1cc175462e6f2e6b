// The rules that check each save. Those about one load are written out in ./load_rules.
part of state

pub State is saved_state.Stored {
  keeps_members = true
  keeps_jobs = true
  staff_role = Role.foreman.rank()  // The lowest rank for an export that takes `Staff`.

  // This runs after every change, whichever mutation made it. If a rule is broken, nothing is
  // saved. Each `proved require` has `stet prove` show that no mutation can break that rule.
  fn rules(before: State, after: State, edit tx: saved_state.Tx) {
    State { names, trucks, shifts, loads, taps } = after
    role = roles.with_rank(tx.role)
    is_foreman = role is :foreman

    only_own_name = names.all_changes(before.names, (member_id, _, _) => member_id == tx.user_id)
    tx.guard_rule("only a foreman can set someone else's name", only_own_name or is_foreman)

    is_fleet_kept =
      trucks.all_changes(before.trucks, (_, _, truck) => is_foreman and truck is not none)
    kept_fleet = tx.keeps_rule("only a foreman changes a truck, and none is deleted", is_fleet_kept)
    proved require kept_fleet

    are_shifts_kept = shifts.all_changes(before.shifts, (_, old_shift, shift) => {
      is_foreman and shift is not none and old_shift?.ending is none
    })

    kept_shifts =
      tx.keeps_rule("only a foreman changes a shift, and only until it ends", are_shifts_kept)
    proved require kept_shifts

    are_taps_kept =
      taps.all_changes(before.taps, (key, was, _) => { was is none and key.0 == tx.user_id })

    kept_taps = tx.keeps_rule("a tap that took effect is never forgotten", are_taps_kept)
    proved require kept_taps

    only_grows = loads.all_changes(before.loads, (_, was, now) => {
      only_adds_a_line(was, now, tx.user_id, tx.now)
    })

    kept_history = tx.keeps_rule("nothing about a load is rubbed out", only_grows)
    proved require kept_history

    are_in_order = loads.all_changes(before.loads, (_, was, now) => is_in_order(was, now))
    kept_order =
      tx.keeps_rule("a load's steps come in order, so it arrives only once", are_in_order)
    proved require kept_order

    are_own_marks = loads.all_changes(before.loads, (_, _, now) => {
      now is some(load) and is_own_station(role, last_line(load).step)
    })

    kept_stations = tx.keeps_rule("operators mark only their own station", are_own_marks)
    proved require kept_stations

    is_vouched_for = loads.all_changes(before.loads, (_, was, now) => {
      has_two_marks_or_a_foreman(was, now, role)
    })

    kept_vouching = tx.keeps_rule("a load is closed by two marks or by a foreman", is_vouched_for)
    proved require kept_vouching

    rulings_stand =
      loads.all_changes(before.loads, (_, was, now) => { leaves_rulings_standing(was, now, role) })

    kept_rulings = tx.keeps_rule("only a foreman overturns a ruling", rulings_stand)
    proved require kept_rulings

    starts_right = loads.all_changes(before.loads, (_, was, now) => {
      starts_with_payload_and_shift(after, was, now)
    })

    kept_starts = tx.keeps_rule(
      "a new load is its truck's payload, in a shift that was running or had just ended",
      starts_right,
    )
    proved require kept_starts

    starts_as_query = loads.all_changes(before.loads, (_, was, now) => {
      starts_as_query_if_parked_or_between_shifts(after, was, now)
    })

    kept_queries =
      tx.keeps_rule("a load that starts between shifts or parked is a query", starts_as_query)
    proved require kept_queries

    stays_a_query = loads.all_changes(before.loads, (_, was, now) => {
      leaves_such_queries_to_a_foreman(after, was, now, role)
    })

    kept_waiting = tx.keeps_rule("and only a foreman counts such a query", stays_a_query)
    proved require kept_waiting
  }
}
