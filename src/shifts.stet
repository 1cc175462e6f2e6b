// Starting, replanning and handing over shifts.
import calls { Edit }
import server/backend { Staff, Tx }
import ./access
import ./account
import ./shift { Ending, HandoverNote, Plan, Shift }
import ./state { State }

pub data ShownEnding { foreman: Text, at: Moment, note: Text }

pub data ShownShift {
  key id: Text,
  plan: Plan,
  foreman: Text,
  started_at: Moment,
  planned_end: Moment,
  ending: ShownEnding?,
}

pub fn shown(db: State, id: Str, shift: Shift) -> ShownShift {
  ShownShift {
    id,
    plan: shift.plan,
    foreman: account.name_of(db, shift.started_by),
    started_at: shift.started_at,
    planned_end: shift.planned_end(),
    ending: shift.ending.map(ending => {
      ShownEnding { foreman: account.name_of(db, ending.by), at: ending.at, note: ending.note }
    }),
  }
}

// The shift that's running, or else the one that ended last.
export query latest(_: Staff, db: State) -> ShownShift? {
  (id, shift) = try db.latest_shift()
  shown(db, id, shift)
}

export mutation start(_: Staff, edit db: State, edit tx: Tx, plan: Plan) -> Text {
  start_shift(edit db, edit tx, plan)
}

export mutation replan(_: Staff, edit db: State, id: Text, change: Edit<Plan>) -> Plan {
  shift = access.shift_to_change(db, id)
  plan = change.over(shift.plan)
  db.shifts.put(id, Shift { ..shift, plan })
  plan
}

// With a `next` plan, that shift starts in the same change, so that the loader is never turned away
// between the two. No load is touched: each stays with the shift that loaded it.
export mutation end(
  _: Staff,
  edit db: State,
  edit tx: Tx,
  id: Text,
  note: HandoverNote,
  next: Plan?,
) {
  shift = access.shift_to_change(db, id)
  db.shifts.put(id, Shift { ..shift, ending: Ending { by: tx.user_id, at: tx.now, note } })
  if next is some(plan) { _ = start_shift(edit db, edit tx, plan) }
}

fn start_shift(edit db: State, edit tx: Tx, plan: Plan) -> Text {
  if db.running_shift() is some((_, running)) {
    fail calls.invalid("The shift “{running.plan.name}” is already running. End that one first.")
  }

  id = tx.new_id()
  db.shifts.insert(id, Shift { plan, started_by: tx.user_id, started_at: tx.now })
  id
}
