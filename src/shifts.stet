// Starting, replanning and handing over shifts.
import calls { Edit }
import server/backend { Staff, Tx }
import ./access
import ./account
import ./shift { Ending, HandoverNote, Plan, Shift }
import ./state { State }

pub data ShownEnding { foreman: Text, at: Moment, note: Text }

pub data ShownShift {
  key id: Text,
  plan: Plan,
  foreman: Text,
  started_at: Moment,
  planned_end: Moment,
  ending: ShownEnding?,
}

pub fn shown(db: State, id: Str, shift: Shift) -> ShownShift {
  ShownShift {
    id,
    plan: shift.plan,
    foreman: account.name_of(db, shift.started_by),
    started_at: shift.started_at,
    planned_end: shift.planned_end(),
    ending: shift.ending.map(ending => {
      ShownEnding { foreman: account.name_of(db, ending.by), at: ending.at, note: ending.note }
    }),
  }
}

// The shift that's running, or else the one that ended last.
export query latest(_: Staff, db: State) -> ShownShift? {
  (id, shift) = try db.latest_shift()
  shown(db, id, shift)
}

export mutation start(_: Staff, edit db: State, edit tx: Tx, plan: Plan) -> Text {
  // A shift starts just when none is running.
  claim succeeds == ((old db).running_shift() is none)
  claim if succeeds {
    has_begun(db, old db, result, plan, old tx)
      and db.shifts.differs_only_at((old db).shifts, result)
  }

  claim identical(db, State { ..old db, shifts: db.shifts })

  start_shift(edit db, edit tx, plan)
}

export mutation replan(_: Staff, edit db: State, id: Text, change: Edit<Plan>) -> Plan {
  // Only the plan changes, and only that of a shift which hasn't ended.
  claim if succeeds {
    (old db).shifts.row(id) is some(was)
      and was.ending is none
      and db.shifts.row(id) == Shift { ..was, plan: result }
      and db.shifts.differs_only_at((old db).shifts, id)
  }

  claim identical(db, State { ..old db, shifts: db.shifts })

  shift = access.shift_to_change(db, id)
  plan = change.over(shift.plan)
  db.shifts.put(id, Shift { ..shift, plan })
  plan
}

// With a `next` plan, that shift starts in the same change, so that the loader is never turned away
// between the two. No load is touched: each stays with the shift that loaded it.
export mutation end(
  _: Staff,
  edit db: State,
  edit tx: Tx,
  id: Text,
  note: HandoverNote,
  next: Plan?,
) {
  spec before = old db
  spec ending = Ending { by: (old tx).user_id, at: (old tx).now, note }

  // The running shift can always be ended, and no other can. A proof starts from any rows at all,
  // so this has to say that just one is running, though the store never saves two.
  claim if before.shifts.row(id) is some(was) and was.ending is none {
    if before.shifts.count_by(it => it.is_running, 1) == 1 { succeeds }
  } else {
    fails
  }

  claim if succeeds {
    before.shifts.row(id) is some(was) and db.shifts.row(id) == Shift { ..was, ending }
  }

  // The next shift begins if one was asked for, and otherwise none does.
  claim if succeeds and next is some(plan) {
    any next_id: Text { has_begun(db, before, next_id, plan, old tx) }
  }

  claim if next is none { db.shifts.differs_only_at(before.shifts, id) }
  claim identical(db, State { ..before, shifts: db.shifts })

  shift = access.shift_to_change(db, id)
  db.shifts.put(id, Shift { ..shift, ending: Ending { by: tx.user_id, at: tx.now, note } })
  if next is some(plan) { _ = start_shift(edit db, edit tx, plan) }
}

// Whether the shift under `id` is new, and was started by the caller just now with this plan.
spec fn has_begun(db: State, before: State, id: Text, plan: Plan, tx: Tx) -> Bool {
  before.shifts.row(id) is none
    and db.shifts.row(id) == Shift { plan, started_by: tx.user_id, started_at: tx.now }
}

fn start_shift(edit db: State, edit tx: Tx, plan: Plan) -> Text {
  if db.running_shift() is some((_, running)) {
    fail calls.invalid("The shift “{running.plan.name}” is already running. End that one first.")
  }

  id = tx.new_id()
  db.shifts.insert(id, Shift { plan, started_by: tx.user_id, started_at: tx.now })
  id
}
