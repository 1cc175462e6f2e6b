// A device gives each tap an id. A tap that gets no answer from ./marks is kept, and sent again to
// ./kept_taps with the same id, so that only one of the two takes effect.
//
// The page always sends an id. It's optional in ./marks because a tab that was opened before taps
// had ids stays on that release after a deploy, and its taps still have to count. Such a tab keeps
// no taps, so there's nothing to remember for it.
import calls
import uuid { Uuid }
import server/backend { Tx }
import ./state { State }

pub fn has_taken_effect(db: State, tx: Tx, tap_id: Uuid?) -> Bool {
  tap_id is some(id) and db.taps.has((tx.user_id, id))
}

pub fn check_unused(db: State, tx: Tx, tap_id: Uuid?) {
  if has_taken_effect(db, tx, tap_id) { fail calls.invalid("That tap has already got through.") }
}

pub fn remember(edit db: State, tx: Tx, tap_id: Uuid?) {
  if tap_id is some(id) { db.taps.insert((tx.user_id, id), tx.now) }
}
