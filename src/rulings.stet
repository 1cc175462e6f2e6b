// The foreman settles a load as delivered, or voids it.
import calls { Seen }
import server/backend { Staff, Tx }
import ../share/steps { Reason, Step }
import ./access
import ./load { Entry }
import ./state { State }

pub type Verdict = crusher | stockpile | void

// A history only grows, so its length says whether anything has happened since it was shown.
pub data Version { load_id: Text, entries: Int }

export mutation rule(
  _: Staff,
  edit db: State,
  edit tx: Tx,
  seen: Seen<Version>,
  verdict: Verdict,
  reason: Reason,
) {
  load_id = seen.value.load_id
  load = access.find_load(db, load_id)
  seen.check_unchanged(
    Version { load_id, entries: load.earlier.size + 1 },
    message: "Something has happened to this load since you saw it. Look again before you decide.",
  )

  step: Step = match verdict {
    :crusher => :settled(:crusher, reason)
    :stockpile => :settled(:stockpile, reason)
    :void => :voided(reason)
  }

  db.loads.put(load_id, load.followed_by(Entry { step, by: tx.user_id, at: tx.now }))
}
