// The foreman settles a load as delivered, or voids it.
import calls { Seen }
import server/backend { Staff, Tx }
import ../share/steps { Reason, Status, Step }
import ./access
import ./load { Entry }
import ./state { State }

pub type Verdict = crusher | stockpile | void

// A history only grows, so its length says whether anything has happened since it was shown.
pub data Version { load_id: Text, entries: Int }

export mutation rule(
  _: Staff,
  edit db: State,
  edit tx: Tx,
  seen: Seen<Version>,
  verdict: Verdict,
  reason: Reason,
) {
  // What's saved is the foreman's own verdict and words, on the load that they were looking at.
  claim if succeeds {
    db.loads.row(seen.value.load_id) is some(ruled)
      and ruled.latest.step.reason() == reason
      and ruled.status() == (if verdict is :void { Status.voided } else { Status.delivered })
  }

  load_id = seen.value.load_id
  load = access.find_load(db, load_id)
  seen.check_unchanged(
    Version { load_id, entries: load.earlier.size + 1 },
    message: "Something has happened to this load since you saw it. Look again before you decide.",
  )

  step: Step = match verdict {
    :crusher => :settled(:crusher, reason)
    :stockpile => :settled(:stockpile, reason)
    :void => :voided(reason)
  }

  db.loads.put(load_id, load.followed_by(Entry { step, by: tx.user_id, at: tx.now }))
}
