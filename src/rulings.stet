// The foreman settles a load as delivered, or voids it, alone or with other queries.
import calls { Seen }
import server/backend { Staff, Tx }
import ../share/legible
import ../share/steps { Reason, Status, Step }
import ./access
import ./load { Entry, Load }
import ./load_specs { are_a_pair, has_added_line, line }
import ./loads { ShownLoad }
import ./pairs
import ./state { State }

pub type Verdict = crusher | stockpile | void

// A saved `Reason` asks for less, so that the loads from an earlier release can still be read.
pub type NewReason = Reason
  where not legible.as_shown(it).is_empty(), "Give a reason, in up to 200 characters."

// A history only grows, so its length says whether anything has happened since it was shown.
pub data Version { load_id: Text, entries: Int }

// What a foreman is shown before they rule. Each of `paired` may be the same trip as `load`.
pub data Evidence { load: ShownLoad, paired: List<ShownLoad> }

export query evidence(_: Staff, db: State, load_id: Text) -> Evidence {
  // It has just the loads that pair with this one and are queried or delivered, each in its state.
  claim if succeeds {
    every shown in result.paired {
      are_a_pair(db, load_id, shown.id)
        and db.loads.row(shown.id)?.latest.step == shown.latest.step
        and shown.latest.step.status() is :queried | :delivered
    }
  }

  claim if succeeds {
    every id: Text {
      if are_a_pair(db, load_id, id) and db.loads.row(id)?.status() is some(:queried | :delivered) {
        any shown in result.paired { shown.id == id }
      }
    }
  }

  var paired = List<ShownLoad>()
  for (id, load) in pairs.paired_with(db, load_id) {
    if load.status() is :queried | :delivered { paired.push(loads.shown(db, id, load)) }
  }

  Evidence { load: loads.shown(db, load_id, access.find_load(db, load_id)), paired }
}

export query evidence_for_several(staff: Staff, db: State, load_ids: List<Text>) -> List<Evidence> {
  load_ids.map(id => evidence(staff, db, id))
}

spec fn meant(verdict: Verdict, reason: Reason) -> Step {
  match verdict {
    :crusher => Step.settled(:crusher, reason)
    :stockpile => Step.settled(:stockpile, reason)
    :void => Step.voided(reason)
  }
}

// `despite` has the delivered loads that the foreman was warned may be this same trip.
export mutation rule(
  _: Staff,
  edit db: State,
  edit tx: Tx,
  seen: Seen<Version>,
  verdict: Verdict,
  reason: NewReason,
  despite: List<Text> = [],
) {
  spec is_warned = every id: Text {
    if are_a_pair(old db, seen.value.load_id, id)
        and (old db).loads.row(id)?.status() == Status.delivered {
      despite.has(id)
    }
  }

  // A ruling is accepted just when the foreman has seen the load's whole history, whatever its
  // state or shift, and however long that history is. Unless it voids the load, they also have to
  // have been warned of each delivered load that pairs with it.
  claim succeeds
    == ((old db).loads.row(seen.value.load_id) is some(was)
      and seen.value.entries == was.lines().size
      and (verdict is :void or is_warned))

  // This is the harm, put by what's saved: both of a pair count, and the foreman wasn't told.
  claim if succeeds and db.loads.row(seen.value.load_id)?.status() == Status.delivered {
    every id: Text {
      if are_a_pair(old db, seen.value.load_id, id) and not despite.has(id) {
        db.loads.row(id)?.status() != Status.delivered
      }
    }
  }

  // What's saved is the foreman's own verdict and words, on the load that they were looking at.
  claim if succeeds {
    has_added_line(db, old db, seen.value.load_id, line(old tx, meant(verdict, reason)))
  } else {
    identical(db, old db)
  }

  load_id = seen.value.load_id
  load = access.find_load(db, load_id)
  seen.check_unchanged(
    Version { load_id, entries: load.history().size },
    message: "Something has happened to this load since you saw it. Look again before you decide.",
  )

  paired = pairs.paired_with(db, load_id)
  if verdict is not :void
      and paired.any(((id, other)) => other.status() is :delivered and not despite.has(id)) {
    fail calls.invalid(
      "A load that may be this same trip has just been delivered. Look again before you decide."
    )
  }

  db.loads.put(load_id, ruled(load, tx, verdict, reason))
}

fn ruled(load: Load, tx: Tx, verdict: Verdict, reason: Reason) -> Load {
  step: Step = match verdict {
    :crusher => :settled(:crusher, reason)
    :stockpile => :settled(:stockpile, reason)
    :void => :voided(reason)
  }

  load.followed_by(Entry { step, by: tx.user_id, at: tx.now })
}

// One query of a list that a foreman was shown: how long its history was, and the loads that they
// were warned may be the same trip.
pub data Listed { entries: Int, despite: List<Text> = [] }

// A refusal has the ids of the loads at fault. The page names them, since it knows the time zone.
pub type Answer = saved | changed(List<Text>) | unwarned(List<Text>)

// `listed` is by load id, so it can't have a load twice.
export mutation rule_on_several(
  _: Staff,
  edit db: State,
  edit tx: Tx,
  listed: Map<Text, Listed>,
  verdict: Verdict,
  reason: NewReason,
) -> Answer {
  if listed.is_empty() { fail calls.invalid("Tick at least one query.") }
  var changed = List<Text>(), unwarned = List<Text>()
  for id, seen in listed {
    load = access.find_load(db, id)
    if load.status() is not :queried or load.history().size != seen.entries { changed.push(id) }
    if verdict is not :void and lacks_a_warning(db, listed, id, seen.despite) { unwarned.push(id) }
  }

  if not changed.is_empty() { return :changed(changed) }
  if not unwarned.is_empty() { return :unwarned(unwarned) }
  for id, _ in listed {
    db.loads.put(id, ruled(access.find_load(db, id), tx, verdict, reason))
  }

  :saved
}

// The other load of a pair counts if it's delivered already, or would be by this same save.
fn lacks_a_warning(db: State, listed: Map<Text, Listed>, id: Text, despite: [Text]) -> Bool {
  pairs.paired_with(db, id).any(((other_id, other)) => {
    (other.status() is :delivered or listed.has(other_id)) and not despite.has(other_id)
  })
}
