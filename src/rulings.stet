// The foreman settles a load as delivered, or voids it, alone or with other queries.
import calls { Seen }
import server/backend { Staff, Tx }
import ../share/legible
import ../share/pair_warnings
import ../share/steps { Reason, Status, Step }
import ./access
import ./load { Entry, Load }
import ./load_specs { are_a_pair, has_added_line, line }
import ./loads { ShownLoad }
import ./pairs
import ./state { State }

pub type Verdict = crusher | stockpile | void

// A saved `Reason` asks for less, so that the loads from an earlier release can still be read.
pub type NewReason = Reason
  where not legible.as_shown(it).is_empty(), "Give a reason, in up to 200 characters."

// A history only grows, so its length says whether anything has happened since it was shown.
pub data Version { load_id: Text, entries: Int }

// What a foreman is shown before they rule. Each of `paired` may be the same trip as `load`.
pub data Evidence { load: ShownLoad, paired: List<ShownLoad> }

export query evidence(_: Staff, db: State, load_id: Text) -> Evidence {
  // It has just the loads that pair with this one and are queried or delivered, each in its state.
  claim if succeeds {
    every shown in result.paired {
      are_a_pair(db, load_id, shown.id)
        and db.loads.row(shown.id)?.latest.step == shown.latest.step
        and shown.latest.step.status() is :queried | :delivered
    }
  }

  claim if succeeds {
    every id: Text {
      if are_a_pair(db, load_id, id) and db.loads.row(id)?.status() is some(:queried | :delivered) {
        any shown in result.paired { shown.id == id }
      }
    }
  }

  var paired = List<ShownLoad>()
  for (id, load) in pairs.paired_with(db, load_id) {
    if load.status() is :queried | :delivered { paired.push(loads.shown(db, id, load)) }
  }

  Evidence { load: loads.shown(db, load_id, access.find_load(db, load_id)), paired }
}

export query evidence_for_several(staff: Staff, db: State, load_ids: List<Text>) -> List<Evidence> {
  load_ids.map(id => evidence(staff, db, id))
}

spec fn meant(verdict: Verdict, reason: Reason) -> Step {
  match verdict {
    :crusher => Step.settled(:crusher, reason)
    :stockpile => Step.settled(:stockpile, reason)
    :void => Step.voided(reason)
  }
}

// `despite` has the delivered loads that the foreman was warned may be this same trip.
export mutation rule(
  _: Staff,
  edit db: State,
  edit tx: Tx,
  seen: Seen<Version>,
  verdict: Verdict,
  reason: NewReason,
  despite: List<Text> = [],
) {
  spec is_warned = every id: Text {
    if are_a_pair(old db, seen.value.load_id, id)
        and (old db).loads.row(id)?.status() == Status.delivered {
      despite.has(id)
    }
  }

  // A ruling is accepted just when the foreman has seen the load's whole history, whatever its
  // state or shift, and however long that history is. Unless it voids the load, they also have to
  // have been warned of each delivered load that pairs with it.
  claim succeeds
    == ((old db).loads.row(seen.value.load_id) is some(was)
      and seen.value.entries == was.lines().size
      and (verdict is :void or is_warned))

  // This is the harm, put by what's saved: both of a pair count, and the foreman wasn't told.
  claim if succeeds and db.loads.row(seen.value.load_id)?.status() == Status.delivered {
    every id: Text {
      if are_a_pair(old db, seen.value.load_id, id) and not despite.has(id) {
        db.loads.row(id)?.status() != Status.delivered
      }
    }
  }

  // What's saved is the foreman's own verdict and words, on the load that they were looking at.
  claim if succeeds {
    has_added_line(db, old db, seen.value.load_id, line(old tx, meant(verdict, reason)))
  } else {
    identical(db, old db)
  }

  load_id = seen.value.load_id
  load = access.find_load(db, load_id)
  seen.check_unchanged(
    Version { load_id, entries: load.history().size },
    message: "Something has happened to this load since you saw it. Look again before you decide.",
  )

  if verdict is not :void and lacks_a_warning(db, load_id, despite, saved_with: Map()) {
    fail calls.invalid(
      "A load that may be this same trip has just been delivered. Look again before you decide."
    )
  }

  db.loads.put(load_id, ruled(load, tx, verdict, reason))
}

// One query of a list that a foreman was shown: how long its history was, and the loads that they
// were warned may be the same trip.
pub data Listed { entries: Int, despite: List<Text> = [] }

// A refusal has the ids of the loads at fault. The page names them, since it knows the time zone.
pub type Answer = saved | changed(List<Text>) | unwarned(List<Text>)

spec fn is_as_listed(db: State, id: Text, seen: Listed) -> Bool {
  db.loads.row(id) is some(load) and load.status() is :queried and load.lines().size == seen.entries
}

spec fn has_each_warning(db: State, listed: Map<Text, Listed>, id: Text, despite: [Text]) -> Bool {
  every other: Text {
    if are_a_pair(db, id, other)
        and (listed.has(other) or db.loads.row(other)?.status() == Status.delivered) {
      despite.has(other)
    }
  }
}

// `listed` is by load id, so it can't have a load twice.
export mutation rule_on_several(
  _: Staff,
  edit db: State,
  edit tx: Tx,
  listed: Map<Text, Listed>,
  verdict: Verdict,
  reason: NewReason,
) -> Answer {
  spec before = old db
  spec is_saved = succeeds and result is :saved

  // It's saved just when there are loads, each is a query whose whole history the foreman has seen,
  // and unless they're voided, the foreman has been warned of each pair that would count twice.
  claim is_saved
    == (not listed.is_empty() and every id, seen in listed {
      is_as_listed(before, id, seen)
        and (verdict is :void or has_each_warning(before, listed, id, seen.despite))
    })

  // All of its loads gain the one ruling, or none does, and nothing else changes.
  claim if is_saved {
    every id: Text {
      if listed.has(id) {
        before.loads.row(id) is some(was)
          and db.loads.row(id) is some(load)
          and load.continues(was, line(old tx, meant(verdict, reason)))
      } else {
        db.loads.row(id) == before.loads.row(id)
      }
    }
  }

  claim identical(db, if is_saved { State { ..before, loads: db.loads } } else { before })

  // The foreman is told of just the loads that aren't as they were listed.
  claim if succeeds {
    every id: Text {
      (result is :changed(ids) and ids.has(id))
        == (listed.get(id) is some(seen) and not is_as_listed(before, id, seen))
    }
  }

  // One harm is a ruling that's made twice or overturns another. Another is that both of a pair
  // count, and the foreman wasn't told.
  claim every id: Text {
    if before.loads.row(id)?.latest.step is some(:settled(_, _) | :voided(_)) {
      db.loads.row(id) == before.loads.row(id)
    }
  }

  claim if is_saved {
    every id, seen in listed {
      every other: Text {
        if are_a_pair(before, id, other) and not seen.despite.has(other) {
          db.loads.row(id)?.status() != Status.delivered
            or db.loads.row(other)?.status() != Status.delivered
        }
      }
    }
  }

  if listed.is_empty() { fail calls.invalid("Tick at least one query.") }
  changed = changed_since_listed(db, listed)
  if not changed.is_empty() { return :changed(changed) }
  if verdict is not :void {
    unwarned = unwarned_loads(db, listed)
    if not unwarned.is_empty() { return :unwarned(unwarned) }
  }

  for id, _ in listed {
    invariant identical(db, State { ..before, loads: db.loads })
    invariant every other: Text {
      if listed.has(other) and not _rest.has(other) {
        before.loads.row(other) is some(was)
          and db.loads.row(other) is some(load)
          and load.continues(was, line(tx, meant(verdict, reason)))
      } else {
        db.loads.row(other) == before.loads.row(other)
      }
    }

    db.loads.put(id, ruled(access.find_load(db, id), tx, verdict, reason))
  }

  :saved
}

fn changed_since_listed(db: State, listed: Map<Text, Listed>) -> List<Text> {
  claim succeeds == every id, _ in listed { db.loads.row(id) is not none }
  claim if succeeds {
    every id: Text {
      result.has(id) == (listed.get(id) is some(seen) and not is_as_listed(db, id, seen))
    }
  }

  var changed = List<Text>()
  for id, seen in listed {
    load = access.find_load(db, id)
    if load.status() is not :queried or load.history().size != seen.entries { changed.push(id) }
  }

  changed
}

fn unwarned_loads(db: State, listed: Map<Text, Listed>) -> List<Text> {
  claim succeeds == every id, _ in listed { db.loads.row(id) is not none }
  claim if succeeds {
    every id: Text {
      result.has(id)
        == (listed.get(id) is some(seen) and not has_each_warning(db, listed, id, seen.despite))
    }
  }

  var unwarned = List<Text>()
  for id, seen in listed {
    invariant every other: Text {
      unwarned.has(other)
        == (listed.get(other) is some(it)
          and not _rest.has(other)
          and not has_each_warning(db, listed, other, it.despite))
    }

    if lacks_a_warning(db, id, seen.despite, saved_with: listed) { unwarned.push(id) }
  }

  unwarned
}

// Whether delivering this load would count both of a pair whose other load isn't in `despite`.
fn lacks_a_warning(db: State, id: Text, despite: [Text], saved_with: Map<Text, Listed>) -> Bool {
  claim succeeds == (db.loads.row(id) is not none)
  claim if succeeds { result == not has_each_warning(db, saved_with, id, despite) }

  pairs.paired_with(db, id).any(((other_id, other)) => {
    pair_warnings.other_would_count(other.status(), is_in_same_save: saved_with.has(other_id))
      and not despite.has(other_id)
  })
}

fn ruled(load: Load, tx: Tx, verdict: Verdict, reason: Reason) -> Load {
  step: Step = match verdict {
    :crusher => :settled(:crusher, reason)
    :stockpile => :settled(:stockpile, reason)
    :void => :voided(reason)
  }

  load.followed_by(Entry { step, by: tx.user_id, at: tx.now })
}
