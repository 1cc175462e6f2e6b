// Finds the loads that may be the same trip as another, with one end's mark on each.
import ./access
import ./load { Load }
import ./load_specs { are_a_pair, standing_marks }
import ./state { State }
import ./times { are_within }

const widest_pair = 1h

// Oldest first, and in whatever state.
pub fn paired_with(db: State, id: Text) -> List<(Text, Load)> {
  claim succeeds == (db.loads.row(id) is not none)
  claim if succeeds {
    every row in result { db.loads.row(row.0) == row.1 and are_a_pair(db, id, row.0) }
  }

  claim if succeeds {
    every other: Text {
      if are_a_pair(db, id, other) {
        any row in result { row.0 == other }
      }
    }
  }

  load = access.find_load(db, id)
  var paired = List<(Text, Load)>()
  if db.load_before(id, load) is some(row) and are_halves(load, row.1) { paired.push(row) }
  if db.load_after(id, load) is some(row) and are_halves(load, row.1) { paired.push(row) }
  paired
}

fn are_halves(one: Load, other: Load) -> Bool {
  are_within(widest_pair, one.first_saved_mark().at, other.first_saved_mark().at)
    and (half_of(one), half_of(other)) is (some(:loading), some(:arrival))
      | (some(:arrival), some(:loading))
}

// Which end's mark a load has, if it has only one.
type Half = loading | arrival

// This is none if the load has both marks, or neither. One that was called a wrong tap is no mark.
fn half_of(load: Load) -> Half? {
  claim (result == Half.loading) == (standing_marks(load) == (true, false))
  claim (result == Half.arrival) == (standing_marks(load) == (false, true))

  marks = load.marks()
  is_out = marks.any(mark => mark.step.is_loading())
  is_in = marks.any(mark => mark.step.is_arrival())
  if is_out == is_in { none } else if is_out { :loading } else { :arrival }
}
