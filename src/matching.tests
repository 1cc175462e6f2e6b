// Ties and exact limits, which a scene's clock can't hit.
import ../share/steps { Step }

const noon = Moment.epoch() + 12h
const crusher = Station.tip(:crusher)

// Each of these steps is the one mark of a query, at noon. Their ids are "0", "1" and so on.
fn with_queries(steps: [Step]) -> State {
  var db = State {}
  for i, step in steps {
    latest = Entry { step, by: "ann", at: noon }
    db.loads.insert("{i}", Load { truck_id: "t1", shift_id: "day", tonnes: 40, latest })
  }

  db
}

fn joins(db: State, station: Station, at: Moment) -> Text? {
  load_to_join(db, marks_near(db, "t1", at), station, at)?.0
}

test "at a tie, a loading comes first" {
  (loading, arrival) = (Step.loaded_late(:later_mark), Step.tipped_unloaded(:crusher))
  expect joins(with_queries([arrival]), :face, noon) == "0"
  expect joins(with_queries([loading]), crusher, noon) == "0"
  for db in [with_queries([loading, arrival]), with_queries([arrival, loading])] {
    expect joins(db, :face, noon - 5m) is none and joins(db, crusher, noon + 5m) is none
  }
}

test "marks join for exactly an hour, and only with the loading first" {
  (loaded, tipped) =
    (with_queries([:loaded_late(:later_mark)]), with_queries([:tipped_unloaded(:crusher)]))
  for (haul, is_joined) in [(1h - 1ms, true), (1h, false), (-1ms, false)] {
    expect (joins(loaded, crusher, noon + haul) is not none) == is_joined
    expect (joins(tipped, :face, noon - haul) is not none) == is_joined
  }
}

test "a kept tap is a repeat for exactly two minutes" {
  marks = marks_near(with_queries([:tipped_unloaded(:stockpile)]), "t1", noon)
  for gap in [0s, 2m - 1ms, 1ms - 2m] { expect is_repeat(marks, crusher, noon + gap) }
  for gap in [2m, -2m] { expect not is_repeat(marks, crusher, noon + gap) }
  expect not is_repeat(marks, :face, noon)
}
