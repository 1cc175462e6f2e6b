// The loader's tally beside the tipping points', split so that each difference has its reason.
import ./load { Load }
import ./tally { Count }

pub type Outcome = marked_at_both_ends | settled | on_road | queried | voided

// `counted` is what's delivered, and so is on the board.
pub data Columns { loader: Count = Count {}, tips: Count = Count {}, counted: Count = Count {} }

pub data Line { outcome: Outcome, columns: Columns }
pub data Reconciliation { lines: List<Line>, total: Columns }

pub fn reconcile(loads: [Load]) -> Reconciliation {
  lines = Outcome.all.map(outcome => {
    Line { outcome, columns: add_up(loads.filter(load => outcome_of(load) == outcome)) }
  })

  Reconciliation { lines, total: add_up(loads) }
}

fn outcome_of(load: Load) -> Outcome {
  match load.status() {
    :delivered => if load.latest.step is :tipped(_) { :marked_at_both_ends } else { :settled }
    :on_road => :on_road
    :queried => :queried
    :voided => :voided
  }
}

// A station's tally has every load that it tapped, whatever became of that.
fn add_up(loads: [Load]) -> Columns {
  Columns {
    loader: tally.count(loads.filter(load => load.loading() is not none)),
    tips: tally.count(loads.filter(load => load.arrival() is not none)),
    counted: tally.by_status(loads).delivered,
  }
}
