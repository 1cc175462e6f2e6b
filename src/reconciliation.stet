// The loader's tally beside the tipping points', split so that each difference has its reason.
import ./load { Load }
import ./tally { Count, tonnes_of }

pub type Outcome = marked_at_both_ends | settled | on_road | queried | voided

// `counted` is what's delivered, and so is on the board.
pub data Columns { loader: Count = Count {}, tips: Count = Count {}, counted: Count = Count {} }

pub data Line { outcome: Outcome, columns: Columns }
pub data Reconciliation { lines: List<Line>, total: Columns }

// A load whose last line is a foreman's rests on their word, however many marks it had before.
spec fn falls_under(load: Load, outcome: Outcome) -> Bool {
  match outcome {
    :marked_at_both_ends => load.latest.step is :tipped(_) | :joined(_)
    :settled => load.latest.step is :settled(_, _)
    :on_road => load.status() is :on_road
    :queried => load.status() is :queried
    :voided => load.status() is :voided
  }
}

spec fn Columns.are_of(self, loads: [Load]) -> Bool {
  @loader.is_of(loads, load => load.was_marked_out())
    and @tips.is_of(loads, load => load.was_marked_in())
    and @counted.is_of(loads, load => load.status() is :delivered)
}

pub spec fn Reconciliation.is_of(self, loads: [Load]) -> Bool {
  @total.are_of(loads)
    and @lines.map(line => line.outcome) == Outcome.all
    and every line in @lines {
      line.columns.are_of(loads.filter(load => falls_under(load, line.outcome)))
    }
}

pub fn reconcile(loads: [Load]) -> Reconciliation {
  claim result.is_of(loads)

  lines = Outcome.all.map(outcome => {
    Line { outcome, columns: add_up(loads.filter(load => outcome_of(load) == outcome)) }
  })

  Reconciliation { lines, total: add_up(loads) }
}

fn outcome_of(load: Load) -> Outcome {
  // Each load goes on exactly one line.
  claim every outcome: Outcome { falls_under(load, outcome) == (outcome == result) }

  match load.status() {
    :delivered => if load.latest.step is :settled(_, _) { :settled } else { :marked_at_both_ends }
    :on_road => :on_road
    :queried => :queried
    :voided => :voided
  }
}

// A station's tally has every load that it tapped, whatever became of that.
fn add_up(loads: [Load]) -> Columns {
  claim result.are_of(loads)

  Columns {
    loader: tally.count(loads.filter(load => load.loading() is not none)),
    tips: tally.count(loads.filter(load => load.arrival() is not none)),
    counted: tally.by_status(loads).delivered,
  }
}

// This is the harm, put without `falls_under`: tonnes in a station's tally, or on the board, that
// no line of the report accounts for or that two lines do.
pub proof fn lines_add_up(report: Reconciliation, loads: [Load]) {
  require report.is_of(loads)
  claim report.lines.sum(line => line.columns.loader.tonnes) == report.total.loader.tonnes
  claim report.lines.sum(line => line.columns.tips.tonnes) == report.total.tips.tonnes
  claim report.lines.sum(line => line.columns.counted.tonnes) == report.total.counted.tonnes

  lines = report.lines
  prove lines.size == 5 and every i in 0..5 { lines[i].outcome == Outcome.all[i] }
  column_adds_up(loads, it => it.was_marked_out(), lines.map(it => it.columns.loader.tonnes))
  column_adds_up(loads, it => it.was_marked_in(), lines.map(it => it.columns.tips.tonnes))
  column_adds_up(loads, it => it.status() is :delivered, lines.map(it => it.columns.counted.tonnes))
}

spec fn tonnes_under(loads: [Load], outcome: Outcome, is_in: pure fn(Load) -> Bool) -> Int {
  tonnes_of(loads.filter(load => falls_under(load, outcome)), is_in)
}

proof fn column_adds_up(loads: [Load], is_in: pure fn(Load) -> Bool, cells: [Int]) {
  require cells.size == 5
  require every i in 0..5 { cells[i] == tonnes_under(loads, Outcome.all[i], is_in) }
  claim cells.sum() == tonnes_of(loads, is_in)

  splits_five_ways(loads, is_in)
  prove cells.sum() == cells[0] + cells[1] + cells[2] + cells[3] + cells[4]
}

proof fn splits_five_ways(loads: [Load], is_in: pure fn(Load) -> Bool) {
  claim tonnes_under(loads, :marked_at_both_ends, is_in)
      + tonnes_under(loads, :settled, is_in)
      + tonnes_under(loads, :on_road, is_in)
      + tonnes_under(loads, :queried, is_in)
      + tonnes_under(loads, :voided, is_in)
    == tonnes_of(loads, is_in)

  if loads.size > 0 { splits_five_ways(loads[1..], is_in) }
}
