// The loader's tally beside the tipping points', split so that each difference has its reason.
import ./load { Load }
import ./tally { Count, tonnes_of }

pub type Outcome = marked_at_both_ends | settled | on_road | queried | voided

// `counted` is what's delivered, and so is on the board.
pub data Columns { loader: Count = Count {}, tips: Count = Count {}, counted: Count = Count {} }

pub data Line { outcome: Outcome, columns: Columns }
pub data Reconciliation { lines: List<Line>, total: Columns }

// A load whose last line is a foreman's rests on their word, however many marks it had before.
spec fn falls_under(load: Load, outcome: Outcome) -> Bool {
  match outcome {
    :marked_at_both_ends => load.latest.step is :tipped(_)
    :settled => load.latest.step is :settled(_, _)
    :on_road => load.status() is :on_road
    :queried => load.status() is :queried
    :voided => load.status() is :voided
  }
}

spec fn Columns.are_of(self, loads: [Load]) -> Bool {
  @loader.is_of(loads, load => load.was_marked_out())
    and @tips.is_of(loads, load => load.was_marked_in())
    and @counted.is_of(loads, load => load.status() is :delivered)
}

pub spec fn Reconciliation.is_of(self, loads: [Load]) -> Bool {
  @total.are_of(loads)
    and @lines.map(line => line.outcome) == Outcome.all
    and every line in @lines {
      line.columns.are_of(loads.filter(load => falls_under(load, line.outcome)))
    }
}

pub fn reconcile(loads: [Load]) -> Reconciliation {
  claim result.is_of(loads)

  // The lines account for each station's whole tally, and for all that's counted.
  claim result.lines.sum(line => line.columns.loader.tonnes) == result.total.loader.tonnes
  claim result.lines.sum(line => line.columns.tips.tonnes) == result.total.tips.tonnes
  claim result.lines.sum(line => line.columns.counted.tonnes) == result.total.counted.tonnes

  lines = Outcome.all.map(outcome => {
    Line { outcome, columns: add_up(loads.filter(load => outcome_of(load) == outcome)) }
  })

  total = add_up(loads)
  prove lines.size == 5
    and lines[0].outcome is :marked_at_both_ends
    and lines[1].outcome is :settled
    and lines[2].outcome is :on_road
    and lines[3].outcome is :queried
    and lines[4].outcome is :voided
  prove every line in lines {
    line.columns.are_of(loads.filter(load => falls_under(load, line.outcome)))
  }

  proof lines_add_up(
    loads,
    load => load.was_marked_out(),
    lines.map(line => line.columns.loader.tonnes),
  )
  proof lines_add_up(
    loads,
    load => load.was_marked_in(),
    lines.map(line => line.columns.tips.tonnes),
  )
  proof lines_add_up(
    loads,
    load => load.status() is :delivered,
    lines.map(line => line.columns.counted.tonnes),
  )
  Reconciliation { lines, total }
}

spec fn tonnes_under(loads: [Load], outcome: Outcome, is_in: pure fn(Load) -> Bool) -> Int {
  tonnes_of(loads.filter(load => falls_under(load, outcome)), is_in)
}

proof fn lines_add_up(loads: [Load], is_in: pure fn(Load) -> Bool, parts: [Int]) {
  require parts.size == 5
  require every i in 0..5 { parts[i] == tonnes_under(loads, Outcome.all[i], is_in) }
  claim parts.sum() == tonnes_of(loads, is_in)

  five_ways(loads, is_in)
  prove parts.sum() == parts[0] + parts[1] + parts[2] + parts[3] + parts[4]
}

proof fn five_ways(loads: [Load], is_in: pure fn(Load) -> Bool) {
  claim tonnes_under(loads, :marked_at_both_ends, is_in)
      + tonnes_under(loads, :settled, is_in)
      + tonnes_under(loads, :on_road, is_in)
      + tonnes_under(loads, :queried, is_in)
      + tonnes_under(loads, :voided, is_in)
    == tonnes_of(loads, is_in)

  if loads.size > 0 { five_ways(loads[1..], is_in) }
}

fn outcome_of(load: Load) -> Outcome {
  // Each load goes on exactly one line.
  claim every outcome: Outcome { falls_under(load, outcome) == (outcome == result) }

  match load.status() {
    :delivered => if load.latest.step is :tipped(_) { :marked_at_both_ends } else { :settled }
    :on_road => :on_road
    :queried => :queried
    :voided => :voided
  }
}

// A station's tally has every load that it tapped, whatever became of that.
fn add_up(loads: [Load]) -> Columns {
  claim result.are_of(loads)

  Columns {
    loader: tally.count(loads.filter(load => load.loading() is not none)),
    tips: tally.count(loads.filter(load => load.arrival() is not none)),
    counted: tally.by_status(loads).delivered,
  }
}
