// The reconciliation that a foreman would otherwise do by hand.
import fields
import extra/data_table
import ../../src/reconciliation { Columns, Outcome, Reconciliation }
import ../../src/tally { Count, Tally }
import ./wording

data Row { label: Text, loader: Text, tips: Text, counted: Text }

Row is fields.Fields

pub view TwoTallies(reconciliation: Reconciliation, tally: Tally) {
  live rows = reconciliation.lines.map(line => row(outcome_label(line.outcome), line.columns))
    + [row("Total", reconciliation.total)]
  live columns = [
    data_table.column("label", "Loads", sortable: false),
    data_table.column("loader", "Loader marked", sortable: false, numeric: true),
    data_table.column("tips", "Tipping points marked", sortable: false, numeric: true),
    data_table.column("counted", "Counted", sortable: false, numeric: true),
  ]
  live table = data_table.table(@rows, it => it.label, @columns)

  <section class="two-tallies">
    <hgroup>
      <h2>"The two tallies"</h2>
      <p>{verdict(tally)}</p>
    </hgroup>
    <data_table.Table table={@table} label="The two tallies"/>
  </section>
}

fn row(label: Str, columns: Columns) -> Row {
  Row {
    label,
    loader: cell(columns.loader),
    tips: cell(columns.tips),
    counted: cell(columns.counted),
  }
}

fn cell(count: Count) -> Text {
  if count.loads == 0 { "–" } else { wording.count(count) }
}

table outcome_label(outcome: Outcome) -> Str {
  :marked_at_both_ends => "Marked at both ends"
  :settled             => "Settled as delivered"
  :on_road             => "Still on the road"
  :queried             => "Queried"
  :voided              => "Voided"
}

fn verdict(tally: Tally) -> Text {
  open = Count {
    loads: tally.on_road.loads + tally.queried.loads,
    tonnes: tally.on_road.tonnes + tally.queried.tonnes,
  }

  if open.loads == 0 {
    "Every load is accounted for."
  } else {
    "Still to account for: {wording.count(open)}."
  }
}
