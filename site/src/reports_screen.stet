// Every shift, newest first.
import fields
import extra/data_table
import ../../src/reports { Summary }
import ./figures
import ./layout { Shell }
import ./wording

data Row {
  id: Text,
  name: Text,
  times: Text,
  delivered: Int,
  target: Int,
  result: Text,
  queries: Int,
}

Row is fields.Fields

fn row(summary: Summary) -> Row {
  Summary { shift, tally } = summary
  lead = tally.delivered.tonnes - shift.plan.target
  Row {
    id: shift.id,
    name: shift.plan.name,
    times: wording.shift_times(shift),
    delivered: tally.delivered.tonnes,
    target: shift.plan.target,
    result: if shift.ending is none { "Running" } else { "{figures.signed(lead)} t" },
    queries: tally.queried.loads,
  }
}

view ReportsScreen(before: Text? = none) at "/reports" in Shell {
  live summaries = await Server.reports.list(before)
  live columns = [
    data_table.column("name", "Shift", sortable: false),
    data_table.column("times", "When", sortable: false),
    data_table.column("delivered", "Delivered", sortable: false),
    data_table.column("target", "Target", sortable: false),
    data_table.column("result", "Against target", sortable: false, numeric: true),
    data_table.column("queries", "Open queries", sortable: false),
  ]
  live table = data_table.table(@summaries.newest_first.map(row), it => it.id, @columns)

  <title>"Reports"</title>
  <main class="flow">
    <h1>"Reports"</h1>
    <data_table.Table
      table={@table}
      label="Shifts"
      empty="Each shift's report will be listed here."
    >
      view cell(shift, field) {
        match field {
          "name" => <a class="row-link" href="/reports/{shift.id}"><strong>{shift.name}</strong></a>
          "delivered" => <strong>"{wording.tonnes(shift.delivered)}"</strong>
          "target" => "{wording.tonnes(shift.target)}"
          "queries" if shift.queries > 0 => <span class="badge warning">"{shift.queries}"</span>
          else => "{@table.cell_text(shift, field)}"
        }
      }
    </data_table.Table>
    <nav class="row" aria-label="Pages">
      if before is not none { <a href="/reports">"Newest shifts"</a> }
      if @summaries.next is some(next) {
        <a href="/reports?before={next}" class="end">"Older shifts"</a>
      }
    </nav>
  </main>
}
