// One shift's report.
import ../../src/reports { Report }
import ./charts { HourChart, TruckChart }
import ./figures
import ./layout { Shell }
import ./load_log { LoadLog }
import ./two_tallies { TwoTallies }
import ./wording

view ReportScreen(id: Text) at "/reports/{id}" in Shell {
  live report = await Server.reports.one(id)
  live loads = await Server.reports.log(id)
  live shift = @report.shift

  <title>"{@shift.plan.name}, {wording.day(@shift.started_at)}"</title>
  <main class="flow">
    <header>
      <hgroup>
        <h1>{@shift.plan.name}</h1>
        <p>
          "{wording.shift_times(@shift)}. Started by {@shift.foreman}"
          if @shift.ending is some(ending) {
            ", ended by {ending.foreman}."
          } else {
            ", and still running."
          }
        </p>
      </hgroup>
    </header>
    <Totals report={@report}/>
    if @shift.ending is some(ending) and not ending.note.is_blank() {
      <p><strong>"Handover note: "</strong> {ending.note}</p>
    }
    <TwoTallies reconciliation={@report.reconciliation} tally={@report.tally}/>
    <div class="columns">
      <HourChart hours={@report.hours}/>
      <TruckChart trucks={@report.trucks}/>
    </div>
    <LoadLog shift={@shift} loads={@loads}/>
  </main>
}

view Totals(report: Report) {
  live delivered = report.tally.delivered
  live target = report.shift.plan.target

  <dl class="stats">
    <div>
      <dt>"Delivered"</dt>
      <dd>{wording.tonnes(@delivered.tonnes)}</dd>
      <dd>{@delivered.loads.with_noun("load", "loads")}</dd>
    </div>
    <div>
      <dt>"Against the whole target"</dt>
      <dd>"{figures.signed(@delivered.tonnes - @target)} t"</dd>
      <dd>"Target {wording.tonnes(@target)}"</dd>
    </div>
    <div><dt>"To the crusher"</dt><dd>{wording.tonnes(report.to_crusher)}</dd></div>
    <div><dt>"To the stockpile"</dt><dd>{wording.tonnes(report.to_stockpile)}</dd></div>
  </dl>
}
