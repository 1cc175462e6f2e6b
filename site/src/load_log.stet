// Every load of a shift, to search, sort and download.
import browser
import csv
import icons { Icon }
import locale
import time
import extra/data_table { DataTable }
import ../../share/steps { Status }
import ../../src/reports { LoadRow }
import ../../src/shifts { ShownShift }
import ./status_badge { StatusBadge }

pub view LoadLog(shift: ShownShift, loads: List<LoadRow>) {
  live columns = [
    data_table.column("at", "Time", searchable: false),
    data_table.column("truck", "Truck", filter: true, cell_class: "card-top"),
    data_table.column("tonnes", "Tonnes"),
    data_table.column("status", "State", options: status_options(), cell_class: "card-top"),
    data_table.column("tip_point", "Tipped at"),
    data_table.column("haul_minutes", "Haul minutes", cell_class: "wide-only"),
    data_table.column("reason", "Foreman's reason", cell_class: "wrap"),
  ]
  live table = data_table.table(loads, load => load.id, @columns, default_sort: "-at")

  <section class="log">
    <h2>"Every load"</h2>
    <DataTable table={@table} label="Loads" empty="Nothing has been loaded in this shift.">
      view cell(load, field) {
        match field {
          "at" => <a class="row-link" href="/loads/{load.id}">{locale.moment_time(load.at)}</a>
          "status" => <StatusBadge status={load.status}/>
          "tip_point" => "{load.tip_point?.label else ""}"
          else => "{@table.cell_text(load, field)}"
        }
      }
      view buttons() {
        <button on.click={download(shift, loads)}>
          <Icon name={icons.download}/>"Download all"
        </button>
      }
    </DataTable>
  </section>
}

fn status_options() -> List<data_table.FilterOption> {
  Status.all.map(status => data_table.FilterOption { value: status.name, label: status.label })
}

// The page writes the file, since it knows the quarry's time zone and the server doesn't.
fn download(shift: ShownShift, loads: [LoadRow]) {
  var sheet = csv.Writer.for_people(',', [
    :general, :general, :words, :general, :words, :words, :general, :words,
  ])
  sheet.write_row([
    "Date", "Time", "Truck", "Tonnes", "State", "Tipped at", "Haul minutes", "Reason",
  ])
  for load in loads.sorted_by(it => it.at) { sheet.write_row(cells(load)) }

  // Without the byte-order mark, Excel garbles accented letters.
  Files.download(
    File(["\u{feff}{sheet.take_text()}"], "{local_day(shift.started_at)} {shift.plan.name}.csv")
  )
}

fn cells(load: LoadRow) -> List<Text> {
  [
    local_day(load.at),
    // A spreadsheet doesn't read a time that has the narrow space which browsers put before AM.
    locale.moment_time(load.at).replace("\u{202f}", " "),
    load.truck,
    "{load.tonnes}",
    load.status.label,
    load.tip_point?.label else "",
    load.haul_minutes.map(minutes => "{minutes}") else "",
    load.reason,
  ]
}

fn local_day(at: Moment) -> Text { "{locale.local_date(at) else time.date(at)}" }
