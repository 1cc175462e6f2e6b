// A report for each shift, which the whole crew can read.
import fields
import server/backend { User }
import ../share/steps { Status, TipPoint }
import ./access
import ./breakdown { Hour, TruckTotal }
import ./load { Load }
import ./reconciliation { Reconciliation }
import ./shifts { ShownShift }
import ./state { State }
import ./tally { Tally }

pub data Summary { shift: ShownShift, tally: Tally }

// `next` is what to pass as `before` for the older shifts, if there are any.
pub data Summaries { newest_first: List<Summary>, next: Text? }

pub data Report {
  shift: ShownShift,
  tally: Tally,
  to_crusher: Int,
  to_stockpile: Int,
  reconciliation: Reconciliation,
  hours: List<Hour>,
  trucks: List<TruckTotal>,
}

// `at` is when the load was first marked. It has `haul_minutes` only if both ends marked it.
pub data LoadRow {
  key id: Text,
  at: Moment,
  truck: Text,
  tonnes: Int,
  status: Status,
  tip_point: TipPoint?,
  haul_minutes: Int?,
  reason: Text,
}

pub LoadRow is fields.Fields

const page_size = 20

export query list(_: User, db: State, before: Text?) -> Summaries {
  page = db.shifts.all().reversed().page(before else "", page_size, (id, shift) => {
    Summary { shift: shifts.shown(db, id, shift), tally: tally.by_status(db.loads_of_shift(id)) }
  })

  Summaries { newest_first: page.items, next: page.next }
}

export query one(_: User, db: State, id: Text) -> Report {
  shift = access.find_shift(db, id)
  loads = db.loads_of_shift(id)
  delivered = loads.filter(load => load.status() is :delivered)
  Report {
    shift: shifts.shown(db, id, shift),
    tally: tally.by_status(loads),
    to_crusher: tonnes_to(delivered, :crusher),
    to_stockpile: tonnes_to(delivered, :stockpile),
    reconciliation: reconciliation.reconcile(loads),
    hours: breakdown.by_hour(shift, delivered),
    trucks: breakdown.by_truck(db, delivered),
  }
}

export query log(_: User, db: State, shift_id: Text) -> List<LoadRow> {
  db.loads.all_with_key(it => it.shift, shift_id).to_list().map(((id, load)) => LoadRow {
    id,
    at: load.first().at,
    truck: access.find_truck(db, load.truck_id).name,
    tonnes: load.tonnes,
    status: load.status(),
    tip_point: load.latest.step.tip_point(),
    haul_minutes: load.haul_minutes(),
    reason: load.latest.step.reason() else "",
  })
}

fn tonnes_to(delivered: [Load], point: TipPoint) -> Int {
  tally.count(delivered.filter(load => load.latest.step.tip_point() == point)).tonnes
}
