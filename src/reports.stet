// A report for each shift, which the whole crew can read.
import fields
import server/backend { User }
import ../share/steps { Status, TipPoint }
import ./access
import ./breakdown { Hour, TruckTotal }
import ./load { Load }
import ./reconciliation { Reconciliation }
import ./shifts { ShownShift }
import ./state { State }
import ./tally { Tally, tonnes_of }

pub data Summary { shift: ShownShift, tally: Tally }

// `next` is what to pass as `before` for the older shifts, if there are any.
pub data Summaries { newest_first: List<Summary>, next: Text? }

pub data Report {
  shift: ShownShift,
  tally: Tally,
  to_crusher: Int,
  to_stockpile: Int,
  reconciliation: Reconciliation,
  hours: List<Hour>,
  trucks: List<TruckTotal>,
}

// `at` is when the load was first marked. It has `haul_minutes` only if both ends marked it.
pub data LoadRow {
  key id: Text,
  at: Moment,
  truck: Text,
  tonnes: Int,
  status: Status,
  tip_point: TipPoint?,
  haul_minutes: Int?,
  reason: Text,
}

pub LoadRow is fields.Fields

spec fn LoadRow.shows(self, id: Text, load: Load) -> Bool {
  (@id, @tonnes, @status) == (id, load.tonnes, load.status())
    and load.is_timed_at(@at)
    and match load.latest.step {
      :settled(point, reason) => @tip_point == point and @reason == reason
      :voided(reason) => @tip_point is none and @reason == reason
      :tipped(point) | :tipped_unloaded(point) | :joined(point) =>
        @tip_point == point and @reason == ""
      else => @tip_point is none and @reason == ""
    }
}

const page_size = 20

export query list(_: User, db: State, before: Text?) -> Summaries {
  page = db.shifts.all().reversed().page(before else "", page_size, (id, shift) => {
    Summary { shift: shifts.shown(db, id, shift), tally: tally.by_status(db.loads_of_shift(id)) }
  })

  Summaries { newest_first: page.items, next: page.next }
}

export query one(_: User, db: State, id: Text) -> Report {
  spec own = db.loads_of_shift(id)
  claim succeeds == (db.shifts.row(id) is not none)
  claim if succeeds { result.tally.is_of(own) and result.reconciliation.is_of(own) }
  claim if succeeds {
    result.to_crusher == tonnes_of(
      own,
      load => load.latest.step is :tipped(:crusher) | :joined(:crusher) | :settled(:crusher, _),
    )
      and result.to_stockpile == tonnes_of(
        own,
        load => load.latest.step is :tipped(:stockpile)
          | :joined(:stockpile)
          | :settled(:stockpile, _),
      )
  }

  shift = access.find_shift(db, id)
  loads = db.loads_of_shift(id)
  delivered = loads.filter(load => load.status() is :delivered)
  Report {
    shift: shifts.shown(db, id, shift),
    tally: tally.by_status(loads),
    to_crusher: tonnes_to(delivered, :crusher),
    to_stockpile: tonnes_to(delivered, :stockpile),
    reconciliation: reconciliation.reconcile(loads),
    hours: breakdown.by_hour(shift, delivered),
    trucks: breakdown.by_truck(db, delivered),
  }
}

export query log(_: User, db: State, shift_id: Text) -> List<LoadRow> {
  // Each of the shift's loads is listed once, with the tonnes that it was marked with.
  spec rows = db.rows_of_shift(shift_id)
  claim if succeeds {
    result.size == rows.size and every i in 0..rows.size { result[i].shows(rows[i].0, rows[i].1) }
  }

  db.rows_of_shift(shift_id).map(((id, load)) => LoadRow {
    id,
    at: load.earliest_mark().at,
    truck: access.find_truck(db, load.truck_id).name,
    tonnes: load.tonnes,
    status: load.status(),
    tip_point: load.latest.step.tip_point(),
    haul_minutes: load.haul_minutes(),
    reason: load.latest.step.reason() else "",
  })
}

fn tonnes_to(delivered: [Load], point: TipPoint) -> Int {
  tally.count(delivered.filter(load => load.latest.step.tip_point() == point)).tonnes
}
