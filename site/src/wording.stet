// How the page words the things that several screens show.
import locale
import ../../src/shifts { ShownShift }

// A running shift is shown with its planned end.
pub fn shift_times(shift: ShownShift) -> Text {
  end = shift.ending?.at else shift.planned_end
  "{day(shift.started_at)}, {locale.moment_time(shift.started_at)} to {locale.moment_time(end)}"
}

pub fn day(at: Moment) -> Text {
  "{locale.moment_date(at, :short_weekday)} {locale.moment_date(at, :month_and_day)}"
}
