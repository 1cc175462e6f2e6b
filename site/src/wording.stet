// How the page words the things that several screens show.
import locale
import ../../share/steps { Obstacle }
import ../../src/loads { ShownEntry, ShownLoad }
import ../../src/shifts { ShownShift }
import ../../src/tally { Count }

// A running shift is shown with its planned end.
pub fn shift_times(shift: ShownShift) -> Text {
  end = shift.ending?.at else shift.planned_end
  "{day(shift.started_at)}, {locale.moment_time(shift.started_at)} to {locale.moment_time(end)}"
}

pub fn day(at: Moment) -> Text {
  "{locale.moment_date(at, :short_weekday)} {locale.moment_date(at, :month_and_day)}"
}

pub fn tonnes(amount: Int) -> Text { "{amount.with_commas()} t" }

pub fn count(total: Count) -> Text {
  "{total.loads.with_noun("load", "loads")}, {tonnes(total.tonnes)}"
}

// People know a load by its truck and the time that it was first marked.
pub fn load_title(load: ShownLoad) -> Text {
  at = load.first.at
  "{load.truck}, {load.tonnes} t, {locale.moment_date(at, :short_weekday)} {locale.moment_time(at)}"
}

// Why a load is in the queries column.
pub fn query(load: ShownLoad) -> Text {
  ShownEntry { step, by, at, .. } = load.latest
  if load.history.last() != load.latest {
    return "Marked at both ends, but it started between shifts or parked."
  }

  match step {
    :loaded_again => "Loaded again at {locale.moment_time(at)}, with no arrival marked."
    :tipped_unloaded(point) => "Tipped at the {point.name}, with no loading marked."
    :loaded_late(obstacle) => "Marked out with no signal, and {obstacle_words(obstacle)}."
    else => "{by} says that it was the wrong truck."
  }
}

pub fn entry(line: ShownEntry) -> Text {
  match line.step {
    :loaded | :joined(_) => "{line.by} marked it leaving the face"
    :tipped(point) => "{line.by} marked it arriving at the {point.name}"
    :tipped_unloaded(point) =>
      "{line.by} marked it arriving at the {point.name}, with no loading marked"
    :loaded_again => "{line.by} loaded the truck again, with no arrival marked"
    :loaded_late(obstacle) => "{line.by} marked it leaving the face, but {obstacle_words(obstacle)}"
    :mistapped => "{line.by} said that it was the wrong truck"
    :settled(point, _) => "{line.by} settled it as delivered to the {point.name}"
    :voided(_) => "{line.by} voided it"
  }
}

table obstacle_words(obstacle: Obstacle) -> Str {
  :later_mark => "the truck had a later mark when the tap got through"
  :parked     => "the truck was parked when the tap got through"
}
