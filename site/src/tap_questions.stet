// What an operator is asked before a tap that would make a query for the foreman, or that might
// count one arrival twice.
import locale
import widgets/dialog
import ../../share/steps { Station }
import ../../src/board { TruckLine }

// This is true at once if there's nothing to ask.
pub fn is_meant(truck: TruckLine, station: Station) -> Bool {
  match (station, truck.trip) {
    (:face, :on_road(haul)) => await dialog.confirm(
      "Has {truck.name} been loaded again?",
      detail: "It left at {locale.moment_time(haul.left_at)}, and nobody has marked it arriving. That trip will go to the foreman as a query.",
      accept: "Yes, it's a new load",
    )
    (:tip(_), :on_road(_)) if truck.recent_arrival?.is_fresh == true => await dialog.confirm(
      "Has {truck.name} come with another load already?",
      detail: "{who_marked_it_in(truck)}The loader has marked it out since, so this would count as a second load.",
      accept: "Yes, it's another load",
    )
    (:tip(_), :none_this_shift | :over(_)) => await dialog.confirm(
      "Has {truck.name} come with a load?",
      detail: "{who_marked_it_in(truck)}{why_unexpected(truck)}, so this one will go to the foreman as a query.",
      accept: "Yes, it has tipped",
    )
    else => true
  }
}

// A sentence to go before another, or else nothing.
fn who_marked_it_in(truck: TruckLine) -> Text {
  arrival = truck.recent_arrival else return ""
  "{arrival.by} marked it in at {locale.moment_time(arrival.at)}. "
}

fn why_unexpected(truck: TruckLine) -> Text {
  :over(entry) = truck.trip else return "It has no load on the road"
  "Its last load is already {entry.step.status().name}"
}
