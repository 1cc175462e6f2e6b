// Sets a kept tap among its truck's marks, in order of time.
import ../share/steps { Station }
import ./access
import ./load { Entry, Load, shortest_round_trip }
import ./state { State }
import ./times { are_within }

// A mark that wasn't called a wrong tap.
pub data NearbyMark { load_id: Text, is_arrival: Bool, at: Moment }

const longest_haul = 1h

// Oldest first. These include every mark that could bear on a tap at that time.
pub fn marks_near(db: State, truck_id: Str, at: Moment) -> List<NearbyMark> {
  claim every mark in result { db.loads.row(mark.load_id)?.truck_id == truck_id }

  left_at = db.load_on_road(truck_id)?.1.latest.at else at
  var marks = List<NearbyMark>()
  for (load_id, load) in db.loads_of_truck_since(truck_id, min(left_at, at - longest_haul)) {
    for line in load.marks() {
      marks.push(NearbyMark { load_id, is_arrival: line.step.is_arrival(), at: line.at })
    }
  }

  marks.sorted_by(mark => (mark.at, mark.is_arrival))
}

pub fn is_repeat(marks: [NearbyMark], station: Station, at: Moment) -> Bool {
  marks.any(mark => {
    mark.is_arrival == (station is :tip(_)) and are_within(shortest_round_trip, mark.at, at)
  })
}

// At a tie a loading comes first, so a mark at this very time is after it.
pub fn next_after_loading(marks: [NearbyMark], at: Moment) -> NearbyMark? {
  marks.first_where(mark => mark.at >= at)
}

// The load that a tap at that time is the missing mark of.
pub fn load_to_join(db: State, marks: [NearbyMark], station: Station, at: Moment) -> (Text, Load)? {
  is_arrival = station is :tip(_)
  other = try if is_arrival {
    marks.last_where(it => it.at <= at)
  } else {
    next_after_loading(marks, at)
  }

  load = access.find_load(db, other.load_id)
  has_only_other_end = if is_arrival {
    load.arrival() is none and load.loading() is not none
  } else {
    load.loading() is none and load.arrival() is not none
  }

  is_near = are_within(longest_haul, other.at, at)
  if has_only_other_end and not load.has_wrong_tap() and (is_near or load.status() is :on_road) {
    (other.load_id, load)
  } else {
    none
  }
}

// A load that's the foreman's to decide, or that they have decided, keeps its state.
pub fn joined(db: State, load: Load, mark: Entry) -> Load {
  if load.status() is :queried and (load.began_parked or began_between_shifts(db, load)) {
    return load.noting(mark)
  }

  match (load.latest.step, mark.step) {
    (:tipped_unloaded(point), :loaded) => load.followed_by(Entry { ..mark, step: :joined(point) })
    (:loaded | :loaded_again | :loaded_late(_), :tipped(_)) => load.followed_by(mark)
    else => load.noting(mark)
  }
}

fn began_between_shifts(db: State, load: Load) -> Bool {
  ending = access.find_shift(db, load.shift_id).ending else return false
  load.first_saved_mark().step.is_arrival() and load.first_saved_mark().at >= ending.at
}
