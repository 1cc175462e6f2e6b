// Sets a kept tap among its truck's marks, in order of time.
import ../share/steps { Station }
import ./load { shortest_round_trip }
import ./state { State }

// A mark that wasn't called a wrong tap.
pub data Mark { load_id: Text, is_arrival: Bool, at: Moment }

const longest_haul = 1h

// Oldest first. These include every mark that could bear on a tap at that time.
pub fn marks_near(db: State, truck_id: Str, at: Moment) -> List<Mark> {
  var marks = List<Mark>()
  for (load_id, load) in db.loads_marked_since(truck_id, at - longest_haul) {
    for line in load.marks() {
      marks.push(Mark { load_id, is_arrival: line.step.is_arrival(), at: line.at })
    }
  }

  marks.sorted_by(mark => (mark.at, mark.is_arrival))
}

pub fn is_repeat(marks: [Mark], station: Station, at: Moment) -> Bool {
  marks.any(mark => {
    mark.is_arrival == (station is :tip(_))
      and at - mark.at < shortest_round_trip
      and mark.at - at < shortest_round_trip
  })
}

// At a tie a loading comes first, so a mark at this very time is after it.
pub fn next_after_loading(marks: [Mark], at: Moment) -> Mark? {
  marks.first_where(mark => mark.at >= at)
}
