// The things that can happen to a load, and the state that each leaves it in.

pub table TipPoint | label: Str {
  crusher          | "Crusher"
  stockpile        | "Stockpile"
}

pub type Station = face | tip(TipPoint)

pub table Status | label: Str {
  on_road        | "On the road"
  delivered      | "Delivered"
  queried        | "Queried"
  voided         | "Voided"
}

pub type Reason = Text
  where not it.is_blank() and it.char_count() <= 200, "Give a reason, in up to 200 characters."

// Why a kept loading couldn't go on the road: what had become of its truck when it got through.
pub type Obstacle = later_mark | parked

pub type Step =
  | loaded
  | tipped(TipPoint)
  | tipped_unloaded(TipPoint)  // It arrived, but the loader hadn't marked it.
  | loaded_again               // The truck left the face again, with no arrival marked.
  | mistapped                  // Whoever made the last mark says that it was the wrong truck.
  | settled(TipPoint, Reason)
  | voided(Reason)
  | loaded_late(Obstacle)  // A kept loading that couldn't go on the road.
  | joined(TipPoint)       // A kept loading, for the arrival that had been marked there.

pub table Step.status(self) -> Status {
  :loaded                                    => :on_road
  :tipped(_) or :joined(_) or :settled(_, _) => :delivered
  :tipped_unloaded(_) or :loaded_again or :mistapped or :loaded_late(_) => :queried
  :voided(_)                                 => :voided
}

// Whether it's the loader's mark.
pub fn Step.is_loading(self) -> Bool { self is :loaded | :loaded_late(_) | :joined(_) }

// Whether it's a tipping point's mark.
pub fn Step.is_arrival(self) -> Bool { self is :tipped(_) | :tipped_unloaded(_) }

// Where this step says that the load went.
pub fn Step.tip_point(self) -> TipPoint? {
  match self {
    :tipped(point) | :tipped_unloaded(point) | :joined(point) | :settled(point, _) => point
    else => none
  }
}

// Only a foreman's ruling has one.
pub fn Step.reason(self) -> Text? {
  match self {
    :settled(_, reason) | :voided(reason) => reason
    else => none
  }
}
