// A shift, as it's saved, and how much of its target is due.
import server/store
import ./times { minutes_between }

pub type ShiftName = Text
  where not it.is_blank() and it.char_count() <= 30, "Enter a name of up to 30 characters."

pub type Target = Int where 1 <= it <= 1_000_000, "Enter whole tonnes, from 1 to 1,000,000."
pub type Tenths = Decimal(1)
pub type Hours = Tenths where 0.5 <= it <= 24.0, "Enter from 0.5 to 24 hours."
pub type HaulMinutes = Int where 1 <= it <= 240, "Enter whole minutes, from 1 to 240."
pub type HandoverNote = Text where it.char_count() <= 500, "Keep the note to 500 characters."

// A truck that takes longer than `haul_minutes` from the face to a tipping point is overdue.
pub data Plan { name: ShiftName, target: Target, hours: Hours, haul_minutes: HaulMinutes }

pub data Ending { by: Text, at: Moment, note: HandoverNote }
pub data Shift { plan: Plan, started_by: Text, started_at: Moment, ending: Ending? = none }

pub data ShiftIndexes { is_running: store.Index<Int> }

// The key is unique, so the store refuses a second running shift.
pub ShiftIndexes is store.Indexes<Text, Shift> {
  fn add_keys(edit self, _id: Text, shift: Shift) {
    if shift.ending is none { @is_running.add_unique(1) }
  }
}

pub fn Plan.minutes(self) -> Int {
  claim 10 * result == 60 * @hours.units  // A unit is a tenth of an hour.

  @hours.units * 6
}

pub fn Shift.planned_end(self) -> Moment { @started_at + 1m * @plan.minutes() }

// The tonnes that should have been delivered by now.
pub fn Shift.tonnes_due(self, now: Moment) -> Int {
  claim 0 <= result <= @plan.target
  claim if @ending is not none { result == @plan.target }
  claim if @ending is none {
    result == @plan.tonnes_due_after(minutes_between(@started_at, now))
  }

  if @ending is not none { return @plan.target }
  @plan.tonnes_due_after(minutes_between(@started_at, now))
}

// The target is spread evenly over the planned hours, and rounded down.
pub fn Plan.tonnes_due_after(self, minutes: Int) -> Int {
  claim 0 <= result <= @target
  claim if minutes <= 0 { result == 0 }
  claim if minutes >= @minutes() { result == @target }
  claim if 0 <= minutes <= @minutes() {
    result * @minutes() <= @target * minutes < (result + 1) * @minutes()
  }

  @target * minutes.clamp(0, @minutes()) / @minutes()
}

// How overdue a truck is after this long on the road, from 0 to 100 at twice the haul time.
pub fn Plan.lateness(self, minutes: Int) -> Int {
  claim 0 <= result <= 100
  claim (result > 0) == (minutes > @haul_minutes)
  claim if minutes >= 2 * @haul_minutes { result == 100 }

  minutes_late = minutes.clamp(@haul_minutes, 2 * @haul_minutes) - @haul_minutes
  (100 * minutes_late).ceil_div(@haul_minutes)
}

// As time passes, a truck never looks less overdue, and the shift never owes less.
pub proof fn waiting_never_helps(plan: Plan, sooner: Int, later: Int) {
  claim if sooner <= later { plan.lateness(sooner) <= plan.lateness(later) }
  claim if sooner <= later {
    plan.tonnes_due_after(sooner) <= plan.tonnes_due_after(later)
  }
}
