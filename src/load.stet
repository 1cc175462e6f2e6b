// A load, as it's saved: one trip by one truck, and all that has happened to it.
import ../share/steps { Status, Step }
import ./times { are_within, minutes_between }
import ./truck { Payload }

// One line of a load's history. Only a kept tap's has `got_through`.
pub data Entry { step: Step, by: Text, at: Moment, got_through: Moment? = none }

pub fn Entry.saved_at(self) -> Moment { @got_through else @at }

// A load has no field for its state, which follows from its latest entry. So it's always in exactly
// one, and can't change to another without a line in its history.
pub data Load {
  truck_id: Text,
  shift_id: Text,
  tonnes: Payload,
  began_parked: Bool = false,  // Whether its truck was parked when it was first marked.
  set_back_ms: Size = 0,       // This keeps its truck's loads in order. See ./state/load_order.
  earlier: List<Entry> = [],
  latest: Entry,
  noted: List<Entry> = [],  // Kept marks that came after `latest`, and left the state as it was.
}

pub fn Load.status(self) -> Status {
  // Most other claims speak of a load's state, so these say what each one means.
  claim (result is :on_road) == (@latest.step is :loaded)
  claim (result is :delivered) == (@latest.step is :tipped(_) | :joined(_) | :settled(_, _))
  claim (result is :voided) == (@latest.step is :voided(_))

  @latest.step.status()
}

// These spec functions are the words that claims use for a history. No code calls them.
pub spec fn Load.lines(self) -> [Entry] { @earlier + [@latest] + @noted }

pub spec fn Entry.is_arrival(self) -> Bool { @step is :tipped(_) | :tipped_unloaded(_) }

pub spec fn Entry.is_loading(self) -> Bool { @step is :loaded | :loaded_late(_) | :joined(_) }

pub spec fn Load.was_marked_out(self) -> Bool {
  any line in @lines() { line.is_loading() }
}

pub spec fn Load.was_marked_in(self) -> Bool {
  any line in @lines() { line.is_arrival() }
}

// A wrong tap is the line before the one that owns up to it.
pub spec fn stands(lines: [Entry], i: Int) -> Bool { lines.get(i + 1)?.step != Step.mistapped }

pub spec fn Entry.is_within(self, gap: Duration, of: Moment) -> Bool {
  of - @at < gap and @at - of < gap
}

// Whether it went from the road to delivered less than two minutes ago, and not by a wrong tap.
pub spec fn Load.has_just_been_delivered(self, now: Moment) -> Bool {
  @lines() is [first, second, ..]
    and first.step.status() is :on_road
    and second.step is :tipped(_) | :settled(_, _)
    and second.is_within(2m, now)
    and every line in @lines() { line.step is not :mistapped }
}

// Whether this is the load that `was` there, with one more line and no other change.
pub spec fn Load.continues(self, was: Load, line: Entry) -> Bool {
  (@truck_id, @shift_id, @tonnes) == (was.truck_id, was.shift_id, was.tonnes)
    and (@began_parked, @set_back_ms) == (was.began_parked, was.set_back_ms)
    and @earlier == was.lines()
    and @latest == line
    and @noted.is_empty()
}

// When it left the face, unless it has a wrong tap or no loading. Then it's when it was started.
pub spec fn Load.is_timed_at(self, at: Moment) -> Bool {
  if @was_marked_out() and every line in @lines() { line.step is not :mistapped } {
    any line in @lines() { line.is_loading() and line.at == at }
  } else {
    at == @lines()[0].at
  }
}

// The mark that started it. A kept loading that joins it later may be from before this.
pub fn Load.first_saved_mark(self) -> Entry { @earlier.first() else @latest }

// This is its loading, if it has one and no wrong tap, and otherwise the mark that started it.
pub fn Load.earliest_mark(self) -> Entry {
  claim @is_timed_at(result.at)

  if @has_wrong_tap() { @first_saved_mark() } else { @loading() else @first_saved_mark() }
}

// The lines are in the order that they were saved.
pub fn Load.history(self) -> List<Entry> { @earlier + [@latest] + @noted }

pub fn Load.has_wrong_tap(self) -> Bool { @history().any(entry => entry.step is :mistapped) }

// How its trip turned out. If a kept loading has joined it, that's its arrival, as for any load.
pub fn Load.outcome(self) -> Entry {
  if @latest.step is :joined(point) {
    Entry { ..@first_saved_mark(), step: :tipped(point) }
  } else {
    @latest
  }
}

// The loader's mark, if they made one.
pub fn Load.loading(self) -> Entry? {
  claim (result is not none) == @was_marked_out()

  @history().first_where(entry => entry.step.is_loading())
}

// A tipping point's mark, if one made it.
pub fn Load.arrival(self) -> Entry? {
  claim (result is not none) == @was_marked_in()

  @history().first_where(entry => entry.step.is_arrival())
}

// Each end's mark, unless it was called a wrong tap.
pub fn Load.marks(self) -> List<Entry> {
  spec lines = @lines()
  claim every mark in result {
    any i in 0..lines.size { lines[i] == mark and stands(lines, i) }
  }

  claim every i in 0..lines.size {
    if (lines[i].is_loading() or lines[i].is_arrival()) and stands(lines, i) {
      result.has(lines[i])
    }
  }

  history = @history()
  var marks = List<Entry>()
  for i, entry in history {
    if history.get(i + 1)?.step is some(:mistapped) { continue }
    if entry.step.is_loading() or entry.step.is_arrival() { marks.push(entry) }
  }

  marks
}

pub fn Load.last_marked_at(self) -> Moment {
  // A load arrives only once, so these say that it's the later of its start and its arrival.
  claim result >= @lines()[0].at
  claim if @was_marked_in() {
    any line in @lines() { line.is_arrival() and line.at <= result }
  }

  claim result == @lines()[0].at or any line in @lines() { line.is_arrival() and line.at == result }

  started = @first_saved_mark().at
  max(started, @arrival()?.at else started)
}

// The line that took it off the road, or its first if it was never marked out.
pub fn Load.trip_end(self) -> Entry? { @history().first_where(entry => entry.step is not :loaded) }

pub fn Load.haul_minutes(self) -> Int? { minutes_between((try @loading()).at, (try @arrival()).at) }

// What says that the truck came in: a tipping point's mark, or a foreman who settled the load while
// it was on the road. A later ruling doesn't take that back, but calling it a wrong tap does.
// On a load that an arrival started, only the loading can have been the wrong one.
pub fn Load.standing_arrival(self) -> Entry? {
  history = @history()
  if @has_wrong_tap() and not @first_saved_mark().step.is_arrival() { return none }
  if history is [first, second, ..] and first.step is :loaded and second.step is :settled(_, _) {
    return second
  }

  @arrival()
}

// No truck gets to the face and back this fast, so a second arrival within it is the same one.
pub const shortest_round_trip = 2m

// The line that another arrival at this time would only repeat. One that's far in the future is
// from before the clock was put right.
pub fn Load.fresh_arrival(self, now: Moment) -> Entry? {
  spec is_taken_back = not @lines()[0].is_arrival()
    and any line in @lines() { line.step is :mistapped }
  spec is_settled_on_road =
    @lines() is [first, second, ..] and first.step is :loaded and second.step is :settled(_, _)
  claim if result is some(found) {
    (if is_settled_on_road { found == @lines()[1] } else { found.is_arrival() })
      and @lines().has(found)
      and found.is_within(2m, now)
      and not is_taken_back
  }

  // A load arrives only once, so these say that its arrival is found if it's that recent.
  claim if @has_just_been_delivered(now) { result is not none }
  claim if result is none and not is_taken_back and not is_settled_on_road and @was_marked_in() {
    any line in @lines() { line.is_arrival() and not line.is_within(2m, now) }
  }

  mark = try @standing_arrival()
  if are_within(shortest_round_trip, mark.at, now) { mark } else { none }
}

pub fn Load.followed_by(self, entry: Entry) -> Load {
  Load { ..self, earlier: @history(), latest: entry, noted: [] }
}

pub fn Load.noting(self, mark: Entry) -> Load { Load { ..self, noted: @noted + [mark] } }
