// The rules overlap on purpose, so in state.tests one could be weakened while another still refused
// the change. These try each by itself, on every step.
import ./load { Entry }

const all_steps: List<Step> = [
  :loaded, :tipped(:crusher), :tipped(:stockpile), :tipped_unloaded(:crusher),
  :tipped_unloaded(:stockpile), :loaded_again, :mistapped, :settled(:crusher, "Seen"),
  :voided("Spilled"), :loaded_late(:later_mark),
]

const rulings: List<Step> = [:settled(:crusher, "Seen"), :voided("Spilled")]

fn ending_in(step: Step) -> Load {
  latest = Entry { step, by: "ann", at: Moment.epoch() }
  Load { truck_id: "t1", shift_id: "day", tonnes: 40, latest }
}

fn steps_after(was: Load?) -> List<Step> {
  all_steps.filter(step => is_in_order(was, ending_in(step)))
}

test "only these steps can follow each other" {
  expect steps_after(none) == [:loaded, :tipped_unloaded(:crusher), :tipped_unloaded(:stockpile)]
  for step in all_steps {
    marks: List<Step> = match step {
      :loaded => [:tipped(:crusher), :tipped(:stockpile), :loaded_again, :mistapped]
      :tipped(_) => [:mistapped]
      else => []
    }

    expect steps_after(ending_in(step)) == marks + rulings
  }
}

fn steps_of(role: Role) -> List<Step> { all_steps.filter(step => is_own_station(role, step)) }

test "each role has only its own steps" {
  expect steps_of(:viewer).is_empty()
  expect steps_of(:loader) == [:loaded, :loaded_again, :mistapped, :loaded_late(:later_mark)]
  expect steps_of(:crusher) == [:tipped(:crusher), :tipped_unloaded(:crusher), :mistapped]
  expect steps_of(:stockpile) == [:tipped(:stockpile), :tipped_unloaded(:stockpile), :mistapped]
  expect steps_of(:foreman) == rulings
}

fn who_is_trusted(was: Step?, now: Step) -> List<Role> {
  Role.all.filter(role => has_two_marks_or_a_foreman(was.map(ending_in), ending_in(now), role))
}

test "nobody counts a load on one station's word, or writes one off but a foreman" {
  expect who_is_trusted(none, :loaded) == [:loader]
  expect who_is_trusted(none, :tipped(:crusher)).is_empty()
  expect who_is_trusted(Step.loaded, :tipped(:crusher)) == [:crusher, :stockpile]
  expect who_is_trusted(Step.tipped(:crusher), each(:loaded, :tipped(:stockpile))).is_empty()
  for step in all_steps {
    expect who_is_trusted(step, :voided("Spilled")) == [:foreman]
    if step.status() is not :queried | :voided { continue }
    expect all_steps.filter(next => not who_is_trusted(step, next).is_empty()) == rulings
  }
}
