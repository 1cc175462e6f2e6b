// The rules overlap on purpose, so in rules.tests one could be weakened while another still refused
// the change. These try each by itself, on every step.

const all_steps: List<Step> = [
  :loaded, :tipped(:crusher), :tipped(:stockpile), :tipped_unloaded(:crusher),
  :tipped_unloaded(:stockpile), :loaded_again, :mistapped, :settled(:crusher, "Seen"),
  :voided("Spilled"), :loaded_late(:later_mark), :joined(:crusher),
]

const rulings: List<Step> = [:settled(:crusher, "Seen"), :voided("Spilled")]

fn ending_in(step: Step) -> Load {
  latest = Entry { step, by: "ann", at: Moment.epoch() }
  Load { truck_id: "t1", shift_id: "day", tonnes: 40, latest }
}

fn steps_after(was: Load?) -> List<Step> {
  all_steps.filter(step => is_in_order(was, ending_in(step)))
}

test "only these steps can follow each other" {
  expect steps_after(none) == [:loaded, :tipped_unloaded(:crusher), :tipped_unloaded(:stockpile)]
  for step in all_steps {
    marks: List<Step> = match step {
      :loaded => [:tipped(:crusher), :tipped(:stockpile), :loaded_again, :mistapped]
      :tipped(_) | :joined(_) => [:mistapped]
      else => []
    }

    expect steps_after(ending_in(step)) == marks + rulings
  }
}

fn steps_of(role: Role) -> List<Step> { all_steps.filter(step => is_own_station(role, step)) }

test "each role has only its own steps" {
  expect steps_of(:viewer).is_empty()
  expect steps_of(:loader)
    == [:loaded, :loaded_again, :mistapped, :loaded_late(:later_mark), :joined(:crusher)]
  expect steps_of(:crusher) == [:tipped(:crusher), :tipped_unloaded(:crusher), :mistapped]
  expect steps_of(:stockpile) == [:tipped(:stockpile), :tipped_unloaded(:stockpile), :mistapped]
  expect steps_of(:foreman) == rulings
}

fn who_is_trusted(was: Step?, now: Step) -> List<Role> {
  later = Load { ..ending_in(now), latest: Entry { step: now, by: "bo", at: Moment.epoch() + 1m } }
  Role.all.filter(role => has_two_marks_or_a_foreman(was.map(ending_in), later, role))
}

test "nobody counts a load on one station's word, or writes one off but a foreman" {
  expect who_is_trusted(none, :loaded) == [:loader]
  expect who_is_trusted(none, :tipped(:crusher)).is_empty()
  expect who_is_trusted(Step.loaded, :tipped(:crusher)) == [:crusher, :stockpile]
  expect who_is_trusted(Step.tipped(:crusher), each(:loaded, :tipped(:stockpile))).is_empty()
  for step in all_steps {
    expect who_is_trusted(step, :voided("Spilled")) == [:foreman]
    if step.status() is not :queried | :voided { continue }
    expect all_steps.filter(next => not who_is_trusted(step, next).is_empty()) == rulings
  }
}

fn kept(step: Step) -> Entry {
  Entry { ..ending_in(step).latest, got_through: Moment.epoch() }
}

fn with_history(steps: [Step]) -> Load {
  var load = ending_in(steps[0])
  for step in steps[1..] { load = load.followed_by(ending_in(step).latest) }
  load
}

test "a kept mark joins only a load that has just the other end's, and no wrong tap" {
  arrivals: List<Step> = [:tipped(:crusher), :tipped(:stockpile)]
  cases: List<(List<Step>, List<Step>)> = [
    ([:loaded], arrivals + [Step.loaded_again]),
    ([:loaded, :loaded_again], arrivals),
    ([:loaded_late(:later_mark)], arrivals),
    ([:tipped_unloaded(:crusher)], [:joined(:crusher)]),
    ([:tipped_unloaded(:stockpile)], []),
    ([:loaded, :tipped(:crusher)], []),
    ([:loaded, :mistapped], []),
    ([:loaded, :voided("Spilled")], []),
  ]

  for (history, allowed) in cases {
    was = with_history(history)
    expect all_steps.filter(step => is_in_order(was, was.followed_by(kept(step)))) == allowed
  }

  on_road = with_history([:loaded])
  expect not is_in_order(on_road, on_road.noting(kept(:tipped(:crusher))))

  voided = with_history([:loaded, :voided("Spilled")])
  noted = voided.noting(kept(:tipped(:crusher)))
  expect is_in_order(voided, noted) and not is_in_order(voided, voided.noting(kept(:loaded)))
  expect not is_in_order(noted, noted.noting(kept(:tipped(:stockpile))))
  expect not is_in_order(voided, voided.noting(ending_in(:tipped(:crusher)).latest))
}

test "an operator delivers a query only with both ends' marks, and never undoes a ruling" {
  cases: List<(List<Step>, Bool)> = [
    ([:loaded, :loaded_again], true),
    ([:loaded, :mistapped], false),
    ([:tipped_unloaded(:stockpile)], false),
  ]

  for (history, is_trusted) in cases {
    was = with_history(history)
    now = was.followed_by(kept(:tipped(:crusher)))
    expect has_two_marks_or_a_foreman(was, now, :crusher) == is_trusted
  }

  for ruling in rulings {
    was = with_history([:loaded, ruling])
    expect leaves_rulings_standing(was, was.noting(kept(:tipped(:crusher))), :crusher)
    for step in all_steps {
      expect Role.all.filter(
        role => leaves_rulings_standing(was, was.followed_by(kept(step)), role)
      ) == [:foreman]
    }
  }
}
