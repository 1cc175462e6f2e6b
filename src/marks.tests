// These call the server directly, as anyone with an account could.
import calls { Edit }
import tasks
import server/scenarios { anonymous, kill, move_clock, start, wait }
import ./helpers/crew { id_of, invited }
import ./helpers/quarry { open_quarry, ruling }
import ./fleet { TruckDetails }
import ./loads
import ./main { play }
import ./people
import ./shifts

test "a load is delivered by the loader's mark and then a tipping point's" with scenarios {
  play(() => {
    quarry = open_quarry()
    load = quarry.load(quarry.t1)
    expect quarry.sam.send(Server.marks.arrived(load, :stockpile)).is_new
    shown = quarry.cy.send(Server.loads.one(load))
    expect shown.history.map(it => (it.step, it.by))
      == [(:loaded, "Lou"), (:tipped(:stockpile), "Sam")]
    expect anonymous().send(Server.loads.one(load)) fails e and e.kind is :signed_out
  })
}

test "three people who mark the same arrival at once count it once" with scenarios {
  play(() => {
    quarry = open_quarry()
    load = quarry.load(quarry.t1)
    taps = [
      (quarry.cy, TipPoint.crusher),
      (invited("Di", :crusher).0, TipPoint.crusher),
      (quarry.sam, TipPoint.stockpile),
    ]
    simulate(only: [], () => {
      receipts = tasks.map_index(3, i => taps[i].0.send(Server.marks.arrived(load, taps[i].1)))
      expect receipts.count(it => it.is_new) == 1 and receipts.all(it => it.by == receipts[0].by)
      expect quarry.steps(load) == [:loaded, receipts[0].step]
    })
  })
}

test "two loaders who mark the same departure at once count it once" with scenarios {
  play(() => {
    quarry = open_quarry()
    loaders = [quarry.lou, invited("Lee", :loader).0]
    simulate(only: [], () => {
      receipts = tasks.map_index(2, i => loaders[i].send(Server.marks.loaded(quarry.t1, none)))
      expect receipts.count(it => it.is_new) == 1 and receipts[0].load_id == receipts[1].load_id
      expect quarry.steps(receipts[0].load_id) == [:loaded]
    })
  })
}

test "a late second mark of an arrival doesn't deliver the truck's next load" with scenarios {
  play(() => {
    quarry = open_quarry()
    first = quarry.load(quarry.t1)
    quarry.crush(first)
    second = quarry.load(quarry.t1, after: first)
    expect not quarry.sam.send(Server.marks.arrived(first, :stockpile)).is_new
    expect quarry.steps(second) == [:loaded]
  })
}

test "loading a truck again makes a query of its earlier trip, and of no other" with scenarios {
  play(() => {
    quarry = open_quarry()
    (first, other) = (quarry.load(quarry.t1), quarry.load(quarry.t2))
    second = quarry.load(quarry.t1, after: first)
    expect quarry.cy.send(Server.marks.arrived(first, :crusher)) fails e
      and e.message.contains("now a query")
    expect quarry.steps(first) == [:loaded, :loaded_again]
    expect quarry.steps(second) == [:loaded] and quarry.steps(other) == [:loaded]
  })
}

test "a screen that's a whole trip behind can't add a load" with scenarios {
  play(() => {
    quarry = open_quarry()
    quarry.crush(quarry.load(quarry.t1))
    wait(3m)
    _ = quarry.load(quarry.t2)
    expect quarry.lou.send(Server.marks.loaded(quarry.t1, none)) fails e
      and e.message.contains("Someone else has just marked T1")
    expect quarry.cy.send(
      Server.marks.arrived_unloaded(each(quarry.t1, quarry.t2), none, :crusher)
    ) fails e and e.message.contains("Someone else has just marked")
  })
}

test "nor can a screen that still shows the trip before the last" with scenarios {
  play(() => {
    quarry = open_quarry()
    first = quarry.load(quarry.t1)
    quarry.crush(first)
    second = quarry.load(quarry.t1, after: first)
    quarry.crush(second)
    wait(3m)
    expect quarry.lou.send(Server.marks.loaded(quarry.t1, first)) fails e
      and e.message.contains("Someone else has just marked T1")
    expect quarry.cy.send(Server.marks.arrived_unloaded(quarry.t1, first, :crusher)) fails e
      and e.message.contains("Someone else has just marked T1")
    expect quarry.cy.send(Server.marks.arrived_unloaded(quarry.t1, second, :crusher)).is_new
  })
}

test "three people who mark the same unloaded arrival at once make one query" with scenarios {
  play(() => {
    quarry = open_quarry()
    taps = [
      (quarry.cy, TipPoint.crusher),
      (invited("Di", :crusher).0, TipPoint.crusher),
      (quarry.sam, TipPoint.stockpile),
    ]
    simulate(only: [], () => {
      receipts = tasks.map_index(3, i => {
        taps[i].0.send(Server.marks.arrived_unloaded(quarry.t1, none, taps[i].1))
      })

      expect receipts.count(it => it.is_new) == 1
      expect receipts.all(it => (it.load_id, it.by) == (receipts[0].load_id, receipts[0].by))
      expect quarry.fran.send(Server.loads.queries()).count.loads == 1
    })
  })
}

test "a trip that arrives as its truck is loaded again is delivered or queried, and not both"
    with scenarios {
  play(() => {
    quarry = open_quarry()
    first = quarry.load(quarry.t1)
    taps = [
      (quarry.cy, Server.marks.arrived(first, :crusher)),
      (quarry.lou, Server.marks.loaded(quarry.t1, first)),
    ]
    simulate(only: [], () => {
      replies = tasks.map_index(2, i => taps[i].0.post_call(taps[i].1))
      is_late = replies[0].contains("now a query")
      expect is_late or replies[0].bool_at("is_new")
      expect quarry.steps(first)
        == [:loaded, if is_late { :loaded_again } else { :tipped(:crusher) }]
      expect quarry.steps(replies[1].text_at("load_id")) == [:loaded]
    })
  })
}

test "an arrival with no loading is a query, unless the truck has only just tipped" with scenarios {
  play(() => {
    quarry = open_quarry()
    load = quarry.load(quarry.t1)
    quarry.crush(load)
    tap = Server.marks.arrived_unloaded(quarry.t1, load, :stockpile)
    wait(110s)
    expect quarry.sam.send(tap).load_id == load
    wait(20s)
    query = quarry.sam.send(tap).load_id
    expect quarry.steps(query) == [:tipped_unloaded(:stockpile)]
    expect quarry.sam.send(tap).load_id == query
  })
}

test "nobody marks another's station, not even a foreman" with scenarios {
  play(() => {
    quarry = open_quarry()
    (load, viewer) = (quarry.load(quarry.t1), invited("Vi", :viewer).0)
    for other in [quarry.cy, quarry.sam, quarry.fran, copy viewer] {
      expect other.send(Server.marks.loaded(quarry.t2, none)) fails e and e.kind is :forbidden
    }

    for other in [quarry.lou, quarry.sam, quarry.fran, viewer] {
      expect other.send(Server.marks.arrived(load, :crusher)) fails e and e.kind is :forbidden
      expect other.send(Server.marks.arrived_unloaded(quarry.t2, none, :crusher)) fails e
        and e.kind is :forbidden
    }

    quarry.fran.send(Server.people.set_role(id_of(quarry.fran, "Cy"), :stockpile))
    expect quarry.cy.send(Server.marks.arrived(load, :crusher)) fails e
      and e.message == "That mark is for the crusher operator, and your job is “Stockpile”."
  })
}

test "an operator can query their own last mark, for five minutes" with scenarios {
  play(() => {
    quarry = open_quarry()
    (first, second, third) =
      (quarry.load(quarry.t1), quarry.load(quarry.t2), quarry.load(quarry.t3))
    quarry.crush(second)
    expect quarry.lou.send(Server.marks.wrong_truck(second)) fails e and e.kind is :forbidden
    wait(290s)
    quarry.lou.send(Server.marks.wrong_truck(first))
    quarry.cy.send(Server.marks.wrong_truck(second))
    expect quarry.steps(first) == [:loaded, :mistapped]
    expect quarry.steps(second) == [:loaded, :tipped(:crusher), :mistapped]
    expect quarry.lou.send(Server.marks.wrong_truck(first)) fails e and e.kind is :forbidden
    wait(20s)
    expect quarry.lou.send(Server.marks.wrong_truck(third)) fails e and e.kind is :invalid
  })
}

test "a parked truck or an ended shift takes no new load, but one on the road can arrive"
    with scenarios {
  play(() => {
    quarry = open_quarry()
    load = quarry.load(quarry.t1)
    quarry.fran.send(Server.fleet.set_parked(quarry.t1, true))
    expect quarry.lou.send(Server.marks.loaded(quarry.t1, load)) fails e
      and e.message.contains("T1 is parked")
    quarry.fran.send(Server.shifts.end(quarry.day, "", none))
    expect quarry.lou.send(Server.marks.loaded(quarry.t2, none)) fails e
      and e.message.contains("No shift is running")
    quarry.crush(load)
  })
}

test "a load keeps the payload that its truck had" with scenarios {
  play(() => {
    quarry = open_quarry()
    first = quarry.load(quarry.t1)
    change =
      Edit.of(TruckDetails { name: "T1", payload: 40 }, TruckDetails { name: "T1", payload: 44 })
    _ = quarry.fran.send(Server.fleet.update(quarry.t1, change))
    quarry.crush(first)
    second = quarry.load(quarry.t1, after: first)
    expect [first, second].map(id => quarry.cy.send(Server.loads.one(id)).tonnes) == [40, 44]
  })
}

test "a reloading is saved whole and once, through crashes and a restart" with scenarios {
  play(() => {
    quarry = open_quarry()
    first = quarry.load(quarry.t1)
    same_tap = quarry.lou.with_header("idempotency-key", "one-tap")
    _ = simulate(() => same_tap.post_call(Server.marks.loaded(quarry.t1, first)))
    receipt = same_tap.send(Server.marks.loaded(quarry.t1, first))
    kill()
    start([])
    expect receipt.is_new and quarry.steps(receipt.load_id) == [:loaded]
    expect quarry.steps(first) == [:loaded, :loaded_again]
  })
}

test "a second mark of an arrival adds nothing, even if the foreman has ruled in between"
    with scenarios {
  play(() => {
    quarry = open_quarry()
    load = quarry.cy.send(Server.marks.arrived_unloaded(quarry.t1, none, :crusher)).load_id
    wait(30s)
    quarry.fran.send(ruling(quarry, load, each(:crusher, :void), "Asked the driver"))
    wait(30s)
    second = quarry.sam.send(Server.marks.arrived_unloaded(quarry.t1, load, :stockpile))
    expect not second.is_new and second.load_id == load
    expect (second.step, second.by) == (:tipped_unloaded(:crusher), "Cy")
  })
}

test "a truck that really arrives just after a wrong tap on it becomes a query" with scenarios {
  play(() => {
    quarry = open_quarry()
    load = quarry.load(quarry.t1)
    quarry.crush(load)
    quarry.cy.send(Server.marks.wrong_truck(load))
    if each(true, false) { quarry.fran.send(ruling(quarry, load, :void, "It was T2")) }
    expect quarry.sam.send(Server.marks.arrived_unloaded(quarry.t1, load, :stockpile)).is_new
  })
}

test "an arrival isn't taken for the last one because the clock has been set back" with scenarios {
  play(() => {
    quarry = open_quarry()
    load = quarry.load(quarry.t1)
    quarry.crush(load)
    move_clock(-1h)
    tap = Server.marks.arrived_unloaded(quarry.t1, load, :crusher)
    expect quarry.cy.send(tap).is_new
    expect not quarry.cy.send(tap).is_new
  })
}

test "a tap with a signal goes to the running shift, even if the clock now says that it hasn't begun"
    with scenarios {
  play(() => {
    quarry = open_quarry()
    move_clock(-1h)
    ids = [quarry.load(quarry.t1), quarry.crush_unloaded(quarry.t2)]
    expect quarry.load_ids(quarry.day) == ids
  })
}
