// What the server does with one ruling on several queries.
import calls
import tasks
import server/scenarios { kill, start }
import ./helpers/crew { invited }
import ./helpers/quarry {
  flat_phone, kept_tap, line_counts, open_quarry, queried, queried_pair, ruling, ruling_on_several,
}
import ./board
import ./fleet
import ./kept_taps
import ./loads
import ./main { play }
import ./rulings { Listed, Verdict }
import ./tally { Count }

test "a save rules on just its own loads, and only once however often it's sent" with scenarios {
  play(() => {
    quarry = open_quarry()
    ids = flat_phone(quarry)
    ticked = [ids[7], ids[0], ids[2]]
    save = ruling_on_several(quarry, ticked, :stockpile, "Sam saw them")
    expect quarry.fran.send(save) is :saved
    expect quarry.fran.send(save) == :changed(ticked)
    expect line_counts(quarry, ids) == [2, 1, 2, 1, 1, 1, 1, 2, 1]
    for id in ticked {
      last = quarry.lou.send(Server.loads.one(id)).latest
      expect (last.step, last.by) == (:settled(:stockpile, "Sam saw them"), "Fran")
    }
  })
}

test "nothing is saved if a load has gained a mark, even though it's still a query" with scenarios {
  play(() => {
    quarry = open_quarry()
    quarry.fran.send(Server.fleet.set_parked(quarry.t2, true))
    ids = flat_phone(quarry)
    save = ruling_on_several(quarry, ids, each(Verdict.crusher, :void), "Seen")
    _ = quarry.lou.send(Server.kept_taps.send(kept_tap(quarry.t2, :face, 5m)))
    expect quarry.fran.send(save) == :changed([ids[7]])
    expect queried(quarry) == Count { loads: 9, tonnes: 216 }
  })
}

test "a save with no loads, an unknown one or one that's not a query saves nothing" with scenarios {
  play(() => {
    quarry = open_quarry()
    (query, on_road) = (quarry.crush_unloaded(quarry.t1), quarry.load(quarry.t2))
    expect quarry.fran.send(ruling_on_several(quarry, [], :void, "None")) fails e
      and e.kind is :invalid
    unknown = Map.of([query, "unknown"], id => (id, Listed { entries: 1 }))
    expect quarry.fran.send(Server.rulings.rule_on_several(unknown, :void, "Both")) fails e
      and e.kind is :not_found
    expect quarry.fran.send(ruling_on_several(quarry, [query, on_road], :void, "Both"))
      == :changed([on_road])
    expect line_counts(quarry, [query, on_road]) == [1, 1]
  })
}

test "a save counts the second load of a pair only if it says that the foreman was warned"
    with scenarios {
  play(() => {
    quarry = open_quarry()
    pair = queried_pair(quarry)
    is_first_delivered = each(true, false)
    if is_first_delivered { quarry.fran.send(ruling(quarry, pair[0], :crusher, "Seen")) }
    halves = if is_first_delivered { pair[1..] } else { pair[..] }
    ticked = halves + [quarry.crush_unloaded(quarry.t2)]
    before = queried(quarry)
    expect quarry.fran.send(ruling_on_several(quarry, ticked, :crusher, "Seen"))
      == :unwarned(halves)
    expect queried(quarry) == before

    warned = ruling_on_several(quarry, ticked, :crusher, "Seen", despite: pair)
    expect quarry.fran.send(warned) is :saved
    expect quarry.lou.send(Server.board.current())?.figures.delivered.tonnes == 105
  })
}

test "of two foremen whose lists overlap and who save at once, only one's is saved" with scenarios {
  play(() => {
    quarry = open_quarry()
    ids = [quarry.t1, quarry.t2, quarry.t3].map(truck => quarry.crush_unloaded(truck))
    foremen = [quarry.fran, invited("Flo", :foreman).0]
    saves = [
      ruling_on_several(quarry, ids[..2], :crusher, "Seen"),
      ruling_on_several(quarry, ids[1..], :void, "Not seen"),
    ]

    simulate(only: [], () => {
      answers = tasks.map_index(2, i => foremen[i].send(saves[i]))
      is_frans = answers[0] is :saved
      expect answers[if is_frans { 1 } else { 0 }] == :changed([ids[1]])
      expect line_counts(quarry, ids) == if is_frans { [2, 2, 1] } else { [1, 2, 2] }
    })
  })
}

test "a save is whole or absent after a crash, and is saved once when it's sent again"
    with scenarios {
  play(() => {
    quarry = open_quarry()
    ids = [quarry.t1, quarry.t2, quarry.t3].map(truck => quarry.crush_unloaded(truck))
    save = ruling_on_several(quarry, ids, :crusher, "Seen")
    same_press = quarry.fran.with_header("idempotency-key", "one-press")
    _ = simulate(() => same_press.post_call(save))
    kill()
    start([])
    expect line_counts(quarry, ids) is [1, 1, 1] | [2, 2, 2]
    expect same_press.send(save) is :saved
    for id in ids {
      expect quarry.steps(id) == [:tipped_unloaded(:crusher), :settled(:crusher, "Seen")]
    }
  })
}
