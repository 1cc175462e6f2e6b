// Scenes in which two of a truck's loads may be one trip.
import tasks
import test_tabs { css }
import server/scenarios { wait }
import ./helpers/board_screen { big_figures }
import ./helpers/crew { invited }
import ./helpers/quarry { delivered, open_quarry, queried_pair, ruling, until }
import ./helpers/ruling_dialogs {
  Question, others_shown, question, rule_by_form, to_crusher, to_void,
}
import ./board
import ./load { Entry }
import ./main { play }
import ./marks

test "a wrong tap and then the real arrival aren't both counted without a question"
    with scenarios, test_tabs {
  play(() => {
    quarry = open_quarry()
    first = quarry.load(quarry.t1)
    wait(3m)
    quarry.crush(first)
    quarry.cy.send(Server.marks.wrong_truck(first))
    wait(5m)
    second = quarry.crush_unloaded(quarry.t1, after: first)

    fran = quarry.fran.open_tab("/")
    fran.click("Settle T1, 40 t, Mon 9:00 AM")
    expect others_shown(fran) == ["T1, 40 t, Mon 9:08 AM Queried"]
    expect fran.has_text(css("dialog"), "may be one trip")
    rule_by_form(fran, to_crusher, "Cy saw it")
    expect question(fran) is none and big_figures(fran)[0] == "40t"

    wait(1s)
    fran.click("Settle T1, 40 t, Mon 9:08 AM")
    expect others_shown(fran) == ["T1, 40 t, Mon 9:00 AM Delivered"]
    expect fran.texts(css(".paired .history li")) == [
      "Mon Mar 1, 9:00 AM Lou marked it leaving the face",
      "Mon Mar 1, 9:03 AM Cy marked it arriving at the crusher",
      "Mon Mar 1, 9:03 AM Cy said that it was the wrong truck",
      "Mon Mar 1, 9:08 AM Fran settled it as delivered to the crusher Cy saw it",
    ]

    rule_by_form(fran, to_crusher, "Cy saw it")
    fran.click(css("dialog.confirm button", text: "No, go back"))
    expect quarry.steps(second) == [:tipped_unloaded(:crusher)]
    rule_by_form(fran, to_void, "Same trip")
    expect quarry.steps(second) == [:tipped_unloaded(:crusher), :voided("Same trip")]
    expect question(fran) is none and big_figures(fran)[0] == "40t"
  })
}

test "a loader's tap that comes after the arrival pairs with it, and a yes counts both"
    with scenarios, test_tabs {
  play(() => {
    quarry = open_quarry()
    wait(8m)
    arrival = quarry.crush_unloaded(quarry.t1)
    wait(1m)
    late = quarry.load(quarry.t1, after: arrival)
    wait(11m)
    next = quarry.load(quarry.t1, after: late)
    wait(8m)
    quarry.crush(next)

    fran = quarry.fran.open_tab("/")
    expect big_figures(fran)[0] == "40t" and fran.count(css(".queries li")) == 2
    fran.click("Settle T1, 40 t, Mon 9:08 AM")
    rule_by_form(fran, to_crusher, "Cy saw it")
    expect big_figures(fran)[0] == "80t"
    wait(1s)
    fran.click("Settle T1, 40 t, Mon 9:09 AM")
    expect others_shown(fran) == ["T1, 40 t, Mon 9:08 AM Delivered"]
    rule_by_form(fran, to_crusher, "Driver confirms the trip")
    expect question(fran)?.warning
      == "Already delivered: T1, 40 t, Mon 9:08 AM. If this was the same trip, its 40 t would count twice."
    fran.click("Yes, count this too")
    expect big_figures(fran)[0] == "120t"
  })
}

test "a load that was settled on the road pairs with an arrival for an hour"
    with scenarios, test_tabs {
  play(() => {
    quarry = open_quarry()
    first = quarry.load(quarry.t1)
    wait(5m)
    quarry.fran.send(ruling(quarry, first, :crusher, "I saw it tip"))
    is_in_time = each(true, false)
    wait(if is_in_time { 54m } else { 56m })
    second = quarry.crush_unloaded(quarry.t1, after: first)

    fran = quarry.fran.open_tab("/loads/{second}")
    fran.click("Settle or void")
    shown = others_shown(fran)
    rule_by_form(fran, to_crusher, "Cy saw it")
    if is_in_time {
      expect shown == ["T1, 40 t, Mon 9:00 AM Delivered"]
      expect question(fran) is not none and quarry.steps(second).size == 1
    } else {
      expect shown.is_empty() and question(fran) is none and quarry.steps(second).size == 2
    }
  })
}

test "a correction asks once about the delivered loads on both sides of it"
    with scenarios, test_tabs {
  play(() => {
    quarry = open_quarry()
    first = quarry.crush_unloaded(quarry.t1)
    quarry.fran.send(ruling(quarry, first, :crusher, "Cy saw it"))
    until(9, 10)
    middle = quarry.load(quarry.t1, after: first)
    quarry.fran.send(ruling(quarry, middle, :void, "Tapped by mistake"))
    until(9, 20)
    last = quarry.crush_unloaded(quarry.t1, after: middle)
    quarry.fran.send(ruling(quarry, last, :crusher, "Cy saw it"))

    fran = quarry.fran.open_tab("/loads/{middle}")
    fran.click("Settle or void")
    rule_by_form(fran, to_crusher, "Driver confirms the trip")
    expect question(fran) == Question {
      warning: "Already delivered: T1, 40 t, Mon 9:00 AM and T1, 40 t, Mon 9:20 AM. If this was the same trip, its 40 t would count twice.",
    }

    fran.click("No, go back")
    expect question(fran) is none and delivered(quarry) == 80
    wait(1s)
    fran.click("Save ruling")
    fran.click("Yes, count this too")
    expect question(fran) is none and delivered(quarry) == 120
  })
}

test "a pair is less than exactly an hour apart, whichever way the clock has gone" {
  loading = Entry { step: :loaded, by: "lou", at: Moment.epoch() + 12h }
  out = Load { truck_id: "t1", shift_id: "day", tonnes: 40, latest: loading }
  paired = [0s, 1h - 1ms, 1ms - 1h, 1h, -1h, 900_000h].map(gap => {
    latest = Entry { step: :tipped_unloaded(:crusher), by: "cy", at: loading.at + gap }
    are_halves(out, Load { ..out, latest })
  })

  expect paired == [true, true, true, false, false, false]
}

test "of two foremen who each settle one of a pair at once, the second is told to look again"
    with scenarios {
  play(() => {
    quarry = open_quarry()
    foremen = [quarry.fran, invited("Gus", :foreman).0]
    settlings = queried_pair(quarry).map(id => ruling(quarry, id, :crusher, "Seen"))
    simulate(only: [], () => {
      replies = tasks.map_index(2, i => foremen[i].post_call(settlings[i]))
      expect replies.count(reply => reply.contains("may be this same trip")) == 1
      expect quarry.lou.send(Server.board.current())?.figures.delivered.tonnes == 40
    })
  })
}

test "a ruling that's on its way as the other load is settled is stopped, and then asks"
    with scenarios, test_tabs {
  play(() => {
    quarry = open_quarry()
    pair = queried_pair(quarry)
    gus = invited("Gus", :foreman).0.open_tab("/loads/{pair[1]}")
    gus.click("Settle or void")
    gus.set_network(:late_request(2s))
    rule_by_form(gus, to_crusher, "Cy saw it")
    quarry.fran.send(ruling(quarry, pair[0], :crusher, "Seen"))
    wait(5s)
    expect gus.has_text(css("dialog"), "may be this same trip") and quarry.steps(pair[1]).size == 1
    expect others_shown(gus) == ["T1, 40 t, Mon 9:00 AM Delivered"]
    gus.click("Save ruling")
    gus.click("Yes, count this too")
    expect quarry.steps(pair[1]).size == 2
  })
}
