// Scenes in which a foreman ticks queries and settles them at once. What the server does with that
// save is in several_rulings.tests.
import test_tabs { BrowserTab, css }
import server/scenarios { becomes_true, kill, start, wait }
import ./helpers/board_screen { big_figures }
import ./helpers/crew { invited }
import ./helpers/quarry {
  delivered, flat_phone, kept_tap, line_counts, night_plan, open_quarry, queried, ruling,
  ruling_on_several, until,
}
import ./helpers/ruling_dialogs {
  faults, flat, list_all, reason_field, rule_by_form, tick_count, to_crusher, to_void,
}
import ./kept_taps
import ./loads
import ./main { play }
import ./marks
import ./reports
import ./shifts
import ./tally { Count }

fn dialog_title(tab: BrowserTab) -> Text { tab.texts(css("dialog h2")).join("") }
fn listed(tab: BrowserTab) -> List<Text> { tab.texts(css(".listed > li > strong")) }

test "one press ticks all nine queries, and one save settles them" with scenarios, test_tabs {
  play(() => {
    quarry = open_quarry()
    ids = flat_phone(quarry)
    fran = quarry.fran.open_tab("/")
    fran.click("See all 9 queries")
    fran.click("Tick all")
    fran.click("Settle ticked")
    expect dialog_title(fran) == "Settle 9 loads, 216 t"
    expect listed(fran) == ["9:10", "9:30", "9:50"].flat_map(time => {
      ["T1, 40 t", "T2, 25 t", "T3, 7 t"].map(truck => "{truck}, Mon {time} AM")
    })

    rule_by_form(fran, to_crusher, flat)
    expect fran.is_visible("Settled as delivered: 9 loads, 216 t.")
    expect fran.count(css("dialog")) == 0 and fran.is_visible("Nothing to settle.")
    fran.click("Board")
    expect big_figures(fran)[0] == "216t" and fran.is_visible("Nothing to settle.")
    expect fran.texts(css(".rulings q")) == [flat, flat, flat]

    tallies = quarry.lou.send(Server.reports.one(quarry.day)).reconciliation
    all = Count { loads: 9, tonnes: 216 }
    expect (tallies.lines[1].outcome, tallies.lines[1].columns.counted) == (:settled, all)
    expect (tallies.total.loader, tallies.total.tips) == (Count {}, all)
    for id in ids {
      expect quarry.lou.send(Server.loads.one(id)).history.map(it => (it.step, it.by))
        == [(:tipped_unloaded(:crusher), "Cy"), (:settled(:crusher, flat), "Fran")]
    }
  })
}

test "some queries are voided, and then others go to the stockpile" with scenarios, test_tabs {
  play(() => {
    quarry = open_quarry()
    _ = flat_phone(quarry)
    fran = quarry.fran.open_tab("/queries")
    for minute in [10, 30, 50] { fran.click("Tick T3, 7 t, Mon 9:{minute} AM") }
    fran.click("Settle ticked")
    rule_by_form(fran, to_void, "Tipped as waste")
    expect fran.has_text(css("hgroup"), "6 loads, 195 t.") and fran.is_disabled("Settle ticked")

    wait(1s)
    fran.click("Tick T2, 25 t, Mon 9:30 AM")
    fran.click("Tick T1, 40 t, Mon 9:10 AM")
    fran.click("Settle ticked")
    expect listed(fran) == ["T1, 40 t, Mon 9:10 AM", "T2, 25 t, Mon 9:30 AM"]
    expect fran.value(reason_field) == ""
    rule_by_form(fran, "Delivered to the stockpile", flat)
    report = quarry.lou.send(Server.reports.one(quarry.day))
    expect (report.to_stockpile, report.to_crusher, report.tally.voided.tonnes) == (65, 0, 21)
    expect report.tally.queried == Count { loads: 4, tonnes: 130 }
    fran.click("Board")
    fran.click("See all 4 queries")
    expect fran.has_text(css("hgroup"), "4 loads, 130 t.")
  })
}

test "each ticked load stays in its own shift" with scenarios, test_tabs {
  play(() => {
    quarry = open_quarry()
    ids = flat_phone(quarry)
    until(10, 0)
    quarry.fran.send(Server.shifts.end(quarry.day, "", night_plan))
    until(10, 10)
    tenth = quarry.crush_unloaded(quarry.t1, after: ids[6])
    fran = list_all(quarry)
    expect dialog_title(fran) == "Settle 10 loads, 256 t"
    rule_by_form(fran, to_crusher, flat)
    night = quarry.lou.send(Server.loads.one(tenth)).shift_id
    expect [quarry.day, night].map(it => quarry.lou.send(Server.reports.one(it)).to_crusher)
      == [216, 40]
    fran.click("Board")
    expect big_figures(fran)[0] == "40t"
  })
}

test "a query that comes in later isn't ticked" with scenarios, test_tabs {
  play(() => {
    quarry = open_quarry()
    ids = flat_phone(quarry)
    until(10, 10)
    fran = quarry.fran.open_tab("/queries")
    fran.click("Tick all")
    is_listed_first = each(false, true)
    if is_listed_first { fran.click("Settle ticked") }
    _ = quarry.crush_unloaded(quarry.t2, after: ids[7])
    expect becomes_true(3s, () => fran.count(css(".queries li")) == 10)
    expect tick_count(fran) == 9
    if not is_listed_first { fran.click("Settle ticked") }
    rule_by_form(fran, to_crusher, flat)
    expect delivered(quarry) == 216 and queried(quarry) == Count { loads: 1, tonnes: 25 }
  })
}

test "another foreman's ruling stops the save, and the next try needs no typing"
    with scenarios, test_tabs {
  play(() => {
    quarry = open_quarry()
    (flo, ids) = (invited("Flo", :foreman).0, flat_phone(quarry))
    fran = list_all(quarry)
    fran.click(to_crusher)
    fran.type(reason_field, flat)
    flo.send(ruling(quarry, ids[2], :void, "Empty"))
    wait(each(0s, 5s))  // Whether or not Fran's page has heard.
    fran.double_click("Save ruling")
    expect faults(fran) == ["T3, 7 t, Mon 9:10 AM: Flo voided it."]
    expect queried(quarry) == Count { loads: 8, tonnes: 209 }
    expect dialog_title(fran) == "Settle 8 loads, 209 t" and tick_count(fran) == 8
    expect fran.value(reason_field) == flat

    wait(1s)
    fran.click("Save ruling")
    expect delivered(quarry) == 209 and queried(quarry) == Count {}
    expect quarry.steps(ids[2]) == [:tipped_unloaded(:crusher), :voided("Empty")]
    expect quarry.steps(ids[0]).last()?.reason() == flat
  })
}

test "a kept loading stops the save, which names the load as it was listed"
    with scenarios, test_tabs {
  play(() => {
    quarry = open_quarry()
    _ = flat_phone(quarry)
    fran = list_all(quarry)
    _ = quarry.lou.send(Server.kept_taps.send(kept_tap(quarry.t1, :face, 48m)))
    wait(3s)
    rule_by_form(fran, to_crusher, flat)
    expect faults(fran) == ["T1, 40 t, Mon 9:10 AM: Lou marked it leaving the face."]
    expect delivered(quarry) == 40 and queried(quarry) == Count { loads: 8, tonnes: 176 }
  })
}

test "a save needs ticks, a reason and a foreman" with scenarios, test_tabs {
  play(() => {
    quarry = open_quarry()
    ids = flat_phone(quarry)
    fran = quarry.fran.open_tab("/queries")
    expect fran.is_disabled("Settle ticked")
    for _ in 0..2 { fran.click("Tick all") }
    expect fran.is_disabled("Settle ticked") and tick_count(fran) == 0

    fran.click("Tick all")
    fran.click("Settle ticked")
    for reason in [" ", "\u{200b}", "x".repeat(201)] {
      rule_by_form(fran, to_crusher, reason)
      expect fran.is_visible("Give a reason, in up to 200 characters.")
      body = `{"listed":{"ID":{"entries":1}},"verdict":"void","reason":"WHY"}`
      reply = quarry.fran.with_header("idempotency-key", "k{reason.size}")
        .post("/_calls/rulings/rule_on_several", body.replace("ID", ids[0]).replace("WHY", reason))
      expect reply.contains("Give a reason")
    }

    cy = quarry.cy.open_tab("/queries")
    expect cy.count(css(".queries li")) == 9 and cy.count(css("main input, main button")) == 0
    expect quarry.cy.send(ruling_on_several(quarry, ids, :crusher, flat)) fails e
      and e.kind is :forbidden
    expect queried(quarry).loads == 9
    rule_by_form(fran, to_crusher, "x".repeat(200))
    expect queried(quarry).loads == 0
  })
}

test "the answer is lost, the server restarts and the save is sent again"
    with scenarios, test_tabs {
  play(() => {
    quarry = open_quarry()
    ids = flat_phone(quarry)
    fran = list_all(quarry)
    fran.set_network(:lost_reply(1))
    rule_by_form(fran, to_crusher, flat)
    expect delivered(quarry) == 216 and dialog_title(fran) == "Settle 9 loads, 216 t"
    kill()
    wait(each(0s, 2m))
    start([])
    expect becomes_true(1m, () => fran.is_visible("Settled as delivered: 9 loads, 216 t."))
    expect delivered(quarry) == 216 and line_counts(quarry, ids) == List.filled(9, 2)
  })
}

test "a tick goes when its load stops being a query, and doesn't come back"
    with scenarios, test_tabs {
  play(() => {
    quarry = open_quarry()
    until(9, 10)
    (first, _) = (quarry.crush_unloaded(quarry.t1), quarry.crush_unloaded(quarry.t2))
    fran = quarry.fran.open_tab("/queries")
    fran.click("Tick T1, 40 t, Mon 9:10 AM")
    _ = quarry.lou.send(Server.kept_taps.send(kept_tap(quarry.t1, :face, 8m)))
    expect becomes_true(3s, () => fran.is_disabled("Settle ticked"))
    quarry.lou.send(Server.marks.wrong_truck(first))
    expect becomes_true(3s, () => fran.count(css(".queries li")) == 2)
    expect tick_count(fran) == 0 and fran.is_disabled("Settle ticked")
    fran.click("Tick T2, 25 t, Mon 9:10 AM")
    fran.click("Settle ticked")
    expect listed(fran) == ["T2, 25 t, Mon 9:10 AM"]
  })
}

test "if another foreman has ruled on them all, each is named and there's nothing left to save"
    with scenarios, test_tabs {
  play(() => {
    quarry = open_quarry()
    ids = [quarry.t1, quarry.t2].map(truck => quarry.crush_unloaded(truck))
    fran = list_all(quarry)
    _ = invited("Flo", :foreman).0.send(ruling_on_several(quarry, ids, :void, "Empty"))
    wait(3s)
    rule_by_form(fran, to_crusher, flat)
    expect faults(fran)
      == ["T1, 40 t, Mon 9:00 AM: Flo voided it.", "T2, 25 t, Mon 9:00 AM: Flo voided it."]
    expect fran.is_disabled("Save ruling") and delivered(quarry) == 0
  })
}

test "all that are listed is the newest 200, and they stay ticked as they're pushed off the page"
    with scenarios, test_tabs {
  set_time_limit(3m)
  play(() => {
    quarry = open_quarry()
    var latest = quarry.load(quarry.t3)
    for _ in 0..201 { latest = quarry.load(quarry.t3, after: latest) }
    fran = quarry.fran.open_tab("/queries")
    fran.click("Tick all")
    _ = quarry.crush_unloaded(quarry.t1)
    expect becomes_true(3s, () => tick_count(fran) == 199)
    fran.click("Settle ticked")
    expect dialog_title(fran) == "Settle 200 loads, 1,400 t"
    rule_by_form(fran, to_crusher, flat)
    expect delivered(quarry) == 1400 and queried(quarry) == Count { loads: 2, tonnes: 47 }
  })
}

test "a foreman who presses Escape while the save is on its way is still told of a refusal"
    with scenarios, test_tabs {
  play(() => {
    quarry = open_quarry()
    ids = [quarry.t1, quarry.t2].map(truck => quarry.crush_unloaded(truck))
    fran = list_all(quarry)
    quarry.fran.send(ruling(quarry, ids[0], :void, "Empty"))
    fran.set_network(:late_request(1s))
    rule_by_form(fran, to_crusher, flat)
    fran.press("escape")
    wait(10s)
    expect faults(fran) == ["T1, 40 t, Mon 9:00 AM: Fran voided it."]
    expect fran.value(reason_field) == flat
  })
}
