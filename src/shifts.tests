import tasks
import test_tabs { css }
import server/scenarios { TestClient, wait }
import ./helpers/crew { as_foreman, invited }
import ./helpers/quarry { day_plan, night_plan }
import ./main { play }

fn latest_shift(foreman: TestClient) -> ShownShift {
  foreman.send(Server.shifts.latest()) else panic("no shift has been started")
}

test "a foreman starts a shift, changes its target, hands over and ends the next"
    with scenarios, test_tabs {
  play(() => {
    fran = as_foreman()
    tab = fran.open_tab("/shift")
    tab.type("Target in tonnes", "900")
    tab.type("Hours", "7.5")
    tab.click("Start shift")
    expect tab.has_text(css("hgroup"), "9:00 AM to 4:30 PM")

    tab.type("Target in tonnes", "1200")
    tab.click("Save plan")
    expect latest_shift(fran).plan.target == 1200

    wait(2h)
    tab.click("Start the next shift straight away")
    tab.type(css(".handover .field-row > :first-child input"), "Night")
    tab.click("Hand over")
    tab.click("End Day")
    expect tab.has_text(css("hgroup"), "Night")
      and tab.has_text(css("hgroup"), "11:00 AM to 6:30 PM")

    tab.type("Note for the next shift", "Ramp is greasy")
    tab.click("End shift")
    tab.click("End Night")
    expect tab.is_visible("Start shift") and tab.value("Target in tonnes") == "1200"
    expect latest_shift(fran).ending?.note == "Ramp is greasy"
  })
}

test "a foreman who half plans the next shift, and thinks better of it, can still end this one"
    with scenarios, test_tabs {
  play(() => {
    fran = as_foreman()
    _ = fran.send(Server.shifts.start(day_plan))
    tab = fran.open_tab("/shift")
    tab.click("Start the next shift straight away")
    tab.type(css(".handover .field-row > :nth-child({each(1..=4)}) input"), "")
    tab.click("Start the next shift straight away")
    tab.click("End shift")
    expect tab.is_visible("End Day")
    tab.click("End Day")
    expect latest_shift(fran).plan == day_plan and latest_shift(fran).ending is not none
  })
}

test "of two foremen who start a shift at once, one is told that it's running" with scenarios {
  play(() => {
    foremen = [as_foreman(), invited("Gus", :foreman).0]
    replies = tasks.map_index(2, i => foremen[i].post_call(Server.shifts.start(day_plan)))
    expect replies.count(reply => reply.status() == 200) == 1
    expect replies.count(reply => reply.contains("is already running")) == 1
  })
}

test "a screen that's behind can't end or replan the next shift" with scenarios {
  play(() => {
    fran = as_foreman()
    day = fran.send(Server.shifts.start(day_plan))
    fran.send(Server.shifts.end(day, "", night_plan))
    expect fran.send(Server.shifts.end(day, "", none)) fails e
      and e.message == "The shift “Day” has already ended."
    expect fran.send(Server.shifts.replan(day, Edit.of(day_plan, night_plan))) fails e
      and e.message == "The shift “Day” has already ended."
    expect latest_shift(fran).plan == night_plan and latest_shift(fran).ending is none
  })
}
