// Scenes about a board that has no signal, and the taps that are kept on it.
import test_tabs { BrowserTab, css }
import server/scenarios { becomes_true, wait }
import ./helpers/board_screen { big_figures, shift_times, strip, trips, waiting }
import ./helpers/crew { id_of, invited, sign_in_by_form }
import ./helpers/quarry { night_plan, open_quarry }
import ./fleet
import ./loads
import ./main { play }
import ./people
import ./reports
import ./shifts

test "with no signal, everyone's board says when it was last up to date" with scenarios, test_tabs {
  play(() => {
    quarry = open_quarry()
    tabs = [quarry.lou, quarry.fran, invited("Vi", :viewer).0].map(who => who.open_tab("/"))
    wait(3m + 10s)
    for tab in tabs { tab.set_network(:offline) }
    wait(5m)
    for tab in tabs {
      expect shift_times(tab) == "No signal. Last up to date at 9:03 AM."
      tab.set_network(:ok)
      expect becomes_true(10s, () => shift_times(tab) == "Mon Mar 1, 9:00 AM to 5:00 PM")
    }
  })
}

test "the board says so too if it's the server that has gone" with scenarios, test_tabs {
  play(() => {
    tab = open_quarry().cy.open_tab("/")
    wait(70s)
    scenarios.kill()
    expect becomes_true(45s, () => shift_times(tab) == "No signal. Last up to date at 9:01 AM.")
    scenarios.start([])
    expect becomes_true(30s, () => shift_times(tab) == "Mon Mar 1, 9:00 AM to 5:00 PM")
  })
}

test "kept taps outlast a reload, and go oldest first" with scenarios, test_tabs {
  play(() => {
    quarry = open_quarry()
    lou = quarry.lou.open_tab("/")
    lou.set_network(:offline)
    for truck in ["T3", "T1", "T2", "T1"] {
      lou.double_click("Mark out {truck}")
      wait(2m)
    }

    expect waiting(lou) == ["2 waiting", "1 waiting", "1 waiting"]
    lou.set_network(:lost_request(1000), only: "kept_taps")
    lou.reload()
    expect strip(lou) == "4 taps waiting for a signal."

    // The board is up to date, but this one has to go behind the others.
    lou.click("Mark out T3")
    wait(1m)
    expect strip(lou) == "5 taps waiting for a signal." and big_figures(lou)[1] == "0t"
    lou.set_network(:ok)

    // Until the board has them, a tap would name the wrong load.
    always(
      () => strip(lou).contains("waiting") or lou.count(css(".queries li")) == 2,
      () => {
        expect becomes_true(1m, () => strip(lou) == "5 kept taps got through.")
      },
    )

    expect quarry.fran.send(Server.reports.log(quarry.day)).map(row => row.truck)
      == ["T3", "T1", "T2", "T1", "T3"]
    expect waiting(lou) == ["", "", ""] and lou.stored_keys(:unsent).is_empty()
  })
}

test "a tap that gets no answer is kept, even if its page is closed at once"
    with scenarios, test_tabs {
  play(() => {
    quarry = open_quarry()
    var lou = quarry.lou.open_tab("/")
    lou.set_network(each(:lost_request(1000), :lost_reply(1000), :late_request(40s)))
    lou.click("Mark out T1")
    if each(true, false) {
      lou.close()
      lou = quarry.lou.open_tab("/")
    }

    wait(3m + 20s)
    lou.set_network(:ok)
    wait(1m)
    expect quarry.load_ids(quarry.day).map(id => quarry.steps(id)) == [[:loaded]]
    expect trips(lou)[0] == "On the road 4 min, left 9:00 AM" and waiting(lou) == ["", "", ""]
    expect lou.texts(css("[role=alert], [role=status]")).size == 1  // That's the strip.

    // The next taps are ordinary ones.
    lou.click("Mark out T1")
    lou.click("Yes, it's a new load")
    expect strip(lou) == "T1 marked as loaded at 9:04 AM."
    lou.click("Mark out T2")
    expect strip(lou) == "T2 marked as loaded at 9:04 AM."
  })
}

test "two tabs share their taps, and send each once" with scenarios, test_tabs {
  play(() => {
    quarry = open_quarry()
    tabs = [quarry.lou.open_tab("/"), quarry.lou.open_tab("/")]
    tabs[0].click("Mark out T3")
    tabs[0].set_network(:offline)
    tabs[0].click("Mark out T1")
    tabs[1].click("Mark out T2")
    wait(5m)
    for tab in tabs { expect waiting(tab) == ["1 waiting", "1 waiting", ""] }
    tabs[0].set_network(:ok)
    wait(1m)
    for tab in tabs {
      expect waiting(tab) == ["", "", ""] and big_figures(tab)[1] == "72t"
    }

    expect quarry.load_ids(quarry.day).size == 3
  })
}

test "a board that lost its signal between shifts can still be tapped" with scenarios, test_tabs {
  play(() => {
    quarry = open_quarry()
    quarry.fran.send(Server.shifts.end(quarry.day, "", none))
    lou = quarry.lou.open_tab("/")
    expect lou.is_disabled("Mark out T1")
    lou.set_network(:offline)
    night = quarry.fran.send(Server.shifts.start(night_plan))
    wait(5m)
    lou.click("Mark out T1")
    lou.set_network(:ok)
    expect becomes_true(1m, () => quarry.load_ids(night).size == 1)
  })
}

test "a page that's left open doesn't send its taps once someone else has signed in"
    with scenarios, test_tabs {
  play(() => {
    quarry = open_quarry()
    (_, lou_id) = (invited("Liz", :loader), id_of(quarry.fran, "Lou"))
    first = test_tabs.open_tab("/")
    sign_in_by_form(first, "lou", "a-password")
    first.set_network(:lost_request(1000), only: "truck_id")
    first.click("Mark out T1")
    wait(15s)
    for is_disabled in [true, false] {
      quarry.fran.send(Server.people.set_disabled(lou_id, is_disabled))
    }

    second = test_tabs.open_tab("/")
    sign_in_by_form(second, "liz", "a-password")
    second.set_network(:ok)
    wait(2m)
    expect quarry.load_ids(quarry.day).is_empty() and waiting(second) == ["", "", ""]

    second.click("Sign out")
    sign_in_by_form(second, "lou", "a-password")
    expect becomes_true(1m, () => quarry.load_ids(quarry.day).size == 1)
    expect quarry.fran.send(Server.loads.one(quarry.load_ids(quarry.day)[0])).first.by == "Lou"
  })
}

test "a parked truck's tap is kept too, and its next one is ordinary" with scenarios, test_tabs {
  play(() => {
    quarry = open_quarry()
    quarry.fran.send(Server.fleet.set_parked(quarry.t1, true))
    cy = quarry.cy.open_tab("/")
    cy.set_network(:lost_request(1000))
    for _ in 0..2 {
      cy.click("Mark in T1, which is parked")
      cy.click("Yes, it has tipped")
      wait(15s)
      cy.set_network(:ok)
      wait(3m)
    }

    expect strip(cy) == "T1 has gone to the foreman as a query."
    expect quarry.load_ids(quarry.day).size == 2
  })
}

test "a tap that's made as the session ends is kept for the next sign-in"
    with scenarios, test_tabs {
  play(() => {
    quarry = open_quarry()
    (lou, lou_id) = (quarry.lou.open_tab("/"), id_of(quarry.fran, "Lou"))
    lou.set_network(:lost_request(1))
    lou.click("Mark out T1")
    for is_disabled in [true, false] {
      quarry.fran.send(Server.people.set_disabled(lou_id, is_disabled))
    }

    wait(5m + 30s)
    sign_in_by_form(lou, "lou", "a-password")
    expect becomes_true(1m, () => trips(lou)[0] == "On the road 5 min, left 9:00 AM")
    expect lou.texts(css("[role=alert], [role=status]")) == ["1 kept tap got through."]
  })
}

test "a query that has both marks says why it's still one" with scenarios, test_tabs {
  play(() => {
    quarry = open_quarry()
    lou = quarry.lou.open_tab("/")
    lou.set_network(:offline)
    lou.click("Mark out T1")
    wait(5m)
    quarry.fran.send(Server.shifts.end(quarry.day, "", none))
    _ = quarry.crush_unloaded(quarry.t1)
    lou.set_network(:ok)
    wait(10s)
    expect lou.texts(css(".queries p"))
      == ["Marked at both ends, but it started between shifts or parked."]
  })
}

test "as many taps as three trucks make in 12 hours go within a minute" with scenarios, test_tabs {
  set_time_limit(3m)
  play(() => {
    quarry = open_quarry()
    lou = quarry.lou.open_tab("/")
    lou.set_network(:offline)
    for i in 0..108 {
      lou.click("Mark out T{i % 3 + 1}")
      wait(41s)
    }

    lou.set_network(:ok)
    expect becomes_true(1m, () => strip(lou) == "108 kept taps got through.")
    expect quarry.load_ids(quarry.day).size == 108
  })
}
