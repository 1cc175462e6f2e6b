// Scenes about how a device keeps its taps and sends them later, and what it says meanwhile. What
// the server makes of them is in kept_taps.tests.
import test_tabs { BrowserTab, css }
import server/scenarios { becomes_true, kill, move_clock, start, wait }
import ./helpers/board_screen { big_figures, notice, shift_times, strip, tap_at, trips, waiting }
import ./helpers/crew { id_of, invited, sign_in_by_form }
import ./helpers/outages { Outage, get_through, with_no_signal }
import ./helpers/quarry { open_quarry, until }
import ./fleet
import ./loads
import ./main { play }
import ./people
import ./reports

test "two taps wait, and keep their times whatever the device's clock says"
    with scenarios, test_tabs {
  play(() => {
    quarry = open_quarry()
    lou = with_no_signal(quarry.lou)

    // A scene has one clock, so a fast one is put right before the server is asked anything.
    hours_fast = each(0, 3)
    move_clock(1h * hours_fast)
    tap_at(lou, "Mark out T1", 9 + hours_fast, 0)
    tap_at(lou, "Mark out T2", 9 + hours_fast, 2)
    move_clock(-1h * hours_fast)
    expect strip(lou) == "2 taps waiting for a signal."
    expect waiting(lou) == ["1 waiting", "1 waiting", ""]
    expect shift_times(lou) == "No signal. Last up to date at 9:00 AM."

    until(9, 5)
    get_through(lou)
    expect big_figures(lou)[1] == "65t" and waiting(lou) == ["", "", ""]
    until(9, 11, 30)
    expect trips(lou)[..2] == ["Overdue by 1 min, left 9:00 AM", "On the road 9 min, left 9:02 AM"]
    lou.visit("/loads/{quarry.load_ids(quarry.day)[0]}")
    expect lou.texts(css("time")) == ["Mon Mar 1, 9:00 AM, got through at 9:05 AM"]
  })
}

test "a device's clock may still be three hours fast as it sends" with scenarios, test_tabs {
  play(() => {
    quarry = open_quarry()
    lou = with_no_signal(quarry.lou)
    move_clock(3h)
    tap_at(lou, "Mark out T1", 12, 0)
    until(12, 5)
    lou.set_network(:lost_request(1000))
    lou.reload()
    move_clock(-3h)  // The page is about to repeat that request.
    get_through(lou)
    expect trips(lou)[0] == "On the road 5 min, left 9:00 AM"
  })
}

test "kept taps outlast a reload, and go oldest first" with scenarios, test_tabs {
  play(() => {
    quarry = open_quarry()
    lou = quarry.lou.open_tab("/")
    lou.set_network(:offline)
    for truck in ["T3", "T1", "T2", "T1"] {
      lou.double_click("Mark out {truck}")
      wait(2m)
    }

    expect waiting(lou) == ["2 waiting", "1 waiting", "1 waiting"]
    lou.set_network(:lost_request(1000), only: "kept_taps")
    lou.reload()
    expect strip(lou) == "4 taps waiting for a signal."

    // The board is up to date, but this one has to go behind the others.
    lou.click("Mark out T3")
    wait(1m)
    expect strip(lou) == "5 taps waiting for a signal." and big_figures(lou)[1] == "0t"
    lou.set_network(:ok)

    // Until the board has them, a tap would name the wrong load.
    always(
      () => strip(lou).contains("waiting") or lou.count(css(".queries li")) == 2,
      () => {
        expect becomes_true(1m, () => strip(lou) == "5 kept taps got through.")
      },
    )

    expect quarry.fran.send(Server.reports.log(quarry.day)).map(row => row.truck)
      == ["T3", "T1", "T2", "T1", "T3"]
    expect waiting(lou) == ["", "", ""] and lou.stored_keys(:unsent).is_empty()
  })
}

test "a tap that gets no answer is kept, even if its page is closed at once"
    with scenarios, test_tabs {
  play(() => {
    quarry = open_quarry()
    var lou = quarry.lou.open_tab("/")
    lou.set_network(each(:lost_request(1000), :lost_reply(1000), :late_request(40s)))
    lou.click("Mark out T1")
    if each(true, false) {
      lou.close()
      lou = quarry.lou.open_tab("/")
    }

    wait(3m + 20s)
    lou.set_network(:ok)
    wait(1m)
    expect quarry.load_ids(quarry.day).map(id => quarry.steps(id)) == [[:loaded]]
    expect trips(lou)[0] == "On the road 4 min, left 9:00 AM" and waiting(lou) == ["", "", ""]
    expect lou.texts(css("[role=alert], [role=status]")).size == 1  // That's the strip.

    // The next taps are ordinary ones.
    lou.click("Mark out T1")
    lou.click("Yes, it's a new load")
    expect strip(lou) == "T1 marked as loaded at 9:04 AM."
    lou.click("Mark out T2")
    expect strip(lou) == "T2 marked as loaded at 9:04 AM."
  })
}

test "a tap counts once through lost answers, and waits for its own maker"
    with scenarios, test_tabs {
  set_time_limit(3m)
  play(() => {
    quarry = open_quarry()
    lou = quarry.lou.open_tab("/")
    lou.set_network(:lost_reply(100_000))
    lou.click("Mark out T1")
    until(9, 5)
    kill()
    start([])
    until(9, 10)
    expect waiting(lou)[0] == "1 waiting"
    get_through(lou)
    load = copy quarry.load_ids(quarry.day)[0]
    expect quarry.load_ids(quarry.day).size == 1 and quarry.steps(load) == [:loaded]
    expect waiting(lou) == ["", "", ""] and notice(lou).is_empty()

    var cab = test_tabs.open_tab("/", browser: "cab")
    sign_in_by_form(cab, "cy", "a-password")
    cab.set_network(:offline)
    tap_at(cab, "Mark in T1", 9, 12)
    cab.click("Sign out")
    cab.close()
    cab = test_tabs.open_blank_tab(browser: "cab")
    cab.set_network(:ok)
    cab.visit("/")
    sign_in_by_form(cab, "sam", "a-password")
    wait(2m)
    expect waiting(cab) == ["", "", ""]
      and notice(cab).is_empty()
      and quarry.steps(load) == [:loaded]

    quarry.fran.send(Server.people.set_role(id_of(quarry.fran, "Cy"), :stockpile))
    cab.click("Sign out")
    sign_in_by_form(cab, "cy", "a-password")
    expect becomes_true(1m, () => {
      notice(cab) == ["T1 (Mon 9:12 AM) wasn't marked. You no longer work at that station."]
    })

    expect quarry.steps(load) == [:loaded] and big_figures(cab)[1] == "40t"
  })
}

test "two tabs share their taps, and send each once" with scenarios, test_tabs {
  play(() => {
    quarry = open_quarry()
    tabs = [quarry.lou.open_tab("/"), quarry.lou.open_tab("/")]
    tabs[0].click("Mark out T3")
    tabs[0].set_network(:offline)
    tabs[0].click("Mark out T1")
    tabs[1].click("Mark out T2")
    wait(5m)
    for tab in tabs { expect waiting(tab) == ["1 waiting", "1 waiting", ""] }
    tabs[0].set_network(:ok)
    wait(1m)
    for tab in tabs {
      expect waiting(tab) == ["", "", ""] and big_figures(tab)[1] == "72t"
    }

    expect quarry.load_ids(quarry.day).size == 3
  })
}

test "a page that's left open doesn't send its taps once someone else has signed in"
    with scenarios, test_tabs {
  play(() => {
    quarry = open_quarry()
    (_, lou_id) = (invited("Liz", :loader), id_of(quarry.fran, "Lou"))
    first = test_tabs.open_tab("/")
    sign_in_by_form(first, "lou", "a-password")
    first.set_network(:lost_request(1000), only: "truck_id")
    first.click("Mark out T1")
    wait(15s)
    for is_disabled in [true, false] {
      quarry.fran.send(Server.people.set_disabled(lou_id, is_disabled))
    }

    second = test_tabs.open_tab("/")
    sign_in_by_form(second, "liz", "a-password")
    second.set_network(:ok)
    wait(2m)
    expect quarry.load_ids(quarry.day).is_empty() and waiting(second) == ["", "", ""]

    second.click("Sign out")
    sign_in_by_form(second, "lou", "a-password")
    expect becomes_true(1m, () => quarry.load_ids(quarry.day).size == 1)
    expect quarry.fran.send(Server.loads.one(quarry.load_ids(quarry.day)[0])).first.by == "Lou"
  })
}

test "a parked truck's tap is kept too, and its next one is ordinary" with scenarios, test_tabs {
  play(() => {
    quarry = open_quarry()
    quarry.fran.send(Server.fleet.set_parked(quarry.t1, true))
    cy = quarry.cy.open_tab("/")
    cy.set_network(:lost_request(1000))
    for _ in 0..2 {
      cy.click("Mark in T1, which is parked")
      cy.click("Yes, it has tipped")
      wait(15s)
      cy.set_network(:ok)
      wait(3m)
    }

    expect strip(cy) == "T1 has gone to the foreman as a query."
    expect quarry.load_ids(quarry.day).size == 2
  })
}

test "a tap that's made as the session ends is kept for the next sign-in"
    with scenarios, test_tabs {
  play(() => {
    quarry = open_quarry()
    (lou, lou_id) = (quarry.lou.open_tab("/"), id_of(quarry.fran, "Lou"))
    lou.set_network(:lost_request(1))
    lou.click("Mark out T1")
    for is_disabled in [true, false] {
      quarry.fran.send(Server.people.set_disabled(lou_id, is_disabled))
    }

    wait(5m + 30s)
    sign_in_by_form(lou, "lou", "a-password")
    expect becomes_true(1m, () => trips(lou)[0] == "On the road 5 min, left 9:00 AM")
    expect lou.texts(css("[role=alert], [role=status]")) == ["1 kept tap got through."]
  })
}

test "as many taps as three trucks make in 12 hours go within a minute" with scenarios, test_tabs {
  set_time_limit(3m)
  play(() => {
    quarry = open_quarry()
    lou = quarry.lou.open_tab("/")
    lou.set_network(:offline)
    for i in 0..108 {
      lou.click("Mark out T{i % 3 + 1}")
      wait(41s)
    }

    lou.set_network(:ok)
    expect becomes_true(1m, () => strip(lou) == "108 kept taps got through.")
    expect quarry.load_ids(quarry.day).size == 108
  })
}

// An operator who is told that a kept tap wasn't saved would tap again, and make a spare load.
// Stet's own messages about a change all say "saved".
fn warns_of_unsaved(tab: BrowserTab) -> Bool {
  tab.texts(css("[role=alert], [role=status]"))
    .any(words => words.contains("saved") or words.contains("try again"))
}

test "two taps that are close together are only said to be waiting" with scenarios, test_tabs {
  play(() => {
    quarry = open_quarry()
    lou = quarry.lou.open_tab("/")
    kill()
    always(
      () => not warns_of_unsaved(lou),
      () => {
        lou.click("Mark out T1")
        wait(each(1s, 5s, 8s))
        lou.click("Mark out T2")
        wait(1m)
        expect strip(lou) == "2 taps waiting for a signal."
        start([])
        expect becomes_true(1m, () => strip(lou) == "2 kept taps got through.")
        wait(10s)
      },
    )

    expect quarry.load_ids(quarry.day).size == 2 and big_figures(lou)[1] == "65t"
    expect not lou.is_visible("Dismiss")
  })
}

test "no kept tap is called unsaved, however the taps are timed and whichever screen is open"
    with scenarios, test_tabs {
  set_time_limit(3m)
  play(() => {
    quarry = open_quarry()
    (lou, outage) = (quarry.lou.open_tab("/"), each(Outage.no_signal, :server_down, :dead_line))
    gap = each(0s, 3s, 9s, 11s)  // A tap is tried for ten seconds.
    outage.begin(lou)
    always(
      () => not warns_of_unsaved(lou),
      () => {
        for truck in ["T1", "T2", "T3"] {
          wait(gap)
          lou.click("Mark out {truck}")
        }

        lou.click(each("Board", "Lou"))
        wait(each(2s, 35s))
        outage.end(lou)
        wait(30s)
      },
    )

    expect quarry.load_ids(quarry.day).size == 3
  })
}

test "nor is one whose page was closed during its first try, even if another tab has sent it"
    with scenarios, test_tabs {
  play(() => {
    quarry = open_quarry()
    first = quarry.lou.open_tab("/")
    if each(false, true) { _ = quarry.lou.open_tab("/") }
    first.set_network(each(:lost_request(1000), :lost_reply(1000)), only: "marks/loaded")
    first.click("Mark out T1")
    wait(each(1s, 12s))
    first.close()
    wait(20s)
    next = quarry.lou.open_tab("/")
    always(() => not warns_of_unsaved(next), () => wait(15s))
    expect quarry.load_ids(quarry.day).size == 1
  })
}

test "owning up that wasn't saved is still said not to be, on that page or the next"
    with scenarios, test_tabs {
  play(() => {
    lou = open_quarry().lou.open_tab("/")
    lou.set_network(:offline)
    lou.click("Mark out T1")
    lou.set_network(:ok)
    expect becomes_true(1m, () => lou.is_visible("Wrong truck?"))
    wait(1s)
    lou.set_network(:lost_request(1000), only: "wrong_truck")
    for label in ["Wrong truck?", "T1, marked out at 9:00 AM", "Yes, wrong truck"] {
      lou.click(label)
    }

    if each(false, true) { lou.reload() }
    wait(1m)
    expect warns_of_unsaved(lou)
  })
}
