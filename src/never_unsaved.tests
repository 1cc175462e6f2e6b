// Scenes in which a tap is kept after its first try has failed. Whatever became of that try, the
// operator mustn't be told that it wasn't saved, or they'd tap again and make a spare load.
import test_tabs { BrowserTab, css }
import server/scenarios { becomes_true, kill, start, wait }
import ./helpers/board_screen { big_figures, strip }
import ./helpers/outages { Outage }
import ./helpers/quarry { open_quarry }
import ./main { play }

// Stet's own messages about a change all say "saved".
fn casts_doubt(tab: BrowserTab) -> Bool {
  tab.texts(css("[role=alert], [role=status]"))
    .any(words => words.contains("saved") or words.contains("try again"))
}

test "two taps that are close together are only said to be waiting" with scenarios, test_tabs {
  play(() => {
    quarry = open_quarry()
    lou = quarry.lou.open_tab("/")
    kill()
    always(
      () => not casts_doubt(lou),
      () => {
        lou.click("Mark out T1")
        wait(each(1s, 5s, 8s))
        lou.click("Mark out T2")
        wait(1m)
        expect strip(lou) == "2 taps waiting for a signal."
        start([])
        expect becomes_true(1m, () => strip(lou) == "2 kept taps got through.")
        wait(10s)
      },
    )

    expect quarry.load_ids(quarry.day).size == 2 and big_figures(lou)[1] == "65t"
    expect not lou.is_visible("Dismiss")
  })
}

test "no kept tap is called unsaved, however the taps are timed and whichever screen is open"
    with scenarios, test_tabs {
  set_time_limit(3m)
  play(() => {
    quarry = open_quarry()
    (lou, outage) = (quarry.lou.open_tab("/"), each(Outage.no_signal, :server_down, :dead_line))
    gap = each(0s, 3s, 9s, 11s)  // A tap is tried for ten seconds.
    outage.begin(lou)
    always(
      () => not casts_doubt(lou),
      () => {
        for truck in ["T1", "T2", "T3"] {
          wait(gap)
          lou.click("Mark out {truck}")
        }

        lou.click(each("Board", "Lou"))
        wait(each(2s, 35s))
        outage.end(lou)
        wait(30s)
      },
    )

    expect quarry.load_ids(quarry.day).size == 3
  })
}

test "nor is one whose page was closed during its first try, even if another tab has sent it"
    with scenarios, test_tabs {
  play(() => {
    quarry = open_quarry()
    first = quarry.lou.open_tab("/")
    if each(false, true) { _ = quarry.lou.open_tab("/") }
    first.set_network(each(:lost_request(1000), :lost_reply(1000)), only: "marks/loaded")
    first.click("Mark out T1")
    wait(each(1s, 12s))
    first.close()
    wait(20s)
    next = quarry.lou.open_tab("/")
    always(() => not casts_doubt(next), () => wait(15s))
    expect quarry.load_ids(quarry.day).size == 1
  })
}

test "owning up that wasn't saved is still said not to be, on that page or the next"
    with scenarios, test_tabs {
  play(() => {
    lou = open_quarry().lou.open_tab("/")
    lou.set_network(:offline)
    lou.click("Mark out T1")
    lou.set_network(:ok)
    expect becomes_true(1m, () => lou.is_visible("Wrong truck?"))
    wait(1s)
    lou.set_network(:lost_request(1000), only: "wrong_truck")
    for label in ["Wrong truck?", "T1, marked out at 9:00 AM", "Yes, wrong truck"] {
      lou.click(label)
    }

    if each(false, true) { lou.reload() }
    wait(1m)
    expect casts_doubt(lou)
  })
}
