// Scenes in which a tap is kept after its first try has failed. Whatever became of that try, the
// operator mustn't be told that it wasn't saved, or they'd tap again and make a spare load.
import test_tabs { BrowserTab, css }
import server/scenarios { becomes_true, kill, start, wait }
import ./board { big_figures }
import ./main { play }
import ./quarry { open_quarry }
import ./tapping { strip }

// Stet's own messages about a change all say "saved".
fn casts_doubt(tab: BrowserTab) -> Bool {
  tab.texts(css("[role=alert], [role=status]"))
    .any(words => words.contains("saved") or words.contains("try again"))
}

test "two taps that are close together are only said to be waiting" with scenarios, test_tabs {
  play(() => {
    quarry = open_quarry()
    lou = quarry.lou.open_tab("/")
    kill()
    always(
      () => not casts_doubt(lou),
      () => {
        lou.click("Mark out T1")
        wait(each(1s, 5s, 8s))
        lou.click("Mark out T2")
        wait(1m)
        expect strip(lou) == "2 taps waiting for a signal."
        start([])
        expect becomes_true(1m, () => strip(lou) == "2 kept taps got through.")
        wait(10s)
      },
    )

    expect quarry.load_ids(quarry.day).size == 2 and big_figures(lou)[1] == "65t"
    expect not lou.is_visible("Dismiss")
  })
}
