// Scenes in which two of a truck's loads may be one trip.
import test_tabs { BrowserTab, css }
import server/scenarios { wait }
import ./board { big_figures }
import ./main { play }
import ./queries { rule_by_form }
import ./quarry { open_quarry }
import ./marks

// The title and the state of each other load that the open ruling shows.
fn others_shown(tab: BrowserTab) -> List<Text> { tab.texts(css(".paired h3")) }

fn is_asking(tab: BrowserTab) -> Bool { tab.count(css("dialog.confirm")) == 1 }

test "a wrong tap and then the real arrival aren't both counted without a question"
    with scenarios, test_tabs {
  play(() => {
    quarry = open_quarry()
    first = quarry.load(quarry.t1)
    wait(3m)
    quarry.crush(first)
    quarry.cy.send(Server.marks.wrong_truck(first))
    wait(5m)
    second = quarry.crush_unloaded(quarry.t1, after: first)

    fran = quarry.fran.open_tab("/")
    fran.click("Settle T1, 40 t, Mon 9:00 AM")
    expect others_shown(fran) == ["T1, 40 t, Mon 9:08 AM Queried"]
    expect fran.has_text(css("dialog"), "may be one trip")
    rule_by_form(fran, "Delivered to the crusher", "Cy saw it")
    expect not is_asking(fran) and big_figures(fran)[0] == "40t"

    wait(1s)
    fran.click("Settle T1, 40 t, Mon 9:08 AM")
    expect others_shown(fran) == ["T1, 40 t, Mon 9:00 AM Delivered"]
    expect fran.texts(css(".paired .history li")) == [
      "Mon Mar 1, 9:00 AM Lou marked it leaving the face",
      "Mon Mar 1, 9:03 AM Cy marked it arriving at the crusher",
      "Mon Mar 1, 9:03 AM Cy said that it was the wrong truck",
      "Mon Mar 1, 9:08 AM Fran settled it as delivered to the crusher Cy saw it",
    ]

    rule_by_form(fran, "Delivered to the crusher", "Cy saw it")
    fran.click(css("dialog.confirm button", text: "No, go back"))
    expect quarry.steps(second) == [:tipped_unloaded(:crusher)]
    rule_by_form(fran, "Void it, so that it doesn't count", "Same trip")
    expect quarry.steps(second) == [:tipped_unloaded(:crusher), :voided("Same trip")]
    expect not is_asking(fran) and big_figures(fran)[0] == "40t"
  })
}
