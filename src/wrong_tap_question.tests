// Scenes in which a foreman ticks loads that have a mark which was called a wrong tap.
import test_tabs { BrowserTab, css }
import server/scenarios { wait }
import ./kept_cases { until }
import ./main { play }
import ./quarry { Quarry, open_quarry }
import ./queries { rule_by_form }
import ./rulings { ruling }
import ./several_cases {
  delivered, flat, list_all, question, reason_field, tick_count, to_crusher, to_void,
}
import ./several_rulings { queried }
import ./marks

test "one trip that a wrong tap has made three queries isn't counted without a question"
    with scenarios, test_tabs {
  play(() => {
    quarry = open_quarry()
    first = quarry.load(quarry.t1)
    until(9, 3)
    wrong = quarry.load(quarry.t1, after: first)
    quarry.lou.send(Server.marks.wrong_truck(wrong))
    until(9, 8)
    _ = quarry.crush_unloaded(quarry.t1, after: wrong)
    fran = list_all(quarry)
    rule_by_form(fran, to_crusher, flat)
    expect question(fran)
      == "If not, tonnes that were never hauled would count. A wrong tap can also split one trip into two queries. T1, 40 t, Mon 9:03 AM has a mark that Lou called a wrong tap."
    fran.click("No, go back")
    expect queried(quarry).loads == 3 and delivered(quarry) == 0
    expect tick_count(fran) == 3 and fran.value(reason_field) == flat

    is_voided = each(true, false)
    rule_by_form(fran, if is_voided { to_void } else { to_crusher }, flat)
    if not is_voided { fran.click("Yes, count them all") }
    expect queried(quarry).loads == 0 and delivered(quarry) == if is_voided { 0 } else { 120 }
  })
}
