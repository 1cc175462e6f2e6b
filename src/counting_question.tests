// Scenes about the question that's asked before one save counts ticked loads that may not all be
// trips, because of a pair or a wrong tap. The question about a single load is in pairs.tests.
import test_tabs { css }
import server/scenarios { wait }
import ./helpers/quarry {
  Quarry, add_truck, delivered, kept_tap, open_quarry, queried, ruling, until,
}
import ./helpers/ruling_dialogs {
  Question, faults, flat, list_all, others_shown, question, reason_field, rule_by_form, tick_count,
  to_crusher, to_void,
}
import ./kept_taps
import ./main { play }
import ./marks
import ./truck { TruckName }

test "ticking both of a pair asks before it counts them, but not before it voids them"
    with scenarios, test_tabs {
  play(() => {
    quarry = open_quarry()
    arrival = quarry.crush_unloaded(quarry.t1)
    wait(1m)
    _ = quarry.load(quarry.t1, after: quarry.load(quarry.t1, after: arrival))
    _ = quarry.crush_unloaded(quarry.t2)
    fran = list_all(quarry)
    expect others_shown(fran) == ["T1, 40 t, Mon 9:01 AM Queried", "T1, 40 t, Mon 9:00 AM Queried"]
    rule_by_form(fran, to_crusher, flat)
    expect question(fran) == Question {
      warning: "If not, their tonnes would count twice.",
      lines: [
        "T1, 40 t, Mon 9:00 AM may be the same trip as T1, 40 t, Mon 9:01 AM, which is also ticked.",
      ],
    }

    fran.click("No, go back")
    expect queried(quarry).loads == 3 and fran.value(reason_field) == flat

    is_voided = each(true, false)
    rule_by_form(fran, if is_voided { to_void } else { to_crusher }, flat)
    if not is_voided { fran.click("Yes, count them all") }
    expect queried(quarry).loads == 0 and delivered(quarry) == if is_voided { 0 } else { 105 }
  })
}

test "ticking one of a pair asks only if the other is delivered, even since the list was shown"
    with scenarios, test_tabs {
  play(() => {
    quarry = open_quarry()
    first = quarry.crush_unloaded(quarry.t1)
    wait(1m)
    second = quarry.load(quarry.t1, after: first)
    _ = quarry.load(quarry.t1, after: second)
    fran = quarry.fran.open_tab("/queries")
    fran.click("Tick T1, 40 t, Mon 9:01 AM")
    fran.click("Settle ticked")
    is_other_settled = each(true, false)
    if is_other_settled { quarry.fran.send(ruling(quarry, first, :crusher, "Seen")) }
    rule_by_form(fran, to_crusher, flat)
    expect question(fran) is none and delivered(quarry) == 40
    if not is_other_settled { return }

    expect faults(fran)
      == ["T1, 40 t, Mon 9:01 AM: another load that may be the same trip would count too."]
    expect others_shown(fran) == ["T1, 40 t, Mon 9:00 AM Delivered"]
    wait(1s)
    fran.click("Save ruling")
    expect question(fran)?.lines == [
      "T1, 40 t, Mon 9:01 AM may be the same trip as T1, 40 t, Mon 9:00 AM, which is already delivered.",
    ]
    fran.click("Yes, count them all")
    expect delivered(quarry) == 80
  })
}

test "one trip that a wrong tap has made three queries isn't counted without a question"
    with scenarios, test_tabs {
  play(() => {
    quarry = open_quarry()
    first = quarry.load(quarry.t1)
    until(9, 3)
    wrong = quarry.load(quarry.t1, after: first)
    quarry.lou.send(Server.marks.wrong_truck(wrong))
    until(9, 8)
    _ = quarry.crush_unloaded(quarry.t1, after: wrong)
    fran = list_all(quarry)
    rule_by_form(fran, to_crusher, flat)
    expect question(fran) == Question {
      warning: "If not, tonnes that were never hauled would count. A wrong tap can also split one trip into two queries.",
      lines: ["T1, 40 t, Mon 9:03 AM has a mark that Lou called a wrong tap."],
    }

    fran.click("No, go back")
    expect queried(quarry).loads == 3 and delivered(quarry) == 0
    expect tick_count(fran) == 3 and fran.value(reason_field) == flat

    is_voided = each(true, false)
    rule_by_form(fran, if is_voided { to_void } else { to_crusher }, flat)
    if not is_voided { fran.click("Yes, count them all") }
    expect queried(quarry).loads == 0 and delivered(quarry) == if is_voided { 0 } else { 120 }
  })
}

test "one question has a line for a wrong tap and a line for a pair" with scenarios, test_tabs {
  play(() => {
    quarry = open_quarry()
    (first, second) = (quarry.load(quarry.t1), quarry.load(quarry.t2))
    until(9, 3)
    quarry.crush(first)
    quarry.cy.send(Server.marks.wrong_truck(first))
    until(9, 10)
    quarry.fran.send(ruling(quarry, second, :crusher, "Seen"))
    until(9, 13)
    _ = quarry.crush_unloaded(quarry.t2, after: second)
    fran = list_all(quarry)
    rule_by_form(fran, to_crusher, flat)
    expect question(fran)?.lines == [
      "T1, 40 t, Mon 9:00 AM has a mark that Cy called a wrong tap.",
      "T2, 25 t, Mon 9:13 AM may be the same trip as T2, 25 t, Mon 9:00 AM, which is already delivered.",
    ]

    fran.click("Yes, count them all")
    expect delivered(quarry) == 90 and fran.count(css("dialog")) == 0
  })
}

// Each way in which a truck comes to have one query.
type Story =
  | no_loading
  | no_arrival
  | wrong_loading
  | wrong_arrival
  | wrong_stockpile_arrival
  | wrong_kept_loading

// Plays it on that truck, and returns whoever owned up.
fn Story.play(self, quarry: Quarry, truck: Text) -> Text? {
  id = match self {
    :no_loading | :wrong_kept_loading => quarry.crush_unloaded(truck)
    else => quarry.load(truck)
  }

  (name, operator) = match self {
    :no_loading => return none
    :no_arrival => {
      _ = quarry.load(truck, after: id)
      return none
    }
    :wrong_loading => ("Lou", quarry.lou)
    :wrong_arrival => {
      quarry.crush(id)
      ("Cy", quarry.cy)
    }
    :wrong_stockpile_arrival => {
      _ = quarry.sam.send(Server.marks.arrived(id, :stockpile))
      ("Sam", quarry.sam)
    }
    :wrong_kept_loading => {
      _ = quarry.lou.send(Server.kept_taps.send(kept_tap(truck, :face, 3m)))
      ("Lou", quarry.lou)
    }
  }

  operator.send(Server.marks.wrong_truck(id))
  name
}

test "the question names just the ticked loads that have a wrong tap, and who owned up to each" (
  others: [(Story, Bool); 2],
) with scenarios, test_tabs {
  set_time_limit(3m)
  play(() => {
    quarry = open_quarry()
    until(9, 10)
    var titles = List<Text>(), expected = List<Text>()
    trucks = [(quarry.t1, "T1, 40 t"), (quarry.t2, "T2, 25 t"), (quarry.t3, "T3, 7 t")]
    for i, (story, is_ticked) in [
      (Story.all[each(0..Story.all.size)], true),
      others[0],
      others[1],
    ] {
      (owner, title) = (story.play(quarry, trucks[i].0), "{trucks[i].1}, Mon 9:10 AM")
      if not is_ticked { continue }
      titles.push(title)
      if owner is some(name) {
        expected.push("{title} has a mark that {name} called a wrong tap.")
      }
    }

    fran = quarry.fran.open_tab("/queries")
    for title in titles { fran.click("Tick {title}") }
    fran.click("Settle ticked")
    rule_by_form(fran, "Delivered to the stockpile", flat)
    expect (question(fran)?.lines else []) == expected
    if not expected.is_empty() {
      expect queried(quarry).loads == 3
      fran.click("Yes, count them all")
    }

    expect queried(quarry).loads == 3 - titles.size
  })
}

test "on a phone, a long question opens at its top, with its buttons in sight"
    with scenarios, test_tabs {
  set_time_limit(3m)
  play(() => {
    quarry = open_quarry()
    for i in 0..12 {
      _ = Story.wrong_arrival.play(
        quarry,
        add_truck(quarry.fran, TruckName("Komatsu {i + 10}"), 91),
      )
    }

    fran = list_all(quarry)
    (width, height) = each((390, 800), (320, 568), (740, 360))
    fran.resize(width, height)
    rule_by_form(fran, to_crusher, flat)
    wait(1s)
    expect question(fran)?.lines.size == 12
    frame = fran.bounding_box(css("dialog.confirm"))
    expect frame.y >= 0.0 and frame.y + frame.height <= F64(height)
    for box in fran.bounding_boxes(css("dialog.confirm :is(h2, h2 + p, li:first-child, button)")) {
      expect box.y >= frame.y and box.y + box.height <= frame.y + frame.height
    }

    fran.click("Yes, count them all")
    expect delivered(quarry) == 12 * 91
  })
}

test "Escape and the browser's Back are each a no" with scenarios, test_tabs {
  play(() => {
    quarry = open_quarry()
    for truck in [quarry.t1, quarry.t2] { _ = Story.wrong_loading.play(quarry, truck) }
    fran = quarry.fran.open_tab("/")
    for label in ["See all 2 queries", "Tick all", "Settle ticked"] { fran.click(label) }
    rule_by_form(fran, to_crusher, flat)
    fran.press("escape")
    expect question(fran) is none and fran.value(reason_field) == flat

    wait(1s)
    fran.click("Save ruling")
    expect question(fran)?.lines.size == 2
    fran.back()
    for label in ["See all 2 queries", "Tick all", "Settle ticked"] { fran.click(label) }
    expect question(fran) is none and queried(quarry).loads == 2
  })
}
