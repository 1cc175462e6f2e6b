import calls
import tasks
import server/scenarios
import ./helpers/crew { invited }
import ./helpers/quarry { open_quarry, ruling }
import ./loads
import ./main { play }
import ./marks
import ./reports
import ./shifts

test "everyone can read a foreman's reason, and a correction leaves it there" with scenarios {
  play(() => {
    quarry = open_quarry()
    load = quarry.load(quarry.t1)
    _ = quarry.load(quarry.t1, after: load)
    quarry.fran.send(ruling(quarry, load, :void, "Never left"))
    quarry.fran.send(Server.shifts.end(quarry.day, "", none))
    quarry.fran.send(ruling(quarry, load, :stockpile, "Sam saw it tip"))
    history = invited("Vi", :viewer).0.send(Server.loads.one(load)).history
    expect history[2..].map(it => (it.step, it.by))
      == [(:voided("Never left"), "Fran"), (:settled(:stockpile, "Sam saw it tip"), "Fran")]
  })
}

test "a foreman can go on correcting a ruling, and only the last one counts" with scenarios {
  play(() => {
    quarry = open_quarry()
    load = quarry.load(quarry.t1)
    quarry.crush(load)
    for _ in 0..4 {
      for (verdict, expected) in [
        (Verdict.void, (0, 0)),
        (:stockpile, (0, 40)),
        (:crusher, (40, 0)),
      ] {
        quarry.fran.send(ruling(quarry, load, verdict, "Asked again"))
        report = quarry.lou.send(Server.reports.one(quarry.day))
        expect (report.to_crusher, report.to_stockpile) == expected
      }
    }

    expect quarry.steps(load).size == 14
  })
}

test "no operator can settle or void a load" with scenarios {
  play(() => {
    quarry = open_quarry()
    load = quarry.load(quarry.t1)
    for operator in [quarry.lou, quarry.cy, quarry.sam] {
      for verdict in Verdict.all {
        expect operator.send(ruling(quarry, load, verdict, "Mine")) fails e and e.kind is :forbidden
      }
    }
  })
}

test "a ruling with no reason is refused, even from outside the page" with scenarios {
  play(() => {
    quarry = open_quarry()
    load = quarry.load(quarry.t1)
    seen = "\{\"load_id\":\"{load}\",\"entries\":1}"
    body = "\{\"seen\":{seen},\"verdict\":\"void\",\"reason\":\"{each("", "  ")}\"}"
    reply = quarry.fran.with_header("idempotency-key", "k").post("/_calls/rulings/rule", body)
    expect reply.contains("Give a reason") and quarry.steps(load) == [:loaded]
  })
}

test "of two foremen who rule at once, the second is told to look again" with scenarios {
  play(() => {
    quarry = open_quarry()
    load = quarry.load(quarry.t1)
    foremen = [quarry.fran, invited("Gus", :foreman).0]
    rulings = [ruling(quarry, load, :crusher, "Seen"), ruling(quarry, load, :void, "Not seen")]
    simulate(only: [], () => {
      replies = tasks.map_index(2, i => foremen[i].post_call(rulings[i]))
      expect replies.count(reply => reply.contains("Look again")) == 1
      expect quarry.steps(load).size == 2
    })
  })
}

test "a load isn't voided if it has arrived since the foreman saw it" with scenarios {
  play(() => {
    quarry = open_quarry()
    load = quarry.load(quarry.t1)
    voiding = ruling(quarry, load, :void, "Broke down")
    quarry.crush(load)
    expect quarry.fran.send(voiding) fails e and e.code == "changed_elsewhere"
  })
}

test "an operator's tap changes nothing once the foreman has ruled" with scenarios {
  play(() => {
    quarry = open_quarry()
    (settled, voided) = (quarry.load(quarry.t1), quarry.load(quarry.t2))
    quarry.fran.send(ruling(quarry, settled, :stockpile, "Seen"))
    quarry.fran.send(ruling(quarry, voided, :void, "Broke down"))
    expect not quarry.cy.send(Server.marks.arrived(settled, :crusher)).is_new
    expect quarry.cy.send(Server.marks.arrived(voided, :crusher)) fails e
      and e.message.contains("has voided that trip")
    expect quarry.steps(settled).size == 2 and quarry.steps(voided).size == 2
  })
}
