// Text that people have to read is judged by what shows on a screen.
import json
import server/scenarios
import ./fleet { TruckDetails, add_truck }
import ./main { play }
import ./quarry { Quarry, open_quarry }

// The reason goes as JSON, as it would from outside the page.
fn is_reason_refused(quarry: Quarry, reason: Str) -> Bool {
  load = quarry.load(quarry.t1)
  seen = "\{\"load_id\":\"{load}\",\"entries\":1}"
  body = "\{\"seen\":{seen},\"verdict\":\"void\",\"reason\":{json.encode(Text(reason))}}"
  reply = quarry.fran.with_header("idempotency-key", "k").post("/_calls/rulings/rule", body)
  reply.contains("Give a reason") and quarry.steps(load) == [:loaded]
}

test "a reason that can't be seen is refused" with scenarios {
  play(() => { expect is_reason_refused(open_quarry(), "\u{200e}") })
}

test "a truck can't have another's name with a doubled space" with scenarios {
  play(() => {
    quarry = open_quarry()
    _ = add_truck(quarry.fran, "Cat 7", 40)
    adding = Server.fleet.add(TruckDetails { name: "Cat  7", payload: 90 })
    expect quarry.fran.send(adding) fails e and e.message == "There's already a truck called Cat 7."
  })
}
