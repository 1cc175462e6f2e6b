// Text that people have to read is judged by what shows on a screen.
import calls { Edit }
import json
import server/scenarios
import ./helpers/quarry { Quarry, add_truck, open_quarry }
import ./fleet { TruckDetails }
import ./main { play }
import ./truck { TruckName }

// The reason goes as JSON, as it would from outside the page.
fn is_reason_refused(quarry: Quarry, reason: Str) -> Bool {
  load = quarry.load(quarry.t1)
  seen = "\{\"load_id\":\"{load}\",\"entries\":1}"
  body = "\{\"seen\":{seen},\"verdict\":\"void\",\"reason\":{json.encode(Text(reason))}}"
  reply = quarry.fran.with_header("idempotency-key", "k").post("/_calls/rulings/rule", body)
  reply.contains("Give a reason") and quarry.steps(load) == [:loaded]
}

test "a reason that can't be seen is refused" with scenarios {
  play(() => { expect is_reason_refused(open_quarry(), "\u{200e}") })
}

test "a truck can't have another's name with a doubled space" with scenarios {
  play(() => {
    quarry = open_quarry()
    _ = add_truck(quarry.fran, "Cat 7", 40)
    adding = Server.fleet.add(TruckDetails { name: "Cat  7", payload: 90 })
    expect quarry.fran.send(adding) fails e and e.message == "There's already a truck called Cat 7."
  })
}

// One or more of each sort of character that leaves no mark: controls, hyphenation and direction
// marks, joiners, fillers, selectors and tags.
const unseen = [
  '\u{0}', '\u{7f}', '\u{ad}', '\u{34f}', '\u{61c}', '\u{115f}', '\u{200b}', '\u{200d}',
  '\u{200f}', '\u{202e}', '\u{2060}', '\u{3164}', '\u{fe0f}', '\u{feff}', '\u{e0041}',
]

const spaces = [' ', '\t', '\n', '\u{a0}', '\u{2003}', '\u{3000}']

fn run_of(chars: [Char], picks: [u8]) -> Text {
  picks.map(pick => "{chars[Int(pick) % chars.size]}").join("")
}

test "a reason is refused just when none of it shows" (picks: [u8; 3], has_a_word: Bool)
    with scenarios {
  word = if has_a_word { "粘土" } else { "" }
  reason = "{run_of(unseen[..] + spaces, picks)}{word}{run_of(unseen, picks)}"
  play(() => {
    expect is_reason_refused(open_quarry(), reason) == not has_a_word
  })
}

test "no truck is added or renamed so that it shows as another does" (picks: [u8; 2])
    with scenarios {
  (nothing, gap) = (run_of(unseen, picks), run_of(spaces, picks))
  name = TruckName.of("{gap}cA{nothing}T{gap}7{nothing}") else panic("it's short enough")
  play(() => {
    quarry = open_quarry()
    _ = add_truck(quarry.fran, "Cat 7", 40)
    details = TruckDetails { name, payload: 40 }
    renaming = Edit.of(TruckDetails { name: "T1", payload: 40 }, details)
    expect quarry.fran.send(Server.fleet.add(details)) fails e and e.message.contains("Cat 7")
    expect quarry.fran.send(Server.fleet.update(quarry.t1, renaming)) fails e
      and e.message.contains("Cat 7")

    // These show differently.
    _ = (add_truck(quarry.fran, "Cat7", 40), add_truck(quarry.fran, "Cát 7", 40))
  })
}
