import calls { Edit, Seen }
import server/access_test { Customer }
import server/request_search
import server/scenarios { Reply, TestClient, anonymous, as_user, checkpoint }
import server/two_worlds
import ../share/steps { TipPoint }
import ./helpers/crew { as_foreman, id_of, invited, mailed_code }
import ./helpers/quarry { add_truck, day_plan }
import ./account
import ./main { play }
import ./marks
import ./people
import ./reset
import ./rulings { Listed, Version }
import ./shifts

// This finds each export by itself, and fails if a role can use one that isn't listed for it below.
// The whole crew works on the same tally, so nothing is kept apart by user.
test "each role can use only its own exports" with scenarios {
  set_time_limit(5m)

  // With a relay, nobody can invite by hand. invitations.tests tries each role at that.
  by_hand = "/_calls/people/invite_by_hand"
  access_test.run(play_in_a_shift, set_up_crew, [:shared("/*"), :untested(by_hand)])
}

// This sends generated requests as each role, moves the clock and restarts the server. It fails if
// one panics, or gets past a mutation's own checks to break a rule.
test "no request breaks a rule" (seed: request_search.Seed) with scenarios {
  set_time_limit(5m)
  request_search.run(play_in_a_shift, seed, set_up_crew)
}

// This plays a scene twice, changing only an address, and fails if any route then sends an outsider
// something different.
test "only a foreman can tell what someone's email address is" with scenarios {
  set_time_limit(5m)
  two_worlds.run(play, worlds => {
    (foreman, bo, loader) = (as_foreman(), invited("bo", :crusher).0, invited("lou", :loader).0)
    (truck, shift) = (add_truck(foreman, "T1", 40), foreman.send(Server.shifts.start(day_plan)))
    _ = worlds.secretly_either(
      owner: foreman,
      outsiders: [bo, anonymous()],
      () => foreman.post_call(Server.people.invite("Ann", "ann@example.com", :loader)),
      () => foreman.post_call(Server.people.invite("Ann", "amy@example.com", :loader)),
    )

    // The test can't make up the arguments for these.
    query = bo.send(Server.marks.arrived_unloaded(truck, none, :crusher)).load_id
    load_id = loader.send(Server.marks.loaded(truck, query)).load_id
    _ = bo.send(Server.marks.arrived(load_id, :crusher))
    _ = bo.post_call(Server.shifts.replan(shift, Edit.of(day_plan, day_plan)))
  })
}

// A name is shown beside each mark, ruling and shift, so here the address is that of someone who
// makes all of those. The test's outsiders know her password, which would sign them in as her, so
// they try a wrong one instead.
test "nor does anything that someone does give away their address" with scenarios {
  set_time_limit(5m)
  two_worlds.run(play, except: ["POST /_calls/account/sign_in"], worlds => {
    foreman = as_foreman()
    (lou, cy, vi) = (invited("Lou", :loader).0, invited("Cy", :crusher).0, invited("Vi", :viewer).0)
    (t1, t2) = (add_truck(foreman, "T1", 40), add_truck(foreman, "T2", 25))
    signing_in = worlds.secretly_either(
      owner: foreman,
      outsiders: [copy lou, copy cy, vi, anonymous()],
      () => bring_in_ann(foreman, login: "ann"),
      () => bring_in_ann(foreman, login: "amy"),
    )

    _ = anonymous().post_call(Server.account.sign_in("ann@example.com", "a-wrong-one"))
    (ann, ann_id) = (as_user("ann").with_login(signing_in), id_of(foreman, "Ann"))
    day = ann.send(Server.shifts.start(day_plan))
    ann.send(Server.shifts.end(day, "Ramp is greasy", day_plan))

    // The others are told of her marks when they repeat them, and are refused when they disown one.
    foreman.send(Server.people.set_role(ann_id, :loader))
    load_id = ann.send(Server.marks.loaded(t1, none)).load_id
    expect lou.send(Server.marks.loaded(t1, none)).by == "Ann"
    expect lou.send(Server.marks.wrong_truck(load_id)) fails e and e.kind is :forbidden
    foreman.send(Server.people.set_role(ann_id, :crusher))
    for tap in [
      Server.marks.arrived(load_id, :crusher),
      Server.marks.arrived_unloaded(t2, none, :crusher),
    ] {
      expect ann.send(tap).is_new and cy.send(tap).by == "Ann"
    }

    foreman.send(Server.people.set_role(ann_id, :foreman))
    ann.send(Server.rulings.rule(Seen.of(Version { load_id, entries: 2 }), :void, "All clay"))
    expect cy.send(Server.marks.arrived(load_id, :crusher)) fails e and e.kind is :invalid
    _ = cy.post_call(Server.shifts.replan(day, Edit.of(day_plan, day_plan)))
  })
}

// Returns the reply to her signing in, as a foreman.
fn bring_in_ann(foreman: TestClient, login: Str) -> Reply {
  (since, email) = (checkpoint(), "{login}@example.com")
  foreman.send(Server.people.invite("Ann", email, :foreman))
  anonymous().send(Server.reset.set_password(mailed_code(login, since), "a-password"))
  anonymous().post_call(Server.account.sign_in(email, "a-password"))
}

// What a role may use is listed after `except`, so that an export that's added later is refused
// too. Anyone is answered about a kept tap, which is refused unless they work its station.
const beyond_a_viewer = """
  /_calls/* except /_calls/account/* /_calls/reset/* /_calls/session /_calls/sign_out
  /_calls/board/* /_calls/loads/* /_calls/reports/* /_calls/kept_taps/send
  """

const owning_up = "/_calls/marks/own_recent /_calls/marks/wrong_truck"
const beyond_a_loader = "{beyond_a_viewer} {owning_up} /_calls/marks/loaded"

const beyond_a_tipping_point =
  "{beyond_a_viewer} {owning_up} /_calls/marks/arrived /_calls/marks/arrived_unloaded"

const beyond_a_visitor =
  "/_calls/* except /_calls/account/sign_in /_calls/reset/* /_calls/session /_calls/sign_out"

fn play_in_a_shift(scene: fn()) {
  play(() => {
    _ = as_foreman().send(Server.shifts.start(day_plan))
    scene()
  })
}

fn set_up_crew(name: Str) -> Customer {
  foreman = as_foreman()
  (viewer, _) = invited(name, :viewer)
  (loader, _) = invited("loader-{name}", :loader)
  (leaver, leaver_id) = invited("left-{name}", :foreman)
  foreman.send(Server.people.set_disabled(leaver_id, true))
  crusher = tipping_operator(name, :crusher, loader)
  stockpile = tipping_operator(name, :stockpile, loader)
  Customer {
    people: [copy loader, copy crusher, copy stockpile, copy viewer],
    staff: [foreman],
    staff_only: ["/_calls/people/*", "/_calls/fleet/*", "/_calls/shifts/*", "/_calls/rulings/*"],
    refused: [
      (viewer, beyond_a_viewer),
      (loader, beyond_a_loader),
      (crusher, beyond_a_tipping_point),
      (stockpile, beyond_a_tipping_point),
      (leaver, beyond_a_visitor),
    ],
  }
}

// They make each of their marks, and each kind of ruling follows, so that the test has working
// requests to copy.
fn tipping_operator(name: Str, point: TipPoint, loader: TestClient) -> TestClient {
  (foreman, (operator, _)) =
    (as_foreman(), invited("{point.name}-{name}", operator_of(:tip(point))))
  marked = add_truck(foreman, "{name} {Int(point)}a", 40)
  unmarked = add_truck(foreman, "{name} {Int(point)}b", 40)
  load_id = loader.send(Server.marks.loaded(marked, none)).load_id
  _ = operator.send(Server.marks.arrived(load_id, point))
  query = operator.send(Server.marks.arrived_unloaded(unmarked, none, point)).load_id
  seen = Seen.of(Version { load_id: query, entries: 1 })
  foreman.send(Server.rulings.rule(seen, :void, "No such trip"))
  missed = add_truck(foreman, "{name} {Int(point)}c", 40)
  ticked = operator.send(Server.marks.arrived_unloaded(missed, none, point)).load_id
  listed = Map.of([ticked], id => (id, Listed { entries: 1 }))
  _ = foreman.send(Server.rulings.rule_on_several(listed, :void, "No such trip"))
  operator
}
