import server/access_test { Customer }
import server/scenarios { anonymous }
import server/two_worlds
import ./account { as_foreman }
import ./main { play }
import ./people { invited }

// This finds each export by itself, and fails if a role can use one that isn't listed for it below.
// The whole crew works on the same tally, so nothing is kept apart by user.
test "each role can use only its own exports" with scenarios {
  set_time_limit(5m)
  access_test.run(play, set_up_crew, [:shared("/*")])
}

// This plays a scene twice, changing only an address, and fails if any route then sends an outsider
// something different.
test "only a foreman can tell what someone's email address is" with scenarios {
  set_time_limit(5m)
  two_worlds.run(play, worlds => {
    (foreman, (bo, _)) = (as_foreman(), invited("bo", :crusher))
    _ = worlds.secretly_either(
      owner: foreman,
      outsiders: [bo, anonymous()],
      () => foreman.post_call(Server.people.invite("Ann", "ann@example.com", :loader)),
      () => foreman.post_call(Server.people.invite("Ann", "amy@example.com", :loader)),
    )
  })
}

// What a role may use is listed after `except`, so that an export that's added later is refused
// too.
const beyond_a_viewer = """
  /_calls/* except /_calls/account/* /_calls/reset/* /_calls/session /_calls/sign_out
  """

fn set_up_crew(name: Str) -> Customer {
  foreman = as_foreman()
  (viewer, _) = invited(name, :viewer)
  (loader, _) = invited("loader-{name}", :loader)
  (leaver, leaver_id) = invited("left-{name}", :foreman)
  foreman.send(Server.people.set_disabled(leaver_id, true))
  Customer {
    people: [copy loader, copy viewer],
    staff: [foreman],
    staff_only: ["/_calls/people/*", "/_calls/fleet/*", "/_calls/shifts/*"],
    refused: [
      (viewer, beyond_a_viewer),
      (
        leaver,
        "/_calls/* except /_calls/account/sign_in /_calls/reset/* /_calls/session /_calls/sign_out",
      ),
    ],
  }
}
