import server/access_test { Customer }
import server/scenarios { anonymous }
import server/two_worlds
import ./account { joined, signed_in }
import ./main { play }
import ./people { invited }

// This fails if a user can see or change what's another's, or use what's only for the master. It
// finds each export by itself.
test "each route keeps users apart" with scenarios {
  set_time_limit(5m)
  access_test.run(play, set_up_users, [
    :shared("/_calls/account/join"),
    :shared("/_calls/reset/*"),
  ])
}

// The test above lets a `:shared` route send anything. This one plays a scene twice, changing only
// a secret, and fails if any route then sends an outsider something different.
test "only the master can tell what a member's email address is" with scenarios {
  set_time_limit(5m)
  two_worlds.run(play, worlds => {
    (master, (bo, _)) = (signed_in("master"), invited("bo"))
    _ = worlds.secretly_either(
      owner: master,
      outsiders: [bo, anonymous()],
      () => master.post_call(Server.people.invite("Ann", "ann@example.com", :customer)),
      () => master.post_call(Server.people.invite("Ann", "amy@example.com", :customer)),
    )
  })
}

// This is called for each of two users, on one server. If the test can't make an export work, it
// prints a line to add here, and a release waits for that.
fn set_up_users(name: Str) -> Customer {
  (user, signed_out, master) = (joined(name), joined("old-{name}"), signed_in("master"))
  expect signed_out.post("/_calls/sign_out", "").status() == 204
  ((apprentice, _), (leaver, leaver_id)) =
    (invited("apprentice-{name}", :apprentice), invited("left-{name}", :master))
  Customer {
    people: [user, apprentice],
    staff: [copy master],  // They may see every user's data.
    staff_only: [
      "/_calls/apprentices/*", "/_calls/people/*", "/_calls/records/everyone",
      "/_calls/records/one", "/_calls/products/*", "/_calls/skills/*",
    ],
    refused: [(signed_out, "/_calls/account/my_name")],
    leavers: [(leaver, master.new_call(Server.people.set_disabled(leaver_id, true)))],
  }
}
