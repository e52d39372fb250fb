import server/access_test { Customer }
import server/scenarios { anonymous }
import server/two_worlds
import ./account { joined, signed_in }
import ./fixtures { play_evening, salina_listing }
import ./main { play }
import ./people { invited }
import ./towns

// This finds each export by itself, and fails if someone can use one that their role may not. The
// crew all work on the same night, so what they may not learn of each other is tested below.
test "each route refuses the roles that it isn't for" with scenarios {
  set_time_limit(5m)
  access_test.run(play_evening, set_up_users, [:shared("/*")])
}

// The test above lets a `:shared` route send anything. This one plays a scene twice, changing only
// a secret, and fails if any route then sends an outsider something different.
test "only a lead can tell what a member's email address is" with scenarios {
  set_time_limit(5m)
  two_worlds.run(play, worlds => {
    (admin, (bo, _)) = (signed_in("admin"), invited("bo"))
    _ = worlds.secretly_either(
      owner: admin,
      outsiders: [bo, anonymous()],
      () => admin.post_call(Server.people.invite("Ann", "ann@example.com", :crew)),
      () => admin.post_call(Server.people.invite("Ann", "amy@example.com", :crew)),
    )
  })
}

// Each of these lists what a role may use after `except`, so a route that's added later is refused.
const not_for_newcomers = """
  /_calls/* except /_calls/account/* /_calls/reset/* /_calls/session /_calls/sign_out
  """

const only_for_admins = """
  /_calls/people/* except /_calls/people/list /_calls/people/invite /_calls/people/withdraw
  /_calls/people/set_disabled /_calls/people/let_in /_calls/people/set_on_road
  /_calls/people/turn_away /_calls/people/waiting_count
  """

// This is called for each of two users, on one server.
fn set_up_users(name: Str) -> Customer {
  (newcomer, signed_out, admin) = (joined("new-{name}"), joined("old-{name}"), signed_in("admin"))
  expect signed_out.post("/_calls/sign_out", "").status() == 204
  ((member, _), (lead, _)) = (invited(name), invited("lead-{name}", :lead))
  (leaver, leaver_id) = invited("left-{name}", :lead)
  admin.send(Server.people.set_disabled(leaver_id, true))
  _ = lead.send(Server.towns.add(salina_listing()))
  Customer {
    people: [member],
    staff: [admin, copy lead],
    staff_only: [
      "/_calls/orders/*", "/_calls/people/*", "/_calls/planning/*", "/_calls/ticket/*",
      "/_calls/towns/*",
    ],
    refused: [
      (signed_out, "/_calls/account/me"),
      (newcomer, not_for_newcomers),
      (leaver, not_for_newcomers),
      (lead, only_for_admins),
    ],
  }
}
