import server/access_test { Customer }
import server/scenarios { anonymous }
import server/two_worlds
import ../share/apartment { Apartment }
import ./account { joined, signed_in }
import ./main { play }
import ./people { invited }
import ./samples { corner_501, hours_on, moved_in, save_tower, small_tower }
import ./apartments
import ./residents
import ./my_hours

// This fails if a user can see or change what's another's, or use what's only for staff. It finds
// each export by itself.
test "each route keeps users apart" with scenarios {
  set_time_limit(5m)
  access_test.run(play, set_up_users, [
    :shared("/_calls/account/join"),
    :shared("/_calls/reset/*"),
  ])
}

// The test above lets a `:shared` route send anything. This one plays a scene twice, changing only
// a secret, and fails if any route then sends an outsider something different.
test "only staff can tell what a member's email address is" with scenarios {
  set_time_limit(5m)
  two_worlds.run(play, worlds => {
    (admin, (bo, _)) = (signed_in("admin"), invited("bo"))
    _ = worlds.secretly_either(
      owner: admin,
      outsiders: [bo, anonymous()],
      () => admin.post_call(Server.people.invite("Ann", "ann@example.com", :resident)),
      () => admin.post_call(Server.people.invite("Ann", "amy@example.com", :resident)),
    )
  })
}

// List what a lower role may use after `except`, so that a route that's added later is refused too.
const only_for_admins = """
  /_calls/people/* except /_calls/people/list /_calls/people/invite /_calls/people/withdraw
  /_calls/people/set_disabled
  """

const only_for_supervisors: List<Text> = [
  "/_calls/people/*",
  "/_calls/setup/*",
  "/_calls/apartments/*",
  "/_calls/descents/*",
  "/_calls/strips/*",
  "/_calls/residents/requests",
  "/_calls/residents/waiting_count",
  "/_calls/residents/decline",
  "/_calls/residents/move_in",
  "/_calls/residents/move_out",
]

// This is called for each of two neighbors, on one server.
fn set_up_users(name: Str) -> Customer {
  (signed_out, admin) = (joined("old-{name}"), signed_in("admin"))
  expect signed_out.post("/_calls/sign_out", "").status() == 204
  ((clerk, _), (leaver, leaver_id)) =
    (invited("clerk-{name}", :supervisor), invited("left-{name}", :supervisor))

  save_tower(admin, small_tower)
  _ = admin.send(Server.apartments.add(Apartment { ..corner_501, number: name }, none))
  joined("new-{name}").send(Server.residents.ask_to_move_in(name))
  resident = moved_in(admin, name, name)
  resident.send(Server.my_hours.reserve(hours_on(2, 9, 10)))
  Customer {
    people: [resident],
    staff: [copy admin, copy clerk],
    staff_only: only_for_supervisors,
    refused: [(signed_out, "/_calls/account/me"), (clerk, only_for_admins)],
    leavers: [(leaver, admin.new_call(Server.people.set_disabled(leaver_id, true)))],
  }
}
