import calls { Edit, Seen }
import server/access_test { Customer }
import server/request_search
import server/scenarios { TestClient, anonymous, move_clock }
import server/two_worlds
import ../share/apartment { Apartment }
import ../share/tower { Tower }
import ./account { joined, signed_in }
import ./main { play }
import ./people { id_of, invited }
import ./roles { Role }
import ./samples {
  apartment_id, book, corner_501, descent_on, e1, e2, edit_home, every_week, flat_802, hours_on,
  march, move_out, moved_in, n1, n2, s1, save_tower, set_up_tower, small_tower,
}
import ./apartments
import ./residents
import ./my_hours
import ./descents
import ./setup
import ./strips

// This fails if a user can see or change what's another's, or use what's only for staff. It finds
// each export by itself.
test "each route keeps users apart" with scenarios {
  set_time_limit(5m)
  access_test.run(play_after_cleaning, set_up_users, [
    :shared("/_calls/account/join"),
    :shared("/_calls/reset/*"),
  ])
}

// It sends thousands of generated calls, moves the clock and restarts the server.
test "no call breaks a rule or panics" (seed: request_search.Seed) with scenarios {
  set_time_limit(5m)

  // The search can't follow a mailed code. src/reset.tests has that route, which edits no table
  // here.
  request_search.run(play_after_cleaning, seed, set_up_users, except: [
    "POST /_calls/reset/set_password",
  ])
}

// This plays a scene twice, changing only a secret, and fails if any route then sends an outsider
// something different.
test "no neighbor, housemate or stranger can tell that Ann has private hours" with scenarios {
  set_time_limit(5m)
  two_worlds.run(play, worlds => {
    sam = set_up_tower()
    ann = moved_in(sam, "ann", "501")
    outsiders = [moved_in(sam, "bo", "802"), moved_in(sam, "cy", "501"), joined("di"), anonymous()]
    _ = worlds.secretly(owner: ann, outsiders: outsiders, () => {
      ann.post_call(Server.my_hours.reserve(hours_on(2, 9, 10)))
    })

    book(sam, n2, 3, 9, 0)
    for outsider in outsiders { try_writes(sam, outsider) }
  })
}

test "only a supervisor can tell what a resident's email address is" with scenarios {
  set_time_limit(5m)
  two_worlds.run(play, worlds => {
    sam = set_up_tower()
    outsiders = [moved_in(sam, "bo", "802"), anonymous()]
    _ = worlds.secretly_either(
      owner: sam,
      outsiders: outsiders,
      () => sam.post_call(Server.people.invite("Ann", "ann@example.com", :resident)),
      () => sam.post_call(Server.people.invite("Ann", "amy@example.com", :resident)),
    )
    for outsider in outsiders { try_writes(sam, outsider) }
  })
}

test "no neighbor, housemate or stranger can tell that Ann was moved out" with scenarios {
  set_time_limit(5m)
  two_worlds.run(play, worlds => {
    sam = set_up_tower()
    ann = moved_in(sam, "ann", "501")
    outsiders = [moved_in(sam, "bo", "802"), moved_in(sam, "cy", "501"), joined("di"), anonymous()]
    moving_out = Server.residents.move_out(id_of(sam, "ann"), Seen.of(some(Text("501"))))
    _ = worlds.secretly(owner: ann, outsiders: outsiders, () => sam.post_call(moving_out))
    for outsider in outsiders { try_writes(sam, outsider) }
  })
}

test "no neighbor or stranger can tell that Ann's home was changed" with scenarios {
  set_time_limit(5m)
  two_worlds.run(play, worlds => {
    sam = set_up_tower()
    ann = moved_in(sam, "ann", "501")
    outsiders = [moved_in(sam, "bo", "802"), joined("di"), anonymous()]
    change = Edit.of(corner_501, Apartment { ..corner_501, floor: 4 })
    editing = Server.apartments.update(apartment_id(sam, "501"), change)
    _ = worlds.secretly(owner: ann, outsiders: outsiders, () => sam.post_call(editing))
    for outsider in outsiders { try_writes(sam, outsider) }
  })
}

// Sends the writes that two_worlds can't make up, with arguments that would run into Ann's hours.
fn try_writes(sam: TestClient, outsider: TestClient) {
  (home_id, booked) = (apartment_id(sam, "501"), Seen.of(descent_on(n2, 3, 9, 0)))
  replies = [
    outsider.post_call(Server.descents.book(descent_on(e1, 2, 9, 0))),
    outsider.post_call(Server.descents.move(booked, descent_on(n2, 2, 9, 0))),
    outsider.post_call(Server.descents.start_late(booked, 0, 10)),
    outsider.post_call(Server.descents.call_off(booked, "Wind")),
    outsider.post_call(Server.descents.sign_off(booked)),
    outsider.post_call(Server.apartments.add(Apartment { ..corner_501, number: "502" }, none)),
    outsider.post_call(Server.apartments.update(home_id, Edit.of(corner_501, flat_802))),
    outsider.post_call(Server.apartments.remove(home_id, Seen.of(corner_501))),
    outsider.post_call(Server.residents.move_out(id_of(sam, "bo"), Seen.of(some(Text("802"))))),
    outsider.post_call(Server.setup.save(Edit.of(some(small_tower), some(small_tower)))),
    outsider.post_call(Server.strips.set_last_cleaned(n2, Edit.of(none, some(march(1))))),
  ]

  expect replies.all(reply => reply.status() is 401 | 403)
  _ = outsider.post_call(Server.my_hours.reserve(hours_on(3, 9, 10)))  // The cradle comes then.
  _ = outsider.post_call(Server.my_hours.reserve(hours_on(2, 9, 10)))
  _ = outsider.post_call(Server.my_hours.release(hours_on(2, 9, 10)))
}

// List what a lower role may use after `except`, so that a route that's added later is refused too.
const only_for_admins = """
  /_calls/people/* except /_calls/people/list /_calls/people/invite /_calls/people/withdraw
  /_calls/people/set_disabled
  """

const only_for_supervisors: List<Text> = [
  "/_calls/people/*",
  "/_calls/setup/*",
  "/_calls/apartments/*",
  "/_calls/descents/*",
  "/_calls/strips/*",
  "/_calls/residents/requests",
  "/_calls/residents/waiting_count",
  "/_calls/residents/confirm",
  "/_calls/residents/decline",
  "/_calls/residents/move_in",
  "/_calls/residents/move_out",
]

// Starts with a tower, and two descents that have ended and are waiting to be signed off. The
// search replays a set-up's requests but not its waits, so that can't be done in `set_up_users`.
fn play_after_cleaning(scene: fn()) {
  play(() => {
    admin = signed_in("admin")
    save_tower(admin, small_tower)
    book(admin, n1, 1, 13, 15)
    book(admin, e2, 1, 14, 45)
    move_clock(3h)
    scene()
  })
}

// This is called for each of two neighbors, on one server.
fn set_up_users(name: Str) -> Customer {
  (signed_out, admin) = (joined("old-{name}"), signed_in("admin"))
  expect signed_out.post("/_calls/sign_out", "").status() == 204
  ((clerk, _), (leaver, leaver_id)) =
    (invited("clerk-{name}", :supervisor), invited("left-{name}", :supervisor))

  add_rare_cases(admin, name)

  // They share no strip, since those who do are rightly shown the same descents.
  (strip, day) = if name == access_test.names[0] { (n2, 3) } else { (e1, 4) }
  home = Apartment { number: name, floor: 5, strips: [strip] }
  _ = admin.send(Server.apartments.add(home, none))
  newcomer = moved_in(admin, "new-{name}", "0{name}")
  move_out(admin, "new-{name}", "0{name}")  // This leaves them a notice to dismiss.
  newcomer.send(Server.residents.ask_to_move_in(name))
  resident = moved_in(admin, name, name)

  // This leaves them a notice too.
  lower = Apartment { ..home, floor: 4 }
  edit_home(admin, home, lower)
  edit_home(admin, lower, home)

  resident.send(Server.my_hours.reserve(every_week([:tuesday], 14, 15)))
  resident.send(Server.my_hours.reserve(hours_on(5, 22, 7)))
  book(admin, strip, day, 9, 0)
  (first, later) = (descent_on(strip, day, 9, 0), descent_on(strip, day, 11, 0))
  admin.send(Server.descents.move(Seen.of(first), later))
  admin.send(Server.descents.start_late(Seen.of(later), 0, 10))
  admin.send(Server.descents.call_off(Seen.of(descent_on(strip, day, 11, 10)), "Wind"))
  book(admin, strip, day, 9, 0)
  _ = admin.send(Server.strips.set_last_cleaned(strip, Edit.of(none, some(march(1)))))
  for tower in [Tower { ..small_tower, minutes_to_move: 20 }, small_tower] {
    save_tower(admin, tower)
  }

  Customer {
    people: [resident, newcomer],
    staff: [copy admin, copy clerk],
    staff_only: only_for_supervisors,
    refused: [(signed_out, "/_calls/account/me"), (clerk, only_for_admins)],
    leavers: [(leaver, admin.new_call(Server.people.set_disabled(leaver_id, true)))],
  }
}

// Leaves an invitation to withdraw and an empty apartment to remove. It also sends the edits that
// the search can't make up, and undoes each so that it can be sent again.
fn add_rare_cases(admin: TestClient, name: Str) {
  admin.send(Server.people.invite("guest-{name}", "guest-{name}@example.com", :resident))
  guest_id = id_of(admin, "guest-{name}")
  for role in [Role.supervisor, :resident] { admin.send(Server.people.set_role(guest_id, role)) }

  empty = Apartment { number: "0{name}", floor: 1, strips: [s1] }
  _ = admin.send(Server.apartments.add(empty, none))
  higher = Apartment { ..empty, floor: 2 }
  edit_home(admin, empty, higher)
  edit_home(admin, higher, empty)
}
