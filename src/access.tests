import calls { Edit }
import server/access_test { Customer }
import server/request_search
import server/scenarios { TestClient, anonymous }
import server/two_worlds
import ./account { joined, signed_in }
import ./attendance
import ./days_away
import ./family
import ./main { play }
import ./model/child { Profile }
import ./people { id_of, invited }
import ./planning { Description }
import ./roster { Listing }
import ./sample_circle {
  Family, add_member_for, full_circle, march, plan, set_up_room, waiting_family,
}
import ./places

// This fails if a parent can see or change what's another's, or use what's only for leaders. It
// finds each export by itself.
test "each route keeps users apart" with scenarios {
  set_time_limit(5m)
  access_test.run(play_in_a_large_room, set_up_users, [
    :shared("/_calls/account/join"),
    :shared("/_calls/reset/*"),

    // Every family has the same topics and dates. The tests below show that those name no child.
    :shared("/_calls/schedule/*"),
    :shared_input("/_calls/attendance/report", "dates"),
    :shared_input("/_calls/attendance/take_back", "date"),
    :shared_input("/_calls/days_away/*", "first"),
    :shared_input("/_calls/days_away/*", "last"),
    :shared_input("/_calls/places/*", "topic_id"),
    :shared_table("topics"),

    // This counts the whole waiting list, to give a child's place in it.
    :shared_reply("/_calls/family/children"),
  ])
}

test "no request breaks a rule, or gets a 500" (seed: request_search.Seed) with scenarios {
  set_time_limit(10m)
  request_search.run(play_in_a_large_room, seed, set_up_users)
}

// The first test lets a `:shared` route send anything. This one plays a scene twice, changing only
// a secret, and fails if any route then sends an outsider something different.
test "only leaders can tell what a parent's email address is" with scenarios {
  set_time_limit(5m)
  two_worlds.run(play, worlds => {
    (admin, (bo, _)) = (signed_in("admin"), invited("bo"))
    _ = worlds.secretly_either(
      owner: admin,
      outsiders: [bo, anonymous()],
      () => admin.post_call(Server.people.invite("Ann", "ann@example.com", :parent)),
      () => admin.post_call(Server.people.invite("Ann", "amy@example.com", :parent)),
    )
  })
}

// List what a lower role may use after `except`, so that a route that's added later is refused too.
const only_for_admins = """
  /_calls/people/* except /_calls/people/list /_calls/people/invite /_calls/people/withdraw
  /_calls/people/set_disabled
  """

// The room is large enough that every waiting child is offered every topic.
fn play_in_a_large_room(scene: fn()) {
  play(() => {
    _ = set_up_room(40)
    scene()
  })
}

// Does each thing that a parent can, and leaves them an absence, a place and an offer to act on.
fn use_the_app(leader: TestClient, parent: TestClient, name: Str) {
  day = if name == access_test.names[0] { 6 } else { 13 }
  member = Family { parent, child_id: add_member_for(leader, "Little {name}", name) }
  (knots, primes): (Text, Text) = ("Knots {day}", "Primes {day}")
  knots_id = plan(leader, knots, [day])
  _ = plan(leader, primes, [day + 1])
  leader.send(Server.planning.add_meeting(knots_id, march(day + 3)))
  leader.send(Server.planning.move_meeting(knots_id, march(day + 3), march(day + 2)))
  described = Description { title: knots, about: "" }
  _ = leader.send(Server.planning.describe(knots_id, Edit.of(described, Description {
    ..described,
    about: "Bring string",
  })))

  member.report([day, day + 1])
  member.take_back(day)
  member.enter_days(day + 14, day + 16)
  member.take_back_days(day + 16, day + 16)

  profile = Profile { name: "Tiny {name}" }
  child_id = parent.send(Server.family.join_waiting_list(profile))
  guest = Family { parent, child_id }
  guest.decline(knots)
  parent.send(Server.places.ask_again(knots_id, child_id))
  guest.accept(knots)
  parent.send(Server.places.give_back(knots_id, child_id))
  parent.send(Server.places.ask_again(knots_id, child_id))
  guest.accept(primes)
  _ = parent.send(Server.family.update(child_id, Edit.of(profile, Profile {
    ..profile,
    note: "Ten",
  })))
}

// This is called for each of two users, on one server. If the test can't make an export work, it
// prints a line to add here, and a release waits for that.
fn set_up_users(name: Str) -> Customer {
  (user, signed_out, admin) = (joined(name), joined("old-{name}"), signed_in("admin"))
  expect signed_out.post("/_calls/sign_out", "").status() == 204
  ((clerk, _), (leaver, leaver_id)) =
    (invited("clerk-{name}", :leader), invited("left-{name}", :leader))
  admin.send(Server.people.invite("Late", "late-{name}@example.com", :parent))
  late_id = id_of(admin, "late-{name}")
  admin.send(Server.people.set_role(late_id, :leader))
  admin.send(Server.people.withdraw(late_id))
  use_the_app(admin, user, name)
  Customer {
    people: [user],
    staff: [copy admin, copy clerk],  // They may see every user's data.
    staff_only: [
      "/_calls/people/*",
      "/_calls/planning/*",
      "/_calls/roster/*",
      "/_calls/room/* except /_calls/room/get",
    ],
    refused: [(signed_out, "/_calls/account/me"), (clerk, only_for_admins)],
    leavers: [(leaver, admin.new_call(Server.people.set_disabled(leaver_id, true)))],
  }
}

test "a parent can tell that a chair is spare, but not whose family is away" with scenarios {
  set_time_limit(5m)
  two_worlds.run(play, worlds => {
    (leader, cat) = (set_up_room(3), joined("cat"))
    (ada, ben) = (add_member_for(leader, "Ada", "ann"), add_member_for(leader, "Ben", "bob"))
    (wes, xia) = (waiting_family("Wes"), waiting_family("Xia"))
    (cy, _) = (add_member_for(leader, "Cy", "cat"), plan(leader, "Knots", [6]))
    cat.send(Server.attendance.report(cy, [march(6)]))
    _ = worlds.secretly_either(
      owner: joined("ann"),
      outsiders: [cat, wes.parent, anonymous()],
      () => leader.post_call(Server.attendance.report(ada, [march(6)])),
      () => leader.post_call(Server.attendance.report(ben, [march(6)])),
    )

    // The test can't make up a date by itself, and these are the calls most likely to tell. Guests
    // have both chairs, so Cy's absence can't be taken back either.
    for guest in [wes, xia] { guest.accept("Knots") }
    for child_id in [ada, ben, cy] {
      _ = cat.post_call(Server.attendance.report(child_id, [march(6)]))
      _ = cat.post_call(Server.attendance.take_back(child_id, march(6)))
    }
  })
}

test "a parent can't tell which family turned a place down" with scenarios {
  set_time_limit(5m)
  two_worlds.run(play, worlds => {
    (circle, wes, xia) = (full_circle(), waiting_family("Wes"), waiting_family("Xia"))
    yan = waiting_family("Yan")
    circle.ada.report([6, 13])
    circle.ben.report([6, 13])
    _ = worlds.secretly_either(
      owner: wes.parent,
      outsiders: [yan.parent, circle.ada.parent],
      () => wes.parent.post_call(Server.places.decline(circle.knots, wes.child_id)),
      () => xia.parent.post_call(Server.places.decline(circle.knots, xia.child_id)),
    )
  })
}

test "a parent can't tell what address a leader has listed another child under" with scenarios {
  set_time_limit(5m)
  two_worlds.run(play, worlds => {
    (circle, xia) = (full_circle(), waiting_family("Xia"))
    circle.ada.report([6, 13])
    _ = worlds.secretly_either(
      owner: circle.leader,
      outsiders: [xia.parent, circle.ada.parent, anonymous()],
      () => circle.leader.post_call(Server.roster.add_waiting(Listing {
        name: "Wes",
        parent: "will@example.com",
      })),
      () => circle.leader.post_call(Server.roster.add_waiting(Listing {
        name: "Wes",
        parent: "wanda@example.com",
      })),
    )
  })
}

test "no other family learns the name of a child who is offered a place, or their note"
    with scenarios {
  set_time_limit(5m)
  two_worlds.run(play, worlds => {
    (circle, will) = (full_circle(), joined("will"))
    circle.ada.report([6, 13])
    _ = worlds.secretly_either(
      owner: will,
      outsiders: [circle.ada.parent, anonymous()],
      () => will.post_call(Server.family.join_waiting_list(Profile { name: "Wes", note: "Shy" })),
      () => will.post_call(Server.family.join_waiting_list(Profile { name: "Win", note: "Loud" })),
    )
  })
}

test "no other family can tell which days a child is away" with scenarios {
  set_time_limit(5m)
  is_member = each(false, true)
  two_worlds.run(play, worlds => {
    (circle, wes, xia) = (full_circle(), waiting_family("Wes"), waiting_family("Xia"))
    circle.ada.report([6, 13])

    // Xia's days have her passed over in just one of the worlds. Everyone sees how many chairs are
    // on offer, so Yan is there to be asked in her place.
    _ = waiting_family("Yan")
    Family { parent, child_id } = if is_member { circle.ada } else { xia }
    _ = worlds.secretly_either(
      owner: parent,
      outsiders: [circle.ben.parent, wes.parent, anonymous()],
      () => parent.post_call(Server.days_away.enter(child_id, march(13), march(15))),
      () => parent.post_call(Server.days_away.enter(child_id, march(20), march(31))),
    )

    for other in [copy circle.ben, wes] {
      _ = other.parent.post_call(Server.days_away.enter(child_id, march(1), march(2)))
      _ = other.parent.post_call(Server.days_away.take_back(child_id, march(13), march(15)))
    }
  })
}
