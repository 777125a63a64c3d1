import server/access_test { Customer }
import server/scenarios { anonymous }
import server/two_worlds
import ./account { joined, signed_in }
import ./attendance
import ./main { play }
import ./people { invited }
import ./planning { march, plan }
import ./room { set_up_room }
import ./roster { add_member_for }

// This fails if a parent can see or change what's another's, or use what's only for leaders. It
// finds each export by itself.
test "each route keeps users apart" with scenarios {
  set_time_limit(5m)
  access_test.run(play, set_up_users, [
    :shared("/_calls/account/join"),
    :shared("/_calls/reset/*"),

    // Every family has the same topics and dates. The tests below show that those name no child.
    :shared("/_calls/schedule/*"),
    :shared_input("/_calls/attendance/report", "dates"),
    :shared_input("/_calls/attendance/take_back", "date"),
    :shared_table("topics"),
  ])
}

// The test above lets a `:shared` route send anything. This one plays a scene twice, changing only
// a secret, and fails if any route then sends an outsider something different.
test "only leaders can tell what a parent's email address is" with scenarios {
  set_time_limit(5m)
  two_worlds.run(play, worlds => {
    (admin, (bo, _)) = (signed_in("admin"), invited("bo"))
    _ = worlds.secretly_either(
      owner: admin,
      outsiders: [bo, anonymous()],
      () => admin.post_call(Server.people.invite("Ann", "ann@example.com", :parent)),
      () => admin.post_call(Server.people.invite("Ann", "amy@example.com", :parent)),
    )
  })
}

// List what a lower role may use after `except`, so that a route that's added later is refused too.
const only_for_admins = """
  /_calls/people/* except /_calls/people/list /_calls/people/invite /_calls/people/withdraw
  /_calls/people/set_disabled
  """

// This is called for each of two users, on one server. If the test can't make an export work, it
// prints a line to add here, and a release waits for that.
fn set_up_users(name: Str) -> Customer {
  (user, signed_out, admin) = (joined(name), joined("old-{name}"), set_up_room(2))
  expect signed_out.post("/_calls/sign_out", "").status() == 204
  ((clerk, _), (leaver, leaver_id)) =
    (invited("clerk-{name}", :leader), invited("left-{name}", :leader))
  date = march(if name == access_test.names[0] { 6 } else { 13 })
  member_id = add_member_for(admin, "Little {name}", name)
  _ = plan(admin, "Knots", [date.day])
  user.send(Server.attendance.report(member_id, [date]))
  user.send(Server.attendance.take_back(member_id, date))
  Customer {
    people: [user],
    staff: [copy admin, copy clerk],  // They may see every user's data.
    staff_only: [
      "/_calls/people/*",
      "/_calls/planning/*",
      "/_calls/roster/*",
      "/_calls/room/* except /_calls/room/get",
    ],
    refused: [(signed_out, "/_calls/account/me"), (clerk, only_for_admins)],
    leavers: [(leaver, admin.new_call(Server.people.set_disabled(leaver_id, true)))],
  }
}

test "a parent can tell that a chair is spare, but not whose family is away" with scenarios {
  set_time_limit(5m)
  two_worlds.run(play, worlds => {
    (leader, cat) = (set_up_room(3), joined("cat"))
    (ada, ben) = (add_member_for(leader, "Ada", "ann"), add_member_for(leader, "Ben", "bob"))
    _ = (add_member_for(leader, "Cy", "cat"), plan(leader, "Knots", [6]))
    _ = worlds.secretly_either(
      owner: joined("ann"),
      outsiders: [cat, anonymous()],
      () => leader.post_call(Server.attendance.report(ada, [march(6)])),
      () => leader.post_call(Server.attendance.report(ben, [march(6)])),
    )
  })
}
