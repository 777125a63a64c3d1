// The scenes begin at noon on March 1, with Knots planned for March 6 and 13.
import calls { Edit, Seen }
import time
import server/scenarios { checkpoint, kill, move_clock, set_peer, start, wait }
import ./inbox { expect_reminder, last_email, reminded }
import ./main { play }
import ./planning
import ./roster { Listing }
import ./sample_circle {
  add_member_for, change_settings, circle_at_noon, march, plan, skip_to, time_until,
}

with scenarios

test "each member's parent is reminded of a topic once, ten days ahead or at the next 9 AM" {
  play(() => {
    ((circle, _, _), since) = (circle_at_noon(), checkpoint())
    primes = plan(circle.leader, "Primes", [20, 27])
    circle.ada.enter_days(27, 27)
    expect_reminder("Knots", 2)
    expect not last_email("bob", since).contains("Ada")
    expect_reminder("Primes", 10)

    expect last_email("ann", since).lines()[..6] == [
      "Primes meets on:",
      "- Saturday, March 20 at 10:00 AM",
      "- Saturday, March 27 at 10:00 AM",
      "",
      "Ada is away on March 27.",
      "",
    ]

    expect last_email("ann", since).contains("enter any other days away")
    expect last_email("bob", since).contains("Ben isn't away on any of these dates.")
      and not last_email("bob", since).contains("Ada")

    skip_to(11, 12)
    april_3 = time.Date { year: 2027, month: 4, day: 3 }
    circle.leader.send(Server.planning.add_meeting(primes, april_3))
    for day in [20, 27] {
      circle.leader.send(Server.planning.cancel_meeting(primes, march(day)))
    }

    kill()
    start([])
    skip_to(30, 12)
    for name in ["ann", "bob"] { expect reminded(name, since) == ["Knots", "Primes"] }
    for name in ["wes-parent", "xia-parent"] { expect reminded(name, since) == [] }
  })
}

test "an address gets one reminder, which has just its own members" {
  play(() => {
    ((circle, _, _), since) = (circle_at_noon(), checkpoint())
    change_settings(circle.leader, it => it.chairs = 3)
    _ = add_member_for(circle.leader, "Abe", "ann")
    _ = circle.leader.send(Server.roster.add_waiting(Listing {
      name: "Amy",
      parent: "ann@example.com",
    }))

    ada = Listing { name: "Ada", parent: "ann@example.com" }
    with_al = Edit.of(ada, Listing { ..ada, other_parent: "al@example.com" })
    _ = circle.leader.send(Server.roster.update(circle.ada.child_id, with_al))
    circle.ada.enter_days(1, 31)
    wait(6m)

    expect_reminder("Knots", 2)
    (to_ann, to_al) = (last_email("ann", since), last_email("al", since))
    expect to_ann.contains("Ada is away on March 6 and March 13.")
      and to_ann.contains("Abe isn't away")
      and not to_ann.contains("Amy")
    expect reminded("al", since) == ["Knots"]
      and to_al.contains("Ada is away")
      and not to_al.contains("Abe")
  })
}

test "until it's due, a reminder follows the first meeting and the circle's zone" {
  play(() => {
    (circle, _, _) = circle_at_noon()
    primes = plan(circle.leader, "Primes", [20, 22])
    expect_reminder("Knots", 2)
    match each(0..4) {
      0 => {
        circle.leader.send(Server.planning.cancel_meeting(primes, march(20)))
        expect_reminder("Primes", 12)
      }
      1 => {
        circle.leader.send(Server.planning.add_meeting(primes, march(15)))
        expect_reminder("Primes", 5)
      }
      2 => {
        circle.leader.send(Server.planning.add_meeting(primes, march(8)))
        expect_reminder("Primes", 3)
      }
      else => {
        change_settings(circle.leader, it => it.zone_name = "America/Chicago")
        since = checkpoint()
        skip_to(10, 10)
        expect reminded("ann", since) == []
        wait(30s)
        expect reminded("ann", since) == ["Primes"]
      }
    }
  })
}

test "a reminder goes late if the server was down, but not once its topic has begun" {
  play(() => {
    (circle, _, _) = circle_at_noon()
    _ = plan(circle.leader, "Primes", [20, 27])
    is_knots_missed = each(false, true)
    if not is_knots_missed {
      expect_reminder("Knots", 2)
      skip_to(10, 8)
    }

    kill()
    since = checkpoint()
    move_clock(time_until(10, 11))
    start([])
    wait(20s)
    for name in ["ann", "bob"] { expect reminded(name, since) == ["Primes"] }
  })
}

test "no reminder goes for a topic that's canceled, or that begins while mail is down" {
  play(() => {
    (circle, _, _) = circle_at_noon()
    fate = each("canceled before", "canceled meanwhile", "begun")
    cancel = Server.planning.cancel_topic(circle.knots, Seen.of(0))
    if fate == "canceled before" { circle.leader.send(cancel) }
    set_peer("smtp", :down, optional: fate == "canceled before")
    skip_to(2, 10)
    if fate == "canceled meanwhile" { circle.leader.send(cancel) }
    if fate == "begun" { skip_to(6, 11) }

    since = checkpoint()
    set_peer("smtp", :ok)
    wait(1h)

    // Ann and Bob only hear that it's canceled, if they haven't yet.
    emails = since.outgoing_calls("MAIL")
    expect emails.size == if fate == "canceled meanwhile" { 2 } else { 0 }
    expect emails.all(it => it.body.starts_with("Knots is off on"))
  })
}

test "a reminder goes even if the server crashes or its disk fails as it falls due" {
  play(() => {
    (_, since) = (circle_at_noon(), checkpoint())
    skip_to(2, 9)
    wait(8s)
    simulate(() => wait(5s))
    wait(15m)
    for name in ["ann", "bob"] { expect reminded(name, since).has("Knots") }
  })
}
