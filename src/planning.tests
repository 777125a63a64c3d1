import test_tabs { css }
import server/scenarios { move_clock }
import ./account { joined }
import ./main { play }
import ./sample_circle {
  Sample, change_settings, full_circle, march, plan, set_up_room, waiting_family,
}
import ./places

with scenarios

test "a topic needs dates that are free, and neither past nor far ahead" {
  play(() => {
    leader = set_up_room(3)
    _ = plan(leader, "Knots", [13, 6, 6])
    refusals: List<(List<Date>, Text)> = [
      ([], "Choose from 1 to 16 meetings."),
      (march(14).through(march(30)), "Choose from 1 to 16 meetings."),
      ([march(20), march(13)], "Knots already meets on March 13."),
      ([Date { year: 2027, month: 2, day: 27 }], "It's too late to meet on February 27, 2027."),
      ([Date { year: 9999, month: 12, day: 31 }], "Meetings can be planned up to two years ahead."),
    ]

    for (dates, message) in refusals {
      expect leader.send(Server.planning.add_topic(dates, "Primes", "")) fails e
        and e.message == message
    }

    expect plan(joined("ann"), "Primes", [20]) fails e and e.kind is :forbidden
  })
}

test "a leader renames a topic and changes its dates, which can open a place" with test_tabs {
  play(() => {
    (circle, wes) = (full_circle(), waiting_family("Wes"))
    circle.ada.report([6])
    tab = circle.leader.open_tab("/topics/{circle.knots}")
    tab.click("Change")
    tab.click("Title and description")
    tab.type("Title", "Braids")
    tab.click("Save")

    tab.click("Change")
    tab.click("Meeting dates")
    tab.click("Remove Mar 13")
    tab.click("Cancel the meeting")
    expect wes.offers() == ["Braids"]

    tab.type("Another date", "2027-03-04")
    tab.click("Add the meeting")
    tab.click("Done")
    expect tab.texts(css(".tables li > span")) == ["Mar 4", "Mar 6"] and wes.offers() == []
  })
}

test "a meeting or a chair can't be changed so that a confirmed guest has nowhere to sit" {
  play(() => {
    (circle, wes) = (full_circle(), waiting_family("Wes"))
    change_settings(circle.leader, it => it.chairs = 3)
    wes.accept("Knots")
    circle.leader.send(Server.planning.add_meeting(circle.knots, march(20)))
    expect change_settings(circle.leader, it => it.chairs = 2) fails e
      and e.message.contains("guest without a chair on March 6")

    circle.ada.report([6, 13, 20])
    change_settings(circle.leader, it => it.chairs = 2)
    expect circle.leader.send(Server.planning.add_meeting(circle.knots, march(27))) fails e
      and e.message.contains("guest would have no chair on March 27")
  })
}

test "a parent doesn't accept dates that they haven't seen" {
  play(() => {
    (circle, wes) = (full_circle(), waiting_family("Wes"))
    change_settings(circle.leader, it => it.chairs = 3)
    stale = Seen.of(wes.place("Knots").invitation)
    circle.leader.send(Server.planning.add_meeting(circle.knots, march(20)))
    expect wes.parent.send(Server.places.accept(stale)) fails e
      and e.message.contains("dates of Knots have changed")
    wes.accept("Knots")
  })
}

test "canceling a topic returns its guest's turn, once the leader has seen that guest"
    with test_tabs {
  play(() => {
    (circle, wes) = (full_circle(), waiting_family("Wes"))
    circle.ada.report([6, 13])
    wes.accept("Knots")
    expect circle.leader.send(Server.planning.cancel_topic(circle.knots, Seen.of(0))) fails e
      and e.code == "changed_elsewhere"

    tab = circle.leader.open_tab("/topics/{circle.knots}")
    tab.click("Change")
    tab.click("Cancel this topic")
    tab.click("Cancel the topic")
    expect tab.is_visible("No topics are planned yet.") and wes.in_line().turns == 0
  })
}

test "what has begun can't be canceled, and what's over can't be added to" {
  play(() => {
    Sample { leader, knots, .. } = full_circle()
    move_clock(168h)
    expect leader.send(Server.planning.cancel_topic(knots, Seen.of(0))) fails e
      and e.message.contains("has begun")
    expect leader.send(Server.planning.cancel_meeting(knots, march(6))) fails e
      and e.message.contains("has begun")
    leader.send(Server.planning.cancel_meeting(knots, march(13)))
    expect leader.send(Server.planning.add_meeting(knots, march(13))) fails e
      and e.message.contains("is over")

    cancel_last = Server.planning.cancel_meeting(plan(leader, "Primes", [20]), march(20))
    expect leader.send(cancel_last) fails e and e.message.contains("only meeting")
  })
}
