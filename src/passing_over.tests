// A waiting child's days away. Each scene begins at noon on March 1.
import test_tabs { css }
import server/scenarios { checkpoint, wait }
import ./inbox { subjects, withdrawn }
import ./main { play }
import ./planning
import ./roster
import ./sample_circle { Family, circle_at_noon, march, plan, waiting_family }
import ./sheet

with scenarios

test "a child who is away is passed over, keeps their place in line, and is asked once they're free" {
  play(() => {
    ((circle, wes, xia), since) = (circle_at_noon(), checkpoint())
    wes.enter_days(13, 14)
    expect circle.leader.send(Server.sheet.of_topic(circle.knots))?.next_to_ask == "Xia"
    circle.ada.enter_days(6, 13)
    wait(10m)
    expect xia.offers() == ["Knots"] and wes.offers() == [] and subjects("wes-parent", since) == []
    expect (wes.in_line().position, wes.in_line().turns) == (1, 0)

    wes.take_back_days(13, 14)
    expect xia.offers() == ["Knots"] and wes.offers() == []
    xia.decline("Knots")
    expect wes.offers() == ["Knots"]
  })
}

test "an offer passes on when new days clash with it, with an email unless the parent entered them" {
  play(() => {
    (circle, wes, xia) = circle_at_noon()
    circle.ada.enter_days(6, 20)
    wait(6m)

    (since, is_by_leader) = (checkpoint(), each(false, true))
    Family { ..wes, parent: if is_by_leader { circle.leader } else { wes.parent } }.enter_days(6, 6)
    expect wes.offers() == [] and xia.offers() == ["Knots"]
    wait(1h)
    expect subjects("wes-parent", since) == if is_by_leader { [withdrawn] } else { [] }
  })
}

test "an offer passes on when a new meeting clashes with it, and the email follows in five minutes" {
  play(() => {
    (circle, wes, xia) = circle_at_noon()
    circle.ada.enter_days(6, 20)
    wait(6m)

    since = checkpoint()
    wes.enter_days(20, 20)
    expect wes.offers() == ["Knots"]
    circle.leader.send(Server.planning.add_meeting(circle.knots, march(20)))
    expect wes.offers() == [] and xia.offers() == ["Knots"]
    wait(295s)
    expect subjects("wes-parent", since) == []
    wait(25s)
    expect subjects("wes-parent", since) == [withdrawn]
  })
}

test "an offer that clashes with a new meeting leaves its chair to a newer one, which keeps its deadline" {
  play(() => {
    ((circle, wes, xia), _) = (circle_at_noon(), waiting_family("Yan"))
    circle.ada.enter_days(6, 20)
    circle.ben.enter_days(6, 13)
    wes.enter_days(20, 20)
    offered = copy xia.place("Knots").status
    scenarios.move_clock(24h)
    circle.leader.send(Server.planning.add_meeting(circle.knots, march(20)))
    expect wes.offers() == [] and xia.place("Knots").status == offered
    expect circle.summary().offered == 1
  })
}

test "accepting a place doesn't pass another offer on to a child who is away for it" {
  play(() => {
    (circle, wes, xia) = circle_at_noon()
    xia.enter_days(27, 27)
    _ = plan(circle.leader, "Primes", [20, 27])
    circle.ada.enter_days(6, 27)
    expect wes.offers() == ["Knots", "Primes"]
    offered = copy wes.place("Primes").status
    scenarios.move_clock(24h)
    wes.accept("Knots")
    expect wes.place("Primes").status == offered and xia.in_line().position == 1
  })
}

test "the family and the leader see which topics a child is passed over for, and why"
    with test_tabs {
  play(() => {
    (circle, wes, xia) = circle_at_noon()
    _ = plan(circle.leader, "Primes", [20, 27])
    wes.enter_days(13, 14)
    circle.ada.enter_days(6, 13)

    tab = wes.parent.open_tab("/")
    expect tab.texts(css(".passed-over a")) == ["Knots"] and tab.is_visible("Passed over")
    expect tab.has_text(css(".passed-over small"), "Away on Mar 13. ")
    tab.resize(390, 800)
    expect not tab.overflows_horizontally(css(".passed-over small"))
    expect xia.in_line().passed_over.is_empty()

    leaders_tab = circle.leader.open_tab("/waiting")
    expect leaders_tab.texts(css(".passed-over")) == ["Passed over for Knots: away on Mar 13"]
    leaders_tab.visit("/topics/{circle.knots}")
    expect leaders_tab.is_visible("Passed over: Wes (away on Mar 13).")

    scenarios.move_clock(168h)  // Knots has begun.
    expect wes.in_line().passed_over.is_empty()
  })
}

test "a guest who enters days away keeps their place, their turn and their chair" with test_tabs {
  play(() => {
    (circle, wes, xia) = circle_at_noon()
    circle.ada.enter_days(6, 13)
    wes.accept("Knots")
    wes.enter_days(13, 13)
    expect wes.place("Knots").status is :confirmed and wes.in_line().turns == 1
    expect wes.in_line().passed_over.is_empty()
    expect circle.ada.take_back(13) fails e and e.message.contains("needs this chair on March 13")

    expect wes.parent.open_tab("/").texts(css(".missed"))
      == ["Will miss Mar 13, and keeps the place."]
    tab = circle.leader.open_tab("/waiting")
    expect tab.texts(css(".missed")) == ["Will miss Mar 13 of Knots"]
    tab.visit("/topics/{circle.knots}")
    expect tab.texts(css(".guest-table td:nth-child(3) .missed")) == ["Will miss it"]
      and tab.count(css(".missed")) == 1

    xia.enter_days(13, 13)
    circle.leader.send(Server.roster.remove_member(circle.ben.child_id))
    expect xia.offers() == []
    _ = circle.leader.send(Server.roster.make_member(xia.child_id))
    expect xia.parent.open_tab("/").texts(css(".seat span")) == ["Coming", "Away"]

    scenarios.move_clock(168h)
    tab.visit("/")
    expect tab.texts(css(".register dt"))[1..3] == ["Guests (1)", "Guests who'll miss it (1)"]
  })
}

test "a member who is finishing a topic as its guest lends no chair in it, even at an added meeting" {
  play(() => {
    (circle, wes, _) = circle_at_noon()
    circle.leader.send(Server.roster.remove_member(circle.ada.child_id))
    wes.accept("Knots")
    scenarios.move_clock(168h)
    _ = circle.leader.send(Server.roster.make_member(wes.child_id))
    wes.enter_days(8, 31)
    circle.leader.send(Server.planning.add_meeting(circle.knots, march(20)))
    expect wes.place("Knots").missed == [march(13), march(20)]
    expect circle.summary().meetings.map(it => (it.members, it.guests, it.spare))
      == [(1, 1, 0), (1, 1, 0), (1, 1, 0)]
    wes.take_back_days(8, 31)
    expect wes.place("Knots").missed == []
  })
}
