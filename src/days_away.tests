// A member's days away. Each scene begins at noon on March 1.
import calls { Seen }
import tasks
import test_tabs { BrowserTab, css }
import server/scenarios { move_clock }
import ./main { play }
import ./family
import ./model/child { Profile }
import ./places
import ./planning
import ./roster
import ./sample_circle { Family, Sample, add_member_for, circle_at_noon, march, plan }

with scenarios

pub fn april(day: time.Day) -> Date { Date { year: 2027, month: 4, day } }

// The stretches that the family sees.
pub fn days_of(family: Family) -> List<(Date, Date)> {
  family.child().days_away.map(it => (it.first, it.last))
}

// The meetings to come at which the leader sees that the member is away.
pub fn absences_of(circle: Sample, member: Family) -> List<Date> {
  rows = circle.leader.send(Server.roster.members())
  copy (rows.first_where(it => it.id == member.child_id) else panic("they aren't a member")).away
}

test "days that touch are one stretch, and make a place in a topic that's planned later" {
  play(() => {
    (circle, wes, xia) = circle_at_noon()
    ada = circle.ada
    ada.enter_days(15, 31)
    ada.parent.send(Server.days_away.enter(ada.child_id, april(1), april(4)))
    expect days_of(ada) == [(march(15), april(4))] and wes.offers() == [] and xia.offers() == []

    dates: List<Date> = [march(20), march(27), april(3)]
    _ = circle.leader.send(Server.planning.add_topic(dates, "Primes", ""))
    expect absences_of(circle, ada) == dates and wes.offers() == ["Primes"]
  })
}

test "days run from today at the circle to as far ahead as a meeting can be planned" {
  play(() => {
    (circle, _, _) = circle_at_noon()
    Family { parent, child_id } = circle.ada
    move_clock(11h)  // to 11 PM, when it's March 2 in UTC
    furthest = Date { year: 2029, month: 3, day: 1 }
    too_far = Date { ..furthest, day: 2 }
    expect circle.leader.send(Server.planning.add_topic([too_far], "Primes", "")) fails _
    _ = circle.leader.send(Server.planning.add_topic([furthest], "Primes", ""))
    parent.send(Server.days_away.enter(child_id, march(1), furthest))

    refusals: List<(Date, Date, Text)> = [
      (Date { year: 2027, month: 2, day: 28 }, march(6), "The first day can't be in the past."),
      (march(13), march(6), "The last day can't be before the first."),
      (march(6), too_far, "Days away can be up to two years ahead."),
      (march(6), Date { year: 2030, month: 1, day: 1 }, "Days away can be up to two years ahead."),
    ]

    for (first, last, message) in refusals {
      expect parent.send(Server.days_away.enter(child_id, first, last)) fails e
        and e.message == message
      expect parent.send(Server.days_away.take_back(child_id, first, last)) fails e
        and e.message == message
    }

    expect days_of(circle.ada) == [(march(1), furthest)]
    move_clock(1h)
    expect days_of(circle.ada) == [(march(2), furthest)]
  })
}

test "only a child's parent or a leader sees or changes their days away" {
  play(() => {
    (circle, _, _) = circle_at_noon()
    by_bob = Family { parent: circle.ben.parent, child_id: circle.ada.child_id }
    by_leader = Family { parent: circle.leader, child_id: circle.ada.child_id }
    expect by_bob.enter_days(15, 31) fails e and e.kind is :not_found
    by_leader.enter_days(15, 31)
    expect by_bob.take_back_days(15, 31) fails e and e.kind is :not_found
    by_leader.take_back_days(20, 31)
    expect days_of(circle.ada) == [(march(15), march(19))] and days_of(circle.ben) == []
  })
}

test "days away seat a guest at an added meeting, and none is taken back while a guest needs any" {
  play(() => {
    (circle, wes, _) = circle_at_noon()
    circle.ada.enter_days(5, 21)
    wes.accept("Knots")
    circle.leader.send(Server.planning.add_meeting(circle.knots, march(20)))
    expect circle.leader.send(Server.planning.add_meeting(circle.knots, march(27))) fails e
      and e.message.contains("no chair on March 27")

    expect circle.ada.take_back_days(10, 21) fails e
      and e.message.contains("needs this chair on March 13 and March 20, so")
    expect days_of(circle.ada) == [(march(5), march(21))]

    circle.ben.enter_days(13, 20)
    circle.ada.take_back_days(10, 21)
    expect days_of(circle.ada) == [(march(5), march(9))]
      and absences_of(circle, circle.ada) == [march(6)]
  })
}

test "a refusal names the dates that guests need in every topic, in order" {
  play(() => {
    (circle, wes, xia) = circle_at_noon()
    _ = (plan(circle.leader, "Primes", [10]), plan(circle.leader, "Graphs", [20]))
    circle.ada.enter_days(1, 31)
    wes.accept("Knots")
    xia.accept("Primes")
    expect circle.ada.take_back_days(1, 31) fails e
      and e.message.contains("on March 6, March 10 and March 13, so")
  })
}

test "pressing a meeting enters or takes back that day, which outlasts its topic" {
  play(() => {
    (circle, wes, _) = circle_at_noon()
    circle.ada.report([6, 13])
    expect days_of(circle.ada) == [(march(6), march(6)), (march(13), march(13))]

    circle.leader.send(Server.planning.cancel_topic(circle.knots, Seen.of(0)))
    _ = plan(circle.leader, "Graphs", [6, 13])
    expect absences_of(circle, circle.ada) == [march(6), march(13)] and wes.offers() == ["Graphs"]

    circle.ada.enter_days(1, 31)
    circle.ada.take_back(13)
    expect days_of(circle.ada) == [(march(1), march(12)), (march(14), march(31))]
    expect wes.offers() == []
  })
}

test "days away stay with a child who becomes a member, and are dropped when one leaves" {
  play(() => {
    (circle, wes, xia) = circle_at_noon()
    for family in [copy circle.ben, copy wes, copy xia] { family.enter_days(13, 14) }
    circle.leader.send(Server.roster.remove_member(circle.ben.child_id))
    wes.parent.send(Server.family.leave_waiting_list(wes.child_id))
    expect wes.enter_days(20, 21) fails e and e.message == "That child is no longer on either list."

    expect circle.leader.send(Server.roster.make_member(xia.child_id)).away == [march(13)]
    expect days_of(xia) == [(march(13), march(14))]

    circle.leader.send(Server.roster.remove_member(xia.child_id))
    expect add_member_for(circle.leader, "Ben", "bob") == circle.ben.child_id
    expect wes.parent.send(Server.family.join_waiting_list(Profile { name: "Wes" })) == wes.child_id
    expect days_of(circle.ben) == [] and days_of(wes) == [] and circle.members_coming() == [2, 2]
  })
}

test "when two members take their days back just as a guest accepts, no meeting is overfilled" {
  play(() => {
    (circle, wes, _) = circle_at_noon()
    for member in [copy circle.ada, copy circle.ben] { member.enter_days(6, 13) }
    seen = Seen.of(wes.place("Knots").invitation)
    (ada, ben) = (circle.ada, circle.ben)
    simulate(only: [], () => {
      (by_ada, by_ben, by_wes) = tasks.all(
        () => ada.parent.post_call(Server.days_away.take_back(ada.child_id, march(1), march(31))),
        () => ben.parent.post_call(Server.days_away.take_back(ben.child_id, march(1), march(31))),
        () => wes.parent.post_call(Server.places.accept(seen)),
      )

      expect [by_ada, by_ben, by_wes].count(reply => reply.status() < 300) == 2
      expect circle.summary().meetings.all(it => it.members + it.guests == 2)
      expect circle.summary().guests
        == [ada, ben].count(it => days_of(it) == [(march(6), march(13))])
    })
  })
}

// ## The screens

fn send_days(tab: BrowserTab, first: Str, last: Str, button: Str = "Enter these days") {
  tab.type("First day", first)
  tab.type("Last day", last)
  tab.click(button)
}

test "a parent enters days away on a phone, takes some back, and is told why others are refused"
    with test_tabs {
  play(() => {
    (circle, wes, _) = circle_at_noon()
    tab = circle.ada.parent.open_tab("/")
    tab.resize(390, 800)
    for (first, last) in [
      ("2027-03-05", "2027-03-31"), ("2027-04-01", "2027-04-04"), ("2027-12-20", "2028-01-03"),
    ] {
      tab.click("Enter or take back days away for Ada")
      send_days(tab, first, last)
    }

    expect tab.texts(css(".stretches li"))
      == ["Mar 5 to Apr 4, 2027", "Dec 20, 2027 to Jan 3, 2028"]
    expect tab.texts(css(".seat span")) == ["Away", "Away"]
      and not tab.overflows_horizontally(css("html"))

    wes.accept("Knots")
    tab.click("Enter or take back days away for Ada")
    expect not tab.overflows_horizontally(css("dialog, dialog footer"))
    send_days(tab, "2027-03-13", "2027-03-06")
    expect tab.is_visible("The last day can't be before the first.")
    send_days(tab, "2027-03-01", "2027-03-31", "Take them back")
    expect tab.has_text(css("dialog form"), "needs this chair on March 6 and March 13")

    tab.click("Take back Dec 20, 2027 to Jan 3, 2028")
    send_days(tab, "2027-03-14", "2027-04-03", "Take them back")
    expect tab.texts(css(".stretches li")) == ["Mar 5 to Mar 13, 2027", "Apr 4, 2027"]
  })
}

test "a leader sees and changes days away on both lists" with test_tabs {
  play(() => {
    (circle, wes, _) = circle_at_noon()
    (page, name, family) = each(("/members", "Ada", copy circle.ada), ("/waiting", "Wes", copy wes))
    family.enter_days(15, 16)
    tab = circle.leader.open_tab(page)
    tab.click("Actions for {name}")
    tab.click("Change days away")
    tab.type("First day", "2027-03-20")
    tab.type("Last day", "2027-03-20")
    tab.press_in("Last day", "enter")
    expect tab.texts(css(".stretch")) == ["Mar 15 to Mar 16, 2027", "Mar 20, 2027"]
    expect tab.has_text(css("tr:has(.stretch)"), name)
    expect family.parent.open_tab("/").texts(css(".stretches li")) == tab.texts(css(".stretch"))
  })
}
