// Moving a meeting. The scenes begin at noon on March 1, with Knots planned for March 6 and 13.
import calls { Seen }
import tasks
import test_tabs { BrowserTab, css }
import time { Date, Day }
import server/scenarios { checkpoint, wait }
import ./inbox { expect_reminder, only_email, reminded }
import ./main { play }
import ./planning
import ./roster { Listing }
import ./sample_circle {
  Family, Sample, add_member_for, change_settings, circle_at_noon, march, plan, skip_to,
}
import ./days_away
import ./family
import ./places
import ./schedule

with scenarios

fn days_away_of(family: Family) -> List<Date> {
  family.child().days_away.flat_map(it => it.first.through(it.last))
}

// The days of March on which Knots meets.
fn days_of(circle: Sample) -> List<Day> { circle.summary().meetings.map(it => it.date.day) }

test "a meeting moves past the others, its old date is free, and the reminder follows" {
  play(() => {
    (circle, _, _) = circle_at_noon()
    circle.move(6, 20)
    expect days_of(circle) == [13, 20]
    expect_reminder("Knots", 3)
    _ = plan(circle.leader, "Primes", [6])
  })
}

test "a move onto a member's day away can open a place" {
  play(() => {
    (circle, wes, xia) = circle_at_noon()
    for day in [6, 20] { circle.ada.enter_days(Day(day), Day(day)) }
    expect wes.offers() == []
    circle.move(13, 20)
    expect circle.members_coming() == [1, 1] and wes.offers() == ["Knots"] and xia.offers() == []
  })
}

test "a member who was away on the old date comes on the new one, and keeps their day away" {
  play(() => {
    (circle, _, _) = circle_at_noon()
    circle.ben.report([13])
    circle.move(13, 4)
    expect days_of(circle) == [4, 6] and circle.members_coming() == [2, 2]
    expect days_away_of(circle.ben) == [march(13)]
  })
}

test "a move that's refused says why, changes nothing and sends nothing" {
  play(() => {
    (circle, _, _) = circle_at_noon()
    _ = plan(circle.leader, "Primes", [27])
    (planned, since) = (circle.leader.send(Server.schedule.all()), checkpoint())
    refusals: List<(Date, Text)> = [
      (march(13), "Knots already meets on March 13."),
      (march(6), "Knots already meets on March 6."),
      (march(27), "Primes already meets on March 27."),
      (Date { year: 2027, month: 2, day: 27 }, "It's too late to meet on February 27, 2027."),
      (march(1), "It's too late to meet on March 1, 2027."),
      (Date { year: 2030, month: 3, day: 2 }, "Meetings can be planned up to two years ahead."),
    ]

    for (new_date, message) in refusals {
      expect circle.leader.send(
        Server.planning.move_meeting(circle.knots, march(13), new_date)
      ) fails e and e.message == message
    }

    // Nothing meets on the 20th, and the meeting on the 27th is another topic's.
    for day in [20, 27] {
      expect circle.move(Day(day), 21) fails e
        and e.message.starts_with("There's no meeting on March {day}.")
    }

    expect circle.ada.parent.send(
      Server.planning.move_meeting(circle.knots, march(13), march(20))
    ) fails e and e.kind is :forbidden
    wait(1h)
    expect circle.leader.send(Server.schedule.all()) == planned
    expect since.outgoing_calls("MAIL").is_empty()
  })
}

test "a meeting can't move to a day on which a confirmed guest would have no chair" {
  play(() => {
    (circle, wes, _) = circle_at_noon()
    circle.ada.report([6, 13])
    wes.accept("Knots")
    (planned, since) = (circle.summary(), checkpoint())
    expect circle.move(13, 20) fails e
      and e.message == "A confirmed guest would have no chair on March 20. Choose another date."
    wait(1h)
    expect circle.summary() == planned and since.outgoing_calls("MAIL").is_empty()

    // Their own day away doesn't cost a guest the place.
    for family in [copy circle.ben, copy wes] { family.enter_days(20, 20) }
    circle.move(13, 20)
    expect wes.place("Knots").status is :confirmed and wes.place("Knots").missed == [march(20)]
  })
}

test "an offer is withdrawn if the new date has no chair for it, or passes on if its child is away" {
  play(() => {
    (circle, wes, xia) = circle_at_noon()
    circle.ada.report([6, 13])
    is_clash = each(false, true)
    if is_clash {
      for family in [copy circle.ada, copy wes] { family.enter_days(20, 20) }
    }

    expect wes.offers() == ["Knots"]
    circle.move(13, 20)
    expect wes.offers() == [] and xia.offers().has("Knots") == is_clash
  })
}

test "a member who has no chair yet doesn't stop a move, and gets one if the new date has one" {
  play(() => {
    (circle, wes, _) = circle_at_noon()
    circle.leader.send(Server.roster.remove_member(circle.ada.child_id))
    wes.accept("Knots")
    _ = add_member_for(circle.leader, "Cy", "cat")
    circle.ben.enter_days(27, 27)
    for (day, new_day, no_chair) in [(13, 20, [6, 20][..]), (20, 27, [6][..])] {
      circle.move(Day(day), Day(new_day))
      expect circle.leader.send(Server.roster.members()).map(it => copy it.no_chair)
        == [[], no_chair.map(it => march(Day(it)))]  // Ben and Cy
    }
  })
}

// The room has four chairs, and Wes and Xia have accepted Knots. Cy and then Dee have become
// members, and have no chair yet. Returns their ids.
fn with_cy_and_dee(is_dee_listed_first: Bool) -> (Sample, Text, Text) {
  (circle, wes, xia) = circle_at_noon()
  change_settings(circle.leader, it => it.chairs = 4)
  for guest in [wes, xia] { guest.accept("Knots") }
  listing = Listing { name: "Dee", parent: "dan@example.com" }
  if is_dee_listed_first {
    dee = circle.leader.send(Server.roster.add_waiting(listing))
    circle.leader.send(Server.family.leave_waiting_list(dee))
  }

  cy = add_member_for(circle.leader, "Cy", "cat")
  (circle, cy, circle.leader.send(Server.roster.add_member(listing)).id)
}

fn enter_day(circle: Sample, child_id: Text, day: Day) {
  circle.leader.send(Server.days_away.enter(child_id, march(day), march(day)))
}

fn has_no_chair(circle: Sample, child_id: Text, day: Day) -> Bool {
  circle.leader.send(Server.roster.members())
    .any(it => it.id == child_id and it.no_chair.has(march(day)))
}

test "a newer member who was away on the old date waits behind one who had no chair there" {
  play(() => {
    (circle, cy, dee) = with_cy_and_dee(each(false, true))
    enter_day(circle, dee, 13)
    (is_ben_away, since) = (each(true, false), checkpoint())
    if is_ben_away { circle.ben.enter_days(20, 20) }
    circle.move(13, 20)
    expect has_no_chair(circle, cy, 20) != is_ben_away and has_no_chair(circle, dee, 20)

    wait(1h)
    expect only_email("dan", since).contains("Dee has no chair yet on March 20.")
    expect only_email("cat", since)
      .contains(if is_ben_away { "Cy has a chair on March 20." } else { "Cy has no chair yet" })

    // The next chair to come free goes to whoever is first.
    circle.ada.enter_days(20, 20)
    expect not has_no_chair(circle, cy, 20) and has_no_chair(circle, dee, 20) != is_ben_away
  })
}

test "an earlier member who was away on the old date comes first on the new one" {
  play(() => {
    (circle, cy, dee) = with_cy_and_dee(each(false, true))
    enter_day(circle, cy, 13)
    expect circle.move(13, 20) fails e and e.message.contains("guest would have no chair")
    circle.ben.enter_days(20, 20)
    circle.move(13, 20)
    expect not has_no_chair(circle, cy, 20) and has_no_chair(circle, dee, 20)
  })
}

test "a move can be undone if the member who was away on the new date joined last" {
  play(() => {
    (circle, cy, dee) = with_cy_and_dee(false)
    enter_day(circle, dee, 20)
    circle.move(13, 20)
    circle.move(20, 13)
    expect days_of(circle) == [6, 13]
    for id in [cy, dee] {
      expect has_no_chair(circle, id, 6) and has_no_chair(circle, id, 13)
    }
  })
}

test "a topic with sixteen meetings takes no more, but can still move one" {
  play(() => {
    (circle, _, _) = circle_at_noon()
    for day in 14..=27 { circle.add(Day(day)) }
    expect circle.add(28) fails e and e.message == "A topic can have up to 16 meetings."
    circle.move(27, 28)
    expect days_of(circle).size == 16 and days_of(circle)[14..] == [26, 28]
  })
}

test "in a topic that's under way, a meeting moves until it begins, with no second reminder" {
  play(() => {
    ((circle, _, _), since) = (circle_at_noon(), checkpoint())
    expect_reminder("Knots", 2)
    skip_to(13, 7)
    expect circle.move(6, 20) fails e and e.message.contains("March 6 has begun")
    if each(false, true) {
      skip_to(13, 10)
      wait(10s)
      expect circle.move(13, 20) fails e and e.message.contains("March 13 has begun")
      return
    }

    circle.move(13, 20)
    expect days_of(circle) == [6, 20] and circle.summary().stage is :under_way
    skip_to(19, 12)
    expect reminded("ann", since) == ["Knots"]
  })
}

test "of two moves of one meeting at the same time, just one happens" {
  play(() => {
    (circle, _, _) = circle_at_noon()
    simulate(only: [], () => {
      _ = tasks.all(
        () => circle.leader.post_call(
          Server.planning.move_meeting(circle.knots, march(13), march(20))
        ),
        () => circle.leader.post_call(
          Server.planning.move_meeting(circle.knots, march(13), march(27))
        ),
      )
      expect days_of(circle) == [6, 20] or days_of(circle) == [6, 27]
    })
  })
}

test "when a meeting moves just as a guest accepts, they don't get a place that has no chair" {
  play(() => {
    (circle, wes, _) = circle_at_noon()
    circle.ada.report([6, 13])
    seen = Seen.of(wes.place("Knots").invitation)
    simulate(only: [], () => {
      _ = tasks.all(
        () => circle.leader.post_call(
          Server.planning.move_meeting(circle.knots, march(13), march(20))
        ),
        () => wes.parent.post_call(Server.places.accept(seen)),
      )
      expect days_of(circle) == if wes.in_line().turns == 1 { [6, 13] } else { [6, 20] }
    })
  })
}

// ## The screens

fn open_meeting_dates(circle: Sample, topic_id: Str) -> BrowserTab {
  tab = circle.leader.open_tab("/topics/{topic_id}")
  tab.click("Change")
  tab.click("Meeting dates")
  tab
}

test "a leader is asked for the new date, and told why if it's refused" with test_tabs {
  play(() => {
    (circle, _, _) = circle_at_noon()
    tab = open_meeting_dates(circle, circle.knots)
    tab.click("Move Mar 13")
    tab.click("Cancel")
    tab.click("Move Mar 6")
    tab.type("New date", "2027-03-13")
    tab.click("Move the meeting")
    expect tab.is_visible("Knots already meets on March 13.")

    tab.type("New date", "2027-03-20")
    tab.set_network(each(:ok, :lost_reply(1)))
    since = checkpoint()
    tab.click("Move the meeting")
    wait(1m)
    expect tab.texts(css("dialog li > div")) == ["Sat, Mar 13", "Sat, Mar 20"]
    expect not tab.is_visible("New date") and since.outgoing_calls("MAIL").size == 2
  })
}

test "each meeting that hasn't begun has a Move button, even a topic's only one" with test_tabs {
  play(() => {
    (circle, _, _) = circle_at_noon()
    graphs = plan(circle.leader, "Graphs", [27])
    skip_to(13, 7)
    tab = open_meeting_dates(circle, circle.knots)
    expect not tab.is_visible("Move Mar 6") and tab.is_visible("Move Mar 13")
    expect open_meeting_dates(circle, graphs).texts(css("dialog li button")) == ["Move"]
  })
}

test "the members list has the meetings that a member will miss after a move" with test_tabs {
  play(() => {
    (circle, _, _) = circle_at_noon()
    for day in [6, 20] { circle.ada.enter_days(Day(day), Day(day)) }
    circle.move(13, 20)
    tab = circle.leader.open_tab("/members")
    expect tab.texts(css("th:nth-child(3)")) == ["Will miss"]
    expect tab.texts(css("td:nth-child(3)")) == ["Mar 6 and Mar 20", ""]
  })
}
