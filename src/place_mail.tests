// The emails about a place that has been accepted, which go at once.
import calls { Seen }
import server/scenarios { checkpoint, wait }
import ./inbox { all_subjects, last_email, offered, subjects, to_members, withdrawn }
import ./main { play }
import ./model/child { Profile }
import ./offer_scenes { email_the_offer, nearly_offered }
import ./planning
import ./sample_circle {
  Family, change_settings, circle_at_noon, full_circle, march, waiting_family,
}
import ./family

with scenarios

test "a parent hears of each change to a place that they didn't make themselves" {
  play(() => {
    (circle, wes) = (full_circle(), waiting_family("Wes"))
    circle.ada.report([6, 13])
    wait(6m)

    var since = checkpoint()
    circle.ada.take_back(6)
    wait(320s)
    expect subjects("wes-parent", since) == [withdrawn]

    since = checkpoint()
    circle.ben.report([6])
    wait(320s)
    expect subjects("wes-parent", since) == [offered]

    since = checkpoint()
    wes.accept("Knots")
    circle.ben.report([13])
    circle.leader.send(Server.planning.cancel_meeting(circle.knots, march(13)))
    wait(20s)
    expect subjects("wes-parent", since) == ["Knots has new dates or times"]

    since = checkpoint()
    circle.leader.send(Server.planning.cancel_topic(circle.knots, Seen.of(1)))
    wait(20s)
    expect subjects("wes-parent", since) == ["Wes's place in Knots is canceled"]
  })
}

test "a parent of both a member and a guest gets an email about each when the topic is canceled" {
  play(() => {
    (circle, wes, xia) = circle_at_noon()
    ann = circle.ada.parent
    al = Family {
      child_id: ann.send(Server.family.join_waiting_list(Profile { name: "Al" })),
      parent: ann,
    }

    circle.ada.report([6, 13])
    for family in [wes, xia] { family.decline("Knots") }
    al.accept("Knots")
    wait(1h)

    (since, off) = (checkpoint(), Text("Knots is off on March 6 and March 13"))
    circle.leader.send(Server.planning.cancel_topic(circle.knots, Seen.of(1)))
    for delay in [5s, 1h] {
      wait(delay)
      expect subjects("ann", since).sorted() == ["Al's place in Knots is canceled", copy off]
      expect subjects("bob", since) == [copy off] and all_subjects(since).size == 3
    }

    expect al.in_line().turns == 0
  })
}

test "a guest who is taken off the list is emailed, unless their own parent did that" {
  play(() => {
    (circle, wes) = (full_circle(), waiting_family("Wes"))
    circle.ada.report([6, 13])
    wes.accept("Knots")
    wait(20s)

    (since, is_by_leader) = (checkpoint(), each(false, true))
    remover = if is_by_leader { circle.leader } else { wes.parent }
    remover.send(Server.family.leave_waiting_list(wes.child_id))
    wait(20s)
    expect subjects("wes-parent", since).size == if is_by_leader { 1 } else { 0 }
  })
}

test "a new time that was waiting to be emailed goes at once when the place is accepted" {
  play(() => {
    (circle, wes) = nearly_offered()
    since = email_the_offer(circle)
    change_settings(circle.leader, it => it.time.hour = 11)
    wes.accept("Knots")
    wait(5s)
    expect last_email("wes-parent", since).contains("- Saturday, March 6 at 11:00 AM")
    wait(1h)
    expect all_subjects(since).sorted()
      == ["Knots has new dates or times"] + to_members("Math Circle now meets at 11:00 AM")
  })
}
