// The five minutes that an email about an offer waits. The scenes begin at 9 AM on March 1.
import calls { Seen }
import server/saved_state
import server/scenarios { checkpoint, kill, move_clock, set_peer, start, wait }
import ./inbox { all_subjects, last_email, offered, withdrawn }
import ./main { play }
import ./family
import ./model/meeting { Meeting }
import ./model/topic { Offer }
import ./places
import ./planning
import ./sample_circle { Family, Sample, change_settings, full_circle, march, waiting_family }
import ./model/child { Child, Profile, Wait }

with scenarios

// Ada is away on March 6, so her absence on the 13th is all that Wes's offer needs.
fn nearly_offered() -> (Sample, Family) {
  (circle, wes) = (full_circle(), waiting_family("Wes"))
  circle.ada.report([6])
  move_clock(5h)
  (circle, wes)
}

// This takes two minutes.
fn slip_ten_times(ada: Family) {
  for _ in 0..10 {
    ada.report([13])
    wait(6s)
    ada.take_back(13)
    wait(6s)
  }
}

// Ada's parent and Ben's each get one.
fn to_members(subject: Text) -> List<Text> { List.filled(2, subject) }

test "an offer that comes and goes within five minutes is never emailed" {
  play(() => {
    ((circle, _), since) = (nearly_offered(), checkpoint())
    slip_ten_times(circle.ada)
    wait(1h)
    expect all_subjects(since) == []
  })
}

test "an offer shows at once, and is emailed five minutes after the first change, restart or not" {
  play(() => {
    ((circle, wes), since) = (nearly_offered(), checkpoint())
    slip_ten_times(circle.ada)
    circle.ada.report([13])
    expect wes.offers() == ["Knots"]

    wait(1m)
    if each(false, true) {
      kill()
      start([])
    }

    wait(115s)
    expect all_subjects(since) == []
    wait(10s)
    expect all_subjects(since) == [offered]
      and last_email("wes-parent", since).contains("by Thursday, March 4 at 8:00 PM")
    wait(1h)
    expect all_subjects(since).size == 1
  })
}

test "an offer that comes back is only emailed again if its deadline is new" {
  play(() => {
    (circle, _) = nearly_offered()
    circle.ada.report([13])
    wait(3h)

    since = checkpoint()
    for expected in [List<Text>(), [offered]] {
      circle.ada.take_back(13)
      wait(1m)
      circle.ada.report([13])
      wait(24h)
      expect all_subjects(since) == expected
    }

    expect last_email("wes-parent", since).contains("by Friday, March 5 at 8:00 PM")
    circle.ada.take_back(13)
    wait(295s)
    expect all_subjects(since) == [offered]
    wait(10s)
    expect all_subjects(since) == [offered, withdrawn]
  })
}

// Wes's parent has just had the email of his offer.
fn emailed_offer() -> (Sample, Family) {
  (circle, wes) = nearly_offered()
  circle.ada.report([13])
  wait(6m)
  (circle, wes)
}

test "a family isn't told of an ending that they know of, even after a slip" {
  play(() => {
    ((circle, wes), since) = (emailed_offer(), checkpoint())
    slip_ten_times(circle.ada)
    circle.ada.report([13])
    match each("accept", "decline", "leave", "run out") {
      "accept" => wes.accept("Knots")
      "decline" => wes.decline("Knots")
      "leave" => wes.parent.send(Server.family.leave_waiting_list(wes.child_id))
      else => move_clock(96h)
    }

    wait(1h)
    expect all_subjects(since) == []
  })
}

test "after declining, a family only hears of the end of a later offer that they were emailed" {
  play(() => {
    ((circle, wes), since) = (emailed_offer(), checkpoint())
    wes.decline("Knots")
    has_same_deadline = each(true, false)
    if not has_same_deadline { move_clock(24h) }
    wes.parent.send(Server.places.ask_again(circle.knots, wes.child_id))
    if has_same_deadline { wait(6m) }
    circle.ada.take_back(13)
    wait(6m)
    expect all_subjects(since) == if has_same_deadline { [offered, withdrawn] } else { [] }
  })
}

test "a new time that was waiting to be emailed goes at once when the place is accepted" {
  play(() => {
    ((circle, wes), since) = (emailed_offer(), checkpoint())
    change_settings(circle.leader, it => it.time.hour = 11)
    wes.accept("Knots")
    wait(5s)
    expect last_email("wes-parent", since).contains("- Saturday, March 6 at 11:00 AM")
    wait(1h)
    expect all_subjects(since).sorted()
      == ["Knots has new dates or times"] + to_members("Math Circle now meets at 11:00 AM")
  })
}

test "an offer is emailed again if the last email canceled the place" {
  play(() => {
    ((circle, wes), since) = (emailed_offer(), checkpoint())
    wes.accept("Knots")
    circle.leader.send(Server.family.leave_waiting_list(wes.child_id))
    wait(5s)
    _ = wes.parent.send(Server.family.join_waiting_list(Profile { name: "Wes" }))
    wait(6m)
    expect all_subjects(since) == ["Wes's place in Knots is canceled", offered]
  })
}

test "an emailed offer whose topic is canceled is withdrawn by name" {
  play(() => {
    ((circle, _), since) = (emailed_offer(), checkpoint())
    circle.leader.send(Server.planning.cancel_topic(circle.knots, Seen.of(0)))
    wait(6m)
    expect all_subjects(since) == to_members("Knots is off on March 6 and March 13") + [withdrawn]
  })
}

test "waits that end while mail is down send one email, even days later" {
  play(() => {
    (circle, _) = nearly_offered()
    change_settings(circle.leader, it => it.days_to_answer = 14)
    set_peer("smtp", :down)
    circle.ada.report([13])
    for hour in [11, 12] {
      wait(6m)
      change_settings(circle.leader, it => it.time.hour = hour)
    }

    wait(each(6m, 96h))
    since = checkpoint()
    set_peer("smtp", :slow(5s))
    wait(1h)
    expect all_subjects(since).sorted()
      == [offered] + to_members("Math Circle now meets at 12:00 PM")
    expect last_email("wes-parent", since).contains("March 6 at 12:00 PM")
  })
}

test "an offer that's withdrawn while its email is on the way is followed by another" {
  play(() => {
    ((circle, _), since) = (nearly_offered(), checkpoint())
    set_peer("smtp", :slow(20s))
    circle.ada.report([13])
    wait(305s)
    circle.ada.take_back(13)
    wait(10m)
    expect all_subjects(since) == [offered, withdrawn]
  })
}

test "an offer is emailed even if the server crashes or its disk fails as the wait ends" {
  play(() => {
    ((circle, _), since) = (nearly_offered(), checkpoint())
    circle.ada.report([13])
    wait(298s)
    simulate(() => wait(5s))
    wait(15m)
    expect last_email("wes-parent", since).contains("by Thursday, March 4 at 8:00 PM")
  })
}

test "an offer that an earlier release made counts as emailed, so its withdrawal is too" {
  (date, now) = (march(6), march(1).start_of_day())
  meeting = Meeting { date, starts: date.start_of_day(), chairs: 1, coming: Set() }
  offer = Offer { child_id: "wes", expires: now + 24h }
  standing = child.Standing.waiting(Wait { ticket: 1, since: now })
  var before = State {}
  before.children.put("wes", Child { parents: ["will@example.com"], standing })
  before.topics.put("knots", Topic {
    title: "Knots",
    about: "",
    meetings: [meeting],
    offers: [offer],
  })

  var after = copy before, tx = saved_state.fake_tx("leader", now)
  after.topics.remove("knots")
  notices.queue_for_change(before, edit after, edit tx)
  mail = after.offer_mail.get(("knots", "wes", "will@example.com")) else panic("it has a row")
  expect mail.due == now + 5m and OfferMail { ..mail, due: none }.news(none) is some(:withdrawn)
}
