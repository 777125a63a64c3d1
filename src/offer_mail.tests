// When an open offer is emailed, and what that says. offer_mail_endings.tests has the offers that
// have gone, and offer_mail_repeats.tests has those that come again.
import calls { Edit }
import json
import server/saved_state
import server/scenarios { checkpoint, kill, move_clock, set_peer, start, wait }
import ./inbox { all_subjects, last_email, meetings_in, offered, only_email, subjects, to_members }
import ./main { play }
import ./model/meeting { Meeting }
import ./model/topic { Offer }
import ./notices { Cause }
import ./offer_scenes { email_the_offer, nearly_offered, slip_ten_times }
import ./planning
import ./roster { Listing }
import ./sample_circle {
  change_settings, circle_at_noon, full_circle, march, plan, set_up_room, waiting_family,
}
import ./model/child { Child, Wait }

with scenarios

test "an offer is emailed with its dates and its deadline, and only to that child's parent" {
  play(() => {
    (circle, _, _) = (full_circle(), waiting_family("Wes"), waiting_family("Xia"))
    since = checkpoint()
    circle.ada.report([6, 13])
    wait(320s)
    expect subjects("wes-parent", since) == [offered]
    expect since.outgoing_calls("MAIL").size == 1

    email = last_email("wes-parent", since)
    expect email.contains("- Saturday, March 6 at 10:00 AM")
      and email.contains("- Saturday, March 13 at 10:00 AM")
    expect email.contains("by Thursday, March 4 at 8:00 PM")
  })
}

test "a parent who has yet to answer is told when an earlier meeting brings the deadline forward" {
  play(() => {
    (leader, _) = (set_up_room(2), waiting_family("Wes"))
    knots = plan(leader, "Knots", [6, 13])
    wait(6m)

    since = checkpoint()
    leader.send(Server.planning.add_meeting(knots, march(2)))
    wait(320s)
    expect subjects("wes-parent", since) == ["Knots has new dates or times"]
    expect last_email("wes-parent", since)
      .contains("accept or decline by Tuesday, March 2 at 10:00 AM")
  })
}

test "a new zone brings an offer's new deadline after five minutes, or a place's times at once" {
  play(() => {
    (circle, wes, _) = circle_at_noon()
    (since, is_accepted) = (email_the_offer(circle), each(false, true))
    if is_accepted { wes.accept("Knots") }
    change_settings(circle.leader, it => it.zone_name = "America/Chicago")
    expected: Text = if is_accepted { "Knots has new dates or times" } else { offered }
    for delay in [5s, 290s] {
      wait(delay)
      expect all_subjects(since) == if is_accepted { [copy expected] } else { [] }
    }

    for delay in [10s, 1h] {
      wait(delay)
      expect all_subjects(since) == [copy expected]
    }

    email = only_email("wes-parent", since)
    expect meetings_in(email)
      == ["- Saturday, March 6 at 10:00 AM", "- Saturday, March 13 at 10:00 AM"]
    expect email.contains("by Thursday, March 4 at 7:00 PM") != is_accepted
  })
}

test "an open offer is emailed to an address that the leader corrects, and not again to the other" {
  play(() => {
    circle = full_circle()
    listing = Listing { name: "Xia", parent: "xena@example.com", other_parent: "typo@example.com" }
    xia = circle.leader.send(Server.roster.add_waiting(listing))
    circle.ada.report([6, 13])
    wait(6m)

    (since, corrected) = (checkpoint(), Listing { ..listing, other_parent: "xavi@example.com" })
    _ = circle.leader.send(Server.roster.update(xia, Edit.of(listing, corrected)))
    wait(320s)
    expect subjects("xavi", since) == ["A guest place for Xia in Knots"]
    expect since.outgoing_calls("MAIL").size == 1
  })
}

test "an offer that comes and goes within five minutes is never emailed" {
  play(() => {
    ((circle, _), since) = (nearly_offered(), checkpoint())
    slip_ten_times(circle.ada)
    wait(1h)
    expect all_subjects(since) == []
  })
}

test "an offer shows at once, and is emailed five minutes after the first change, restart or not" {
  play(() => {
    ((circle, wes), since) = (nearly_offered(), checkpoint())
    slip_ten_times(circle.ada)
    circle.ada.report([13])
    expect wes.offers() == ["Knots"]

    wait(1m)
    if each(false, true) {
      kill()
      start([])
    }

    wait(115s)
    expect all_subjects(since) == []
    wait(10s)
    expect all_subjects(since) == [offered]
      and last_email("wes-parent", since).contains("by Thursday, March 4 at 8:00 PM")
    wait(1h)
    expect all_subjects(since).size == 1
  })
}

test "an email outlasts an outage and a restart, unless it's out of date or its reader has gone" {
  play(() => {
    (circle, wes) = (full_circle(), waiting_family("Wes"))
    listing = Listing { name: "Xia", parent: "xena@example.com", other_parent: "typo@example.com" }
    xia = circle.leader.send(Server.roster.add_waiting(listing))
    set_peer("smtp", :down)
    circle.ada.report([6, 13])
    wait(301s)
    wes.decline("Knots")
    wait(301s)
    _ = circle.leader.send(Server.roster.update(xia, Edit.of(listing, Listing {
      ..listing,
      other_parent: "",
    })))

    kill()
    since = checkpoint()
    set_peer("smtp", :ok)
    start([])
    wait(10m + 20s)
    expect subjects("xena", since) == ["A guest place for Xia in Knots"]
    expect since.outgoing_calls("MAIL").size == 1
  })
}

test "an offer that ran out while the server was down isn't emailed" {
  play(() => {
    (circle, _, _) = (full_circle(), waiting_family("Wes"), waiting_family("Xia"))
    is_still_waiting = each(true, false)
    set_peer("smtp", :down, optional: is_still_waiting)
    circle.ada.report([6, 13])
    wait(if is_still_waiting { 5s } else { 305s })
    kill()
    move_clock(100h)  // to 08:00 on March 5, in New York

    since = checkpoint()
    set_peer("smtp", :ok)
    start([])
    wait(320s)
    expect subjects("wes-parent", since) == []
    wait(20s)
    expect subjects("xia-parent", since) == ["A guest place for Xia in Knots"]
  })
}

test "waits that end while mail is down send one email, even days later" {
  play(() => {
    (circle, _) = nearly_offered()
    change_settings(circle.leader, it => it.days_to_answer = 14)
    set_peer("smtp", :down)
    circle.ada.report([13])
    for hour in [11, 12] {
      wait(6m)
      change_settings(circle.leader, it => it.time.hour = hour)
    }

    wait(each(6m, 96h))
    since = checkpoint()
    set_peer("smtp", :slow(5s))
    wait(1h)
    expect all_subjects(since).sorted()
      == [offered] + to_members("Math Circle now meets at 12:00 PM")
    expect last_email("wes-parent", since).contains("March 6 at 12:00 PM")
  })
}

test "an offer is emailed even if the server crashes or its disk fails as the wait ends" {
  play(() => {
    ((circle, _), since) = (nearly_offered(), checkpoint())
    circle.ada.report([13])
    wait(298s)
    simulate(() => wait(5s))
    wait(15m)
    expect last_email("wes-parent", since).contains("by Thursday, March 4 at 8:00 PM")
  })
}

// Wes has an offer that runs out on March 2, from a release that kept no rows about its emails.
fn with_earlier_offer() -> State {
  (date, now) = (march(6), march(1).start_of_day())
  meeting = Meeting { date, starts: date.start_of_day(), chairs: 1, coming: Set() }
  offer = Offer { child_id: "wes", expires: now + 24h }
  standing = child.Standing.waiting(Wait { ticket: 1, since: now })
  var db = State {}
  db.children.put("wes", Child { parents: ["will@example.com"], standing })
  db.topics.put("knots", Topic { title: "Knots", about: "", meetings: [meeting], offers: [offer] })

  db
}

test "an offer that an earlier release made counts as emailed, so its withdrawal is too" {
  (before, now) = (with_earlier_offer(), march(1).start_of_day())
  var after = copy before, tx = saved_state.fake_tx("leader", now)
  after.topics.remove("knots")
  notices.queue_for_change(before, edit after, edit tx)
  mail = after.offer_mail.get(("knots", "wes", "will@example.com")) else panic("it has a row")
  expect mail.due == now + 5m
    and OfferMail { ..mail, due: none }.news(none, none) is some(:withdrawn)
}

test "the notices that earlier releases saved are still read, and are saved as they were" {
  causes: List<(Text, Cause)> = [
    ("offer_changed", :wait_ended),
    ("rescheduled", :place_rescheduled),
    ("canceled", :place_canceled),
    ("offered", :offer_made),
    ("withdrawn", :offer_withdrawn),
  ]

  for (name, cause) in causes {
    saved = json.fill(`{"address":"a","child_id":"b","topic_id":"c","title":"d","news":?}`, name)
    notice = json.decode_saved<Notice>(saved)
    expect notice == Notice { address: "a", child_id: "b", topic_id: "c", title: "d", cause }
    expect json.encode(notice) == saved
  }
}

test "an offer that was queued to go at once is only news while it's open, and its end once it's not" {
  (db, now) = (with_earlier_offer(), march(1).start_of_day())
  is_open = each(true, false)
  sent_at = if is_open { now } else { now + 24h }
  made = Notice {
    address: "will@example.com",
    child_id: "wes",
    topic_id: "knots",
    title: "Knots",
    cause: :offer_made,
  }

  expect (news_in(db, made, sent_at) is some((:offered(_), some(_)))) == is_open
  gone = Notice { ..made, cause: :offer_withdrawn }
  expect (news_in(db, gone, sent_at) is some((:withdrawn, none))) != is_open
}
