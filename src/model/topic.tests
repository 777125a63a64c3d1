// The topic in these tests meets on March 6 and 13, in a room with a chair each for Ada, Ben and
// Cy.

fn march(day: time.Day) -> Date { Date { year: 2027, month: 3, day } }

const now = march(1).start_of_day()

fn meeting_on(day: time.Day) -> Meeting {
  date = march(day)
  Meeting {
    date,
    starts: date.start_of_day(),
    chairs: 3,
    coming: Set.of<Text>(["ada", "ben", "cy"]),
  }
}

// The topic, with these members away from both of its meetings.
fn without(absent: [Str]) -> Topic {
  var topic = Topic { title: "Knots", about: "", meetings: [meeting_on(6), meeting_on(13)] }
  for child_id in absent { set_days_away(edit topic, child_id, [6, 13]) }
  topic
}

fn days_of(days: [time.Day]) -> Set<Date> { Set.of(days.map(march)) }

fn set_days_away(edit topic: Topic, child_id: Str, days: [time.Day], at: Moment = now) {
  if not topic.lent_dates(child_id, days_of(days), at).is_empty() {
    panic("a guest needs the chair")
  }

  topic.follow_days_away(child_id, days_of(days), at)
}

fn offered(topic: Topic) -> List<Text> { topic.offers.map(offer => copy offer.child_id) }

// ## Absences

test "an absence frees one chair, however often it's reported" {
  var topic = without([])
  for _ in 0..2 { set_days_away(edit topic, "ada", [13]) }
  expect topic.meetings.map(it => it.free_chairs()) == [0, 1]
  for _ in 0..2 { set_days_away(edit topic, "ada", []) }
  expect topic.meetings.map(it => it.free_chairs()) == [0, 0]
}

test "an absence needs a member, and a meeting that hasn't begun" {
  var topic = without(["ben"])
  expect topic.check_booking(march(6), "wes", now) fails e and e.message.contains("member's chair")
  expect topic.check_booking(march(7), "ada", now) fails e and e.message.contains("no meeting")

  start = march(6).start_of_day()
  expect topic.check_booking(march(6), each("ada", "ben"), start) fails e
    and e.message.contains("has begun")
  topic.check_booking(march(6), "ben", start - 1ms)
}

test "days away change no meeting that has begun, and none that the child isn't a member at" {
  var topic = without(["ben"])
  set_days_away(edit topic, "wes", [6, 13])
  set_days_away(edit topic, "ada", [6, 13], at: march(6).start_of_day())
  set_days_away(edit topic, "ben", [], at: march(6).start_of_day())
  expect topic.meetings.map(it => it.away.keys()) == [["ben"], ["ada"]]
}

test "with two away and one guest, either can come back, but not both" {
  var topic = without(["ada", "ben"])
  topic.guests.add("wes")
  (first, second) = each(("ada", "ben"), ("ben", "ada"))
  set_days_away(edit topic, first, [13])
  expect topic.lent_dates(second, Set(), now) == [march(6)]
}

test "a member who comes back displaces the newest offer, and only if they need its chair" {
  var topic = without(["ada", "ben"])
  topic.offers = ["wes", "xia"].map(child_id => Offer { child_id, expires: now + 1h })
  set_days_away(edit topic, "ada", [13])
  expect offered(topic) == ["wes"]
  set_days_away(edit topic, "ben", [6])
  expect offered(topic) == ["wes"]
}

test "an offer that has run out gives way before an open one, even if the job hasn't ended it yet" {
  var topic = without(["ada", "ben"])
  open = Offer { child_id: "xia", expires: now + 48h }
  topic.offers = [Offer { child_id: "wes", expires: now + 1h }, open]
  set_days_away(edit topic, "ada", [13], at: now + 1h)
  expect topic.offers == [open] and topic.refusals.get("wes") == :no_answer
}

// ## Offers

// Wes has waited longest but has had a turn, and Xia has waited longer than Yan.
const waiting: List<Candidate> = [
  Candidate { child_id: "wes", turns: 1, ticket: 1 },
  Candidate { child_id: "yan", turns: 0, ticket: 3 },
  Candidate { child_id: "xia", turns: 0, ticket: 2 },
]

fn with_offers(take topic: Topic) -> Topic {
  topic.make_offers(waiting, now, now + 24h)
  topic
}

test "different members' absences add up to a place, but only if they cover every meeting" {
  var topic = without([])
  for child_id in ["ada", "ben"] { set_days_away(edit topic, child_id, [6]) }
  expect offered(with_offers(topic)) == []
  set_days_away(edit topic, "cy", [13])
  expect offered(with_offers(topic)) == ["xia"]
}

test "offers go to the fewest turns, and then the longest wait" {
  expect offered(with_offers(without(["ada", "ben", "cy"]))) == ["xia", "yan", "wes"]
  expect line.in_order(waiting).map(it => copy it.child_id) == ["xia", "yan", "wes"]
}

test "a declined place goes to the next child, and only comes back if that's asked for" {
  var topic = with_offers(without(["ada"]))
  for child_id in ["xia", "yan", "wes"] {
    expect offered(topic) == [Text(child_id)]
    topic.decline(child_id, now)
    topic = with_offers(topic)
  }

  expect offered(topic) == [] and topic.spare_places() == 1
  topic.ask_again("yan", now)
  expect offered(with_offers(topic)) == ["yan"]
}

test "an offer can't be answered after its time, or once the topic has begun" {
  (expires, deadline) = each((now + 24h, now + 24h), (now + 240h, march(6).start_of_day()))
  var topic = without(["ada"])
  topic.make_offers(waiting, now, expires)
  expect topic.accept("xia", deadline) fails e and e.message.contains("time to answer has passed")
  topic.end_late_offers(deadline - 1ms)
  expect offered(topic) == ["xia"]
  topic.end_late_offers(deadline)
  expect offered(topic) == [] and topic.refusals.get("xia") == :no_answer
}

test "a guest gives a place back before the topic begins, but not after" {
  var topic = with_offers(without(["ada"]))
  expect topic.accept("yan", now) fails e and e.message.contains("no longer on offer")
  topic.accept("xia", now)
  expect topic.give_back("xia", march(7).start_of_day()) fails e and e.message.contains("has begun")
  topic.give_back("xia", now)
  expect offered(with_offers(topic)) == ["yan"]
}

// ## The room and its members

test "a new member takes an offered chair, but has none yet where a guest has the last one" {
  var topic = without(["ada"])
  topic.unseat_member("ben", now)
  topic = with_offers(topic)
  topic.accept("xia", now)
  topic.seat_member("dot", Set(), false, now)
  expect offered(topic) == [] and topic.meetings.all(it => it.coming.has("dot"))

  set_days_away(edit topic, "cy", [13])
  topic.seat_member("eve", Set(), false, now)
  expect topic.meetings[0].chairless == ["eve"] and topic.meetings[1].coming.has("eve")
  expect not topic.meetings[0].away.has("eve")
}

test "chairs can be taken from an offer, but not from a guest or from the past" {
  var topic = with_offers(without(["ada", "ben"]))
  topic.accept("xia", now)
  expect topic.follow_settings(Circle { chairs: 1 }, now) fails e
    and e.message == "That would leave a confirmed guest without a chair on March 6."
  topic.follow_settings(Circle { chairs: 2 }, march(7).start_of_day())
  expect offered(topic) == [] and topic.meetings.map(it => Int(it.chairs)) == [3, 2]
}
