// These tests break each rule on purpose. The mutations never do, so nothing else would notice if a
// rule were weakened or removed.
import time
import server/private_rows { Private }
import server/saved_state
import ./model/child { Child, Details, Standing, Wait }
import ./model/circle { Chairs }
import ./model/meeting { Meeting }
import ./model/topic { Refusal }
import ./offer_mail { MailKey, OfferMail }
import ./reminders { Reminder }
import ./roles { Role }
import ./state { Account }

const now = Moment.epoch()

fn waiting(ticket: Int) -> Standing { :waiting(Wait { ticket, since: now }) }

fn put_child(edit db: State, id: Str, parent: Str, standing: Standing) {
  db.children.put(id, Child { parents: ["{parent}@example.com"], standing })
}

// A topic with one meeting, which Ada is coming to.
fn topic_at(starts: Moment) -> Topic {
  meeting = Meeting { date: time.date(starts), starts, chairs: 1, coming: Set.of<Text>(["ada"]) }
  Topic { title: "Knots", about: "", meetings: [meeting] }
}

fn edit_topic(edit db: State, id: Str, change: fn(edit Topic)) {
  expect db.topics.update(id, change)
}

fn set_days_away(edit db: State, child_id: Str, days: [time.Date]) {
  expect db.children.update(child_id, child => { child.days_away = Set.of(days) })
}

// Makes Ada's days away match her absences, as her parent's change or a leader's would.
fn note_adas_days(edit db: State) {
  meetings = db.topics.all().values().flat_map(topic => copy topic.meetings)
  set_days_away(edit db, "ada", meetings.filter(it => it.away.has("ada")).map(it => it.date))
}

fn mark_ada_away(edit topic: Topic) {
  topic.meetings[0].coming.clear()
  topic.meetings[0].away.add("ada")
}

fn offer_to(child_id: Str) -> Offer { Offer { child_id, expires: now + 1h } }

fn offer_adas_chair_to_wes(edit topic: Topic) {
  mark_ada_away(edit topic)
  topic.offers.push(offer_to("wes"))
}

fn make_wes_a_guest(edit topic: Topic) {
  mark_ada_away(edit topic)
  topic.offers.clear()
  topic.guests.add("wes")
}

fn give_wes_adas_chair(edit topic: Topic) {
  topic.meetings[0].coming.clear()
  topic.meetings[0].chairless.push("ada")
  topic.guests.add("wes")
}

fn decline_for_wes(edit topic: Topic) {
  mark_ada_away(edit topic)
  topic.offers.clear()
  topic.refusals["wes"] = :declined
}

fn take_wes_off(edit db: State) { put_child(edit db, "wes", "will", :former) }

fn sample_after(topic_id: Str, change: fn(edit Topic)) -> State {
  var db = sample()
  edit_topic(edit db, topic_id, change)
  note_adas_days(edit db)
  db
}

// The room has one chair. Ann's child Ada is a member, and Will's child Wes is waiting.
fn sample() -> State {
  var db = State { next_ticket: 2 }
  for id in ["ann", "will"] { db.accounts.put(id, Account("Someone", "{id}@example.com")) }
  put_child(edit db, "ada", "ann", :member)
  put_child(edit db, "wes", "will", waiting(1))
  db.circle.chairs = 1
  db.topics.put("past", topic_at(now))
  db.topics.put("next", topic_at(now + 168h))
  db
}

// Returns the rule that this edit breaks, or "" if it's allowed.
fn broken_by(user_id: Str, before: State = sample(), make_edit: fn(edit State)) -> Text {
  role = if user_id == "leader" { Role.leader } else { Role.parent }
  var after = copy before, tx = saved_state.fake_tx(user_id, now, role.rank())
  make_edit(edit after)
  saved_state.run_rules(before, after, edit tx)
  if tx.broken_rule is some(error) { "{error.text()}" } else { "" }
}

test "only a leader changes someone else's account" {
  account = Account("Ann", "will@example.com")
  expect broken_by("will", db => db.accounts.put("ann", account)).contains("else's account")
  expect broken_by("leader", db => db.accounts.put("ann", account)) == ""
}

test "the members stay in the order that they joined" {
  var before = State { member_order: ["ben", "ada"] }
  for id in ["ada", "ben"] { put_child(edit before, id, "ann", :member) }
  expect broken_by("leader", before: before, db => db.member_order.reverse())
    .contains("they joined")
  expect broken_by("leader", before: before, db => db.member_order.clear()).contains("they joined")
  expect broken_by("leader", before: before, db => put_child(edit db, "ben", "ann", :former)) == ""
}

test "a child joins the wait at the back, and never moves" {
  ticket = each(0, 1, 2, 3)
  broken = broken_by("will", db => {
    put_child(edit db, "win", "will", waiting(ticket))
    db.next_ticket += 1
  })

  expect (broken == "") == (ticket == 2)
  expect broken_by("leader", db => put_child(edit db, "wes", "will", waiting(0))).contains("moves")
}

test "two children who join in one change get different tickets" {
  second_ticket = each(2, 3)
  broken = broken_by("will", db => {
    put_child(edit db, "win", "will", waiting(2))
    put_child(edit db, "wyn", "will", waiting(second_ticket))
    db.next_ticket += 2
  })

  expect if second_ticket == 3 { broken == "" } else { broken.contains("ticket of their own") }
}

test "answering an offer never changes who is waiting" {
  var offered = sample_after("next", offer_adas_chair_to_wes)
  put_child(edit offered, "win", "will", waiting(2))
  offered.next_ticket = 3

  (is_accepted, leaver) = (each(true, false), each("wes", "win"))
  broken = broken_by("will", offered, db => {
    edit_topic(edit db, "next", it => {
      if is_accepted { make_wes_a_guest(edit it) } else { decline_for_wes(edit it) }
    })

    put_child(edit db, leaver, "will", :former)
  })

  expect broken.contains("never changes who is waiting")
}

test "a child who stops waiting gives up their offers, and the places that haven't begun" {
  (rule, user_id) = ("stops waiting", each("will", "leader"))
  for before in [
    sample_after("next", offer_adas_chair_to_wes),
    sample_after("next", make_wes_a_guest),
  ] {
    expect broken_by(user_id, before, take_wes_off).contains(rule)
    expect broken_by(user_id, before, db => {
      take_wes_off(edit db)
      edit_topic(edit db, "next", it => {
        it.offers.clear()
        it.guests.clear()
      })
    }) == ""
  }

  expect broken_by(user_id, sample_after("past", make_wes_a_guest), take_wes_off) == ""
}

test "a parent only puts their own children on the waiting list, or takes them off" {
  rule = "a parent only puts"
  expect broken_by("will", db => put_child(edit db, "wes", "will", :former)) == ""
  expect broken_by("ann", db => put_child(edit db, "wes", "will", :former)).contains(rule)
  expect broken_by("ann", db => put_child(edit db, "wes", "ann", waiting(1))).contains(rule)
  expect broken_by("will", db => put_child(edit db, "wes", "will", :member)).contains(rule)
  expect broken_by("ann", db => put_child(edit db, "ada", "ann", :former)).contains(rule)
  expect broken_by("will", db => db.children.remove("wes")).contains(rule)
}

test "only a child's parent or a leader changes their details" {
  details = Private("wes", Details { name: "Wesley" })
  expect broken_by(each("will", "leader"), db => db.details.put("wes", details)) == ""
  expect broken_by("ann", db => db.details.put("wes", details)).contains("their details")
}

test "only a leader changes the settings" {
  expect broken_by("leader", db => db.circle.days_to_answer = 9) == ""
  expect broken_by("ann", db => db.circle.days_to_answer = 9).contains("the settings")
}

test "a parent changes nothing about a meeting but their own children's absences" {
  rule = "own children's absences"
  expect broken_in("next", "ann", sample(), offer_adas_chair_to_wes) == ""
  expect broken_by("will", db => edit_topic(edit db, "next", mark_ada_away)).contains(rule)
  expect broken_by("ann", db => edit_topic(edit db, "next", it => it.title = "Fun")).contains(rule)
  expect broken_by("ann", db => db.topics.put("next", topic_at(now + 48h))).contains(rule)
  expect broken_by("ann", db => db.topics.remove("next")).contains(rule)
}

test "a meeting that has begun never changes" {
  expect broken_by("leader", db => edit_topic(edit db, "past", mark_ada_away)).contains("has begun")
  expect broken_by("leader", db => db.topics.remove("past")).contains("has begun")
  expect broken_by("leader", db => db.topics.remove("next")) == ""
}

test "only the passing of time makes a meeting begin" {
  (rule, delay) = ("passing of time", each(0s, 1s))
  moved = broken_in("next", "leader", sample(), it => it.meetings[0].starts = now + delay)
  expect if delay > 0s { moved == "" } else { moved.contains(rule) }
  expect broken_by("leader", db => db.topics.put("old", topic_at(now - 168h))).contains(rule)
}

test "each meeting to come has the room's chairs, and counts every member" {
  rule = "counts every member"
  expect broken_by("leader", db => db.circle.chairs = 2).contains(rule)
  expect broken_by("leader", db => put_child(edit db, "abe", "ann", :member)).contains(rule)
  expect broken_by("leader", db => edit_topic(edit db, "next", it => it.meetings[0].coming.clear()))
    .contains(rule)
}

// As with a spare place, `run_rules` would seat the member first, so this asks the rule itself.
test "a member only lacks a chair where other members and confirmed guests have them all" {
  holder = each("guest", "offer", "nobody")
  db = sample_after("next", it => {
    it.meetings[0].coming.clear()
    it.meetings[0].chairless.push("ada")
    if holder == "guest" { it.guests.add("wes") }
    if holder == "offer" { it.offers.push(offer_to("wes")) }
  })

  expect members_come_first(db, now) == (holder == "guest")
}

test "a parent can't take another family's member's chair, or mark one who has none as away" {
  rule = "own children's absences"
  expect broken_in("next", "will", sample(), give_wes_adas_chair).contains(rule)

  crowded = sample_after("next", give_wes_adas_chair)
  expect broken_in("next", "will", crowded, it => {
    it.meetings[0].chairless.clear()
    it.meetings[0].away.add("ada")
  }).contains(rule)
}

test "the circle never has more members than chairs" {
  var before = sample()
  before.topics.remove("next")
  before.circle.chairs = each(1, 2)
  broken = broken_by("leader", before, db => put_child(edit db, "abe", "ann", :member))
  expect if before.circle.chairs == 2 { broken == "" } else { broken.contains("more members") }
}

// Returns the rule that's broken if this user edits one topic.
fn broken_in(topic_id: Str, user_id: Str, before: State, change: fn(edit Topic)) -> Text {
  broken_by(user_id, before, db => {
    edit_topic(edit db, topic_id, change)
    if user_id == "ann" { note_adas_days(edit db) }
  })
}

test "only a child's parent accepts a place, and only while it's on offer" {
  (rule, offered) = ("accepts a place", sample_after("next", offer_adas_chair_to_wes))
  expect broken_in("next", "will", offered, make_wes_a_guest) == ""
  expect broken_in("next", each("ann", "leader"), offered, make_wes_a_guest).contains(rule)
  expect broken_in("next", "will", sample_after("next", mark_ada_away), make_wes_a_guest)
    .contains(rule)

  begun = sample_after("past", offer_adas_chair_to_wes)
  expect broken_in("past", "will", begun, make_wes_a_guest).contains(rule)
}

test "only a child's parent turns a place down" {
  offered = sample_after("next", offer_adas_chair_to_wes)
  (user_id, refusal) = (each("will", "ann", "leader"), each(Refusal.declined, Refusal.no_answer))
  broken = broken_in("next", user_id, offered, it => {
    it.offers.clear()
    it.refusals["wes"] = refusal
  })

  expect if user_id == "will" { broken == "" } else { broken.contains("turns a place down") }
}

test "nobody else turns a place down for a child, even if they haven't been offered it" {
  broken = broken_in("next", each("ann", "leader"), sample(), it => it.refusals["wes"] = :no_answer)
  expect broken.contains("turns a place down")
}

test "only a child's parent asks again for a place that they passed on" {
  user_id = each("will", "ann", "leader")
  broken =
    broken_in("next", user_id, sample_after("next", decline_for_wes), it => it.refusals.clear())
  expect if user_id == "will" { broken == "" } else { broken.contains("asks again") }
}

test "a child has at most one offer, place or refusal in a topic" {
  var db = sample_after("next", it => it.meetings[0].chairs = 2)
  db.circle.chairs = 2
  held = each(0..3)
  edit_topic(edit db, "next", it => match held {
    0 => decline_for_wes(edit it)
    1 => make_wes_a_guest(edit it)
    else => offer_adas_chair_to_wes(edit it)
  })

  expect broken_in("next", "ann", db, it => it.offers.push(offer_to("wes"))).contains("at most one")
  if held > 0 {
    expect broken_in("next", "will", db, it => it.refusals["wes"] = :declined)
      .contains("at most one")
  }
}

test "a place only ends if it's given back, the child stops waiting or the topic is canceled" {
  confirmed = sample_after("next", make_wes_a_guest)
  expect broken_by("leader", confirmed, db => db.topics.put("next", topic_at(now + 168h)))
    .contains("a place only ends")
  expect broken_in("next", "will", confirmed, it => it.guests.clear()).contains("a place only ends")
  expect broken_in("next", "will", confirmed, it => {
    it.guests.clear()
    it.refusals["wes"] = :gave_back
  }) == ""
}

test "a guest only loses a place before it begins, and never to another family" {
  (rule, confirmed) = ("only loses a place", sample_after("next", make_wes_a_guest))
  expect broken_by("leader", confirmed, db => db.topics.remove("next")) == ""
  expect broken_by("ann", confirmed, db => db.topics.put("next", topic_at(now + 168h)))
    .contains(rule)

  begun = sample_after("past", make_wes_a_guest)
  expect broken_by(
    each("will", "leader"),
    begun,
    db => edit_topic(edit db, "past", it => it.guests.clear()),
  ).contains(rule)
}

test "an offer goes to the fewest turns, and then the longest wait" {
  has_wes_had_a_turn = each(false, true)
  var before = sample_after("past", it => if has_wes_had_a_turn { make_wes_a_guest(edit it) })
  put_child(edit before, "xia", "xena", waiting(2))
  before.next_ticket = 3

  child_id = each("wes", "xia", "ada")
  broken = broken_in("next", "ann", before, it => {
    mark_ada_away(edit it)
    it.offers.push(offer_to(child_id))
  })

  is_fair = child_id == if has_wes_had_a_turn { "xia" } else { "wes" }
  expect if is_fair { broken == "" } else { broken.contains("fewest turns") }
}

const withdrawn: Str = "only withdrawn for a reason"

// Xia has joined the list behind Wes, and the next topic offers these children a chair each.
fn sample_with_offers(child_ids: [Str]) -> State {
  var db = sample_after("next", it => {
    mark_ada_away(edit it)
    it.meetings[0].chairs = child_ids.size
    it.offers = child_ids.map(offer_to)
  })

  db.circle.chairs = Chairs(child_ids.size)
  put_child(edit db, "xia", "xena", waiting(2))
  db.next_ticket = 3
  db
}

test "nobody shortens an open offer, or withdraws it while its chair is still spare" {
  (user_id, before) = (each("ann", "will", "leader"), sample_with_offers(["wes"]))
  expect broken_in("next", user_id, before, it => it.offers[0].expires = now + 1m)
    .contains(withdrawn)
  expect broken_in("next", user_id, before, it => it.offers.clear()).contains(withdrawn)
}

test "the newest offer gives way to a member who comes back, and no other does" {
  kept = each(0, 1)
  broken = broken_in("next", "ann", sample_with_offers(["xia", "wes"]), it => {
    it.offers = [copy it.offers[kept]]
    it.meetings[0].away.clear()
    it.meetings[0].coming.add("ada")
  })

  expect if kept == 0 { broken == "" } else { broken.contains(withdrawn) }
}

test "an offer only passes on if its child has just accepted another, and is then behind someone" {
  (is_accepted, xias_turns) = (each(true, false), each(0, 1))
  var before = sample_with_offers(["wes"])
  var later = topic_at(now + 336h)
  offer_adas_chair_to_wes(edit later)
  before.topics.put("later", later)
  edit_topic(edit before, "past", it => {
    mark_ada_away(edit it)
    if xias_turns == 1 { it.guests.add("xia") }
    if xias_turns == 0 and not is_accepted { it.guests.add("wes") }
  })

  note_adas_days(edit before)
  broken = broken_by("will", before, db => {
    if is_accepted { edit_topic(edit db, "later", make_wes_a_guest) }
    edit_topic(edit db, "next", it => it.offers.clear())
  })

  expect if is_accepted and xias_turns == 0 { broken == "" } else { broken.contains(withdrawn) }
}

// `run_rules` would make the missing offer first, as every change does, so this asks the rule
// itself.
test "a spare place is offered if anyone is left to ask" {
  expect not no_place_goes_unoffered(sample_after("next", mark_ada_away), now)
  expect no_place_goes_unoffered(sample_after("next", offer_adas_chair_to_wes), now)
  expect no_place_goes_unoffered(sample_after("past", mark_ada_away), now)
}

test "an email about an offer is never put off or forgotten" {
  key: MailKey = ("next", "wes", "will@example.com")
  (wait_left, due) = (each(0s, 1s), each(none, some(now + 5m)))
  var before = sample()
  before.offer_mail.put(key, OfferMail { title: "Knots", due: now + wait_left })
  broken = broken_by("ann", before, db => db.offer_mail.put(key, OfferMail { title: "Knots", due }))
  expect if wait_left == 0s { broken == "" } else { broken.contains("put off") }
  expect broken_by("ann", before, db => db.offer_mail.remove(key)).contains("forgotten")
}

test "a topic's reminder is only due once, and isn't put off when it is" {
  (was_due, due) = (each(none, some(now), some(now + 1s)), each(none, some(now + 24h)))
  var before = sample()
  before.reminders.put("gone", Reminder { due: was_due })
  broken = broken_by("leader", before, db => db.reminders.put("gone", Reminder { due }))
  expect if due is none or was_due == now + 1s { broken == "" } else { broken.contains("due once") }
  expect broken_by("leader", before, db => db.reminders.remove("gone")).contains("due once")
}

// ## Days away

const next_date = time.date(now + 168h)
const free_date = time.date(now + 48h)

test "only a child's parent or a leader changes their days away" {
  (user_id, child_id) = (each("ann", "will", "leader", ""), each("ada", "wes"))
  is_allowed = user_id == "leader" or user_id == if child_id == "ada" { "ann" } else { "will" }
  var away = sample()
  set_days_away(edit away, child_id, [free_date])
  for broken in [
    broken_by(user_id, db => set_days_away(edit db, child_id, [free_date])),
    broken_by(user_id, away, db => set_days_away(edit db, child_id, [])),
  ] {
    expect if is_allowed { broken == "" } else { broken.contains("changes their days away") }
  }
}

test "only the upgrade makes a day away of another family's saved absence" {
  var before = sample()
  edit_topic(edit before, "next", mark_ada_away)
  (user_id, is_upgraded) = (each("will", ""), each(false, true))
  if is_upgraded {
    for id in ["past", "next"] { before.reminders.put(id, Reminder { due: none }) }
  }

  rule = "changes their days away"
  broken = broken_by(user_id, before, note_adas_days)
  expect if user_id == "" and not is_upgraded { broken == "" } else { broken.contains(rule) }
  expect broken_by(user_id, before, db => set_days_away(edit db, "ada", [next_date, free_date]))
    .contains(rule)
}

test "days away stay with a child who becomes a member, and are dropped when one leaves" {
  var before = sample()
  before.topics.remove("next")
  before.circle.chairs = 2
  set_days_away(edit before, "wes", [free_date])
  (standing, is_kept) = (each(Standing.member, Standing.former), each(true, false))
  broken = broken_by("leader", before, db => {
    put_child(edit db, "wes", "will", standing)
    if is_kept { set_days_away(edit db, "wes", [free_date]) }
  })

  expect if is_kept == (standing is :member) {
    broken == ""
  } else {
    broken.contains("are dropped")
  }
}

test "a member is away at a meeting to come exactly when it's on one of their days away" {
  (is_absent, has_day) = (each(true, false), each(true, false))
  broken = broken_by("ann", db => {
    if is_absent { edit_topic(edit db, "next", mark_ada_away) }
    if has_day { set_days_away(edit db, "ada", [next_date]) }
  })

  expect if is_absent == has_day { broken == "" } else { broken.contains("exactly when") }
  expect broken_by(
    "ann",
    sample_after("next", give_wes_adas_chair),
    db => set_days_away(edit db, "ada", [next_date]),
  ).contains("exactly when")
}

test "an offer is withdrawn if it clashes with the child's days away, and not for other days" {
  (date, is_withdrawn) = (each(next_date, free_date), each(true, false))
  broken = broken_by("will", sample_with_offers(["wes"]), db => {
    set_days_away(edit db, "wes", [date])
    if is_withdrawn { edit_topic(edit db, "next", it => it.offers.clear()) }
  })

  expect if is_withdrawn == (date == next_date) {
    broken == ""
  } else {
    broken.contains(if is_withdrawn { withdrawn } else { "while they're away" })
  }
}
