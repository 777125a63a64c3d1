// Deciding which parents to email about a change. notice_mail.stet writes and sends the emails.
import json { Json }
import time { Date, TimeOfDay }
import server/jobs
import server/saved_state { Tx }
import ./model/circle { Circle }
import ./model/topic { Topic }
import ./offer_mail { OfferChange, Outcome, terms_of }
import ./state { State }

// Why a Notice was queued. offer_mail.stet decides what's news by the time that it's sent.
pub type Cause =
  | wait_ended  // the five minutes that follow a change to an offer
  | place_rescheduled
  | place_canceled

  // Only a release that emailed offers at once queued these two, but one may still be waiting.
  | offer_made
  | offer_withdrawn

pub Cause is Json {
  is_saved = true
  wait_ended as "offer_changed"
  place_rescheduled as "rescheduled"
  place_canceled as "canceled"
  offer_made as "offered"
  offer_withdrawn as "withdrawn"
}

// An email about a child's offer or guest place. The title is kept here, since the topic may be
// gone by the time that it's sent.
pub data Notice { address: Text, child_id: Text, topic_id: Text, title: Text, cause: Cause }

pub Notice is Json {
  is_saved = true
  cause as "news"
}

pub data Notices {}

pub Notices is jobs.Queue {
  name = "notices"
  Value = Notice
}

// A member has gained a chair on these dates, which may be in several topics.
pub data ChairNotice { address: Text, child_id: Text, dates: List<Date> }

pub ChairNotice is Json { is_saved = true }

pub data ChairNotices {}

pub ChairNotices is jobs.Queue {
  name = "chair_notices"
  Value = ChairNotice
}

// A topic's meeting has moved, and this is the address of a member's parent.
pub data MoveNotice { address: Text, topic_id: Text, old_date: Date, new_date: Date }

pub MoveNotice is Json { is_saved = true }

pub data MoveNotices {}

pub MoveNotices is jobs.Queue {
  name = "move_notices"
  Value = MoveNotice
}

// Meetings that are off, or the circle's new usual time. The title is kept here too.
pub data Cancellation { topic_id: Text, title: Text, dates: List<Date> }
pub type ScheduleNews = off(Cancellation) | new_time(TimeOfDay)

// This is the address of a member's parent.
pub data ScheduleNotice { address: Text, news: ScheduleNews }

pub Cancellation is Json
pub ScheduleNews is Json
pub ScheduleNotice is Json { is_saved = true }

pub data ScheduleNotices {}

pub ScheduleNotices is jobs.Queue {
  name = "schedule_notices"
  Value = ScheduleNotice
}

// This compares the State before and after, so it doesn't matter which mutation changed it.
pub fn queue_for_change(before: State, edit after: State, edit tx: Tx) {
  claim identical(after, State { ..old after, offer_mail: after.offer_mail })

  tell_of_gained_chairs(before, after, edit tx)
  if after.circle.time != before.circle.time and after.first_meeting_to_come(tx.now) is not none {
    tell_members(after, edit tx, :new_time(after.circle.time))
  }

  for topic_id in Set.of(before.topics.all().keys() + after.topics.all().keys()) {
    (earlier, later) = (before.topics.get(topic_id), after.topics.get(topic_id))

    // Members and guests only hear of changes to the topic itself. But an open offer can be news in
    // one that hasn't changed, if the circle has a new zone or the child has a new address.
    is_same = earlier == later
    if is_same and later?.offers.is_empty() == true { continue }

    title = later?.title else (earlier?.title else "")
    change = TopicChange { topic_id, title, earlier, later, is_same }
    tell_of_lost_dates(after, edit tx, change)
    for child_id in Set.of(holders_of(change.earlier) + holders_of(change.later)) {
      tell_holder(before, edit after, edit tx, change, child_id)
    }
  }
}

// `earlier` is none if the change planned the topic, and `later` is none if it canceled it.
data TopicChange { topic_id: Text, title: Text, earlier: Topic?, later: Topic?, is_same: Bool }

// ## The members' parents

fn tell_of_gained_chairs(before: State, after: State, edit tx: Tx) {
  for child_id, dates in chairs_gained(before, after) {
    for address in after.children.get(child_id)?.parents else [] {
      ChairNotices {}.add(edit tx, address, ChairNotice { address, child_id, dates })
    }
  }
}

// By child id, the dates on which they had no chair and are now coming.
fn chairs_gained(before: State, after: State) -> Map<Text, List<Date>> {
  var gained = Map<Text, List<Date>>()
  for (topic_id, earlier) in before.topics.all().to_list() {
    if earlier.meetings.all(it => it.chairless.is_empty()) { continue }
    later = after.topics.get(topic_id) else continue
    for was in earlier.meetings {
      meeting = later.meetings.first_where(it => it.date == was.date) else continue
      for child_id in was.chairless {
        if meeting.coming.has(child_id) { gained.get_or_insert(child_id, []).push(was.date) }
      }
    }
  }

  gained
}

// Every other change only adds dates to a topic, or only takes them away. So one that does both is
// a move, which is of one meeting.
fn tell_of_lost_dates(db: State, edit tx: Tx, change: TopicChange) {
  TopicChange { topic_id, title, earlier, later, .. } = change
  lost = dates_only_in(earlier, later)
  old_date = lost.first() else return
  if dates_only_in(later, earlier).first() is some(new_date) {
    for address in db.member_addresses() {
      MoveNotices {}.add(edit tx, address, MoveNotice { address, topic_id, old_date, new_date })
    }
  } else {
    tell_members(db, edit tx, :off(Cancellation { topic_id, title, dates: lost }))
  }
}

fn dates_only_in(maybe_topic: Topic?, other: Topic?) -> List<Date> {
  topic = maybe_topic else return []
  topic.meetings
    .map(it => it.date)
    .filter(date => other?.meetings.any(it => it.date == date) != true)
}

fn tell_members(db: State, edit tx: Tx, news: ScheduleNews) {
  for address in db.member_addresses() {
    ScheduleNotices {}.add(edit tx, address, ScheduleNotice { address, news: copy news })
  }
}

// ## The parents of a child who has or had a guest place or an offer

fn holders_of(maybe_topic: Topic?) -> List<Text> {
  topic = maybe_topic else return []
  topic.holders()
}

// News of a confirmed place is queued at once. News of an offer waits, in offer_mail.stet.
fn tell_holder(before: State, edit after: State, edit tx: Tx, change: TopicChange, child_id: Str) {
  TopicChange { topic_id, title, earlier, later, is_same } = change
  child = after.children.get(child_id) else return
  old_parents = before.children.get(child_id)?.parents else []
  if is_same and before.circle == after.circle and old_parents == child.parents { return }

  // A child who has become a member, or whose own parent has taken them off the list or entered
  // days away, hasn't lost anything that they didn't expect to.
  has_new_days = before.children.get(child_id)?.days_away != child.days_away
  is_expected = child.standing is :member
    or ((child.standing is :former or has_new_days) and after.is_parent(tx.user_id, child_id))
  offer = OfferChange {
    topic_id,
    child_id,
    title,
    old_parents,
    old_terms: terms_of(before.circle, earlier, child_id),
    outcome: outcome_for(after.circle, later, child_id, is_expected),
  }

  for address in child.parents {
    cause: Cause = if offer.is_accepted_unseen_by(after, address) {
      :place_rescheduled
    } else {
      change_to_place(earlier, later, child_id, is_expected) else continue
    }

    Notices {}.add(edit tx, address, Notice { address, child_id, topic_id, title, cause })
  }

  offer_mail.note_change(edit after, offer, child.parents, tx.now)
}

fn outcome_for(circle: Circle, topic: Topic?, child_id: Str, is_expected: Bool) -> Outcome {
  if terms_of(circle, topic, child_id) is some(terms) { return :open(terms) }
  if topic?.guests.has(child_id) == true { return :accepted }
  match topic?.refusals.get(child_id) {
    some(:no_answer) => :ran_out
    none if not is_expected => :withdrawn
    else => :given_up
  }
}

// None unless the child had a confirmed place.
fn change_to_place(
  old_topic: Topic?,
  new_topic: Topic?,
  child_id: Str,
  is_expected: Bool,
) -> Cause? {
  earlier = try old_topic
  if not earlier.guests.has(child_id) { return none }
  if new_topic is some(later) and later.has_asked(child_id) {
    return if earlier.starts() == later.starts() { none } else { :place_rescheduled }
  }

  if is_expected { none } else { :place_canceled }
}
