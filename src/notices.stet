// Deciding which parents to email about a change. notice_mail.stet writes and sends the emails.
import json { Json }
import time { Date, TimeOfDay }
import server/jobs
import server/saved_state { Tx }
import ./model/circle { Circle }
import ./model/topic { Topic }
import ./offer_mail { MailKey, OfferMail, Outcome, terms_of }
import ./state { State }

// `offer_changed` stands for whichever of the others is news when the email is written, if any is.
pub type News = offered | withdrawn | canceled | rescheduled | offer_changed

pub News is Json { is_saved = true }

// The title is kept here, since the topic may be gone by the time that this is sent.
pub data Notice { address: Text, child_id: Text, topic_id: Text, title: Text, news: News }

pub Notice is Json { is_saved = true }

pub data Notices {}

pub Notices is jobs.Queue {
  name = "notices"
  Value = Notice
}

// A member has gained a chair on these dates, which may be in several topics.
pub data ChairNotice { address: Text, child_id: Text, dates: List<Date> }

pub ChairNotice is Json { is_saved = true }

pub data ChairNotices {}

pub ChairNotices is jobs.Queue {
  name = "chair_notices"
  Value = ChairNotice
}

// A topic's meeting has moved, and this is the address of a member's parent.
pub data MoveNotice { address: Text, topic_id: Text, old_date: Date, new_date: Date }

pub MoveNotice is Json { is_saved = true }

pub data MoveNotices {}

pub MoveNotices is jobs.Queue {
  name = "move_notices"
  Value = MoveNotice
}

// Meetings that are off, or the circle's new usual time. The title is kept here too.
pub data Cancellation { topic_id: Text, title: Text, dates: List<Date> }
pub type ScheduleNews = off(Cancellation) | new_time(TimeOfDay)

// This is the address of a member's parent.
pub data ScheduleNotice { address: Text, news: ScheduleNews }

pub Cancellation is Json
pub ScheduleNews is Json
pub ScheduleNotice is Json { is_saved = true }

pub data ScheduleNotices {}

pub ScheduleNotices is jobs.Queue {
  name = "schedule_notices"
  Value = ScheduleNotice
}

// This compares the State before and after, so it doesn't matter which mutation changed it.
pub fn queue_for_change(before: State, edit after: State, edit tx: Tx) {
  claim identical(after, State { ..old after, offer_mail: after.offer_mail })

  for child_id, dates in chairs_gained(before, after) {
    for address in after.children.get(child_id)?.parents else [] {
      ChairNotices {}.add(edit tx, address, ChairNotice { address, child_id, dates })
    }
  }

  if after.circle.time != before.circle.time and after.next_meeting(tx.now) is not none {
    tell_members(after, edit tx, :new_time(after.circle.time))
  }

  for topic_id in Set.of(before.topics.all().keys() + after.topics.all().keys()) {
    (earlier, later) = (before.topics.get(topic_id), after.topics.get(topic_id))
    if earlier == later and later?.offers.is_empty() == true { continue }
    title = later?.title else (earlier?.title else "")
    (lost, gained) = (dates_only_in(earlier, later), dates_only_in(later, earlier))
    if (lost.first(), gained.first()) is (some(old_date), some(new_date)) {
      for address in after.member_addresses() {
        MoveNotices {}.add(edit tx, address, MoveNotice { address, topic_id, old_date, new_date })
      }
    } else if not lost.is_empty() {
      tell_members(after, edit tx, :off(Cancellation { topic_id, title, dates: lost }))
    }

    is_same_topic = earlier == later and before.circle == after.circle
    for child_id in Set.of(holders_of(earlier) + holders_of(later)) {
      child = after.children.get(child_id) else continue
      old_parents = before.children.get(child_id)?.parents else []
      if is_same_topic and old_parents == child.parents { continue }

      // A child who has become a member, or whose own parent has taken them off the list or entered
      // days away, hasn't lost anything that they didn't expect to.
      has_new_days = before.children.get(child_id)?.days_away != child.days_away
      is_expected = child.standing is :member
        or ((child.standing is :former or has_new_days) and after.is_parent(tx.user_id, child_id))
      old_terms = terms_of(before.circle, earlier, child_id)
      outcome = outcome_for(child_id, after.circle, later, is_expected)
      for address in child.parents {
        var news = news_of_place(child_id, earlier, later, is_expected)

        // To an address that a leader has just given the child, an open offer is new.
        was = if old_parents.has(address) { copy old_terms } else { none }
        if was != outcome.terms() {
          // An open offer only lacks a row if it's from a release that emailed it at once.
          key: MailKey = (topic_id, child_id, address)
          var mail = after.offer_mail.get(key) else OfferMail { title, emailed: was }

          // Accepting doesn't tell the other parent of the dates that were waiting to be emailed.
          if outcome is :accepted and mail.has_other_meetings(was) { news = :rescheduled }
          mail.note_change(was, outcome, tx.now)
          after.offer_mail.put(key, OfferMail { ..mail, title })
        }

        if news is some(at_once) {
          notice = Notice { address, child_id, topic_id, title, news: at_once }
          Notices {}.add(edit tx, address, notice)
        }
      }

      if old_terms is not none and outcome.is_answer() {
        offer_mail.note_answer(edit after, topic_id, child_id)
      }
    }
  }
}

fn tell_members(db: State, edit tx: Tx, news: ScheduleNews) {
  for address in db.member_addresses() {
    ScheduleNotices {}.add(edit tx, address, ScheduleNotice { address, news: copy news })
  }
}

fn dates_only_in(maybe_topic: Topic?, other: Topic?) -> List<Date> {
  topic = maybe_topic else return []
  topic.meetings
    .map(it => it.date)
    .filter(date => other?.meetings.any(it => it.date == date) != true)
}

// By child id, the dates on which they had no chair and are now coming.
fn chairs_gained(before: State, after: State) -> Map<Text, List<Date>> {
  var gained = Map<Text, List<Date>>()
  for (topic_id, earlier) in before.topics.all().to_list() {
    if earlier.meetings.all(it => it.chairless.is_empty()) { continue }
    later = after.topics.get(topic_id) else continue
    for was in earlier.meetings {
      meeting = later.meetings.first_where(it => it.date == was.date) else continue
      for child_id in was.chairless {
        if meeting.coming.has(child_id) { gained.get_or_insert(child_id, []).push(was.date) }
      }
    }
  }

  gained
}

// The children who have a guest place or an offer.
pub fn holders_of(maybe_topic: Topic?) -> List<Text> {
  topic = maybe_topic else return []
  topic.guests.keys() + topic.offers.map(offer => copy offer.child_id)
}

// None unless the child had a confirmed place.
fn news_of_place(child_id: Str, old_topic: Topic?, new_topic: Topic?, is_expected: Bool) -> News? {
  earlier = try old_topic
  if not earlier.guests.has(child_id) { return none }
  if new_topic is some(later) and later.has_asked(child_id) {
    return if starts_of(earlier) == starts_of(later) { none } else { :rescheduled }
  }

  if is_expected { none } else { :canceled }
}

fn outcome_for(child_id: Str, circle: Circle, topic: Topic?, is_expected: Bool) -> Outcome {
  if terms_of(circle, topic, child_id) is some(terms) { return :open(terms) }
  if topic?.guests.has(child_id) == true { return :accepted }
  match topic?.passes.get(child_id) {
    some(:no_answer) => :ran_out
    none if not is_expected => :withdrawn
    else => :given_up
  }
}

fn starts_of(topic: Topic) -> List<Moment> { topic.meetings.map(meeting => meeting.starts) }
