// Deciding which parents to email about a change. notice_mail.stet writes and sends the emails.
import json { Json }
import time { Date }
import server/jobs
import server/saved_state { Tx }
import ./model/topic { Topic }
import ./state { State }

pub type News = offered | withdrawn | canceled | rescheduled

pub News is Json { is_saved = true }

// The title is kept here, since the topic may be gone by the time that this is sent.
pub data Notice { address: Text, child_id: Text, topic_id: Text, title: Text, news: News }

pub Notice is Json { is_saved = true }

pub data Notices {}

pub Notices is jobs.Queue {
  name = "notices"
  Value = Notice
}

// A member has gained a chair on these dates, which may be in several topics.
pub data ChairNotice { address: Text, child_id: Text, dates: List<Date> }

pub ChairNotice is Json { is_saved = true }

pub data ChairNotices {}

pub ChairNotices is jobs.Queue {
  name = "chair_notices"
  Value = ChairNotice
}

// This compares the State before and after, so it doesn't matter which mutation changed it.
pub fn queue_for_change(before: State, after: State, edit tx: Tx) {
  for child_id, dates in chairs_gained(before, after) {
    for address in after.children.get(child_id)?.parents else [] {
      ChairNotices {}.add(edit tx, address, ChairNotice { address, child_id, dates })
    }
  }

  for topic_id in Set.of(before.topics.all().keys() + after.topics.all().keys()) {
    (earlier, later) = (before.topics.get(topic_id), after.topics.get(topic_id))
    if earlier == later and later?.offers.is_empty() == true { continue }
    title = later?.title else (earlier?.title else "")
    for child_id in Set.of(holders_of(earlier) + holders_of(later)) {
      child = after.children.get(child_id) else continue
      shared_news = news_for(child_id, earlier, later)

      // A child who has become a member, or whom their own parent has taken off the list, hasn't
      // lost anything that they didn't expect to.
      is_expected = child.standing is :member
        or (child.standing is :former and after.is_parent(tx.user_id, child_id))
      if is_expected and shared_news is some(:withdrawn | :canceled) { continue }
      for address in child.parents {
        // An address that a leader has just given the child hasn't heard of their open offers.
        has_yet_to_hear = later?.offer_to(child_id) is not none
          and before.children.get(child_id)?.parents.has(address) != true
        news: News = if has_yet_to_hear { :offered } else { shared_news else continue }
        Notices {}.add(edit tx, address, Notice { address, child_id, topic_id, title, news })
      }
    }
  }
}

// By child id, the dates on which they had no chair and are now coming.
fn chairs_gained(before: State, after: State) -> Map<Text, List<Date>> {
  var gained = Map<Text, List<Date>>()
  for topic in before.topics.all().values() {
    for was in topic.meetings {
      for child_id in was.chairless {
        if after.meeting_on(was.date)?.coming.has(child_id) == true {
          gained.get_or_insert(child_id, []).push(was.date)
        }
      }
    }
  }

  gained
}

// The children who have a guest place or an offer.
pub fn holders_of(maybe_topic: Topic?) -> List<Text> {
  topic = maybe_topic else return []
  topic.guests.keys() + topic.offers.map(offer => copy offer.child_id)
}

// For a child who has a guest place or an offer in at least one of the two.
fn news_for(child_id: Str, old_topic: Topic?, new_topic: Topic?) -> News? {
  earlier = old_topic else return :offered
  lost: News = if earlier.guests.has(child_id) { :canceled } else { :withdrawn }
  later = new_topic else return lost
  if not earlier.has_asked(child_id) or earlier.passes.has(child_id) { return :offered }
  if not later.has_asked(child_id) { return lost }
  if later.passes.has(child_id) or starts_of(earlier) == starts_of(later) {
    none
  } else {
    :rescheduled
  }
}

fn starts_of(topic: Topic) -> List<Moment> { topic.meetings.map(meeting => meeting.starts) }
