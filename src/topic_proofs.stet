// Lemmas about an edit to one topic, which keep the proofs of the loops over all of them short.
import time { Date }
import ./fairness
import ./model/line { Candidate }
import ./model/meeting { Meeting, are_in_order }
import ./model/topic { Topic }
import ./state { Children, State, is_away_on, is_valid_topic, respects_days_away }

pub proof fn seating_keeps_validity(
  was: Topic,
  unseated: Topic,
  topic: Topic,
  children: Children,
  chairs: Int,
  now: Moment,
) {
  require identical(unseated, Topic { ..was, offers: unseated.offers, refusals: unseated.refusals })
  require every offer in unseated.offers { was.offers.has(offer) }
  require identical(topic, Topic { ..unseated, meetings: topic.meetings })
  require topic.has_only_seated(unseated)

  claim if is_valid_topic(unseated, children, chairs, now) {
    is_valid_topic(topic, children, chairs, now)
  }

  claim if respects_days_away(was, children, now) { respects_days_away(topic, children, now) }
}

// What `make_offers` claims of a line is then true of the saved rows.
pub proof fn offers_follow_the_line(
  db: State,
  line: [Candidate],
  saved: Topic,
  was: Topic,
  topic: Topic,
  now: Moment,
) {
  require fairness.is_true_line(db, line)
    and identical(topic, Topic { ..was, offers: topic.offers })
  require every offer in was.offers { saved.offers.has(offer) and now < offer.expires }
  require topic.has_offered_in_order(line, was)
  require if topic.has_begun(now) {
    topic.offers.is_empty()
  } else {
    topic.is_full() or every it in line { not topic.is_left_to_ask(it) }
  }

  claim fairness.is_fair(db, topic, saved, now)
  claim if topic.wastes_no_chair(now) { fairness.is_settled(db, topic, now) }
  claim if respects_days_away(was, db.children, now) { respects_days_away(topic, db.children, now) }

  fairness.line_knows_who_is_left(db, line, was)
  fairness.line_knows_who_is_left(db, line, topic)
}

// A meeting that's moved is added too.
pub proof fn adding_keeps_validity(
  db: State,
  was: Topic,
  topic: Topic,
  meeting: Meeting,
  away_ids: Set<Text>,
  now: Moment,
) {
  require db.is_new_meeting(meeting, now)
  require topic.has_only_added(meeting, was)
    or any date: Date { topic.has_only_moved(date, meeting, was, now) }
  require if are_in_order(was.meetings) { are_in_order(topic.meetings) }
  require every id: Text {
    away_ids.has(id) == is_away_on(db.children, id, meeting.date)
  }

  require identical(topic.guests, was.guests) and topic.has_begun(now) == was.has_begun(now)
  require every offer in topic.offers { was.offers.has(offer) and not away_ids.has(offer.child_id) }
  require if was.asks_once() { topic.asks_once() }

  claim if is_valid_topic(was, db.children, db.circle.chairs, now) {
    is_valid_topic(topic, db.children, db.circle.chairs, now)
  }

  claim if respects_days_away(was, db.children, now) { respects_days_away(topic, db.children, now) }
}
