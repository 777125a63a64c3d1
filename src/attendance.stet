// Reporting a member's absences, and taking them back.
import time { Date }
import server/backend { Tx, User }
import ./access
import ./chair_proofs { members_coming }
import ./fairness
import ./model/meeting { Meeting }
import ./model/topic { Topic, no_meeting_on }
import ./state { State }

// `lent` is an absence that a confirmed guest depends on.
pub type Seat = coming | away | lent

// A member's chair at one meeting.
pub data Booking { key date: Date, seat: Seat, has_begun: Bool }

// None if the child has no member's chair at that meeting.
pub fn booking_at(topic: Topic, meeting: Meeting, child_id: Str, now: Moment) -> Booking? {
  if not meeting.lists(child_id) { return none }
  seat: Seat = if meeting.coming.has(child_id) {
    :coming
  } else if topic.guests.size > 0 and topic.depends_on_absences(meeting) {
    :lent
  } else {
    :away
  }

  Booking { date: meeting.date, seat, has_begun: meeting.has_begun(now) }
}

// If any of the dates is refused, none is saved.
export mutation report(user: User, edit db: State, edit tx: Tx, child_id: Text, dates: List<Date>) {
  _ = access.child(db, user, child_id)
  for date in Set.of(dates) {
    invariant db.has_guests_of(old db) and db.has_no_new_offers(old db)
    invariant db.has_kept_record(old db, tx.now)
    invariant (old db).has_no_new_offers(db)
    invariant db.has_only_reseated(child_id, old db)
    invariant if (old db).is_valid(tx.now) { db.is_valid(tx.now) }

    db.edit_topic(topic_on(db, date), topic => topic.report_absence(date, child_id, tx.now))
  }
}

export mutation take_back(user: User, edit db: State, edit tx: Tx, child_id: Text, date: Date) {
  // It's refused exactly when the meeting has begun, or when the confirmed guests and the other
  // members need all of the room's chairs.
  claim if (old db).is_valid(tx.now)
      and (old db).is_parent(user.id, child_id)
      and topic_on(old db, date) returns id
      and (old db).topics.row(id) is some(topic)
      and topic.meetings.first_where(it => it.date == date) is some(meeting)
      and meeting.away.has(child_id) {
    succeeds
      == (tx.now < meeting.starts
        and members_coming(old db, topic, meeting) + topic.guests.size < (old db).circle.chairs)
  }

  claim identical(db, State { ..old db, topics: db.topics })
  claim db.has_guests_of(old db)
    and db.has_no_new_offers(old db)
    and db.has_kept_record(old db, tx.now)
  claim fairness.has_withdrawn_fairly(db, old db, tx.now)
  claim db.has_only_reseated(child_id, old db)
  claim if succeeds { access.is_leader(user) or db.is_parent(user.id, child_id) }
  claim if (old db).is_valid(tx.now) { db.is_valid(tx.now) }

  _ = access.child(db, user, child_id)
  proof if db.is_valid(tx.now)
      and topic_on(db, date) returns id
      and db.topics.row(id) is some(topic) {
    chair_proofs.meetings_count_the_members(db, topic, tx.now)
  }

  db.edit_topic(topic_on(db, date), topic => topic.take_back_absence(date, child_id, tx.now))
}

fn topic_on(db: State, date: Date) -> Text {
  claim if succeeds {
    db.topics.row(result) is some(topic) and any it in topic.meetings { it.date == date }
  } else {
    every id: Text {
      if db.topics.row(id) is some(topic) {
        every it in topic.meetings { it.date != date }
      }
    }
  }

  (id, _) = db.topics.find(it => it.date, date) else fail no_meeting_on(date)
  id
}
