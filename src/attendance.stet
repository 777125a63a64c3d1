// Reporting a member's absences a meeting at a time, and taking them back.
import time { Date }
import server/backend { Tx, User }
import ./access
import ./days_away
import ./model/meeting { Meeting }
import ./model/topic { Topic, no_meeting_on }
import ./state { State }

// `lent` is an absence that a confirmed guest depends on.
pub type Seat = coming | away | lent | no_chair

// A member's chair at one meeting.
pub data Booking { key date: Date, seat: Seat, has_begun: Bool }

// None if the child has no member's chair at that meeting.
pub fn booking_at(topic: Topic, meeting: Meeting, child_id: Str, now: Moment) -> Booking? {
  if not meeting.lists(child_id) { return none }
  seat: Seat = if meeting.coming.has(child_id) {
    :coming
  } else if meeting.chairless.has(child_id) {
    :no_chair
  } else if topic.guests.size > 0 and topic.depends_on_absences(meeting) {
    :lent
  } else {
    :away
  }

  Booking { date: meeting.date, seat, has_begun: meeting.has_begun(now) }
}

// Pressing a meeting enters that day. If any of the dates is refused, none is saved.
export mutation report(user: User, edit db: State, edit tx: Tx, child_id: Text, dates: List<Date>) {
  _ = access.child(db, user, child_id)
  days = Set.of(dates)
  for date in days { check_booking(db, child_id, date, tx.now) }
  days_away.add(edit db, child_id, days, tx.now)
  prove db.has_followed_days_away(child_id, old db, tx.now)
}

export mutation take_back(user: User, edit db: State, edit tx: Tx, child_id: Text, date: Date) {
  _ = access.child(db, user, child_id)
  check_booking(db, child_id, date, tx.now)
  days_away.remove(edit db, child_id, Set.of([date]), tx.now)
  prove db.has_followed_days_away(child_id, old db, tx.now)
}

fn check_booking(db: State, child_id: Str, date: Date, now: Moment) {
  db.topic(topic_on(db, date)).check_booking(date, child_id, now)
}

fn topic_on(db: State, date: Date) -> Text {
  claim if succeeds {
    db.topics.row(result) is some(topic) and any it in topic.meetings { it.date == date }
  } else {
    every id: Text {
      if db.topics.row(id) is some(topic) {
        every it in topic.meetings { it.date != date }
      }
    }
  }

  (id, _) = db.topics.find(it => it.date, date) else fail no_meeting_on(date)
  id
}
