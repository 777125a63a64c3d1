// What's promised of the calls that a parent makes, and of two of a leader's. Nothing runs these,
// but each calls the real mutation, and `stet prove` proves its claims.
import calls { Seen }
import time { Date }
import server/backend { Staff, Tx, User }
import ./attendance
import ./chair_proofs { members_coming }
import ./days_away
import ./fairness
import ./places { Invitation }
import ./planning
import ./roster
import ./state { State, is_away_on }

// A parent is refused exactly when the meeting has begun, or the confirmed guests and the other
// members need all of the room's chairs. Whoever asks, no guest loses their place.
pub fn taking_back(
  user: User,
  edit db: State,
  edit tx: Tx,
  child_id: Text,
  topic_id: Text,
  date: Date,
) {
  claim if (old db).is_valid(tx.now)
      and (old db).respects_days_away(tx.now)
      and (old db).is_parent(user.id, child_id)
      and is_only_topic_on(old db, topic_id, date)
      and (old db).topics.row(topic_id) is some(topic)
      and topic.meetings.first_where(it => it.date == date) is some(meeting)
      and meeting.away.has(child_id) {
    succeeds
      == (tx.now < meeting.starts
        and members_coming(old db, topic, meeting) + topic.guests.size < (old db).circle.chairs)
  }

  claim db.has_guests_of(old db)

  proof if db.is_valid(tx.now) and db.topics.row(topic_id) is some(topic) {
    chair_proofs.meetings_count_the_members(db, topic, tx.now)
  }

  attendance.take_back(user, edit db, edit tx, child_id, date)
}

// The store's index sees to this.
spec fn is_only_topic_on(db: State, topic_id: Str, date: Date) -> Bool {
  every id: Text {
    if db.topics.row(id) is some(topic) and any it in topic.meetings { it.date == date } {
      id == topic_id
    }
  }
}

// Just the days that were given change, and none does if it's refused. Nobody gains or loses a
// place, a turn or their place in the wait, and nobody is taken to have declined.
pub fn changing_days_away(
  user: User,
  edit db: State,
  edit tx: Tx,
  child_id: Text,
  first: Date,
  last: Date,
  is_entering: Bool,
) {
  claim db.has_guests_of(old db) and db.has_kept_record(old db, tx.now)
  claim every id: Text {
    db.children.row(id)?.standing == (old db).children.row(id)?.standing
  }

  claim every id: Text {
    every date: Date {
      is_away_on(db.children, id, date)
        == if succeeds and id == child_id and first <= date <= last {
          is_entering
        } else {
          is_away_on((old db).children, id, date)
        }
    }
  }

  if is_entering {
    days_away.enter(user, edit db, edit tx, child_id, first, last)
  } else {
    days_away.take_back(user, edit db, edit tx, child_id, first, last)
  }
}

// Accepting makes the child a guest, and moves nobody on or off the waiting list or within it. The
// child keeps no other offer that someone is now ahead of them for.
pub fn accepting(user: User, edit db: State, edit tx: Tx, seen: Seen<Invitation>) {
  claim identical(db.children, (old db).children)
  claim if succeeds {
    db.topics.row(seen.value.topic_id) is some(topic) and topic.guests.has(seen.value.child_id)
  }

  claim if succeeds {
    every id: Text {
      if db.topics.row(id) is some(topic) and not topic.has_begun(tx.now) {
        not fairness.holds_out_of_turn(db, topic, seen.value.child_id)
      }
    }
  }

  places.accept(user, edit db, edit tx, seen)
}

// Declining changes nobody's wait, and nobody's turns.
pub fn declining(user: User, edit db: State, edit tx: Tx, topic_id: Text, child_id: Text) {
  claim identical(db.children, (old db).children) and db.has_guests_of(old db)
  claim if succeeds {
    db.topics.row(topic_id) is some(topic) and topic.refusals.get(child_id) == :declined
  }

  places.decline(user, edit db, edit tx, topic_id, child_id)
}

// A move happens whole or not at all, and changes just one of the topic's dates. It changes no
// child, and so nobody's days away, and costs no guest their place.
pub fn moving(staff: Staff, edit db: State, edit tx: Tx, id: Text, date: Date, new_date: Date) {
  claim if fails { identical(db, old db) }
  claim identical(db, State { ..old db, topics: db.topics }) and db.has_guests_of(old db)
  claim db.topics.differs_only_at((old db).topics, id)
  claim if succeeds {
    (old db).topics.row(id) is some(was)
      and db.topics.row(id) is some(topic)
      and topic.meetings.size == was.meetings.size
      and (any it in topic.meetings { it.date == new_date })
      and (every kept in was.meetings {
        kept.date == date or any it in topic.meetings { identical(it, kept) }
      })
      and if (old db).is_valid(tx.now) {
        every it in topic.meetings { it.date != date }
      }
  }

  planning.move_meeting(staff, edit db, edit tx, id, date, new_date)
}

// A confirmed guest who is made a member still has a chair at each of that topic's meetings to
// come, unless it's on one of their days away.
pub fn making_a_member(staff: Staff, edit db: State, edit tx: Tx, child_id: Text) {
  claim if succeeds { db.has_kept_chairs(child_id, old db) }

  _ = roster.make_member(staff, edit db, edit tx, child_id)
}
