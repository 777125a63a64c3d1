// How a leader groups the meetings into topics.
import calls { Edit, Seen }
import time { Date }
import server/backend { Staff, Tx }
import ./model/meeting { Meeting, are_in_order, day_name }
import ./model/topic { About, Title, Topic }
import ./state { State, is_valid_topic }
import ./topic_proofs

const max_meetings = 16
const max_days_ahead = 730

export mutation add_topic(
  _staff: Staff,
  edit db: State,
  edit tx: Tx,
  dates: List<Date>,
  title: Title,
  about: About,
) -> Text {
  db.circle.check_set_up()
  in_order = Set.of(dates).into_list().sorted()
  if in_order.is_empty() or in_order.size > max_meetings {
    fail calls.invalid("Choose from 1 to {max_meetings} meetings.")
  }

  meetings = in_order.map(date => new_meeting(db, date, tx.now))
  prove in_order.all_distinct(date => date)
  prove are_in_order(meetings)
  id = tx.new_id()
  db.topics.insert(id, Topic { title: title.trim(), about: about.trim(), meetings })
  prove db.topics.row(id) is some(topic) and are_in_order(topic.meetings)
  prove db.topics.row(id) is some(topic)
    and is_valid_topic(topic, db.children, db.circle.chairs, tx.now)
  id
}

pub data Description { title: Title, about: About }

export mutation describe(
  _staff: Staff,
  edit db: State,
  id: Text,
  change: Edit<Description>,
) -> Description {
  var topic = db.topic(id)
  typed = change.over(Description { title: topic.title, about: topic.about })
  (topic.title, topic.about) = (typed.title, typed.about)
  db.topics.put(id, topic)
  typed
}

export mutation add_meeting(_staff: Staff, edit db: State, edit tx: Tx, id: Text, date: Date) {
  if db.topic(id).meetings.size >= max_meetings {
    fail calls.invalid("A topic can have up to {max_meetings} meetings.")
  }

  meeting = new_meeting(db, date, tx.now)
  away_ids = db.away_on(date)
  var topic = db.topic(id)
  spec was = topic
  spec added = meeting
  topic.add_meeting(meeting, away_ids, tx.now)
  proof topic_proofs.adding_keeps_validity(db, was, topic, added, away_ids, tx.now)
  db.topics.put(id, topic)
  prove db.has_fitted_in_a_meeting(old db, tx.now)
}

export mutation move_meeting(
  _staff: Staff,
  edit db: State,
  edit tx: Tx,
  id: Text,
  date: Date,
  new_date: Date,
) {
  var topic = db.topic(id)
  meeting = new_meeting(db, new_date, tx.now)
  away_ids = db.away_on(new_date)
  spec was = topic
  spec added = meeting
  topic.move_meeting(date, meeting, away_ids, db.member_order, tx.now)
  proof topic_proofs.adding_keeps_validity(db, was, topic, added, away_ids, tx.now)
  db.topics.put(id, topic)
  prove db.has_fitted_in_a_meeting(old db, tx.now)
}

export mutation cancel_meeting(_staff: Staff, edit db: State, edit tx: Tx, id: Text, date: Date) {
  db.edit_topic(id, topic => topic.cancel_meeting(date, tx.now))

  // Without this step, the proof in `State.rules` is too long a search.
  prove if (old db).is_valid(tx.now) { db.is_valid(tx.now) }
}

// `guests` is how many the leader knew that this would turn away.
export mutation cancel_topic(
  _staff: Staff,
  edit db: State,
  edit tx: Tx,
  id: Text,
  guests: Seen<Int>,
) {
  topic = db.topic(id)
  if topic.has_begun(tx.now) {
    fail calls.invalid("{topic.title} has begun. You can still remove its remaining meetings.")
  }

  guests.check_unchanged(
    topic.guests.size,
    message: "Its guests have just changed. Have another look.",
  )
  db.topics.remove(id)
}

pub fn is_too_far_ahead(date: Date, now: Moment) -> Bool {
  time.days_between(time.date(now), date) > max_days_ahead
}

// A meeting that every member is expected at, unless it's on one of their days away.
fn new_meeting(db: State, date: Date, now: Moment) -> Meeting {
  claim if succeeds { result.date == date and db.is_new_meeting(result, now) }
  claim if succeeds {
    every id: Text {
      if db.topics.row(id) is some(topic) {
        every it in topic.meetings { it.date != date }
      }
    }
  }

  if is_too_far_ahead(date, now) {
    fail calls.invalid("Meetings can be planned up to two years ahead.")
  }

  starts = db.circle.start_on(date)
  if starts <= now {
    fail calls.invalid("It's too late to meet on {day_name(date)}, {date.year}.")
  }

  if db.topics.find(it => it.date, date) is some((_, other)) {
    fail calls.invalid("{other.title} already meets on {day_name(date)}.")
  }

  members = Set.of(db.member_ids())
  away = members.filter(id => db.days_away(id).has(date))
  Meeting { date, starts, chairs: db.circle.chairs, coming: members.difference(away), away }
}
