// How a leader groups the meetings into topics.
import calls
import time { Date }
import server/backend { Staff, Tx }
import ./model/meeting { Meeting, day_name }
import ./model/topic { About, Title, Topic }
import ./state { State }

const max_meetings = 16
const max_days_ahead = 730

export mutation add_topic(
  _staff: Staff,
  edit db: State,
  edit tx: Tx,
  dates: List<Date>,
  title: Title,
  about: About,
) -> Text {
  db.circle.check_set_up()
  in_order = Set.of(dates).into_list().sorted()
  if in_order.is_empty() or in_order.size > max_meetings {
    fail calls.invalid("Choose from 1 to {max_meetings} meetings.")
  }

  meetings = in_order.map(date => new_meeting(db, date, tx.now))
  id = tx.new_id()
  db.topics.insert(id, Topic { title: title.trim(), about: about.trim(), meetings })
  id
}

// A meeting that every member is expected at.
fn new_meeting(db: State, date: Date, now: Moment) -> Meeting {
  if time.days_between(time.date(now), date) > max_days_ahead {
    fail calls.invalid("Meetings can be planned up to two years ahead.")
  }

  starts = db.circle.start_on(date)
  if starts <= now {
    fail calls.invalid("It's too late to meet on {day_name(date)}, {date.year}.")
  }

  if db.topics.find(it => it.date, date) is some((_, other)) {
    fail calls.invalid("{other.title} already meets on {day_name(date)}.")
  }

  Meeting { date, starts, chairs: db.circle.chairs, coming: Set.of(db.member_ids()) }
}
