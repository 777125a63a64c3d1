// Bringing up to date what a release from before days away has saved.
import time { Date }
import server/rules { no_caller }
import ./reminders { covers_every_topic }
import ./state { State, database, is_away_on }

// Call this before any other change.
pub fn catch_up() {
  if not is_behind(database.state()) { return }
  database.change(no_caller(), (db, tx) => {
    // `State.rules` only lets the upgrade do this, and a proof needs that tested within the change.
    if is_behind(db) { adopt_absences(edit db, tx.now) }
  })
}

// Only such a release leaves a topic with no reminder. Any change gives it one, so this is true
// once.
fn is_behind(db: State) -> Bool {
  claim result != covers_every_topic(db)

  db.topics.all().keys().any(id => not db.reminders.has(id))
}

// A member's absences from the meetings to come become days away.
fn adopt_absences(edit db: State, now: Moment) {
  claim identical(db, State { ..old db, children: db.children })
  claim has_adopted(db, old db, now)
  claim if (old db).respects_days_away(now) { db.respects_days_away(now) } by {
    prove every id: Text {
      every date: Date {
        is_away_on(db.children, id, date) == is_away_on((old db).children, id, date)
      }
    }
  }

  for child_id in db.member_ids() {
    invariant has_adopted(db, old db, now)

    dates = absences_of(db, child_id, now)
    _ = db.children.update(child_id, child => child.days_away.extend(dates))
  }
}

fn absences_of(db: State, child_id: Str, now: Moment) -> List<Date> {
  claim every date in result { is_absent(db, child_id, date, now) }

  db.topics.all().values().flat_map(topic => {
    topic.meetings.filter(it => not it.has_begun(now) and it.away.has(child_id)).map(it => it.date)
  })
}

spec fn is_absent(db: State, child_id: Str, date: Date, now: Moment) -> Bool {
  any id: Text {
    db.topics.row(id) is some(topic) and any it in topic.meetings {
      now < it.starts and it.date == date and it.away.has(child_id)
    }
  }
}

// Whether the children are as they were, except that some absences have become days away.
spec fn has_adopted(db: State, earlier: State, now: Moment) -> Bool {
  every id: Text {
    if earlier.children.row(id) is some(was) {
      db.children.row(id) is some(child)
        and (child.parents, child.standing) == (was.parents, was.standing)
        and every date: Date {
          child.days_away.has(date) == was.days_away.has(date)
            or (child.days_away.has(date) and is_absent(earlier, id, date, now))
        }
    } else {
      db.children.row(id) is none
    }
  }
}
