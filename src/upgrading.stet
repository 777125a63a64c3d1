// Bringing up to date what an earlier release has saved. There are two upgrades: absences become
// days away, and the members are put in order.
import time { Date }
import server/rules { no_caller }
import ./model/meeting { Meeting }
import ./reminders { covers_every_topic }
import ./state { State, database, is_away_on }

// Call this before any other change.
pub fn catch_up() {
  if not is_behind(database.state()) { return }
  database.change(no_caller(), (db, tx) => {
    // `State.rules` only lets the server change days away in this upgrade, and a proof needs that
    // tested within the change.
    if predates_days_away(db) { adopt_absences(edit db, tx.now) }
    if lacks_member_order(db) { db.member_order = likely_member_order(db, tx.now) }
  })
}

fn is_behind(db: State) -> Bool { predates_days_away(db) or lacks_member_order(db) }

fn lacks_member_order(db: State) -> Bool {
  db.member_order.is_empty() and not db.member_ids().is_empty()
}

// Earlier releases didn't save when each member joined. Where the meetings to come don't show it,
// this goes by when the child was first listed, which is the order of their ids.
fn likely_member_order(db: State, now: Moment) -> List<Text> {
  crowded = db.topics.all()
    .values()
    .flat_map(topic => topic.meetings_to_come(now).map(it => copy it))
    .filter(meeting => not meeting.chairless.is_empty())
  var order = List<Text>(), left = db.member_ids()
  while not left.is_empty() {
    at = left.find_where(id => not crowded.any(it => waits_behind(it, id, left))) else 0
    order.push(left.remove(at))
  }

  order
}

// Whether the child has no chair yet, and one of the `others` has one or is ahead of them for one.
fn waits_behind(meeting: Meeting, child_id: Str, others: [Text]) -> Bool {
  at = meeting.chairless.find(child_id) else return false
  others.any(id => meeting.coming.has(id) or meeting.chairless[..at].has(id))
}

// Only a release from before days away leaves a topic with no reminder. Any change gives it one, so
// this is true once.
fn predates_days_away(db: State) -> Bool {
  claim result != covers_every_topic(db)

  db.topics.all().keys().any(id => not db.reminders.has(id))
}

// A member's absences from the meetings to come become days away.
fn adopt_absences(edit db: State, now: Moment) {
  claim identical(db, State { ..old db, children: db.children })
  claim has_adopted(db, old db, now)
  claim if (old db).respects_days_away(now) { db.respects_days_away(now) } by {
    prove every id: Text {
      every date: Date {
        is_away_on(db.children, id, date) == is_away_on((old db).children, id, date)
      }
    }
  }

  for child_id in db.member_ids() {
    invariant has_adopted(db, old db, now)

    dates = absences_of(db, child_id, now)
    _ = db.children.update(child_id, child => child.days_away.extend(dates))
  }
}

fn absences_of(db: State, child_id: Str, now: Moment) -> List<Date> {
  claim every date in result { is_absent(db, child_id, date, now) }

  db.topics.all().values().flat_map(topic => {
    topic.meetings_to_come(now).filter(it => it.away.has(child_id)).map(it => it.date)
  })
}

spec fn is_absent(db: State, child_id: Str, date: Date, now: Moment) -> Bool {
  any id: Text {
    db.topics.row(id) is some(topic) and any it in topic.meetings {
      now < it.starts and it.date == date and it.away.has(child_id)
    }
  }
}

// Whether the children are as they were, except that some absences have become days away.
spec fn has_adopted(db: State, earlier: State, now: Moment) -> Bool {
  every id: Text {
    if earlier.children.row(id) is some(was) {
      db.children.row(id) is some(child)
        and (child.parents, child.standing) == (was.parents, was.standing)
        and every date: Date {
          child.days_away.has(date) == was.days_away.has(date)
            or (child.days_away.has(date) and is_absent(earlier, id, date, now))
        }
    } else {
      db.children.row(id) is none
    }
  }
}
