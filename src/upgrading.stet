// Bringing up to date what a release from before days away has saved.
import server/rules { no_caller }
import ./state { State, database }

// Call this before any other change.
pub fn catch_up() {
  if is_behind(database.state()) {
    database.change(no_caller(), (db, tx) => adopt_absences(edit db, tx.now))
  }
}

// Only such a release leaves a topic with no reminder. Any change gives it one, so this is true
// once.
fn is_behind(db: State) -> Bool { db.topics.all().keys().any(id => not db.reminders.has(id)) }

// A member's absences from the meetings to come become days away.
fn adopt_absences(edit db: State, now: Moment) {
  meetings =
    db.topics.all().values().flat_map(topic => topic.meetings.filter(it => not it.has_begun(now)))
  for child_id in db.member_ids() {
    dates = meetings.filter(it => it.away.has(child_id)).map(it => it.date)
    _ = db.children.update(child_id, child => child.days_away.extend(dates))
  }
}
