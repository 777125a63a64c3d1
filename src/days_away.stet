// Entering a child's days away, and taking them back.
import calls
import time { Date }
import server/backend { Tx, User }
import ./access
import ./model/meeting { day_names }
import ./model/stretch { Stretch, stretches_of }
import ./planning
import ./state { State }

export mutation enter(
  user: User,
  edit db: State,
  edit tx: Tx,
  child_id: Text,
  first: Date,
  last: Date,
) {
  child = access.child(db, user, child_id)
  days = days_in(db, first, last, tx.now)
  replace(edit db, child_id, child.days_away.union(days), tx.now)
}

export mutation take_back(
  user: User,
  edit db: State,
  edit tx: Tx,
  child_id: Text,
  first: Date,
  last: Date,
) {
  child = access.child(db, user, child_id)
  days = days_in(db, first, last, tx.now)
  replace(edit db, child_id, child.days_away.difference(days), tx.now)
}

fn days_in(db: State, first: Date, last: Date, now: Moment) -> Set<Date> {
  if first < db.circle.local(now).date {
    fail calls.invalid("The first day can't be in the past.", field: "first")
  }

  if last < first {
    fail calls.invalid("The last day can't be before the first.", field: "last")
  }

  if planning.is_too_far_ahead(last, now) {
    fail calls.invalid("Days away can be up to two years ahead.", field: "last")
  }

  Set.of(first.through(last))
}

// Gives the child these days away in place of the ones that they had, and has the topics follow.
pub fn replace(edit db: State, child_id: Str, days: Set<Date>, now: Moment) {
  var child = db.children.get(child_id) else panic("the child has been added")
  if child.standing is :former {
    fail calls.invalid("That child is no longer on either list.")
  }

  topic_ids = db.current_topic_ids(now).filter(id => {
    db.topic(id).meetings.any(it => days.has(it.date) != child.days_away.has(it.date))
  })

  lent = topic_ids.flat_map(id => db.topic(id).lent_dates(child_id, days, now))
  if not lent.is_empty() {
    fail calls.invalid(
      "A guest has accepted a place that needs this chair on {day_names(lent)}, so the absence can't be taken back. Nothing has changed."
    )
  }

  child.days_away = days
  db.children.put(child_id, child)
  for id in topic_ids {
    db.edit_topic(id, topic => {
      if topic.meets_on(days) { topic.pass_over(Set.of<Text>([child_id]), now) }
      topic.follow_days_away(child_id, days, now)
    })
  }
}

pub fn shown(db: State, child_id: Str, now: Moment) -> List<Stretch> {
  stretches_of(db.days_away(child_id), db.circle.local(now).date)
}
