// Entering a child's days away, and taking them back.
import calls
import time { Date }
import server/backend { Tx, User }
import ./access
import ./model/child { Child }
import ./model/meeting { day_names }
import ./model/stretch { Stretch, stretches_of }
import ./planning
import ./state { State, is_away_on, is_valid_topic, respects_days_away }

export mutation enter(
  user: User,
  edit db: State,
  edit tx: Tx,
  child_id: Text,
  first: Date,
  last: Date,
) {
  _ = access.child(db, user, child_id)
  add(edit db, child_id, days_in(db, first, last, tx.now), tx.now)
  prove db.has_followed_days_away(child_id, old db, tx.now)
}

export mutation take_back(
  user: User,
  edit db: State,
  edit tx: Tx,
  child_id: Text,
  first: Date,
  last: Date,
) {
  _ = access.child(db, user, child_id)
  remove(edit db, child_id, days_in(db, first, last, tx.now), tx.now)
  prove db.has_followed_days_away(child_id, old db, tx.now)
}

fn days_in(db: State, first: Date, last: Date, now: Moment) -> Set<Date> {
  if first < db.circle.local(now).date {
    fail calls.invalid("The first day can't be in the past.", field: "first")
  }

  if last < first {
    fail calls.invalid("The last day can't be before the first.", field: "last")
  }

  if planning.is_too_far_ahead(last, now) {
    fail calls.invalid("Days away can be up to two years ahead.", field: "last")
  }

  Set.of(first.through(last))
}

pub fn add(edit db: State, child_id: Str, days: Set<Date>, now: Moment) {
  claim if (old db).respects_days_away(now) { succeeds == is_listed(old db, child_id) }
  claim if succeeds {
    every date: Date {
      is_away_on(db.children, child_id, date)
        == (is_away_on((old db).children, child_id, date) or days.has(date))
    }
  }

  replace(edit db, child_id, db.days_away(child_id).union(days), now)
}

pub fn remove(edit db: State, child_id: Str, days: Set<Date>, now: Moment) {
  claim if (old db).respects_days_away(now) {
    succeeds
      == (is_listed(old db, child_id) and every id: Text {
        if (old db).topics.row(id) is some(topic) {
          every meeting in topic.meetings {
            if now < meeting.starts and meeting.away.has(child_id) and days.has(meeting.date) {
              meeting.coming.size + topic.guests.size < meeting.chairs
            }
          }
        }
      })
  }

  claim if succeeds {
    every date: Date {
      is_away_on(db.children, child_id, date)
        == (is_away_on((old db).children, child_id, date) and not days.has(date))
    }
  }

  replace(edit db, child_id, db.days_away(child_id).difference(days), now)
}

spec fn is_listed(db: State, child_id: Str) -> Bool {
  db.children.row(child_id) is some(child) and child.standing is not :former
}

// Gives the child these days away in place of the ones that they had, and has the topics follow.
fn replace(edit db: State, child_id: Str, days: Set<Date>, now: Moment) {
  claim identical(db, State { ..old db, children: db.children, topics: db.topics })
  claim db.children.differs_only_at((old db).children, child_id)
  claim if succeeds {
    (old db).children.row(child_id) is some(was)
      and db.children.row(child_id) is some(child)
      and identical(child, Child { ..was, days_away: days })
  } else {
    identical(db, old db)
  }

  claim db.has_guests_of(old db) and db.has_only_made_room(old db, now)
  claim db.has_only_reseated(child_id, old db)
  claim if (old db).is_valid(now) { db.is_valid(now) }
  claim if (old db).respects_days_away(now) {
    db.respects_days_away(now)
      and succeeds
        == (is_listed(old db, child_id) and every id: Text {
          if (old db).topics.row(id) is some(topic) { topic.can_follow(child_id, days, now) }
        })
  }

  child = db.children.get(child_id) else panic("the child has been added")
  if child.standing is :former {
    fail calls.invalid("That child is no longer on either list.")
  }

  topic_ids = topics_to_change(db, child.days_away, days, now)
  check_not_lent(db, topic_ids, child_id, days, now)
  db.children.put(child_id, Child { ..child, days_away: days })
  spec children = db.children
  spec chairs = db.circle.chairs
  for at, topic_id in topic_ids {
    invariant db.has_guests_of(old db) and db.has_only_made_room(old db, now)
    invariant db.has_only_reseated(child_id, old db) and db.has_yet_to_edit(topic_ids[at..], old db)
    invariant if (old db).is_valid(now) { db.is_valid(now) }
    invariant if (old db).respects_days_away(now) {
      db.respects_days_away_except(topic_ids[at..], now)
    }

    var topic = db.topic(topic_id)
    spec was = topic
    topic.follow_days_away(child_id, days, now)
    prove if is_valid_topic(was, children, chairs, now) {
      is_valid_topic(topic, children, chairs, now)
    }

    prove if respects_days_away(was, (old db).children, now) {
      respects_days_away(topic, children, now)
    }

    db.topics.put(topic_id, topic)
  }
}

// The topics to come that meet on a day which only one of the two sets has.
fn topics_to_change(db: State, old_days: Set<Date>, days: Set<Date>, now: Moment) -> List<Text> {
  claim result.all_distinct(id => id)
  claim every id: Text {
    result.has(id)
      == (db.topics.row(id) is some(topic)
        and not topic.is_over(now)
        and any it in topic.meetings { days.has(it.date) != old_days.has(it.date) })
  }

  db.topics.all().keys().filter(id => {
    db.topics.get(id) is some(topic)
      and not topic.is_over(now)
      and topic.meetings.any(it => days.has(it.date) != old_days.has(it.date))
  })
}

fn check_not_lent(db: State, topic_ids: [Text], child_id: Str, days: Set<Date>, now: Moment) {
  claim succeeds == every id in topic_ids {
    if db.topics.row(id) is some(topic) { topic.can_follow(child_id, days, now) }
  }

  var lent = List<Date>()
  for at, id in topic_ids {
    invariant lent.is_empty() == every done in topic_ids[..at] {
      if db.topics.row(done) is some(topic) { topic.can_follow(child_id, days, now) }
    }

    if db.topics.get(id) is some(topic) { lent += topic.lent_dates(child_id, days, now) }
  }

  if not lent.is_empty() {
    fail calls.invalid(
      "A guest has accepted a place that needs this chair on {day_names(lent)}, so the absence can't be taken back. Nothing has changed."
    )
  }
}

pub fn shown(db: State, child_id: Str, now: Moment) -> List<Stretch> {
  stretches_of(db.days_away(child_id), db.circle.local(now).date)
}
