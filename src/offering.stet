// Offering spare places to the waiting list. Nobody has to ask for this, since it's part of every
// change.
import server/jobs
import server/saved_state { Tx }
import ./chair_proofs
import ./fairness
import ./model/line { Candidate }
import ./topic_proofs
import ./state { State, database, is_away_on, is_valid_topic, is_waiting, respects_days_away }

// A turn is a confirmed place, so the count can't drift from the places themselves.
pub fn turns_of(db: State, child_id: Str) -> Int {
  claim result == fairness.turns(db, child_id)

  count = db.topics.count_by(it => it.guest, child_id)
  proof chair_proofs.same_size(
    db.topics.rows_with(it => it.guest, child_id).keys(),
    fairness.topics_with_guest(db, child_id),
  )
  count
}

// The waiting children, with the next to be asked first.
pub fn waiting_line(db: State) -> List<Candidate> {
  // It has every waiting child once, with their true turns, ticket and days away, and nobody else.
  claim fairness.is_true_line(db, result) and result.all_distinct(it => it.child_id)
  claim every i in 0..result.size {
    every later in result[i..] {
      not fairness.is_ahead(db, later.child_id, result[i].child_id)
    }
  }

  line.in_order(db.children.all().to_list().filter_map(((child_id, child)) => {
    ticket = (try child.wait()).ticket
    Candidate { child_id, turns: turns_of(db, child_id), ticket, days_away: child.days_away }
  }))
}

// Ends the offers whose time is up, seats the members who have no chair yet, and offers every place
// that's then spare.
pub fn settle(edit db: State, now: Moment) {
  claim identical(db, State { ..old db, topics: db.topics })
  claim db.has_guests_of(old db) and db.has_kept_record(old db, now)
  claim if (old db).is_valid(now) { db.is_valid(now) }
  claim if (old db).respects_days_away(now) { db.respects_days_away(now) }
  claim fairness.has_offered_fairly(db, old db, now) and db.has_kept_open_offers(old db, now)

  waiting = waiting_line(db)
  expires = db.circle.expiry_of_offer(now)
  topic_ids = db.topics.all().keys()
  for at, id in topic_ids {
    invariant db.has_guests_of(old db) and db.has_yet_to_edit(topic_ids[at..], old db)
    invariant db.has_kept_record(old db, now) and db.has_kept_open_offers(old db, now)
    invariant if (old db).is_valid(now) { db.is_valid(now) }
    invariant if (old db).respects_days_away(now) { db.respects_days_away(now) }
    invariant every done in topic_ids[..at] {
      db.topics.row(done) is some(topic)
        and fairness.is_fair(old db, topic, (old db).topics.row(done), now)
        and fairness.is_settled(old db, topic, now)
    }

    saved = db.topics.get(id) else continue
    if saved.is_over(now) and saved.offers.is_empty() { continue }
    var topic = copy saved
    topic.end_late_offers(now)
    spec unseated = topic
    topic.seat_chairless(now)
    spec seated = topic
    topic.make_offers(waiting, now, expires)
    proof {
      topic_proofs.seating_keeps_validity(
        saved, unseated, seated, db.children, db.circle.chairs, now,
      )
      topic_proofs.offers_follow_the_line(old db, waiting, saved, seated, topic, now)
    }

    prove fairness.is_settled(old db, topic, now)
    prove if topic == saved { fairness.is_settled(old db, saved, now) }
    if topic != saved { db.topics.put(id, topic) }
  }

  proof fairness.turns_follow_guests(db, old db)
}

// A child who has just taken a turn may no longer be at the front for the other topics that they've
// been offered. Without this, they could take several turns while others had none.
pub fn pass_on_other_offers(edit db: State, child_id: Str, now: Moment) {
  claim identical(db, State { ..old db, topics: db.topics })
  claim db.has_passed_on(child_id, old db)
  claim if (old db).is_valid(now) { db.is_valid(now) }
  claim if (old db).respects_days_away(now) { db.respects_days_away(now) }
  claim every id: Text {
    if db.topics.row(id) is some(topic) and not topic.has_begun(now) {
      not fairness.holds_out_of_turn(db, topic, child_id)
    }
  }

  waiting = waiting_line(db)
  child = waiting.first_where(it => it.child_id == child_id) else return
  topic_ids = db.current_topic_ids(now)
  for at, id in topic_ids {
    invariant db.has_passed_on(child_id, old db) and db.has_yet_to_edit(topic_ids[at..], old db)
    invariant if (old db).is_valid(now) { db.is_valid(now) }
    invariant every done in topic_ids[..at] {
      db.topics.row(done) is some(topic) and not fairness.holds_out_of_turn(old db, topic, child_id)
    }

    proof if db.topics.row(id) is some(it) { fairness.line_knows_who_is_left(old db, waiting, it) }
    if db.topic(id).next_to_ask(waiting) is some(next) and next.is_ahead_of(child) {
      prove (old db).topics.row(id) is some(was)
        and fairness.is_left_to_ask(old db, was, next.child_id)
        and fairness.is_ahead(old db, next.child_id, child_id)
      db.edit_topic(id, topic => topic.withdraw_offer(child_id))
    }
  }

  proof fairness.turns_follow_guests(db, old db)
}

// Runs until the server stops, so that an offer passes on in time even if nobody is using the app.
pub fn watch_deadlines() {
  jobs.when_due(database, db => db.topics.times(it => it.deadline), on_deadline)
}

// `settle` then offers the place to the next child, as it does after any change.
fn on_deadline(edit db: State, edit tx: Tx, topic_id: Str) {
  _ = db.topics.update(topic_id, topic => topic.end_late_offers(tx.now))
}
