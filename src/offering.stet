// Offering spare places to the waiting list. Nobody has to ask for this, since it's part of every
// change.
import server/jobs
import server/saved_state { Tx }
import ./model/line { Candidate }
import ./state { State, database, is_waiting }

// A turn is a confirmed place, so the count can't drift from the places themselves.
pub fn turns_of(db: State, child_id: Str) -> Int { db.topics.count_by(it => it.guest, child_id) }

// The waiting children, with the next to be asked first.
pub fn waiting_line(db: State) -> List<Candidate> {
  claim every candidate in result { is_waiting(db.children, candidate.child_id) }

  line.in_order(db.children.all().to_list().filter_map(((child_id, child)) => {
    Candidate { child_id, turns: turns_of(db, child_id), ticket: (try child.wait()).ticket }
  }))
}

// Ends the offers whose time is up, and offers every place that's then spare.
pub fn settle(edit db: State, now: Moment) {
  claim identical(db, State { ..old db, topics: db.topics })
  claim db.has_guests_of(old db)
  claim if (old db).is_valid(now) { db.is_valid(now) }

  waiting = waiting_line(db)
  expires = db.circle.expiry_of_offer(now)
  for id in db.topics.all().keys() {
    invariant db.has_guests_of(old db)
    invariant if (old db).is_valid(now) { db.is_valid(now) }

    saved = db.topics.get(id) else continue
    if saved.has_begun(now) and saved.offers.is_empty() { continue }
    var topic = copy saved
    topic.end_late_offers(now)
    topic.make_offers(waiting, now, expires)
    if topic != saved { db.topics.put(id, topic) }
  }
}

// A child who has just taken a turn may no longer be at the front for the other topics that they've
// been offered. Without this, they could take several turns while others had none.
pub fn pass_on_other_offers(edit db: State, child_id: Str, now: Moment) {
  waiting = waiting_line(db)
  child = waiting.first_where(it => it.child_id == child_id) else return
  for id in db.current_topic_ids(now) {
    invariant db.has_guests_of(old db)
    invariant if (old db).is_valid(now) { db.is_valid(now) }

    if db.topic(id).next_to_ask(waiting) is some(next) and next.is_ahead_of(child) {
      db.edit_topic(id, topic => topic.withdraw_offer(child_id))
    }
  }
}

// Runs until the server stops, so that an offer passes on in time even if nobody is using the app.
pub fn watch_deadlines() {
  jobs.when_due(database, db => db.topics.times(it => it.deadline), on_deadline)
}

fn on_deadline(edit db: State, edit tx: Tx, _topic_id: Str) { settle(edit db, tx.now) }
