// The brief's order of offers, in terms of the saved rows, and with no index or sorted list. Only
// the proofs use this, so keep it apart from offering.stet, which it checks.
import time { Date }
import server/private_rows
import ./chair_proofs
import ./model/line { Candidate }
import ./model/topic { Topic }
import ./state { Children, State, is_away_on, is_waiting }

// A turn is a confirmed guest place, past or future. The store counts no further than this.
pub spec fn turns(db: State, child_id: Str) -> Int {
  opaque

  min(topics_with_guest(db, child_id).size, 1 << 50)
}

pub spec fn topics_with_guest(db: State, child_id: Str) -> [Text] {
  opaque

  claim result.all_distinct(id => id)
  claim every id: Text {
    result.has(id) == (db.topics.row(id) is some(topic) and topic.guests.has(child_id))
  }

  db.topics.entries().filter(row => row.1.guests.has(child_id)).map(row => row.0)
}

pub spec fn ticket(db: State, child_id: Str) -> Int? {
  if db.children.row(child_id)?.standing is some(:waiting(wait)) { wait.ticket } else { none }
}

// The fewest turns come first, and a tie goes to the longest wait.
pub spec fn is_ahead(db: State, child_id: Str, other_id: Str) -> Bool {
  (some(own), some(others)) = (ticket(db, child_id), ticket(db, other_id)) else return false
  turns(db, child_id) < turns(db, other_id)
    or (turns(db, child_id) == turns(db, other_id) and own < others)
}

// Whether the topic meets on one of the child's days away.
pub spec fn clashes(children: Children, topic: Topic, id: Str) -> Bool {
  opaque

  any meeting in topic.meetings { is_away_on(children, id, meeting.date) }
}

pub spec fn is_left_to_ask(db: State, topic: Topic, id: Str) -> Bool {
  is_waiting(db.children, id)
    and not clashes(db.children, topic, id)
    and not topic.guests.has(id)
    and not topic.refusals.has(id)
    and every offer in topic.offers { offer.child_id != id }
}

// Each offer that `was` didn't have is for a waiting child, in a topic that hasn't begun, and
// nobody who is left to ask is ahead of them.
pub spec fn is_fair(db: State, topic: Topic, was: Topic?, now: Moment) -> Bool {
  every offer in topic.offers {
    (was is some(earlier) and earlier.offers.has(offer) and now < offer.expires)
      or (is_waiting(db.children, offer.child_id)
        and (every meeting in topic.meetings { now < meeting.starts })
        and every id: Text {
          not (is_left_to_ask(db, topic, id) and is_ahead(db, id, offer.child_id))
        })
  }
}

// No chair is spare while a member has none, no place is spare while anyone is left to ask, and no
// offer outlasts the start of its topic.
pub spec fn is_settled(db: State, topic: Topic, now: Moment) -> Bool {
  if not topic.wastes_no_chair(now) { return false }
  if topic.has_begun(now) { return topic.offers.is_empty() }
  topic.is_full() or every id: Text { not is_left_to_ask(db, topic, id) }
}

pub spec fn has_offered_fairly(db: State, earlier: State, now: Moment) -> Bool {
  every id: Text {
    if db.topics.row(id) is some(topic) {
      is_fair(db, topic, earlier.topics.row(id), now) and is_settled(db, topic, now)
    }
  }
}

// Each offer that `earlier` had is still open, with the same deadline, unless its topic has been
// canceled or has begun, or for one of the reasons in NOTES.md.
pub spec fn has_withdrawn_fairly(db: State, earlier: State, now: Moment) -> Bool {
  every topic_id: Text {
    if earlier.topics.row(topic_id) is some(was)
        and db.topics.row(topic_id) is some(topic)
        and not topic.has_begun(now) {
      every offer in was.offers {
        id = offer.child_id
        topic.offers.has(offer)
          or topic.guests.has(id)
          or topic.refusals.has(id)
          or not is_waiting(db.children, id)
          or clashes(db.children, topic, id)
          or topic.has_crowded_out(offer, was, now)
          or (has_accepted_since(db, earlier, id) and is_overtaken(db, was, id))
      }
    }
  }
}

pub spec fn has_accepted_since(db: State, earlier: State, child_id: Str) -> Bool {
  any id: Text {
    db.topics.row(id) is some(topic)
      and topic.guests.has(child_id)
      and earlier.topics.row(id) is some(was)
      and not was.guests.has(child_id)
  }
}

pub spec fn is_overtaken(db: State, topic: Topic, child_id: Str) -> Bool {
  any id: Text { is_left_to_ask(db, topic, id) and is_ahead(db, id, child_id) }
}

// Whether this child has an offer in the topic, though someone who is left to ask is ahead of them.
pub spec fn holds_out_of_turn(db: State, topic: Topic, child_id: Str) -> Bool {
  (any offer in topic.offers { offer.child_id == child_id }) and is_overtaken(db, topic, child_id)
}

// A child who comes back is known by their name, so their turns are only safe while that is.
pub spec fn has_kept_names(db: State, earlier: State) -> Bool {
  every id: Text {
    if turns(earlier, id) > 0 and saved_name(earlier, id) is some(name) {
      saved_name(db, id) == name
    }
  }
}

spec fn saved_name(db: State, child_id: Str) -> Str? {
  (try (try db.details.row(child_id)).read(private_rows.read_as(child_id))).name
}

pub proof fn turns_follow_guests(db: State, earlier: State) {
  require db.has_guests_of(earlier)

  claim every id: Text { turns(db, id) == turns(earlier, id) } by {
    chair_proofs.same_size(topics_with_guest(db, id), topics_with_guest(earlier, id))
  }
}

// Whether it has just the waiting children, with their true turns, ticket and days away.
pub spec fn is_true_line(db: State, line: [Candidate]) -> Bool {
  (every id: Text {
    is_waiting(db.children, id) == any it in line { it.child_id == id }
  })
    and every it in line {
      it.turns == turns(db, it.child_id)
        and it.ticket == ticket(db, it.child_id)
        and every date: Date {
          it.days_away.has(date) == is_away_on(db.children, it.child_id, date)
        }
    }
}

pub proof fn line_knows_who_is_left(db: State, line: [Candidate], topic: Topic) {
  require is_true_line(db, line)

  claim every it in line {
    topic.is_left_to_ask(it) == is_left_to_ask(db, topic, it.child_id)
  }
}
