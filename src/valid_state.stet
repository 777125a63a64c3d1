// What's true of the saved data between changes. `State.rules` proves that every change keeps it
// true, so the other proofs can rest on it.
part of state

pub type Children = store.Table<Text, Child, store.InMemory, ChildIndexes>

pub spec fn is_member(children: Children, id: Str) -> Bool {
  children.row(id) is some(child) and child.standing is :member
}

pub spec fn all_members(children: Children) -> [Text] {
  opaque

  claim result.all_distinct(id => id)
  claim every id: Text { result.has(id) == is_member(children, id) }

  children.entries().filter(row => row.1.standing is :member).map(row => row.0)
}

pub spec fn is_waiting(children: Children, id: Str) -> Bool {
  children.row(id) is some(child) and child.standing is :waiting(_)
}

pub spec fn is_away_on(children: Children, id: Str, date: Date) -> Bool {
  children.row(id) is some(child) and child.days_away.has(date)
}

pub spec fn State.is_valid(self, now: Moment) -> Bool {
  has_distinct_tickets(@children, @next_ticket) and every id: Text {
    if @topics.row(id) is some(topic) { is_valid_topic(topic, @children, @circle.chairs, now) }
  }
}

pub spec fn State.seats_every_member(self) -> Bool { all_members(@children).size <= @circle.chairs }

pub spec fn has_distinct_tickets(children: Children, next_ticket: Int) -> Bool {
  every id: Text {
    if children.row(id)?.standing is some(:waiting(wait)) {
      wait.ticket < next_ticket and every other_id: Text {
        if children.row(other_id)?.standing is some(:waiting(other)) {
          other_id == id or other.ticket != wait.ticket
        }
      }
    }
  }
}

// The meetings are in order, with one to a date. Each that's to come has the room's chairs, and
// lists just the members, each in one way. While one of them has no chair yet, nothing is on offer.
// Until the topic begins, its guests and its offers are all for children who are waiting.
pub spec fn is_valid_topic(topic: Topic, children: Children, chairs: Int, now: Moment) -> Bool {
  topic.asks_once()
    and are_in_order(topic.meetings)
    and (every meeting in topic.meetings {
      if now < meeting.starts {
        meeting.chairs == chairs
          and (meeting.chairless.is_empty() or topic.offers.is_empty())
          and every id: Text {
            meeting.lists(id) == (is_member(children, id) and not topic.guests.has(id))
              and not (meeting.coming.has(id) and meeting.away.has(id))
              and not (meeting.chairless.has(id)
                and (meeting.coming.has(id) or meeting.away.has(id)))
          }
      }
    })
    and if not topic.has_begun(now) {
      (every id in topic.guests { is_waiting(children, id) })
        and every offer in topic.offers { is_waiting(children, offer.child_id) }
    }
}

// This is apart from `is_valid` only so that each proof is smaller.
pub spec fn State.respects_days_away(self, now: Moment) -> Bool {
  every id: Text {
    if @topics.row(id) is some(topic) { respects_days_away(topic, @children, now) }
  }
}

// At each meeting to come, the members who are away are just those whose day away it is. Until the
// topic begins, none of its offers is for a child who is away on one of its dates.
pub spec fn respects_days_away(topic: Topic, children: Children, now: Moment) -> Bool {
  (every meeting in topic.meetings {
    if now < meeting.starts {
      every id: Text {
        if meeting.lists(id) {
          meeting.away.has(id) == is_away_on(children, id, meeting.date)
        }
      }
    }
  })
    and if not topic.has_begun(now) {
      every offer in topic.offers {
        every meeting in topic.meetings { not is_away_on(children, offer.child_id, meeting.date) }
      }
    }
}

pub proof fn new_state_is_valid(now: Moment) {
  claim State {}.is_valid(now) and State {}.seats_every_member()
  claim State {}.respects_days_away(now)
}

// So a change can assume it, as long as the clock hasn't been set back since the one before.
pub proof fn stays_valid_as_time_passes(db: State, earlier: Moment, later: Moment) {
  require db.is_valid(earlier) and earlier <= later

  claim db.is_valid(later)
  claim if db.respects_days_away(earlier) { db.respects_days_away(later) }
}
