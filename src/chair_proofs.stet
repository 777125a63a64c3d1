// The brief's promise about the room, in terms of the circle's own chairs and members, and not a
// meeting's copy of them. Nothing runs this, but `stet prove` proves it.
import ./model/meeting { Meeting }
import ./model/topic { Topic }
import ./state { Children, State, all_members, is_member, is_valid_topic }

// Whether a member's family is shown that they're coming.
spec fn is_expected(meeting: Meeting, id: Str) -> Bool {
  not meeting.away.has(id) and not meeting.chairless.has(id)
}

// Whether this child may turn up and ask for a chair.
spec fn may_come(db: State, topic: Topic, meeting: Meeting, id: Str) -> Bool {
  (is_member(db.children, id) and is_expected(meeting, id))
    or topic.guests.has(id)
    or any offer in topic.offers { offer.child_id == id }
}

// Whoever turns up to a meeting has a chair, even if every open offer is accepted.
pub proof fn everyone_has_a_chair(
  db: State,
  topic_id: Text,
  meeting: Meeting,
  now: Moment,
  crowd: [Text],
) {
  require db.is_valid(now) and now < meeting.starts and crowd.all_distinct(id => id)
  require db.topics.row(topic_id) is some(topic)
    and (any it in topic.meetings { identical(it, meeting) })
    and every id in crowd { may_come(db, topic, meeting, id) }

  claim crowd.size <= db.circle.chairs

  topic = db.topics.row(topic_id) else never
  pigeonhole(
    crowd,
    id => id,
    meeting.coming.keys() + topic.guests.keys() + topic.offers.map(it => it.child_id),
  )
}

// While a place is on offer, every member who has reported no absence is coming to every meeting.
pub proof fn offers_shut_no_member_out(db: State, topic_id: Text, id: Text, now: Moment) {
  require db.is_valid(now) and is_member(db.children, id)

  claim if db.topics.row(topic_id) is some(topic)
      and not topic.has_begun(now)
      and not topic.offers.is_empty() {
    every meeting in topic.meetings { meeting.away.has(id) or meeting.coming.has(id) }
  }
}

// How many of the circle's members have a member's chair at this meeting.
pub spec fn members_coming(db: State, topic: Topic, meeting: Meeting) -> Int {
  all_members(db.children).count(id => is_expected(meeting, id) and not topic.guests.has(id))
}

pub proof fn meetings_count_the_members(db: State, topic: Topic, now: Moment) {
  require is_valid_topic(topic, db.children, db.circle.chairs, now)

  claim every meeting in topic.meetings {
    if now < meeting.starts { meeting.coming.size == members_coming(db, topic, meeting) }
  } by {
    ids = all_members(db.children)
    coming = ids.filter(id => is_expected(meeting, id) and not topic.guests.has(id))
    prove coming.all_distinct(id => id)
    prove every id: Text { coming.has(id) == meeting.coming.has(id) }
    same_size(coming, meeting.coming.keys())
  }
}

// So if a topic has no guests, any absence from it can be taken back.
pub proof fn members_alone_leave_room(db: State, topic: Topic, meeting: Meeting, child_id: Text) {
  require db.seats_every_member()
    and is_member(db.children, child_id)
    and meeting.away.has(child_id)

  claim members_coming(db, topic, meeting) < db.circle.chairs
}

pub proof fn no_new_members(earlier: Children, children: Children) {
  claim if every id: Text { is_member(earlier, id) or not is_member(children, id) } {
    all_members(children).size <= all_members(earlier).size
  } by {
    pigeonhole(all_members(children), id => id, all_members(earlier))
  }
}

pub proof fn one_new_member(earlier: Children, children: Children, child_id: Text) {
  require children.differs_only_at(earlier, child_id)

  claim all_members(children).size <= all_members(earlier).size + 1

  pigeonhole(all_members(children), id => id, all_members(earlier) + [child_id])
}

pub proof fn same_size<T: Exact>(ids: [T], others: [T]) {
  require ids.all_distinct(id => id) and others.all_distinct(id => id)
  require (every id in ids { others.has(id) }) and every id in others { ids.has(id) }

  claim ids.size == others.size

  pigeonhole(ids, id => id, others)
  pigeonhole(others, id => id, ids)
}
