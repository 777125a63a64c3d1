// A leader's first screen: the circle in numbers, and who to expect at the next meeting.
import server/backend { Now, User }
import ./access
import ./offering
import ./schedule { Seating, seating_at }
import ./state { State }

pub data Register {
  topic_id: Text,
  title: Text,
  seating: Seating,
  members: List<Text>,
  guests: List<Text>,
  guests_away: List<Text>,  // who are among `guests`, since they keep their chairs
  away: List<Text>,
  no_chair: List<Text>,
}

pub data Overview {
  is_set_up: Bool,
  chairs: Int,
  members: Int,
  waiting: Int,
  waiting_with_no_turn: Int,
  open_offers: Int,
  next_meeting: Register?,
}

// The page asks for this whoever is looking, so a parent gets none, and not a refusal.
export query get(user: User, db: State, now: Now) -> Overview? {
  if not access.is_leader(user) { return none }
  line = offering.waiting_line(db)
  Overview {
    is_set_up: db.circle.is_set_up,
    chairs: db.circle.chairs,
    members: db.member_ids().size,
    waiting: line.size,
    waiting_with_no_turn: line.count(child => child.turns == 0),
    open_offers: db.topics.all().values().sum(topic => topic.offers.size),
    next_meeting: register_from_today(db, user, now),
  }
}

// The first meeting from today on. Today's is shown even once it has begun, since that's when the
// leader needs it.
fn register_from_today(db: State, user: User, now: Moment) -> Register? {
  today = db.circle.local(now).date
  (topic_id, topic) = try db.topics.all_by(it => it.date).from(today).limit(1).to_list().first()
  meeting = try topic.meetings.first_where(it => it.date >= today)
  Register {
    topic_id,
    title: topic.title,
    seating: seating_at(topic, meeting, now),
    members: names_of(db, user, meeting.coming),
    guests: names_of(db, user, topic.guests),
    guests_away: names_of(db, user, topic.guests.filter(id => db.days_away(id).has(meeting.date))),
    away: names_of(db, user, meeting.away),
    no_chair: names_of(db, user, Set.of(meeting.chairless)),
  }
}

fn names_of(db: State, user: User, ids: Set<Text>) -> List<Text> {
  ids.map(id => Text(access.profile(db, user, id).name))
}
