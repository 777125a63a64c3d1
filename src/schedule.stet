// The topics, as everyone who is signed in may see them. These have counts, and never a child.
import time { Date }
import server/backend { Now, User }
import ./model/meeting { Meeting }
import ./model/topic { About, Title, Topic }
import ./state { State }

pub type Stage = to_come | under_way | over

// Who has each of a meeting's chairs. The four counts add up to the chairs in the room.
pub data Seating {
  key date: Date,
  has_begun: Bool,
  members: Int,
  guests: Int,
  offered: Int,
  spare: Int,
}

pub data TopicSummary {
  key id: Text,
  title: Title,
  about: About,
  stage: Stage,
  meetings: List<Seating>,
  guests: Int,
  offered: Int,
}

pub data Schedule { today: Date, topics: List<TopicSummary> }

export query all(_user: User, db: State, now: Now) -> Schedule {
  topics = db.topics_by_date().map(((id, topic)) => summary_of(id, topic, now))
  Schedule { today: db.circle.local(now).date, topics }
}

export query one(_user: User, db: State, now: Now, id: Text) -> TopicSummary {
  summary_of(id, db.topic(id), now)
}

pub fn stage_of(topic: Topic, now: Moment) -> Stage {
  if topic.is_over(now) { :over } else if topic.has_begun(now) { :under_way } else { :to_come }
}

fn summary_of(id: Str, topic: Topic, now: Moment) -> TopicSummary {
  TopicSummary {
    id,
    title: topic.title,
    about: topic.about,
    stage: stage_of(topic, now),
    meetings: topic.meetings.map(meeting => seating_at(topic, meeting, now)),
    guests: topic.guests.size,
    offered: topic.offers.size,
  }
}

pub fn seating_at(topic: Topic, meeting: Meeting, now: Moment) -> Seating {
  Seating {
    date: meeting.date,
    has_begun: meeting.has_begun(now),
    members: meeting.coming.size,
    guests: topic.guests.size,
    offered: topic.offers.size,
    spare: meeting.free_chairs() - topic.guests.size - topic.offers.size,
  }
}
