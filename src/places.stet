// A waiting child's guest places, and how their parent answers an offer.
import calls { Seen }
import time { Date }
import zone { LocalTime }
import server/backend { Tx, User }
import ./access
import ./model/topic { Refusal, Topic }
import ./offering
import ./rule_proofs
import ./schedule { Stage, stage_of }
import ./state { State }

// What a parent agrees to. If the dates change while they're deciding, they're asked again.
pub data Invitation { topic_id: Text, child_id: Text, dates: List<Date> }

pub data Deadline { date: Date, time: time.TimeOfDay }

pub type PlaceStatus = offered(Deadline) | confirmed | passed(Refusal)

pub data GuestPlace {
  key topic_id: Text,
  title: Text,
  about: Text,
  stage: Stage,
  invitation: Invitation,
  status: PlaceStatus,
  missed: List<Date>,  // the meetings to come at which a confirmed guest is away
}

// A topic that a waiting child is passed over for, since they're away on these of its dates.
pub data Clash { key topic_id: Text, title: Text, dates: List<Date> }

pub fn clashes_of(db: State, child_id: Str, now: Moment) -> List<Clash> {
  days_away = db.days_away(child_id)
  if days_away.is_empty() { return [] }
  db.topics_by_date().filter_map(((topic_id, topic)) => {
    dates = try topic.clashing_dates(child_id, days_away, now)
    Clash { topic_id, title: topic.title, dates }
  })
}

// A place that the child turned down, or didn't answer, is left out once its topic has begun.
pub fn places_of(db: State, child_id: Str, now: Moment) -> List<GuestPlace> {
  db.topics_by_date().filter_map(((topic_id, topic)) => {
    status = try status_in(db, topic, child_id)
    if status is not :confirmed and topic.has_begun(now) { return none }
    GuestPlace {
      topic_id,
      title: topic.title,
      about: topic.about,
      stage: stage_of(topic, now),
      invitation: invitation_to(topic_id, topic, child_id),
      status,
      missed: if status is :confirmed {
        topic.dates_among(db.days_away(child_id), now)
      } else {
        []
      },
    }
  })
}

// None if the child hasn't been asked.
pub fn status_in(db: State, topic: Topic, child_id: Str) -> PlaceStatus? {
  if topic.guests.has(child_id) { return :confirmed }
  offer = topic.offer_to(child_id) else return :passed(try topic.refusals.get(child_id))
  LocalTime { date, time: of_day } = db.circle.local(topic.deadline(offer))
  :offered(Deadline { date, time: of_day })
}

fn invitation_to(topic_id: Str, topic: Topic, child_id: Str) -> Invitation {
  Invitation { topic_id, child_id, dates: topic.meetings.map(meeting => meeting.date) }
}

export mutation accept(user: User, edit db: State, edit tx: Tx, seen: Seen<Invitation>) {
  Invitation { topic_id, child_id, .. } = seen.value
  access.check_parent(db, user, child_id)
  var topic = db.topic(topic_id)
  topic.accept(child_id, tx.now)
  seen.check_unchanged(
    invitation_to(topic_id, topic, child_id),
    message: "The dates of {topic.title} have changed. Look them over, and answer again.",
  )

  db.topics.put(topic_id, topic)
  spec accepted = db
  prove if (old db).is_valid(tx.now) { db.is_valid(tx.now) }
  offering.pass_on_other_offers(edit db, child_id, tx.now)
  proof rule_proofs.accepting_keeps_offers(old db, accepted, db, topic_id, child_id, tx.now)
}

export mutation decline(user: User, edit db: State, edit tx: Tx, topic_id: Text, child_id: Text) {
  access.check_parent(db, user, child_id)
  db.edit_topic(topic_id, topic => topic.decline(child_id, tx.now))

  // Without this step, the proof in `State.rules` is too long a search.
  prove db.has_no_new_offers(old db) and db.has_only_heard_from(child_id, old db)
}

export mutation give_back(user: User, edit db: State, edit tx: Tx, topic_id: Text, child_id: Text) {
  access.check_parent(db, user, child_id)
  db.edit_topic(topic_id, topic => topic.give_back(child_id, tx.now))

  // Without these steps, the proofs in `State.rules` are too long a search.
  prove db.has_no_new_offers(old db) and db.has_only_heard_from(child_id, old db)
  prove if (old db).is_valid(tx.now) { db.is_valid(tx.now) }
}

export mutation ask_again(user: User, edit db: State, edit tx: Tx, topic_id: Text, child_id: Text) {
  access.check_parent(db, user, child_id)
  db.edit_topic(topic_id, topic => topic.ask_again(child_id, tx.now))

  // Without this step, the proof in `State.rules` is too long a search.
  prove db.has_no_new_offers(old db) and db.has_only_heard_from(child_id, old db)
}
