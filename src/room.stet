// The circle's settings, which everyone may read and a leader changes.
import calls { Edit }
import time { TimeOfDay }
import tzdata
import server/backend { Staff, Tx, User }
import ./model/circle { Chairs, Circle, CircleName, DaysToAnswer, Place }
import ./state { State, is_valid_topic }

pub data Settings {
  name: CircleName,
  place: Place,
  chairs: Chairs,
  time: TimeOfDay,
  zone_name: Text?,
  days_to_answer: DaysToAnswer,
}

fn Settings.new(saved: Circle) -> Settings {
  Circle { is_set_up, name, place, chairs, time: usual_time, zone_name, days_to_answer } = saved
  chosen_zone = if is_set_up { some(zone_name) } else { none }
  Settings { name, place, chairs, time: usual_time, zone_name: chosen_zone, days_to_answer }
}

export query get(_user: User, db: State) -> Settings { Settings(db.circle) }

export query zone_names(_staff: Staff) -> List<Text> { tzdata.names() }

export mutation save(
  _staff: Staff,
  edit db: State,
  edit tx: Tx,
  change: Edit<Settings>,
) -> Settings {
  Settings { name, place, chairs, time: usual_time, zone_name, days_to_answer } =
    change.over(Settings(db.circle))
  if tzdata.load(zone_name else "") is none {
    fail calls.invalid("Choose a time zone from the list.", field: "zone_name")
  }

  member_count = db.member_ids().size
  if chairs < member_count {
    fail calls.invalid("There are {member_count} members, and each needs a chair.", field: "chairs")
  }

  updated = Circle {
    is_set_up: true,
    name,
    place,
    chairs,
    time: usual_time,
    zone_name: zone_name else "",
    days_to_answer,
  }

  db.circle = updated
  topic_ids = db.current_topic_ids(tx.now)
  for at, id in topic_ids {
    invariant db.has_guests_of(old db) and db.has_yet_to_edit(topic_ids[at..], old db)
    invariant db.has_only_made_room(old db, tx.now)
    invariant if (old db).is_valid(tx.now) { db.is_valid_except(topic_ids[at..], tx.now) }
    invariant if (old db).respects_days_away(tx.now) { db.respects_days_away(tx.now) }

    db.edit_topic(id, topic => {
      spec was = topic
      topic.follow_settings(updated, tx.now)
      prove if is_valid_topic(was, (old db).children, (old db).circle.chairs, tx.now) {
        is_valid_topic(topic, (old db).children, updated.chairs, tx.now)
      }
    })
  }

  Settings(updated)
}
