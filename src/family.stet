// What a parent sees of their own children, and how they put one on the waiting list or take one
// off.
import calls { Edit }
import time { Date }
import server/backend { Now, Tx, User }
import ./access
import ./days_away
import ./model/child { Profile, Wait }
import ./model/stretch { Stretch }
import ./offering
import ./places { Clash, GuestPlace, clashes_of, places_of }
import ./attendance { Booking, booking_at }
import ./enrolling
import ./state { State }

// Anyone can create an account, so this keeps one of them from filling the list.
const max_children = 8

// A member's chair at each of a topic's meetings that's still to come.
pub data TopicBookings { key topic_id: Text, title: Text, bookings: List<Booking> }

// `position` counts from 1, for the child who'll be asked first.
pub data InLine { position: Int, line_size: Int, turns: Int, since: Date, passed_over: List<Clash> }

pub type OwnStanding = member(List<TopicBookings>) | waiting(InLine) | former

pub data OwnChild {
  key id: Text,
  profile: Profile,
  standing: OwnStanding,
  places: List<GuestPlace>,
  days_away: List<Stretch>,
}

export query children(user: User, db: State, now: Now) -> List<OwnChild> {
  access.own_children(db, user).filter_map(id => {
    standing: OwnStanding = match access.child(db, user, id).standing {
      :member => :member(bookings_by_topic(db, id, now))
      :waiting(wait) => :waiting(in_line(db, id, wait, now))
      :former => :former
    }

    // A child who has left is only shown while they finish a topic as its guest.
    guest_places =
      places_of(db, id, now).filter(it => standing is :waiting(_) or it.status is :confirmed)
    if standing is :former and guest_places.all(place => place.stage is :over) { return none }
    OwnChild {
      id,
      profile: access.profile(db, user, id),
      standing,
      places: guest_places,
      days_away: days_away.shown(db, id, now),
    }
  })
}

fn in_line(db: State, child_id: Str, wait: Wait, now: Moment) -> InLine {
  line = offering.waiting_line(db)
  at = line.find_where(it => it.child_id == child_id) else panic("a waiting child is in the line")
  since = db.circle.local(wait.since).date
  InLine {
    position: at + 1,
    line_size: line.size,
    turns: line[at].turns,
    since,
    passed_over: clashes_of(db, child_id, now),
  }
}

fn bookings_by_topic(db: State, child_id: Str, now: Moment) -> List<TopicBookings> {
  db.topics_by_date().filter_map(((topic_id, topic)) => {
    bookings = topic.meetings_to_come(now).filter_map(it => booking_at(topic, it, child_id, now))
    if bookings.is_empty() { return none }
    TopicBookings { topic_id, title: topic.title, bookings }
  })
}

export mutation join_waiting_list(
  user: User,
  edit db: State,
  edit tx: Tx,
  profile: Profile,
) -> Text {
  address = access.own_account(db, user).email
  is_new = enrolling.find(db, user, [address], profile.name) is none
  if is_new and access.own_children(db, user).size >= max_children {
    fail calls.invalid("You've added {max_children} children. To add another, ask the leader.")
  }

  id = enrolling.find_or_add(edit db, edit tx, user, [address], profile)
  enrolling.start_waiting(edit db, id, tx.now)
  id
}

export mutation leave_waiting_list(user: User, edit db: State, edit tx: Tx, child_id: Text) {
  if access.child(db, user, child_id).wait() is none {
    fail calls.invalid("That child is no longer on the waiting list.")
  }

  enrolling.remove(edit db, child_id, tx.now)
}

export mutation update(
  user: User,
  edit db: State,
  child_id: Text,
  change: Edit<Profile>,
) -> Profile {
  profile = change.over(access.profile(db, user, child_id))
  enrolling.correct(edit db, user, child_id, access.child(db, user, child_id).parents, profile)
}
