// The tests behind `State.rules`. Each compares the State before a change with the State after it.
import time { Date }
import ./model/child { Child }
import ./model/meeting { Meeting }
import ./model/topic { Offer, Topic }
import ./reminders
import ./state { State }

pub fn only_own_account(before: State, after: State, user_id: Str) -> Bool {
  after.accounts.all_changes(before.accounts, (id, _, _) => id == user_id)
}

pub fn wait_keeps_order(before: State, after: State) -> Bool {
  before.next_ticket <= after.next_ticket
    and after.children.all_changes(before.children, (id, old_child, new_child) => {
      wait = new_child?.wait() else return true
      if old_child?.wait() is some(earlier) { return wait == earlier }
      before.next_ticket <= wait.ticket < after.next_ticket
        and after.children.all_changes(before.children, (other_id, _, other) => {
          other_id == id or other?.wait()?.ticket != wait.ticket
        })
    })
}

// `wait_keeps_order` lets a child leave the list, so it wouldn't notice an answer that did that.
pub fn answers_leave_wait_alone(before: State, after: State) -> Bool {
  after.children.all_changes(before.children, (_, was, child) => was?.wait() == child?.wait())
    or after.topics.all_changes(before.topics, (_, old_topic, new_topic) => {
      (some(earlier), some(topic)) = (old_topic, new_topic) else return true
      topic.guests.all(id => earlier.guests.has(id))
        and topic.refusals.all(
          (id, refusal) => refusal is :no_answer or earlier.refusals.get(id) == refusal
        )
    })
}

pub fn leavers_hold_nothing(before: State, after: State, now: Moment) -> Bool {
  after.children.all_changes(before.children, (id, old_child, new_child) => {
    if old_child?.wait() is none or new_child?.wait() is not none { return true }
    after.topics.all().values().all(topic => {
      topic.offers.all(offer => offer.child_id != id)
        and not (topic.guests.has(id) and is_to_come(topic, now))
    })
  })
}

// Such a change can't make a member, or remove one, or give a child to someone else.
pub fn only_own_waiting_children(before: State, after: State, user_id: Str) -> Bool {
  after.children.all_changes(before.children, (id, old_child, new_child) => {
    child = new_child else return false
    if is_upgrade(before, user_id)
        and old_child is some(was)
        and has_only_adopted(before, id, was, child) {
      return true
    }

    account = before.accounts.get(user_id) else return false
    earlier =
      old_child else return child.parents == [account.email] and child.standing is not :member
    earlier.parents.has(account.email)
      and earlier.parents == child.parents
      and (earlier.standing is :member) == (child.standing is :member)
  })
}

// A job has no caller either. But only an earlier release leaves a topic with no reminder, and any
// change gives it one, so this is just the change that the server makes as it starts on that data.
fn is_upgrade(before: State, user_id: Str) -> Bool {
  claim result == (user_id == "" and not reminders.covers_every_topic(before))

  user_id == "" and before.topics.all().keys().any(id => not before.reminders.has(id))
}

// The upgrade makes days away of the absences that an earlier release saved.
fn has_only_adopted(db: State, id: Str, was: Child, child: Child) -> Bool {
  claim if (child.parents, child.standing) == (was.parents, was.standing) and every date: Date {
    child.days_away.has(date) == was.days_away.has(date)
      or (child.days_away.has(date) and any topic_id: Text {
        db.topics.row(topic_id) is some(topic)
          and any it in topic.meetings { it.date == date and it.away.has(id) }
      })
  } {
    result
  }

  (child.parents, child.standing) == (was.parents, was.standing)
    and was.days_away.all(date => child.days_away.has(date))
    and child.days_away.all(date => {
      was.days_away.has(date)
        or db.topics.all()
          .values()
          .any(topic => topic.meetings.any(it => it.date == date and it.away.has(id)))
    })
}

pub fn days_away_go_with_the_lists(before: State, after: State) -> Bool {
  after.children.all_changes(before.children, (_, old_child, new_child) => {
    (some(earlier), some(child)) = (old_child, new_child) else return true
    if child.standing == earlier.standing { return true }
    if child.standing is :former {
      child.days_away.is_empty()
    } else {
      child.days_away == earlier.days_away
    }
  })
}

pub fn only_own_details(before: State, after: State, user_id: Str) -> Bool {
  after.details.all_changes(before.details, (id, _, _) => after.is_parent(user_id, id))
}

// ## Meetings

pub fn only_own_absences(before: State, after: State, user_id: Str) -> Bool {
  after.topics.all_changes(before.topics, (_, old_topic, new_topic) => {
    (some(earlier), some(topic)) = (old_topic, new_topic) else return false
    is_same_for_other_families(before, user_id, earlier, topic)
  })
}

fn is_same_for_other_families(db: State, user_id: Str, earlier: Topic, topic: Topic) -> Bool {
  claim if topic.has_only_seated(earlier) { result }
  claim every id: Text {
    every edited: Topic {
      if edited.has_only_reseated(id, earlier)
          and topic.has_only_seated(edited)
          and db.is_parent(user_id, id) {
        result
      }
    }
  }

  if (topic.title, topic.about, topic.meetings.size)
      != (earlier.title, earlier.about, earlier.meetings.size) {
    return false
  }

  for at, meeting in topic.meetings {
    was = earlier.meetings[at]
    if (meeting.date, meeting.starts, meeting.chairs) != (was.date, was.starts, was.chairs)
        or not has_kept_other_chairs(db, user_id, was, meeting)
        or not has_same_other_children(db, user_id, was.away, meeting.away) {
      return false
    }
  }

  true
}

// Another family's member can be given the chair that they lacked, but can't lose one.
fn has_kept_other_chairs(db: State, user_id: Str, was: Meeting, meeting: Meeting) -> Bool {
  was.coming.all(id => meeting.coming.has(id) or db.is_parent(user_id, id))
    and meeting.coming.all(id => {
      was.coming.has(id) or was.chairless.has(id) or db.is_parent(user_id, id)
    })
}

fn has_same_other_children(db: State, user_id: Str, was: Set<Text>, ids: Set<Text>) -> Bool {
  was.all(id => ids.has(id) or db.is_parent(user_id, id))
    and ids.all(id => was.has(id) or db.is_parent(user_id, id))
}

pub fn past_is_fixed(before: State, after: State, now: Moment) -> Bool {
  after.topics.all_changes(before.topics, (_, old_topic, new_topic) => {
    earlier = old_topic else return true
    earlier.meetings.all(meeting => {
      now < meeting.starts or (new_topic is some(topic) and topic.meetings.has(meeting))
    })
  })
}

// The other rules let an offer end, and an absence stand, once a meeting has begun.
pub fn nothing_is_backdated(before: State, after: State, now: Moment) -> Bool {
  after.topics.all_changes(before.topics, (_, old_topic, new_topic) => {
    topic = new_topic else return true
    topic.meetings.all(meeting => {
      now < meeting.starts or (old_topic is some(earlier) and earlier.meetings.has(meeting))
    })
  })
}

// A new member or a new chair affects every topic, so then this looks at them all.
pub fn meetings_match_circle(before: State, after: State, now: Moment) -> Bool {
  if after.circle != before.circle or after.member_ids() != before.member_ids() {
    return after.topics.all().values().all(topic => matches_circle(after, topic, now))
  }

  after.topics.all_changes(before.topics, (_, _, new_topic) => {
    matches_circle(after, new_topic else return true, now)
  })
}

fn matches_circle(db: State, topic: Topic, now: Moment) -> Bool {
  members = Set.of(db.member_ids()).difference(topic.guests)
  topic.meetings.filter(meeting => now < meeting.starts).all(meeting => {
    listed = meeting.coming.keys() + meeting.away.keys() + meeting.chairless
    meeting.chairs == db.circle.chairs and listed.size == members.size and Set.of(listed) == members
  })
}

pub fn members_come_first(after: State, now: Moment) -> Bool {
  after.topics.all().values().all(topic => {
    topic.meetings.all(it => {
      it.starts <= now
        or it.chairless.is_empty()
        or (topic.offers.is_empty() and it.coming.size + topic.guests.size == it.chairs)
    })
  })
}

pub fn members_keep_order(before: State, after: State) -> Bool {
  after.member_order.starts_with(before.member_order.filter(id => after.is_member(id)))
}

// A change can break this in a topic's row or in a child's, so this looks at those that changed.
pub fn absences_follow_days_away(before: State, after: State, now: Moment) -> Bool {
  after.topics.all_changes(before.topics, (_, _, new_topic) => {
    topic = new_topic else return true
    topic.meetings.all(it => {
      it.starts <= now
        or (it.away.all(id => is_away(after, id, it.date))
          and it.coming.all(id => not is_away(after, id, it.date))
          and it.chairless.all(id => not is_away(after, id, it.date)))
    })
  })
    and after.children.all_changes(before.children, (id, _, new_child) => {
      child = new_child else return true
      child.standing is not :member or after.topics.all().values().all(topic => {
        topic.meetings.all(it => {
          it.starts <= now or not it.lists(id) or it.away.has(id) == child.days_away.has(it.date)
        })
      })
    })
}

fn is_away(db: State, child_id: Str, date: Date) -> Bool {
  db.children.read(child_id, child => child.days_away.has(date)) == true
}

// ## Guests and offers
// These are written from NOTES.md, and count and compare for themselves, so that a slip in the code
// that makes offers isn't also a slip here.

pub fn only_parents_accept(before: State, after: State, user_id: Str, now: Moment) -> Bool {
  after.topics.all_changes(before.topics, (_, old_topic, new_topic) => {
    topic = new_topic else return true
    earlier = old_topic else return topic.guests.is_empty()
    topic.guests.all(id => {
      earlier.guests.has(id) or (before.is_parent(user_id, id) and is_on_offer(earlier, id, now))
    })
  })
}

// An offer that has run out is recorded as unanswered in the next change, whoever makes that.
pub fn only_parents_turn_down(before: State, after: State, user_id: Str, now: Moment) -> Bool {
  after.topics.all_changes(before.topics, (_, old_topic, new_topic) => {
    (some(earlier), some(topic)) = (old_topic, new_topic) else return true
    topic.refusals.all((id, refusal) => {
      earlier.refusals.get(id) == refusal
        or before.is_parent(user_id, id)
        or (refusal is :no_answer
          and earlier.offers.any(it => it.child_id == id and has_run_out(it, topic, now)))
    })
  })
}

fn has_run_out(offer: Offer, topic: Topic, now: Moment) -> Bool {
  offer.expires <= now or not is_to_come(topic, now)
}

pub fn only_parents_ask_again(before: State, after: State, user_id: Str) -> Bool {
  after.topics.all_changes(before.topics, (_, old_topic, new_topic) => {
    (some(earlier), some(topic)) = (old_topic, new_topic) else return true
    earlier.refusals.all((id, _) => topic.refusals.has(id) or before.is_parent(user_id, id))
  })
}

pub fn nobody_is_asked_twice(before: State, after: State) -> Bool {
  after.topics.all_changes(before.topics, (_, _, new_topic) => {
    topic = new_topic else return true
    topic.offers.all(offer => {
      id = offer.child_id
      topic.offers.count(it => it.child_id == id) == 1
        and not (topic.guests.has(id) or topic.refusals.has(id))
    }) and topic.guests.all(id => not topic.refusals.has(id))
  })
}

fn is_on_offer(topic: Topic, child_id: Str, now: Moment) -> Bool {
  is_to_come(topic, now) and topic.offers.any(it => it.child_id == child_id and now < it.expires)
}

pub fn guests_keep_places(
  before: State,
  after: State,
  user_id: Str,
  is_leader: Bool,
  now: Moment,
) -> Bool {
  after.topics.all_changes(before.topics, (_, old_topic, new_topic) => {
    earlier = old_topic else return true
    earlier.guests.all(id => {
      (new_topic is some(topic) and topic.guests.has(id))
        or (is_to_come(earlier, now) and (is_leader or before.is_parent(user_id, id)))
    })
  })
}

// `guests_keep_places` trusts a leader, and a guest's own parent. But either can also take back a
// member's absence, and that mustn't cost the guest their place.
pub fn places_end_for_a_reason(before: State, after: State) -> Bool {
  after.topics.all_changes(before.topics, (_, old_topic, new_topic) => {
    (some(earlier), some(topic)) = (old_topic, new_topic) else return true
    earlier.guests.all(id => {
      topic.guests.has(id) or topic.refusals.get(id) == :gave_back or not is_waiting(after, id)
    })
  })
}

fn is_waiting(db: State, child_id: Str) -> Bool { db.children.get(child_id)?.wait() is not none }

pub fn no_offer_clashes(after: State, now: Moment) -> Bool {
  after.topics.all().values().all(topic => {
    not is_to_come(topic, now)
      or topic.offers.all(offer => not clashes(after, topic, offer.child_id))
  })
}

pub fn offers_are_fair(before: State, after: State, now: Moment) -> Bool {
  after.topics.all_changes(before.topics, (_, old_topic, new_topic) => {
    topic = new_topic else return true
    made = topic.offers.filter(it => not (old_topic is some(earlier) and earlier.offers.has(it)))
    if made.is_empty() { return true }
    guests = guest_lists(after)
    others = left_to_ask(after, topic).map(id => rank(after, guests, id))
    is_to_come(topic, now) and made.all(offer => {
      chosen = rank(after, guests, offer.child_id) else return false
      others.all(it => it is some(other) and chosen < other)
    })
  })
}

// An offer whose deadline has changed counts as withdrawn. The rules above say who may answer one,
// and when it counts as unanswered.
pub fn offers_end_for_a_reason(before: State, after: State, now: Moment) -> Bool {
  after.topics.all_changes(before.topics, (_, old_topic, new_topic) => {
    (some(earlier), some(topic)) = (old_topic, new_topic) else return true
    earlier.offers.all(offer => {
      id = offer.child_id
      topic.offers.has(offer)
        or topic.guests.has(id)
        or topic.refusals.has(id)
        or not is_waiting(after, id)
        or not is_to_come(topic, now)
        or clashes(after, topic, id)
        or (is_full(topic) and topic.offers.all(kept => is_older(earlier, kept, offer)))
        or (has_just_accepted(before, after, id) and is_overtaken(after, earlier, id))
    })
  })
}

fn is_older(topic: Topic, offer: Offer, other: Offer) -> Bool {
  topic.offers.find(offer) is some(at) and topic.offers[at + 1..].has(other)
}

fn has_just_accepted(before: State, after: State, child_id: Str) -> Bool {
  not after.topics.all_changes(before.topics, (_, was, topic) => {
    was?.guests.has(child_id) == true or topic?.guests.has(child_id) != true
  })
}

// Whether someone who is left to ask is ahead of this child.
fn is_overtaken(db: State, topic: Topic, child_id: Str) -> Bool {
  guests = guest_lists(db)
  own = rank(db, guests, child_id) else return false
  left_to_ask(db, topic).any(id => rank(db, guests, id) is some(other) and other < own)
}

pub fn no_place_goes_unoffered(after: State, now: Moment) -> Bool {
  after.topics.all().values().all(topic => {
    not is_to_come(topic, now) or is_full(topic) or left_to_ask(after, topic).is_empty()
  })
}

pub fn emails_keep_their_time(before: State, after: State, now: Moment) -> Bool {
  after.offer_mail.all_changes(before.offer_mail, (_, old_mail, new_mail) => {
    mail = new_mail else return false
    due = old_mail?.due else return true
    due <= now or mail.due == due
  })
}

pub fn reminders_go_once(before: State, after: State, now: Moment) -> Bool {
  after.reminders.all_changes(before.reminders, (_, old_reminder, new_reminder) => {
    reminder = new_reminder else return false
    earlier = old_reminder else return true
    earlier.due is some(due) and (now < due or reminder.due is none)
  })
}

fn is_full(topic: Topic) -> Bool {
  topic.meetings.any(it => it.coming.size + topic.guests.size + topic.offers.size == it.chairs)
}

fn is_to_come(topic: Topic, now: Moment) -> Bool { topic.meetings.all(it => now < it.starts) }

// A waiting child's turns and ticket. The code gets turns from an index, so this counts them in the
// topics themselves.
fn rank(db: State, guests: [Set<Text>], child_id: Str) -> (Int, Int)? {
  wait = try db.children.get(child_id)?.wait()
  (guests.count(ids => ids.has(child_id)), wait.ticket)
}

fn guest_lists(db: State) -> List<Set<Text>> {
  db.topics.all().map(row => row.read(topic => copy topic.guests))
}

fn clashes(db: State, topic: Topic, child_id: Str) -> Bool {
  db.children.read(child_id, child => topic.meetings.any(it => child.days_away.has(it.date)))
    == true
}

fn left_to_ask(db: State, topic: Topic) -> List<Text> {
  db.children.all().keys().filter(id => {
    is_waiting(db, id)
      and not topic.guests.has(id)
      and not topic.refusals.has(id)
      and topic.offers.all(offer => offer.child_id != id)
      and not clashes(db, topic, id)
  })
}
