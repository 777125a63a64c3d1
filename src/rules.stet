// The tests behind `State.rules`. Each compares the State before a change with the State after it.
import ./model/meeting { Meeting }
import ./model/topic { Topic }
import ./state { State }

pub fn only_own_account(before: State, after: State, user_id: Str) -> Bool {
  after.accounts.all_changes(before.accounts, (id, _, _) => id == user_id)
}

pub fn wait_keeps_order(before: State, after: State) -> Bool {
  before.next_ticket <= after.next_ticket
    and after.children.all_changes(before.children, (_, old_child, new_child) => {
      wait = new_child?.wait() else return true
      if old_child?.wait() is some(earlier) { return wait == earlier }
      before.next_ticket <= wait.ticket < after.next_ticket
    })
}

// Such a change can't make a member, or remove one, or give a child to someone else.
pub fn only_own_waiting_children(before: State, after: State, user_id: Str) -> Bool {
  after.children.all_changes(before.children, (_, old_child, new_child) => {
    account = before.accounts.get(user_id) else return false
    child = new_child else return false
    if child.standing is :member { return false }
    earlier = old_child else return child.parents == [account.email]
    earlier.parents.has(account.email)
      and earlier.parents == child.parents
      and earlier.standing is not :member
  })
}

pub fn only_own_details(before: State, after: State, user_id: Str) -> Bool {
  after.details.all_changes(before.details, (id, _, _) => after.is_parent(user_id, id))
}

// ## Meetings

pub fn only_own_absences(before: State, after: State, user_id: Str) -> Bool {
  after.topics.all_changes(before.topics, (_, old_topic, new_topic) => {
    (some(earlier), some(topic)) = (old_topic, new_topic) else return false
    (topic.title, topic.about, topic.meetings.size)
        == (earlier.title, earlier.about, earlier.meetings.size)
      and topic.meetings.all(meeting => {
        theirs = without_children_of(before, user_id, meeting)
        earlier.meetings.any(it => without_children_of(before, user_id, it) == theirs)
      })
  })
}

fn without_children_of(db: State, user_id: Str, meeting: Meeting) -> Meeting {
  Meeting {
    ..meeting,
    coming: meeting.coming.filter(id => not db.is_parent(user_id, id)),
    away: meeting.away.filter(id => not db.is_parent(user_id, id)),
  }
}

pub fn past_is_fixed(before: State, after: State, now: Moment) -> Bool {
  after.topics.all_changes(before.topics, (_, old_topic, new_topic) => {
    earlier = old_topic else return true
    earlier.meetings.all(meeting => {
      now < meeting.starts or (new_topic is some(topic) and topic.meetings.has(meeting))
    })
  })
}

// A new member or a new chair affects every topic, so then this looks at them all.
pub fn meetings_match_circle(before: State, after: State, now: Moment) -> Bool {
  if after.circle != before.circle or after.member_ids() != before.member_ids() {
    return after.topics.all().values().all(topic => matches_circle(after, topic, now))
  }

  after.topics.all_changes(before.topics, (_, _, new_topic) => {
    matches_circle(after, new_topic else return true, now)
  })
}

fn matches_circle(db: State, topic: Topic, now: Moment) -> Bool {
  members = Set.of(db.member_ids()).difference(topic.guests)
  topic.meetings.filter(meeting => now < meeting.starts).all(meeting => {
    meeting.chairs == db.circle.chairs
      and not meeting.coming.has_any(meeting.away)
      and meeting.coming.union(meeting.away) == members
  })
}
