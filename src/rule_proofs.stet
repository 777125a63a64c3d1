// Lemmas for `State.rules`. A change goes from `before` to `edited` in its mutation, and from there
// to `after` as its offers are settled. These join the two halves once, for every mutation.
import ./fairness
import ./model/topic { Topic }
import ./rules
import ./state { State, is_away_on, is_waiting }

// Turns are counted from the whole State, so this says that noting the emails doesn't alter them.
pub proof fn stays_fair(edited: State, settled: State, after: State, now: Moment) {
  require identical(after, State {
    ..settled,
    member_order: after.member_order,
    offer_mail: after.offer_mail,
    reminders: after.reminders,
  })

  require fairness.has_offered_fairly(settled, edited, now)

  claim fairness.has_offered_fairly(after, edited, now)

  fairness.turns_follow_guests(after, settled)
}

pub proof fn keeps_refusals(before: State, edited: State, after: State, user_id: Str, now: Moment) {
  require after.has_guests_of(edited) and after.has_kept_record(edited, now)

  claim if edited.has_no_new_offers(before) and edited.has_kept_record(before, now) {
    rules.only_parents_turn_down(before, after, user_id, now)
      and rules.only_parents_ask_again(before, after, user_id)
  }

  claim every id: Text {
    if edited.has_released(id, before, now) and edited.has_kept_record(before, now) {
      rules.answers_leave_wait_alone(before, after)
    }
  }
}

// What follows for a parent who declines a place, gives one back or asks again.
pub proof fn keeps_answers(before: State, edited: State, after: State, user_id: Str, now: Moment) {
  require after.has_guests_of(edited) and after.has_kept_record(edited, now)

  claim every id: Text {
    if edited.has_only_heard_from(id, before)
        and edited.has_no_new_offers(before)
        and before.is_parent(user_id, id) {
      rules.only_parents_turn_down(before, after, user_id, now)
        and rules.only_parents_ask_again(before, after, user_id)
        and if edited.is_valid(now) { rules.places_end_for_a_reason(before, after) }
    }
  }
}

// What follows for a change that leaves the past alone, and takes at most one child's places.
pub proof fn keeps_places(before: State, edited: State, after: State, user_id: Str, now: Moment) {
  require after.has_guests_of(edited) and after.has_kept_record(edited, now)
  require identical(after.children, edited.children)

  claim if edited.has_kept_record(before, now) { rules.past_is_fixed(before, after, now) }
  claim if edited.has_backdated_nothing(before, now) {
    rules.nothing_is_backdated(before, after, now)
  } by {
    prove after.has_backdated_nothing(before, now)
  }

  claim every id: Text {
    if edited.has_released(id, before, now) and edited.has_kept_record(before, now) {
      rules.nothing_is_backdated(before, after, now)
        and rules.only_parents_accept(before, after, user_id, now)
        and rules.guests_keep_places(before, after, user_id, true, now)
        and (is_waiting(edited.children, id) or rules.places_end_for_a_reason(before, after))
    }
  } by {
    prove after.has_released(id, before, now)
  }
}

pub proof fn keeps_absences(before: State, edited: State, after: State, user_id: Str, now: Moment) {
  require after.has_guests_of(edited) and after.has_kept_open_offers(edited, now)

  claim if edited.has_meetings_of(before) { rules.only_own_absences(before, after, user_id) }
  claim every id: Text {
    if edited.has_only_reseated(id, before) and before.is_parent(user_id, id) {
      rules.only_own_absences(before, after, user_id)
    }
  }
}

pub proof fn keeps_offers(before: State, edited: State, after: State, now: Moment) {
  require after.has_guests_of(edited) and after.has_kept_record(edited, now)
  require after.has_kept_open_offers(edited, now) and identical(after.children, edited.children)

  claim if fairness.has_withdrawn_fairly(edited, before, now) {
    fairness.has_withdrawn_fairly(after, before, now)
  } by {
    fairness.turns_follow_guests(after, edited)
    prove every id: Text {
      if fairness.has_accepted_since(edited, before, id) {
        fairness.has_accepted_since(after, before, id)
      }
    }

    prove every was: Topic {
      every id: Text {
        if fairness.is_overtaken(edited, was, id) { fairness.is_overtaken(after, was, id) }
      }
    }
  }
}

pub proof fn follow_from_validity(before: State, edited: State, after: State, now: Moment) {
  require fairness.has_offered_fairly(after, edited, now)

  claim if after.is_valid(now) { rules.nobody_is_asked_twice(before, after) }
  claim if after.is_valid(now) { rules.members_come_first(after, now) }
  claim if after.is_valid(now) and rules.leavers_hold_nothing(before, after, now) returns holds {
    holds
  }

  if after.is_valid(now) {
    prove every id: Text {
      if after.topics.row(id) is some(topic) {
        every offer in topic.offers { is_waiting(after.children, offer.child_id) }
      }
    }
  }
}

pub proof fn follow_from_days_away(before: State, after: State, now: Moment) {
  claim if after.is_valid(now)
      and after.respects_days_away(now)
      and rules.absences_follow_days_away(before, after, now) returns holds {
    holds
  } by {
    prove every topic_id: Text {
      if after.topics.row(topic_id) is some(topic) {
        every it in topic.meetings {
          every id: Text {
            if now < it.starts and it.lists(id) {
              it.lists_once(id) and it.away.has(id) == is_away_on(after.children, id, it.date)
            }
          }
        }
      }
    }
  }

  claim if after.respects_days_away(now) and rules.no_offer_clashes(after, now) returns holds {
    holds
  }
}

// Accepting has two halves of its own: the child becomes a guest, and their other offers pass on.
pub proof fn accepting_keeps_offers(
  before: State,
  accepted: State,
  after: State,
  topic_id: Text,
  child_id: Text,
  now: Moment,
) {
  require after.has_passed_on(child_id, accepted) and identical(after.children, accepted.children)
  require accepted.topics.differs_only_at(before.topics, topic_id)
  require before.topics.row(topic_id) is some(was)
    and accepted.topics.row(topic_id) is some(topic)
    and identical(topic, Topic { ..was, guests: topic.guests, offers: topic.offers })
    and topic.guests.has(child_id)
    and (any offer in was.offers { offer.child_id == child_id })
    and (every offer in was.offers { topic.offers.has(offer) or offer.child_id == child_id })
    and every offer in topic.offers { was.offers.has(offer) }

  claim after.has_no_new_offers(before) and after.has_kept_record(before, now)
  claim if before.is_valid(now) { fairness.has_withdrawn_fairly(after, before, now) } by {
    fairness.turns_follow_guests(after, accepted)
    prove after.topics.row(topic_id) is some(it) and it.guests.has(child_id)
    prove fairness.has_accepted_since(after, before, child_id)
    prove every topic: Topic {
      if fairness.is_overtaken(accepted, topic, child_id) {
        fairness.is_overtaken(after, topic, child_id)
      }
    }
  }
}
