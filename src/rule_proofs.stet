// Lemmas for `State.rules`. A change goes from `before` to `edited` in its mutation, and from there
// to `after` as its offers are settled. These join the two halves once, for every mutation.
import ./fairness
import ./rules
import ./state { State, is_waiting }

pub proof fn settling_keeps_rules(
  before: State,
  edited: State,
  after: State,
  user_id: Str,
  now: Moment,
) {
  require after.has_guests_of(edited)
    and after.has_kept_record(edited, now)
    and fairness.has_offered_fairly(after, edited, now)

  claim if edited.has_no_new_offers(before) and edited.has_kept_record(before, now) {
    rules.only_parents_pass(before, after, user_id, now)
  }

  claim if after.is_valid(now) {
    every id: Text {
      if after.topics.row(id) is some(topic) {
        every offer in topic.offers { is_waiting(after.children, offer.child_id) }
      }
    }
  }

  claim if after.is_valid(now) and rules.leavers_hold_nothing(before, after, now) returns holds {
    holds
  }

  claim if after.is_valid(now) { rules.nobody_is_asked_twice(before, after) }
}
