// What an edit to the topics has left alone. Loops say these as invariants, for the proofs in
// `State.rules`. None of it runs.
part of state

// Every topic has the same guests.
pub spec fn State.has_guests_of(self, earlier: State) -> Bool {
  every id: Text {
    if earlier.topics.row(id) is some(was) {
      @topics.row(id) is some(topic) and identical(topic.guests, was.guests)
    } else {
      @topics.row(id) is none
    }
  }
}

// The same, except that this child may have lost their places in the topics that haven't begun.
pub spec fn State.has_released(self, child_id: Str, earlier: State, now: Moment) -> Bool {
  every id: Text {
    if earlier.topics.row(id) is some(was) {
      @topics.row(id) is some(topic)
        and (every guest in was.guests {
          topic.guests.has(guest) or (guest == child_id and not was.has_begun(now))
        })
        and every guest in topic.guests { was.guests.has(guest) }
    } else {
      @topics.row(id) is none
    }
  }
}

// Whether, in each topic where this child was a guest, they still are, or are coming to each
// meeting that isn't on one of their days away.
pub spec fn State.has_kept_chairs(self, child_id: Str, earlier: State) -> Bool {
  every id: Text {
    if earlier.topics.row(id) is some(was) and was.guests.has(child_id) {
      @topics.row(id) is some(topic)
        and (topic.guests.has(child_id) or every meeting in topic.meetings {
          meeting.coming.has(child_id) or is_away_on(earlier.children, child_id, meeting.date)
        })
    }
  }
}

// No meeting that has begun has changed, nobody has answered or been made an offer, and any offer
// that has gone had a reason to.
pub spec fn State.has_only_made_room(self, earlier: State, now: Moment) -> Bool {
  @has_no_new_offers(earlier)
    and @has_kept_record(earlier, now)
    and fairness.has_withdrawn_fairly(self, earlier, now)
}

pub spec fn State.has_no_new_offers(self, earlier: State) -> Bool {
  every id: Text {
    if @topics.row(id) is some(topic) {
      every offer in topic.offers {
        earlier.topics.row(id) is some(was) and was.offers.has(offer)
      }
    }
  }
}

pub spec fn State.has_kept_record(self, earlier: State, now: Moment) -> Bool {
  every id: Text {
    if earlier.topics.row(id) is some(was) {
      @topics.row(id) is some(topic) and topic.has_kept_record(was, now)
    }
  }
}

// What `settle` does to the offers that there were: it only ends those that have run out, and adds
// none to a topic that's full. It changes a meeting only to seat its members.
pub spec fn State.has_kept_open_offers(self, earlier: State, now: Moment) -> Bool {
  every id: Text {
    if earlier.topics.row(id) is some(was) {
      @topics.row(id) is some(topic)
        and topic.has_only_seated(was)
        and (every offer in was.offers {
          topic.offers.has(offer) or topic.refusals.has(offer.child_id)
        })
        and if was.is_full()
            and not was.has_begun(now)
            and every offer in was.offers { now < offer.expires } {
              topic.offers == was.offers
            }
    }
  }
}

pub spec fn State.has_meetings_of(self, earlier: State) -> Bool {
  every id: Text {
    if earlier.topics.row(id) is some(was) {
      @topics.row(id) is some(topic)
        and (topic.title, topic.about) == (was.title, was.about)
        and identical(topic.meetings, was.meetings)
    } else {
      @topics.row(id) is none
    }
  }
}

pub spec fn State.has_only_reseated(self, child_id: Str, earlier: State) -> Bool {
  every id: Text {
    if earlier.topics.row(id) is some(was) {
      @topics.row(id) is some(topic) and topic.has_only_reseated(child_id, was)
    } else {
      @topics.row(id) is none
    }
  }
}

// Whether nothing has changed in the topics, except that this child has lost offers to someone who
// is ahead of them.
pub spec fn State.has_passed_on(self, child_id: Str, earlier: State) -> Bool {
  every id: Text {
    if earlier.topics.row(id) is some(was) {
      @topics.row(id) is some(topic)
        and identical(topic, Topic { ..was, offers: topic.offers })
        and (every offer in topic.offers { was.offers.has(offer) })
        and every offer in was.offers {
          topic.offers.has(offer)
            or (offer.child_id == child_id and fairness.is_overtaken(earlier, was, child_id))
        }
    } else {
      @topics.row(id) is none
    }
  }
}

pub spec fn State.has_backdated_nothing(self, earlier: State, now: Moment) -> Bool {
  every id: Text {
    if @topics.row(id) is some(topic) {
      every meeting in topic.meetings {
        now < meeting.starts
          or (earlier.topics.row(id) is some(was)
            and any it in was.meetings { identical(it, meeting) })
      }
    }
  }
}

// What holds once a meeting has been added or moved. Unless each of those mutations proves this as
// a step, the proofs in `State.rules` are too long a search.
pub spec fn State.has_fitted_in_a_meeting(self, earlier: State, now: Moment) -> Bool {
  @has_backdated_nothing(earlier, now)
    and @has_only_made_room(earlier, now)
    and (if earlier.is_valid(now) { @is_valid(now) })
    and if earlier.respects_days_away(now) { @respects_days_away(now) }
}

// What holds once a child's days away have changed. Each mutation that changes them proves this as
// a step, for the same reason. Claiming it of `days_away.replace` instead leaves a rule unproved.
pub spec fn State.has_followed_days_away(self, child_id: Str, earlier: State, now: Moment) -> Bool {
  @has_guests_of(earlier)
    and @has_no_new_offers(earlier)
    and @has_kept_record(earlier, now)
    and @has_released(child_id, earlier, now)
}

// Whether nobody but this child has a new refusal, and each guest who has gone gave their place
// back.
pub spec fn State.has_only_heard_from(self, child_id: Str, earlier: State) -> Bool {
  every id: Text {
    if earlier.topics.row(id) is some(was) {
      @topics.row(id) is some(topic)
        and (every other: Text {
          other == child_id or topic.refusals.get(other) == was.refusals.get(other)
        })
        and every guest in was.guests {
          topic.guests.has(guest) or topic.refusals.get(guest) == :gave_back
        }
    }
  }
}

// Whether it's still to come, has the room's chairs, and expects each member who isn't away that
// day.
pub spec fn State.is_new_meeting(self, meeting: Meeting, now: Moment) -> Bool {
  now < meeting.starts
    and meeting.chairs == @circle.chairs
    and meeting.chairless.is_empty()
    and every id: Text {
      is_away = is_away_on(@children, id, meeting.date)
      meeting.coming.has(id) == (is_member(@children, id) and not is_away)
        and meeting.away.has(id) == (is_member(@children, id) and is_away)
    }
}

// A loop that edits each topic once says these two, of the topics that are `left`.
pub spec fn State.has_yet_to_edit(self, left: [Text], start: State) -> Bool {
  every id in left { identical(@topics.row(id), start.topics.row(id)) }
}

pub spec fn State.is_valid_except(self, left: [Text], now: Moment) -> Bool {
  every id: Text {
    if @topics.row(id) is some(topic) and not left.has(id) {
      is_valid_topic(topic, @children, @circle.chairs, now)
    }
  }
}

pub spec fn State.respects_days_away_except(self, left: [Text], now: Moment) -> Bool {
  every id: Text {
    if @topics.row(id) is some(topic) and not left.has(id) {
      respects_days_away(topic, @children, now)
    }
  }
}
