// The words that claims use about a topic, and about how it has changed. None of it runs.
part of topic

// Whether each child has at most one offer, place or refusal.
pub spec fn Topic.asks_once(self) -> Bool {
  @offers.all_distinct(offer => offer.child_id)
    and (every offer in @offers {
      not @guests.has(offer.child_id) and not @refusals.has(offer.child_id)
    })
    and every guest in @guests { not @refusals.has(guest) }
}

// Whether the meetings are in order, and none is on that date.
pub spec fn can_add_date(meetings: [Meeting], date: Date) -> Bool {
  are_in_order(meetings) and every meeting in meetings { meeting.date != date }
}

// Whether some meeting has no spare chair.
pub spec fn Topic.is_full(self) -> Bool {
  any meeting in @meetings {
    meeting.coming.size + @guests.size + @offers.size == meeting.chairs
  }
}

// Whether each meeting to come is full, if one of its members has no chair yet.
pub spec fn Topic.wastes_no_chair(self, now: Moment) -> Bool {
  every meeting in @meetings {
    if now < meeting.starts and not meeting.chairless.is_empty() {
      meeting.coming.size + @guests.size + @offers.size == meeting.chairs
    }
  }
}

// Whether nothing is on offer, if a member has no chair yet at a meeting to come.
pub spec fn Topic.offers_no_members_chair(self, now: Moment) -> Bool {
  @offers.is_empty()
    or every meeting in @meetings { meeting.starts <= now or meeting.chairless.is_empty() }
}

pub spec fn Topic.is_older(self, offer: Offer, other: Offer) -> Bool {
  any at in 0..@offers.size {
    any older in 0..at { @offers[older] == offer and @offers[at] == other }
  }
}

// Whether an offer that `was` had can't be kept, since open offers that are older than it now have
// the last chairs.
pub spec fn Topic.has_crowded_out(self, offer: Offer, was: Topic, now: Moment) -> Bool {
  @is_full() and every kept in @offers { was.is_older(kept, offer) and now < kept.expires }
}

// Whether each offer that `was` had is still open, or has been noted as unanswered or crowded out.
pub spec fn Topic.has_only_made_room(self, was: Topic, now: Moment) -> Bool {
  every offer in was.offers {
    @offers.has(offer) or @refusals.has(offer.child_id) or @has_crowded_out(offer, was, now)
  }
}

// Whether each offer that `was` didn't have is for a child who was left to ask, and nobody who
// still is has fewer turns, or as many and a longer wait.
pub spec fn Topic.has_offered_in_order(self, line: [Candidate], was: Topic) -> Bool {
  every offer in @offers {
    was.offers.has(offer) or any chosen in line {
      chosen.child_id == offer.child_id
        and was.is_left_to_ask(chosen)
        and every other in line { not (@is_left_to_ask(other) and other.is_ahead_of(chosen)) }
    }
  }
}

pub spec fn Topic.has_offers_in_order_of(self, was: Topic) -> Bool {
  every at in 0..@offers.size {
    every older in 0..at { was.is_older(@offers[older], @offers[at]) }
  }
}

// What holds of any edit that isn't a parent's answer: the meetings that have begun are the same,
// and so are the refusals, apart from noting an offer that has run out.
pub spec fn Topic.has_kept_record(self, was: Topic, now: Moment) -> Bool {
  (every meeting in was.meetings {
    now < meeting.starts or any it in @meetings { identical(it, meeting) }
  })
    and (every meeting in @meetings {
      now < meeting.starts or any it in was.meetings { identical(it, meeting) }
    })
    and @has_begun(now) == was.has_begun(now)
    and every id: Text {
      @refusals.get(id) == was.refusals.get(id)
        or (@refusals.get(id) == :no_answer and any offer in was.offers {
          offer.child_id == id and (offer.expires <= now or @has_begun(now))
        })
    }
}

// Whether the topic's description and its meetings are as they were, apart from this child's chair.
pub spec fn Topic.has_only_reseated(self, child_id: Str, was: Topic) -> Bool {
  (@title, @about, @meetings.size) == (was.title, was.about, was.meetings.size)
    and every at, meeting in @meetings { meeting.differs_only_for(was.meetings[at], child_id) }
}

// Whether they're as they were, except that members who had no chair may be coming.
pub spec fn Topic.has_only_seated(self, was: Topic) -> Bool {
  (@title, @about, @meetings.size) == (was.title, was.about, was.meetings.size)
    and every at, meeting in @meetings { meeting.has_only_seated(was.meetings[at]) }
}

// What adding a meeting and moving one have in common. The topic meets on its date and keeps its
// guests, and an offer only goes if it has run out, has no chair left, or is for one of `away_ids`.
pub spec fn Topic.has_fitted_in(
  self,
  meeting: Meeting,
  away_ids: Set<Text>,
  was: Topic,
  now: Moment,
) -> Bool {
  identical(@guests, was.guests)
    and (any it in @meetings { it.date == meeting.date })
    and (every offer in was.offers {
      @offers.has(offer)
        or @refusals.has(offer.child_id)
        or @has_crowded_out(offer, was, now)
        or away_ids.has(offer.child_id)
    })
    and (every offer in @offers { was.offers.has(offer) and not away_ids.has(offer.child_id) })
    and (if now < meeting.starts { @has_kept_record(was, now) })
    and (if was.asks_once() { @asks_once() })
    and if can_add_date(was.meetings, meeting.date) { are_in_order(@meetings) }
}

// Whether each meeting is one that `was` had, or else this one without the topic's guests.
pub spec fn Topic.has_only_added(self, meeting: Meeting, was: Topic) -> Bool {
  every it in @meetings {
    (any kept in was.meetings { identical(it, kept) })
      or ((it.date, it.starts, it.chairs) == (meeting.date, meeting.starts, meeting.chairs)
        and it.chairless == meeting.chairless
        and every id: Text {
          it.coming.has(id) == (meeting.coming.has(id) and not @guests.has(id))
            and it.away.has(id) == (meeting.away.has(id) and not @guests.has(id))
        })
  }
}

// Whether each meeting is one that `was` had, or else this one without the topic's guests, at which
// a member only lacks a chair if they did on `date`, or were away while another did.
pub spec fn Topic.has_only_moved(
  self,
  date: Date,
  meeting: Meeting,
  was: Topic,
  now: Moment,
) -> Bool {
  every it in @meetings {
    (any kept in was.meetings { identical(it, kept) })
      or ((it.date, it.starts, it.chairs) == (meeting.date, meeting.starts, meeting.chairs)
        and (every id in it.chairless {
          any left in was.meetings {
            left.date == date
              and now < left.starts
              and (left.chairless.has(id) or (left.away.has(id) and not left.chairless.is_empty()))
          }
        })
        and every id: Text {
          (it.coming.has(id) or it.chairless.has(id))
              == (meeting.coming.has(id) and not @guests.has(id))
            and not (it.coming.has(id) and it.chairless.has(id))
            and it.away.has(id) == (meeting.away.has(id) and not @guests.has(id))
        })
  }
}
