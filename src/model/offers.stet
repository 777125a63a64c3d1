// Offering a topic's spare chairs, and what becomes of each offer.
part of topic

// How many more guests could follow the whole topic.
pub fn Topic.spare_places(self) -> Size {
  claim (result > 0) == every meeting in @meetings {
    meeting.coming.size + @guests.size + @offers.size < meeting.chairs
  }

  fewest_free = @meetings.map(meeting => meeting.free_chairs()).min() else never
  fewest_free - @guests.size - @offers.size
}

pub fn Topic.offer_to(self, child_id: Str) -> read Offer? {
  @offers.first_where(offer => offer.child_id == child_id)
}

// The children who hold a chair at every meeting: the guests, and then those with open offers.
pub fn Topic.holders(self) -> List<Text> {
  @guests.keys() + @offers.map(offer => copy offer.child_id)
}

pub fn Topic.has_asked(self, child_id: Str) -> Bool {
  @guests.has(child_id) or @refusals.has(child_id) or @offers.any(it => it.child_id == child_id)
}

// A child who is away on one of the topic's dates is passed over.
pub fn Topic.is_left_to_ask(self, child: Candidate) -> Bool {
  not @has_asked(child.child_id) and not @meets_on(child.days_away)
}

// An offer ends early if its topic begins first.
pub fn Topic.deadline(self, offer: Offer) -> Moment {
  claim every now: Moment {
    (now < result) == (now < offer.expires and not @has_begun(now))
  }

  min(offer.expires, @meetings.map(meeting => meeting.starts).min() else never)
}

// The child who would be offered the next spare place.
pub fn Topic.next_to_ask(self, line: [Candidate]) -> Candidate? {
  claim if result is some(next) {
    line.has(next)
      and @is_left_to_ask(next)
      and every other in line { not (@is_left_to_ask(other) and other.is_ahead_of(next)) }
  } else {
    every other in line { not @is_left_to_ask(other) }
  }

  copy line.filter(it => @is_left_to_ask(it)).min_by(it => (it.turns, it.ticket))
}

// allow(slow-guard): see Topic.
pub fn Topic.make_offers(edit self, line: [Candidate], now: Moment, expires: Moment) {
  claim identical(self, Topic { ..old self, offers: @offers })
  claim @offers.starts_with(old @offers)
  claim if (old self).is_full() { @offers == old @offers }
  claim every offer in old @offers { @offers.has(offer) }
  claim every offer in @offers { (old @offers).has(offer) or offer.expires == expires }
  claim if (old self).asks_once() { @asks_once() }

  // Nothing is offered once the topic has begun. Until then, no spare place is left while anyone
  // is still to be asked.
  claim if @has_begun(now) {
    @offers == old @offers
  } else {
    @spare_places() == 0 or every waiting in line { not @is_left_to_ask(waiting) }
  }

  claim @has_offered_in_order(line, old self)

  if @has_begun(now) { return }
  while @spare_places() > 0 {
    next = @next_to_ask(line) else return
    @offers.push(Offer { child_id: next.child_id, expires })
  }
}

// allow(slow-guard): see Topic.
pub fn Topic.accept(edit self, child_id: Str, now: Moment) {
  // An open offer can always be accepted, and nothing else can.
  claim succeeds == (old self).is_open_to(child_id, now)
  claim every offer in old @offers { @offers.has(offer) or offer.child_id == child_id }
  claim if succeeds { @guests.has(child_id) } else { identical(self, old self) }
  claim every id: Text { id == child_id or @guests.has(id) == (old @guests).has(id) }
  claim every guest in old @guests { @guests.has(guest) }
  claim identical(@meetings, old @meetings) and @has_offers_in_order_of(old self)
  claim if (old self).asks_once() { @asks_once() }

  @close_offer(child_id, now)
  @guests.add(child_id)
}

spec fn Topic.is_open_to(self, child_id: Str, now: Moment) -> Bool {
  (every meeting in @meetings { now < meeting.starts })
    and any offer in @offers { offer.child_id == child_id and now < offer.expires }
}

pub fn Topic.decline(edit self, child_id: Str, now: Moment) {
  claim identical(@guests, old @guests) and identical(@meetings, old @meetings)
  claim every id: Text {
    id == child_id or @refusals.get(id) == (old @refusals).get(id)
  }

  claim @has_offers_in_order_of(old self)
  claim if (old self).asks_once() { @asks_once() }

  @close_offer(child_id, now)
  @refusals[child_id] = :declined
}

// The job that ends offers can run late, so this looks at the time itself.
fn Topic.close_offer(edit self, child_id: Str, now: Moment) {
  at = @offers.find_where(offer => offer.child_id == child_id and now < @deadline(offer))
    else fail @why_not_open(child_id)
  _ = @offers.remove(at)
}

pub fn Topic.why_not_open(self, child_id: Str) -> calls.CallError {
  if @guests.has(child_id) {
    return calls.invalid("That place has already been accepted.")
  }

  calls.invalid(match @refusals.get(child_id) {
    some(:declined) | some(:gave_back) => "That place has already been turned down."
    none if @offer_to(child_id) is none =>
      "That place is no longer on offer. It hasn't cost a turn."
    else => "The time to answer has passed. It hasn't cost a turn."
  })
}

pub fn Topic.end_late_offers(edit self, now: Moment) {
  claim identical(self, Topic { ..old self, offers: @offers, refusals: @refusals })
  claim every offer in @offers { (old @offers).has(offer) and now < @deadline(offer) }
  claim if @has_begun(now) { @offers.is_empty() }
  claim @has_offers_in_order_of(old self)
  claim if every offer in old @offers { now < @deadline(offer) } { @offers == old @offers }
  claim every offer in old @offers { @offers.has(offer) == (now < @deadline(offer)) }
  claim every id: Text {
    if any offer in old @offers { offer.child_id == id and @deadline(offer) <= now } {
      @refusals.get(id) == :no_answer
    } else {
      @refusals.get(id) == (old @refusals).get(id)
    }
  }

  claim if (old self).asks_once() { @asks_once() }

  for offer in @offers.filter(it => @deadline(it) <= now) { @refusals[offer.child_id] = :no_answer }
  @offers = @offers.filter(offer => now < @deadline(offer))
}

// The child can be offered this topic again.
pub fn Topic.withdraw_offer(edit self, child_id: Str) {
  claim identical(self, Topic { ..old self, offers: @offers })
  claim every offer in @offers { (old @offers).has(offer) and offer.child_id != child_id }
  claim every offer in old @offers { @offers.has(offer) or offer.child_id == child_id }
  claim @has_offers_in_order_of(old self)
  claim if (old self).asks_once() { @asks_once() }

  @offers.retain(offer => offer.child_id != child_id)
}

// Withdraws the offers of children who are away on one of the topic's dates. One that has already
// run out still counts as unanswered.
fn Topic.withdraw_clashing_offers(edit self, away_ids: Set<Text>, now: Moment) {
  claim identical(self, Topic { ..old self, offers: @offers, refusals: @refusals })
  claim every offer in @offers {
    (old @offers).has(offer) and not away_ids.has(offer.child_id)
  }

  claim every offer in old @offers {
    @offers.has(offer) or @refusals.has(offer.child_id) or away_ids.has(offer.child_id)
  }

  claim @has_offers_in_order_of(old self) and @has_kept_record(old self, now)
  claim if (old self).asks_once() { @asks_once() }

  @end_late_offers(now)
  @offers.retain(offer => not away_ids.has(offer.child_id))
}

// A guest who has begun a topic can't be replaced, so their place and their turn stay.
pub fn Topic.give_back(edit self, child_id: Str, now: Moment) {
  claim every guest in old @guests {
    @guests.has(guest) or (guest == child_id and not @has_begun(now))
  }

  claim if (old self).asks_once() { @asks_once() }

  if @has_begun(now) {
    fail calls.invalid("{@title} has begun, so the place can't be given back.")
  }

  if not @guests.swap_remove(child_id) { fail calls.invalid("That place is no longer held.") }
  @refusals[child_id] = :gave_back
}

// For a child who is no longer waiting. They still finish a topic that has begun.
pub fn Topic.release(edit self, child_id: Str, now: Moment) {
  claim every guest in old @guests { @guests.has(guest) == (guest != child_id or @has_begun(now)) }
  claim every guest in @guests { (old @guests).has(guest) }
  claim identical(self, Topic { ..old self, guests: @guests, offers: @offers })
  claim every offer in old @offers { @offers.has(offer) or offer.child_id == child_id }
  claim @has_offers_in_order_of(old self)
  claim every offer in @offers { (old @offers).has(offer) and offer.child_id != child_id }
  claim if (old self).asks_once() { @asks_once() }

  @withdraw_offer(child_id)
  if not @has_begun(now) { @guests.swap_remove(child_id) }
}

// Forgets a refusal, so the child can be offered the topic. Nobody else's offer is taken away.
pub fn Topic.ask_again(edit self, child_id: Str, now: Moment) {
  if @has_begun(now) {
    fail calls.invalid("{@title} has begun, so it takes no more guests.")
  }

  _ = @refusals.swap_remove(child_id)
}
