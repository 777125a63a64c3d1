// Adding a meeting to a topic, or canceling one.
part of topic

// A guest's place has to cover the new meeting too. An offer that can't is withdrawn, as is one
// to a child who is away that day.
pub fn Topic.add_meeting(edit self, take meeting: Meeting, away_ids: Set<Text>, now: Moment) {
  claim identical(@guests, old @guests)
  claim if succeeds {
    any it in @meetings { it.date == (old meeting).date }
  } else {
    identical(self, old self)
  }

  claim every offer in old @offers {
    @offers.has(offer)
      or @passes.has(offer.child_id)
      or @has_crowded_out(offer, old self, now)
      or away_ids.has(offer.child_id)
  }

  claim if now < (old meeting).starts { @has_kept_record(old self, now) }
  claim every offer in @offers {
    (old @offers).has(offer) and (fails or not away_ids.has(offer.child_id))
  }

  claim if (old self).asks_once() { @asks_once() }

  claim @has_only_added(old meeting, old self)

  if @is_over(now) {
    fail calls.invalid("{@title} is over. Plan a new topic instead.")
  }

  // A guest who has since become a member still needs only one chair, and doesn't lend it.
  meeting.coming.remove_all(@guests)
  meeting.away.remove_all(@guests)
  if meeting.free_chairs() < @guests.size {
    fail calls.invalid(
      "A confirmed guest would have no chair on {day_name(meeting.date)}. Plan that meeting as a topic of its own."
    )
  }

  // This comes first, so that an offer which clashes can't crowd out one that doesn't.
  @pass_over(away_ids, now)
  var meetings = copy @meetings
  meetings.insert(meetings.count(it => it.date < meeting.date), meeting)
  @replace_meetings(meetings, now)
}

pub fn Topic.cancel_meeting(edit self, date: Date, now: Moment) {
  claim identical(@guests, old @guests) and @offers == old @offers

  at = @open_meeting(date, now)
  if @meetings.size == 1 {
    fail calls.invalid("That's the only meeting. Cancel the topic instead.")
  }

  _ = @meetings.remove(at)
}
