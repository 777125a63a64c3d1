// Lending a member's chair, and taking it back.
part of topic

// Fails unless the child has a member's chair on that date, at a meeting that's still to come.
pub fn Topic.check_booking(self, date: Date, child_id: Str, now: Moment) {
  if not @meetings[@open_meeting(date, now)].lists(child_id) {
    fail calls.invalid("That child doesn't have a member's chair at this meeting.")
  }
}

// Whether the confirmed guests would be short of a chair if one more member came to this meeting.
pub fn Topic.depends_on_absences(self, meeting: Meeting) -> Bool {
  meeting.free_chairs() <= @guests.size
}

// The dates of this member's absences that a confirmed guest depends on, and that `days_away`
// lacks.
pub fn Topic.lent_dates(self, child_id: Str, days_away: Set<Date>, now: Moment) -> List<Date> {
  claim result.is_empty() == @can_follow(child_id, days_away, now)

  @meetings_to_come(now)
    .filter(it => it.away.has(child_id) and not days_away.has(it.date))
    .filter(it => @depends_on_absences(it))
    .map(it => it.date)
}

// An absence can be taken back exactly when its meeting has a chair left after its members and its
// confirmed guests.
pub spec fn Topic.can_follow(self, child_id: Str, days_away: Set<Date>, now: Moment) -> Bool {
  every meeting in @meetings {
    if now < meeting.starts and meeting.away.has(child_id) and not days_away.has(meeting.date) {
      meeting.coming.size + @guests.size < meeting.chairs
    }
  }
}

// Has a member be away at just those meetings to come that are on their days away, and withdraws a
// waiting child's offer if it clashes with theirs.
pub fn Topic.follow_days_away(edit self, child_id: Str, days_away: Set<Date>, now: Moment) {
  proved require @can_follow(child_id, days_away, now)

  // Whatever happens, no guest loses their place.
  claim identical(@guests, old @guests)
  claim @has_only_reseated(child_id, old self)
  claim @has_kept_record(old self, now)
  claim every offer in old @offers {
    @offers.has(offer)
      or @refusals.has(offer.child_id)
      or @has_crowded_out(offer, old self, now)
      or (offer.child_id == child_id and @meets_on(days_away))
  }

  claim every at, was in old @meetings {
    meeting = @meetings[at]
    if was.has_begun(now) or not was.lists(child_id) {
      identical(meeting, was)
    } else if days_away.has(was.date) {
      meeting.away.has(child_id)
        and not meeting.coming.has(child_id)
        and not meeting.chairless.has(child_id)
        and meeting.chairless.size <= was.chairless.size
    } else if was.away.has(child_id) {
      meeting.coming.has(child_id)
        and not meeting.away.has(child_id)
        and meeting.chairless == was.chairless
    } else {
      identical(meeting, was)
    }
  }

  claim every offer in @offers {
    (old @offers).has(offer) and not (offer.child_id == child_id and @meets_on(days_away))
  }

  claim if (old self).asks_once() { @asks_once() }
  claim if are_in_order(old @meetings) { are_in_order(@meetings) }

  if @meets_on(days_away) { @withdraw_clashing_offers(Set.of<Text>([child_id]), now) }
  meetings = @meetings.map(meeting => {
    var marked = copy meeting
    if not meeting.has_begun(now) and meeting.lists(child_id) {
      marked.set_away(child_id, days_away.has(meeting.date))
    }

    marked
  })

  @replace_meetings(meetings, now)
}
