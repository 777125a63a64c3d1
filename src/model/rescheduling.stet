// Adding a meeting to a topic, moving one, or canceling one.
part of topic

// A guest's place has to cover the new meeting too. An offer that can't is withdrawn, as is one
// to a child who is away that day.
pub fn Topic.add_meeting(edit self, take meeting: Meeting, away_ids: Set<Text>, now: Moment) {
  claim if succeeds {
    @has_fitted_in(old meeting, away_ids, old self, now)
  } else {
    identical(self, old self)
  }

  claim @has_only_added(old meeting, old self)

  if @is_over(now) {
    fail calls.invalid("{@title} is over. Plan a new topic instead.")
  }

  meeting.leave_out(@guests)
  if meeting.free_chairs() < @guests.size {
    fail calls.invalid(
      "A confirmed guest would have no chair on {day_name(meeting.date)}. Plan that meeting as a topic of its own."
    )
  }

  @fit_in(meeting, @meetings, away_ids, now)
}

// Puts `meeting` in place of the one on `date`. Guests and offers fare as they do when one is
// added.
pub fn Topic.move_meeting(
  edit self,
  date: Date,
  take meeting: Meeting,
  away_ids: Set<Text>,
  member_order: [Text],
  now: Moment,
) {
  claim if succeeds {
    @has_fitted_in(old meeting, away_ids, old self, now)
  } else {
    identical(self, old self)
  }

  claim @meetings.size == (old @meetings).size
  claim every kept in old @meetings {
    kept.date == date or any it in @meetings { identical(it, kept) }
  }

  claim if succeeds and can_add_date(old @meetings, (old meeting).date) {
    every it in @meetings { it.date != date }
  }

  claim if succeeds { @has_only_moved(date, old meeting, old self, now) }

  at = @open_meeting(date, now)
  meeting.leave_out(@guests)

  // A member who had no chair yet still waits for one, and so doesn't stand in the move's way.
  meeting.chairless =
    @meetings[at].line_for_chairs(member_order).filter(id => meeting.coming.has(id))
  meeting.coming.remove_all(Set.of(meeting.chairless))
  if meeting.free_chairs() < @guests.size {
    fail calls.invalid(
      "A confirmed guest would have no chair on {day_name(meeting.date)}. Choose another date."
    )
  }

  var others = copy @meetings
  _ = others.remove(at)
  prove if can_add_date(@meetings, meeting.date) { can_add_date(others, meeting.date) }
  prove every id: Text {
    (meeting.coming.has(id) or meeting.chairless.has(id))
        == ((old meeting).coming.has(id) and not @guests.has(id))
      and not (meeting.coming.has(id) and meeting.chairless.has(id))
  }

  @fit_in(meeting, others, away_ids, now)
}

// Gives the topic this meeting and the `others`, in order of date.
fn Topic.fit_in(
  edit self,
  take meeting: Meeting,
  take others: List<Meeting>,
  away_ids: Set<Text>,
  now: Moment,
) {
  require meeting.free_chairs() >= @guests.size
    and others.all(it => it.free_chairs() >= @guests.size)

  // This comes first, so that an offer which clashes can't crowd out one that doesn't.
  @withdraw_clashing_offers(away_ids, now)
  insert_in_order(edit others, meeting)
  @replace_meetings(others, now)
}

fn insert_in_order(edit meetings: List<Meeting>, take meeting: Meeting) {
  claim if can_add_date(old meetings, (old meeting).date) { are_in_order(meetings) }
  claim meetings.size == (old meetings).size + 1
  claim every it in meetings {
    identical(it, old meeting) or any kept in old meetings { identical(it, kept) }
  }

  claim every kept in old meetings {
    any it in meetings { identical(it, kept) }
  }

  claim any it in meetings { identical(it, old meeting) }

  meetings.insert(meetings.find_where(it => meeting.date < it.date) else meetings.size, meeting)
}

pub fn Topic.cancel_meeting(edit self, date: Date, now: Moment) {
  claim identical(@guests, old @guests) and @offers == old @offers
  claim if are_in_order(old @meetings) { are_in_order(@meetings) }

  at = @open_meeting(date, now)
  if @meetings.size == 1 {
    fail calls.invalid("That's the only meeting. Cancel the topic instead.")
  }

  _ = @meetings.remove(at)
}
