// Keeping the meetings that are still to come in step with the room and its members.
part of topic

// A new member never displaces a confirmed guest, or goes ahead of a member who has no chair yet.
// But one who `had_place` until now keeps that chair, and one who is finishing this topic as its
// guest already has one.
pub fn Topic.seat_member(
  edit self,
  child_id: Str,
  days_away: Set<Date>,
  had_place: Bool,
  now: Moment,
) {
  proved require if had_place and not @guests.has(child_id) {
    every meeting in @meetings { meeting.coming.size + @guests.size < meeting.chairs }
  }

  claim identical(@guests, old @guests) and @has_kept_record(old self, now)
  claim @has_only_made_room(old self, now)
  claim @has_only_reseated(child_id, old self)
  claim every at, was in old @meetings {
    meeting = @meetings[at]
    if was.has_begun(now) or @guests.has(child_id) {
      identical(meeting, was)
    } else if not was.lists(child_id) {
      meeting.lists_once(child_id)
        and meeting.away.has(child_id) == days_away.has(was.date)
        and meeting.chairless.has(child_id)
          != (days_away.has(was.date)
            or had_place
            or (was.coming.size + @guests.size < was.chairs and was.chairless.is_empty()))
    }
  }

  claim if had_place and not @guests.has(child_id) and not (old self).has_begun(now) {
    every meeting in @meetings { meeting.coming.has(child_id) or days_away.has(meeting.date) }
  }

  claim if (old self).offers_no_members_chair(now) { @offers_no_members_chair(now) }
  claim every offer in @offers { (old @offers).has(offer) }
  claim if (old self).asks_once() { @asks_once() }
  claim if are_in_order(old @meetings) { are_in_order(@meetings) }

  if @guests.has(child_id) { return }
  meetings = @meetings.map(meeting => {
    var seated = copy meeting
    if meeting.has_begun(now) { return seated }
    if days_away.has(meeting.date) {
      seated.away.add(child_id)
    } else if had_place or (not @depends_on_absences(meeting) and meeting.chairless.is_empty()) {
      seated.coming.add(child_id)
    } else {
      seated.chairless.push(child_id)
    }

    seated
  })

  @replace_meetings(meetings, now)
}

// Gives the spare chairs at each meeting to come to its members who have none yet.
// allow(slow-guard): see Topic.
pub fn Topic.seat_chairless(edit self, now: Moment) {
  claim identical(self, Topic { ..old self, meetings: @meetings })
  claim @has_only_seated(old self) and @has_kept_record(old self, now)
  claim @wastes_no_chair(now)

  @meetings = @meetings.map(meeting => {
    var seated = copy meeting
    if not meeting.has_begun(now) { seated.seat_chairless(@guests.size + @offers.size) }
    seated
  })
}

pub fn Topic.unseat_member(edit self, child_id: Str, now: Moment) {
  claim identical(@guests, old @guests) and @has_kept_record(old self, now)
  claim @has_only_made_room(old self, now)
  claim @has_only_reseated(child_id, old self)
  claim every at, was in old @meetings {
    meeting = @meetings[at]
    if was.has_begun(now) { identical(meeting, was) } else { not meeting.lists(child_id) }
  }

  claim if (old self).offers_no_members_chair(now) { @offers_no_members_chair(now) }
  claim every offer in @offers { (old @offers).has(offer) }
  claim if (old self).asks_once() { @asks_once() }
  claim if are_in_order(old @meetings) { are_in_order(@meetings) }

  meetings = @meetings.map(meeting => {
    var unseated = copy meeting
    if meeting.has_begun(now) { return unseated }
    unseated.coming.swap_remove(child_id)
    unseated.away.swap_remove(child_id)
    unseated.chairless.retain(id => id != child_id)
    unseated
  })

  @replace_meetings(meetings, now)
}

// Gives the meetings the circle's chairs and its time of day.
pub fn Topic.follow_settings(edit self, circle: Circle, now: Moment) {
  claim identical(@guests, old @guests) and @has_kept_record(old self, now)
  claim @has_only_made_room(old self, now)
  claim if are_in_order(old @meetings) { are_in_order(@meetings) }

  meetings = @meetings.map(meeting => {
    if meeting.has_begun(now) { return copy meeting }
    starts = circle.start_on(meeting.date)
    if starts <= now {
      fail calls.invalid(
        "That time and zone would move the meeting on {day_name(meeting.date)} into the past. If they're right, save them once it has begun."
      )
    }

    Meeting { ..meeting, chairs: circle.chairs, starts }
  })

  if meetings.first_where(meeting => meeting.free_chairs() < @guests.size) is some(crowded) {
    fail calls.invalid(
      "That would leave a confirmed guest without a chair on {day_name(crowded.date)}.",
      field: "chairs",
    )
  }

  @replace_meetings(meetings, now)
}
