// Lending a member's chair, and taking it back.
part of topic

// Reporting the same absence again changes nothing.
pub fn Topic.report_absence(edit self, date: Date, child_id: Str, now: Moment) {
  claim identical(self, Topic { ..old self, meetings: @meetings })
  claim @has_only_reseated(child_id, old self) and @has_kept_record(old self, now)
  claim every at, was in old @meetings {
    meeting = @meetings[at]
    identical(meeting, was)
      or (succeeds
        and was.date == date
        and was.lists(child_id)
        and meeting.away.has(child_id)
        and not meeting.coming.has(child_id)
        and not meeting.chairless.has(child_id)
        and meeting.chairless.size <= was.chairless.size)
  }

  claim if succeeds {
    any meeting in @meetings { meeting.date == date and meeting.away.has(child_id) }
  }

  at = @open_meeting(date, now)
  if not @meetings[at].lists(child_id) { fail not_a_member() }
  @meetings[at].coming.swap_remove(child_id)
  @meetings[at].chairless.retain(id => id != child_id)
  @meetings[at].away.add(child_id)
}

// Whether the confirmed guests would be short of a chair if one more member came to this meeting.
pub fn Topic.depends_on_absences(self, meeting: Meeting) -> Bool {
  meeting.free_chairs() <= @guests.size
}

pub fn Topic.take_back_absence(edit self, date: Date, child_id: Str, now: Moment) {
  // An absence can be taken back exactly when the meeting is still to come, and has a chair left
  // after its members and its confirmed guests.
  claim if (old @meetings).find_where(it => it.date == date) is some(at)
      and (old @meetings)[at].away.has(child_id) {
    meeting = (old @meetings)[at]
    succeeds == (now < meeting.starts and meeting.coming.size + @guests.size < meeting.chairs)
      and if succeeds {
        @meetings[at].coming.has(child_id) and not @meetings[at].away.has(child_id)
      }
  }

  // Whatever happens, no guest loses their place.
  claim identical(@guests, old @guests)
  claim @has_only_reseated(child_id, old self)
  claim @has_kept_record(old self, now) and @has_only_made_room(old self, now)
  claim every at, was in old @meetings {
    meeting = @meetings[at]
    identical(meeting, was)
      or (was.date == date
        and was.away.has(child_id)
        and meeting.coming.has(child_id)
        and not meeting.away.has(child_id)
        and meeting.chairless == was.chairless)
  }

  claim every offer in @offers { (old @offers).has(offer) }
  claim if (old self).asks_once() { @asks_once() }

  at = @open_meeting(date, now)
  if not @meetings[at].lists(child_id) { fail not_a_member() }
  if not @meetings[at].away.has(child_id) { return }
  if @depends_on_absences(@meetings[at]) {
    fail calls.invalid(
      "A guest has accepted a place that needs this chair on {day_name(date)}, so the absence can't be taken back."
    )
  }

  var meetings = copy @meetings
  meetings[at].away.swap_remove(child_id)
  meetings[at].coming.add(child_id)
  @replace_meetings(meetings, now)
}

fn not_a_member() -> calls.CallError {
  calls.invalid("That child doesn't have a member's chair at this meeting.")
}
