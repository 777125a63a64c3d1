// Adding a meeting to a topic, or canceling one.
part of topic

// A guest's place has to cover the new meeting too. An offer that can't is withdrawn.
pub fn Topic.add_meeting(edit self, take meeting: Meeting, now: Moment) {
  claim identical(@guests, old @guests) and @has_only_made_room(old self, now)
  claim if now < (old meeting).starts { @has_kept_record(old self, now) }
  claim every offer in @offers { (old @offers).has(offer) }
  claim if (old self).asks_once() { @asks_once() }

  claim every it in @meetings {
    (any kept in old @meetings { identical(it, kept) })
      or (it.starts == (old meeting).starts
        and it.chairs == (old meeting).chairs
        and it.date == (old meeting).date
        and it.chairless == (old meeting).chairless
        and every id: Text {
          it.coming.has(id) == ((old meeting).coming.has(id) and not @guests.has(id))
            and it.away.has(id) == ((old meeting).away.has(id) and not @guests.has(id))
        })
  }

  if @is_over(now) {
    fail calls.invalid("{@title} is over. Plan a new topic instead.")
  }

  // A guest who has since become a member still needs only one chair, and doesn't lend it.
  meeting.coming.remove_all(@guests)
  meeting.away.remove_all(@guests)
  if meeting.free_chairs() < @guests.size {
    fail calls.invalid(
      "A confirmed guest would have no chair on {day_name(meeting.date)}. Plan that meeting as a topic of its own."
    )
  }

  var meetings = copy @meetings
  meetings.insert(meetings.count(it => it.date < meeting.date), meeting)
  @replace_meetings(meetings, now)
}

pub fn Topic.cancel_meeting(edit self, date: Date, now: Moment) {
  claim identical(@guests, old @guests) and @offers == old @offers

  at = @open_meeting(date, now)
  if @meetings.size == 1 {
    fail calls.invalid("That's the only meeting. Cancel the topic instead.")
  }

  _ = @meetings.remove(at)
}
