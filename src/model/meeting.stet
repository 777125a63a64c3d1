// One week's meeting.
import time { Date }
import zone

// A meeting has its own count of chairs and its own lists of members, so that whether everyone fits
// can be seen from its topic alone, and so that later changes don't rewrite the past.
pub data Meeting {
  date: Date,
  starts: Moment,
  chairs: Size,
  coming: Set<Text>,  // by child id
  away: Set<Text> = Set(),

  // The members who are waiting for a chair, in the order that they became members. Each either
  // joined while guests had the last chairs, or was put in line when the meeting moved to this
  // date.
  chairless: List<Text> = [],
}

// The chairs that no member will sit in.
pub fn Meeting.free_chairs(self) -> Int { @chairs - @coming.size }

pub fn Meeting.has_begun(self, now: Moment) -> Bool { @starts <= now }

pub fn Meeting.lists(self, child_id: Str) -> Bool {
  @coming.has(child_id) or @away.has(child_id) or @chairless.has(child_id)
}

// Marks one of its members as away, or as coming if they were away.
pub fn Meeting.set_away(edit self, child_id: Str, is_away: Bool) {
  if is_away {
    @coming.swap_remove(child_id)
    @chairless.retain(id => id != child_id)
    @away.add(child_id)
  } else if @away.swap_remove(child_id) {
    @coming.add(child_id)
  }
}

// A guest who has since become a member still needs only one chair, and doesn't lend it.
pub fn Meeting.leave_out(edit self, guests: Set<Text>) {
  claim identical(self, Meeting { ..old self, coming: @coming, away: @away })
  claim every id: Text {
    @coming.has(id) == ((old @coming).has(id) and not guests.has(id))
      and @away.has(id) == ((old @away).has(id) and not guests.has(id))
  }

  @coming.remove_all(guests)
  @away.remove_all(guests)
}

// Seats the members who have no chair yet, while more than `taken` chairs are free.
pub fn Meeting.seat_chairless(edit self, taken: Int) {
  claim @has_only_seated(old self)
  claim @chairless.is_empty() or @free_chairs() <= taken
  claim @free_chairs() >= taken or identical(self, old self)

  while @free_chairs() > taken {
    invariant @has_only_seated(old self) and (@free_chairs() >= taken or identical(self, old self))

    first = copy (@chairless.first() else return)
    @chairless.retain(id => id != first)
    @coming.add(first)
  }
}

// The members who would wait for a chair if this meeting moved, earliest first: those who have none
// yet, and those who are away and joined after one of them.
pub fn Meeting.line_for_chairs(self, member_order: [Text]) -> List<Text> {
  claim every id in result {
    @chairless.has(id) or (@away.has(id) and not @chairless.is_empty())
  }

  first = member_order.find_where(id => @chairless.has(id)) else return []
  member_order[first..].filter(id => @chairless.has(id) or @away.has(id))
}

// Whether the child is coming, away or without a chair, and only one of those.
pub spec fn Meeting.lists_once(self, child_id: Str) -> Bool {
  if @away.has(child_id) {
    not @coming.has(child_id) and not @chairless.has(child_id)
  } else {
    @coming.has(child_id) != @chairless.has(child_id)
  }
}

// Whether nothing has changed since `was`, except that members who had no chair may be coming.
pub spec fn Meeting.has_only_seated(self, was: Meeting) -> Bool {
  opaque

  identical(self, Meeting { ..was, coming: @coming, chairless: @chairless })
    and @coming.size >= was.coming.size
    and (@chairless.is_empty() or not was.chairless.is_empty())
    and every id: Text {
      if was.chairless.has(id) and not @chairless.has(id) {
        @coming.has(id)
      } else {
        @coming.has(id) == was.coming.has(id) and @chairless.has(id) == was.chairless.has(id)
      }
    }
}

// Whether nothing has changed since `was`, apart from this child's own chair.
pub spec fn Meeting.differs_only_for(self, was: Meeting, child_id: Str) -> Bool {
  (@date, @starts, @chairs) == (was.date, was.starts, was.chairs) and every id: Text {
    id == child_id
      or (@coming.has(id) == was.coming.has(id)
        and @away.has(id) == was.away.has(id)
        and @chairless.has(id) == was.chairless.has(id))
  }
}

// Whether they're in order of date, with no two on the same one.
pub spec fn are_in_order(meetings: [Meeting]) -> Bool {
  opaque

  every at in 0..meetings.size {
    every earlier in 0..at { meetings[earlier].date < meetings[at].date }
  }
}

// A date as it's written in a message, such as "March 6".
pub fn day_name(date: Date) -> Text { zone.format("%B %-d", date.start_of_day()) }

// "March 6, March 13 and March 20"
pub fn day_names(dates: [Date]) -> Text {
  names = dates.sorted().map(day_name)
  if names.size < 2 { return names.join("") }
  "{names[..names.size - 1].join(", ")} and {names[names.size - 1]}"
}
