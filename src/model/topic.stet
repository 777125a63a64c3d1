// A run of meetings that has to be followed from the start, and the guests who'll follow it.
must only panic explicitly

part absences
part offers
part rescheduling
part seating
part topic_facts

import calls
import time { Date }
import server/store
import ./circle { Circle }
import ./line { Candidate }
import ./meeting { Meeting, are_in_order, day_name }

pub type Title = Text
  where not it.is_blank() and it.char_count() <= 60, "Enter a title of up to 60 characters."

pub type About = Text where it.char_count() <= 500, "Keep the description to 500 characters."

pub data Offer { child_id: Text, expires: Moment }

// Why a child who was asked isn't coming. One who is passed over for their days away has none.
pub type Refusal = declined | no_answer | gave_back

// Guests and offers belong to the whole topic, so there's no way to hold a chair at only some of
// its meetings. An open offer holds its chairs too, so that it can always be accepted.
//
// The `where` is proved of every method. It's also tested as they run, which costs little, since a
// topic has only a few meetings.
pub data Topic {
  title: Title,
  about: About,
  meetings: List<Meeting>,               // in order of date
  guests: Set<Text> = Set(),             // by child id
  offers: List<Offer> = [],              // oldest first
  refusals: Map<Text, Refusal> = Map(),  // by child id
}
  where meetings.size > 0
    and meetings.all(meeting => meeting.coming.size + guests.size + offers.size <= meeting.chairs)

pub Topic is store.Row { refusals as "passes" }

pub fn Topic.has_begun(self, now: Moment) -> Bool {
  // The claims and the code both call this, so only this claim would notice a mistake in it.
  claim result == any meeting in @meetings { meeting.starts <= now }

  @meetings.any(it => it.has_begun(now))
}

pub fn Topic.is_over(self, now: Moment) -> Bool {
  claim result == every meeting in @meetings { meeting.starts <= now }
  claim if result { @has_begun(now) }

  @meetings.all(it => it.has_begun(now))
}

// The meetings that haven't begun, in order of date. They're borrowed, since a copy of one would
// copy its lists of members.
pub fn Topic.meetings_to_come(self, now: Moment) -> List<read Meeting> {
  claim every it in result {
    now < it.starts and any meeting in @meetings { identical(it, meeting) }
  }

  claim every meeting in @meetings {
    meeting.starts <= now or any it in result { identical(it, meeting) }
  }

  var to_come = List<read Meeting>()
  for meeting in @meetings {
    if not meeting.has_begun(now) { to_come.push(meeting) }
  }

  to_come
}

pub fn Topic.starts(self) -> List<Moment> { @meetings.map(meeting => meeting.starts) }

pub fn Topic.meets_on(self, days: Set<Date>) -> Bool {
  claim result == any meeting in @meetings { days.has(meeting.date) }

  @meetings.any(it => days.has(it.date))
}

// The dates of the meetings to come that are on those days.
pub fn Topic.dates_among(self, days: Set<Date>, now: Moment) -> List<Date> {
  @meetings_to_come(now).map(it => it.date).filter(date => days.has(date))
}

// The dates for which a waiting child is passed over, if they'd otherwise be left to ask.
pub fn Topic.clashing_dates(self, child_id: Str, days_away: Set<Date>, now: Moment) -> List<Date>? {
  if @has_begun(now) or @has_asked(child_id) or not @meets_on(days_away) { return none }
  @dates_among(days_away, now)
}

// The position of the meeting on that date, as long as it can still be changed.
fn Topic.open_meeting(self, date: Date, now: Moment) -> Size {
  at = @meetings.find_where(meeting => meeting.date == date) else fail no_meeting_on(date)
  if @meetings[at].has_begun(now) {
    fail calls.invalid("The meeting on {day_name(date)} has begun, so it can't be changed.")
  }

  at
}

pub fn no_meeting_on(date: Date) -> calls.CallError {
  calls.invalid("There's no meeting on {day_name(date)}. It may have been canceled.")
}

// Every change that can take chairs away ends here. The caller makes sure that confirmed guests
// still fit, and this withdraws the offers that don't, newest first.
// allow(slow-guard): see Topic.
fn Topic.replace_meetings(edit self, take meetings: List<Meeting>, now: Moment) {
  require meetings.size > 0 and meetings.all(meeting => meeting.free_chairs() >= @guests.size)
  claim identical(self, Topic {
    ..old self,
    meetings: old meetings,
    offers: @offers,
    refusals: @refusals,
  })

  claim every offer in @offers { (old @offers).has(offer) }
  claim if (every meeting in old @meetings {
    now < meeting.starts or any it in old meetings { identical(it, meeting) }
  })
      and every meeting in old meetings {
        now < meeting.starts or any it in old @meetings { identical(it, meeting) }
      } {
    @has_kept_record(old self, now)
  }

  claim if (old self).asks_once() { @asks_once() }
  claim @has_only_made_room(old self, now) and @has_offers_in_order_of(old self)

  // The job that ends offers can run late, and one that has run out mustn't displace an open one.
  @end_late_offers(now)
  fewest_free = meetings.map(meeting => meeting.free_chairs()).min() else never
  @offers.truncate(fewest_free - @guests.size)
  @meetings = meetings
}
