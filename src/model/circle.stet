// The circle's room and its weekly time, as the server saves them.
import calls
import time { Date, TimeOfDay }
import tzdata
import zone { LocalTime, Zone }

pub type CircleName = Text
  where not it.is_blank() and it.char_count() <= 40, "Enter a name of up to 40 characters."

pub type Place = Text where it.char_count() <= 100, "Keep the place to 100 characters."
pub type Chairs = Int where 1 <= it <= 60, "Enter a number of chairs from 1 to 60."
pub type DaysToAnswer = Int where 1 <= it <= 14, "Allow from 1 to 14 days."

// Until a leader has set it up, these defaults only fill in their form.
pub data Circle {
  is_set_up: Bool = false,
  name: CircleName = "Math Circle",
  place: Place = "",
  chairs: Chairs = 12,
  time: TimeOfDay = TimeOfDay { hour: 10, minute: 0, second: 0, ms: 0 },
  zone_name: Text = "UTC",
  days_to_answer: DaysToAnswer = 3,
}

// Otherwise the default number of chairs could be offered to guests.
pub fn Circle.check_set_up(self) {
  if not @is_set_up { fail calls.invalid("Set up the room first, in Settings.") }
}

pub fn Circle.zone(self) -> Zone {
  tzdata.load(@zone_name) else panic("a zone is looked up before it's saved")
}

// What the calendar and the clock show at the circle. Families travel, so pages are sent these, and
// never use their own device's zone.
pub fn Circle.local(self, moment: Moment) -> LocalTime { @zone().to_local(moment) }

// When a meeting on that date begins.
pub fn Circle.start_on(self, date: Date) -> Moment { @moment_at(date, @time) }

// An offer runs to the evening of its last day, so that it never ends in the middle of a night.
pub fn Circle.expiry_of_offer(self, made: Moment) -> Moment {
  last_day = @local(made).date.plus_days(@days_to_answer) else panic("the calendar has run out")
  @moment_at(last_day, TimeOfDay { hour: 20, minute: 0, second: 0, ms: 0 })
}

// 9 AM on the tenth day before a topic's first meeting, or the next 9 AM if that has passed.
pub fn Circle.time_to_remind(self, first_meeting: Date, now: Moment) -> Moment {
  nine = TimeOfDay { hour: 9, minute: 0, second: 0, ms: 0 }
  day = max(first_meeting.plus_days(-10) else panic("the calendar has run out"), @local(now).date)
  if now <= @moment_at(day, nine) { return @moment_at(day, nine) }
  @moment_at(day.plus_days(1) else panic("the calendar has run out"), nine)
}

fn Circle.moment_at(self, date: Date, of_day: TimeOfDay) -> Moment {
  match @zone().to_moment(LocalTime { date, time: of_day }) {
    :unique(moment) | :ambiguous(moment, _) | :skipped(_, moment) => moment
  }
}
