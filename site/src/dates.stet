// Dates and times, as the screens write them.
import locale
import time { Date }
import ../../src/model/stretch { Stretch }
import ../../src/room { Settings }

// "Mar 6"
pub fn short(date: Date) -> Text { locale.date(date, :month_and_day) }

// "Sat, Mar 6"
pub fn with_weekday(date: Date) -> Text { "{locale.date(date, :short_weekday)}, {short(date)}" }

// "Mar 6, Mar 13, and Mar 20"
pub fn listed(dates: [Date]) -> Text { locale.list(dates.map(short)) }

// "Mar 15 to Apr 4, 2027"
pub fn stretch(days: Stretch) -> Text {
  Stretch { first, last } = days
  if first == last { return locale.date(last) }
  "{if first.year == last.year { short(first) } else { locale.date(first) }} to {locale.date(last)}"
}

// "3 meetings, Mar 6 to Mar 20, 2027"
pub fn span(dates: [Date]) -> Text {
  (some(first), some(last)) = (dates.first(), dates.last()) else return "No meetings"
  if dates.size == 1 { return "1 meeting, {locale.date(first)}" }
  "{dates.size} meetings, {short(first)} to {locale.date(last)}"
}

// "We meet at 10:00 AM · Elm Street Library"
pub fn when_and_where(settings: Settings) -> Text {
  if settings.zone_name is none { return "The leader is still setting up the circle." }
  when = "We meet at {locale.time(settings.time)}"
  if settings.place.is_blank() { when } else { "{when} · {settings.place}" }
}
