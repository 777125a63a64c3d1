// Days away, as a screen shows them.
import time { Date }

// Both days are included.
pub data Stretch { key first: Date, last: Date }

// Days that touch make one stretch, and those before `today` are left out.
pub fn stretches_of(days: Set<Date>, today: Date) -> List<Stretch> {
  var stretches = List<Stretch>()
  for day in days.keys().filter(it => it >= today).sorted() {
    if stretches.last()?.last.plus_days(1) == day {
      stretches[stretches.size - 1].last = day
    } else {
      stretches.push(Stretch { first: day, last: day })
    }
  }

  stretches
}
