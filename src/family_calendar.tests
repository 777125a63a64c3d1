// Plays generated changes to the schedule. A member's parent copies each new meeting from the page,
// and after that only reads their email. They must never set out for a meeting that isn't held
// then, or stay home from one that is.
import calls { Seen }
import time { Day }
import server/scenarios { Checkpoint, checkpoint, kill, move_clock, start, wait }
import ./inbox { subjects }
import ./main { play }
import ./planning
import ./room
import ./sample_circle { Sample, change_settings, circle_at_noon, march, plan }
import ./schedule

type Hour = Int where 1 <= it <= 11  // in the morning, and the steps are in the afternoon
type Pick = Int where 0 <= it <= 5   // one of the meetings to come

type Step =
  | add_topic(first: Day, second: Day)
  | cancel_topic(Pick)
  | add_meeting(Pick, Day)
  | move_meeting(Pick, Day)
  | cancel_meeting(Pick)
  | set_hour(Hour)
  | set_place(is_library: Bool)
  | report(Pick)
  | two_days_pass

// Each step may be followed by a restart.
type Steps = List<(Step, Bool)> where 10 <= it.size <= 25

// Each meeting to come, as its topic's id and its day of March.
fn meetings_of(circle: Sample) -> List<(Text, Day)> {
  circle.leader.send(Server.schedule.all()).topics.flat_map(topic => {
    topic.meetings.filter(it => not it.has_begun).map(it => (copy topic.id, it.date.day))
  })
}

fn apply(circle: Sample, step: Step) {
  (leader, meetings) = (circle.leader, meetings_of(circle))
  match step {
    :add_topic(first, second) => _ = plan(leader, "Primes", [first, second])
    :set_hour(hour) => change_settings(leader, it => it.time.hour = hour)
    :set_place(is_library) =>
      change_settings(leader, it => it.place = if is_library { "The library" } else { "" })
    :two_days_pass => move_clock(48h)
    :cancel_topic(pick)
        | :add_meeting(pick, _)
        | :move_meeting(pick, _)
        | :cancel_meeting(pick)
        | :report(pick) => {
      if meetings.is_empty() { return }
      (id, day) = meetings[pick % meetings.size]
      match step {
        :cancel_topic(_) => leader.send(Server.planning.cancel_topic(id, Seen.of(0)))
        :add_meeting(_, new_day) => leader.send(Server.planning.add_meeting(id, march(new_day)))
        :move_meeting(_, new_day) =>
          leader.send(Server.planning.move_meeting(id, march(day), march(new_day)))
        :cancel_meeting(_) => leader.send(Server.planning.cancel_meeting(id, march(day)))
        else => circle.ada.report([day])
      }
    }
  }
}

// When the family would set out.
data Calendar { days: List<Day> = [6, 13], hour: Int = 10 }

fn days_in(text: Str) -> List<Day> {
  text.words().list().filter_map(word => Day.of(try word.replace(",", "").to_int()))
}

// Returns how many emails had news of the schedule.
fn Calendar.read(edit self, name: Str, since: Checkpoint) -> Int {
  news = subjects(name, since).filter(subject => not subject.starts_with("Any days away"))
  for subject in news {
    days = days_in(subject)
    if subject.cut_text(" now meets at ").1 is some(new_time) {
      @hour = new_time.cut(':').0.to_int() else panic("a time begins with its hour")
    } else if subject.contains(" has moved from ") {
      @days.retain(day => day != days[0])
      @days.push(days[1])
    } else {
      expect subject.contains(" is off on ")
      @days.retain(day => not days.has(day))
    }
  }

  news.size
}

test "a member's family that reads its email knows when each meeting to come is held" (steps: Steps)
    with scenarios {
  set_time_limit(5m)
  play(() => {
    (circle, _, _) = circle_at_noon()
    var calendars = List.filled(2, Calendar {}), today = 1
    for (step, restarts) in steps {
      if today > 24 { return }
      (since, earlier) = (checkpoint(), meetings_of(circle))
      apply(circle, step) catch e { expect e.kind is :invalid }
      if step is :two_days_pass { today += 2 }
      wait(5s)
      if restarts {
        kill()
        start([])
      }

      days = meetings_of(circle).map(it => it.1)
      hour = circle.leader.send(Server.room.get()).time.hour
      for at, name in ["ann", "bob"] {
        edit calendar = calendars[at]
        calendar.days.retain(day => day > today)
        was = copy calendar
        emails = calendar.read(name, since)
        expect emails == if calendar == was { 0 } else { 1 }

        if step is :add_topic(_, _) | :add_meeting(_, _) {
          calendar.days += days.filter(day => earlier.all(it => it.1 != day))
        }

        if earlier.is_empty() { calendar.hour = hour }
        expect calendar.days.sorted() == days.sorted()
        expect calendar.hour == hour
      }
    }
  })
}
