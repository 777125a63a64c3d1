import time
import server/saved_state
import ./model/child { Child }
import ./model/meeting { Meeting }
import ./model/topic { Topic }
import ./reminders
import ./sample_circle { march }

test "saved absences from the meetings to come become days away, and their topic gets a reminder" {
  now = march(7).start_of_day()
  var before = State {}
  before.circle.chairs = 2
  for id in ["ada", "ben"] {
    before.children.put(id, Child { parents: [], standing: :member })
  }

  meetings = [6, 13, 20, 27].map(day => {
    (coming, away): (Text, Text) = if day == 20 { ("ada", "ben") } else { ("ben", "ada") }
    date = march(time.Day(day))
    Meeting {
      date,
      starts: date.start_of_day(),
      chairs: 2,
      coming: Set.of([coming]),
      away: Set.of([away]),
    }
  })

  before.topics.put("knots", Topic { title: "Knots", about: "", meetings })
  var after = copy before, tx = saved_state.fake_tx("", now)
  adopt_absences(edit after, now)
  saved_state.run_rules(before, after, edit tx)
  expect tx.broken_rule is none
  expect after.days_away("ada").keys() == [march(13), march(27)]
    and after.days_away("ben").keys() == [march(20)]

  reminders.schedule(edit after, now)
  expect predates_days_away(before) and not predates_days_away(after)
}

test "the order in which members joined is read from who has no chair yet, or else from their ids" {
  var db = State {}
  for id in ["a", "b", "c", "d", "e"] {
    db.children.put(id, Child { parents: [], standing: :member })
  }

  // They joined as b, e, d, a and c. Only the meeting that has begun says otherwise.
  lists: List<(time.Day, List<Text>, List<Text>)> = [
    (6, ["c"], ["b"]),
    (13, ["e"], ["d"]),
    (20, [], ["d", "a"]),
    (27, [], ["a", "c"]),
  ]

  meetings = lists.map(((day, coming, chairless)) => {
    date = march(day)
    Meeting { date, starts: date.start_of_day(), chairs: 5, coming: Set.of(coming), chairless }
  })

  db.topics.put("knots", Topic { title: "Knots", about: "", meetings })
  expect lacks_member_order(db) and not lacks_member_order(State {})
  db.member_order = likely_member_order(db, march(7).start_of_day())
  expect db.member_order == ["b", "e", "d", "a", "c"] and not lacks_member_order(db)
}
