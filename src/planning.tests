import server/scenarios { TestClient }
import ./account { joined }
import ./main { play }
import ./room { set_up_room }

with scenarios

// Scenes begin on Monday, March 1, 2027.
pub fn march(day: time.Day) -> Date { Date { year: 2027, month: 3, day } }

// Plans a topic on these days of March, and returns its id.
pub fn plan(leader: TestClient, title: Title, days: [time.Day]) -> Text {
  leader.send(Server.planning.add_topic(days.map(march), title, ""))
}

test "a topic needs dates that are free, and neither past nor far ahead" {
  play(() => {
    leader = set_up_room(3)
    _ = plan(leader, "Knots", [13, 6, 6])
    refusals: List<(List<Date>, Text)> = [
      ([], "Choose from 1 to 16 meetings."),
      (march(14).through(march(30)), "Choose from 1 to 16 meetings."),
      ([march(20), march(13)], "Knots already meets on March 13."),
      ([Date { year: 2027, month: 2, day: 27 }], "It's too late to meet on February 27, 2027."),
      ([Date { year: 9999, month: 12, day: 31 }], "Meetings can be planned up to two years ahead."),
    ]

    for (dates, message) in refusals {
      expect leader.send(Server.planning.add_topic(dates, "Primes", "")) fails e
        and e.message == message
    }

    expect plan(joined("ann"), "Primes", [20]) fails e and e.kind is :forbidden
  })
}
