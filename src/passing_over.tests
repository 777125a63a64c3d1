// A waiting child's days away. Each scene begins at noon on March 1.
import server/scenarios { Checkpoint, checkpoint, last_as_reply, wait }
import ./main { play }
import ./planning { march, plan }
import ./sample_circle { Family, circle_at_noon, waiting_family }
import ./sheet

with scenarios

fn mail_to_wes(since: Checkpoint) -> List<Text> {
  since.outgoing_calls("MAIL wes-parent@example.com")
    .map(call => Text(last_as_reply([call]).header("subject")))
}

const withdrawn: Text = "The place in Knots is no longer on offer"

test "a child who is away is passed over, keeps their place in line, and is asked once they're free" {
  play(() => {
    ((circle, wes, xia), since) = (circle_at_noon(), checkpoint())
    wes.enter_days(13, 14)
    expect circle.leader.send(Server.sheet.of_topic(circle.knots))?.next_to_ask == "Xia"
    circle.ada.enter_days(6, 13)
    wait(10m)
    expect xia.offers() == ["Knots"] and wes.offers() == [] and mail_to_wes(since) == []
    expect (wes.in_line().position, wes.in_line().turns) == (1, 0)

    wes.take_back_days(13, 14)
    expect xia.offers() == ["Knots"] and wes.offers() == []
    xia.decline("Knots")
    expect wes.offers() == ["Knots"]
  })
}

test "an offer passes on when new days clash with it, with an email unless the parent entered them" {
  play(() => {
    (circle, wes, xia) = circle_at_noon()
    circle.ada.enter_days(6, 20)
    wait(6m)

    (since, is_by_leader) = (checkpoint(), each(false, true))
    Family { ..wes, parent: if is_by_leader { circle.leader } else { wes.parent } }.enter_days(6, 6)
    expect wes.offers() == [] and xia.offers() == ["Knots"]
    wait(1h)
    expect mail_to_wes(since) == if is_by_leader { [withdrawn] } else { [] }
  })
}

test "an offer passes on when a new meeting clashes with it, and the email follows in five minutes" {
  play(() => {
    (circle, wes, xia) = circle_at_noon()
    circle.ada.enter_days(6, 20)
    wait(6m)

    since = checkpoint()
    wes.enter_days(20, 20)
    expect wes.offers() == ["Knots"]
    circle.leader.send(Server.planning.add_meeting(circle.knots, march(20)))
    expect wes.offers() == [] and xia.offers() == ["Knots"]
    wait(295s)
    expect mail_to_wes(since) == []
    wait(25s)
    expect mail_to_wes(since) == [withdrawn]
  })
}

test "an offer that clashes with a new meeting leaves its chair to a newer one, which keeps its deadline" {
  play(() => {
    ((circle, wes, xia), _) = (circle_at_noon(), waiting_family("Yan"))
    circle.ada.enter_days(6, 20)
    circle.ben.enter_days(6, 13)
    wes.enter_days(20, 20)
    offered = copy xia.place("Knots").status
    scenarios.move_clock(24h)
    circle.leader.send(Server.planning.add_meeting(circle.knots, march(20)))
    expect wes.offers() == [] and xia.place("Knots").status == offered
    expect circle.summary().offered == 1
  })
}

test "accepting a place doesn't pass another offer on to a child who is away for it" {
  play(() => {
    (circle, wes, xia) = circle_at_noon()
    xia.enter_days(27, 27)
    _ = plan(circle.leader, "Primes", [20, 27])
    circle.ada.enter_days(6, 27)
    expect wes.offers() == ["Knots", "Primes"]
    offered = copy wes.place("Primes").status
    scenarios.move_clock(24h)
    wes.accept("Knots")
    expect wes.place("Primes").status == offered and xia.in_line().position == 1
  })
}
