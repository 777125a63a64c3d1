import calls { Seen }
import tasks
import server/scenarios { becomes_true, kill, move_clock, start }
import ./main { play }
import ./sample_circle { change_settings, full_circle, march, plan, waiting_family }
import ./places
import ./attendance

with scenarios

test "two families' absences make one place, which goes to the child who has waited longest" {
  play(() => {
    (circle, wes, xia) = (full_circle(), waiting_family("Wes"), waiting_family("Xia"))
    circle.ada.report([6])
    expect wes.offers() == []
    circle.ben.report([13])
    expect wes.offers() == ["Knots"] and xia.offers() == []
  })
}

test "a child who joins the list is offered a place that's already spare" {
  play(() => {
    full_circle().ada.report([6, 13])
    expect waiting_family("Wes").offers() == ["Knots"]
  })
}

test "accepting uses a turn and declining doesn't, and neither changes who has waited longest" {
  play(() => {
    (circle, wes, xia) = (full_circle(), waiting_family("Wes"), waiting_family("Xia"))
    _ = (plan(circle.leader, "Primes", [20]), plan(circle.leader, "Maps", [27]))
    circle.ada.report([6, 13])
    wes.decline("Knots")
    expect wes.in_line().position == 1 and wes.in_line().turns == 0
    xia.accept("Knots")

    circle.ada.report([20])
    wes.accept("Primes")
    circle.ada.report([27])
    expect wes.in_line().turns == 1 and xia.in_line().turns == 1
    expect wes.offers() == ["Maps"] and xia.offers() == []
  })
}

test "a child who accepts one of two offers only keeps the other if nobody else is due a turn" {
  play(() => {
    (circle, wes) = (full_circle(), waiting_family("Wes"))
    _ = (plan(circle.leader, "Primes", [20]), plan(circle.leader, "Maps", [27]))
    circle.ada.report([6, 13, 20, 27])
    xia = waiting_family("Xia")
    expect wes.offers() == ["Knots", "Primes", "Maps"] and xia.offers() == []

    circle.ben.report([27])
    wes.accept("Primes")
    expect wes.offers() == ["Maps"] and xia.offers() == ["Knots", "Maps"]
  })
}

test "a member who comes back displaces an offer, but not a confirmed guest" {
  play(() => {
    (circle, wes) = (full_circle(), waiting_family("Wes"))
    circle.ada.report([6, 13])
    stale = Seen.of(wes.place("Knots").invitation)
    circle.ada.take_back(13)
    expect wes.parent.send(Server.places.accept(stale)) fails e
      and e.message == "That place is no longer on offer. It hasn't cost a turn."

    circle.ben.report([13])
    wes.accept("Knots")
    expect circle.ben.take_back(13) fails e and e.message.contains("can't be taken back")
    wes.parent.send(Server.places.give_back(circle.knots, wes.child_id))
    circle.ben.take_back(13)
    expect wes.in_line().turns == 0
  })
}

test "when a guest accepts just as a member comes back, exactly one of them gets the chair" {
  play(() => {
    (circle, wes) = (full_circle(), waiting_family("Wes"))
    circle.ada.report([6, 13])
    accepting = Server.places.accept(Seen.of(wes.place("Knots").invitation))
    coming_back = Server.attendance.take_back(circle.ada.child_id, march(6))
    simulate(only: [], () => {
      (guest, member) = tasks.all(
        () => wes.parent.post_call(accepting),
        () => circle.ada.parent.post_call(coming_back),
      )
      expect (guest.status() == 200) != (member.status() == 200)
      first = copy circle.summary().meetings[0]
      expect first.members + first.guests == 2 and (first.guests == 1) == (guest.status() == 200)
    })
  })
}

test "when two members come back at once and a guest needs one chair, exactly one of them does" {
  play(() => {
    (circle, wes) = (full_circle(), waiting_family("Wes"))
    circle.ada.report([6, 13])
    circle.ben.report([6])
    wes.accept("Knots")
    simulate(only: [], () => {
      (ada, ben) = tasks.all(
        () => circle.ada.parent.post_call(
          Server.attendance.take_back(circle.ada.child_id, march(6))
        ),
        () => circle.ben.parent.post_call(
          Server.attendance.take_back(circle.ben.child_id, march(6))
        ),
      )
      expect [ada.status(), ben.status()].sorted() == [200, 400]
      expect circle.members_coming() == [1, 1] and circle.summary().guests == 1
    })
  })
}

test "an accepted place is saved once, even if the server crashes or its disk fails" {
  play(() => {
    (circle, wes) = (full_circle(), waiting_family("Wes"))
    circle.ada.report([6, 13])
    accepting = Server.places.accept(Seen.of(wes.place("Knots").invitation))
    same_call = wes.parent.with_header("idempotency-key", "accept")
    _ = simulate(() => same_call.post_call(accepting))
    same_call.send(accepting)
    expect wes.in_line().turns == 1 and circle.summary().guests == 1
  })
}

test "an unanswered offer passes on by itself, even after a restart, and ends as the topic begins" {
  play(() => {
    (circle, wes, xia) = (full_circle(), waiting_family("Wes"), waiting_family("Xia"))
    change_settings(circle.leader, it => it.days_to_answer = 4)
    circle.ada.report([6, 13])
    move_clock(111h)  // to 19:00 on March 5, in New York
    expect scenarios.consistently(10s, () => wes.offers() == ["Knots"])
    kill()
    move_clock(2h)
    start([])
    expect becomes_true(10s, () => xia.offers() == ["Knots"])
    expect wes.place("Knots").status is :passed(:no_answer) and wes.in_line().position == 1

    too_late = Seen.of(xia.place("Knots").invitation)
    move_clock(13h)  // to 10:00 on March 6, in New York
    expect xia.parent.send(Server.places.accept(too_late)) fails e
      and e.message.contains("The time to answer has passed")
    expect becomes_true(10s, () => circle.summary().offered == 0)
  })
}

test "nobody but the child's own parent answers an offer, not even a leader" {
  play(() => {
    (circle, wes, xia) = (full_circle(), waiting_family("Wes"), waiting_family("Xia"))
    circle.ada.report([6, 13])
    invitation = copy wes.place("Knots").invitation
    for call in [
      Server.places.accept(Seen.of(invitation)),
      Server.places.decline(circle.knots, wes.child_id),
      Server.places.give_back(circle.knots, wes.child_id),
      Server.places.ask_again(circle.knots, wes.child_id),
    ] {
      expect xia.parent.send(call) fails e and e.kind is :not_found
      expect circle.leader.send(call) fails e and e.kind is :forbidden
    }

    jumping = Seen.of(places.Invitation { ..invitation, child_id: xia.child_id })
    expect xia.parent.send(Server.places.accept(jumping)) fails e and e.kind is :invalid
    expect wes.offers() == ["Knots"]
  })
}

test "a clock that's set back past a meeting's start saves nothing wrong, and is outlasted" {
  play(() => {
    circle = full_circle()
    _ = plan(circle.leader, "Primes", [20])
    circle.ada.report([6, 13])
    move_clock(127h)  // to 11:00 on March 6, in New York
    change_settings(circle.leader, it => it.chairs = 3)
    wes = waiting_family("Wes")

    // Knots is to come again, and every change would offer it on an old count of the chairs.
    move_clock(-2h)
    reporting = Server.attendance.report(circle.ada.child_id, [march(20)])
    expect circle.ada.parent.post_call(reporting).status() == 500
    expect wes.offers() == ["Primes"]

    move_clock(1h)
    circle.ada.parent.send(reporting)
  })
}
