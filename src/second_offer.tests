// An offer that comes after the family knew that an earlier one had ended. The scenes begin at noon
// on March 1, with Knots planned for March 6 and 13.
import calls { Edit }
import server/scenarios { Checkpoint, checkpoint, set_peer, wait }
import ./inbox { offered, only_email, subjects }
import ./main { play }
import ./model/child { Profile }
import ./roster { Listing }
import ./sample_circle { Family, Sample, circle_at_noon }
import ./family
import ./places

with scenarios

// It's 1 PM, and Wes's parent has been emailed the offer of Ada's chair.
pub fn emailed_offer() -> (Sample, Family, Family) {
  (circle, wes, xia) = circle_at_noon()
  circle.ada.report([6, 13])
  wait(1h)
  (circle, wes, xia)
}

fn ask_again(circle: Sample, wes: Family) {
  wes.parent.send(Server.places.ask_again(circle.knots, wes.child_id))
}

// The dates and the deadline are those of the first offer.
fn expect_the_same_offer(name: Str, since: Checkpoint) {
  expect subjects(name, since) == [offered]
  expect only_email(name, since).lines()[1..5] == [
    "- Saturday, March 6 at 10:00 AM",
    "- Saturday, March 13 at 10:00 AM",
    "",
    "Please accept or decline by Thursday, March 4 at 8:00 PM. Declining doesn't cost a turn.",
  ]
}

test "a second offer is emailed after five minutes, though its dates and deadline are the same" {
  play(() => {
    ((circle, wes, xia), since) = (emailed_offer(), checkpoint())
    has_declined = each(true, false)
    if has_declined { wes.decline("Knots") } else { wes.enter_days(13, 13) }
    wait(1h)
    if has_declined { ask_again(circle, wes) } else { wes.take_back_days(13, 13) }
    wait(4h)
    xia.decline("Knots")
    wait(295s)
    expect subjects("wes-parent", since) == []
    for delay in [10s, 1h] {
      wait(delay)
      expect_the_same_offer("wes-parent", since)
    }
  })
}

test "an offer that's withdrawn and comes back before the family has heard brings no email" {
  play(() => {
    ((circle, wes, _), since) = (emailed_offer(), checkpoint())
    circle.ada.take_back(13)
    wait(1m)
    circle.ada.report([13])
    wait(1h)
    expect wes.offers() == ["Knots"] and since.outgoing_calls("MAIL").is_empty()
  })
}

test "a guest who loses their place while mail is down, and is offered it again, hears of the offer" {
  play(() => {
    (circle, wes, xia) = emailed_offer()
    wes.accept("Knots")
    set_peer("smtp", :down)
    circle.leader.send(Server.family.leave_waiting_list(wes.child_id))
    wait(5s)
    _ = wes.parent.send(Server.family.join_waiting_list(Profile { name: "Wes" }))
    xia.decline("Knots")
    wait(12m)
    since = checkpoint()
    set_peer("smtp", :ok)
    wait(1h)
    expect_the_same_offer("wes-parent", since)
  })
}

test "a second offer is emailed if the first was declined while its email was with the relay" {
  play(() => {
    (circle, wes, xia) = circle_at_noon()
    set_peer("smtp", :slow(20s))
    circle.ada.report([6, 13])
    wait(305s)
    wes.decline("Knots")
    wait(1h)

    since = checkpoint()
    ask_again(circle, wes)
    xia.decline("Knots")
    wait(1h)
    expect_the_same_offer("wes-parent", since)
  })
}

test "a second offer is emailed to an address that wasn't the child's when the first was declined" {
  play(() => {
    (circle, wes, xia) = circle_at_noon()
    alone = copy circle.leader.send(Server.roster.waiting())[0].listing
    with_walt = Listing { ..alone, other_parent: "walt@example.com" }
    _ = circle.leader.send(Server.roster.update(wes.child_id, Edit.of(alone, with_walt)))
    circle.ada.report([6, 13])
    wait(1h)

    since = checkpoint()
    _ = circle.leader.send(Server.roster.update(wes.child_id, Edit.of(with_walt, alone)))
    wes.decline("Knots")
    _ = circle.leader.send(Server.roster.update(wes.child_id, Edit.of(alone, with_walt)))
    ask_again(circle, wes)
    xia.decline("Knots")
    wait(1h)
    expect_the_same_offer("walt", since)
  })
}
