// When a family mustn't be told that an offer has gone. The scenes begin at noon on March 1, with
// Knots planned for March 6 and 13.
import calls { Seen }
import server/scenarios { checkpoint, kill, move_clock, set_peer, start, wait }
import ./inbox { offered, subjects, withdrawn }
import ./main { play }
import ./model/child { Profile }
import ./roster
import ./sample_circle { Family, Sample, add_member_for, change_settings, circle_at_noon, skip_to }
import ./family
import ./planning

with scenarios

// It's 1 PM, and Wes's parent has been emailed the offer of a third chair.
fn offer_of_a_third_chair() -> (Sample, Family, Family) {
  (circle, wes, xia) = circle_at_noon()
  change_settings(circle.leader, it => it.chairs = 3)
  wait(1h)
  (circle, wes, xia)
}

fn take_off_the_list(circle: Sample, child: Family) {
  circle.leader.send(Server.family.leave_waiting_list(child.child_id))
}

fn add_wes_as_a_member(circle: Sample) { _ = add_member_for(circle.leader, "Wes", "wes-parent") }

test "a child who is taken off the list is told so, unless they've become a member" {
  play(() => {
    ((circle, wes, _), since) = (offer_of_a_third_chair(), checkpoint())
    take_off_the_list(circle, wes)
    wait(1m)
    if each(true, false) {
      add_wes_as_a_member(circle)
      wait(1h)
      expect since.outgoing_calls("MAIL").is_empty()
    } else {
      wait(235s)
      expect subjects("wes-parent", since) == []
      wait(10s)
      expect subjects("wes-parent", since) == [withdrawn]
    }
  })
}

test "a child who is moved to the members just after losing an offer isn't told of it" {
  play(() => {
    (circle, _, xia) = circle_at_noon()
    change_settings(circle.leader, it => it.chairs = 4)
    wait(1h)
    since = checkpoint()
    _ = add_member_for(circle.leader, "Cy", "cat")
    wait(1m)
    _ = circle.leader.send(Server.roster.make_member(xia.child_id))
    wait(1h)
    expect subjects("xia-parent", since) == [] and subjects("wes-parent", since) == [withdrawn]
  })
}

test "nor is one who becomes a member while mail is down, unless the topic is canceled" {
  play(() => {
    (circle, wes, _) = offer_of_a_third_chair()
    loss = each("offer", "place", "topic")
    if loss != "offer" { wes.accept("Knots") }
    set_peer("smtp", :down)
    if loss == "topic" {
      circle.leader.send(Server.planning.cancel_topic(circle.knots, Seen.of(1)))
    }

    take_off_the_list(circle, wes)
    wait(10m)
    add_wes_as_a_member(circle)
    since = checkpoint()
    set_peer("smtp", :ok)
    wait(1h)
    expect subjects("wes-parent", since)
      == if loss == "topic" { ["Wes's place in Knots is canceled"] } else { [] }
  })
}

test "a child who has been a member since their last offer is emailed the next one" {
  play(() => {
    ((circle, wes, xia), since) = (offer_of_a_third_chair(), checkpoint())
    for child in [copy xia, copy wes] { take_off_the_list(circle, child) }
    add_wes_as_a_member(circle)
    wait(1h)
    circle.leader.send(Server.roster.remove_member(wes.child_id))
    _ = wes.parent.send(Server.family.join_waiting_list(Profile { name: "Wes" }))
    wait(1h)
    expect subjects("wes-parent", since) == [offered]
  })
}

test "an offer that runs out at the emailed deadline isn't said to be withdrawn after a move" {
  play(() => {
    (circle, _, _) = offer_of_a_third_chair()
    skip_to(4, 19)
    since = checkpoint()
    match each("just before", "mail is down", "the server is down too") {
      "just before" => {
        wait(57m)
        circle.move(13, 20)
      }
      delay => {
        set_peer("smtp", :down)
        circle.move(13, 20)
        wait(10m)
        if delay == "the server is down too" { kill() }
        move_clock(2h)
        set_peer("smtp", :ok)
        if delay == "the server is down too" { start([]) }
      }
    }

    wait(1h)
    expect subjects("wes-parent", since) == []
  })
}

test "an offer that runs out sooner than was emailed is said to be withdrawn" {
  play(() => {
    ((circle, _, _), since) = (offer_of_a_third_chair(), checkpoint())
    set_peer("smtp", :down)
    circle.move(6, 2)
    wait(10m)
    kill()
    move_clock(24h)
    set_peer("smtp", :ok)
    start([])
    wait(1h)
    expect subjects("wes-parent", since) == [withdrawn]
  })
}

test "an offer that's declined or runs out while the relay has its email isn't said to be withdrawn" {
  play(() => {
    (circle, wes, _) = circle_at_noon()
    change_settings(circle.leader, it => it.chairs = 3)
    is_declined = each(true, false)
    kill()
    skip_to(4, if is_declined { 19 } else { 20 })
    since = checkpoint()
    set_peer("smtp", :slow(20s))
    start([])
    wait(5s)
    if is_declined {
      circle.move(13, 20)
      wes.decline("Knots")
    }

    wait(2h)
    expect subjects("wes-parent", since) == [offered]
  })
}
