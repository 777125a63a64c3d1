// When a family is told that an offer has gone, and when they mustn't be.
import calls { Edit, Seen }
import server/scenarios { checkpoint, kill, move_clock, set_peer, start, wait }
import ./inbox { all_subjects, offered, subjects, to_members, withdrawn }
import ./main { play }
import ./offer_scenes {
  add_wes_as_a_member, email_the_offer, nearly_offered, offer_of_a_third_chair, slip_ten_times,
  take_off_the_list,
}
import ./places
import ./roster
import ./sample_circle { add_member_for, change_settings, circle_at_noon, skip_to }
import ./family
import ./planning { Description }

with scenarios

test "a family isn't told of an ending that they know of, even after a slip" {
  play(() => {
    (circle, wes) = nearly_offered()
    since = email_the_offer(circle)
    slip_ten_times(circle.ada)
    circle.ada.report([13])
    match each("accept", "decline", "leave", "run out") {
      "accept" => wes.accept("Knots")
      "decline" => wes.decline("Knots")
      "leave" => wes.parent.send(Server.family.leave_waiting_list(wes.child_id))
      else => move_clock(96h)
    }

    wait(1h)
    expect all_subjects(since) == []
  })
}

test "after declining, a family only hears of the end of a later offer that they were emailed" {
  play(() => {
    (circle, wes) = nearly_offered()
    since = email_the_offer(circle)
    wes.decline("Knots")
    has_same_deadline = each(true, false)
    if not has_same_deadline { move_clock(24h) }
    wes.parent.send(Server.places.ask_again(circle.knots, wes.child_id))
    if has_same_deadline { wait(6m) }
    circle.ada.take_back(13)
    wait(6m)
    expect all_subjects(since) == if has_same_deadline { [offered, withdrawn] } else { [] }
  })
}

test "an emailed offer whose topic is canceled is withdrawn by name" {
  play(() => {
    (circle, _) = nearly_offered()
    since = email_the_offer(circle)
    circle.leader.send(Server.planning.cancel_topic(circle.knots, Seen.of(0)))
    wait(6m)
    expect all_subjects(since) == to_members("Knots is off on March 6 and March 13") + [withdrawn]
  })
}

test "a new title brings no email, and the offer is then withdrawn under it" {
  play(() => {
    (circle, _, _) = circle_at_noon()
    since = email_the_offer(circle)
    knots = Description { title: "Knots", about: "" }
    renaming = Edit.of(knots, Description { ..knots, title: "Braids" })
    _ = circle.leader.send(Server.planning.describe(circle.knots, renaming))
    wait(1h)
    circle.ada.take_back(13)
    wait(295s)
    expect all_subjects(since) == []
    for delay in [10s, 1h] {
      wait(delay)
      expect subjects("wes-parent", since) == ["The place in Braids is no longer on offer"]
      expect all_subjects(since).size == 1
    }
  })
}

test "an offer that's withdrawn while its email is on the way is followed by another" {
  play(() => {
    ((circle, _), since) = (nearly_offered(), checkpoint())
    set_peer("smtp", :slow(20s))
    circle.ada.report([13])
    wait(305s)
    circle.ada.take_back(13)
    wait(10m)
    expect all_subjects(since) == [offered, withdrawn]
  })
}

test "a child who is taken off the list is told so, unless they've become a member" {
  play(() => {
    ((circle, wes, _), since) = (offer_of_a_third_chair(), checkpoint())
    take_off_the_list(circle, wes)
    wait(1m)
    if each(true, false) {
      add_wes_as_a_member(circle)
      wait(1h)
      expect since.outgoing_calls("MAIL").is_empty()
    } else {
      wait(235s)
      expect subjects("wes-parent", since) == []
      wait(10s)
      expect subjects("wes-parent", since) == [withdrawn]
    }
  })
}

test "a child who is moved to the members just after losing an offer isn't told of it" {
  play(() => {
    (circle, _, xia) = circle_at_noon()
    change_settings(circle.leader, it => it.chairs = 4)
    wait(1h)
    since = checkpoint()
    _ = add_member_for(circle.leader, "Cy", "cat")
    wait(1m)
    _ = circle.leader.send(Server.roster.make_member(xia.child_id))
    wait(1h)
    expect subjects("xia-parent", since) == [] and subjects("wes-parent", since) == [withdrawn]
  })
}

test "nor is one who becomes a member while mail is down, unless the topic is canceled" {
  play(() => {
    (circle, wes, _) = offer_of_a_third_chair()
    loss = each("offer", "place", "topic")
    if loss != "offer" { wes.accept("Knots") }
    set_peer("smtp", :down)
    if loss == "topic" {
      circle.leader.send(Server.planning.cancel_topic(circle.knots, Seen.of(1)))
    }

    take_off_the_list(circle, wes)
    wait(10m)
    add_wes_as_a_member(circle)
    since = checkpoint()
    set_peer("smtp", :ok)
    wait(1h)
    expect subjects("wes-parent", since)
      == if loss == "topic" { ["Wes's place in Knots is canceled"] } else { [] }
  })
}

test "an offer that runs out at the emailed deadline isn't said to be withdrawn after a move" {
  play(() => {
    (circle, _, _) = offer_of_a_third_chair()
    skip_to(4, 19)
    since = checkpoint()
    match each("just before", "mail is down", "the server is down too") {
      "just before" => {
        wait(57m)
        circle.move(13, 20)
      }
      delay => {
        set_peer("smtp", :down)
        circle.move(13, 20)
        wait(10m)
        if delay == "the server is down too" { kill() }
        move_clock(2h)
        set_peer("smtp", :ok)
        if delay == "the server is down too" { start([]) }
      }
    }

    wait(1h)
    expect subjects("wes-parent", since) == []
  })
}

test "an offer that runs out sooner than was emailed is said to be withdrawn" {
  play(() => {
    ((circle, _, _), since) = (offer_of_a_third_chair(), checkpoint())
    set_peer("smtp", :down)
    circle.move(6, 2)
    wait(10m)
    kill()
    move_clock(24h)
    set_peer("smtp", :ok)
    start([])
    wait(1h)
    expect subjects("wes-parent", since) == [withdrawn]
  })
}

test "an offer that's declined or runs out while the relay has its email isn't said to be withdrawn" {
  play(() => {
    (circle, wes, _) = circle_at_noon()
    change_settings(circle.leader, it => it.chairs = 3)
    is_declined = each(true, false)
    kill()
    skip_to(4, if is_declined { 19 } else { 20 })
    since = checkpoint()
    set_peer("smtp", :slow(20s))
    start([])
    wait(5s)
    if is_declined {
      circle.move(13, 20)
      wes.decline("Knots")
    }

    wait(2h)
    expect subjects("wes-parent", since) == [offered]
  })
}
