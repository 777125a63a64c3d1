// Whether an offer is emailed when the child has had one for that topic before.
import calls { Edit }
import server/scenarios { Checkpoint, checkpoint, set_peer, wait }
import ./inbox { all_subjects, last_email, offered, only_email, subjects, withdrawn }
import ./main { play }
import ./model/child { Profile }
import ./offer_scenes {
  add_wes_as_a_member, email_the_offer, nearly_offered, offer_of_a_third_chair, take_off_the_list,
}
import ./roster { Listing }
import ./sample_circle { Family, Sample, circle_at_noon }
import ./family
import ./places

with scenarios

fn ask_again(circle: Sample, wes: Family) {
  wes.parent.send(Server.places.ask_again(circle.knots, wes.child_id))
}

// The dates and the deadline are those of the first offer.
fn expect_the_same_offer(name: Str, since: Checkpoint) {
  expect subjects(name, since) == [offered]
  expect only_email(name, since).lines()[1..5] == [
    "- Saturday, March 6 at 10:00 AM",
    "- Saturday, March 13 at 10:00 AM",
    "",
    "Please accept or decline by Thursday, March 4 at 8:00 PM. Declining doesn't cost a turn.",
  ]
}

test "a second offer is emailed after five minutes, though its dates and deadline are the same" {
  play(() => {
    (circle, wes, xia) = circle_at_noon()
    since = email_the_offer(circle)
    has_declined = each(true, false)
    if has_declined { wes.decline("Knots") } else { wes.enter_days(13, 13) }
    wait(1h)
    if has_declined { ask_again(circle, wes) } else { wes.take_back_days(13, 13) }
    wait(4h)
    xia.decline("Knots")
    wait(295s)
    expect subjects("wes-parent", since) == []
    for delay in [10s, 1h] {
      wait(delay)
      expect_the_same_offer("wes-parent", since)
    }
  })
}

test "an offer that's withdrawn and comes back before the family has heard brings no email" {
  play(() => {
    (circle, wes, _) = circle_at_noon()
    since = email_the_offer(circle)
    circle.ada.take_back(13)
    wait(1m)
    circle.ada.report([13])
    wait(1h)
    expect wes.offers() == ["Knots"] and since.outgoing_calls("MAIL").is_empty()
  })
}

test "an offer that's back before its end is emailed is only emailed again if its deadline is new" {
  play(() => {
    (circle, _) = nearly_offered()
    circle.ada.report([13])
    wait(3h)

    since = checkpoint()
    for expected in [List<Text>(), [offered]] {
      circle.ada.take_back(13)
      wait(1m)
      circle.ada.report([13])
      wait(24h)
      expect all_subjects(since) == expected
    }

    expect last_email("wes-parent", since).contains("by Friday, March 5 at 8:00 PM")
    circle.ada.take_back(13)
    wait(295s)
    expect all_subjects(since) == [offered]
    wait(10s)
    expect all_subjects(since) == [offered, withdrawn]
  })
}

test "an offer is emailed again if the last email canceled the place" {
  play(() => {
    (circle, wes) = nearly_offered()
    since = email_the_offer(circle)
    wes.accept("Knots")
    circle.leader.send(Server.family.leave_waiting_list(wes.child_id))
    wait(5s)
    _ = wes.parent.send(Server.family.join_waiting_list(Profile { name: "Wes" }))
    wait(6m)
    expect all_subjects(since) == ["Wes's place in Knots is canceled", offered]
  })
}

test "a guest who loses their place while mail is down, and is offered it again, hears of the offer" {
  play(() => {
    (circle, wes, xia) = circle_at_noon()
    _ = email_the_offer(circle)
    wes.accept("Knots")
    set_peer("smtp", :down)
    circle.leader.send(Server.family.leave_waiting_list(wes.child_id))
    wait(5s)
    _ = wes.parent.send(Server.family.join_waiting_list(Profile { name: "Wes" }))
    xia.decline("Knots")
    wait(12m)
    since = checkpoint()
    set_peer("smtp", :ok)
    wait(1h)
    expect_the_same_offer("wes-parent", since)
  })
}

test "a second offer is emailed if the first was declined while its email was with the relay" {
  play(() => {
    (circle, wes, xia) = circle_at_noon()
    set_peer("smtp", :slow(20s))
    circle.ada.report([6, 13])
    wait(305s)
    wes.decline("Knots")
    wait(1h)

    since = checkpoint()
    ask_again(circle, wes)
    xia.decline("Knots")
    wait(1h)
    expect_the_same_offer("wes-parent", since)
  })
}

test "a second offer is emailed to an address that wasn't the child's when the first was declined" {
  play(() => {
    (circle, wes, xia) = circle_at_noon()
    alone = copy circle.leader.send(Server.roster.waiting())[0].listing
    with_walt = Listing { ..alone, other_parent: "walt@example.com" }
    _ = circle.leader.send(Server.roster.update(wes.child_id, Edit.of(alone, with_walt)))
    circle.ada.report([6, 13])
    wait(1h)

    since = checkpoint()
    _ = circle.leader.send(Server.roster.update(wes.child_id, Edit.of(with_walt, alone)))
    wes.decline("Knots")
    _ = circle.leader.send(Server.roster.update(wes.child_id, Edit.of(alone, with_walt)))
    ask_again(circle, wes)
    xia.decline("Knots")
    wait(1h)
    expect_the_same_offer("walt", since)
  })
}

test "a child who has been a member since their last offer is emailed the next one" {
  play(() => {
    ((circle, wes, xia), since) = (offer_of_a_third_chair(), checkpoint())
    for child in [copy xia, copy wes] { take_off_the_list(circle, child) }
    add_wes_as_a_member(circle)
    wait(1h)
    circle.leader.send(Server.roster.remove_member(wes.child_id))
    _ = wes.parent.send(Server.family.join_waiting_list(Profile { name: "Wes" }))
    wait(1h)
    expect subjects("wes-parent", since) == [offered]
  })
}
