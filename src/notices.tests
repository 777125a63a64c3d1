import calls { Edit, Seen }
import server/scenarios { checkpoint, kill, move_clock, set_peer, start, wait }
import ./inbox { last_email, offered, subjects, withdrawn }
import ./main { play }
import ./planning
import ./roster { Listing }
import ./sample_circle { full_circle, march, plan, set_up_room, waiting_family }
import ./family

with scenarios

test "an offer is emailed with its dates and its deadline, and only to that child's parent" {
  play(() => {
    (circle, _, _) = (full_circle(), waiting_family("Wes"), waiting_family("Xia"))
    since = checkpoint()
    circle.ada.report([6, 13])
    wait(320s)
    expect subjects("wes-parent", since) == [offered]
    expect since.outgoing_calls("MAIL").size == 1

    email = last_email("wes-parent", since)
    expect email.contains("- Saturday, March 6 at 10:00 AM")
      and email.contains("- Saturday, March 13 at 10:00 AM")
    expect email.contains("by Thursday, March 4 at 8:00 PM")
  })
}

test "a parent hears of each change to a place that they didn't make themselves" {
  play(() => {
    (circle, wes) = (full_circle(), waiting_family("Wes"))
    circle.ada.report([6, 13])
    wait(6m)

    var since = checkpoint()
    circle.ada.take_back(6)
    wait(320s)
    expect subjects("wes-parent", since) == [withdrawn]

    since = checkpoint()
    circle.ben.report([6])
    wait(320s)
    expect subjects("wes-parent", since) == [offered]

    since = checkpoint()
    wes.accept("Knots")
    circle.ben.report([13])
    circle.leader.send(Server.planning.cancel_meeting(circle.knots, march(13)))
    wait(20s)
    expect subjects("wes-parent", since) == ["Knots has new dates or times"]

    since = checkpoint()
    circle.leader.send(Server.planning.cancel_topic(circle.knots, Seen.of(1)))
    wait(20s)
    expect subjects("wes-parent", since) == ["Wes's place in Knots is canceled"]
  })
}

test "a parent who has yet to answer is told when an earlier meeting brings the deadline forward" {
  play(() => {
    (leader, _) = (set_up_room(2), waiting_family("Wes"))
    knots = plan(leader, "Knots", [6, 13])
    wait(6m)

    since = checkpoint()
    leader.send(Server.planning.add_meeting(knots, march(2)))
    wait(320s)
    expect subjects("wes-parent", since) == ["Knots has new dates or times"]
    expect last_email("wes-parent", since)
      .contains("accept or decline by Tuesday, March 2 at 10:00 AM")
  })
}

test "an open offer is emailed to an address that the leader corrects, and not again to the other" {
  play(() => {
    circle = full_circle()
    listing = Listing { name: "Xia", parent: "xena@example.com", other_parent: "typo@example.com" }
    xia = circle.leader.send(Server.roster.add_waiting(listing))
    circle.ada.report([6, 13])
    wait(6m)

    (since, corrected) = (checkpoint(), Listing { ..listing, other_parent: "xavi@example.com" })
    _ = circle.leader.send(Server.roster.update(xia, Edit.of(listing, corrected)))
    wait(320s)
    expect subjects("xavi", since) == ["A guest place for Xia in Knots"]
    expect since.outgoing_calls("MAIL").size == 1
  })
}

test "an email outlasts an outage and a restart, unless it's out of date or its reader has gone" {
  play(() => {
    (circle, wes) = (full_circle(), waiting_family("Wes"))
    listing = Listing { name: "Xia", parent: "xena@example.com", other_parent: "typo@example.com" }
    xia = circle.leader.send(Server.roster.add_waiting(listing))
    set_peer("smtp", :down)
    circle.ada.report([6, 13])
    wait(301s)
    wes.decline("Knots")
    wait(301s)
    _ = circle.leader.send(Server.roster.update(xia, Edit.of(listing, Listing {
      ..listing,
      other_parent: "",
    })))

    kill()
    since = checkpoint()
    set_peer("smtp", :ok)
    start([])
    wait(10m + 20s)
    expect subjects("xena", since) == ["A guest place for Xia in Knots"]
    expect since.outgoing_calls("MAIL").size == 1
  })
}

test "an offer that ran out while the server was down isn't emailed" {
  play(() => {
    (circle, _, _) = (full_circle(), waiting_family("Wes"), waiting_family("Xia"))
    is_still_waiting = each(true, false)
    set_peer("smtp", :down, optional: is_still_waiting)
    circle.ada.report([6, 13])
    wait(if is_still_waiting { 5s } else { 305s })
    kill()
    move_clock(100h)  // to 08:00 on March 5, in New York

    since = checkpoint()
    set_peer("smtp", :ok)
    start([])
    wait(320s)
    expect subjects("wes-parent", since) == []
    wait(20s)
    expect subjects("xia-parent", since) == ["A guest place for Xia in Knots"]
  })
}

test "a guest who is taken off the list is emailed, unless their own parent did that" {
  play(() => {
    (circle, wes) = (full_circle(), waiting_family("Wes"))
    circle.ada.report([6, 13])
    wes.accept("Knots")
    wait(20s)

    (since, is_by_leader) = (checkpoint(), each(false, true))
    remover = if is_by_leader { circle.leader } else { wes.parent }
    remover.send(Server.family.leave_waiting_list(wes.child_id))
    wait(20s)
    expect subjects("wes-parent", since).size == if is_by_leader { 1 } else { 0 }
  })
}
