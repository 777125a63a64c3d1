import test_tabs { css }
import server/scenarios { becomes_true, move_clock }
import ./main { play }
import ./sample_circle { full_circle, plan, waiting_family }
import ./roster
import ./family

with scenarios

test "an offer appears by itself, and accepting it locks the member's absences" with test_tabs {
  play(() => {
    (circle, wes, _) = (full_circle(), waiting_family("Wes"), waiting_family("Xia"))
    tab = wes.parent.open_tab("/")
    expect tab.texts(css(".stats dd")) == ["1 of 2", "0", "Mar 1, 2027"]
    circle.ada.report([6, 13])
    circle.ben.report([13])
    expect becomes_true(15s, () => tab.is_visible("A guest place for Wes"))
    expect tab.texts(css(".date-chips li")) == ["Sat, Mar 6", "Sat, Mar 13"]
    expect tab.has_text(css(".offer"), "Answer by Thu, Mar 4 at 8:00")

    tab.click("Accept Knots for Wes")
    expect tab.count(css(".offer")) == 0 and tab.texts(css(".places .badge")) == ["Guest"]
    expect tab.texts(css(".stats dd")) == ["2 of 2", "1", "Mar 1, 2027"]

    // Ben is away on the 13th too, so the guest doesn't need Ada's chair then.
    member_tab = circle.ada.parent.open_tab("/")
    expect member_tab.texts(css(".seat span")) == ["Lent to a guest", "Away"]
    expect member_tab.is_disabled("Ada is away on Mar 6")
    member_tab.click("Topics")
    expect schedule.chairs_drawn(member_tab) == [1, 2, 0, 1]
    expect member_tab.is_visible("Another guest could come if a chair were spare on Mar 6.")
  })
}

test "a parent declines, asks again, accepts, and then gives the place back" with test_tabs {
  play(() => {
    (circle, wes) = (full_circle(), waiting_family("Wes"))
    circle.ada.report([6, 13])
    tab = wes.parent.open_tab("/")
    tab.click("Decline Knots for Wes")
    tab.click("Decline the place")
    expect tab.texts(css(".places .badge")) == ["Declined"]

    tab.click("Ask us again about Knots")
    tab.click("Accept Knots for Wes")
    tab.click("Give back Knots")
    tab.click("Give it back")
    expect tab.texts(css(".places .badge")) == ["Given back"]
    expect tab.texts(css(".stats dd")) == ["1 of 1", "0", "Mar 1, 2027"]
  })
}

test "a member whose request arrives just after a guest accepts is told why it's refused"
    with test_tabs {
  play(() => {
    (circle, wes) = (full_circle(), waiting_family("Wes"))
    circle.ada.report([6, 13])
    tab = circle.ada.parent.open_tab("/")
    tab.set_network(:late_request(2s))
    tab.click("Ada is away on Mar 6")
    wes.accept("Knots")
    expect becomes_true(10s, () => tab.has_text(css("body"), "needs this chair on March 6"))
    expect becomes_true(
      10s,
      () => tab.texts(css(".seat span")) == ["Lent to a guest", "Lent to a guest"],
    )
  })
}

test "a parent whose acceptance arrives just after a member comes back is told so" with test_tabs {
  play(() => {
    (circle, wes) = (full_circle(), waiting_family("Wes"))
    circle.ada.report([6, 13])
    tab = wes.parent.open_tab("/")
    tab.set_network(:late_request(2s))
    tab.click("Accept Knots for Wes")
    circle.ada.take_back(6)
    expect becomes_true(10s, () => tab.has_text(css("body"), "That place is no longer on offer."))
    expect wes.in_line().turns == 0
  })
}

test "a parent with two offers is warned, and each place is shown for as long as it matters"
    with test_tabs {
  play(() => {
    (circle, wes) = (full_circle(), waiting_family("Wes"))
    _ = plan(circle.leader, "Primes", [10])
    circle.ada.report([6, 10, 13])
    tab = wes.parent.open_tab("/")
    expect tab.has_text(css("main"), "other offers may pass")
    wes.accept("Knots")
    wes.decline("Primes")

    move_clock(168h)  // Knots has begun.
    tab.reload()
    expect tab.texts(css(".places .badge")) == ["Guest", "Declined"]
    expect tab.texts(css(".places button")) == ["Ask us again"]

    move_clock(168h)  // Both are over.
    tab.reload()
    expect tab.texts(css(".places .badge")) == ["Was a guest"]
    expect circle.leader.send(Server.roster.waiting())[0].places.is_empty()
    wes.parent.send(Server.family.leave_waiting_list(wes.child_id))
    expect wes.parent.send(Server.family.children()).is_empty()
  })
}
