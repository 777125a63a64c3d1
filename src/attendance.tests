import test_tabs { css }
import server/scenarios { move_clock }
import ./main { play }
import ./sample_circle { Family, full_circle }

with scenarios

test "a parent reports absences, takes one back, and sees what a guest would need" with test_tabs {
  play(() => {
    circle = full_circle()
    tab = circle.ada.parent.open_tab("/")
    tab.click("Ada is away on Mar 13")
    expect tab.texts(css(".seat span")) == ["Coming", "Away"]
    tab.click("Topics")
    expect tab.is_visible("A guest could come if a chair were spare on Mar 6.")

    tab.click("Home")
    tab.click("Ada is away on Mar 13")
    expect circle.members_coming() == [2, 2]
    tab.click("Ada is away for all of Knots")
    expect tab.texts(css(".seat span")) == ["Away", "Away"] and circle.members_coming() == [1, 1]
    tab.click("Topics")
    expect tab.is_visible("There's room for a guest, and nobody left to ask.")
  })
}

test "only a child's parent or a leader changes their absences" {
  play(() => {
    circle = full_circle()
    by_bob = Family { parent: circle.ben.parent, child_id: circle.ada.child_id }
    by_leader = Family { parent: circle.leader, child_id: circle.ada.child_id }
    expect by_bob.report([6]) fails e and e.kind is :not_found
    by_leader.report([6])
    expect by_bob.take_back(6) fails e and e.kind is :not_found
    expect circle.members_coming() == [1, 2]
  })
}

test "a screen that was left open can't change a meeting that has begun" with test_tabs {
  play(() => {
    circle = full_circle()
    tab = circle.ada.parent.open_tab("/")
    move_clock(126h)  // to 10:00 on March 6, in New York
    tab.click("Ada is away for all of Knots")
    expect tab.has_text(css("body"), "The meeting on March 6 has begun, so it can't be changed.")
    expect circle.members_coming() == [2, 2]
    expect tab.texts(css(".seat strong")) == ["Sat, Mar 13"]
  })
}

test "an absence is saved once, whatever the network does" with test_tabs {
  play(() => {
    circle = full_circle()
    tab = circle.ada.parent.open_tab("/")
    tab.set_network(each(:lost_request(1), :lost_reply(1), :repeat(5s)))
    tab.click("Ada is away on Mar 6")
    scenarios.wait(45s)
    expect circle.members_coming() == [1, 2] and tab.texts(css(".seat span")) == ["Away", "Coming"]
  })
}
