import test_tabs { BrowserTab, css, role }
import server/scenarios { move_clock }
import ./account { joined }
import ./main { play }
import ./sample_circle { add_member_for, change_settings, full_circle, plan, set_up_room }

with scenarios

// How many chairs of each kind are drawn on the screen: members, guests, offered and spare.
pub fn chairs_drawn(tab: BrowserTab) -> List<Int> {
  ["member", "guest", "offered", "spare"].map(use => tab.count(css(".round-table .{use}")))
}

test "a leader plans a topic after the last one, and skips a week" with test_tabs {
  play(() => {
    leader = set_up_room(3)
    _ = plan(leader, "Knots", [3, 10])
    tab = leader.open_tab("/topics")
    tab.click("Plan a topic")
    expect tab.value("First meeting") == "2027-03-17"
    tab.type("Title", "Primes")
    tab.click("Mar 24")
    tab.click("Add the topic")
    expect tab.is_visible("3 meetings, Mar 17 to Apr 7, 2027")
    expect tab.texts(css(".tables li > span")) == ["Mar 17", "Mar 31", "Apr 7"]
  })
}

test "a parent sees the topics in order of date, and the finished ones apart" with test_tabs {
  play(() => {
    (leader, tab) = (set_up_room(3), joined("ann").open_tab("/topics"))
    expect tab.is_visible("No topics are planned yet.") and not tab.is_visible("Plan a topic")
    _ = (plan(leader, "Primes", [20]), plan(leader, "Knots", [3, 13]), plan(leader, "Maps", [2]))
    move_clock(72h)
    tab.reload()
    expect tab.texts(css("article h2")) == ["Knots", "Primes"]
    expect tab.texts(css(".badge")) == ["Under way"]
    tab.click("Finished")
    expect tab.texts(css("article h2")) == ["Maps"]
  })
}

test "new members and chairs count at the meetings to come, and not at past ones" with test_tabs {
  play(() => {
    leader = set_up_room(2)
    _ = add_member_for(leader, "Ada", "ann")
    id = plan(leader, "Knots", [2, 13])
    move_clock(72h)
    change_settings(leader, it => it.chairs = 5)
    _ = add_member_for(leader, "Ben", "bob")

    tab = leader.open_tab("/topics/{id}")
    expect tab.is_visible(role(:img, "Mar 2: 1 member, 0 guests, 0 on offer, 1 spare"))
    expect tab.is_visible(role(:img, "Mar 13: 2 members, 0 guests, 0 on offer, 3 spare"))
    expect chairs_drawn(tab) == [3, 0, 0, 4]
  })
}

test "a topic says which meetings still need a spare chair" with test_tabs {
  play(() => {
    circle = full_circle()
    _ = (
      plan(circle.leader, "Primes", [14, 15, 16]),
      plan(circle.leader, "Maps", [20, 21, 22, 23, 24]),
    )
    circle.ada.report([15, 20])
    expect circle.ben.parent.open_tab("/topics").texts(css(".topic > div > p")) == [
      "A guest would need a spare chair at every meeting.",
      "A guest could come if a chair were spare on Mar 14 and Mar 16.",
      "A guest would need a spare chair at 4 more meetings.",
    ]
  })
}

test "a week that another topic has can't be ticked" with test_tabs {
  play(() => {
    tab = full_circle().leader.open_tab("/plan")
    tab.type("First meeting", "2027-03-13")
    expect tab.is_disabled("Mar 13") and tab.is_visible("3 meetings, Mar 20 to Apr 3, 2027")
  })
}
