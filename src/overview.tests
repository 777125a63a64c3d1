import test_tabs { css }
import server/scenarios { move_clock, wait }
import ./account { signed_in }
import ./main { play }
import ./sample_circle { change_settings, full_circle, plan, set_up_room, waiting_family }

with scenarios

test "a new leader is shown what to do first" with test_tabs {
  play(() => {
    tab = signed_in("admin").open_tab("/")
    expect tab.texts(css(".steps h2")) == ["Set up the room", "List the members", "Plan a topic"]
    _ = set_up_room(3)
    tab.reload()
    expect tab.texts(css(".done h2")) == ["Set up the room"]
  })
}

test "a leader sees the circle's figures, and each meeting's register until its day ends"
    with test_tabs {
  play(() => {
    (circle, wes) = (full_circle(), waiting_family("Wes"))
    _ = (waiting_family("Xia"), waiting_family("Yan"), plan(circle.leader, "Primes", [9]))
    circle.ada.report([6, 9])
    circle.ben.report([13])
    wes.accept("Knots")
    change_settings(circle.leader, it => it.chairs = 3)
    expect circle.ada.parent.send(Server.overview.get()) is none

    tab = circle.leader.open_tab("/")
    expect tab.texts(css(".figures dd"))
      == ["2", "for 3 chairs", "3", "2 with no turn yet", "3", "for parents to answer"]

    expect tab.texts(css(".topic h2")) == ["Knots"]

    move_clock(139h)  // to 23:00 on March 6, in New York
    wait(2s)          // Pages share the schedule, whose time may be a second old.
    tab.reload()
    expect tab.is_visible("Next meeting: Saturday, March 6, 2027")
    expect tab.texts(css(".register dd")) == ["Ben", "Wes", "Ada"]
    expect tab.texts(css(".topic h2")) == ["Primes"]

    move_clock(2h)
    tab.reload()
    expect tab.texts(css(".register a")) == ["Primes"]
      and tab.texts(css(".register dd")) == ["Ben", "Nobody", "Ada"]
  })
}
