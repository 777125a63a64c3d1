import test_tabs { css }
import server/scenarios
import ./main { play }
import ./sample_circle { change_settings, full_circle, waiting_family }
import ./schedule

with scenarios

test "a leader sees whose chair each guest has, and records an absence" with test_tabs {
  play(() => {
    (circle, wes, xia) = (full_circle(), waiting_family("Wes"), waiting_family("Xia"))
    _ = (waiting_family("Yan"), waiting_family("Zed"))
    change_settings(circle.leader, it => it.chairs = 3)
    wes.decline("Knots")
    xia.accept("Knots")
    circle.ben.report([6])

    tab = circle.leader.open_tab("/topics/{circle.knots}")
    tab.click("Ada is away on Mar 13")
    expect tab.texts(css(".member-table .seat")) == ["Coming", "Away", "Away", "Coming"]
    expect tab.texts(css(".guest-table strong")) == ["Xia", "Yan"]
    expect tab.texts(css(".guest-table small")) == ["Confirmed", "Offered until Mar 4"]
    expect tab.texts(css(".loan"))
      == ["An extra chair", "An extra chair", "Ben's chair", "Ada's chair"]
    expect tab.is_visible("Already asked: Wes (declined).")
      and tab.is_visible("Next to be asked: Zed.")
    expect schedule.chairs_drawn(tab) == [2, 2, 2, 0]
  })
}

test "a parent's page for a topic is sent no other child's name" with test_tabs {
  play(() => {
    (circle, _) = (full_circle(), waiting_family("Wesley"))
    circle.ben.report([6, 13])
    expect circle.ada.parent.send(Server.sheet.of_topic(circle.knots)) is none
    tab = circle.ada.parent.open_tab("/topics/{circle.knots}")
    expect tab.is_visible("1 on offer") and not tab.received_text().contains("Wesley")
  })
}

test "two guests never share a chair, and a lent one can't be pressed" with test_tabs {
  play(() => {
    (circle, wes, xia) = (full_circle(), waiting_family("Wes"), waiting_family("Xia"))
    for member in [copy circle.ben, copy circle.ada] { member.report([6, 13]) }
    for guest in [wes, xia] { guest.accept("Knots") }
    tab = circle.leader.open_tab("/topics/{circle.knots}")
    expect tab.texts(css(".loan")) == ["Ben's chair", "Ben's chair", "Ada's chair", "Ada's chair"]
    expect tab.texts(css(".seat:disabled")) == ["Lent", "Lent", "Lent", "Lent"]
  })
}
