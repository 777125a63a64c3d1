import test_tabs { css }
import server/scenarios { move_clock }
import ./account { joined, signed_in }
import ./main { play }
import ./places { Deadline }
import ./sample_circle { change_settings, full_circle, march, set_up_room, waiting_family }

with scenarios

test "a leader names the circle and counts its chairs" with test_tabs {
  play(() => {
    tab = signed_in("admin").open_tab("/settings")
    tab.type("Name of the circle", "Elm Street Circle")
    tab.type("Chairs in the room", "0")
    tab.type("Time zone", "New York")
    tab.click("America/New York")
    tab.click("Save")
    expect tab.is_visible("Enter a number of chairs from 1 to 60.")
    tab.type("Chairs in the room", "8")
    tab.click("Save")

    parent = joined("ann")
    settings = parent.send(Server.room.get())
    expect settings.chairs == 8 and settings.zone_name == "America/New_York"
    expect parent.open_tab("/").texts(css(".brand")) == ["Elm Street Circle"]
  })
}

test "settings are refused from a parent, or with a zone that doesn't exist" {
  play(() => {
    leader = set_up_room(3)
    expect change_settings(joined("ann"), it => it.chairs = 9) fails e and e.kind is :forbidden
    expect change_settings(leader, it => it.zone_name = "Mars/Olympus") fails e
      and e.message == "Choose a time zone from the list."
  })
}

test "a new time of day moves the meetings to come, and the deadlines that depend on them" {
  play(() => {
    (circle, wes) = (full_circle(), waiting_family("Wes"))
    change_settings(circle.leader, it => it.days_to_answer = 14)
    circle.ada.report([6, 13])
    afternoon = TimeOfDay { hour: 16, minute: 30, second: 0, ms: 0 }
    change_settings(circle.leader, it => it.time = afternoon)
    expect wes.place("Knots").status == :offered(Deadline { date: march(6), time: afternoon })

    move_clock(130h)  // to 14:00 on March 6, in New York
    wes.accept("Knots")
  })
}

test "a slip in the time or the zone can't make today's meeting begin" {
  play(() => {
    (circle, wes) = (full_circle(), waiting_family("Wes"))
    move_clock(124h)  // to 08:00 on March 6, in New York
    circle.ada.report([6, 13])

    is_zone = each(false, true)
    expect change_settings(circle.leader, it => {
      if is_zone { it.zone_name = "Europe/London" } else { it.time.hour = 2 }
    }) fails e and e.message.contains("the meeting on March 6 into the past")

    expect circle.summary().stage is :to_come and wes.offers() == ["Knots"]

    // It can still be brought forward, and once it has begun, it holds up no change.
    change_settings(circle.leader, it => it.time.hour = 9)
    wes.accept("Knots")
    move_clock(1h)
    change_settings(circle.leader, it => it.time.hour = 2)
  })
}
