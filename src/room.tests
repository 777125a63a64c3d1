import test_tabs { css }
import server/scenarios { TestClient }
import ./account { joined, signed_in }
import ./main { play }

with scenarios

// Returns the leader of a circle that meets at 10:00 in New York.
pub fn set_up_room(chairs: Chairs) -> TestClient {
  leader = signed_in("admin")
  change_settings(leader, settings => {
    settings.chairs = chairs
    settings.zone_name = "America/New_York"
  })

  leader
}

pub fn change_settings(leader: TestClient, change: fn(edit Settings)) {
  saved = leader.send(Server.room.get())
  var changed = copy saved
  change(edit changed)
  _ = leader.send(Server.room.save(Edit.of(saved, changed)))
}

test "a leader names the circle and counts its chairs" with test_tabs {
  play(() => {
    tab = signed_in("admin").open_tab("/settings")
    tab.type("Name of the circle", "Elm Street Circle")
    tab.type("Chairs in the room", "0")
    tab.type("Time zone", "New York")
    tab.click("America/New York")
    tab.click("Save")
    expect tab.is_visible("Enter a number of chairs from 1 to 60.")
    tab.type("Chairs in the room", "8")
    tab.click("Save")

    parent = joined("ann")
    settings = parent.send(Server.room.get())
    expect settings.chairs == 8 and settings.zone_name == "America/New_York"
    expect parent.open_tab("/").texts(css(".brand")) == ["Elm Street Circle"]
  })
}

test "settings are refused from a parent, or with a zone that doesn't exist" {
  play(() => {
    leader = set_up_room(3)
    expect change_settings(joined("ann"), it => it.chairs = 9) fails e and e.kind is :forbidden
    expect change_settings(leader, it => it.zone_name = "Mars/Olympus") fails e
      and e.message == "Choose a time zone from the list."
  })
}
