import test_tabs { css, open_tab }
import server/scenarios { anonymous, kill, start }
import ./account { join_by_form, joined }
import ./main { play }

with scenarios

test "a new parent puts a child on the waiting list, but not twice" with test_tabs {
  play(() => {
    tab = open_tab("/")
    join_by_form(tab, "will")
    for name in ["Wes", " wes "] {
      tab.type("Child's name", name)
      tab.click("Join the waiting list")
    }

    expect tab.texts(css("article h2")) == ["Wes"]
    expect tab.is_visible("wes is already listed.")
  })
}

test "a child is added once, even if that's sent again after the server is killed" {
  play(() => {
    will = joined("will")
    same_call = will.with_header("idempotency-key", "k1")
    id = same_call.send(Server.family.join_waiting_list(Profile { name: "Wes" }))
    kill()
    start([])
    expect same_call.send(Server.family.join_waiting_list(Profile { name: "Wes" })) == id
    expect will.send(Server.family.children()).size == 1
    expect anonymous().send(Server.family.children()) fails e and e.kind is :signed_out
  })
}

test "one account can't fill the waiting list" {
  play(() => {
    will = joined("will")
    for n in 1..=8 {
      _ = will.send(Server.family.join_waiting_list(Profile { name: "Child {n}" }))
    }

    expect will.send(Server.family.join_waiting_list(Profile { name: "Child 9" })) fails e
      and e.message.contains("ask the leader")
  })
}
