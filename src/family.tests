import test_tabs { css, open_tab }
import server/scenarios { TestClient, anonymous, kill, move_clock, start }
import ./account { join_by_form, joined, signed_in }
import ./main { play }
import ./model/child { ChildName }
import ./roster { Listing }
import ./sample_circle { full_circle, march, plan, waiting_family }

with scenarios

test "a new parent puts a child on the waiting list, but not twice" with test_tabs {
  play(() => {
    tab = open_tab("/")
    join_by_form(tab, "will")
    for name in ["Wes", " wes "] {
      tab.click("Add to the waiting list")
      tab.type("Child's name", name)
      tab.click("Join the list")
    }

    expect tab.texts(css("article h2")) == ["Wes"]
    expect tab.is_visible("wes is already listed.")
  })
}

test "a child is added once, even if that's sent again after the server is killed" {
  play(() => {
    will = joined("will")
    same_call = will.with_header("idempotency-key", "k1")
    id = same_call.send(Server.family.join_waiting_list(Profile { name: "Wes" }))
    kill()
    start([])
    expect same_call.send(Server.family.join_waiting_list(Profile { name: "Wes" })) == id
    expect will.send(Server.family.children()).size == 1
    expect anonymous().send(Server.family.children()) fails e and e.kind is :signed_out
  })
}

test "one account can't fill the waiting list" {
  play(() => {
    will = joined("will")
    for n in 1..=8 {
      _ = will.send(Server.family.join_waiting_list(Profile { name: "Child {n}" }))
    }

    expect will.send(Server.family.join_waiting_list(Profile { name: "Child 9" })) fails e
      and e.message.contains("ask the leader")
  })
}

test "a parent corrects a name, and takes the child off the list" with test_tabs {
  play(() => {
    tab = waiting_family("Wse").parent.open_tab("/")
    tab.click("Actions for Wse")
    tab.click("Edit name and note")
    tab.type("Child's name", "Wes")
    tab.click("Save")
    tab.click("Actions for Wes")
    tab.click("Take off the waiting list")
    tab.click("Leave the list")
    expect tab.count(css("article")) == 0
  })
}

test "leaving frees what hasn't begun, and coming back keeps the turns but not the wait" {
  play(() => {
    (circle, wes) = (full_circle(), waiting_family("Wes"))
    _ = (plan(circle.leader, "Primes", [20]), plan(circle.leader, "Maps", [27]))
    circle.ada.report([6, 13, 20, 27])
    for title in ["Knots", "Primes"] { wes.accept(title) }
    xia = waiting_family("Xia")
    move_clock(168h)

    wes.parent.send(Server.family.leave_waiting_list(wes.child_id))
    expect wes.child().places.map(place => copy place.title) == ["Knots"]
    expect xia.offers() == ["Primes", "Maps"]

    expect wes.parent.send(Server.family.join_waiting_list(Profile { name: "WES" })) == wes.child_id
    expect wes.in_line()
      == InLine { position: 2, line_size: 2, turns: 1, since: march(8), passed_over: [] }
  })
}

fn rename(parent: TestClient, id: Str, was: ChildName, name: ChildName) {
  _ = parent.send(Server.family.update(id, Edit.of(Profile { name: was }, Profile { name })))
}

test "correcting a name can't put a child in line twice, or wipe out their turns" {
  play(() => {
    (circle, wes) = (full_circle(), waiting_family("Wes"))
    circle.ada.report([6, 13])
    wes.accept("Knots")
    move_clock(168h)

    second = wes.parent.send(Server.family.join_waiting_list(Profile { name: "Wse" }))
    expect rename(wes.parent, second, "Wse", "wes") fails e
      and e.message == "wes is already listed."

    wes.parent.send(Server.family.leave_waiting_list(wes.child_id))
    expect rename(wes.parent, second, "Wse", "Wes") fails e and e.message.contains("had a turn")
  })
}

test "only a leader renames a child who has a turn, though their parent can change the note"
    with test_tabs {
  play(() => {
    (circle, wes, xia) = (full_circle(), waiting_family("Wes"), waiting_family("Xia"))
    circle.ada.report([6, 13])
    wes.accept("Knots")

    tab = wes.parent.open_tab("/")
    tab.click("Actions for Wes")
    tab.click("Edit name and note")
    tab.type("Child's name", "Old")
    tab.click("Save")
    expect tab.is_visible("Wes has had a turn, so ask the leader to change their name.")
    tab.type("Child's name", "Wes ")
    tab.type("Note (optional)", "Likes knots")
    tab.click("Save")
    expect wes.child().profile == Profile { name: "Wes", note: "Likes knots" }

    listing = Listing { name: "Wes", note: "Likes knots", parent: "wes-parent@example.com" }
    renaming = Edit.of(listing, Listing { ..listing, name: "Wesley" })
    _ = circle.leader.send(Server.roster.update(wes.child_id, renaming))
    expect wes.child().profile.name == "Wesley" and wes.in_line().turns == 1

    rename(xia.parent, xia.child_id, "Xia", "Xiana")
    expect xia.child().profile.name == "Xiana"
  })
}

test "a parent can't rename a child who has had a turn by taking them off the list first" {
  play(() => {
    (circle, wes) = (full_circle(), waiting_family("Wes"))
    circle.ada.report([6, 13])
    wes.accept("Knots")
    move_clock(168h)
    wes.parent.send(Server.family.leave_waiting_list(wes.child_id))
    expect rename(wes.parent, wes.child_id, "Wes", "Old") fails e
      and e.message.contains("ask the leader")

    _ = wes.parent.send(Server.family.join_waiting_list(Profile { name: "WES", note: "Back" }))
    expect wes.child().profile == Profile { name: "Wes", note: "Back" }
  })
}

test "a parent who corrects a name isn't told what the other parent's own children are called" {
  play(() => {
    (leader, wes, ann) = (signed_in("admin"), waiting_family("Wes"), joined("ann"))
    shared = Listing {
      name: "Ada",
      parent: "ann@example.com",
      other_parent: "wes-parent@example.com",
    }

    id = leader.send(Server.roster.add_waiting(shared))
    expect rename(wes.parent, id, "Ada", "Wes") fails e and e.message == "Wes is already listed."
    rename(ann, id, "Ada", "Wes")

    // Two entries that already match can still be edited, but not given another parent in common.
    rename(wes.parent, id, "Wes", "WES")
    listing = Listing { name: "Wes", parent: "wes-parent@example.com" }
    sharing = Edit.of(listing, Listing { ..listing, other_parent: "ann@example.com" })
    expect leader.send(Server.roster.update(wes.child_id, sharing)) fails e
      and e.message == "Wes is already listed."
  })
}

test "a parent can't edit or remove another family's child, or remove their own member" {
  play(() => {
    (circle, wes) = (full_circle(), waiting_family("Wes"))
    ann = circle.ada.parent
    renaming = Edit.of(Profile { name: "Wes" }, Profile { name: "Nobody" })
    expect ann.send(Server.family.update(wes.child_id, renaming)) fails e and e.kind is :not_found
    expect ann.send(Server.family.leave_waiting_list(wes.child_id)) fails e and e.kind is :not_found
    expect ann.send(Server.family.leave_waiting_list(circle.ada.child_id)) fails e
      and e.kind is :invalid
  })
}
