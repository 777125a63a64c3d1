import test_tabs { BrowserTab, css }
import server/scenarios { TestClient, anonymous, becomes_true, checkpoint, move_clock }
import ./account { joined, mailed_code, signed_in }
import ./family
import ./main { play }
import ./people
import ./reset
import ./sample_circle {
  add_member_for, change_settings, full_circle, march, plan, set_up_room, waiting_family,
}
import ./schedule

with scenarios

fn own_names(parent: TestClient) -> List<Text> {
  parent.send(Server.family.children()).map(child => Text(child.profile.name))
}

test "a leader adds, corrects and removes a member" with test_tabs {
  play(() => {
    leader = set_up_room(3)
    _ = add_member_for(leader, "Ben", "bob")
    tab = leader.open_tab("/members")
    tab.click("Add a member")
    tab.type("Child's name", "Aad")
    tab.type("Parent's email", "ann")
    tab.click("Add")
    expect tab.is_visible("Enter an email address, such as ann@example.com.")
    tab.type("Parent's email", "ann@example.com")
    tab.click("Add")

    tab.click("Actions for Aad")
    tab.click("Edit")
    tab.type("Child's name", "Ada")
    tab.click("Save")
    expect tab.texts(css("td strong")) == ["Ada", "Ben"] and tab.is_visible("2 members, 3 chairs")

    tab.click("Actions for Ben")
    tab.click("Remove from the circle")
    tab.click("Remove")
    expect tab.texts(css("td strong")) == ["Ada"] and tab.is_visible("1 member, 3 chairs")
  })
}

test "a child belongs to whoever signs up with a parent's address, until that's changed" {
  play(() => {
    leader = set_up_room(3)
    listing = Listing { name: "Ada", parent: " Ann@Example.com", other_parent: "al@example.com" }
    id = copy leader.send(Server.roster.add_member(listing)).id
    expect not leader.send(Server.roster.members())[0].has_account

    (ann, al) = (joined("ann"), joined("al"))
    expect own_names(ann) == ["Ada"] and own_names(al) == ["Ada"] and own_names(joined("bob")) == []
    member = copy leader.send(Server.roster.members())[0]
    expect member.has_account

    only_ann = Listing { ..member.listing, other_parent: "" }
    _ = leader.send(Server.roster.update(id, Edit.of(member.listing, only_ann)))
    expect own_names(ann) == ["Ada"] and own_names(al) == []
  })
}

test "a parent who is invited hasn't signed up until they've chosen a password" with test_tabs {
  play(() => {
    (leader, since) = (set_up_room(3), checkpoint())
    leader.send(Server.people.invite("Ann", "ann@example.com", :parent))
    _ = leader.send(Server.roster.add_waiting(Listing { name: "Abe", parent: "ann@example.com" }))
    ada = leader.send(Server.roster.add_member(Listing { name: "Ada", parent: "ann@example.com" }))
    expect not ada.has_account and not leader.send(Server.roster.members())[0].has_account
    expect not leader.send(Server.roster.waiting())[0].has_account

    tab = leader.open_tab("/members")
    expect tab.is_visible("Hasn't signed up yet")
    anonymous().send(Server.reset.set_password(mailed_code("ann", since), "a-password"))
    expect becomes_true(15s, () => not tab.is_visible("Hasn't signed up yet"))
    expect leader.send(Server.roster.members())[0].has_account
    expect leader.send(Server.roster.waiting())[0].has_account
  })
}

test "a leader can't list a child twice, by correcting an address or by giving two" {
  play(() => {
    (leader, wes) = (set_up_room(3), waiting_family("Wes"))
    mistyped = Listing { name: "Wes", parent: "typo@example.com" }
    id = copy leader.send(Server.roster.add_member(mistyped)).id
    correction = Edit.of(mistyped, Listing { ..mistyped, parent: "wes-parent@example.com" })
    expect leader.send(Server.roster.update(id, correction)) fails e
      and e.message == "Wes is already listed."

    leader.send(Server.roster.remove_member(id))
    with_both = Listing { ..mistyped, other_parent: "wes-parent@example.com" }
    expect leader.send(Server.roster.add_member(with_both)) fails e
      and e.message == "Wes is already listed."

    // An entry that has left, and never had a turn, isn't in the way.
    wes.parent.send(Server.family.leave_waiting_list(wes.child_id))
    expect leader.send(Server.roster.add_member(mistyped)).id == id
    _ = leader.send(Server.roster.update(id, correction))
    expect wes.parent.send(Server.family.join_waiting_list(Profile { name: "Wes" })) fails e
      and e.message == "Wes is already listed."
  })
}

test "there are never more members than chairs" {
  play(() => {
    expect add_member_for(signed_in("admin"), "Ada", "ann") fails e
      and e.message.contains("Set up the room")

    leader = set_up_room(2)
    for name in ["Ada", "Abe"] { _ = add_member_for(leader, name, "ann") }
    expect add_member_for(leader, "Ben", "bob") fails e and e.message.contains("Every chair")
    expect change_settings(leader, it => it.chairs = 1) fails e
      and e.message == "There are 2 members, and each needs a chair."
  })
}

test "a leader sees the waiting list in the order that places are offered" with test_tabs {
  play(() => {
    (circle, wes, _) = (full_circle(), waiting_family("Wes"), waiting_family("Xia"))
    circle.ada.report([6, 13])
    wes.accept("Knots")
    circle.ben.report([6, 13])
    move_clock(24h)

    tab = circle.leader.open_tab("/waiting")
    tab.click("Add a child")
    tab.type("Child's name", "Abe")
    tab.type("Parent's email", "amy@example.com")
    tab.click("Add")
    expect tab.texts(css("td strong")) == ["Xia", "Abe", "Wes"]
    expect tab.texts(css("tbody td:nth-child(2)")) == ["1", "2", "3"]
    expect tab.texts(css("tbody td:nth-child(3)")) == ["0", "0", "1"]
    expect tab.texts(css("tbody td:nth-child(4)")) == ["Mar 1, 2027", "Mar 2, 2027", "Mar 1, 2027"]
    expect tab.texts(css("td .badge")) == ["On offer: Knots", "Guest: Knots"]

    tab.click("Actions for Xia")
    tab.click("Take off the list")
    tab.click("Remove")
    expect tab.texts(css("td strong")) == ["Abe", "Wes"]
    expect tab.texts(css("td .badge")) == ["On offer: Knots", "Guest: Knots"]
  })
}

test "a guest who becomes a member finishes their topic, and is never counted twice"
    with test_tabs {
  play(() => {
    (circle, wes) = (full_circle(), waiting_family("Wes"))
    primes = plan(circle.leader, "Primes", [20])
    circle.ada.report([6, 13, 20])
    for title in ["Knots", "Primes"] { wes.accept(title) }
    move_clock(168h)
    expect circle.leader.send(Server.roster.make_member(wes.child_id)) fails e
      and e.message.contains("Every chair has a member")

    circle.leader.send(Server.roster.remove_member(circle.ben.child_id))
    tab = circle.leader.open_tab("/waiting")
    tab.click("Actions for Wes")
    tab.click("Move to the members")
    expect tab.screen().contains("They keep it in any topic where they have a confirmed place.")
    tab.click("Make a member")
    expect tab.count(css("td strong")) == 0
    expect circle.members_coming() == [1, 0] and circle.summary().guests == 1
    later = circle.leader.send(Server.schedule.one(primes))
    expect later.guests == 0 and later.meetings[0].members == 1
  })
}

test "a leader is warned of the meetings at which a guest has a new member's chair" with test_tabs {
  play(() => {
    (circle, wes) = (full_circle(), waiting_family("Wes"))
    circle.leader.send(Server.roster.remove_member(circle.ben.child_id))
    wes.accept("Knots")
    circle.ada.report([13])

    tab = circle.leader.open_tab("/members")
    tab.click("Add a member")
    tab.type("Child's name", "Cy")
    tab.type("Parent's email", "cat@example.com")
    tab.click("Add")
    expect tab.has_text(css(".toast"), "Cy has no chair yet on Mar 6, since")
    expect tab.texts(css("tbody td:nth-child(3)")) == ["Mar 13", "No chair yet: Mar 6"]

    tab.click("Home")
    expect tab.texts(css(".register dt")).last() == "No chair yet (1)"
      and tab.texts(css(".register dd")) == ["Ada", "Wes", "Nobody", "Cy"]
    tab.visit("/topics/{circle.knots}")
    expect tab.texts(css(".member-table .seat")) == ["Coming", "Lent", "No chair yet", "Coming"]
      and tab.texts(css(".loan")) == ["Cy's chair", "Ada's chair"]
  })
}

// Whether any text is cut off by its cell, or can only be reached by scrolling sideways. On a
// phone, a row's menu button is meant to reach past its cell.
fn cuts_off_a_cell(tab: BrowserTab) -> Bool {
  tab.overflows_horizontally(css("td:not(:has(button)), td *, :has(> table), html"))
}

test "at 1280 wide, a leader can read both parents' addresses in full" with test_tabs {
  play(() => {
    leader = set_up_room(2)
    (parent, other_parent): (Text, Text) =
      ("zoe-parent@example.com", "alexandra.konstantinopoulos@mathematics.example.com")
    _ = leader.send(Server.roster.add_member(Listing { name: "Ben", parent, other_parent }))
    _ = leader.send(Server.roster.add_waiting(Listing { name: "Xia", parent, other_parent }))
    _ = plan(leader, "Knots", [6, 13])

    tab = leader.open_tab(each("/waiting", "/members"))
    expect tab.is_visible(parent) and tab.is_visible(other_parent) and not cuts_off_a_cell(tab)
  })
}

test "an address that has to wrap does so at its @ or a dot" with test_tabs {
  play(() => {
    leader = set_up_room(2)
    parent: Text = "anna-maria.konstantinopoulos@mathematics.uni-example.com"
    _ = leader.send(Server.roster.add_waiting(Listing { name: "Xia", parent }))
    _ = plan(leader, "Knots", [6, 13])

    tab = leader.open_tab("/waiting")
    expect tab.texts(css(".address > span"))
      == ["anna-maria", ".konstantinopoulos", "@mathematics", ".uni-example", ".com"]
    for width in [1280, 390] {
      tab.resize(width, 800)
      boxes = tab.bounding_boxes(css(".address > span"))
      (first, last) = (boxes[0], boxes[4])
      expect last.y > first.y and boxes.all(box => box.height == last.height)
    }
  })
}

test "neither list cuts anything off, however long it is and however wide the window"
    with test_tabs {
  play(() => {
    leader = set_up_room(2)
    label = "w".repeat(61)
    longest = Listing {
      name: "W".repeat(60),
      note: "w".repeat(300),
      parent: "{"w".repeat(64)}@{label}.{label}.{label}.com",
      other_parent: "a@b.co",
    }

    for id in [
      copy leader.send(Server.roster.add_member(longest)).id,
      leader.send(Server.roster.add_waiting(Listing { ..longest, name: "M".repeat(60) })),
    ] {
      leader.send(Server.days_away.enter(id, march(28), Date { year: 2028, month: 11, day: 28 }))
    }

    _ = plan(leader, "Knots", [6, 13])
    for page in ["/waiting", "/members"] {
      tab = leader.open_tab(page)
      for width in [1920, 1280, 1024, 390] {
        tab.resize(width, 800)
        expect (page, width, cuts_off_a_cell(tab)) == (page, width, false)
        expect tab.is_visible(longest.parent)
      }
    }
  })
}
