// A member who joins while confirmed guests have the last chairs.
import tasks
import test_tabs { css }
import server/scenarios { Checkpoint, checkpoint, move_clock, set_peer, wait }
import ./account { joined }
import ./inbox { all_subjects, meetings_in, only_email, subjects }
import ./main { play }
import ./roster { Listing }
import ./sample_circle {
  Family, Sample, add_member_for, change_settings, circle_at_noon, full_circle, march, plan,
  waiting_family,
}
import ./attendance
import ./family
import ./places

with scenarios

fn new_member(circle: Sample, name: Str, parent: Str) -> Family {
  Family { parent: joined(parent), child_id: add_member_for(circle.leader, name, parent) }
}

// Wes has accepted Ada's chair in Knots, and Cy has since taken her place in the circle.
data Scene { circle: Sample, wes: Family, xia: Family, cy: Family }

fn Scene.new() -> Scene {
  (circle, wes, xia) = (full_circle(), waiting_family("Wes"), waiting_family("Xia"))
  circle.ada.report([6, 13])
  wes.accept("Knots")
  circle.leader.send(Server.roster.remove_member(circle.ada.child_id))
  Scene { cy: new_member(circle, "Cy", "cat"), circle, wes, xia }
}

// What the family's first screen says of each meeting to come.
fn tiles_of(member: Family) -> List<Text> {
  tab = member.parent.open_tab("/")
  tiles = tab.texts(css(".seat span"))
  tab.close()
  tiles
}

fn give_back_knots(guest: Family) {
  guest.parent.send(Server.places.give_back(guest.place("Knots").topic_id, guest.child_id))
}

// The meetings that are named in each email to this person.
fn meetings_mailed(name: Str, since: Checkpoint) -> List<List<Text>> {
  wait(20s)
  since.outgoing_calls("MAIL {name}@example.com").map(email => meetings_in(email.body))
}

const march_6: Text = "- Saturday, March 6 at 10:00 AM"
const march_13: Text = "- Saturday, March 13 at 10:00 AM"

test "a chair that a guest gives back goes to the new member, whose parent is told" with test_tabs {
  play(() => {
    (Scene { wes, xia, cy, .. }, since) = (Scene(), checkpoint())
    give_back_knots(wes)
    expect xia.offers() == [] and tiles_of(cy) == ["Coming", "Coming"]
    expect meetings_mailed("cat", since) == [[march_6, march_13]]
  })
}

test "another member's absence goes to the new member, one meeting at a time" with test_tabs {
  play(() => {
    (Scene { circle, xia, cy, .. }, since) = (Scene(), checkpoint())
    expect tiles_of(cy) == ["No chair yet", "No chair yet"]
    circle.ben.report([6])
    expect tiles_of(cy) == ["Coming", "No chair yet"]
    expect circle.ben.take_back(6) fails e and e.message.contains("can't be taken back")

    circle.ben.report([13])
    expect xia.offers() == [] and tiles_of(cy) == ["Coming", "Coming"]
    expect meetings_mailed("cat", since) == [[march_6], [march_13]]
  })
}

test "a new member whose family reports an absence stays away" with test_tabs {
  play(() => {
    (Scene { wes, xia, cy, .. }, since) = (Scene(), checkpoint())
    tab = cy.parent.open_tab("/")
    if each(true, false) {
      tab.click("Cy is away for all of Knots")
    } else {
      for day in [6, 13] { tab.click("Cy is away on Mar {day}") }
    }

    give_back_knots(wes)
    expect xia.offers() == ["Knots"] and tiles_of(cy) == ["Away", "Away"]
    expect meetings_mailed("cat", since) == []
  })
}

test "a free chair goes to whoever became a member first" with test_tabs {
  play(() => {
    (circle, wes, xia) = (full_circle(), waiting_family("Wes"), waiting_family("Xia"))
    for member in [copy circle.ada, copy circle.ben] { member.report([6, 13]) }
    for guest in [copy wes, copy xia] { guest.accept("Knots") }
    for member in [copy circle.ada, copy circle.ben] {
      circle.leader.send(Server.roster.remove_member(member.child_id))
    }

    (cy, dee) = (new_member(circle, "Cy", "cat"), new_member(circle, "Dee", "dan"))
    change_settings(circle.leader, it => it.chairs = 3)
    expect tiles_of(cy) == ["Coming", "Coming"]
    expect tiles_of(dee) == ["No chair yet", "No chair yet"]

    give_back_knots(xia)
    expect tiles_of(dee) == ["Coming", "Coming"] and circle.summary().offered == 0
  })
}

test "a new member is seated in a topic that's under way, but not at a meeting that has begun" {
  play(() => {
    (Scene { circle, .. }, since) = (Scene(), checkpoint())
    move_clock(168h)
    change_settings(circle.leader, it => it.chairs = 3)
    expect circle.members_coming() == [1, 2] and meetings_mailed("cat", since) == [[march_13]]
  })
}

// The room has three chairs. Wes and Xia have accepted Knots, and Cy has since taken Ada's place.
fn Scene.with_two_guests() -> Scene {
  (circle, wes, xia) = circle_at_noon()
  change_settings(circle.leader, it => it.chairs = 3)
  circle.ada.report([6, 13])
  for guest in [copy wes, copy xia] { guest.accept("Knots") }
  circle.leader.send(Server.roster.remove_member(circle.ada.child_id))
  Scene { cy: new_member(circle, "Cy", "cat"), circle, wes, xia }
}

test "a guest who is made a member keeps their chair, except on their days away" with test_tabs {
  play(() => {
    (Scene { circle, wes, xia, cy }, since) = (Scene.with_two_guests(), checkpoint())
    is_away = each(false, true)
    if is_away { wes.enter_days(13, 13) }
    expect circle.leader.send(Server.roster.make_member(wes.child_id)).no_chair == []
    expect tiles_of(wes) == ["Coming", if is_away { "Lent to a guest" } else { "Coming" }]
    expect tiles_of(cy) == ["No chair yet", if is_away { "Coming" } else { "No chair yet" }]
    expect meetings_mailed("cat", since) == if is_away { [[march_13]] } else { [] }
    expect meetings_mailed("wes-parent", since) == [] and xia.place("Knots").status is :confirmed
  })
}

test "that gives them no chair ahead of an earlier member in a topic where they had no place" {
  play(() => {
    (circle, wes, xia) = circle_at_noon()
    change_settings(circle.leader, it => it.chairs = 3)
    _ = plan(circle.leader, "Primes", [20])
    wes.accept("Knots")
    xia.accept("Primes")
    expect circle.leader.send(Server.roster.make_member(wes.child_id)).no_chair == [march(20)]
  })
}

test "one who is made a member once the topic has begun finishes it as its guest, away or not" {
  play(() => {
    Scene { circle, wes, .. } = Scene.with_two_guests()
    if each(false, true) { wes.enter_days(13, 13) }
    move_clock(144h)
    _ = circle.leader.send(Server.roster.make_member(wes.child_id))
    expect circle.summary().guests == 2
    expect circle.leader.send(Server.roster.members()).map(it => copy it.no_chair)
      == [[], [], [march(13)]]  // Ben, Wes and Cy
  })
}

test "one email has the dates gained in every topic, apart from any that's reported before it goes" {
  play(() => {
    (circle, wes) = (full_circle(), waiting_family("Wes"))
    _ = plan(circle.leader, "Primes", [10, 20])
    circle.leader.send(Server.roster.remove_member(circle.ada.child_id))
    for title in ["Knots", "Primes"] { wes.accept(title) }
    (cy, since) = (new_member(circle, "Cy", "cat"), checkpoint())

    set_peer("smtp", :down)
    wes.parent.send(Server.family.leave_waiting_list(wes.child_id))
    cy.report([20])
    wait(2s)
    set_peer("smtp", :ok)
    expect meetings_mailed("cat", since)
      == [[march_6, "- Wednesday, March 10 at 10:00 AM", march_13]]
  })
}

test "a chair at an added meeting isn't emailed, but one that the member lacked is, to each address" {
  play(() => {
    (circle, wes, _) = circle_at_noon()
    circle.leader.send(Server.roster.remove_member(circle.ada.child_id))
    wes.accept("Knots")
    cy = Listing { name: "Cy", parent: "cat@example.com", other_parent: "col@example.com" }
    expect circle.leader.send(Server.roster.add_member(cy)).no_chair == [march(6), march(13)]
    expect circle.add(20) fails e
      and e.message
        == "A confirmed guest would have no chair on March 20. Plan that meeting as a topic of its own."

    var since = checkpoint()
    circle.ben.enter_days(20, 20)
    circle.add(20)
    expect circle.leader.send(Server.roster.members()).map(it => copy it.no_chair)
      == [[], [march(6), march(13)]]  // Ben and Cy
    wait(1h)
    expect subjects("wes-parent", since) == ["Knots has new dates or times"]
    expect all_subjects(since).size == 1

    since = checkpoint()
    circle.ben.report([6])
    for delay in [5s, 1h] {
      wait(delay)
      expect all_subjects(since) == ["Cy now has a chair", "Cy now has a chair"]
    }

    for name in ["cat", "col"] { expect meetings_in(only_email(name, since)) == [march_6] }
  })
}

test "the email about a gained chair is given up after three days, though the others aren't" {
  play(() => {
    Scene { circle, .. } = Scene.with_two_guests()
    set_peer("smtp", :down)
    circle.ben.report([13])
    circle.cancel(6)
    hours_down = each(70, 74)
    wait(1h * hours_down)

    since = checkpoint()
    set_peer("smtp", :ok)
    wait(1h)
    expect subjects("cat", since).has("Cy now has a chair") == (hours_down < 72)
    expect subjects("cat", since).has("Knots is off on March 6")
  })
}

test "when a guest gives a place back just as the new member reports, nobody is offered their chair" {
  play(() => {
    Scene { circle, wes, xia, cy } = Scene()
    simulate(only: [], () => {
      _ = tasks.all(
        () => wes.parent.post_call(Server.places.give_back(circle.knots, wes.child_id)),
        () => cy.parent.post_call(Server.attendance.report(cy.child_id, [march(6)])),
      )
      expect circle.members_coming() == [1, 2] and xia.offers() == []
    })
  })
}
