// Plays generated steps that add, correct and remove children who have only a few names among them.
import calls { Edit }
import server/scenarios { TestClient, move_clock }
import ./family
import ./main { play }
import ./model/child { ChildName }
import ./roster { Listing }
import ./sample_circle { change_settings, full_circle, waiting_family }

table Name | typed: ChildName {
  wes      | "Wes"
  shouted  | " WES"
  xia      | "Xia"
}

const own: Str = "wes-parent@example.com"
const other: Str = "other@example.com"

table Parents | first: Str | second: Str {
  only_own    | own        | ""
  only_other  | other      | ""
  own_first   | own        | other
  other_first | other      | own
}

// A number picks one of the children who are on either list.
type Step =
  | join(Name)
  | rename(u8, Name)
  | add(Name, Parents, is_member: Bool)
  | correct(u8, Name, Parents)
  | remove(u8)

type Steps = List<Step> where 10 <= it.size <= 30

// `turns` is none for a member.
data Entry { id: Text, listing: Listing, turns: Int? }

fn entries(leader: TestClient) -> List<Entry> {
  leader.send(Server.roster.waiting())
      .map(it => Entry { id: it.id, listing: it.listing, turns: it.turns })
    + leader.send(Server.roster.members())
      .map(it => Entry { id: it.id, listing: it.listing, turns: none })
}

fn Listing.is_own(self) -> Bool { @parent == own or @other_parent == own }
fn Listing.plain_name(self) -> Text { @name.trim().lower_ascii() }

fn listing_for(name: Name, parents: Parents) -> Listing {
  Listing { name: name.typed, parent: parents.first, other_parent: parents.second }
}

fn apply(leader: TestClient, parent: TestClient, step: Step) {
  match step {
    :join(name) => _ = parent.send(Server.family.join_waiting_list(Profile { name: name.typed }))
    :add(name, parents, true) =>
      _ = leader.send(Server.roster.add_member(listing_for(name, parents)))
    :add(name, parents, false) =>
      _ = leader.send(Server.roster.add_waiting(listing_for(name, parents)))
    :rename(number, name) => {
      Entry { id, listing, .. } = pick(leader, number) else return
      renaming = Edit.of(Profile { name: listing.name }, Profile { name: name.typed })
      _ = parent.send(Server.family.update(id, renaming))
    }
    :correct(number, name, parents) => {
      Entry { id, listing, .. } = pick(leader, number) else return
      _ = leader.send(Server.roster.update(id, Edit.of(listing, listing_for(name, parents))))
    }
    :remove(number) => {
      Entry { id, turns, .. } = pick(leader, number) else return
      leader.send(
        if turns is none {
          Server.roster.remove_member(id)
        } else {
          Server.family.leave_waiting_list(id)
        }
      )
    }
  }
}

fn pick(leader: TestClient, number: u8) -> Entry? {
  listed = entries(leader)
  if listed.is_empty() { none } else { copy listed[Int(number) % listed.size] }
}

test "a parent never has two children of one name, and a child who comes back has their turns" (
  steps: Steps,
) with scenarios {
  set_time_limit(5m)
  play(() => {
    (circle, wes) = (full_circle(), waiting_family("Wes"))
    circle.ada.report([6, 13])
    wes.accept("Knots")
    move_clock(336h)
    change_settings(circle.leader, it => it.chairs = 60)
    for member in [circle.ada, circle.ben] {
      circle.leader.send(Server.roster.remove_member(member.child_id))
    }

    // How the child who has had a turn was last listed. Their parent's steps never change the name.
    var was_guest = listing_for(:wes, :only_own)
    for step in steps {
      apply(circle.leader, wes.parent, step) catch e { expect e.kind is :invalid | :not_found }
      listed = entries(circle.leader)
      if listed.first_where(it => it.id == wes.child_id) is some(entry) {
        if step is :join(_) | :rename(_, _) { expect entry.listing.name == was_guest.name }
        was_guest = entry.listing
      }

      children = listed.filter(it => it.listing.is_own())
      expect Set.of(children.map(it => it.listing.plain_name())).size == children.size
      for child in children {
        if child.turns is some(turns)
            and was_guest.is_own()
            and was_guest.plain_name() == child.listing.plain_name() {
          expect turns == 1
        }
      }
    }
  })
}
