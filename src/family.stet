// What a parent sees of their own children, and how they put one on the waiting list.
import calls
import server/backend { Tx, User }
import ./access
import ./model/child { Profile }
import ./enrolling
import ./state { State }

// Anyone can create an account, so this keeps one of them from filling the list.
const max_children = 8

pub data OwnChild { key id: Text, profile: Profile, is_member: Bool }

export query children(user: User, db: State) -> List<OwnChild> {
  access.own_children(db, user).filter_map(id => {
    standing = access.child(db, user, id).standing
    if standing is :former { return none }
    OwnChild { id, profile: access.profile(db, user, id), is_member: standing is :member }
  })
}

export mutation join_waiting_list(
  user: User,
  edit db: State,
  edit tx: Tx,
  profile: Profile,
) -> Text {
  address = access.own_account(db, user).email
  is_new = enrolling.find(db, user, [address], profile.name) is none
  if is_new and access.own_children(db, user).size >= max_children {
    fail calls.invalid("You've added {max_children} children. To add another, ask the leader.")
  }

  id = enrolling.find_or_add(edit db, edit tx, user, [address], profile)
  enrolling.start_waiting(edit db, id, tx.now)
  id
}
