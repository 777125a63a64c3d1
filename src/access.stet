// Who may see and do what. Queries and mutations get their children from these functions, and don't
// test the user themselves. What's only for leaders takes a `Staff` in place of a `User`.
import calls
import server/backend { User }
import server/private_rows
import ./model/child { Child, Profile }
import ./offering
import ./roles { Role }
import ./state { Account, State }

pub fn is_leader(user: User) -> Bool { user.role >= Role.leader.rank() }

pub fn own_account(db: State, user: User) -> Account {
  db.accounts.get(user.id) else panic("an account is saved in the change that adds its user")
}

// The ids of the user's children, oldest row first. That includes those who have left.
pub fn own_children(db: State, user: User) -> List<Text> {
  db.children.all_with_key(it => it.parent, own_account(db, user).email).keys()
}

pub fn may_act_for(db: State, user: User, child_id: Str) -> Bool {
  is_leader(user) or db.is_parent(user.id, child_id)
}

// A child whom the user may act for. Another family's is treated as if they didn't exist.
pub fn child(db: State, user: User, id: Str) -> Child {
  if not may_act_for(db, user, id) { fail no_such_child() }
  db.children.get(id) else fail no_such_child()
}

// Even a leader can't answer for another family.
pub fn check_parent(db: State, user: User, child_id: Str) {
  _ = child(db, user, child_id)
  if not db.is_parent(user.id, child_id) {
    fail calls.forbidden("Only the child's own parent can answer for them.")
  }
}

// A parent who could rename a child with a turn could then add them again without it.
pub fn may_rename(db: State, user: User, child_id: Str) -> Bool {
  is_leader(user) or offering.turns_of(db, child_id) == 0
}

// This is the only way for a user to read a child's name.
pub fn profile(db: State, user: User, id: Str) -> Profile {
  claim if succeeds and user.role < Role.leader.rank() {
    db.accounts.row(user.id) is some(account)
      and db.children.row(id) is some(theirs)
      and theirs.parents.has(account.email)
  }

  _ = child(db, user, id)
  stored = db.details.get(id) else fail no_such_child()
  details = stored.read(private_rows.read_as(id)) else fail no_such_child()
  Profile { name: details.name, note: details.note }
}

// The name to put in an email. It's none unless that's going to one of the child's parents.
pub fn name_for_address(db: State, address: Str, id: Str) -> Text? {
  claim if result is not none {
    db.children.row(id) is some(theirs) and theirs.parents.has(address)
  }

  if not (try db.children.get(id)).parents.has(address) { return none }
  stored = try db.details.get(id)
  Text((try stored.read(private_rows.read_as(id))).name)
}

fn no_such_child() -> calls.CallError { calls.not_found("That child isn't listed.") }
