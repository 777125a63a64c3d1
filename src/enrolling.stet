// How a child joins and leaves the circle's lists. The exports decide who may ask for this.
import calls
import unicode
import server/backend { Tx, User }
import server/private_rows { Private }
import ./access
import ./model/child { Child, Details, Profile, Wait }
import ./state { State }

// Returns the id of a child who isn't on either list. If one of these parents has had a child of
// that name before, it's that child, so that leaving and coming back doesn't wipe out their turns.
pub fn find_or_add(
  edit db: State,
  edit tx: Tx,
  user: User,
  parents: List<Text>,
  profile: Profile,
) -> Text {
  if find(db, user, parents, profile.name) is some(known_id) {
    if access.child(db, user, known_id).standing is not :former {
      fail calls.invalid("{profile.name.trim()} is already listed.", field: "name")
    }

    _ = save_profile(edit db, known_id, profile)
    return known_id
  }

  id = tx.new_id()
  db.children.insert(id, Child { parents, standing: :former })
  _ = save_profile(edit db, id, profile)
  id
}

pub fn find(db: State, user: User, parents: [Text], name: Str) -> Text? {
  for address in parents {
    for id in db.children.all_with_key(it => it.parent, address).keys() {
      if unicode.name_key(access.profile(db, user, id).name) == unicode.name_key(name) { return id }
    }
  }

  none
}

// Returns the profile as it was saved.
pub fn save_profile(edit db: State, id: Str, typed: Profile) -> Profile {
  (name, note) = (typed.name.trim(), typed.note.trim())
  db.details.put(id, Private(id, Details { name, note }))
  Profile { name, note }
}

pub fn start_waiting(edit db: State, id: Str, now: Moment) {
  var child = db.children.get(id) else panic("the child has been added")
  if child.standing is not :former { panic("the child isn't on either list") }
  child.standing = :waiting(Wait { ticket: db.next_ticket, since: now })
  db.children.put(id, child)
  db.next_ticket += 1
}

pub fn make_member(edit db: State, id: Str, now: Moment) {
  db.circle.check_set_up()
  if db.member_ids().size >= db.circle.chairs {
    fail calls.invalid("Every chair has a member. Remove one, or add a chair in Settings.")
  }

  _ = db.children.update(id, child => { child.standing = :member })
  db.edit_current_topics(now, topic => {
    topic.release(id, now)
    topic.seat_member(id, now)
  })
}

// Takes a child off whichever list they're on.
pub fn remove(edit db: State, id: Str, now: Moment) {
  _ = db.children.update(id, child => { child.standing = :former })
  db.edit_current_topics(now, topic => {
    topic.release(id, now)
    topic.unseat_member(id, now)
  })
}
