// How a child joins and leaves the circle's lists. The exports decide who may ask for this.
import calls
import unicode
import server/backend { Tx, User }
import server/private_rows { Private }
import ./access
import ./model/child { Child, Details, Profile, Wait }
import ./state { State }

// Returns the id of a child who isn't on either list. If one of these parents has had a child of
// that name before, it's that child, so that leaving and coming back doesn't wipe out their turns.
pub fn find_or_add(
  edit db: State,
  edit tx: Tx,
  user: User,
  parents: List<Text>,
  profile: Profile,
) -> Text {
  if find(db, user, parents, profile.name) is some(known_id) {
    if access.child(db, user, known_id).standing is not :former {
      fail calls.invalid("{profile.name.trim()} is already listed.", field: "name")
    }

    _ = save_profile(edit db, known_id, profile)
    return known_id
  }

  id = tx.new_id()
  db.children.insert(id, Child { parents, standing: :former })
  _ = save_profile(edit db, id, profile)
  id
}

pub fn find(db: State, user: User, parents: [Text], name: Str) -> Text? {
  for address in parents {
    for id in db.children.all_with_key(it => it.parent, address).keys() {
      if unicode.name_key(access.profile(db, user, id).name) == unicode.name_key(name) { return id }
    }
  }

  none
}

// Returns the profile as it was saved.
pub fn save_profile(edit db: State, id: Str, typed: Profile) -> Profile {
  (name, note) = (typed.name.trim(), typed.note.trim())
  db.details.put(id, Private(id, Details { name, note }))
  Profile { name, note }
}

pub fn start_waiting(edit db: State, id: Str, now: Moment) {
  var child = db.children.get(id) else panic("the child has been added")
  if child.standing is not :former { panic("the child isn't on either list") }
  child.standing = :waiting(Wait { ticket: db.next_ticket, since: now })
  db.children.put(id, child)
  db.next_ticket += 1
}

pub fn make_member(edit db: State, id: Str, now: Moment) {
  db.circle.check_set_up()
  if db.member_ids().size >= db.circle.chairs {
    fail calls.invalid("Every chair has a member. Remove one, or add a chair in Settings.")
  }

  _ = db.children.update(id, child => { child.standing = :member })
  release_places(edit db, id, now)
  spec released = db
  for topic_id in db.current_topic_ids(now) {
    invariant db.has_guests_of(released)

    db.edit_topic(topic_id, topic => topic.seat_member(id, now))
  }
}

// Takes a child off whichever list they're on.
pub fn remove(edit db: State, id: Str, now: Moment) {
  _ = db.children.update(id, child => { child.standing = :former })
  release_places(edit db, id, now)
  spec released = db
  for topic_id in db.current_topic_ids(now) {
    invariant db.has_guests_of(released)

    db.edit_topic(topic_id, topic => topic.unseat_member(id, now))
  }
}

// Gives up a child's offers, and their places in the topics that haven't begun.
fn release_places(edit db: State, child_id: Str, now: Moment) {
  for topic_id in db.current_topic_ids(now) {
    invariant every id: Text {
      if (old db).topics.row(id) is some(was) {
        db.topics.row(id) is some(topic)
          and identical(topic.meetings, was.meetings)
          and every guest in was.guests {
            topic.guests.has(guest) or (guest == child_id and not was.has_begun(now))
          }
          and every guest in topic.guests { was.guests.has(guest) }
      } else {
        db.topics.row(id) is none
      }
    }

    db.edit_topic(topic_id, topic => topic.release(child_id, now))
  }
}
