// How a child joins and leaves the circle's lists. The exports decide who may ask for this.
import calls
import time { Date }
import unicode
import server/backend { Tx, User }
import server/private_rows { Private }
import ./access
import ./chair_proofs
import ./model/child { Child, ChildName, Details, Profile, Standing, Wait }
import ./offering
import ./state { State, is_valid_topic, respects_days_away }

// Returns the id of a child who isn't on either list. If one of these parents has had a child of
// that name before, it's that child, so that leaving and coming back doesn't wipe out their turns.
pub fn find_or_add(
  edit db: State,
  edit tx: Tx,
  user: User,
  parents: List<Text>,
  profile: Profile,
) -> Text {
  if find(db, user, parents, profile.name) is some(known_id) {
    if is_listed(db, user, known_id) { fail already_listed(profile.name) }
    _ = save_profile(edit db, user, known_id, profile)
    return known_id
  }

  id = tx.new_id()
  _ = save_profile(edit db, user, id, profile)
  db.children.insert(id, Child { parents, standing: :former })
  id
}

// If several entries match, this is one that's on a list, or else the one with the most turns.
pub fn find(db: State, user: User, parents: [Text], name: Str) -> Text? {
  copy namesakes(db, user, parents, name)
    .max_by(id => (is_listed(db, user, id), offering.turns_of(db, id)))
}

// This leaves out a child who is only the other parent's, or a refusal would give their name away.
fn namesakes(db: State, user: User, parents: [Text], name: Str) -> List<Text> {
  parents
    .flat_map(address => db.children.all_with_key(it => it.parent, address).keys())
    .filter(id => {
      access.may_act_for(db, user, id)
        and unicode.name_key(access.profile(db, user, id).name) == unicode.name_key(name)
    })
}

fn is_listed(db: State, user: User, id: Str) -> Bool {
  access.child(db, user, id).standing is not :former
}

fn already_listed(name: Str) -> calls.CallError {
  calls.invalid("{name.trim()} is already listed.", field: "name")
}

// Changes what's written about a child, unless that would list another one twice, or have them wait
// without their turns. Returns the profile as it was saved.
pub fn correct(
  edit db: State,
  user: User,
  id: Str,
  parents: List<Text>,
  typed: Profile,
) -> Profile {
  child = access.child(db, user, id)
  name = access.profile(db, user, id).name
  if typed.name.trim() != name and not access.may_rename(db, user, id) {
    fail calls.invalid(
      "{name} has had a turn, so ask the leader to change their name.",
      field: "name",
    )
  }

  is_same_name = unicode.name_key(name) == unicode.name_key(typed.name)

  // Only a new match is refused, so that two entries which already match can still be edited.
  addresses = parents.filter(address => not (is_same_name and child.parents.has(address)))
  for other_id in namesakes(db, user, addresses, typed.name) {
    if is_listed(db, user, other_id) { fail already_listed(typed.name) }
    if child.standing is :waiting(_) and offering.turns_of(db, other_id) > 0 {
      fail calls.invalid(
        "{typed.name.trim()} has had a turn before. Take this entry off the list, and add them again.",
        field: "name",
      )
    }
  }

  saved = save_profile(edit db, user, id, typed)
  if parents != child.parents { db.children.put(id, Child { ..child, parents }) }
  saved
}

// A name that the user may not change keeps its spelling, as when the child comes back to the list.
fn save_profile(edit db: State, user: User, id: Str, typed: Profile) -> Profile {
  name: ChildName = if access.may_rename(db, user, id) {
    typed.name.trim()
  } else {
    access.profile(db, user, id).name
  }

  note = typed.note.trim()
  db.details.put(id, Private(id, Details { name, note }))
  Profile { name, note }
}

pub fn start_waiting(edit db: State, id: Str, now: Moment) {
  var child = db.children.get(id) else panic("the child has been added")
  if child.standing is not :former { panic("the child isn't on either list") }
  child.standing = :waiting(Wait { ticket: db.next_ticket, since: now })
  db.children.put(id, child)
  db.next_ticket += 1
}

pub fn make_member(edit db: State, id: Str, now: Moment) {
  db.circle.check_set_up()
  if db.member_ids().size >= db.circle.chairs {
    fail calls.invalid("Every chair has a member. Remove one, or add a chair in Settings.")
  }

  set_standing(edit db, id, :member, now)
  proof chair_proofs.one_new_member((old db).children, db.children, id)
}

// Takes a child off whichever list they're on.
pub fn remove(edit db: State, id: Str, now: Moment) { set_standing(edit db, id, :former, now) }

// The child gives up their offers, and their places in the topics that haven't begun. Then they're
// given a member's chair, which may be the one that they had as a guest, or they lose their
// member's chair and their days away.
fn set_standing(edit db: State, child_id: Str, standing: Standing, now: Moment) {
  require standing is not :waiting(_)
    and db.children.get(child_id) is some(listed)
    and listed.standing != standing
  claim identical(db, State { ..old db, children: db.children, topics: db.topics })
  claim db.children.differs_only_at((old db).children, child_id)
  claim (old db).children.row(child_id) is some(was)
    and db.children.row(child_id) is some(child)
    and (child.parents, child.standing) == (was.parents, standing)
    and if standing is :member {
      child.days_away == was.days_away
    } else {
      child.days_away.is_empty()
    }

  claim db.has_released(child_id, old db, now) and db.has_only_made_room(old db, now)
  claim db.has_only_reseated(child_id, old db)
  claim if standing is :member { db.has_kept_chairs(child_id, old db) }
  claim if succeeds and (old db).is_valid(now) { db.is_valid(now) }
  claim if succeeds and (old db).is_valid(now) and (old db).respects_days_away(now) {
    db.respects_days_away(now)
  }

  days_away = if standing is :member { db.days_away(child_id) } else { Set<Date>() }
  _ = db.children.update(child_id, child => {
    (child.standing, child.days_away) = (standing, days_away)
  })

  spec children = db.children
  spec chairs = db.circle.chairs
  topic_ids = db.current_topic_ids(now)
  for at, topic_id in topic_ids {
    invariant db.has_released(child_id, old db, now) and db.has_only_made_room(old db, now)
    invariant db.has_only_reseated(child_id, old db) and db.has_yet_to_edit(topic_ids[at..], old db)
    invariant if standing is :member { db.has_kept_chairs(child_id, old db) }
    invariant if (old db).is_valid(now) { db.is_valid_except(topic_ids[at..], now) }
    invariant if (old db).is_valid(now) and (old db).respects_days_away(now) {
      db.respects_days_away_except(topic_ids[at..], now)
    }

    db.edit_topic(topic_id, topic => {
      spec was = topic
      had_place = topic.guests.has(child_id)
      topic.release(child_id, now)
      spec released = topic
      if standing is :member {
        topic.seat_member(child_id, days_away, had_place, now)
      } else {
        topic.unseat_member(child_id, now)
      }

      prove every offer in was.offers {
        offer.child_id == child_id
          or topic.offers.has(offer)
          or topic.refusals.has(offer.child_id)
          or topic.has_crowded_out(offer, was, now)
      }

      prove if is_valid_topic(was, (old db).children, chairs, now) {
        topic.offers_no_members_chair(now)
      } by {
        prove released.offers_no_members_chair(now)
      }

      prove if is_valid_topic(was, (old db).children, chairs, now) {
        every meeting in topic.meetings {
          if now < meeting.starts {
            if standing is :member and not topic.guests.has(child_id) {
              meeting.lists_once(child_id)
            } else {
              not meeting.lists(child_id)
            }
          }
        }
      }

      prove if is_valid_topic(was, (old db).children, chairs, now) {
        is_valid_topic(topic, children, chairs, now)
      }

      prove if is_valid_topic(was, (old db).children, chairs, now)
          and respects_days_away(was, (old db).children, now) {
        respects_days_away(topic, children, now)
      }
    })
  }
}
