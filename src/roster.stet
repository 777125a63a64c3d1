// The leaders' lists of children.
import calls { Edit }
import email { Email }
import fields
import time { Date }
import server/backend { Now, Staff, Tx, User }
import server/http
import server/members { Members }
import ./access
import ./days_away
import ./enrolling
import ./model/child { ChildName, ChildNote, Profile, address_key }
import ./model/line { Candidate }
import ./model/meeting { Meeting }
import ./model/stretch { Stretch }
import ./offering
import ./places { Clash, GuestPlace, clashes_of, places_of }
import ./state { State, database, is_waiting }

// What a leader writes down about a child. `other_parent` may be blank.
pub data Listing { name: ChildName, note: ChildNote = "", parent: Text, other_parent: Text = "" }

// The dates are those of meetings to come.
pub data Member {
  key id: Text,
  listing: Listing,
  has_account: Bool,
  away: List<Date>,
  no_chair: List<Date>,
  days_away: List<Stretch>,
}

// `places` leaves out the topics that are over.
pub data Waiting {
  key id: Text,
  listing: Listing,
  has_account: Bool,
  position: Int,
  turns: Int,
  since: Date,
  places: List<GuestPlace>,
  passed_over: List<Clash>,
  days_away: List<Stretch>,
}

pub Waiting is fields.Fields
pub Member is fields.Fields
pub Listing is fields.Fields

// A query that takes `db` can't look at the users too.
export query members(request: http.Request, staff: Staff, now: Now) -> List<Member> {
  users = database.members()
  database.read(request, db => {
    meetings = all_meetings_to_come(db, now)
    db.member_ids().map(id => member_row(db, users, staff, id, meetings, now))
  })
}

fn all_meetings_to_come(db: State, now: Moment) -> List<Meeting> {
  db.current_topic_ids(now).flat_map(id => db.topic(id).meetings_to_come(now).map(it => copy it))
}

fn member_row(
  db: State,
  users: Members,
  staff: Staff,
  id: Str,
  meetings: [Meeting],
  now: Moment,
) -> Member {
  Member {
    id,
    listing: listing_of(db, staff, id),
    has_account: has_account(db, users, staff, id),
    away: meetings.filter(it => it.away.has(id)).map(it => it.date).sorted(),
    no_chair: meetings.filter(it => it.chairless.has(id)).map(it => it.date).sorted(),
    days_away: days_away.shown(db, id, now),
  }
}

export query waiting(request: http.Request, staff: Staff, now: Now) -> List<Waiting> {
  users = database.members()
  database.read(request, db => waiting_rows(db, users, staff, now))
}

fn waiting_rows(db: State, users: Members, staff: Staff, now: Moment) -> List<Waiting> {
  var rows = List<Waiting>()
  for at, Candidate { child_id: id, turns, .. } in offering.waiting_line(db) {
    wait = access.child(db, User.of_staff(staff), id).wait() else panic("the line is who's waiting")
    rows.push(Waiting {
      id,
      listing: listing_of(db, staff, id),
      has_account: has_account(db, users, staff, id),
      position: at + 1,
      turns,
      since: db.circle.local(wait.since).date,
      places: places_of(db, id, now).filter(place => place.stage is not :over),
      passed_over: clashes_of(db, id, now),
      days_away: days_away.shown(db, id, now),
    })
  }

  rows
}

fn listing_of(db: State, staff: Staff, id: Str) -> Listing {
  user = User.of_staff(staff)
  Profile { name, note } = access.profile(db, user, id)
  parents = access.child(db, user, id).parents
  Listing { name, note, parent: parents.get(0) else "", other_parent: parents.get(1) else "" }
}

// An invitation saves an Account before anyone can sign in to it.
fn has_account(db: State, users: Members, staff: Staff, id: Str) -> Bool {
  parents = access.child(db, User.of_staff(staff), id).parents
  parents.any(address => users.by_name(address) is some(user) and not user.invited)
}

// This returns the member, so that the leader can be told of any meeting that has no chair for
// them.
export mutation add_member(staff: Staff, edit db: State, edit tx: Tx, listing: Listing) -> Member {
  id = find_or_add(edit db, edit tx, staff, listing)
  enrolling.make_member(edit db, id, tx.now)

  // Without these steps, the proofs in `State.rules` are too long a search.
  prove db.has_released(id, old db, tx.now) and db.has_no_new_offers(old db)
  prove db.has_kept_record(old db, tx.now) and not is_waiting(db.children, id)
  prove if (old db).is_valid(tx.now) and (old db).respects_days_away(tx.now) {
    db.is_valid(tx.now) and db.respects_days_away(tx.now)
  }

  member_row(db, tx.members, staff, id, all_meetings_to_come(db, tx.now), tx.now)
}

// For a family who asked in person, or a list that was kept on paper.
export mutation add_waiting(staff: Staff, edit db: State, edit tx: Tx, listing: Listing) -> Text {
  id = find_or_add(edit db, edit tx, staff, listing)
  enrolling.start_waiting(edit db, id, tx.now)

  // Without these steps, the proofs in `State.rules` are too long a search.
  prove if (old db).is_valid(tx.now) { db.is_valid(tx.now) }
  prove if (old db).respects_days_away(tx.now) { db.respects_days_away(tx.now) }
  id
}

export mutation make_member(staff: Staff, edit db: State, edit tx: Tx, id: Text) -> Member {
  if access.child(db, User.of_staff(staff), id).wait() is none {
    fail calls.invalid("That child is no longer on the waiting list.")
  }

  enrolling.make_member(edit db, id, tx.now)
  member_row(db, tx.members, staff, id, all_meetings_to_come(db, tx.now), tx.now)
}

fn find_or_add(edit db: State, edit tx: Tx, staff: Staff, listing: Listing) -> Text {
  parents = parents_in(db, listing)
  profile = Profile { name: listing.name, note: listing.note }
  id = enrolling.find_or_add(edit db, edit tx, User.of_staff(staff), parents, profile)
  _ = db.children.update(id, child => { child.parents = parents })
  id
}

export mutation update(staff: Staff, edit db: State, id: Text, change: Edit<Listing>) -> Listing {
  listing = change.over(listing_of(db, staff, id))
  profile = Profile { name: listing.name, note: listing.note }
  _ = enrolling.correct(edit db, User.of_staff(staff), id, parents_in(db, listing), profile)
  listing_of(db, staff, id)
}

export mutation remove_member(staff: Staff, edit db: State, edit tx: Tx, id: Text) {
  if access.child(db, User.of_staff(staff), id).standing is not :member {
    fail calls.invalid("That child is no longer a member.")
  }

  enrolling.remove(edit db, id, tx.now)
}

fn parents_in(db: State, listing: Listing) -> List<Text> {
  first = checked_address(db, listing.parent, "parent")
  if listing.other_parent.is_blank() { return [first] }
  second = checked_address(db, listing.other_parent, "other_parent")
  if second == first { [first] } else { [first, second] }
}

// An account's address is known to work, even if it's one that Email can't read.
fn checked_address(db: State, typed: Str, field: Str) -> Text {
  address = address_key(typed)
  if Email.read(address) is none and db.accounts.count_by(it => it.email, address) == 0 {
    fail calls.invalid("Enter an email address, such as ann@example.com.", field: field)
  }

  address
}
