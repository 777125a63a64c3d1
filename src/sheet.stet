// A topic with its children's names, which only the leaders see.
import fields
import time { Date }
import server/backend { Now, User }
import ./access
import ./attendance { Booking, booking_at }
import ./model/meeting { Meeting }
import ./model/topic { Topic }
import ./offering
import ./places { PlaceStatus, status_in }
import ./state { State }

pub data MemberRow { key id: Text, name: Text, bookings: List<Booking> }

// `lender` is none for a chair that isn't any member's. A guest keeps a chair that they'll miss.
pub data Loan { date: Date, lender: Text?, is_missed: Bool }

// `loans` is empty for a child who was asked, and isn't coming.
pub data GuestRow { key id: Text, name: Text, status: PlaceStatus, loans: List<Loan> }

// A waiting child who is away on these of the topic's dates.
pub data PassedOver { key id: Text, name: Text, dates: List<Date> }

pub MemberRow is fields.Fields
pub GuestRow is fields.Fields

pub data Sheet {
  members: List<MemberRow>,
  guests: List<GuestRow>,  // confirmed, and then on offer
  passed: List<GuestRow>,  // the topic's refusals
  passed_over: List<PassedOver>,
  next_to_ask: Text?,
}

// The page asks for this whoever is looking, so a parent gets none, and not a refusal.
export query of_topic(user: User, db: State, now: Now, id: Text) -> Sheet? {
  if not access.is_leader(user) { return none }
  sheet_of(db, user, db.topic(id), now)
}

fn sheet_of(db: State, user: User, topic: Topic, now: Moment) -> Sheet {
  var guests = List<GuestRow>()
  for nth, child_id in topic.holders() {
    missed = topic.dates_among(db.days_away(child_id), now)
    loans = topic.meetings.map(meeting => Loan {
      date: meeting.date,
      lender: lender_to(nth, meeting).map(id => name_of(db, user, id)),
      is_missed: missed.has(meeting.date),
    })

    guests.push(guest_row(db, user, topic, child_id, loans))
  }

  line = if topic.has_begun(now) { [] } else { offering.waiting_line(db) }
  passed_over = line.filter_map(child => {
    dates = try topic.clashing_dates(child.child_id, child.days_away, now)
    PassedOver { id: child.child_id, name: name_of(db, user, child.child_id), dates }
  })

  Sheet {
    members: member_rows(db, user, topic, now),
    guests,
    passed: topic.refusals.keys().map(id => guest_row(db, user, topic, id, [])),
    passed_over,
    next_to_ask: topic.next_to_ask(line).map(child => name_of(db, user, child.child_id)),
  }
}

// Chairs are alike, so this is just one way to piece them together. The chairs that no member has
// are used first.
fn lender_to(nth: Int, meeting: Meeting) -> Text? {
  owners = meeting.away.keys() + meeting.chairless
  unowned = meeting.free_chairs() - owners.size
  if nth < unowned { none } else { copy owners[nth - unowned] }
}

fn guest_row(db: State, user: User, topic: Topic, id: Str, loans: List<Loan>) -> GuestRow {
  status = status_in(db, topic, id) else panic("this child has been asked")
  GuestRow { id, name: name_of(db, user, id), status, loans }
}

fn member_rows(db: State, user: User, topic: Topic, now: Moment) -> List<MemberRow> {
  ids = Set.of(topic.meetings.flat_map(it => it.coming.keys() + it.away.keys() + it.chairless))
  ids.map(id => MemberRow {
    id,
    name: name_of(db, user, id),
    bookings: topic.meetings.filter_map(meeting => booking_at(topic, meeting, id, now)),
  })
}

fn name_of(db: State, user: User, child_id: Str) -> Text { access.profile(db, user, child_id).name }
