// Proves that what a parent is sent doesn't give away another family. Nothing runs this.
import calls { CallError, Seen }
import time { Date }
import server/backend { Tx, User }
import ./attendance { booking_at }
import ./days_away
import ./family
import ./model/child { Profile }
import ./model/meeting { Meeting }
import ./model/topic { Topic }
import ./places { Invitation }
import ./roles { Role }
import ./schedule { seating_at }
import ./state { State }

// Every call that a parent can make about a child. Add a case for each new one.
pub type Call =
  | report(List<Date>)
  | take_back(Date)
  | enter_days(first: Date, last: Date)
  | take_back_days(first: Date, last: Date)
  | accept(Seen<Invitation>)
  | decline(topic_id: Text)
  | give_back(topic_id: Text)
  | ask_again(topic_id: Text)
  | leave
  | update(calls.Edit<Profile>)

fn make_call(user: User, edit db: State, edit tx: Tx, child_id: Text, call: Call) {
  match call {
    :report(dates) => attendance.report(user, edit db, edit tx, child_id, dates)
    :take_back(date) => attendance.take_back(user, edit db, edit tx, child_id, date)
    :enter_days(first, last) => days_away.enter(user, edit db, edit tx, child_id, first, last)
    :take_back_days(first, last) =>
      days_away.take_back(user, edit db, edit tx, child_id, first, last)
    :accept(seen) => places.accept(user, edit db, edit tx, seen)
    :decline(topic_id) => places.decline(user, edit db, edit tx, topic_id, child_id)
    :give_back(topic_id) => places.give_back(user, edit db, edit tx, topic_id, child_id)
    :ask_again(topic_id) => places.ask_again(user, edit db, edit tx, topic_id, child_id)
    :leave => family.leave_waiting_list(user, edit db, edit tx, child_id)
    :update(change) => _ = family.update(user, edit db, child_id, change)
  }
}

// A call about another family's child always gets the same refusal. So it can't tell whether the
// child exists, is away, or has been offered a place.
pub fn refuses_strangers_alike(
  user: User,
  edit db: State,
  edit tx: Tx,
  child_id: Text,
  call: Call,
) -> ProofOnly<Bool> fails nothing {
  claim result

  if user.role >= Role.leader.rank() or db.is_parent(user.id, child_id) { return proof_only(true) }
  if call is :accept(seen) and seen.value.child_id != child_id { return proof_only(true) }
  make_call(user, edit db, edit tx, child_id, call) catch refusal {
    return proof_only(
      refusal is CallError(it) and identical(it, calls.not_found("That child isn't listed."))
    )
  }

  proof_only(false)
}

// What a parent is shown of a meeting depends on how many members are coming and on their own
// child, and not on who the others are.
pub proof fn hides_who_is_away(
  topic: Topic,
  meeting: Meeting,
  other: Meeting,
  own_id: Text,
  now: Moment,
) {
  require identical(other, Meeting {
    ..meeting,
    coming: other.coming,
    away: other.away,
    chairless: other.chairless,
  })

  require other.coming.size == meeting.coming.size
  require other.coming.has(own_id) == meeting.coming.has(own_id)
    and other.away.has(own_id) == meeting.away.has(own_id)
    and other.chairless.has(own_id) == meeting.chairless.has(own_id)

  claim seating_at(topic, meeting, now) == seating_at(topic, other, now)
  claim booking_at(topic, meeting, own_id, now) == booking_at(topic, other, own_id, now)
}
