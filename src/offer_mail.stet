// Holding back the emails about an offer, so that a run of changes sends at most one.
import zone { LocalTime }
import server/jobs { Queue }
import server/saved_state { Tx }
import server/store
import ./model/circle { Circle }
import ./model/topic { Topic }
import ./notices { News, Notice, Notices }
import ./state { State, database }

const email_wait = 5m

// An offer's meetings and its deadline, by the circle's clock, which is how an email gives them.
pub data Terms { meetings: List<LocalTime>, deadline: LocalTime }

// None unless the child has an offer.
pub fn terms_of(circle: Circle, maybe_topic: Topic?, child_id: Str) -> Terms? {
  topic = try maybe_topic
  deadline = topic.deadline(try topic.offer_to(child_id))
  local = circle.zone()
  Terms {
    meetings: topic.meetings.map(meeting => local.to_local(meeting.starts)),
    deadline: local.to_local(deadline),
  }
}

// How a change has left an offer.
pub type Outcome = open(Terms) | accepted | given_up | ran_out | withdrawn

pub fn Outcome.terms(self) -> Terms? {
  if self is :open(terms) { terms } else { none }
}

// Giving an offer up, as by entering days away, counts as answering it.
pub fn Outcome.is_answer(self) -> Bool { self is :accepted | :given_up }

// A topic's id, a child's id and a parent's address.
pub type MailKey = (Text, Text, Text)

// What one address knows of a child's offers in one topic. These rows are never removed.
pub data OfferMail {
  title: Text,                   // for when the topic is gone
  due: Moment? = none,           // when the wait ends, if there is one
  emailed: Terms? = none,        // the offer in the newest email, if that had one
  knows_it_ended: Bool = false,  // as when the family has answered it
  answers: Int = 0,              // how many offers the family has answered or given up
}

pub data OfferMailIndexes { due: store.Due }

pub OfferMailIndexes is store.Indexes<MailKey, OfferMail> {
  fn add_keys(edit self, _key: MailKey, mail: OfferMail) { @due.add(mail.due) }
}

// Begins a wait, unless the offer that `was` open has ended in a way that the family knows of.
pub fn OfferMail.note_change(edit self, was: Terms?, outcome: Outcome, now: Moment) {
  if outcome.is_answer() { return }
  if outcome is :ran_out and was?.deadline == @emailed?.deadline {
    @knows_it_ended = true
    return
  }

  // A later change doesn't put the email off, or a run of changes could hold it up for ever.
  if @due is none { @due = now + email_wait }
}

// This includes an address that's no longer the child's, since a leader may put it back.
pub fn note_answer(edit db: State, topic_id: Str, child_id: Str) {
  claim identical(db, State { ..old db, offer_mail: db.offer_mail })

  for key in db.offer_mail.all().under((topic_id, child_id)).keys() {
    _ = db.offer_mail.update(key, mail => {
      mail.knows_it_ended = true
      mail.answers += 1
    })
  }
}

// The offer that the address takes to be open, if any.
fn OfferMail.believed(self) -> Terms? {
  if @knows_it_ended { none } else { @emailed }
}

// What the address has yet to be told, given the offer as it is now.
pub fn OfferMail.news(self, terms: Terms?) -> News? {
  // If mail was held up until after another change, the end of that change's wait covers both.
  if @due is not none or terms == @believed() { return none }
  if terms is none { return :withdrawn }
  if @has_other_meetings(terms) { :rescheduled } else { :offered }
}

// Whether the address takes the offer to be open, with other dates or times than these.
pub fn OfferMail.has_other_meetings(self, terms: Terms?) -> Bool {
  @believed() is some(told) and told.meetings != terms?.meetings
}

// Runs until the server stops.
pub fn watch_waits() {
  jobs.when_due(database, db => db.offer_mail.times(it => it.due), end_wait)
}

fn end_wait(edit db: State, edit tx: Tx, key: MailKey) {
  (topic_id, child_id, address) = key
  mail = db.offer_mail.get(key) else panic("a row that's due is there")
  notice = Notice { address, child_id, topic_id, title: mail.title, news: :offer_changed }
  Notices {}.add(edit tx, address, notice)

  // A member's family is sent nothing, and has no more use for the offer that they were emailed.
  knows_it_ended = mail.knows_it_ended or db.is_member(child_id)
  db.offer_mail.put(key, OfferMail { ..mail, due: none, knows_it_ended })
}

// The offer that an email gives, and the row's count of answers when it was written.
pub data Told { terms: Terms, answers: Int }

// Call this once any email about the child and the topic has gone, with the offer that it gave. The
// family may have answered that while the relay had the email, or its deadline may have come.
pub fn note_sent(edit db: State, notice: Notice, told: Told?, now: Moment) {
  clock = db.circle.local(now)
  _ = db.offer_mail.update((notice.topic_id, notice.child_id, notice.address), mail => {
    mail.emailed = told?.terms
    mail.knows_it_ended = told is some(Told { terms: Terms { deadline, .. }, answers })
      and (answers != mail.answers or (deadline.date, deadline.time) <= (clock.date, clock.time))
  })
}
