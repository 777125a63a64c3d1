// What each of a family's addresses knows of an offer, and what it has yet to be told. A change to
// the offer begins a wait, so that a run of changes sends at most one email. When the wait ends,
// that email has whatever then differs from what the address knows.
import zone { LocalTime }
import server/jobs { Queue }
import server/saved_state { Tx }
import server/store
import ./model/circle { Circle }
import ./model/topic { Topic }
import ./notices { Notice, Notices }
import ./state { State, database }

const email_wait = 5m

// An offer's meetings and its deadline, by the circle's clock, which is how an email gives them.
pub data Terms { meetings: List<LocalTime>, deadline: LocalTime }

// None unless the child has an offer.
pub fn terms_of(circle: Circle, maybe_topic: Topic?, child_id: Str) -> Terms? {
  topic = try maybe_topic
  deadline = topic.deadline(try topic.offer_to(child_id))
  local = circle.zone()
  Terms {
    meetings: topic.meetings.map(meeting => local.to_local(meeting.starts)),
    deadline: local.to_local(deadline),
  }
}

// ## What an address knows

// A topic's id, a child's id and a parent's address.
pub type MailKey = (Text, Text, Text)

// What one address knows of a child's offers in one topic. These rows are never removed.
pub data OfferMail {
  title: Text,                   // for when the topic is gone
  due: Moment? = none,           // when the wait ends, if there is one
  emailed: Terms? = none,        // the offer in the newest email, if that had one
  knows_it_ended: Bool = false,  // as when the family has answered it
  answers: Int = 0,              // how many offers the family has answered or given up
}

pub data OfferMailIndexes { due: store.Due }

pub OfferMailIndexes is store.Indexes<MailKey, OfferMail> {
  fn add_keys(edit self, _key: MailKey, mail: OfferMail) { @due.add(mail.due) }
}

// The offer that an email gives, and the row's count of answers when it was written.
pub data Told { terms: Terms, answers: Int }

// Every way in which an address comes to know how an offer stands.
type Event =
  | answered  // or gave it up, as by entering days away
  | ran_out_as_emailed
  | wait_ended_as_member
  | emailed(told: Told?, clock: LocalTime)  // which is when the relay took the email

// Nothing else changes what a row knows.
fn OfferMail.learn(edit self, event: Event) {
  match event {
    :answered => {
      @knows_it_ended = true
      @answers += 1
    }

    :ran_out_as_emailed => @knows_it_ended = true

    // A member's family is sent nothing, and has no more use for the offer that they were emailed.
    :wait_ended_as_member => @knows_it_ended = true

    // The family may have answered while the relay had the email, or its deadline may have come.
    :emailed(told, clock) => {
      @emailed = told?.terms
      @knows_it_ended = told is some(Told { terms: Terms { deadline, .. }, answers })
        and (answers != @answers or (deadline.date, deadline.time) <= (clock.date, clock.time))
    }
  }
}

// The offer that the address takes to be open, if any.
fn OfferMail.believed(self) -> Terms? {
  if @knows_it_ended { none } else { @emailed }
}

// Whether the address takes the offer to be open, with other dates or times than these.
fn OfferMail.has_other_meetings(self, terms: Terms?) -> Bool {
  @believed() is some(told) and told.meetings != terms?.meetings
}

// ## A change to an offer

// How a change has left an offer.
pub type Outcome = open(Terms) | accepted | given_up | ran_out | withdrawn

fn Outcome.terms(self) -> Terms? {
  if self is :open(terms) { terms } else { none }
}

// Giving an offer up, as by entering days away, counts as answering it.
fn Outcome.is_answer(self) -> Bool { self is :accepted | :given_up }

// One child's offer in one topic. `old_terms` is none if they had none before the change.
pub data OfferChange {
  topic_id: Text,
  child_id: Text,
  title: Text,
  old_parents: List<Text>,
  old_terms: Terms?,
  outcome: Outcome,
}

// To an address that a leader has just given the child, an open offer is new.
fn OfferChange.old_terms_for(self, address: Text) -> Terms? {
  if @old_parents.has(address) { @old_terms } else { none }
}

// Whether it was accepted with dates or times that were still waiting to be emailed to this
// address. Accepting doesn't tell the other parent of those.
pub fn OfferChange.is_accepted_unseen_by(self, db: State, address: Text) -> Bool {
  if @outcome is not :accepted { return false }
  was = @old_terms_for(address) else return false
  db.offer_mail.get((@topic_id, @child_id, address))?.has_other_meetings(was) == true
}

// Begins a wait at each of the `parents`' addresses, unless they already know of the change.
pub fn note_change(edit db: State, change: OfferChange, parents: [Text], now: Moment) {
  claim identical(db, State { ..old db, offer_mail: db.offer_mail })

  OfferChange { topic_id, child_id, title, old_terms, outcome, .. } = change
  for address in parents {
    was = change.old_terms_for(address)
    if was == outcome.terms() { continue }

    // An open offer only lacks a row if it's from a release that emailed it at once.
    key: MailKey = (topic_id, child_id, address)
    var mail = db.offer_mail.get(key) else OfferMail { title, emailed: was }
    if outcome is :ran_out and was?.deadline == mail.emailed?.deadline {
      mail.learn(:ran_out_as_emailed)
    } else if not outcome.is_answer() {
      // A later change doesn't put the email off, or a run of changes could hold it up for ever.
      mail.due = mail.due else (now + email_wait)
    }

    db.offer_mail.put(key, OfferMail { ..mail, title })
  }

  if old_terms is none or not outcome.is_answer() { return }

  // This includes an address that's no longer the child's, since a leader may put it back.
  for key in db.offer_mail.all().under((topic_id, child_id)).keys() {
    _ = db.offer_mail.update(key, mail => mail.learn(:answered))
  }
}

// ## The email

// Runs until the server stops.
pub fn watch_waits() {
  jobs.when_due(database, db => db.offer_mail.times(it => it.due), end_wait)
}

fn end_wait(edit db: State, edit tx: Tx, key: MailKey) {
  (topic_id, child_id, address) = key
  var mail = db.offer_mail.get(key) else panic("a row that's due is there")
  notice = Notice { address, child_id, topic_id, title: mail.title, cause: :wait_ended }
  Notices {}.add(edit tx, address, notice)
  if db.is_member(child_id) { mail.learn(:wait_ended_as_member) }
  db.offer_mail.put(key, OfferMail { ..mail, due: none })
}

// What an email says of one child and one topic, which is as it stands now.
pub type News = offered(Topic) | rescheduled(Topic) | withdrawn | canceled

// A notice can be held up for hours, so this goes by how things are now, and is none if nothing is
// left to tell. With the news comes the offer that it gives, if any, for `note_sent`.
pub fn news_in(db: State, notice: Notice, now: Moment) -> (News, Told?)? {
  Notice { address, child_id, topic_id, cause, .. } = notice

  // After a restart, this can run before the job that ends offers. That job starts a wait of its
  // own, if the ending is news.
  var topic = db.topics.get(topic_id)
  saved_terms = terms_of(db.circle, topic, child_id)
  if edit topic is some(planned) { planned.end_late_offers(now) }
  terms = terms_of(db.circle, topic, child_id)
  if cause is :wait_ended and terms != saved_terms { return none }

  mail = db.offer_mail.get((topic_id, child_id, address))
  news: News = match cause {
    :wait_ended => try mail?.news(topic, terms)
    :place_rescheduled => :rescheduled(try topic)
    :place_canceled => :canceled
    :offer_made => :offered(try topic)
    :offer_withdrawn => :withdrawn
  }

  if not news.still_stands(topic, child_id, db.is_member(child_id)) { return none }
  (news, terms.map(it => Told { terms: it, answers: mail?.answers else 0 }))
}

// What the address has yet to be told, given the offer as it is now.
fn OfferMail.news(self, topic: Topic?, terms: Terms?) -> News? {
  // If mail was held up until after another change, the end of that change's wait covers both.
  if @due is not none or terms == @believed() { return none }
  if terms is none { return :withdrawn }
  if @has_other_meetings(terms) { :rescheduled(try topic) } else { :offered(try topic) }
}

fn News.still_stands(self, topic: Topic?, child_id: Str, is_member: Bool) -> Bool {
  is_held = topic?.holders().has(child_id) == true
  match self {
    :offered(planned) => planned.offer_to(child_id) is not none
    :rescheduled(_) => is_held

    // Either of these would have a new member's family keep them home. The loss of a confirmed
    // place is still news if its topic is canceled, or has no chair for them.
    :withdrawn => not is_held and not is_member
    :canceled => {
      has_chair = topic?.meetings.all(it => not it.chairless.has(child_id)) == true
      not is_held and not (is_member and has_chair)
    }
  }
}

// Call this once any email about the child and the topic has gone, with the offer that it gave.
pub fn note_sent(edit db: State, notice: Notice, told: Told?, now: Moment) {
  key: MailKey = (notice.topic_id, notice.child_id, notice.address)
  clock = db.circle.local(now)
  _ = db.offer_mail.update(key, mail => mail.learn(:emailed(told, clock)))
}
