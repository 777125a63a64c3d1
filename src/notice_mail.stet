// The emails that tell a parent about their child's guest places, a new member's chair or a change
// to the meetings, or ask for their days away.
import error
import smtp
import time { TimeOfDay }
import zone
import server/backend
import server/jobs { Queue }
import server/mail
import server/saved_state { Tx }
import ./access
import ./mail_settings { Mailer }
import ./model/circle { Circle }
import ./model/meeting { day_name, day_names }
import ./model/topic { Topic }
import ./notices {
  Cancellation, ChairNotice, ChairNotices, MoveNotice, MoveNotices, Notice, Notices, ScheduleNotice,
  ScheduleNotices,
}
import ./offer_mail { Told }
import ./reminders { ReminderNotice, ReminderNotices }
import ./state { State, database }

// ## Sending

// Each of these jobs runs until the server stops.
pub fn add_jobs(edit router: backend.Router) {
  router.background(() => send_notices())
  router.background(() => send_queue(ChairNotices {}, write_of_chairs, chair_options))
  router.background(() => send_queue(MoveNotices {}, write_of_move, notice_options))
  router.background(() => send_queue(ScheduleNotices {}, write_of_schedule, notice_options))
  router.background(() => send_queue(ReminderNotices {}, write_reminder, notice_options))
}

// An address's emails from one queue go one at a time, so that each is written knowing what the
// last one said. They're tried for 15 days, which outlasts any offer.
const notice_options = jobs.Options { max_concurrent_per_owner: 1, give_up: :after(360h) }

// The emails about a gained chair are the exception. Several may go to an address at once, and one
// is given up after three days.
const chair_options = jobs.Options { max_concurrent_per_owner: none, give_up: :after(72h) }

// Each email is written afresh at every try, and `write` returns none if it's no longer to be sent.
fn send_queue<Q: Queue>(
  queue: Q,
  write: concurrent fn(State, Q.Value, Moment) -> Letter?,
  options: jobs.Options,
) {
  outbox = Outbox.from_settings() else return
  queue.run_calls(database, :one_peer, job => {
    outbox.send(write(database.state(), job.value, Clock.now()) else return)
  }, options: options)
}

// This queue also saves what each address has been told.
fn send_notices() {
  outbox = Outbox.from_settings() else return
  Notices {}.run(database, :one_peer, job => {
    letter = try write_of_place(database.state(), job.value, Clock.now())
    outbox.send(letter)
    some(letter)
  }, save_sent, options: notice_options)
}

fn save_sent(edit db: State, edit tx: Tx, notice: Notice, sent: Letter?) {
  if sent is some(letter) { offer_mail.note_sent(edit db, notice, letter.told, tx.now) }
}

data Outbox { mailer: Mailer, site_url: Href }

// None if mail isn't set up. account_mail.stet logs what's wrong.
fn Outbox.from_settings() -> Outbox? {
  (mailer, site_url) = (mail_settings.mailer(), mail_settings.site_url()) catch _ { return none }
  Outbox { mailer, site_url }
}

fn Outbox.send(self, letter: Letter) {
  Letter { to, subject, body, .. } = letter
  address = smtp.Address.parse_international(to)
    else fail jobs.give_up(error.other("a parent's address can't be mailed"))
  message = smtp.Mail {
    sender: smtp.Mailbox { name: "", address: @mailer.sender },
    to: [smtp.Mailbox { name: "", address }],
    subject,
    text: "{body}\n\nSign in with this address at {@site_url}\n",
  }

  jobs.require_sent(mail.try_send_smtp(@mailer.relay, "", message))
}

// ## Writing

// `told` is the offer that it gives, if any.
data Letter { to: Text, subject: Text, body: Text, told: Told? = none }

// None if there's no news left, or the address is no longer a parent's.
fn write_of_place(db: State, notice: Notice, now: Moment) -> Letter? {
  Notice { address, child_id, title, .. } = notice
  name = one_line(try access.name_for_address(db, address, child_id))
  (news, told) = try offer_mail.news_in(db, notice, now)
  (subject, body): (Text, Text) = match news {
    :offered(topic) => (
      "A guest place for {name} in {one_line(topic.title)}",
      describe_place(db.circle, topic, notice, name),
    )
    :rescheduled(topic) =>
      ("{one_line(title)} has new dates or times", describe_place(db.circle, topic, notice, name))
    :withdrawn => (
      "The place in {one_line(title)} is no longer on offer",
      "We're sorry that we can no longer offer {name} a place in {title}. It hasn't cost a turn.",
    )
    :canceled => (
      "{name}'s place in {one_line(title)} is canceled",
      "We're sorry that the leader has canceled {name}'s place in {title}. It hasn't cost a turn.",
    )
  }

  Letter { to: address, subject, body, told }
}

// New dates can move an offer's deadline, so the two go together.
fn describe_place(circle: Circle, topic: Topic, notice: Notice, name: Str) -> Text {
  meetings = timetable(circle, topic.starts())
  offer = topic.offer_to(notice.child_id)
    else return "{name}'s guest place in {notice.title} is now for these meetings:\n{meetings}"
  """
    {circle.name} has a chair for {name} at every meeting of {topic.title}:
    {meetings}

    Please accept or decline by {written(circle, topic.deadline(offer))}. Declining doesn't cost a turn.
    """
}

// This leaves out the dates that the child has since lost, or that have passed.
fn write_of_chairs(db: State, notice: ChairNotice, now: Moment) -> Letter? {
  ChairNotice { address, child_id, dates } = notice
  name = one_line(try access.name_for_address(db, address, child_id))
  starts = dates.sorted()
    .filter_map(date => db.meeting_on(date))
    .filter(meeting => meeting.coming.has(child_id) and not meeting.has_begun(now))
    .map(meeting => meeting.starts)
  if starts.is_empty() { return none }
  Letter {
    to: address,
    subject: "{name} now has a chair",
    body: "{db.circle.name} now has a chair for {name} at:\n{timetable(db.circle, starts)}\n\nIf {name} can't come, please report the absence.",
  }
}

// None unless the meeting is still to come on its new date, and the address still has a member. It
// lists every meeting to come, since the email about an earlier move may never have gone.
fn write_of_move(db: State, notice: MoveNotice, now: Moment) -> Letter? {
  MoveNotice { address, topic_id, old_date, new_date } = notice
  topic = try db.topics.get(topic_id)
  to_come = topic.meetings_to_come(now)
  meeting = try to_come.first_where(it => it.date == new_date)
  (old_day, new_day) = (day_name(old_date), day_name(new_date))
  members = db.member_ids().filter_map(id => {
    name = one_line(try access.name_for_address(db, address, id))
    if db.days_away(id).has(new_date) { return Text("{name} is away on {new_day}.") }
    if meeting.chairless.has(id) { return Text("{name} has no chair yet on {new_day}.") }
    Text("{name} has a chair on {new_day}.")
  })

  if members.is_empty() { return none }
  Letter {
    to: address,
    subject: "{one_line(topic.title)} has moved from {old_day} to {new_day}",
    body: """
      {topic.title} has moved from {old_day} to {written(db.circle, meeting.starts)}.

      {members.join("\n")}

      Its meetings to come are now:
      {timetable(db.circle, to_come.map(it => it.starts))}
      """,
  }
}

// None if the address no longer has a member.
fn write_of_schedule(db: State, notice: ScheduleNotice, now: Moment) -> Letter? {
  if not db.member_addresses().has(notice.address) { return none }
  match notice.news {
    :off(cancellation) => write_of_cancellation(db, notice.address, cancellation, now)
    :new_time(usual_time) => write_of_time(db, notice.address, usual_time, now)
  }
}

// This leaves out the dates that have been added back, and is none if they all have.
fn write_of_cancellation(db: State, to: Str, cancellation: Cancellation, now: Moment) -> Letter? {
  Cancellation { topic_id, title, dates } = cancellation

  // A canceled topic only gets its dates back by being planned again, which gives it a new id.
  topic = db.topics.get(topic_id) else copy db.topics.all()
    .values()
    .first_where(it => it.title == title and it.meets_on(Set.of(dates)))
  off = dates.filter(date => topic?.meetings.any(it => it.date == date) != true)
  if off.is_empty() { return none }

  news = "{topic?.title else title} is off on {day_names(off)}"
  to_come = topic?.meetings_to_come(now) else []
  rest: Text = if to_come.is_empty() {
    "It has no more meetings."
  } else {
    "Its meetings to come are now:\n{timetable(db.circle, to_come.map(it => it.starts))}"
  }

  Letter { to, subject: one_line(news), body: "{news}.\n\n{rest}" }
}

// None if the time has changed again, which brings an email of its own, or no meeting is left.
fn write_of_time(db: State, to: Str, usual_time: TimeOfDay, now: Moment) -> Letter? {
  if usual_time != db.circle.time { return none }
  (title, next) = try db.first_meeting_to_come(now)
  on_the_clock = next.date.start_of_day() + Duration.from_ms(usual_time.ms_since_midnight())
  news = "{db.circle.name} now meets at {zone.format("%-I:%M %p", on_the_clock)}"
  Letter {
    to,
    subject: one_line(news),
    body: "{news}.\n\nThe next meeting is {title}, on {written(db.circle, next.starts)}.",
  }
}

// None once the topic has begun or is canceled, or if the address no longer has a member.
fn write_reminder(db: State, notice: ReminderNotice, now: Moment) -> Letter? {
  topic = try db.topics.get(notice.topic_id)
  if topic.has_begun(now) { return none }
  absences = db.member_ids().filter_map(id => {
    name = one_line(try access.name_for_address(db, notice.address, id))
    dates = topic.meetings.filter(it => it.away.has(id)).map(it => it.date)
    if dates.is_empty() { return Text("{name} isn't away on any of these dates.") }
    Text("{name} is away on {day_names(dates)}.")
  })

  if absences.is_empty() { return none }
  Letter {
    to: notice.address,
    subject: "Any days away during {one_line(topic.title)}?",
    body: """
      {topic.title} meets on:
      {timetable(db.circle, topic.starts())}

      {absences.join("\n")}

      Please enter any other days away now, so that {db.circle.name} can offer the chair to a guest.
      """,
  }
}

fn timetable(circle: Circle, starts: [Moment]) -> Text {
  starts.map(moment => "- {written(circle, moment)}").join("\n")
}

fn written(circle: Circle, moment: Moment) -> Text {
  circle.zone().format("%A, %B %-d at %-I:%M %p", moment)
}

// A subject can't have a line break in it.
fn one_line(text: Str) -> Text { text.words().list().join(" ") }
