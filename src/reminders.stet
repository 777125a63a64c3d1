// When the members' parents are asked for their days away. notice_mail.stet writes the email.
import json { Json }
import server/jobs { Queue }
import server/saved_state { Tx }
import server/store
import ./state { State, database }

// Every topic has one, which is never removed. `due` is none once its emails have been queued.
pub data Reminder { due: Moment? }

pub data ReminderIndexes { due: store.Due }

pub ReminderIndexes is store.Indexes<Text, Reminder> {
  fn add_keys(edit self, _topic_id: Text, reminder: Reminder) { @due.add(reminder.due) }
}

pub data ReminderNotice { address: Text, topic_id: Text }

pub ReminderNotice is Json { is_saved = true }

pub data ReminderNotices {}

pub ReminderNotices is jobs.Queue {
  name = "reminders"
  Value = ReminderNotice
}

// A reminder follows its topic's first meeting, and the circle's zone, until it's due.
pub fn schedule(edit db: State, now: Moment) {
  claim identical(db, State { ..old db, reminders: db.reminders })
  claim has_only_moved_early(db, old db, now) and covers_every_topic(db)

  topic_ids = db.topics.all().keys()
  for at, topic_id in topic_ids {
    invariant has_only_moved_early(db, old db, now)
    invariant every done in topic_ids[..at] { db.reminders.row(done) is not none }

    saved = db.reminders.get(topic_id)
    if saved is some(it) and not (it.due is some(due) and now < due) { continue }
    first = db.topics.read(topic_id, topic => topic.meetings[0].date) else continue
    reminder = Reminder { due: db.circle.time_to_remind(first, now) }
    if saved != reminder { db.reminders.put(topic_id, reminder) }
  }
}

pub spec fn covers_every_topic(db: State) -> Bool {
  every id: Text {
    db.topics.row(id) is none or db.reminders.row(id) is not none
  }
}

// Whether the only reminders that have changed are those that weren't yet due.
pub spec fn has_only_moved_early(db: State, earlier: State, now: Moment) -> Bool {
  every id: Text {
    if earlier.reminders.row(id) is some(was) {
      db.reminders.row(id) is some(reminder)
        and (reminder == was or (was.due is some(due) and now < due))
    }
  }
}

// Runs until the server stops.
pub fn watch_times() {
  jobs.when_due(database, db => db.reminders.times(it => it.due), queue_emails)
}

// Whether the topic is still to come is tested as each email is written, which can be much later.
fn queue_emails(edit db: State, edit tx: Tx, topic_id: Text) {
  for address in db.member_addresses() {
    ReminderNotices {}.add(edit tx, address, ReminderNotice { address, topic_id })
  }

  db.reminders.put(topic_id, Reminder { due: none })
}
