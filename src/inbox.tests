// Reading the emails that a scene has sent. A `name` is the part of an address before its @.
import time { Day }
import server/scenarios { Checkpoint, OutgoingCall, checkpoint, last_as_reply, wait }
import ./sample_circle { skip_to }

// The subjects of the two emails about Wes's offer in the sample circle.
pub const offered: Text = "A guest place for Wes in Knots"
pub const withdrawn: Text = "The place in Knots is no longer on offer"

// The subjects of the emails that this person has been sent.
pub fn subjects(name: Str, since: Checkpoint) -> List<Text> {
  since.outgoing_calls("MAIL {name}@example.com").map(subject_of)
}

// The subjects of the emails that anyone has been sent.
pub fn all_subjects(since: Checkpoint) -> List<Text> {
  since.outgoing_calls("MAIL").map(subject_of)
}

fn subject_of(email: OutgoingCall) -> Text { last_as_reply([email]).header("subject") }

// The body of the newest email that this person has been sent.
pub fn last_email(name: Str, since: Checkpoint) -> Text {
  copy last_as_reply(since.outgoing_calls("MAIL {name}@example.com")).body
}

// The body of the one email that this person has been sent.
pub fn only_email(name: Str, since: Checkpoint) -> Text {
  expect subjects(name, since).size == 1
  last_email(name, since)
}

// The lines of an email that each give a meeting.
pub fn meetings_in(email: Str) -> List<Text> {
  email.lines().filter(line => line.starts_with("- ")).map(line => Text(line))
}

// The titles of the topics that this parent has been reminded of.
pub fn reminded(name: Str, since: Checkpoint) -> List<Text> {
  subjects(name, since)
    .filter_map(subject => (try subject.strip_prefix("Any days away during ")).replace("?", ""))
}

// Expects Ann's reminder of this topic at 9 AM on that day, and none before.
pub fn expect_reminder(title: Text, day: Day) {
  since = checkpoint()
  skip_to(day, 9)
  expect reminded("ann", since) == []
  wait(30s)
  expect reminded("ann", since) == [title]
}

// Ada's parent and Ben's each get one.
pub fn to_members(subject: Text) -> List<Text> { List.filled(2, subject) }
