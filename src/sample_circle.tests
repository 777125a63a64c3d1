// What most scenes share: their dates, the calls that set a circle up, and a small circle to begin
// with.
import calls { Edit, Seen }
import time { Date }
import server/scenarios { TestClient, checkpoint, move_clock, wait }
import ./account { joined, signed_in }
import ./attendance
import ./days_away
import ./family { InLine, OwnChild }
import ./model/child { ChildName, Profile }
import ./model/circle { Chairs }
import ./model/topic { Title }
import ./places { GuestPlace }
import ./planning
import ./room { Settings }
import ./roster { Listing }
import ./schedule { TopicSummary }

// Scenes begin on Monday, March 1, 2027.
pub fn march(day: time.Day) -> Date { Date { year: 2027, month: 3, day } }

// The time until an hour of March in New York, before the clocks change on the 14th.
pub fn time_until(day: time.Day, hour: Int) -> Duration {
  Duration.from_ms((march(day).start_of_day() + 1h * (hour + 5)).ms() - checkpoint().at)
}

// Stops ten seconds short of that hour.
pub fn skip_to(day: time.Day, hour: Int) {
  move_clock(time_until(day, hour) - 30s)
  wait(20s)
}

// Returns the leader of a circle that meets at 10:00 in New York.
pub fn set_up_room(chairs: Chairs) -> TestClient {
  leader = signed_in("admin")
  change_settings(leader, settings => {
    settings.chairs = chairs
    settings.zone_name = "America/New_York"
  })

  leader
}

pub fn change_settings(leader: TestClient, change: fn(edit Settings)) {
  saved = leader.send(Server.room.get())
  var changed = copy saved
  change(edit changed)
  _ = leader.send(Server.room.save(Edit.of(saved, changed)))
}

// Returns the child's id.
pub fn add_member_for(leader: TestClient, name: Str, parent: Str) -> Text {
  copy leader.send(Server.roster.add_member(Listing { name, parent: "{parent}@example.com" })).id
}

// Plans a topic on these days of March, and returns its id.
pub fn plan(leader: TestClient, title: Title, days: [time.Day]) -> Text {
  leader.send(Server.planning.add_topic(days.map(march), title, ""))
}

// A parent and their one child.
pub data Family { parent: TestClient, child_id: Text }

// Ada and Ben have the room's two chairs, and Knots meets on March 6 and 13.
pub data Sample { leader: TestClient, ada: Family, ben: Family, knots: Text }

pub fn full_circle() -> Sample {
  leader = set_up_room(2)
  ada = Family { parent: joined("ann"), child_id: add_member_for(leader, "Ada", "ann") }
  ben = Family { parent: joined("bob"), child_id: add_member_for(leader, "Ben", "bob") }
  knots = plan(leader, "Knots", [6, 13])
  Sample { leader, ada, ben, knots }
}

pub fn Family.report(self, days: [time.Day]) {
  @parent.send(Server.attendance.report(@child_id, days.map(march)))
}

pub fn Family.take_back(self, day: time.Day) {
  @parent.send(Server.attendance.take_back(@child_id, march(day)))
}

// These two take days of March.
pub fn Family.enter_days(self, first: time.Day, last: time.Day) {
  @parent.send(Server.days_away.enter(@child_id, march(first), march(last)))
}

pub fn Family.take_back_days(self, first: time.Day, last: time.Day) {
  @parent.send(Server.days_away.take_back(@child_id, march(first), march(last)))
}

// These three change the meetings of Knots.
pub fn Sample.move(self, day: time.Day, new_day: time.Day) {
  @leader.send(Server.planning.move_meeting(@knots, march(day), march(new_day)))
}

pub fn Sample.cancel(self, day: time.Day) {
  @leader.send(Server.planning.cancel_meeting(@knots, march(day)))
}

pub fn Sample.add(self, day: time.Day) {
  @leader.send(Server.planning.add_meeting(@knots, march(day)))
}

pub fn Sample.summary(self) -> TopicSummary { @leader.send(Server.schedule.one(@knots)) }
pub fn Sample.members_coming(self) -> List<Int> { @summary().meetings.map(it => it.members) }

pub fn change_parents(circle: Sample, child_id: Text, parent: Str, other_parent: Str) {
  members = circle.leader.send(Server.roster.members())
  was = (members.first_where(it => it.id == child_id) else panic("no such member")).listing
  _ = circle.leader.send(Server.roster.update(child_id, Edit.of(was, Listing {
    ..was,
    parent,
    other_parent,
  })))
}

// The full circle at noon on March 1, with Wes waiting and then Xia.
pub fn circle_at_noon() -> (Sample, Family, Family) {
  move_clock(8h)
  (full_circle(), waiting_family("Wes"), waiting_family("Xia"))
}

// Has a new parent put this child on the waiting list.
pub fn waiting_family(name: ChildName) -> Family {
  parent = joined("{name.lower_ascii()}-parent")
  Family { child_id: parent.send(Server.family.join_waiting_list(Profile { name })), parent }
}

pub fn Family.child(self) -> OwnChild {
  children = @parent.send(Server.family.children())
  copy (children.first_where(child => child.id == @child_id) else panic("the child isn't shown"))
}

pub fn Family.in_line(self) -> InLine {
  :waiting(in_line) = @child().standing else panic("the child isn't waiting")
  in_line
}

// The titles of the topics that the child is being offered.
pub fn Family.offers(self) -> List<Text> {
  @child().places.filter(place => place.status is :offered(_)).map(place => copy place.title)
}

pub fn Family.place(self, title: Str) -> GuestPlace {
  copy (@child().places.first_where(place => place.title == title) else panic("no such place"))
}

pub fn Family.accept(self, title: Str) {
  @parent.send(Server.places.accept(Seen.of(@place(title).invitation)))
}

pub fn Family.decline(self, title: Str) {
  @parent.send(Server.places.decline(@place(title).topic_id, @child_id))
}
