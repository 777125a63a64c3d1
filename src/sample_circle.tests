// The small circle that most scenes begin with.
import calls { Seen }
import time
import server/scenarios { TestClient, move_clock }
import ./account { joined }
import ./attendance
import ./days_away
import ./family { InLine, OwnChild }
import ./model/child { ChildName, Profile }
import ./places { GuestPlace }
import ./planning { march, plan }
import ./room { set_up_room }
import ./roster { add_member_for }
import ./schedule { TopicSummary }

// A parent and their one child.
pub data Family { parent: TestClient, child_id: Text }

// Ada and Ben have the room's two chairs, and Knots meets on March 6 and 13.
pub data Sample { leader: TestClient, ada: Family, ben: Family, knots: Text }

pub fn full_circle() -> Sample {
  leader = set_up_room(2)
  ada = Family { parent: joined("ann"), child_id: add_member_for(leader, "Ada", "ann") }
  ben = Family { parent: joined("bob"), child_id: add_member_for(leader, "Ben", "bob") }
  knots = plan(leader, "Knots", [6, 13])
  Sample { leader, ada, ben, knots }
}

pub fn Family.report(self, days: [time.Day]) {
  @parent.send(Server.attendance.report(@child_id, days.map(march)))
}

pub fn Family.take_back(self, day: time.Day) {
  @parent.send(Server.attendance.take_back(@child_id, march(day)))
}

// These two take days of March.
pub fn Family.enter_days(self, first: time.Day, last: time.Day) {
  @parent.send(Server.days_away.enter(@child_id, march(first), march(last)))
}

pub fn Family.take_back_days(self, first: time.Day, last: time.Day) {
  @parent.send(Server.days_away.take_back(@child_id, march(first), march(last)))
}

// These three change the meetings of Knots.
pub fn Sample.move(self, day: time.Day, new_day: time.Day) {
  @leader.send(Server.planning.move_meeting(@knots, march(day), march(new_day)))
}

pub fn Sample.cancel(self, day: time.Day) {
  @leader.send(Server.planning.cancel_meeting(@knots, march(day)))
}

pub fn Sample.add(self, day: time.Day) {
  @leader.send(Server.planning.add_meeting(@knots, march(day)))
}

pub fn Sample.summary(self) -> TopicSummary { @leader.send(Server.schedule.one(@knots)) }
pub fn Sample.members_coming(self) -> List<Int> { @summary().meetings.map(it => it.members) }

// The same at noon on March 1, with Wes waiting and then Xia.
pub fn circle_at_noon() -> (Sample, Family, Family) {
  move_clock(8h)
  (full_circle(), waiting_family("Wes"), waiting_family("Xia"))
}

// Has a new parent put this child on the waiting list.
pub fn waiting_family(name: ChildName) -> Family {
  parent = joined("{name.lower_ascii()}-parent")
  Family { child_id: parent.send(Server.family.join_waiting_list(Profile { name })), parent }
}

pub fn Family.child(self) -> OwnChild {
  children = @parent.send(Server.family.children())
  copy (children.first_where(child => child.id == @child_id) else panic("the child isn't shown"))
}

pub fn Family.in_line(self) -> InLine {
  :waiting(in_line) = @child().standing else panic("the child isn't waiting")
  in_line
}

// The titles of the topics that the child is being offered.
pub fn Family.offers(self) -> List<Text> {
  @child().places.filter(place => place.status is :offered(_)).map(place => copy place.title)
}

pub fn Family.place(self, title: Str) -> GuestPlace {
  copy (@child().places.first_where(place => place.title == title) else panic("no such place"))
}

pub fn Family.accept(self, title: Str) {
  @parent.send(Server.places.accept(Seen.of(@place(title).invitation)))
}

pub fn Family.decline(self, title: Str) {
  @parent.send(Server.places.decline(@place(title).topic_id, @child_id))
}
