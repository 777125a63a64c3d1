// The small circle that most scenes begin with.
import time
import server/scenarios { TestClient }
import ./account { joined }
import ./attendance
import ./planning { march, plan }
import ./room { set_up_room }
import ./roster { add_member_for }
import ./schedule { TopicSummary }

// A parent and their one child.
pub data Family { parent: TestClient, child_id: Text }

// Ada and Ben have the room's two chairs, and Knots meets on March 6 and 13.
pub data Sample { leader: TestClient, ada: Family, ben: Family, knots: Text }

pub fn full_circle() -> Sample {
  leader = set_up_room(2)
  ada = Family { parent: joined("ann"), child_id: add_member_for(leader, "Ada", "ann") }
  ben = Family { parent: joined("bob"), child_id: add_member_for(leader, "Ben", "bob") }
  knots = plan(leader, "Knots", [6, 13])
  Sample { leader, ada, ben, knots }
}

pub fn Family.report(self, days: [time.Day]) {
  @parent.send(Server.attendance.report(@child_id, days.map(march)))
}

pub fn Family.take_back(self, day: time.Day) {
  @parent.send(Server.attendance.take_back(@child_id, march(day)))
}

pub fn Sample.summary(self) -> TopicSummary { @leader.send(Server.schedule.one(@knots)) }
pub fn Sample.members_coming(self) -> List<Int> { @summary().meetings.map(it => it.members) }
