// What the tests of an offer's emails share.
import time { Day }
import server/scenarios { Checkpoint, TestClient, checkpoint, move_clock, wait }
import ./account { joined }
import ./family
import ./model/child { Profile }
import ./model/circle { DaysToAnswer }
import ./places { GuestPlace }
import ./roster { Waiting }
import ./sample_circle {
  Family, Sample, add_member_for, change_settings, circle_at_noon, full_circle, plan, set_up_room,
  waiting_family,
}
import ./schedule { TopicSummary }

// It's 9 AM on March 1, and only Wes is waiting. Ada is away on March 6, so her absence on the 13th
// is all that his offer needs.
pub fn nearly_offered() -> (Sample, Family) {
  (circle, wes) = (full_circle(), waiting_family("Wes"))
  circle.ada.report([6])
  move_clock(5h)
  (circle, wes)
}

// Has Wes offered Ada's chair, and returns a checkpoint an hour later, when that has been emailed.
pub fn email_the_offer(circle: Sample) -> Checkpoint {
  circle.ada.report([6, 13])
  wait(1h)
  checkpoint()
}

// It's 1 PM, and Wes's parent has been emailed the offer of a third chair.
pub fn offer_of_a_third_chair() -> (Sample, Family, Family) {
  (circle, wes, xia) = circle_at_noon()
  change_settings(circle.leader, it => it.chairs = 3)
  wait(1h)
  (circle, wes, xia)
}

// This takes two minutes.
pub fn slip_ten_times(ada: Family) {
  for _ in 0..10 {
    ada.report([13])
    wait(6s)
    ada.take_back(13)
    wait(6s)
  }
}

pub fn take_off_the_list(circle: Sample, child: Family) {
  circle.leader.send(Server.family.leave_waiting_list(child.child_id))
}

pub fn add_wes_as_a_member(circle: Sample) {
  _ = add_member_for(circle.leader, "Wes", "wes-parent")
}

// The room's one chair has no member, and Will's child Wes is the only one waiting.
pub data OneChair { leader: TestClient, will: TestClient, wes: Text, knots: Text }

// Knots meets on these days of March.
pub fn OneChair.new(days: [Day], days_to_answer: DaysToAnswer) -> OneChair {
  (leader, will) = (set_up_room(1), joined("will"))
  change_settings(leader, it => it.days_to_answer = days_to_answer)
  wes = will.send(Server.family.join_waiting_list(Profile { name: "Wes" }))
  OneChair { knots: plan(leader, "Knots", days), leader, will, wes }
}

// Wes's row in the waiting list, unless he has left it.
pub fn OneChair.waiting(self) -> Waiting? { copy @leader.send(Server.roster.waiting()).first() }

pub fn OneChair.place(self) -> GuestPlace? { copy @waiting()?.places.first() }
pub fn OneChair.topic(self) -> TopicSummary { @leader.send(Server.schedule.one(@knots)) }
