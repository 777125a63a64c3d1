// What the tests of an offer's emails share.
import server/scenarios { Checkpoint, checkpoint, move_clock, wait }
import ./family
import ./sample_circle {
  Family, Sample, add_member_for, change_settings, circle_at_noon, full_circle, waiting_family,
}

// It's 9 AM on March 1, and only Wes is waiting. Ada is away on March 6, so her absence on the 13th
// is all that his offer needs.
pub fn nearly_offered() -> (Sample, Family) {
  (circle, wes) = (full_circle(), waiting_family("Wes"))
  circle.ada.report([6])
  move_clock(5h)
  (circle, wes)
}

// Has Wes offered Ada's chair, and returns a checkpoint an hour later, when that has been emailed.
pub fn email_the_offer(circle: Sample) -> Checkpoint {
  circle.ada.report([6, 13])
  wait(1h)
  checkpoint()
}

// It's 1 PM, and Wes's parent has been emailed the offer of a third chair.
pub fn offer_of_a_third_chair() -> (Sample, Family, Family) {
  (circle, wes, xia) = circle_at_noon()
  change_settings(circle.leader, it => it.chairs = 3)
  wait(1h)
  (circle, wes, xia)
}

// This takes two minutes.
pub fn slip_ten_times(ada: Family) {
  for _ in 0..10 {
    ada.report([13])
    wait(6s)
    ada.take_back(13)
    wait(6s)
  }
}

pub fn take_off_the_list(circle: Sample, child: Family) {
  circle.leader.send(Server.family.leave_waiting_list(child.child_id))
}

pub fn add_wes_as_a_member(circle: Sample) {
  _ = add_member_for(circle.leader, "Wes", "wes-parent")
}
