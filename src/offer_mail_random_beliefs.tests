// Plays generated steps around one child's offers, with a relay that may be slow or down, and
// follows what their parent believes. That comes only from their email and from what they did.
import calls { Seen }
import zone
import server/scenarios { Checkpoint, checkpoint, move_clock, set_peer, wait }
import ./days_away
import ./family
import ./main { play }
import ./model/child { Profile }
import ./offer_scenes { OneChair }
import ./places
import ./planning
import ./roster
import ./sample_circle { add_member_for, march }

type Step =
  | accept
  | decline
  | enter_day_away(is_by_leader: Bool)
  | leave(is_by_leader: Bool)
  | lose_the_chair
  | become_a_member(is_taken_off_first: Bool)
  | move_last_meeting(is_nearly_out_of_time: Bool)
  | ask_for_the_place  // by undoing whatever is in its way

// What follows a step. After `as_it_goes`, a slow relay has the step's email and hasn't yet
// replied.
type Pause = a_minute | as_it_goes | until_it_has_gone | outage

type Steps = List<(Step, Pause)> where 10 <= it.size <= 20

// The deadline of the open offer, as an email gives it.
fn deadline_of(scene: OneChair) -> Text? {
  :offered(deadline) = (try scene.place()).status else return none
  zone.format("%A, %B %-d at %-I:%M %p", deadline.date.start_of_day() + 1h * deadline.time.hour)
}

fn is_wes_a_member(scene: OneChair) -> Bool {
  scene.leader.send(Server.roster.members()).any(it => it.id == scene.wes)
}

// Skips to three minutes before the open offer's deadline, until the clocks change on March 14.
fn near_the_deadline(scene: OneChair) {
  some(:offered(deadline)) = scene.place()?.status else return
  time_left = (deadline.date.start_of_day() + 1h * (deadline.time.hour + 5)).ms() - checkpoint().at
  if deadline.date < march(14) { move_clock(max(Duration.from_ms(time_left) - 3m, 0s)) }
}

fn apply(scene: OneChair, step: Step) {
  sender = if step is :enter_day_away(true) | :leave(true) { scene.leader } else { scene.will }
  match step {
    :accept => sender.send(Server.places.accept(Seen.of((scene.place() else return).invitation)))
    :decline => sender.send(Server.places.decline(scene.knots, scene.wes))
    :enter_day_away(_) => sender.send(Server.days_away.enter(scene.wes, march(27), march(27)))
    :leave(_) => sender.send(Server.family.leave_waiting_list(scene.wes))
    :lose_the_chair => _ = add_member_for(scene.leader, "Ada", "ann")
    :become_a_member(is_taken_off_first) => {
      if is_taken_off_first {
        scene.leader.send(Server.family.leave_waiting_list(scene.wes))
      }

      if scene.waiting() is none {
        _ = add_member_for(scene.leader, "Wes", "will")
      } else {
        _ = scene.leader.send(Server.roster.make_member(scene.wes))
      }
    }
    :move_last_meeting(is_nearly_out_of_time) => {
      if is_nearly_out_of_time { near_the_deadline(scene) }
      last = scene.topic().meetings[1].date
      scene.leader.send(
        Server.planning.move_meeting(scene.knots, last, march(if last.day == 30 { 31 } else { 30 }))
      )
    }
    :ask_for_the_place => {
      for member in scene.leader.send(Server.roster.members()) {
        scene.leader.send(Server.roster.remove_member(member.id))
      }

      if scene.waiting() is none {
        _ = scene.will.send(Server.family.join_waiting_list(Profile { name: "Wes" }))
      }

      if scene.place()?.status is some(:confirmed) {
        scene.will.send(Server.places.give_back(scene.knots, scene.wes))
      }

      scene.will.send(Server.days_away.take_back(scene.wes, march(27), march(27)))
      scene.will.send(Server.places.ask_again(scene.knots, scene.wes))
    }
  }
}

// `deadline` is that of the offer that Will takes to be open.
data Belief { deadline: Text? = none }

// `ran_out_at` is the deadline of an offer that has run out meanwhile.
fn Belief.read_email(edit self, since: Checkpoint, ran_out_at: Text?, is_member: Bool) {
  for email in since.outgoing_calls("MAIL will@example.com") {
    if email.body.contains("can no longer offer") {
      expect @deadline is not none and @deadline != ran_out_at and not is_member
    }

    @deadline = email.body.cut_text("decline by ").1.map(rest => Text(rest.cut('.').0))
  }

  if is_member or @deadline == ran_out_at { @deadline = none }
}

// This is much quicker than waiting all that time. A slow relay still gets through what it has.
fn skip(time: Duration) {
  wait(45s)
  move_clock(time - 55s)
  wait(10s)
}

fn play_step(scene: OneChair, edit belief: Belief, step: Step, pause: Pause, is_slow: Bool) {
  (since, had_offer) = (checkpoint(), deadline_of(scene) is not none)
  if pause is :outage { set_peer("smtp", :down, optional: true) }
  apply(scene, step) catch e { expect e.kind is :invalid }
  if had_offer and step is :accept | :decline | :enter_day_away(false) | :leave(false) {
    belief.deadline = none
  }

  // Until its email is due, a child's parent may not know that they've become a member.
  (deadline, is_member) = (deadline_of(scene), is_wes_a_member(scene))
  skip(if pause is :a_minute and not is_member { 70s } else { 305s })
  if pause is :outage {
    set_peer("smtp", if is_slow { :slow(20s) } else { :ok }, optional: true)
  }

  if pause is :until_it_has_gone | :outage {
    for _ in 0..2 { skip(10m) }
    wait(45s)
  }

  ran_out_at = if deadline_of(scene) is none { deadline } else { none }
  belief.read_email(since, ran_out_at, is_member)

  // The email about a confirmed place goes at once, so only an outage holds it until he's a member.
  if is_member and pause is :outage {
    expect since.outgoing_calls("MAIL").all(it => not it.body.contains("has canceled"))
  }

  if pause is :until_it_has_gone | :outage { expect belief.deadline == deadline_of(scene) }
}

test "a parent who has had their email knows how their offer stands" (steps: Steps, is_slow: Bool)
    with scenarios {
  set_time_limit(5m)
  play(() => {
    scene = OneChair([27, 30], 1)
    if is_slow { set_peer("smtp", :slow(20s), optional: true) }
    var belief = Belief {}, is_with_relay = false
    for (step, drawn) in steps {
      // If the relay went down while it had an email, no program could tell whether that was sent.
      pause: Pause = if is_with_relay and drawn is :outage { :until_it_has_gone } else { drawn }
      is_with_relay = is_slow and pause is :a_minute | :as_it_goes

      // Most steps end the offer, so it's asked for again after each one that finds none.
      had_offer = deadline_of(scene) is not none
      play_step(scene, edit belief, step, pause, is_slow)
      if not had_offer {
        play_step(scene, edit belief, :ask_for_the_place, pause, is_slow)
      }
    }
  })
}
