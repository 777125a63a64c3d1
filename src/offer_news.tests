// Plays generated steps around one child's offers, with a relay that may be slow or down, and
// follows what their parent believes. That comes only from their email and from what they did.
import calls { Seen }
import zone
import server/scenarios { Checkpoint, TestClient, checkpoint, set_peer, wait }
import ./account { joined }
import ./days_away
import ./family
import ./main { play }
import ./model/child { Profile }
import ./places { GuestPlace, PlaceStatus }
import ./planning { march, plan }
import ./room { set_up_room }
import ./roster { add_member_for }

type Step =
  | accept
  | decline
  | enter_day_away(is_by_leader: Bool)
  | leave(is_by_leader: Bool)
  | lose_the_chair
  | ask_for_the_place  // by undoing whatever is in its way

// What follows a step. After `as_it_goes`, a slow relay has the step's email and hasn't yet
// replied.
type Pause = a_minute | as_it_goes | until_it_has_gone | outage

type Steps = List<(Step, Pause)> where 20 <= it.size <= 40

// The room's one chair has no member, and Will's child Wes is the only one waiting.
data Scene { leader: TestClient, will: TestClient, wes: Text, knots: Text }

fn Scene.new() -> Scene {
  (leader, will) = (set_up_room(1), joined("will"))
  wes = will.send(Server.family.join_waiting_list(Profile { name: "Wes" }))
  Scene { knots: plan(leader, "Knots", [27, 30]), leader, will, wes }
}

fn Scene.place(self) -> GuestPlace? {
  copy @leader.send(Server.roster.waiting()).first()?.places.first()
}

// The deadline of the open offer, as an email gives it.
fn Scene.deadline(self) -> Text? {
  :offered(deadline) = (try @place()).status else return none
  zone.format("%A, %B %-d at %-I:%M %p", deadline.date.start_of_day() + 1h * deadline.time.hour)
}

fn Scene.apply(self, step: Step) {
  sender = if step is :enter_day_away(true) | :leave(true) { @leader } else { @will }
  match step {
    :accept => sender.send(Server.places.accept(Seen.of((@place() else return).invitation)))
    :decline => sender.send(Server.places.decline(@knots, @wes))
    :enter_day_away(_) => sender.send(Server.days_away.enter(@wes, march(27), march(27)))
    :leave(_) => sender.send(Server.family.leave_waiting_list(@wes))
    :lose_the_chair => _ = add_member_for(@leader, "Ada", "ann")
    :ask_for_the_place => {
      for member in @leader.send(Server.roster.members()) {
        @leader.send(Server.roster.remove_member(member.id))
      }

      if @leader.send(Server.roster.waiting()).is_empty() {
        _ = @will.send(Server.family.join_waiting_list(Profile { name: "Wes" }))
      }

      if @place()?.status is some(:confirmed) { @will.send(Server.places.give_back(@knots, @wes)) }
      @will.send(Server.days_away.take_back(@wes, march(27), march(27)))
      @will.send(Server.places.ask_again(@knots, @wes))
    }
  }
}

// `deadline` is that of the offer that Will takes to be open.
data Belief { deadline: Text? = none }

fn Belief.read_email(edit self, since: Checkpoint) {
  for email in since.outgoing_calls("MAIL will@example.com") {
    @deadline = email.body.cut_text("decline by ").1.map(rest => Text(rest.cut('.').0))
  }
}

fn play_step(scene: Scene, edit belief: Belief, step: Step, pause: Pause, is_slow: Bool) {
  (since, had_offer) = (checkpoint(), scene.deadline() is not none)
  if pause is :outage { set_peer("smtp", :down, optional: true) }
  scene.apply(step) catch e { expect e.kind is :invalid }
  if had_offer and step is :accept | :decline | :enter_day_away(false) | :leave(false) {
    belief.deadline = none
  }

  wait(if pause is :a_minute { 1m } else { 305s })
  if pause is :outage {
    set_peer("smtp", if is_slow { :slow(20s) } else { :ok }, optional: true)
  }

  if pause is :until_it_has_gone | :outage { wait(15m) }
  belief.read_email(since)
  if pause is :until_it_has_gone | :outage { expect belief.deadline == scene.deadline() }
}

test "a parent who has had their email knows whether an offer is open" (steps: Steps, is_slow: Bool)
    with scenarios {
  set_time_limit(5m)
  play(() => {
    scene = Scene()
    if is_slow { set_peer("smtp", :slow(20s), optional: true) }
    var belief = Belief {}
    for (step, pause) in steps {
      // Most steps end the offer, so it's asked for again after each one that finds none.
      had_offer = scene.deadline() is not none
      play_step(scene, edit belief, step, pause, is_slow)
      if not had_offer {
        play_step(scene, edit belief, :ask_for_the_place, pause, is_slow)
      }
    }
  })
}
