// Plays generated steps around one child's offer, and compares their parents' emails with the app.
import calls { Edit, Seen }
import time { Day }
import zone
import server/scenarios {
  Checkpoint, Reply, checkpoint, kill, last_as_reply, move_clock, set_peer, start, wait,
}
import ./days_away
import ./inbox { meetings_in, reminded }
import ./main { play }
import ./model/circle { DaysToAnswer }
import ./offer_scenes { OneChair }
import ./places { Deadline, GuestPlace, Invitation }
import ./planning
import ./room { Settings }
import ./roster { Listing, Waiting }
import ./sample_circle { add_member_for, change_settings, march }

const email_wait = 5m

type Hour = Int where 0 <= it <= 23
type OtherParent = nobody | wanda | walt

type Step =
  | add_meeting(Day)
  | move_first_meeting(Day)
  | cancel_first_meeting
  | set_hour(Hour)
  | set_zone(is_london: Bool)
  | set_days_to_answer(DaysToAnswer)
  | set_other_parent(OtherParent)
  | lose_and_regain_the_chair
  | lose_or_regain_the_chair
  | away_for_last_meeting(is_by_leader: Bool)
  | take_back_days_away
  | accept_and_give_back
  | decline
  | ask_again
  | hours_pass(Hour)

type HoursDown = Int where 1 <= it <= 100

// Each step may be followed by an outage, which begins before its emails have gone.
type Steps = List<(Step, HoursDown?)> where 5 <= it.size <= 15

fn row_of_wes(scene: OneChair) -> Waiting { scene.waiting() else panic("no step takes him off") }

fn apply(scene: OneChair, step: Step) {
  Waiting { id, listing, .. } = row_of_wes(scene)
  dates = scene.topic().meetings.map(meeting => meeting.date)
  invitation = Invitation { topic_id: scene.knots, child_id: id, dates }
  match step {
    :add_meeting(day) => scene.leader.send(Server.planning.add_meeting(scene.knots, march(day)))
    :move_first_meeting(day) =>
      scene.leader.send(Server.planning.move_meeting(scene.knots, dates[0], march(day)))
    :cancel_first_meeting =>
      scene.leader.send(Server.planning.cancel_meeting(scene.knots, invitation.dates[0]))
    :set_hour(hour) => change_settings(scene.leader, it => it.time.hour = hour)
    :set_zone(is_london) => change_settings(scene.leader, it => {
      it.zone_name = if is_london { "Europe/London" } else { "America/New_York" }
    })
    :set_days_to_answer(days) => change_settings(scene.leader, it => it.days_to_answer = days)
    :set_other_parent(who) => {
      other_parent: Text = if who is :nobody { "" } else { "{who.name}@example.com" }
      _ = scene.leader.send(Server.roster.update(id, Edit.of(listing, Listing {
        ..listing,
        other_parent,
      })))
    }
    :lose_and_regain_the_chair =>
      scene.leader.send(Server.roster.remove_member(add_member_for(scene.leader, "Ada", "ann")))
    :lose_or_regain_the_chair => match scene.leader.send(Server.roster.members()).first() {
      some(ada) => scene.leader.send(Server.roster.remove_member(ada.id))
      none => _ = add_member_for(scene.leader, "Ada", "ann")
    }
    :away_for_last_meeting(is_by_leader) => {
      sender = if is_by_leader { scene.leader } else { scene.will }
      last = dates[dates.size - 1]
      sender.send(Server.days_away.enter(id, last, last))
    }
    :take_back_days_away => scene.will.send(Server.days_away.take_back(id, dates[0], march(31)))
    :accept_and_give_back => {
      scene.will.send(Server.places.accept(Seen.of(invitation)))
      scene.will.send(Server.places.give_back(scene.knots, id))
    }
    :decline => scene.will.send(Server.places.decline(scene.knots, id))
    :ask_again => scene.will.send(Server.places.ask_again(scene.knots, id))
    :hours_pass(hours) => move_clock(1h * hours)
  }
}

fn expect_to_give(email: Reply, place: GuestPlace, deadline: Deadline) {
  wall_clock = deadline.date.start_of_day() + 1h * deadline.time.hour
  expect email.contains(zone.format("accept or decline by %A, %B %-d at %-I:%M %p", wall_clock))
  expect dates_in(email.body)
    == place.invitation.dates.map(date => zone.format("- %A, %B %-d", date.start_of_day()))
}

fn dates_in(body: Str) -> List<Text> {
  meetings_in(body).map(line => Text(line.cut_text(" at ").0))
}

fn expect_parents_to_know(scene: OneChair, since_start: Checkpoint, since_step: Checkpoint) {
  Waiting { listing, places: held, .. } = row_of_wes(scene)
  if held.first() is some(place) and place.status is :offered(deadline) {
    for address in [listing.parent, listing.other_parent].filter(it => not it.is_empty()) {
      emails = since_start.outgoing_calls("MAIL {address}")
      expect not emails.is_empty()
      expect_to_give(last_as_reply(emails), place, deadline)
    }
  } else {
    // Only a reminder to Ada's parent gives any dates, or an email that tells her of a move or of
    // a meeting that's off.
    with_dates = since_step.outgoing_calls("MAIL").count(email => dates_in(email.body) != [])
    changes = since_step.outgoing_calls("MAIL ann@example.com")
      .count(it => it.body.contains("Its meetings to come are now"))
    expect with_dates == reminded("ann", since_step).size + changes
  }
}

test "each parent's newest email has an open offer's terms, and none invites them to one that has ended" (
  steps: Steps,
) with scenarios {
  set_time_limit(5m)
  play(() => {
    (since_start, scene) = (checkpoint(), OneChair([6, 13], 3))
    wait(email_wait + 20s)
    for (step, hours_down) in steps {
      // Each step begins just after an hour, so that no offer runs out while its email waits.
      move_clock(1h - email_wait - 20s)
      if scene.topic().stage is not :to_come { return }

      since_step = checkpoint()
      if hours_down is not none { set_peer("smtp", :down, optional: true) }
      apply(scene, step) catch e { expect e.kind is :invalid }
      if hours_down is some(hours) {
        kill()
        move_clock(1h * hours)
        set_peer("smtp", :ok)
        start([])
      }

      wait(email_wait + 20s)
      expect_parents_to_know(scene, since_start, since_step)
    }
  })
}

// ## Steps that come faster than the emails

// The lines that give an offer's dates, times and deadline. An email that ends one has none.
fn terms_in(email: Reply) -> List<Text> {
  email.body.lines()
    .filter(it => it.starts_with("- ") or it.contains("decline by"))
    .map(it => Text(it))
}

// `first_step` is the time of the first step since the address's last email, in ms.
data Inbox { address: Text, terms: List<Text> = [], first_step: Int? = none }

fn Inbox.receive(edit self, since: Checkpoint) {
  for call in since.outgoing_calls("MAIL {@address}") {
    email = last_as_reply([call])
    if not email.contains("Wes's guest place") {  // which is confirmed, and so doesn't wait
      expect terms_in(email) != @terms
      sent = checkpoint().at - (scenarios.now() - call.at)  // by the server's clock
      expect @first_step is some(at) and sent - at >= email_wait.ms()
      @first_step = none
    }

    @terms = terms_in(email)
  }
}

fn screens_of(scene: OneChair) -> (Waiting, Settings) {
  (row_of_wes(scene), scene.leader.send(Server.room.get()))
}

// Each step is followed by this many ticks of 70 s, and perhaps a restart.
type Ticks = Int where 1 <= it <= 6
type QuickSteps = List<(Step, Ticks, Bool)> where 10 <= it.size <= 25

test "an email about an offer waits five minutes and no longer, and always says something new" (
  steps: QuickSteps,
) with scenarios {
  set_time_limit(5m)
  play(() => {
    var inboxes = ["will", "wanda", "walt"].map(name => Inbox { address: "{name}@example.com" })
    inboxes[0].first_step = checkpoint().at
    (since_start, scene) = (checkpoint(), OneChair([6, 13], 3))

    var quiet_time = 0s
    for (step, ticks, restarts) in steps {
      if scene.topic().stage is not :to_come { return }
      (since_step, shown) = (checkpoint(), screens_of(scene))
      for edit inbox in inboxes { inbox.first_step = inbox.first_step else since_step.at }
      apply(scene, step) catch e { expect e.kind is :invalid }

      // Once the family has ended an offer, the same terms are news again.
      if shown.0.places.any(it => it.status is :offered(_))
          and step is :accept_and_give_back | :decline | :away_for_last_meeting(false) {
        for edit inbox in inboxes { inbox.terms.clear() }
      }

      if restarts {
        wait(1s)
        kill()
        start([])
      }

      wait(70s * ticks)
      for edit inbox in inboxes { inbox.receive(since_step) }

      is_quiet = screens_of(scene) == shown
      quiet_time = (if is_quiet { quiet_time } else { 0s }) + 70s * ticks
      if quiet_time > email_wait { expect_parents_to_know(scene, since_start, checkpoint()) }
    }
  })
}
