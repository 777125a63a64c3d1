// Where a waiting child stands in line, and the places that they've been asked to.
import locale
import widgets/dialog
import ../../src/family { InLine, OwnChild }
import ../../src/places { GuestPlace, PlaceStatus }
import ./dates

pub view PlaceInLine(in_line: InLine) {
  <dl class="stats">
    <div><dt>"Place in line"</dt><dd>"{in_line.position} of {in_line.line_size}"</dd></div>
    <div><dt>"Turns"</dt><dd>"{in_line.turns}"</dd></div>
    <div><dt>"Waiting since"</dt><dd>{locale.date(in_line.since)}</dd></div>
  </dl>
  <p class="muted">
    "The child with the fewest turns is asked first, and a tie goes to the longest wait. We'll email you when there's a place."
  </p>
  if not in_line.passed_over.is_empty() {
    <ul class="list passed-over">
      for clash in in_line.passed_over {
        <li>
          <div>
            <a href="/topics/{clash.topic_id}">{clash.title}</a>
            <small>
              "Away on {dates.listed(clash.dates)}. This doesn't cost a turn, or a place in line."
            </small>
          </div>
          <span class="badge">"Passed over"</span>
        </li>
      }
    </ul>
  }
}

// Open offers are left out, since they're at the top of the screen.
pub view AnsweredPlaces(child: OwnChild) {
  live answered = child.places.filter(place => place.status is not :offered(_))

  if not @answered.is_empty() {
    <ul class="list places">
      for place in @answered { <PlaceRow child={child} place={place}/> }
    </ul>
  }
}

view PlaceRow(child: OwnChild, place: GuestPlace) {
  fn give_back() {
    is_sure = await dialog.confirm(
      "Give back the place in {place.title}?",
      detail: "It goes to the next child, and no longer counts as one of {child.profile.name}'s turns.",
      accept: "Give it back",
      decline: "Keep it",
      is_destructive: true,
    )

    if is_sure { await Server.places.give_back(place.topic_id, child.id) }
  }

  <li>
    <div>
      <a href="/topics/{place.topic_id}">{place.title}</a>
      <small>{dates.listed(place.invitation.dates)}</small>
      if not place.missed.is_empty() {
        <small class="missed">"Will miss {dates.listed(place.missed)}, and keeps the place."</small>
      }
    </div>
    <span class="badge" class.guest={place.status is :confirmed and place.stage is not :over}>
      if place.stage is :over { "Was a guest" } else { {label_of(place.status)} }
    </span>
    if place.stage is :to_come {
      if place.status is :confirmed {
        <button class="small" aria-label="Give back {place.title}" on.click={await give_back()}>
          "Give back"
        </button>
      } else {
        <button
          class="small"
          aria-label="Ask us again about {place.title}"
          on.click={await Server.places.ask_again(place.topic_id, child.id)}
        >
          "Ask us again"
        </button>
      }
    }
  </li>
}

pub fn label_of(status: PlaceStatus) -> Str {
  match status {
    :offered(_) => "On offer"
    :confirmed => "Guest"
    :passed(:declined) => "Declined"
    :passed(:no_answer) => "Not answered"
    :passed(:gave_back) => "Given back"
  }
}
