// A guest place that's waiting for the parent's answer.
import calls
import icons { Icon }
import locale
import widgets/dialog
import widgets/toasts
import ../../src/family { OwnChild }
import ../../src/places { Deadline, GuestPlace }
import ./dates

pub view OfferCard(child: OwnChild, place: GuestPlace, deadline: Deadline) {
  live decision = calls.deciding_on(place.invitation)
  live name = child.profile.name
  live has_other_offers = child.places.count(it => it.status is :offered(_)) > 1

  fn accept() {
    message = "{@name} has a place in {place.title}."
    await Server.places.accept(@decision.seen)
    toasts.show(message, kind: :success)
  }

  fn decline() {
    is_sure = await dialog.confirm(
      "Decline {place.title}?",
      detail: "It goes to the next child. {@name} keeps their place in line, and it doesn't use a turn.",
      accept: "Decline the place",
      decline: "Go back",
    )

    if is_sure { await Server.places.decline(place.topic_id, child.id) }
  }

  <article class="card stack offer">
    <hgroup>
      <p class="eyebrow"><Icon name={icons.armchair}/>"A guest place for {@name}"</p>
      <h2>{place.title}</h2>
    </hgroup>
    if not place.about.is_empty() { <p class="about">{place.about}</p> }
    <ul class="date-chips" aria-label="Meetings">
      for date in place.invitation.dates { <li>{dates.with_weekday(date)}</li> }
    </ul>
    <p>
      <strong>
        "Answer by {dates.with_weekday(deadline.date)} at {locale.time(deadline.time)}."
      </strong>
      " The place is for every meeting, and counts as one turn. Until you accept, a member who comes back can still reclaim the chair."
      if @has_other_offers {
        " Once you accept, {@name}'s other offers may pass to children who are then ahead."
      }
    </p>
    <div class="row">
      <button
        class="primary"
        aria-label="Accept {place.title} for {@name}"
        on.click={await accept()}
      >
        "Accept"
      </button>
      <button aria-label="Decline {place.title} for {@name}" on.click={await decline()}>
        "Decline"
      </button>
    </div>
  </article>
}
