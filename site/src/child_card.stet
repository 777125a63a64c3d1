// One of the user's own children.
import avatar { Avatar }
import ../../src/family { OwnChild, Term }
import ./seat_button { SeatButton }
import ../../src/attendance

pub view ChildCard(child: OwnChild) {
  <article class="card stack child">
    <header class="row">
      <Avatar name={child.profile.name}/>
      <h2>{child.profile.name}</h2>
      if child.standing is :member(_) {
        <span class="badge primary">"Member"</span>
      } else {
        <span class="badge">"On the waiting list"</span>
      }
    </header>
    if child.standing is :member(terms) {
      if terms.is_empty() {
        <p class="empty">"No meetings are planned yet."</p>
      } else {
        <p class="muted">
          "Press each meeting that {child.profile.name} will miss. You can change your mind until a guest has accepted a place that needs the chair."
        </p>
      }
      for term in terms { <TermRow child={child} term={term}/> }
    }
  </article>
}

view TermRow(child: OwnChild, term: Term) {
  live name = child.profile.name
  live coming = term.bookings.filter(it => it.seat is :coming).map(it => it.date)

  <div class="term">
    <div class="row spread">
      <h3><a href="/topics/{term.topic_id}">{term.title}</a></h3>
      if @coming.size > 1 {
        <button
          class="link small"
          aria-label="{@name} is away for all of {term.title}"
          on.click={await Server.attendance.report(child.id, @coming)}
        >
          "Away for all of it"
        </button>
      }
    </div>
    <div class="tiles">
      for booking in term.bookings {
        <SeatButton child_id={child.id} name={@name} booking={booking} shows_date={true}/>
      }
    </div>
  </div>
}
