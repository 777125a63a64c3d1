// One of the user's own children.
import avatar { Avatar }
import icons { Icon }
import widgets/dialog
import widgets/menus
import ../../src/family { OwnChild, TopicBookings }
import ./days_away { DaysAway }
import ./guest_places { AnsweredPlaces, PlaceInLine }
import ./profile_forms { EditProfileDialog }
import ./seat_button { SeatButton }
import ../../src/attendance

pub view ChildCard(child: OwnChild) {
  <article class="card stack child">
    <header class="row">
      <Avatar name={child.profile.name}/>
      <h2>{child.profile.name}</h2>
      match child.standing {
        :member(_) => <span class="badge primary">"Member"</span>
        :waiting(_) => <span class="badge">"Waiting"</span>
        :former => <span class="badge">"Off the list"</span>
      }
      <ChildMenu child={child}/>
    </header>
    if child.standing is :member(topics) { <Bookings child={child} topics={topics}/> }
    if child.standing is :waiting(in_line) { <PlaceInLine in_line={in_line}/> }
    <AnsweredPlaces child={child}/>
    if child.standing is not :former {
      <DaysAway child_id={child.id} name={child.profile.name} stretches={child.days_away}/>
    }
  </article>
}

view ChildMenu(child: OwnChild) {
  var is_editing = false

  action leave() {
    skip if running

    is_sure = await dialog.confirm(
      "Take {child.profile.name} off the waiting list?",
      detail: "They give up their offers, and any place that hasn't begun. If they come back, their wait starts again.",
      accept: "Leave the list",
      is_destructive: true,
    )

    if is_sure { await Server.family.leave_waiting_list(child.id) }
  }

  <menus.Menu class="ghost icon" aria-label="Actions for {child.profile.name}">
    view label() { <Icon name={icons.ellipsis}/> }
    <menus.MenuItem on.click={@is_editing = true}>"Edit name and note"</menus.MenuItem>
    if child.standing is :waiting(_) {
      <menus.MenuItem on.click={leave()}>"Take off the waiting list"</menus.MenuItem>
    }
  </menus.Menu>
  if @is_editing {
    <EditProfileDialog child={child} on.close={@is_editing = false}/>
  }
}

view Bookings(child: OwnChild, topics: List<TopicBookings>) {
  if topics.is_empty() {
    <p class="empty">"No meetings are planned yet."</p>
  } else {
    <p class="muted">
      "Press each meeting that {child.profile.name} will miss. You can change your mind until a guest has accepted a place that needs the chair."
    </p>
  }
  if topics.any(topic => topic.bookings.any(it => it.seat is :no_chair)) {
    <p class="muted">
      "Guests had the last chairs at some meetings when {child.profile.name} joined. We'll email you as soon as one is free. If you report an absence there, {child.profile.name} stops waiting for that chair."
    </p>
  }
  for topic in topics { <BookingsRow child={child} topic={topic}/> }
}

view BookingsRow(child: OwnChild, topic: TopicBookings) {
  live name = child.profile.name
  live expected = topic.bookings.filter(it => it.seat is :coming | :no_chair).map(it => it.date)

  <div class="term">
    <div class="row spread">
      <h3><a href="/topics/{topic.topic_id}">{topic.title}</a></h3>
      if @expected.size > 1 {
        <button
          class="link small"
          aria-label="{@name} is away for all of {topic.title}"
          on.click={await Server.attendance.report(child.id, @expected)}
        >
          "Away for all of it"
        </button>
      }
    </div>
    <div class="tiles">
      for booking in topic.bookings {
        <SeatButton child_id={child.id} name={@name} booking={booking} is_tile={true}/>
      }
    </div>
  </div>
}
