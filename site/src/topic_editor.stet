// How a leader changes a topic that's already planned.
import calls
import editing { Draft }
import icons { Icon }
import router
import time { Date }
import widgets/dialog
import widgets/menus
import ../../src/planning { Description }
import ../../src/schedule { TopicSummary }
import ./dates
import ./layout { Field }

type Editor = description | meetings

pub view TopicMenu(topic: TopicSummary) {
  live guest_count = calls.deciding_on(topic.guests)
  var editor: Editor? = none

  action cancel_topic() {
    skip if running

    guests = topic.guests.with_noun("confirmed guest", "confirmed guests")
    is_sure = await dialog.confirm(
      "Cancel {topic.title}?",
      detail: "Its meetings are removed, and families keep their days away. It has {guests}, and it won't count as anyone's turn. The members' parents get an email, and so do families with a place or an offer.",
      accept: "Cancel the topic",
      decline: "Keep it",
      is_destructive: true,
    )

    if not is_sure { return }
    await Server.planning.cancel_topic(topic.id, @guest_count.seen)
    router.replace("/topics")
  }

  <menus.Menu>
    view label() { <Icon name={icons.pencil}/>"Change" }
    <menus.MenuItem on.click={@editor = :description}>"Title and description"</menus.MenuItem>
    if topic.stage is not :over {
      <menus.MenuItem on.click={@editor = :meetings}>"Meeting dates"</menus.MenuItem>
    }
    if topic.stage is :to_come {
      <menus.MenuItem on.click={cancel_topic()}>"Cancel this topic"</menus.MenuItem>
    }
  </menus.Menu>
  if @editor is some(:description) {
    <DescriptionDialog topic={topic} on.close={@editor = none}/>
  }
  if @editor is some(:meetings) {
    <MeetingsDialog topic={topic} on.close={@editor = none}/>
  }
}

view DescriptionDialog(topic: TopicSummary, on.close) {
  var draft = Draft.of(Description { title: topic.title, about: topic.about })

  <dialog.Dialog aria-label="Describe the topic" on.close={on.close()}>
    <form
      edits={edit @draft}
      key={topic.id}
      on.submit={
        await Server.planning.describe(topic.id, form)
        await on.close()
      }
    >
      <h2>"Describe the topic"</h2>
      <Field label="Title" value={edit @draft.title} required autocomplete="off"/>
      <div>
        <label>"What it's about (optional)" <textarea value={edit @draft.about}></textarea></label>
      </div>
      <footer>
        <button type="button" on.click={on.close()}>"Cancel"</button>
        <button class="primary">"Save"</button>
      </footer>
    </form>
  </dialog.Dialog>
}

view MeetingsDialog(topic: TopicSummary, on.close) {
  var date_to_move: Date? = none

  fn cancel_meeting(date: Date) {
    is_sure = await dialog.confirm(
      "Cancel the meeting on {dates.short(date)}?",
      detail: "Families keep their days away. The members' parents get an email, and so do families with a place or an offer.",
      accept: "Cancel the meeting",
      decline: "Keep it",
      is_destructive: true,
    )

    if is_sure { await Server.planning.cancel_meeting(topic.id, date) }
  }

  <dialog.Dialog aria-label="Meetings of {topic.title}" on.close={on.close()}>
    <h2>"Meetings of {topic.title}"</h2>
    <ul class="list meeting-dates">
      for meeting in topic.meetings {
        <li>
          <div>{dates.with_weekday(meeting.date)}</div>
          if not meeting.has_begun {
            <button
              class="ghost small"
              aria-label="Move {dates.short(meeting.date)}"
              on.click={@date_to_move = meeting.date}
            >
              "Move"
            </button>
          }
          if not meeting.has_begun and topic.meetings.size > 1 {
            <button
              class="ghost small"
              aria-label="Remove {dates.short(meeting.date)}"
              on.click={await cancel_meeting(meeting.date)}
            >
              "Remove"
            </button>
          }
        </li>
      }
    </ul>
    <form
      on.submit={
        await Server.planning.add_meeting(topic.id, form)
        form.reset()
      }
    >
      <Field label="Another date" name="date" type="date" required/>
      <footer>
        <button type="button" on.click={on.close()}>"Done"</button>
        <button class="primary">"Add the meeting"</button>
      </footer>
    </form>
  </dialog.Dialog>
  if @date_to_move is some(date) {
    <MoveDialog topic_id={topic.id} date={date} on.close={@date_to_move = none}/>
  }
}

view MoveDialog(topic_id: Text, date: Date, on.close) {
  title = "Move the meeting on {dates.short(date)}"

  <dialog.Dialog aria-label={title} on.close={on.close()}>
    <form
      key={date}
      on.submit={
        await Server.planning.move_meeting(topic_id, date, form)
        await on.close()
      }
    >
      <h2>{title}</h2>
      <Field label="New date" name="new_date" type="date" required autofocus/>
      <p class="muted">
        "It keeps the usual time. The members' parents get an email, and so do families with a place or an offer."
      </p>
      <footer>
        <button type="button" on.click={on.close()}>"Cancel"</button>
        <button class="primary">"Move the meeting"</button>
      </footer>
    </form>
  </dialog.Dialog>
}
