// Where a leader plans a topic, by ticking the weeks that it takes.
import router
import time { Date }
import ../../src/planning
import ../../src/schedule { Schedule }
import ./dates
import ./layout { Field, Shell }

const weeks_shown = 16

view PlanScreen() at "/plan" in Shell {
  live planned = await Server.schedule.all()
  live taken = @planned.topics.flat_map(topic => topic.meetings.map(it => it.date))
  var first: Date? = suggested_start(@planned)
  var ticked = Set.of([0, 1, 2, 3])
  live chosen = @ticked
    .filter_map(week => @first?.plus_days(week * 7))
    .filter(it => not @taken.has(it))
    .sorted()

  <title>"Plan a topic"</title>
  <hgroup>
    <h1>"Plan a topic"</h1>
    <p>"A guest has to follow it from the start, so shorter topics open more places."</p>
  </hgroup>
  <form
    class="card short-form"
    on.submit={
      id = await Server.planning.add_topic(@chosen, form)
      router.push("/topics/{id}")
    }
  >
    <Field label="Title" name="title" required autocomplete="off"/>
    <div><label>"What it's about (optional)" <textarea name="about"></textarea></label></div>
    <Field label="First meeting" type="date" value={edit @first} required/>
    <fieldset class="weeks">
      <legend>"Weeks that it meets"</legend>
      for week in 0..weeks_shown {
        date = @first?.plus_days(week * 7) else continue
        <label>
          <input
            type="checkbox"
            checked={@chosen.has(date)}
            disabled={@taken.has(date)}
            on.change={if checked { @ticked.add(week) } else { @ticked.swap_remove(week) }}
          />
          {dates.short(date)}
        </label>
      }
    </fieldset>
    <p class="muted" role="status">{dates.span(@chosen)}</p>
    <footer>
      <button type="button" on.click={router.push("/topics")}>"Cancel"</button>
      <button class="primary">"Add the topic"</button>
    </footer>
  </form>
}

// The first week after all that's planned, on the day that the circle last met, or else a Saturday.
fn suggested_start(planned: Schedule) -> Date? {
  last = planned.topics.flat_map(topic => topic.meetings.map(it => it.date)).max()
  after = max(last else planned.today, planned.today)
  weekday = last?.weekday() else 6
  after.plus_days((weekday - after.weekday() - 1).floor_mod(7) + 1)
}
