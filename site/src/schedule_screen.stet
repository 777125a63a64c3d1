// Every topic, with how full each of its meetings is.
import icons { Icon }
import widgets/tabs
import ../../src/account
import ../../src/room
import ../../src/schedule
import ./chairs { Legend }
import ./dates
import ./layout { Shell }
import ./topic_card { TopicCard }

table Period | label: Str | if_empty: Str {
  current    | "Current"  | "No topics are planned yet."
  finished   | "Finished" | "No topic has finished yet."
}

view ScheduleScreen(edit period: Period = :current) at "/topics" in Shell {
  live me = await Server.account.me()
  live settings = await Server.room.get()
  live planned = await Server.schedule.all()
  live shown = match @period {
    :current => @planned.topics.filter(topic => topic.stage is not :over)
    :finished => @planned.topics.filter(topic => topic.stage is :over).reversed()
  }

  <title>"Topics"</title>
  <header>
    <hgroup>
      <h1>"Topics"</h1>
      <p>{dates.when_and_where(@settings)}</p>
    </hgroup>
    if @me.is_leader {
      <a class="button primary" href="/plan"><Icon name={icons.plus}/>"Plan a topic"</a>
    }
  </header>
  <div class="row spread">
    <tabs.Tabs
      id="periods"
      aria-label="Topics to show"
      items={Period.all}
      selected={@period}
      on.select={@period = value}
    >
      view label(choice) { {choice.label} }
    </tabs.Tabs>
    <Legend/>
  </div>
  <tabs.Panel id="periods" class="stack">
    if @shown.is_empty() { <p class="empty">{@period.if_empty}</p> }
    for topic in @shown { <TopicCard topic={topic}/> }
  </tabs.Panel>
}
