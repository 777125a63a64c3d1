// One topic.
import ../../src/schedule
import ../../src/sheet
import ./chairs { Legend, Tables }
import ./layout { Shell }
import ./topic_card { TopicStatus, span_of }
import ./topic_editor { TopicMenu }
import ./topic_sheet { TopicSheet }

view TopicScreen(id: Text) at "/topics/{id}" in Shell {
  live topic = await Server.schedule.one(id)
  live leaders_sheet = await Server.sheet.of_topic(id)

  <title>{@topic.title}</title>
  <header>
    <hgroup><h1>{@topic.title}</h1><p>{span_of(@topic)}</p></hgroup>
    if @leaders_sheet is not none { <TopicMenu topic={@topic}/> }
  </header>
  if not @topic.about.is_empty() { <p class="about">{@topic.about}</p> }
  <div class="card stack topic-detail">
    <TopicStatus topic={@topic}/>
    <Tables meetings={@topic.meetings}/>
    <Legend/>
  </div>
  if @leaders_sheet is some(names) {
    <TopicSheet sheet={names} meeting_dates={@topic.meetings.map(it => it.date)}/>
  }
}
