// What every screen says about a topic.
import ../../src/schedule { TopicSummary }
import ./chairs { Tables }
import ./dates

pub view TopicCard(topic: TopicSummary) {
  <article class="card topic">
    <div class="stack">
      <hgroup>
        <h2><a href="/topics/{topic.id}">{topic.title}</a></h2>
        <p>{span_of(topic)}</p>
      </hgroup>
      <TopicStatus topic={topic}/>
    </div>
    <Tables meetings={topic.meetings}/>
  </article>
}

pub fn span_of(topic: TopicSummary) -> Text { dates.span(topic.meetings.map(it => it.date)) }

pub view TopicStatus(topic: TopicSummary) {
  if topic.stage is not :to_come or topic.guests + topic.offered > 0 {
    <div class="row badges">
      if topic.stage is :under_way { <span class="badge primary">"Under way"</span> }
      if topic.stage is :over { <span class="badge">"Finished"</span> }
      if topic.guests > 0 {
        <span class="badge guest">{topic.guests.with_noun("guest", "guests")}</span>
      }
      if topic.offered > 0 {
        <span class="badge offered">"{topic.offered} on offer"</span>
      }
    </div>
  }
  if topic.stage is :to_come { <p>{outlook(topic)}</p> }
}

// Says what it would take to seat one more guest.
fn outlook(topic: TopicSummary) -> Text {
  full_dates = topic.meetings.filter(it => it.spare == 0).map(it => it.date)
  if full_dates.is_empty() { return "There's room for a guest, and nobody left to ask." }

  guest = if topic.guests + topic.offered > 0 { "Another guest" } else { "A guest" }
  if full_dates.size == topic.meetings.size and full_dates.size > 1 {
    return "{guest} would need a spare chair at every meeting."
  }

  if full_dates.size > 3 {
    return "{guest} would need a spare chair at {full_dates.size} more meetings."
  }

  "{guest} could come if a chair were spare on {dates.listed(full_dates)}."
}
