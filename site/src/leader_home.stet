// The top of a leader's first screen.
import icons { Icon }
import locale
import ../../src/overview { Overview, Register }
import ../../src/schedule { Schedule }
import ./chairs { RoundTable }
import ./topic_card { TopicCard }

pub view LeaderHome(overview: Overview, planned: Schedule) {
  <h1>"Your circle"</h1>
  if overview.members == 0 or overview.next_meeting is none { <FirstSteps overview={overview}/> }
  if overview.is_set_up {
    <dl class="stats figures">
      <div>
        <dt>"Members"</dt>
        <dd>"{overview.members}"</dd>
        <dd>"for {overview.chairs.with_noun("chair", "chairs")}"</dd>
      </div>
      <div>
        <dt>"Waiting"</dt>
        <dd>"{overview.waiting}"</dd>
        <dd>"{overview.waiting_with_no_turn} with no turn yet"</dd>
      </div>
      <div>
        <dt>"Open offers"</dt><dd>"{overview.open_offers}"</dd><dd>"for parents to answer"</dd>
      </div>
    </dl>
  }
  if overview.next_meeting is some(register) { <NextMeeting register={register}/> }
  if planned.topics.first_where(topic => topic.stage is :to_come) is some(topic) {
    <section><h2>"Next topic to begin"</h2><TopicCard topic={topic}/></section>
  }
}

view FirstSteps(overview: Overview) {
  <ol class="steps">
    <Step title="Set up the room" href="/settings" is_done={overview.is_set_up}>
      "Say how many chairs there are, and what time you meet."
    </Step>
    <Step title="List the members" href="/members" is_done={overview.members > 0}>
      "Add each child with a parent's email. Any chair that's left over counts as spare."
    </Step>
    <Step title="Plan a topic" href="/plan" is_done={overview.next_meeting is not none}>
      "Group the coming weeks into topics. Guest places are then offered by themselves."
    </Step>
  </ol>
}

view Step(title: Str, href: Href, is_done: Bool, children: view()) {
  <li class="card" class.done={is_done}>
    <h2><a href={href}>{title}</a></h2>
    <p>children()</p>
    if is_done {
      <p class="success row"><Icon name={icons.check}/>"Done"</p>
    }
  </li>
}

view NextMeeting(register: Register) {
  <article class="card register">
    <RoundTable seating={register.seating}/>
    <div class="stack">
      <hgroup>
        <h2>"Next meeting: {locale.date(register.seating.date, :full)}"</h2>
        <p><a href="/topics/{register.topic_id}">{register.title}</a></p>
      </hgroup>
      <dl>
        <Names label="Members" names={register.members}/>
        <Names label="Guests" names={register.guests}/>
        if not register.guests_away.is_empty() {
          <Names label="Guests who'll miss it" names={register.guests_away}/>
        }
        <Names label="Away" names={register.away}/>
        if not register.no_chair.is_empty() {
          <Names label="No chair yet" names={register.no_chair}/>
        }
      </dl>
    </div>
  </article>
}

view Names(label: Str, names: List<Text>) {
  <dt>"{label} ({names.size})"</dt>
  <dd>
    if names.is_empty() { <span class="muted">"Nobody"</span> } else { {sorted(names).join(", ")} }
  </dd>
}

fn sorted(take names: List<Text>) -> List<Text> {
  locale.sort_by(edit names, name => name)
  names
}
