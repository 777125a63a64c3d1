// The first screen, which has the user's offers and their own children. A leader's begins with the
// circle.
import icons { Icon }
import ../../src/account { Me }
import ../../src/family { OwnChild }
import ../../src/overview
import ../../src/room { Settings }
import ../../src/schedule
import ./child_card { ChildCard }
import ./dates
import ./layout { Shell }
import ./leader_home { LeaderHome }
import ./offer_card { OfferCard }
import ./profile_forms { JoinDialog }

view Home() at "/" in Shell {
  live me = await Server.account.me()
  live settings = await Server.room.get()
  live children = await Server.family.children()
  live for_leader = await Server.overview.get()
  live planned = await Server.schedule.all()

  if @for_leader is some(circle) { <LeaderHome overview={circle} planned={@planned}/> }
  if not @me.is_leader or not @children.is_empty() {
    <Family own_children={@children} me={@me} settings={@settings}/>
  }
}

view Family(own_children: List<OwnChild>, me: Me, settings: Settings) {
  var is_joining = false

  <header>
    <hgroup>
      if me.is_leader { <h2>"Your family"</h2> } else { <h1>"Your family"</h1> }
      <p>{dates.when_and_where(settings)}</p>
    </hgroup>
    <button class.primary={own_children.is_empty()} on.click={@is_joining = true}>
      <Icon name={icons.plus}/>"Add to the waiting list"
    </button>
  </header>
  for child in own_children {
    for place in child.places {
      if place.status is :offered(deadline) {
        <OfferCard child={child} place={place} deadline={deadline}/>
      }
    }
  }
  for child in own_children { <ChildCard child={child}/> }
  if own_children.is_empty() { <HowItWorks email={me.email}/> }
  if @is_joining { <JoinDialog on.close={@is_joining = false}/> }
}

view HowItWorks(email: Text) {
  <ol class="steps">
    <li class="card">
      <h2>"Join the list"</h2>
      <p>
        "Add your child. The one with the fewest turns is asked first, and then the longest wait."
      </p>
    </li>
    <li class="card">
      <h2>"Members lend chairs"</h2>
      <p>"Families tell us when they'll be away. We piece their absences together."</p>
    </li>
    <li class="card">
      <h2>"Be our guest"</h2>
      <p>
        "When every meeting of a topic has a spare chair, you get an email. Declining costs nothing."
      </p>
    </li>
  </ol>
  <p class="muted">
    "Is your child already a member? Ask the leader to list them under {email}, and they'll appear here."
  </p>
}
