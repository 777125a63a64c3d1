// Draws each meeting as a round table, with a dot for every chair.
import math
import ../../src/schedule { Seating }
import ./dates

type Use = member | guest | offered | spare

const table_radius = 27.0
const ring_radius = 41.0

pub view Tables(meetings: List<Seating>) {
  <ol class="tables">
    for seating in meetings {
      <li class.past={seating.has_begun}>
        <RoundTable seating={seating}/>
        <span>{dates.short(seating.date)}</span>
      </li>
    }
  </ol>
}

pub view RoundTable(seating: Seating) {
  live uses = List.filled(seating.members, Use.member)
    + List.filled(seating.guests, Use.guest)
    + List.filled(seating.offered, Use.offered)
    + List.filled(seating.spare, Use.spare)
  live step = math.tau / F64(max(1, @uses.size))
  live dot_radius = min(7.5, ring_radius * @step * 0.38)

  <svg class="round-table" viewBox="-50 -50 100 100" role="img" aria-label={describe(seating)}>
    <circle class="top" r={table_radius}/>
    for i, use in @uses key i {
      angle = F64(i) * @step
      <circle
        class="chair {use.name}"
        cx={ring_radius * angle.sin()}
        cy={-ring_radius * angle.cos()}
        r={@dot_radius}
      />
    }
    if seating.spare == 0 {
      <text class="word" y="4">"full"</text>
    } else {
      <text class="count" y="2">"{seating.spare}"</text>
      <text class="word" y="15">"spare"</text>
    }
  </svg>
}

fn describe(seating: Seating) -> Text {
  (members, guests) =
    (seating.members.with_noun("member", "members"), seating.guests.with_noun("guest", "guests"))
  "{dates.short(seating.date)}: {members}, {guests}, {seating.offered} on offer, {seating.spare} spare"
}

table Use.label(self) -> Str {
  :member  => "Member"
  :guest   => "Guest"
  :offered => "On offer"
  :spare   => "Spare"
}

pub view Legend() {
  <ul class="legend" aria-hidden="true">
    for use in Use.all {
      <li>
        <svg viewBox="-9 -9 18 18"><circle class="chair {use.name}" r="7.5"/></svg>
        {use.label()}
      </li>
    }
  </ul>
}
