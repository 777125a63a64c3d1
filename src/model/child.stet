// A child, as the server saves them.
import time { Date }

// A form shows the message that follows each `where`.
pub type ChildName = Text
  where not it.is_blank() and it.char_count() <= 60, "Enter a name of up to 60 characters."

pub type ChildNote = Text where it.char_count() <= 300, "Keep the note to 300 characters."

// What only a child's own parents and the leaders may read.
pub data Details { name: ChildName, note: ChildNote = "" }

// The same, as a page shows it and sends it. A field that's added to Details stays on the server.
pub data Profile { name: ChildName, note: ChildNote = "" }

// Tickets are given out in order, so the lowest has waited longest. Unlike times, they can't tie,
// and they don't depend on the server's clock.
pub data Wait { ticket: Int, since: Moment }

// A former child's row is kept, so that they still have their turns if they come back.
pub type Standing = member | waiting(Wait) | former

// `parents` has addresses and not accounts, since a leader can list a child before their family has
// signed up. `days_away` keeps the days that have passed, until the child leaves.
pub data Child { parents: List<Text>, standing: Standing, days_away: Set<Date> = Set() }

pub fn Child.wait(self) -> Wait? {
  // The rule about the order of the wait would say nothing if this were always none.
  claim if result is some(found) {
    @standing == :waiting(found)
  } else {
    @standing is not :waiting(_)
  }

  if @standing is :waiting(wait) { wait } else { none }
}

// The form in which an address is saved and compared.
pub fn address_key(address: Str) -> Text { address.trim().lower_ascii() }
