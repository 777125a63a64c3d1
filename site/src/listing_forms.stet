// The dialogs in which a leader adds a child, or corrects what's written about one.
import editing { Draft }
import widgets/dialog
import widgets/toasts
import ../../src/roster { Listing, Member }
import ./dates
import ./layout { Field }

pub view NewListingDialog(title: Str, on.add: Listing, on.close) {
  var draft = Draft<Listing>.blank()

  <dialog.Dialog aria-label={title} on.close={on.close()}>
    <form
      edits={edit @draft}
      key={1}
      on.submit={
        await on.add(form)
        form.reset()
        await on.close()
      }
    >
      <h2>{title}</h2>
      <ListingFields listing={edit @draft}/>
      <footer>
        <button type="button" on.click={on.close()}>"Cancel"</button>
        <button class="primary">"Add"</button>
      </footer>
    </form>
  </dialog.Dialog>
}

pub view EditListingDialog(id: Text, listing: Listing, on.close) {
  var draft = Draft.of(listing)

  <dialog.Dialog aria-label="Edit {listing.name}'s details" on.close={on.close()}>
    <form
      edits={edit @draft}
      key={id}
      on.submit={
        await Server.roster.update(id, form)
        await on.close()
      }
    >
      <h2>{listing.name}</h2>
      <ListingFields listing={edit @draft}/>
      <footer>
        <button type="button" on.click={on.close()}>"Cancel"</button>
        <button class="primary">"Save"</button>
      </footer>
    </form>
  </dialog.Dialog>
}

view ListingFields(edit listing: Draft<Listing>) {
  <Field label="Child's name" value={edit @listing.name} required autocomplete="off"/>
  <Field label="Note (optional)" value={edit @listing.note} autocomplete="off"/>
  <Field
    label="Parent's email"
    inputmode="email"
    value={edit @listing.parent}
    required
    autocomplete="off"
  />
  <Field
    label="Another parent's email (optional)"
    inputmode="email"
    value={edit @listing.other_parent}
    autocomplete="off"
  />
  <p class="muted">
    "Whoever signs in with one of these addresses can act for the child, and read the note."
  </p>
}

// A warning stays until it's dismissed, since the leader has to pass it on.
pub fn announce_member(member: Member) {
  name = member.listing.name
  if member.no_chair.is_empty() {
    return toasts.show("{name} is now a member.", kind: :success)
  }

  toasts.show(
    "{name} has no chair yet on {dates.listed(member.no_chair)}, since confirmed guests have the last chairs. Please tell the family.",
    kind: :warning,
    duration: 0s,
  )
}

// A child's name with the note under it, for the first column of a table.
pub view NameCell(listing: Listing) {
  <div class="two-lines">
    <strong>{listing.name}</strong>
    if not listing.note.is_empty() { <small>{listing.note}</small> }
  </div>
}

pub view ParentsCell(listing: Listing, has_account: Bool) {
  <div class="two-lines">
    <Address address={listing.parent}/>
    if not listing.other_parent.is_empty() { <Address address={listing.other_parent}/> }
    if not has_account { <small class="warning">"Hasn't signed up yet"</small> }
  </div>
}

// An address that's too long for its column goes on under itself, from its @ or a dot. Each piece
// is only split if it's too long for a line of its own.
view Address(address: Str) {
  <span class="address">
    for at, piece in pieces_of(address) key at { <span>{piece}</span> }
  </span>
}

fn pieces_of(address: Str) -> List<Text> {
  var pieces: List<Text> = [""]
  for char in address.chars {
    if char is '@' | '.' { pieces.push("") }
    pieces[pieces.size - 1].push_char(char)
  }

  pieces
}
