// The leaders' view of the waiting list, in the order that places are offered.
import icons { Icon }
import locale
import extra/data_table
import widgets/dialog
import widgets/menus
import ../../src/family
import ../../src/places { GuestPlace }
import ../../src/roster { Waiting }
import ./dates
import ./days_away { DaysAwayCell, DaysAwayDialog }
import ./guest_places { label_of }
import ./layout { Shell }
import ./listing_forms {
  EditListingDialog, NameCell, NewListingDialog, ParentsCell, announce_member,
}

view WaitingScreen() at "/waiting" in Shell {
  live waiting = await Server.roster.waiting()
  live columns = [
    data_table.column("listing.name", "Child", cell_class: "wrap"),
    data_table.column("position", "Place in line", width: 132),
    data_table.column("turns", "Turns", width: 84),
    data_table.column("since", "Waiting since", width: 180),
    data_table.column("places", "Places and days away", cell_class: "wrap", has_data: false),
    data_table.column("listing.parent", "Parents", cell_class: "wrap"),
    data_table.actions_column("Actions"),
  ]
  live table = data_table.table(
    @waiting,
    child => child.id,
    @columns,
    default_sort: "position",
    is_paged: false,
  )
  var is_adding = false
  var editing_id = ""
  var away_id = ""

  <title>"Waiting list"</title>
  <header>
    <hgroup>
      <h1>"Waiting list"</h1>
      <p>"The fewest turns come first, and a tie goes to the longest wait."</p>
    </hgroup>
    <button on.click={@is_adding = true}><Icon name={icons.plus}/>"Add a child"</button>
  </header>
  <data_table.Table
    table={@table}
    label="Waiting list"
    empty="Nobody is waiting. Send parents this site's address, and they can add their own children."
  >
    view cell(child, field) {
      match field {
        "listing.name" => <NameCell listing={child.listing}/>
        "since" => "{locale.date(child.since)}"
        "places" => <PlacesCell child={child}/>
        "listing.parent" => <ParentsCell listing={child.listing} has_account={child.has_account}/>
        "actions" => <WaitingMenu
          child={child}
          on.edit={@editing_id = child.id}
          on.days_away={@away_id = child.id}
        />
        else => "{@table.cell_text(child, field)}"
      }
    }
  </data_table.Table>

  if @is_adding {
    <NewListingDialog
      title="Add to the waiting list"
      on.add={_ = await Server.roster.add_waiting(value)}
      on.close={@is_adding = false}
    />
  }
  if @waiting.first_where(child => child.id == @editing_id) is some(child) {
    <EditListingDialog id={child.id} listing={child.listing} on.close={@editing_id = ""}/>
  }
  if @waiting.first_where(child => child.id == @away_id) is some(child) {
    <DaysAwayDialog
      child_id={child.id}
      name={child.listing.name}
      stretches={child.days_away}
      on.close={@away_id = ""}
    />
  }
}

view PlacesCell(child: Waiting) {
  <div class="stack places-cell">
    if not child.places.is_empty() { <PlaceBadges guest_places={child.places}/> }
    for place in child.places if not place.missed.is_empty() {
      <span class="missed">"Will miss {dates.listed(place.missed)} of {place.title}"</span>
    }
    for clash in child.passed_over {
      <span class="passed-over">
        "Passed over for "
        <a href="/topics/{clash.topic_id}">{clash.title}</a>
        ": away on {dates.listed(clash.dates)}"
      </span>
    }
    if not child.days_away.is_empty() { <DaysAwayCell stretches={child.days_away} label="Away "/> }
  </div>
}

view PlaceBadges(guest_places: List<GuestPlace>) {
  <div class="row badges">
    for place in guest_places {
      <a
        href="/topics/{place.topic_id}"
        class="badge"
        class.guest={place.status is :confirmed}
        class.offered={place.status is :offered(_)}
      >
        "{label_of(place.status)}: {place.title}"
      </a>
    }
  </div>
}

view WaitingMenu(child: Waiting, on.edit, on.days_away) {
  action make_member() {
    skip if running

    is_sure = await dialog.confirm(
      "Make {child.listing.name} a member?",
      detail: "They leave the waiting list, and get a chair of their own. They keep it in any topic where they have a confirmed place. Elsewhere, if guests already have the last chairs, they wait for one to come free.",
      accept: "Make a member",
    )

    if is_sure { announce_member(await Server.roster.make_member(child.id)) }
  }

  action remove() {
    skip if running

    is_sure = await dialog.confirm(
      "Take {child.listing.name} off the waiting list?",
      detail: "They lose their wait, their offers, and any place that hasn't begun.",
      accept: "Remove",
      is_destructive: true,
    )

    if is_sure { await Server.family.leave_waiting_list(child.id) }
  }

  <menus.Menu class="ghost icon" aria-label="Actions for {child.listing.name}">
    view label() { <Icon name={icons.ellipsis}/> }
    <menus.MenuItem on.click={on.edit()}>"Edit"</menus.MenuItem>
    <menus.MenuItem on.click={on.days_away()}>"Change days away"</menus.MenuItem>
    <menus.MenuItem on.click={make_member()}>"Move to the members"</menus.MenuItem>
    <menus.MenuItem on.click={remove()}>"Take off the list"</menus.MenuItem>
  </menus.Menu>
}
