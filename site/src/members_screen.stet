// The leaders' list of the children who have a chair of their own.
import icons { Icon }
import extra/data_table
import widgets/dialog
import widgets/menus
import ../../src/room
import ../../src/roster { Member }
import ./dates
import ./days_away { DaysAwayCell, DaysAwayDialog }
import ./layout { Shell }
import ./listing_forms {
  EditListingDialog, NameCell, NewListingDialog, ParentsCell, announce_member,
}

view MembersScreen() at "/members" in Shell {
  live members = await Server.roster.members()
  live settings = await Server.room.get()
  live columns = [
    data_table.column("listing.name", "Child", cell_class: "wrap"),
    data_table.column("listing.parent", "Parents", cell_class: "wrap"),
    data_table.column("away", "Will miss", cell_class: "wrap", has_data: false),
    data_table.column("days_away", "Days away", cell_class: "wrap", has_data: false),
    data_table.actions_column("Actions"),
  ]
  live table = data_table.table(
    @members,
    member => member.id,
    @columns,
    default_sort: "listing.name",
    is_paged: false,
  )
  var is_adding = false
  var editing_id = ""
  var away_id = ""

  <title>"Members"</title>
  <header>
    <hgroup>
      <h1>"Members"</h1>
      <p>
        "{@members.size.with_noun("member", "members")}, {@settings.chairs.with_noun("chair", "chairs")}"
      </p>
    </hgroup>
    <button class="primary" on.click={@is_adding = true}>
      <Icon name={icons.plus}/>"Add a member"
    </button>
  </header>
  <data_table.Table
    table={@table}
    label="Members"
    empty="No members yet. List each child who has a chair of their own."
  >
    view cell(member, field) {
      match field {
        "listing.name" => <NameCell listing={member.listing}/>
        "listing.parent" => <ParentsCell listing={member.listing} has_account={member.has_account}/>
        "away" => <AwayCell member={member}/>
        "days_away" => <DaysAwayCell stretches={member.days_away}/>
        "actions" => <MemberMenu
          member={member}
          on.edit={@editing_id = member.id}
          on.days_away={@away_id = member.id}
        />
        else => "{@table.cell_text(member, field)}"
      }
    }
  </data_table.Table>

  if @is_adding {
    <NewListingDialog
      title="New member"
      on.add={announce_member(await Server.roster.add_member(value))}
      on.close={@is_adding = false}
    />
  }
  if @members.first_where(member => member.id == @editing_id) is some(member) {
    <EditListingDialog id={member.id} listing={member.listing} on.close={@editing_id = ""}/>
  }
  if @members.first_where(member => member.id == @away_id) is some(member) {
    <DaysAwayDialog
      child_id={member.id}
      name={member.listing.name}
      stretches={member.days_away}
      on.close={@away_id = ""}
    />
  }
}

view AwayCell(member: Member) {
  <div class="two-lines">
    if not member.away.is_empty() { <span>{dates.listed(member.away)}</span> }
    if not member.no_chair.is_empty() {
      <span class="warning">"No chair yet: {dates.listed(member.no_chair)}"</span>
    }
  </div>
}

view MemberMenu(member: Member, on.edit, on.days_away) {
  action remove() {
    skip if running

    is_sure = await dialog.confirm(
      "Remove {member.listing.name} from the circle?",
      detail: "Their chair becomes spare at every meeting to come, and may be offered to a guest straight away.",
      accept: "Remove",
      is_destructive: true,
    )

    if is_sure { await Server.roster.remove_member(member.id) }
  }

  <menus.Menu class="ghost icon" aria-label="Actions for {member.listing.name}">
    view label() { <Icon name={icons.ellipsis}/> }
    <menus.MenuItem on.click={on.edit()}>"Edit"</menus.MenuItem>
    <menus.MenuItem on.click={on.days_away()}>"Change days away"</menus.MenuItem>
    <menus.MenuItem on.click={remove()}>"Remove from the circle"</menus.MenuItem>
  </menus.Menu>
}
