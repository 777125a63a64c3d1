// The leaders' tables for a topic: whose chair each guest has, and which members are coming.
import locale
import time { Date }
import extra/data_table { Column }
import ../../src/sheet { GuestRow, Loan, MemberRow, Sheet }
import ./dates
import ./guest_places { label_of }
import ./seat_button { SeatButton }

pub view TopicSheet(sheet: Sheet, meeting_dates: List<Date>) {
  <section>
    <h2>"Guests"</h2>
    if sheet.guests.is_empty() {
      <p class="muted">"Nobody has a guest place in this topic."</p>
    } else {
      <GuestTable guests={sheet.guests} meeting_dates={meeting_dates}/>
    }
    if not sheet.passed.is_empty() {
      passed = sheet.passed.map(child => "{child.name} ({label_of(child.status).lower_ascii()})")
      <p class="muted">"Already asked: {locale.list(passed)}."</p>
    }
    if not sheet.passed_over.is_empty() {
      away = sheet.passed_over.map(child => "{child.name} (away on {dates.listed(child.dates)})")
      <p class="muted">"Passed over: {locale.list(away)}."</p>
    }
    if sheet.next_to_ask is some(name) { <p class="muted">"Next to be asked: {name}."</p> }
  </section>
  <section>
    <hgroup>
      <h2>"Members"</h2>
      <p>
        "Press a meeting to record an absence for a family, or to take one back. A lent chair is one that a confirmed guest needs."
      </p>
    </hgroup>
    <MemberTable members={sheet.members} meeting_dates={meeting_dates}/>
  </section>
}

// A column for the names, and then one for each meeting, whose field is its date.
fn columns_for(heading: Str, meeting_dates: [Date]) -> List<Column> {
  [data_table.column("name", heading)] + meeting_dates.map(
    date => data_table.column("{date}", dates.short(date), cell_class: "wrap", has_data: false)
  )
}

view GuestTable(guests: List<GuestRow>, meeting_dates: List<Date>) {
  live columns = columns_for("Guest", meeting_dates)
  live table = data_table.table(guests, guest => guest.id, @columns, is_paged: false)

  <data_table.Table table={@table} label="Guests" class="guest-table">
    view cell(guest, field) {
      if guest.loans.first_where(loan => "{loan.date}" == field) is some(loan) {
        <span class="loan" class.offered={guest.status is not :confirmed}>{chair_of(loan)}</span>
        if loan.is_missed { <small class="missed">"Will miss it"</small> }
      } else {
        <div class="two-lines">
          <strong>{guest.name}</strong>
          if guest.status is :offered(deadline) {
            <small>"Offered until {dates.short(deadline.date)}"</small>
          } else {
            <small>"Confirmed"</small>
          }
        </div>
      }
    }
  </data_table.Table>
}

fn chair_of(loan: Loan) -> Text {
  if loan.lender is some(name) { "{name}'s chair" } else { "An extra chair" }
}

view MemberTable(members: List<MemberRow>, meeting_dates: List<Date>) {
  live columns = columns_for("Member", meeting_dates)
  live table =
    data_table.table(members, member => member.id, @columns, default_sort: "name", is_paged: false)

  <data_table.Table
    table={@table}
    label="Attendance"
    empty="No members are listed yet."
    cards={false}
    class="pin-first member-table"
  >
    view cell(member, field) {
      if field == "name" {
        <strong>{member.name}</strong>
      } else if member.bookings.first_where(it => "{it.date}" == field) is some(booking) {
        <SeatButton child_id={member.id} name={member.name} booking={booking}/>
      }
    }
  </data_table.Table>
}
