// A member's chair at one meeting, which is pressed to report an absence or to take one back.
import icons { Icon }
import ../../src/attendance { Booking, Seat }
import ./dates

table label(seat: Seat) -> Str {
  :coming => "Coming"
  :away   => "Away"
  :lent   => "Lent to a guest"
}

pub view SeatButton(child_id: Text, name: Text, booking: Booking, shows_date: Bool = false) {
  <button
    class="plain seat {booking.seat.name}"
    class.tile={shows_date}
    aria-label="{name} is away on {dates.short(booking.date)}"
    aria-pressed={booking.seat is not :coming}
    disabled={booking.has_begun or booking.seat is :lent}
    on.click={
      if booking.seat is :coming {
        await Server.attendance.report(child_id, [booking.date])
      } else {
        await Server.attendance.take_back(child_id, booking.date)
      }
    }
  >
    if shows_date { <strong>{dates.with_weekday(booking.date)}</strong> }
    <span>
      match booking.seat {
        :coming => <Icon name={icons.check}/>
        :away => <Icon name={icons.luggage}/>
        :lent => <Icon name={icons.lock}/>
      }
      {label(booking.seat)}
    </span>
  </button>
}
