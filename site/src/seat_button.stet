// A member's chair at one meeting, which is pressed to report an absence or to take one back.
import icons { Icon }
import ../../src/attendance { Booking, Seat }
import ./dates

table label(seat: Seat, is_tile: Bool) -> Str {
  :coming   | _     => "Coming"
  :away     | _     => "Away"
  :lent     | true  => "Lent to a guest"
  :lent     | false => "Lent"
  :no_chair | _     => "No chair yet"
}

// A tile stands alone and shows its date. Otherwise the button is a cell in a leader's table.
pub view SeatButton(child_id: Text, name: Text, booking: Booking, is_tile: Bool = false) {
  <button
    class="plain seat {booking.seat.name}"
    class.tile={is_tile}
    aria-label="{name} is away on {dates.short(booking.date)}"
    aria-description={if booking.seat is :no_chair { label(booking.seat, is_tile) }}
    aria-pressed={booking.seat is :away | :lent}
    disabled={booking.has_begun or booking.seat is :lent}
    on.click={
      if booking.seat is :coming | :no_chair {
        await Server.attendance.report(child_id, [booking.date])
      } else {
        await Server.attendance.take_back(child_id, booking.date)
      }
    }
  >
    if is_tile { <strong>{dates.with_weekday(booking.date)}</strong> }
    <span>
      match booking.seat {
        :coming => <Icon name={icons.check}/>
        :away => <Icon name={icons.luggage}/>
        :lent => <Icon name={icons.lock}/>
        :no_chair => <Icon name={icons.hourglass}/>
      }
      {label(booking.seat, is_tile)}
    </span>
  </button>
}
