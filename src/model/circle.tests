test "a meeting begins at the same local time on both sides of a change of the clocks" {
  circle = Circle { zone_name: "America/New_York" }
  expect "{circle.start_on(Date { year: 2027, month: 3, day: 13 })}" == "2027-03-13T15:00:00.000Z"
  expect "{circle.start_on(Date { year: 2027, month: 3, day: 20 })}" == "2027-03-20T14:00:00.000Z"
}

test "an offer runs to 8 PM on its last day, in any zone and at any time of year" (
  days_to_answer: DaysToAnswer,
  minutes: u32,
  zone_number: u16,
) {
  names = tzdata.names()
  circle = Circle { zone_name: names[Int(zone_number) % names.size], days_to_answer }
  made = Date { year: 2027, month: 1, day: 1 }.start_of_day() + 1m * (Int(minutes) % 5_000_000)
  expiry = circle.expiry_of_offer(made)
  LocalTime { date, time: of_day } = circle.local(expiry)
  expect made < expiry
  expect time.days_between(circle.local(made).date, date) == days_to_answer
  expect (of_day.hour, of_day.minute) == (20, 0)
}
