test "a meeting begins at the same local time on both sides of a change of the clocks" {
  circle = Circle { zone_name: "America/New_York" }
  expect "{circle.start_on(Date { year: 2027, month: 3, day: 13 })}" == "2027-03-13T15:00:00.000Z"
  expect "{circle.start_on(Date { year: 2027, month: 3, day: 20 })}" == "2027-03-20T14:00:00.000Z"
}

test "an offer runs to 8 PM on its last day, in any zone and at any time of year" (
  days_to_answer: DaysToAnswer,
  minutes: u32,
  zone_number: u16,
) {
  names = tzdata.names()
  circle = Circle { zone_name: names[Int(zone_number) % names.size], days_to_answer }
  made = Date { year: 2027, month: 1, day: 1 }.start_of_day() + 1m * (Int(minutes) % 5_000_000)
  expiry = circle.expiry_of_offer(made)
  LocalTime { date, time: of_day } = circle.local(expiry)
  expect made < expiry
  expect time.days_between(circle.local(made).date, date) == days_to_answer
  expect (of_day.hour, of_day.minute) == (20, 0)
}

test "a reminder is at the first 9 AM that's neither past nor before the tenth day, in any zone" (
  days_ahead: u8,
  minutes: u32,
  zone_number: u16,
) {
  names = tzdata.names()
  circle = Circle { zone_name: names[Int(zone_number) % names.size] }
  now = Date { year: 2027, month: 1, day: 1 }.start_of_day() + 1m * (Int(minutes) % 5_000_000)
  first_meeting = circle.local(now).date.plus_days(Int(days_ahead) % 20) else never
  due = circle.time_to_remind(first_meeting, now)
  LocalTime { date, time: of_day } = circle.local(due)
  days_before = time.days_between(date, first_meeting)
  expect now <= due and (of_day.hour, of_day.minute) == (9, 0)
  expect days_before == 10
    or (days_before < 10 and circle.moment_at(date.plus_days(-1) else never, of_day) < now)

  // It's worked out again at every change, which mustn't move it.
  if now < due {
    expect circle.time_to_remind(first_meeting, due - 1ms) == due
  }
}
