test "a meeting begins at the same local time on both sides of a change of the clocks" {
  circle = Circle { zone_name: "America/New_York" }
  expect "{circle.start_on(Date { year: 2027, month: 3, day: 13 })}" == "2027-03-13T15:00:00.000Z"
  expect "{circle.start_on(Date { year: 2027, month: 3, day: 20 })}" == "2027-03-20T14:00:00.000Z"
}
