// These days run from the end of one year into the next.
type Offset = Int where 0 <= it <= 20

fn day_at(offset: Int) -> Date {
  Date { year: 2027, month: 12, day: 22 }.plus_days(offset) else never
}

test "the stretches have just the days from today on, in order, and no two touch" (
  offsets: List<Offset>,
  today: Offset,
) {
  stretches = stretches_of(Set.of(offsets.map(it => day_at(it))), day_at(today))
  expect stretches.flat_map(it => it.first.through(it.last))
    == day_at(today).through(day_at(20)).filter(day => offsets.any(it => day_at(it) == day))
  for at, stretch in stretches {
    expect stretch.first <= stretch.last
    if at > 0 {
      expect time.days_between(stretches[at - 1].last, stretch.first) > 1
    }
  }
}
