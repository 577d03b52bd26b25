// Why it's enough to count the weeks that end at a slot.
part of slots

// The week that ends at the other's slot includes both `now` and `at`, and is full.
spec fn ends_full_week(
  other: Trip,
  clause: Clause,
  most: Int,
  trips: [Trip],
  spot: (Int, Int, Int),
  now: Int,
  at: Int,
) -> Bool {
  stands_above(other, spot.0, now)
    and other.slot is some(last)
    and at <= last.at < now + 168
    and week_load(clause, trips, spot, now, last.at - 167) >= most
}

proof fn other_weeks_have_room(
  clause: Clause,
  most: Int,
  trips: [Trip],
  spot: (Int, Int, Int),
  now: Int,
  at: Int,
  start: Int,
) {
  require at - 167 <= start <= now
  require any other in trips { stands_above(other, spot.0, now) and other.slot?.at == at }
  require every other in trips {
    not ends_full_week(other, clause, most, trips, spot, now, at)
  }

  claim week_load(clause, trips, spot, now, start) < most
  decreases start - at + 167

  if every other in trips {
    not (stands_above(other, spot.0, now) and other.slot?.at == start + 167)
  } {
    other_weeks_have_room(clause, most, trips, spot, now, at, start - 1)
  }
}
