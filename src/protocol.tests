// The proofs stop at a Command and a Reply, so these check the text on either side of them.

data Draft { first: Night, days: u16, weekdays: Weekdays, value: Value }

test "a range's line reads back as the same change" (room: Room, draft: Draft, number: Size) {
  last = Night.of(draft.first + draft.days) else draft.first
  range = Nights.of(draft.first, last, draft.weekdays) else return
  change = Change { nights: range, value: draft.value }
  (word, rest) = range_line(number, Offer { room, change }).cut(' ')
  expect word == "{number}"
  expect parse("SET {rest else ""}") == :command(:set(room, change))
}

test "an answer and a FETCH are read as they were written" (room: Room, number: Size, days: Limit) {
  expect parse("CONFIRM {number} {room}") == :command(:confirm(number, room))
  expect parse("REJECT {number} {room}") == :command(:reject(number, room, 60s))
  expect parse("REJECT {number} {room} 86400") == :command(:reject(number, room, 24h))
  expect parse("FETCH 7 {days}") == :command(:fetch(Limits { ranges: 7, days }))
  expect parse("FETCH {days}") is :command(:fetch(read_limits))
    and read_limits.ranges == min(days, 1_000)
    and read_limits.days > 10_000 * 366
}

test "each letter stands for its own day of the week" {
  // January 4, 2027 is a Monday.
  index = each(0..7)
  letters = "-".repeat(index) + "MTWTFSS"[index..index + 1] + "-".repeat(6 - index)
  night = time.Date { year: 2027, month: 1, day: 4 + index }.day_number()
  expect parse("SET a 2027-01-04 2027-01-10 {letters} open") is :command(:set(_, change))
    and (change.nights.first, change.nights.last) == (night, night)
}
