// Adds up the ticks one at a time.
fn travel_by_ticks(speed: Int, step: Int) -> Int {
  var total = 0, left = speed
  while left > 0 {
    total += left
    left -= step
  }

  total
}

test "every small case gets the speed that trying each in turn does" {
  for step in 1..=13 {
    for room in -2..=80 {
      var best = 0
      for wanted in 0..=12 {
        if travel_by_ticks(wanted, step) <= room { best = wanted }
        expect fits(wanted, step, room) == (best == wanted)
        expect highest_fit(wanted, step, room) == best
      }
    }
  }
}

test "a large speed fits in exactly its travel" {
  speed = each(524_287, 524_288, 999_999, 1_000_000)
  step = each(1, 7, 1_000_000, Int.max_value())
  travel = travel_by_ticks(speed, step)
  expect highest_fit(1_000_000, step, travel) == speed
  expect highest_fit(1_000_000, step, travel - 1) == speed - 1
}
